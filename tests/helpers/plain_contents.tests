// A slow audit of bare completions in a flat list, which shares no logic with the package. It tries
// each size for each reset, with variables for contents, and binds those to what snapshots show.

import auditor { Change, Extent, Item, Notification, Options }
import ./plain_audit { Verdict, changed, judge }

type Bindings = Map<Text, Text>

// Returns the verdict on the best contents, and the first notification that's mistimed.
pub fn judge_list(
  before: [Item],
  stream: [Notification],
  after: [Item],
  options: Options,
  largest_reset: Int,
) -> (Verdict, Int?) {
  tries = with_variables(stream, largest_reset).map(open => {
    (settled, misfits) = settle(before, open, after, options)
    (judge(before, settled, after, options), misfits)
  })

  (best, misfits) = tries.min_by(
    ((verdict, misfits)) => (verdict.disagrees, copy misfits, verdict.is_broad)
  ) else panic("there's always one way to fill a stream")
  (best, if best.disagrees { none } else { misfits.find(true) })
}

fn with_variables(stream: [Notification], largest_reset: Int) -> List<List<Notification>> {
  var streams: List<List<Notification>> = [[]]
  for number, sent in stream {
    var choices: List<Notification> = [sent]
    if sent.announcement is :did_bare(extent) {
      choices = changes_for(extent, number, largest_reset)
        .map(change => Notification { ..sent, announcement: :did(change) })
    }

    streams = streams.flat_map(earlier => choices.map(next => earlier + [next]))
  }

  streams
}

fn changes_for(extent: Extent, number: Int, largest_reset: Int) -> List<Change> {
  match extent {
    :insert(at, count) => [:insert(at, variables(number, count))]
    :remove(at, count) => [:remove(at, count)]
    :move(from, count, to) => [:move(from, count, to)]
    :update(at, count) => [:update(at, variables(number, count).map(item => item.value))]
    :reset(parent) =>
      List.filled_by(largest_reset + 1, size => Change.reset(parent, variables(number, size)))
  }
}

fn variables(number: Int, count: Int) -> List<Item> {
  List.filled_by(count, at => Item { id: "$id {number} {at}", value: "$value {number} {at}" })
}

// Returns the stream with what the snapshots settle, and whether each one's snapshot can't fit.
fn settle(
  before: [Item],
  stream: [Notification],
  after: [Item],
  options: Options,
) -> (List<Notification>, List<Bool>) {
  var state = copy before, states = List<List<Item>>()
  for sent in stream {
    if sent.announcement is :did(change) {
      state = changed(state, change, options) else return (stream, [])
    }

    states.push(state)
  }

  var bindings = bound(Map(), state, after) else return (stream, []), misfits = List<Bool>()
  for number, sent in stream {
    more = if sent.seen is some(seen) { bound(bindings, states[number], seen) } else { bindings }
    misfits.push(more is none)
    bindings = more else bindings
  }

  (stream.map(sent => with_bindings(sent, bindings)), misfits)
}

fn bound(take bindings: Bindings, state: [Item], snapshot: [Item]) -> Bindings? {
  if state.size != snapshot.size { return none }
  for at, real in snapshot {
    for (ours, theirs) in [(state[at].id, real.id), (state[at].value, real.value)] {
      if ours.starts_with("$") and not bindings.has(ours) { bindings[ours] = theirs }
      if (bindings.get(ours) else ours) != theirs { return none }
    }
  }

  bindings
}

fn with_bindings(take sent: Notification, bindings: Bindings) -> Notification {
  match edit sent.announcement {
    :did(:insert(_, added) | :reset(_, added)) => for edit item in added {
      item.id = bindings.get(item.id) else item.id
      item.value = bindings.get(item.value) else item.value
    }
    :did(:update(_, values)) => for edit value in values { value = bindings.get(value) else value }
    else => {}
  }

  sent
}
