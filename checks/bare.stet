// Checks a stream that has bare completions. It gives them the best contents that there are, and
// then holds them to the same rules as full ones.

import ../stream/arrivals { added_ids, has_arrived }
import ../stream/changes { apply }
import ../stream/items { Item, all_ids }
import ../stream/levels { most_items }
import ../stream/notifications { Notification, agrees, completion_of, state_after }
import ../stream/unknowns { StandIns, unused_prefix }
import ./agreement { first_difference }
import ./breadth { is_narrow }
import ./faults { Fault }
import ./fillings { is_filled_in, one_more }
import ./settling { Event, events_of, find_disagreement, settle, spare_for, steps_that_fit }
import ./timing { is_timely }

// Returns the first disagreement, or else the faults of timing and breadth.
pub fn find_faults(
  before: [Item],
  stream: [Notification],
  snapshot: [Item],
  judges_breadth: Bool,
) -> List<Fault> {
  claim every fault in result { fault.is_among(stream.size) }
  claim if not result.any(fault => fault.is_disagreement()) {
    can_pass(before, stream, snapshot, result.is_empty(), judges_breadth)
  }

  events = events_of(stream)
  spare = spare_for([snapshot] + events.filter_map(event => event.seen))
  if find_disagreement(before, events, snapshot, spare) is some(fault) { return [fault] }

  judge(before, stream, events, snapshot, judges_breadth) catch fault { [fault] }
}

// Each change is only filled in when its turn comes, since a stream of bare updates can stand for
// more values than would fit in memory. Fails if the settled contents don't rebuild the snapshot.
fn judge(
  before: [Item],
  stream: [Notification],
  events: [Event],
  snapshot: [Item],
  judges_breadth: Bool,
) -> List<Fault> fails Fault {
  proved require events.size == stream.size
  claim if fails Fault(fault) { fault.is_disagreement() and fault.is_among(stream.size) }
  claim if succeeds {
    can_pass(before, stream, snapshot, result.is_empty(), judges_breadth)
      and every fault in result { fault.is_among(stream.size) }
  }

  drafts = settle(before, events, snapshot)

  // Finding a prefix means reading every snapshot, and most streams need none.
  needs_prefix = drafts.any((_, draft) => draft.has_blanks())
  prefix = if needs_prefix { unused_prefix(before, stream, snapshot) } else { "" }
  var stand_ins = StandIns.new(prefix, most_items)
  var mirror = copy before, known = Set.of(all_ids(before))
  var mistimed: Size? = none, needless = List<Fault>()
  spec var filled: List<Notification> = []
  for number, sent in stream {
    invariant is_filled_in(filled, stream[..number])
    invariant state_after(before, filled, number) == mirror
    invariant if mistimed is some(first) { first < number } else { is_timely(before, filled) }
    invariant every fault in needless { fault.is_among(stream.size) }
    invariant if judges_breadth {
      (if needless.is_empty() { is_narrow(before, filled) })
        and every id: Text { known.has(id) == has_arrived(before, filled, number, id) }
    }

    spec state = mirror
    spec var next = sent
    if completion_of(sent.announcement) is some(completion) {
      change =
        stand_ins.complete(completion, drafts.get(number)) else fail Fault.out_of_range(number)
      spec next = Notification { announcement: :did(change), seen: sent.seen }
      if judges_breadth {
        if breadth.find_fault(mirror, known, change, number) is some(fault) {
          needless.push(if needs_prefix { without_stand_ins(fault, prefix) } else { fault })
        }

        known.extend(added_ids(change))
      }

      if apply(edit mirror, change) is none { fail Fault.out_of_range(number) }
    }

    if mistimed is none and sent.seen is some(seen) and seen != mirror { mistimed = number }

    proof one_more(before, filled, next, state)
    spec filled = filled + [next]
  }

  if first_difference(mirror, snapshot) is some((at, difference)) {
    fail Fault.mismatch(at, difference)
  }

  prove passes(before, filled, snapshot, mistimed is none and needless.is_empty(), judges_breadth)
  number = mistimed else return needless
  steps = steps_that_fit(before, events, snapshot, number)
  announced = events[..number + 1].count(event => event.completion is not none)
  [timing.name_fault(number, events[number].completion is none, announced, steps)] + needless
}

// Two full updates can give the same value to an item whose id nothing settles.
fn without_stand_ins(take fault: Fault, prefix: Str) -> Fault {
  if edit fault is :too_broad(_, ids) { ids.retain(id => not id.starts_with(prefix)) }
  fault
}

// The claims above are written in terms of these definitions.

// Some contents for the bare completions rebuild the snapshot. If `is_clean`, the same ones are
// also on time, and narrow if that's judged.
pub spec fn can_pass(
  before: [Item],
  stream: [Notification],
  snapshot: [Item],
  is_clean: Bool,
  judges_breadth: Bool,
) -> Bool {
  any filled: List<Notification> {
    is_filled_in(filled, stream) and passes(before, filled, snapshot, is_clean, judges_breadth)
  }
}

pub spec fn passes(
  before: [Item],
  filled: [Notification],
  snapshot: [Item],
  is_clean: Bool,
  judges_breadth: Bool,
) -> Bool {
  agrees(before, filled, snapshot)
    and if is_clean {
      is_timely(before, filled) and if judges_breadth { is_narrow(before, filled) }
    }
}
