// Works out what the snapshots say about the contents of bare completions.
//
// Positions and counts alone decide where each item goes. So the contents are found by stepping
// back from a snapshot, and whatever is still blank then can be anything at all.

import ../stream/items { Item, Position, add_counts, count_items, items_from, most_items, no_limit }
import ../stream/notifications { Completion, Notification, completion_of, inverse_of }
import ../stream/positions { brings, follow }
import ../stream/sketches { Sketch }
import ../stream/sketchpads { Draft, Sketchpad }
import ./faults { Difference, Fault }

// A notification, as far as it bears on the mirror. A warning has no completion.
pub data Event { completion: Completion?, seen: [Item]? }

pub fn events_of(stream: [Notification]) -> List<Event> {
  stream.map(sent => Event { completion: completion_of(sent.announcement), seen: sent.seen })
}

// How many items an operation may need that none of its snapshots shows.
// stream/sketches.stet tells these apart from blanks and unknown items.
pub const most_unseen = 1_000_000

// Returns how many blanks to allow: one for each item that a snapshot could settle, and the unseen.
pub fn most_blanks_for(snapshots: [[Item]]) -> Size {
  claim result <= most_items

  var most = most_unseen
  for snapshot in snapshots { most = add_counts(most, count_items(snapshot)) }

  most
}

// Returns the first way in which the completions go wrong, whatever their contents are. One that
// takes them past `most_blanks` is out of range.
pub fn find_disagreement(
  before: [Item],
  events: [Event],
  snapshot: [Item],
  most_blanks: Size,
) -> Fault? {
  claim if result is some(fault) { fault.is_disagreement() and fault.is_among(events.size) }

  var pad = Sketchpad.new(before, most_blanks)
  for number, event in events {
    if event.completion is some(completion) and not pad.play(completion) {
      return :out_of_range(number)
    }
  }

  at = try pad.sketch.first_mismatch(snapshot)
  (mirrored, _) = pad.sketch.from_position(at) else panic("a mismatch is among known items")
  real = items_from(snapshot, at) else panic("a mismatch is in range")
  :mismatch(at, try difference(mirrored.first(), real.first(), announcer(at, events)))
}

fn difference(mirrored: Sketch?, real: Item?, announcer: Size?) -> Difference? {
  sketch = mirrored else return :lacks(try real?.id)
  item = real else {
    return if sketch.id is some(id) { :extra(id) } else { :extra_unknown(try announcer) }
  }

  if sketch.id is some(id) and id != item.id { return :other_item(id, item.id) }
  :other_value(try sketch.value, item.value)
}

// Follows an item back through the stream, to the completion that brought it.
fn announcer(take position: Position, events: [Event]) -> Size? {
  for number, event in reverse events {
    extent = event.completion?.extent() else continue
    if brings(extent, position) or not follow(edit position, inverse_of(extent)) { return number }
  }

  none
}

// Returns the change of each bare completion, by its number, with all that's settled of its
// contents. The final snapshot comes first, and then each other one that still fits, in order.
// There mustn't be a disagreement, so this only fails if a completion turns out to be out of range.
pub fn settle(before: [Item], events: [Event], snapshot: [Item]) -> Map<Int, Draft> fails Fault {
  claim if fails Fault(fault) { fault is :out_of_range(number) and number < events.size }

  drafts = read_contents(events, snapshot, _ => false, supposing_nothing)
  if not drafts.any((_, draft) => draft.has_blanks()) { return drafts }

  var fitting = Set<Int>()
  walk(before, events, drafts, (number, edit pad) => {
    if events[number].seen is some(seen) and pad.sketch.first_mismatch(seen) is none {
      pad.settle(seen)
      fitting.add(number)
    }
  })

  read_contents(events, snapshot, number => fitting.has(number), supposing_busy_resets)
}

// Returns each number of completions after which the model could have looked as this notification
// saw it, given the final snapshot and the earlier ones, which have to fit.
pub fn steps_that_fit(
  before: [Item],
  events: [Event],
  snapshot: [Item],
  mistimed: Size,
) -> List<Int> fails Fault {
  proved require mistimed < events.size
  claim if succeeds {
    every step in result { 0 <= step <= most_items }
  }

  claim if fails Fault(fault) { fault is :out_of_range(number) and number < events.size }

  seen = events[mistimed].seen else return []
  var fits: List<Bool> = [before == seen]
  drafts = read_contents(events, snapshot, number => number < mistimed, supposing_nothing)
  walk(before, events, drafts, (number, edit pad) => {
    if events[number].completion is not none { fits.push(pad.sketch.first_mismatch(seen) is none) }
  })

  var steps = List<Int>()
  for step, is_fit in fits {
    if is_fit { steps.push(step) }
  }

  steps
}

// Steps back through the stream with `step_back`, taking in the snapshots that are trusted.
fn read_contents(
  events: [Event],
  snapshot: [Item],
  is_trusted: fn(Int) -> Bool,
  step_back: fn(edit Sketchpad, Completion) -> Draft?,
) -> Map<Int, Draft> fails Fault {
  claim if fails Fault(fault) { fault is :out_of_range(number) and number < events.size }

  // This needs no limit, since each blank is an item that was there on the way forward.
  var pad = Sketchpad.new(snapshot, no_limit), drafts = Map<Int, Draft>()
  for number, event in reverse events {
    if event.seen is some(seen) and is_trusted(number) { pad.settle(seen) }
    completion = event.completion else continue
    draft = step_back(edit pad, completion) else fail Fault.out_of_range(number)
    if completion is :bare(_) { drafts[number] = draft }
  }

  drafts
}

// Leaves open all that the snapshots do. Contents that other snapshots will be fitted to have to be
// read this way, since an item that was only supposed could make a punctual one look mistimed.
fn supposing_nothing(edit pad: Sketchpad, completion: Completion) -> Draft? {
  pad.step_back(completion.extent())
}

// A reset from no items to none changes nothing, which is a fault. So for the contents that breadth
// is judged on, this supposes an item after each reset that seems to leave none, or else before it.
fn supposing_busy_resets(edit pad: Sketchpad, completion: Completion) -> Draft? {
  var draft = try supposing_nothing(edit pad, completion)
  :reset(parent, level) = edit draft else return draft
  if not empties(completion, level) { return draft }

  if level.is_open and completion is :bare(_) {
    level.children.push(Sketch {})
    return draft
  }

  // This one is dropped again if the list turns out to be known.
  if pad.make(:insert(parent + [0], [Sketch {}])) { draft } else { none }
}

// Whether a reset leaves no items. A full one says so itself, since the sketch of its `level` may
// lack its items, or have one that was only supposed for a later reset.
fn empties(reset: Completion, level: Sketch) -> Bool {
  if reset is :full(:reset(_, added)) { added.is_empty() } else { level.children.is_empty() }
}

// Goes forward through the stream with these contents, and calls `visit` after each notification.
fn walk(
  before: [Item],
  events: [Event],
  take drafts: Map<Int, Draft>,
  visit: fn(Int, edit Sketchpad),
) fails Fault {
  claim if fails Fault(fault) { fault is :out_of_range(number) and number < events.size }

  var pad = Sketchpad.new(before, 0)
  for number, event in events {
    if event.completion is some(completion) {
      is_made = if drafts.swap_remove(number) is some(draft) {
        pad.make(draft)
      } else {
        pad.play(completion)
      }

      if not is_made { fail Fault.out_of_range(number) }
    }

    visit(number, edit pad)
  }
}
