// Works out what the snapshots say about the contents of bare completions.
//
// Positions and counts alone decide where each item goes. So the contents are found by stepping
// back from a snapshot, and whatever is still blank then can be anything at all.

import ../stream/items { Item, Position, items_from }
import ../stream/notifications { Completion, Notification, inverse_of }
import ../stream/positions { brings, follow }
import ../stream/sketches { Sketch }
import ../stream/sketchpads { Draft, Sketchpad }
import ./faults { Difference, Fault }

// A notification, as far as it bears on the mirror. A warning has no completion.
pub data Event { completion: Completion?, seen: [Item]? }

pub fn events_of(stream: [Notification]) -> List<Event> {
  var events = List<Event>()
  for sent in stream {
    completion: Completion? = match sent.announcement {
      :will(_) => none
      :did(change) => :full(change)
      :did_bare(extent) => :bare(extent)
    }

    events.push(Event { completion, seen: sent.seen })
  }

  events
}

// Returns the first way in which the completions go wrong, whatever their contents are. One that
// takes them past `spare` unknown items is out of range.
pub fn find_disagreement(before: [Item], events: [Event], snapshot: [Item], spare: Size) -> Fault? {
  var pad = Sketchpad.new(before, spare)
  for number, event in events {
    if event.completion is some(completion) and not pad.play(completion) {
      return :out_of_range(number)
    }
  }

  at = try pad.sketch.first_mismatch(snapshot)
  (mirrored, _) = pad.sketch.from_position(at) else panic("a mismatch is among known items")
  real = items_from(snapshot, at) else panic("a mismatch is in range")
  :mismatch(at, try difference(mirrored.first(), real.first(), announcer(at, events)))
}

fn difference(mirrored: Sketch?, real: Item?, announcer: Size?) -> Difference? {
  sketch = mirrored else return :lacks(try real?.id)
  item = real else {
    return if sketch.id is some(id) { :extra(id) } else { :extra_unknown(try announcer) }
  }

  if sketch.id is some(id) and id != item.id { return :other_item(id, item.id) }
  :other_value(try sketch.value, item.value)
}

// Follows an item back through the stream, to the completion that brought it.
fn announcer(take position: Position, events: [Event]) -> Size? {
  for number, event in reverse events {
    extent = event.completion?.extent() else continue
    if brings(extent, position) or not follow(edit position, inverse_of(extent)) { return number }
  }

  none
}
