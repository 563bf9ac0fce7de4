// Checks that the notifications rebuild the snapshot.

import ../stream/changes { apply, replays_to }
import ../stream/items { Item, Position }
import ../stream/levels { row_at }
import ../stream/notifications { Notification, agrees, changes_of, state_after }
import ./faults { Difference, Fault }

// Applies the completions to the mirror, and returns the first way in which they go wrong.
pub fn find_disagreement(before: [Item], stream: [Notification], snapshot: [Item]) -> Fault? {
  claim (result is none) == agrees(before, stream, snapshot)
  claim if result is some(fault) { fault.is_disagreement() and fault.is_among(stream.size) }

  // The fault names the first completion that's out of range, or a place where the two differ.
  claim if result is some(:out_of_range(number)) {
    number < stream.size
      and state_after(before, stream, number) is not none
      and state_after(before, stream, number + 1) is none
  }

  claim if result is some(:mismatch(at, _)) {
    state_after(before, stream, stream.size) is some(state)
      and row_at(state, at) != row_at(snapshot, at)
  }

  if replays_to(before, changes_of(stream), snapshot) { return none }

  var mirror = copy before
  for number, sent in stream {
    invariant state_after(before, stream, number) == mirror

    if sent.announcement is :did(change) and apply(edit mirror, change) is none {
      return :out_of_range(number)
    }
  }

  (position, difference) = first_difference(mirror, snapshot) else panic("the two differ")
  :mismatch(position, difference)
}

pub fn first_difference(mirror: [Item], snapshot: [Item]) -> (Position, Difference)? {
  claim (result is none) == (mirror == snapshot)
  claim result is not some((_, :extra_unknown(_)))
  claim if result is some((at, _)) { row_at(mirror, at) != row_at(snapshot, at) }

  for index, real in snapshot {
    mirrored = mirror.get(index) else return ([index], :lacks(real.id))
    if mirrored.id != real.id { return ([index], :other_item(mirrored.id, real.id)) }
    if mirrored.value != real.value { return ([index], :other_value(mirrored.value, real.value)) }
    if first_difference(mirrored.children, real.children) is some((below, difference)) {
      return ([index] + below, difference)
    }
  }

  extra = try mirror.get(snapshot.size)
  ([snapshot.size], :extra(extra.id))
}
