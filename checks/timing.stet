// Checks that a listener would have found the model in the state that had been announced so far.

import ../stream/changes { Change, apply_in_range, refusal_is_final, replayed }
import ../stream/items { Item }
import ../stream/notifications { Notification, changes_of, is_in_range, state_after }
import ./faults { Fault }

// Returns the first notification that was sent at the wrong moment. The stream has to rebuild the
// snapshot, since a wrong index would otherwise look like bad timing.
pub fn find_fault(before: [Item], stream: [Notification]) -> Fault? {
  proved require is_in_range(before, stream)
  claim (result is none) == is_timely(before, stream)

  // The fault names the first notification that's mistimed.
  claim if result is some(fault) {
    fault is :early(number) | :late(number) | :out_of_step(number)
      and number < stream.size
      and not is_on_time(before, stream, number)
      and every earlier in 0..number { is_on_time(before, stream, earlier) }
  }

  var mirror = copy before, announced = 0
  for number, sent in stream {
    invariant state_after(before, stream, number) == mirror

    if sent.announcement is :did(change) {
      _ = apply_in_range(edit mirror, change)
      announced += 1
    }

    seen = sent.seen else continue
    if seen == mirror { continue }

    prove state_after(before, stream, stream.size) is not none
    steps = steps_that_reach(seen, before, changes_of(stream))
    return name_fault(number, sent.announcement is :will(_), announced, steps)
  }

  none
}

// Names the fault of a notification that should have shown the state after `announced` changes, but
// shows the one after any of these numbers of `steps`.
pub fn name_fault(number: Size, is_warning: Bool, announced: Size, steps: [Int]) -> Fault {
  // A state can recur, so take the nearest. In a tie, assume the usual mistake, which is a late
  // warning or an early completion.
  made = steps.min_by(step => ((step - announced).abs(), (step > announced) != is_warning))
    else return :out_of_step(number)

  if made > announced { :late(number) } else { :early(number) }
}

// Returns each number of changes after which the mirror equals `state`.
fn steps_that_reach(state: [Item], before: [Item], changes: [Change]) -> List<Int> {
  proved require replayed(before, changes) is not none
  claim every count in result { 0 <= count <= changes.size }

  var mirror = copy before, steps = List<Int>()
  if mirror == state { steps.push(0) }
  for index, change in changes {
    invariant replayed(before, changes[..index]) == mirror

    proof refusal_is_final(before, changes, index + 1)
    _ = apply_in_range(edit mirror, change)
    if mirror == state { steps.push(index + 1) }
  }

  steps
}

// Each snapshot on a notification shows just what had been announced by then: for a warning, the
// state before its change, and for a completion, the state after it.
pub spec fn is_timely(before: [Item], stream: [Notification]) -> Bool {
  every number in 0..stream.size { is_on_time(before, stream, number) }
}

spec fn is_on_time(before: [Item], stream: [Notification], number: Int) -> Bool {
  require 0 <= number < stream.size

  if stream[number].seen is some(seen) { state_after(before, stream, number + 1) == seen }
}
