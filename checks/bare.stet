// Checks a stream that has bare completions. It gives them the best contents that there are, and
// then holds them to the same rules as full ones.

import ../stream/arrivals { has_arrived }
import ../stream/changes { apply }
import ../stream/items { Item }
import ../stream/notifications { Notification, agrees, completion_of, state_after }
import ./agreement { first_difference }
import ./breadth { BreadthJudge, is_narrow }
import ./contents { Contents }
import ./faults { Fault }
import ./fillings { is_filled_in, one_more }
import ./settling { Event, events_of, find_disagreement, most_blanks_for, steps_that_fit }
import ./timing { is_timely }

// Returns the first disagreement, or else the faults of timing and breadth.
pub fn find_faults(
  before: [Item],
  stream: [Notification],
  snapshot: [Item],
  judges_breadth: Bool,
) -> List<Fault> {
  claim every fault in result { fault.is_among(stream.size) }
  claim if not result.any(fault => fault.is_disagreement()) {
    can_pass(before, stream, snapshot, result.is_empty(), judges_breadth)
  }

  events = events_of(stream)
  most_blanks = most_blanks_for([snapshot] + events.filter_map(event => event.seen))
  if find_disagreement(before, events, snapshot, most_blanks) is some(fault) { return [fault] }

  judge(before, stream, events, snapshot, judges_breadth) catch fault { [fault] }
}

// Returns the faults of timing and breadth. Fails if the settled contents don't rebuild the
// snapshot.
fn judge(
  before: [Item],
  stream: [Notification],
  events: [Event],
  snapshot: [Item],
  judges_breadth: Bool,
) -> List<Fault> fails Fault {
  proved require events.size == stream.size
  claim if fails Fault(fault) { fault.is_disagreement() and fault.is_among(stream.size) }
  claim if succeeds {
    can_pass(before, stream, snapshot, result.is_empty(), judges_breadth)
      and every fault in result { fault.is_among(stream.size) }
  }

  var contents = Contents.new(before, stream, events, snapshot)
  found = replay_filled(before, stream, edit contents, snapshot, judges_breadth)
  needless = found.needless.map(fault => contents.without_stand_ins(fault))
  mistimed = found.first_mistimed else return needless
  [name_mistiming(before, events, snapshot, mistimed)] + needless
}

data Findings { first_mistimed: Size?, needless: List<Fault> }

// Applies the completions with these contents, and fails unless that rebuilds the snapshot.
fn replay_filled(
  before: [Item],
  stream: [Notification],
  edit contents: Contents,
  snapshot: [Item],
  judges_breadth: Bool,
) -> Findings fails Fault {
  claim if fails Fault(fault) { fault.is_disagreement() and fault.is_among(stream.size) }
  claim if succeeds {
    is_clean = result.first_mistimed is none and result.needless.is_empty()
    can_pass(before, stream, snapshot, is_clean, judges_breadth)
      and (if result.first_mistimed is some(number) { number < stream.size })
      and every fault in result.needless { fault.is_among(stream.size) }
  }

  var mirror = copy before, mistimed: Size? = none, breadth_judge = BreadthJudge.new(before)
  spec var filled: List<Notification> = []
  for number, sent in stream {
    invariant is_filled_in(filled, stream[..number])
    invariant state_after(before, filled, number) == mirror
    invariant if mistimed is some(first) { first < number } else { is_timely(before, filled) }
    invariant if judges_breadth {
      (if breadth_judge.faults.is_empty() { is_narrow(before, filled) }) and every id: Text {
        breadth_judge.known.has(id) == has_arrived(before, filled, number, id)
      }
    }

    spec state = mirror
    spec var next = sent
    if completion_of(sent.announcement) is some(completion) {
      change = contents.fill(completion, number) else fail Fault.out_of_range(number)
      spec next = Notification { announcement: :did(change), seen: sent.seen }
      if judges_breadth { breadth_judge.examine(mirror, change, number) }
      if apply(edit mirror, change) is none { fail Fault.out_of_range(number) }
    }

    if mistimed is none and sent.seen is some(seen) and seen != mirror { mistimed = number }

    proof one_more(before, filled, next, state)
    spec filled = filled + [next]
  }

  if first_difference(mirror, snapshot) is some((at, difference)) {
    fail Fault.mismatch(at, difference)
  }

  Findings { first_mistimed: mistimed, needless: breadth_judge.faults }
}

// Says whether the first mistimed notification is early, late or out of step.
fn name_mistiming(before: [Item], events: [Event], snapshot: [Item], number: Size) -> Fault
    fails Fault {
  proved require number < events.size
  claim if fails Fault(fault) { fault.is_disagreement() and fault.is_among(events.size) }
  claim if succeeds { result.is_among(events.size) }

  steps = steps_that_fit(before, events, snapshot, number)
  announced = events[..number + 1].count(event => event.completion is not none)
  timing.name_fault(number, events[number].completion is none, announced, steps)
}

// The claims above are written in terms of these definitions.

// Some contents for the bare completions rebuild the snapshot. If `is_clean`, the same ones are
// also on time, and narrow if that's judged.
pub spec fn can_pass(
  before: [Item],
  stream: [Notification],
  snapshot: [Item],
  is_clean: Bool,
  judges_breadth: Bool,
) -> Bool {
  any filled: List<Notification> {
    is_filled_in(filled, stream) and passes(before, filled, snapshot, is_clean, judges_breadth)
  }
}

pub spec fn passes(
  before: [Item],
  filled: [Notification],
  snapshot: [Item],
  is_clean: Bool,
  judges_breadth: Bool,
) -> Bool {
  agrees(before, filled, snapshot)
    and if is_clean {
      is_timely(before, filled) and if judges_breadth { is_narrow(before, filled) }
    }
}
