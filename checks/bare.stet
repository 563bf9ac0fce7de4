// Checks a stream that has bare completions. It gives them the best contents that there are, and
// then holds them to the same rules as full ones.

import ../stream/arrivals { added_ids }
import ../stream/changes { Change, apply }
import ../stream/items { Item, all_ids, count_items }
import ../stream/levels { most_items }
import ../stream/notifications { Completion, Notification }
import ../stream/sketchpads { Draft }
import ../stream/unknowns { StandIns, unused_prefix }
import ./agreement { first_difference }
import ./breadth
import ./faults { Fault }
import ./settling { Event, events_of, find_disagreement, settle, spare_for, steps_that_fit }
import ./timing

// Returns the first disagreement, or else the faults of timing and breadth.
pub fn find_faults(
  before: [Item],
  stream: [Notification],
  snapshot: [Item],
  judges_breadth: Bool,
) -> List<Fault> {
  events = events_of(stream)
  spare = spare_for([snapshot] + events.filter_map(event => event.seen))
  if find_disagreement(before, events, snapshot, spare) is some(fault) { return [fault] }

  judge(before, stream, events, snapshot, judges_breadth) catch fault { [fault] }
}

// Each change is only filled in when its turn comes, since a stream of bare updates can stand for
// more values than would fit in memory. Fails if the settled contents don't rebuild the snapshot.
fn judge(
  before: [Item],
  stream: [Notification],
  events: [Event],
  snapshot: [Item],
  judges_breadth: Bool,
) -> List<Fault> fails Fault {
  drafts = settle(before, events, snapshot)

  // Finding a prefix means reading every snapshot, and most streams need none.
  needs_prefix = drafts.any((_, draft) => draft.has_blanks())
  prefix = if needs_prefix { unused_prefix(before, stream, snapshot) } else { "" }
  var stand_ins = StandIns.new(prefix, most_items)
  var mirror = copy before, known = Set.of(all_ids(before))
  var mistimed: Size? = none, needless = List<Fault>()
  for number, event in events {
    if event.completion is some(completion) {
      change =
        stand_ins.complete(completion, drafts.get(number)) else fail Fault.out_of_range(number)
      if judges_breadth {
        if breadth.find_fault(mirror, known, change, number) is some(fault) {
          needless.push(if needs_prefix { without_stand_ins(fault, prefix) } else { fault })
        }

        known.extend(added_ids(change))
      }

      if apply(edit mirror, change) is none { fail Fault.out_of_range(number) }
    }

    if mistimed is none and event.seen is some(seen) and seen != mirror { mistimed = number }
  }

  if first_difference(mirror, snapshot) is some((at, difference)) {
    fail Fault.mismatch(at, difference)
  }

  number = mistimed else return needless
  steps = steps_that_fit(before, events, snapshot, number)
  announced = events[..number + 1].count(event => event.completion is not none)
  [timing.name_fault(number, events[number].completion is none, announced, steps)] + needless
}

// Two full updates can give the same value to an item whose id nothing settles.
fn without_stand_ins(take fault: Fault, prefix: Str) -> Fault {
  if edit fault is :too_broad(_, ids) { ids.retain(id => not id.starts_with(prefix)) }
  fault
}
