// Checks that the notifications cover only what changed.

import ../stream/arrivals { added_ids, arriving, has_arrived }
import ../stream/changes { Change, apply_in_range }
import ../stream/items { Item, all_ids, children_at, items_from }
import ../stream/levels { level_at, run_at }
import ../stream/notifications { Notification, is_in_range, state_after }
import ./faults { Fault }

// The stream has to rebuild the snapshot, since a wrong index would otherwise look too broad.
pub fn find_faults(before: [Item], stream: [Notification]) -> List<Fault> {
  proved require is_in_range(before, stream)
  claim result.is_empty() == is_narrow(before, stream)
  claim every fault in result { names_needless(fault, before, stream) }

  var mirror = copy before, breadth_judge = BreadthJudge.new(before)
  for number, sent in stream {
    invariant state_after(before, stream, number) == mirror
    invariant every id: Text {
      breadth_judge.known.has(id) == has_arrived(before, stream, number, id)
    }

    invariant breadth_judge.faults.is_empty()
      == every earlier in 0..number { not is_needless(before, stream, earlier) }

    :did(change) = sent.announcement else continue
    breadth_judge.examine(mirror, change, number)
    _ = apply_in_range(edit mirror, change)
  }

  breadth_judge.faults
}

// Judges the changes of one operation in turn.
pub type BreadthJudge {
  // Each id that the mirror has had so far.
  pub readonly known: Set<Text>,
  pub readonly faults: List<Fault> = [],
}

pub fn BreadthJudge.new(before: [Item]) -> BreadthJudge {
  BreadthJudge { known: Set.of(all_ids(before)) }
}

// Takes the change that's next for the mirror, before it's applied.
pub fn BreadthJudge.examine(edit self, mirror: [Item], change: Change, number: Size) {
  if find_fault(mirror, @known, change, number) is some(fault) { @faults.push(fault) }
  @known.extend(added_ids(change))
}

fn find_fault(mirror: [Item], known: Set<Text>, change: Change, number: Size) -> Fault? {
  claim (result is not none)
    == (is_idle(mirror, change)
      or repeats_a_value(mirror, change)
      or any id in arriving(change) { known.has(id) })
  claim if result is some(fault) {
    fault is :too_broad(named, _) | :no_effect(named) and named == number
  }

  // A view would rebuild or redraw these items for nothing.
  untouched = added_ids(change).filter(id => known.has(id)) + ids_with_same_value(mirror, change)
  if not untouched.is_empty() { return :too_broad(number, untouched) }
  if does_nothing(mirror, change) { :no_effect(number) } else { none }
}

fn does_nothing(mirror: [Item], change: Change) -> Bool {
  claim result == is_idle(mirror, change)

  match change {
    :insert(_, added) => added.is_empty()
    :remove(_, count) => count == 0
    :move(from, count, to) => count == 0 or from == to
    :update(_, values) => values.is_empty()
    :reset(parent, added) => children_at(mirror, parent) is some(children) and children == added
  }
}

// If the change is an update that's in range, returns the items that already have its values.
fn ids_with_same_value(mirror: [Item], change: Change) -> List<Text> {
  claim result.is_empty() == not repeats_a_value(mirror, change)

  :update(at, values) = change else return []
  covered = items_from(mirror, at) else return []
  if covered.size < values.size { return [] }

  var ids = List<Text>()
  for offset, value in values {
    if covered[offset].value == value { ids.push(covered[offset].id) }
  }

  ids
}

// The claims above are written in terms of these definitions.

pub spec fn is_narrow(before: [Item], stream: [Notification]) -> Bool {
  every number in 0..stream.size { not is_needless(before, stream, number) }
}

pub spec fn names_needless(fault: Fault, before: [Item], stream: [Notification]) -> Bool {
  fault is :too_broad(number, _) | :no_effect(number)
    and number < stream.size
    and is_needless(before, stream, number)
}

pub spec fn is_needless(before: [Item], stream: [Notification], number: Int) -> Bool {
  opaque

  require 0 <= number < stream.size

  stream[number].announcement is :did(change)
    and state_after(before, stream, number) is some(state)
    and (is_idle(state, change)
      or repeats_a_value(state, change)
      or any id in arriving(change) { has_arrived(before, stream, number, id) })
}

// The same, for a notification that would come after the stream, which has led to this state.
pub spec fn is_needless_next(
  before: [Item],
  stream: [Notification],
  state: [Item],
  next: Notification,
) -> Bool {
  next.announcement is :did(change)
    and (is_idle(state, change)
      or repeats_a_value(state, change)
      or any id in arriving(change) { has_arrived(before, stream, stream.size, id) })
}

// The change is of no items, or leaves its items where and as they were.
spec fn is_idle(state: [Item], change: Change) -> Bool {
  match change {
    :insert(_, added) => added.size == 0
    :remove(_, count) => count == 0
    :move(from, count, to) => count == 0 or from == to
    :update(_, values) => values.size == 0
    :reset(parent, added) => level_at(state, parent) == added
  }
}

// The change gives an item the value that it has.
spec fn repeats_a_value(state: [Item], change: Change) -> Bool {
  change is :update(at, values)
    and run_at(state, at, values.size) is some(run)
    and any i in 0..values.size { run[i].value == values[i] }
}
