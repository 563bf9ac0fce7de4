// Checks that the notifications cover only what changed.

import ../stream/changes { Change, applied, apply_in_range }
import ../stream/items { Item, all_ids, children_at, ids_of, items_from }
import ../stream/levels { level_at, run_at }
import ../stream/notifications { Notification, is_in_range, state_after }
import ./faults { Fault }

// The stream has to rebuild the snapshot.
pub fn find_faults(before: [Item], stream: [Notification], snapshot: [Item]) -> List<Fault> {
  proved require is_in_range(before, stream)
  claim result.is_empty() == is_narrow(before, stream, snapshot)
  claim every fault in result { names_needless(fault, before, stream, snapshot) }

  survivors = Set.of(all_ids(before)).intersection(Set.of(all_ids(snapshot)))
  spec lasting = ids_of(before).filter(id => ids_of(snapshot).has(id))
  prove every id: Text { survivors.keys().has(id) == lasting.has(id) }

  var mirror = copy before, found = List<Fault>()
  for number, sent in stream {
    invariant state_after(before, stream, number) == mirror
    invariant found.is_empty()
      == every earlier in 0..number { not is_needless(before, stream, snapshot, earlier) }

    :did(change) = sent.announcement else continue
    prove state_after(before, stream, number + 1) == applied(mirror, change)
    untouched = untouched_ids(mirror, change, survivors)
    prove is_needless(before, stream, snapshot, number)
      == (not untouched.is_empty() or is_idle(mirror, change))
    if not untouched.is_empty() {
      found.push(:too_broad(number, untouched))
    } else if does_nothing(mirror, change) {
      found.push(:no_effect(number))
    }

    _ = apply_in_range(edit mirror, change)
  }

  found
}

fn does_nothing(mirror: [Item], change: Change) -> Bool {
  claim result == is_idle(mirror, change)

  match change {
    :insert(_, added) => added.is_empty()
    :remove(_, count) => count == 0
    :move(from, count, to) => count == 0 or from == to
    :update(_, values) => values.is_empty()
    :reset(parent, added) => children_at(mirror, parent) is some(children) and children == added
  }
}

// Returns the items that a view would redraw or rebuild for nothing.
fn untouched_ids(mirror: [Item], change: Change, survivors: Set<Text>) -> List<Text> {
  proved require applied(mirror, change) is not none
  claim result.is_empty() == not covers_unchanged(mirror, change, survivors.keys())

  match change {
    :insert(_, added) => all_ids(added).filter(id => survivors.has(id))
    :reset(parent, added) => {
      replaced = Set.of(all_ids(children_at(mirror, parent) else panic("the reset is in range")))
      all_ids(added).filter(id => survivors.has(id) or replaced.has(id))
    }
    :remove(_, _) | :move(_, _, _) => []
    :update(at, values) => {
      covered = items_from(mirror, at) else panic("the update is in range")
      var ids = List<Text>()
      for offset, value in values {
        if covered[offset].value == value { ids.push(covered[offset].id) }
      }

      ids
    }
  }
}

// The claims above are written in terms of these definitions.

pub spec fn is_narrow(before: [Item], stream: [Notification], snapshot: [Item]) -> Bool {
  every number in 0..stream.size { not is_needless(before, stream, snapshot, number) }
}

pub spec fn names_needless(
  fault: Fault,
  before: [Item],
  stream: [Notification],
  snapshot: [Item],
) -> Bool {
  fault is :too_broad(number, _) | :no_effect(number)
    and number < stream.size
    and is_needless(before, stream, snapshot, number)
}

pub spec fn is_needless(
  before: [Item],
  stream: [Notification],
  snapshot: [Item],
  number: Int,
) -> Bool {
  opaque

  require 0 <= number < stream.size

  lasting = ids_of(before).filter(id => ids_of(snapshot).has(id))
  stream[number].announcement is :did(change)
    and state_after(before, stream, number) is some(state)
    and (is_idle(state, change) or covers_unchanged(state, change, lasting))
}

// The change is of no items, or leaves its items where and as they were.
spec fn is_idle(state: [Item], change: Change) -> Bool {
  match change {
    :insert(_, added) => added.size == 0
    :remove(_, count) => count == 0
    :move(from, count, to) => count == 0 or from == to
    :update(_, values) => values.size == 0
    :reset(parent, added) => level_at(state, parent) == added
  }
}

// The change gives an item the value that it has, or announces one as new though it isn't.
// `lasting` has the ids that are there both before and after the operation.
spec fn covers_unchanged(state: [Item], change: Change, lasting: [Text]) -> Bool {
  match change {
    :insert(_, added) => any id in ids_of(added) { lasting.has(id) }
    :remove(_, _) | :move(_, _, _) => false
    :update(at, values) => run_at(state, at, values.size) is some(run)
      and any i in 0..values.size { run[i].value == values[i] }
    :reset(parent, added) => level_at(state, parent) is some(replaced)
      and any id in ids_of(added) { lasting.has(id) or ids_of(replaced).has(id) }
  }
}
