// Checks that the notifications cover only what changed.

import ../stream/changes { Change, apply_in_range }
import ../stream/items { Item, all_ids, children_at, items_from }
import ../stream/notifications { Notification }
import ./faults { Fault }

// The stream has to rebuild the snapshot.
pub fn find_faults(before: [Item], stream: [Notification], snapshot: [Item]) -> List<Fault> {
  claim every fault in result { not fault.is_disagreement() }

  survivors = Set.of(all_ids(before)).intersection(Set.of(all_ids(snapshot)))
  var mirror = copy before, found = List<Fault>()
  for number, sent in stream {
    :did(change) = sent.announcement else continue
    untouched = untouched_ids(mirror, change, survivors)
    if not untouched.is_empty() {
      found.push(:too_broad(number, untouched))
    } else if does_nothing(mirror, change) {
      found.push(:no_effect(number))
    }

    _ = apply_in_range(edit mirror, change)
  }

  found
}

fn does_nothing(mirror: [Item], change: Change) -> Bool {
  match change {
    :insert(_, added) => added.is_empty()
    :remove(_, count) => count == 0
    :move(from, count, to) => count == 0 or from == to
    :update(_, values) => values.is_empty()
    :reset(parent, added) => children_at(mirror, parent) is some(children) and children == added
  }
}

// Returns the items that a view would redraw or rebuild for nothing.
fn untouched_ids(mirror: [Item], change: Change, survivors: Set<Text>) -> List<Text> {
  match change {
    :insert(_, added) => all_ids(added).filter(id => survivors.has(id))
    :reset(parent, added) => {
      replaced = Set.of(all_ids(children_at(mirror, parent) else panic("the reset is in range")))
      all_ids(added).filter(id => survivors.has(id) or replaced.has(id))
    }
    :remove(_, _) | :move(_, _, _) => []
    :update(at, values) => {
      covered = items_from(mirror, at) else panic("the update is in range")
      var ids = List<Text>()
      for offset, value in values {
        if covered[offset].value == value { ids.push(covered[offset].id) }
      }

      ids
    }
  }
}
