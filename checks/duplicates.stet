// Checks that an operation didn't give two items the same id.

import ../stream/items { Item, all_ids, ids_of }
import ../stream/levels { with_run }

// Returns the first id that the snapshot repeats, and has more often than `excused` does.
pub fn find_new(excused: [Item], snapshot: [Item]) -> Text? {
  claim (result is none) == has_no_new(excused, snapshot)

  allowed = count_each(all_ids(excused))
  ids = all_ids(snapshot)
  counts = count_each(ids)
  ids.first_where(id => (counts.get(id) else 0) > (allowed.get(id) else 1))
}

fn count_each(ids: [Text]) -> Map<Text, Int> {
  claim every id: Text {
    result.get(id) == if ids.has(id) { copies(ids, id) } else { none }
  }

  var counts = Map<Text, Int>()
  for id in ids { counts.increment(id) }

  counts
}

// The claims above are written in terms of these definitions.

pub spec fn has_no_new(excused: [Item], snapshot: [Item]) -> Bool {
  every id: Text {
    copies(ids_of(snapshot), id) <= max(1, copies(ids_of(excused), id))
  }
}

pub spec fn copies(ids: [Text], id: Text) -> Int { ids.count(other => other == id) }

pub proof fn removal_adds_no_copy(items: [Item], at: [Int], count: Int, id: Text) {
  claim if with_run(items, at, count, []) is some(after) {
    copies(ids_of(after), id) <= copies(ids_of(items), id)
  }

  if with_run(items, at, count, []) is some(after) {
    index = at[0]
    if at.size > 1 {
      removal_adds_no_copy(items[index].children, at[1..], count, id)
      ids_around(items, index)
      ids_around(after, index)
    } else {
      prove ids_of(items)
        == ids_of(items[..index])
          + ids_of(items[index..index + count])
          + ids_of(items[index + count..])
      prove ids_of(after) == ids_of(items[..index]) + ids_of(items[index + count..])
    }
  }
}

proof fn ids_around(items: [Item], index: Int) {
  require 0 <= index < items.size
  claim ids_of(items)
    == ids_of(items[..index])
      + [items[index].id]
      + ids_of(items[index].children)
      + ids_of(items[index + 1..])
}
