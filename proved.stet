// What each change does to a list, or to the top level of a tree. This file is only here for its
// proofs.

import ./stream/changes { apply }
import ./stream/items { Item }

pub fn insert(edit list: List<Item>, at: Int, added: [Item]) -> Bool {
  claim result == (0 <= at <= (old list).size)
  claim if result { list == (old list)[..at] + added + (old list)[at..] }

  apply(edit list, :insert([at], added)) is not none
}

pub fn remove(edit list: List<Item>, at: Int, count: Int) -> Bool {
  claim result == (0 <= at <= at + count <= (old list).size)
  claim if result { list == (old list)[..at] + (old list)[at + count..] }

  apply(edit list, :remove([at], count)) is not none
}

pub fn move(edit list: List<Item>, from: Int, count: Int, to: Int) -> Bool {
  claim result
    == (0 <= from <= from + count <= (old list).size and 0 <= to <= (old list).size - count)
  claim if result {
    rest = (old list)[..from] + (old list)[from + count..]
    list == rest[..to] + (old list)[from..from + count] + rest[to..]
  }

  apply(edit list, :move([from], count, [to])) is not none
}

pub fn update(edit list: List<Item>, at: Int, values: [Text]) -> Bool {
  claim result == (0 <= at <= (old list).size - values.size)
  claim if result { is_updated(old list, list, at, values) }

  apply(edit list, :update([at], values)) is not none
}

pub fn reset(edit list: List<Item>, added: [Item]) -> Bool {
  claim result and list == added

  apply(edit list, :reset([], added)) is not none
}

// Whether the items from `at` on have taken these values, and nothing else has changed.
spec fn is_updated(before: [Item], after: [Item], at: Int, values: [Text]) -> Bool {
  after.size == before.size and every index, item in after {
    item.id == before[index].id
      and item.children == before[index].children
      and item.value
        == if at <= index < at + values.size { values[index - at] } else { before[index].value }
  }
}
