// What it means to read and replace one level of a tree. Claims are written in these terms, and
// none of this is ever run.

import ./items { Item, most_items }

// The children of the item at `parent`, or all the items if `parent` is empty.
pub spec fn level_at(items: [Item], parent: [Int]) -> [Item]? {
  claim if result is some(level) and not parent.is_empty() { level.size <= most_items }

  if parent.is_empty() { return items }
  if not (0 <= parent[0] < items.size) { return none }
  level_at(items[parent[0]].children, parent[1..])
}

// The tree with `level` in place of the children of `parent`.
pub spec fn with_level(items: [Item], parent: [Int], level: [Item]) -> [Item] {
  require level.size <= most_items
  claim result.size == if parent.is_empty() { level.size } else { items.size }

  if parent.is_empty() { return level }
  if not (0 <= parent[0] < items.size) { return items }
  item = items[parent[0]]
  children = with_level(item.children, parent[1..], level)
  items.with_item_at(parent[0], Item { id: item.id, value: item.value, children })
}

// The `count` siblings from `at` on, or none if they aren't all there.
pub spec fn run_at(items: [Item], at: [Int], count: Int) -> [Item]? {
  index = try at.last()
  level = try level_at(items, at[..at.size - 1])
  if 0 <= index <= index + count <= level.size { level[index..index + count] } else { none }
}

// The position is that of an item, or is just past the last of some siblings.
pub spec fn is_place(items: [Item], at: [Int]) -> Bool { run_at(items, at, 0) is not none }

// Whether the position is at or in the item at `from`, or a later sibling.
pub spec fn is_past(position: [Int], from: [Int]) -> Bool {
  depth = from.size - 1
  0 <= depth < position.size
    and position[..depth] == from[..depth]
    and position[depth] >= from[depth]
}

// The tree with `added` in place of the `count` siblings from `at` on.
pub spec fn with_run(items: [Item], at: [Int], count: Int, added: [Item]) -> [Item]? {
  index = try at.last()
  level = try level_at(items, at[..at.size - 1])
  if not (0 <= index <= index + count <= level.size) { return none }
  if level.size - count + added.size > most_items { return none }
  with_level(items, at[..at.size - 1], level[..index] + added + level[index + count..])
}

// The same items, with the same children, and these values. Without the limit on their size, or
// with a `map` in place of the recursion, a project that imports the package can't prove it.
pub spec fn with_values(run: [Item], values: [Text]) -> [Item] {
  require run.size == values.size, every value in values { value.size <= most_items }
  claim result.size == run.size
  claim every i in 0..run.size { result[i] == Item { ..run[i], value: values[i] } }

  if run.is_empty() { return [] }
  [Item { ..run[0], value: values[0] }] + with_values(run[1..], values[1..])
}

// A level that's replaced reads back, and replacing it again leaves no trace of the first time.
pub proof fn level_reads_back(items: [Item], parent: [Int], level: [Item], other: [Item]) {
  require level_at(items, parent) is not none, level.size <= most_items, other.size <= most_items
  claim level_at(with_level(items, parent, level), parent) == level
  claim with_level(with_level(items, parent, level), parent, other)
    == with_level(items, parent, other)

  if not parent.is_empty() {
    level_reads_back(items[parent[0]].children, parent[1..], level, other)
  }
}

// Replacing a level with itself changes nothing.
pub proof fn same_level_is_no_change(items: [Item], parent: [Int], level: [Item]) {
  require level_at(items, parent) == level, level.size <= most_items
  claim with_level(items, parent, level) == items

  if not parent.is_empty() {
    same_level_is_no_change(items[parent[0]].children, parent[1..], level)
  }
}

// Putting a run back where it was gives the tree that there was before.
pub proof fn run_goes_back(items: [Item], at: [Int], count: Int, added: [Item]) {
  require items.size <= most_items
  claim if with_run(items, at, count, added) is some(after) {
    run_at(after, at, added.size) == added
      and run_at(items, at, count) is some(taken)
      and with_run(after, at, added.size, taken) == items
  }

  if with_run(items, at, count, added) is some(after)
      and at.last() is some(index)
      and level_at(items, at[..at.size - 1]) is some(level) {
    spliced = level[..index] + added + level[index + count..]
    level_reads_back(items, at[..at.size - 1], spliced, level)
    same_level_is_no_change(items, at[..at.size - 1], level)
  }
}

// What a view shows at a position: the id and value of the item there, if there is one.
pub spec fn row_at(items: [Item], position: [Int]) -> (Text, Text)? {
  item = try items.get(try position.first())
  if position.size == 1 { (item.id, item.value) } else { row_at(item.children, position[1..]) }
}

// Replacing a level disturbs no item that isn't below its parent.
pub proof fn rest_is_untouched(items: [Item], parent: [Int], level: [Item], position: [Int]) {
  require level.size <= most_items
  require position.size <= parent.size or position[..parent.size] != parent
  claim row_at(with_level(items, parent, level), position) == row_at(items, position)

  if not position.is_empty() and position[0] == parent[0] and 0 <= parent[0] < items.size {
    rest_is_untouched(items[parent[0]].children, parent[1..], level, position[1..])
  }
}
