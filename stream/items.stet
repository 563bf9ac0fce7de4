// The items of a list or a tree, and the positions that address them.

import ./levels { is_place, level_at, run_at, with_run, with_values }

// One row of a model. A snapshot is the list of a model's top-level items.
pub data Item {
  // Stays the same for as long as the item exists, and is unique in the whole tree.
  id: Text,
  // Whatever a view shows of the item. A change to it has to be announced as an update.
  value: Text = "",
  children: List<Item> = [],
}

// The indexes that lead to an item from the top, counted from 0. [2] is the third item of a list,
// and [2, 0] is that item's first child. Any numbers are allowed, since a faulty model sends them.
pub type Position = List<Int>

// No list holds more items than this, so a call that would make a longer one never returns.
pub const most_items = 1 << 48

// A budget of blanks or stand-ins that memory runs out before.
pub const no_limit = most_items

// Returns the position of an item's parent, which is empty at the top level.
pub fn parent_of(position: [Int]) -> [Int] { position[..max(position.size - 1, 0)] }

// Returns the children of the item at `parent`, or all the items if `parent` is empty.
pub fn children_at(items: [Item], parent: [Int]) -> [Item]? {
  claim result == level_at(items, parent)

  var level = items
  for index in parent { level = (try level.get(index)).children }

  level
}

// Returns the item at `position` and its later siblings. That's an empty list just past the last.
pub fn items_from(items: [Item], position: [Int]) -> [Item]? {
  claim (result is not none) == is_place(items, position)
  claim every count: Int {
    run_at(items, position, count)
      == if result is some(rest) and 0 <= count <= rest.size { rest[..count] } else { none }
  }

  siblings = try children_at(items, parent_of(position))
  index = try position.last()
  if 0 <= index <= siblings.size { siblings[index..] } else { none }
}

// Puts `added` in place of `count` items from `position` on, and returns those items. If they
// aren't all there, it changes nothing and returns none.
pub fn splice(
  edit items: List<Item>,
  position: [Int],
  count: Int,
  take added: List<Item>,
) -> List<Item>? {
  claim result == run_at(old items, position, count)
  claim if result is none {
    items == old items
  } else {
    with_run(old items, position, count, old added) == items
  }

  [index, ..] = position else return none
  if position.size > 1 {
    edit parent = try items.get(index)
    return splice(edit parent.children, position[1..], count, added)
  }

  if not is_within(index, count, items.size) { return none }

  // The items are taken out, since a copy would include all their descendants.
  var removed = List<Item>()
  for offset in 0..count {
    removed.push(replace(edit items[index + offset], Item { id: "" }))
  }

  was = items.size
  items.replace_range(index, index + count, added)
  if has_dwindled(was, items.size) { items.shrink_to_fit() }
  removed
}

// Whether a list should give up its unused room, now that it has `size` items. Otherwise a long run
// would leave its room behind in each list that it passed through, at once or bit by bit.
//
// A list can't say how much room it has, so this is true when it drops below 11, 22, 44 and so on.
// Those are rare sizes, unlike powers of two, since each move in such a list has to reallocate it.
pub fn has_dwindled(was: Size, size: Size) -> Bool {
  (size / 11).bit_width() < (was / 11).bit_width()
}

// Gives new values to the items from `position` on, and returns their old ones. If they aren't all
// there, it changes nothing and returns none.
pub fn swap_values(edit items: List<Item>, position: [Int], values: [Text]) -> List<Text>? {
  claim match run_at(old items, position, values.size) {
    none => result is none and items == old items
    some(run) => result == run.map(item => item.value)
      and with_run(old items, position, values.size, with_values(run, values)) == items
  }

  [index, ..] = position else return none
  if position.size > 1 {
    edit parent = try items.get(index)
    return swap_values(edit parent.children, position[1..], values)
  }

  if not is_within(index, values.size, items.size) { return none }
  var previous = List<Text>()
  for offset, value in values {
    previous.push(replace(edit items[index + offset].value, value))
  }

  previous
}

// Whether a list of `size` items has `count` of them from `index` on.
pub fn is_within(index: Int, count: Int, size: Size) -> Bool {
  0 <= index <= size and 0 <= count <= size - index
}

// Returns the ids of the items and all their descendants, with each parent before its children.
pub fn all_ids(items: [Item]) -> List<Text> {
  claim result == ids_of(items)

  var ids = List<Text>()
  add_ids(edit ids, items)
  ids
}

// Counts the items and all their descendants.
pub fn count_items(items: [Item]) -> Size {
  claim result <= most_items

  var count = 0
  for item in items { count = add_counts(count + 1, count_items(item.children)) }

  count
}

// No memory holds more than `most_items`, so this only stops there for the sake of the proofs.
pub fn add_counts(first: Size, second: Size) -> Size { min(first + second, most_items) }

fn add_ids(edit ids: List<Text>, items: [Item]) {
  claim ids == old ids + ids_of(items)

  for item in items {
    ids.push(item.id)
    add_ids(edit ids, item.children)
  }
}

// The ids of the items and all their descendants.
pub spec fn ids_of(items: [Item]) -> [Text] {
  items.flat_map(item => [item.id] + ids_of(item.children))
}

pub spec fn has_id(items: [Item], id: Text) -> Bool {
  items.any(item => item.id == id or has_id(item.children, id))
}

pub proof fn has_id_in_ids(items: [Item], id: Text) {
  claim has_id(items, id) == ids_of(items).has(id)

  if items.last() is some(last) {
    has_id_in_ids(items[..items.size - 1], id)
    has_id_in_ids(last.children, id)
  }
}

pub spec fn has_unique_ids(items: [Item]) -> Bool { ids_of(items).all_distinct(id => id) }

pub fn find_duplicate_id(items: [Item]) -> Text? {
  claim (result is none) == has_unique_ids(items)

  var seen = Set<Text>()
  for index, id in all_ids(items) {
    invariant every known: Text { seen.has(known) == ids_of(items)[..index].has(known) }

    if seen.has(id) { return id }
    seen.add(id)
  }

  none
}

pub fn find_item(items: [Item], id: Str) -> Position? {
  claim (result is not none) == has_id(items, id)
  claim if result is some(at) { run_at(items, at, 1) is some(run) and run[0].id == id }

  (try find_reversed(items, id)).reversed()
}

// The position is built from its last index to its first, so that it isn't copied at each level.
fn find_reversed(items: [Item], id: Str) -> List<Int>? {
  claim (result is not none) == has_id(items, id)
  claim if result is some(path) {
    run_at(items, path.reversed(), 1) is some(run) and run[0].id == id
  }

  for index, item in items {
    if item.id == id { return [index] }
    if find_reversed(item.children, id) is some(below) { return step_out(below, index) }
  }

  none
}

// Adds the next index outward to a position that's reversed.
pub fn step_out(take path: List<Int>, index: Int) -> List<Int> {
  claim result.reversed() == [index] + (old path).reversed()

  path.push(index)
  path
}
