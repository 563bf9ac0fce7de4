// Works out changes that turn one snapshot into another.

import ../stream/changes { Change, apply }
import ../stream/items {
  Item, Position, all_ids, find_duplicate_id, find_item, items_from, parent_of,
}
import ../stream/positions { follow, shifted }

// Returns changes that keep every surviving item and update only the values that differ. They may
// have more moves than are needed. Returns none if either snapshot repeats an id.
pub fn changes_between(before: [Item], after: [Item]) -> List<Change>? {
  if find_duplicate_id(before) is not none or find_duplicate_id(after) is not none { return none }

  old_ids = Set.of(all_ids(before))
  new_ids = Set.of(all_ids(after))
  var differ = Differ { mirror: copy before, old_ids, new_ids }
  differ.remove_dead()
  differ.arrange(after)

  // A parent that's gone could only be removed once its surviving children had moved out.
  differ.remove_dead()
  differ.changes
}

// Walks the mirror with a cursor, and records each change that it makes.
type Differ {
  mirror: List<Item>,
  old_ids: Set<Text>,
  new_ids: Set<Text>,
  cursor: Position = [],
  changes: List<Change> = [],
}

// Removes each subtree that has no item of the new snapshot in it.
fn Differ.remove_dead(edit self) { @remove_dead_among(copy @mirror) }

// `present` is a copy of the items that are below the cursor.
fn Differ.remove_dead_among(edit self, present: [Item]) {
  @cursor.push(0)
  var dead = 0
  for item in present {
    if not holds_any(item, @new_ids) {
      dead += 1
      continue
    }

    if dead > 0 { @make(:remove(@cursor, replace(edit dead, 0))) }
    @remove_dead_among(item.children)
    @advance()
  }

  if dead > 0 { @make(:remove(@cursor, dead)) }
  @cursor.pop()
}

// Puts the wanted items below the cursor, in order. It steps over the others, which will be moved
// or removed later.
fn Differ.arrange(edit self, wanted: [Item]) {
  ids = Set.of(wanted.map(item => item.id))
  @cursor.push(0)
  for index, item in wanted {
    while @ahead().first() is some(next) and not ids.has(next.id) { @advance() }
    if @ahead().first()?.id != item.id {
      if @old_ids.has(item.id) {
        @move_here(wanted[index..])
      } else {
        @insert_here(wanted[index..])
      }
    }

    @update_here(wanted[index..])
    @arrange(item.children)
    @advance()
  }

  @cursor.pop()
}

fn Differ.insert_here(edit self, wanted: [Item]) {
  count = wanted.find_where(item => @old_ids.has(item.id)) else wanted.size
  @make(:insert(@cursor, without_survivors(wanted[..count], @old_ids)))
}

fn Differ.update_here(edit self, wanted: [Item]) {
  count = run_size(@ahead(), wanted, (a, b) => a.id == b.id and a.value != b.value)
  if count > 0 {
    @make(:update(@cursor, wanted[..count].map(item => item.value)))
  }
}

fn Differ.move_here(edit self, wanted: [Item]) {
  from = find_item(@mirror, wanted[0].id) else panic("a survivor is never removed")
  source = items_from(@mirror, from) else panic("the item was just found there")
  count = run_size(source, wanted, (a, b) => a.id == b.id)

  // Among siblings, it comes to the same to move the items in between, and they may be fewer.
  between = @ahead().size - source.size
  if parent_of(from) == parent_of(@cursor) and between < count {
    @make(:move(@cursor, between, shifted(@cursor, count) else panic("the cursor is in range")))
    return
  }

  if not follow(edit @cursor, :remove(from, count)) { panic("the cursor's parents stay in place") }
  @make(:move(from, count, @cursor))
}

fn Differ.ahead(self) -> [Item] {
  items_from(@mirror, @cursor) else panic("the cursor is in range")
}

fn Differ.advance(edit self) { @cursor[@cursor.size - 1] += 1 }

fn Differ.make(edit self, take change: Change) {
  _ = apply(edit @mirror, change) else panic("the change is in range")
  @changes.push(change)
}

// Counts the pairs at the start of the two lists that pass the test.
fn run_size(left: [Item], right: [Item], passes: fn(Item, Item) -> Bool) -> Int {
  var count = 0
  while count < min(left.size, right.size) and passes(left[count], right[count]) { count += 1 }
  count
}

fn holds_any(item: Item, ids: Set<Text>) -> Bool {
  ids.has(item.id) or item.children.any(child => holds_any(child, ids))
}

fn without_survivors(added: [Item], old_ids: Set<Text>) -> List<Item> {
  added.filter_map(item => {
    if old_ids.has(item.id) { return none }
    Item { id: item.id, value: item.value, children: without_survivors(item.children, old_ids) }
  })
}
