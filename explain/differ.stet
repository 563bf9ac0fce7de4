// Works out changes that turn one snapshot into another.

import ../stream/changes { Change, applied, apply_in_range, fits }
import ../stream/items {
  Item, Position, all_ids, find_duplicate_id, find_item, has_id, has_id_in_ids, items_from,
  most_items, parent_of,
}
import ../stream/levels {
  is_place, level_at, run_at, same_level_is_no_change, with_level, with_values,
}
import ../stream/positions { follow, shifted }
import ./cursors {
  after_removal, children_are_edited, cursor_survives, id_is_kept, is_layered, lineage,
  run_is_dropped, run_is_replaced, run_moves_on, step_into, unique_is_layered,
}

// Returns changes that keep every surviving item and update only the values that differ. They may
// have more moves than are needed. Returns none if either snapshot repeats an id.
pub fn changes_between(before: [Item], after: [Item]) -> List<Change>? {
  claim never panics except ["deep recursion"]

  if find_duplicate_id(before) is not none or find_duplicate_id(after) is not none { return none }

  old_ids = Set.of(all_ids(before))
  new_ids = Set.of(all_ids(after))
  var differ = Differ { mirror: copy before, old_ids, new_ids }
  prove every id: Text {
    differ.old_ids.has(id) == has_id(before, id) and differ.new_ids.has(id) == has_id(after, id)
  } by {
    has_id_in_ids(before, id)
  }

  differ.remove_dead()
  proof unique_is_layered(after)
  differ.arrange(after)

  // A parent that's gone could only be removed once its surviving children had moved out.
  differ.remove_dead()
  differ.changes
}

// Walks the mirror with a cursor, and records each change that it makes.
type Differ {
  mirror: List<Item>,
  old_ids: Set<Text>,
  new_ids: Set<Text>,
  cursor: Position = [],
  changes: List<Change> = [],
}

// Removes each subtree that has no item of the new snapshot in it.
fn Differ.remove_dead(edit self) {
  proved require @cursor.is_empty()
  claim @cursor.is_empty() and @keeps_survivors(old @mirror)

  @remove_dead_among(copy @mirror)
}

// `present` is a copy of the items that are below the cursor.
fn Differ.remove_dead_among(edit self, present: [Item]) {
  proved require level_at(@mirror, @cursor) == present and present.size <= most_items
  claim @cursor == old @cursor and @keeps_survivors(old @mirror)
  claim level_at(@mirror, @cursor) is some(level)
    and @mirror == with_level(old @mirror, @cursor, level)

  spec parent = @cursor
  spec var kept: List<Item> = []
  proof same_level_is_no_change(@mirror, parent, present)
  @cursor.push(0)
  var dead = 0
  for index, item in present {
    invariant 0 <= dead and kept.size + dead <= index and @cursor == parent + [kept.size]
    invariant @mirror == with_level(old @mirror, parent, kept + present[index - dead..])
    invariant every id: Text {
      if has_id(present[index - dead..index], id) { not @new_ids.has(id) }
    }

    if not holds_any(item, @new_ids) {
      dead += 1
      continue
    }

    proof run_is_dropped(old @mirror, parent, kept, present[index - dead..], dead)
    if dead > 0 { @make(:remove(@cursor, replace(edit dead, 0))) }
    proof children_are_edited(old @mirror, parent, kept, present[index..], item.children)
    @remove_dead_among(item.children)
    spec children = level_at(@mirror, @cursor) else []
    proof children_are_edited(old @mirror, parent, kept, present[index..], children)
    spec kept = kept + [Item { ..item, children }]
    @advance()
  }

  proof run_is_dropped(old @mirror, parent, kept, present[present.size - dead..], dead)
  if dead > 0 { @make(:remove(@cursor, dead)) }
  @cursor.pop()
}

// Puts the wanted items below the cursor, in order. It steps over the others, which will be moved
// or removed later.
fn Differ.arrange(edit self, wanted: [Item]) {
  spec ancestors = lineage(old @mirror, old @cursor)

  proved require level_at(@mirror, @cursor) is not none and is_layered(wanted)
  proved require every id: Text {
    if has_id(wanted, id) { not ancestors.has(id) and @new_ids.has(id) }
  }

  proved require @has_survivors()
  claim @cursor.size == (old @cursor).size and level_at(@mirror, @cursor) is not none
  claim lineage(@mirror, @cursor) == ancestors and @has_survivors()

  ids = Set.of(wanted.map(item => item.id))
  @cursor.push(0)
  prove @cursor[..@cursor.size - 1] == old @cursor
  for index, item in wanted {
    invariant @is_among(ancestors) and @has_survivors() and @cursor.size == (old @cursor).size + 1

    while @ahead().first() is some(next) and not ids.has(next.id) {
      invariant @is_among(ancestors) and @cursor.size == (old @cursor).size + 1

      @advance()
    }

    prove every later in wanted[index..] { has_id(wanted, later.id) }
    if @ahead().first()?.id != item.id {
      if @old_ids.has(item.id) {
        @move_here(wanted[index..])
      } else {
        @insert_here(wanted[index..])
      }
    }

    @update_here(wanted[index..])
    proof step_into(@mirror, @cursor)
    prove every id: Text {
      if has_id(item.children, id) { has_id(wanted, id) and id != item.id }
    }

    @arrange(item.children)
    proof step_into(@mirror, @cursor)
    @advance()
  }

  @cursor.pop()
}

fn Differ.insert_here(edit self, wanted: [Item]) {
  proved require is_place(@mirror, @cursor) and wanted.size > 0 and not @old_ids.has(wanted[0].id)
  claim @has_placed(old self, wanted[0].id)

  count = wanted.find_where(item => @old_ids.has(item.id)) else wanted.size
  added = without_survivors(wanted[..count], @old_ids)
  proof run_is_replaced(@mirror, @cursor, 0, added)
  @make(:insert(@cursor, added))
}

fn Differ.update_here(edit self, wanted: [Item]) {
  proved require wanted.size > 0 and @is_at(wanted[0].id)
  claim @has_placed(old self, wanted[0].id)

  count = run_size(@ahead(), wanted, (a, b) => a.id == b.id and a.value != b.value)
  if count > 0 {
    values = wanted[..count].map(item => item.value)
    proof {
      if run_at(@mirror, @cursor, count) is some(run) {
        run_is_replaced(@mirror, @cursor, count, with_values(run, values))
      }
    }

    @make(:update(@cursor, values))
  }
}

fn Differ.move_here(edit self, wanted: [Item]) {
  proved require is_place(@mirror, @cursor) and wanted.size > 0 and has_id(@mirror, wanted[0].id)
  proved require every item in wanted { not @ancestors().has(item.id) }
  claim @has_placed(old self, wanted[0].id)

  from = find_item(@mirror, wanted[0].id) else panic("a survivor is never removed")
  source = items_from(@mirror, from) else panic("the item was just found there")
  count = run_size(source, wanted, (a, b) => a.id == b.id)

  // Among siblings, it comes to the same to move the items in between, and they may be fewer.
  between = @ahead().size - source.size
  if parent_of(from) == parent_of(@cursor) and 0 <= between < count {
    proof run_moves_on(@mirror, @cursor, between, count)
    @make(:move(@cursor, between, shifted(@cursor, count) else panic("the cursor is in range")))
    return
  }

  spec moved = after_removal(@cursor, from, count)
  prove run_at(@mirror, from, count) == source[..count] and count >= 1
  prove applied(@mirror, :remove(from, count)) is not none
  proof {
    if applied(@mirror, :remove(from, count)) is some(rest) {
      cursor_survives(@mirror, @cursor, from, count, source[..count], rest)
      run_is_replaced(rest, moved, 0, source[..count])
    }
  }

  if not follow(edit @cursor, :remove(from, count)) { panic("the cursor's parents stay in place") }
  prove @cursor == moved
  @make(:move(from, count, @cursor))
}

fn Differ.ahead(self) -> [Item] {
  items_from(@mirror, @cursor) else panic("the cursor is in range")
}

fn Differ.advance(edit self) { @cursor[@cursor.size - 1] += 1 }

fn Differ.make(edit self, take change: Change) {
  proved require fits(@mirror, change) and change is not :reset(_, _)
  proved require if change is :remove(at, count) and run_at(@mirror, at, count) is some(run) {
    every id: Text {
      if has_id(run, id) { not @new_ids.has(id) }
    }
  }

  claim applied(old @mirror, old change) == @mirror and @keeps_survivors(old @mirror)

  _ = apply_in_range(edit @mirror, change)
  prove every id: Text {
    if @new_ids.has(id) and has_id(old @mirror, id) { has_id(@mirror, id) }
  } by {
    id_is_kept(old @mirror, change, id)
  }

  @changes.push(change)
}

// Counts the pairs at the start of the two lists that pass the test.
fn run_size(left: [Item], right: [Item], passes: fn(Item, Item) -> Bool) -> Int {
  var count = 0
  while count < min(left.size, right.size) and passes(left[count], right[count]) {
    invariant 0 <= count <= min(left.size, right.size)
      and every i in 0..count { passes(left[i], right[i]) }

    count += 1
  }

  count
}

fn holds_any(item: Item, ids: Set<Text>) -> Bool {
  claim result or every id: Text {
    if has_id([item], id) { not ids.has(id) }
  }

  ids.has(item.id) or item.children.any(child => holds_any(child, ids))
}

fn without_survivors(added: [Item], old_ids: Set<Text>) -> List<Item> {
  claim if added.first() is some(first) and not old_ids.has(first.id) {
    result.size > 0 and result[0].id == first.id
  }

  added.filter_map(item => {
    if old_ids.has(item.id) { return none }
    Item { id: item.id, value: item.value, children: without_survivors(item.children, old_ids) }
  })
}

// The claims above are written in terms of these definitions.

// The mirror still has each item of `earlier` that the new snapshot has.
spec fn Differ.keeps_survivors(self, earlier: [Item]) -> Bool {
  every id: Text {
    if @new_ids.has(id) and has_id(earlier, id) { has_id(@mirror, id) }
  }
}

spec fn Differ.has_survivors(self) -> Bool {
  every id: Text {
    if @old_ids.has(id) and @new_ids.has(id) { has_id(@mirror, id) }
  }
}

spec fn Differ.ancestors(self) -> [Text] { lineage(@mirror, @cursor[..max(@cursor.size - 1, 0)]) }

spec fn Differ.is_among(self, ancestors: [Text]) -> Bool {
  is_place(@mirror, @cursor) and @ancestors() == ancestors
}

spec fn Differ.is_at(self, id: Text) -> Bool {
  run_at(@mirror, @cursor, 1) is some(run) and run[0].id == id
}

// The cursor is at this item, below the same ancestors as before, and no survivor was lost.
spec fn Differ.has_placed(self, earlier: Differ, id: Text) -> Bool {
  @is_at(id)
    and @cursor.size == earlier.cursor.size
    and @ancestors() == earlier.ancestors()
    and @keeps_survivors(earlier.mirror)
}
