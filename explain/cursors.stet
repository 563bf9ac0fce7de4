// Why the differ's cursor stays in range as it edits a tree. None of this is ever run.

import ../stream/changes { Change, applied }
import ../stream/items { Item, has_id, has_id_in_ids, has_unique_ids, ids_of, most_items }
import ../stream/levels {
  is_past, is_place, level_at, level_reads_back, run_at, with_level, with_run, with_values,
}

// The ids of the items that `parent` leads through, down to the parent itself.
pub spec fn lineage(items: [Item], parent: [Int]) -> [Text] {
  index = parent.first() else return []
  item = items.get(index) else return []
  [item.id] + lineage(item.children, parent[1..])
}

// No item has the id of one of its own descendants.
pub spec fn is_layered(items: [Item]) -> Bool {
  every item in items {
    not has_id(item.children, item.id) and is_layered(item.children)
  }
}

pub proof fn unique_is_layered(items: [Item]) {
  require has_unique_ids(items)
  claim is_layered(items)

  prove every index in 0..items.size {
    not has_id(items[index].children, items[index].id) and is_layered(items[index].children)
  } by {
    item = items[index]
    prove ids_of(items)
      == ids_of(items[..index]) + [item.id] + ids_of(item.children) + ids_of(items[index + 1..])
    has_id_in_ids(item.children, item.id)
    unique_is_layered(item.children)
  }
}

// Going down one level, into the item that a cursor is at.
pub proof fn step_into(items: [Item], at: [Int]) {
  require at.size > 0
  claim level_at(items, at) == run_at(items, at, 1)?.first()?.children
  claim if run_at(items, at, 1) is some(run) {
    lineage(items, at) == lineage(items, at[..at.size - 1]) + [run[0].id]
      and lineage(items, at[..at.size - 1]) == lineage(items, at)[..lineage(items, at).size - 1]
  }
}

// A level that's being rewritten has the items that are `done`, and then the `rest`. This removes
// the first `count` of the rest.
pub proof fn run_is_dropped(items: [Item], parent: [Int], done: [Item], rest: [Item], count: Int) {
  spec current = with_level(items, parent, done + rest)
  spec next = with_level(items, parent, done + rest[count..])

  require level_at(items, parent) is not none
  require 0 <= count <= rest.size, done.size + rest.size <= most_items

  claim run_at(current, parent + [done.size], count) == rest[..count]
  claim with_run(current, parent + [done.size], count, []) == next
  claim level_at(next, parent) == done + rest[count..]

  level_reads_back(items, parent, done + rest, done + rest[count..])
}

// This gives the first of the rest new children.
pub proof fn children_are_edited(
  items: [Item],
  parent: [Int],
  done: [Item],
  rest: [Item],
  children: [Item],
) {
  spec current = with_level(items, parent, done + rest)
  spec level = done + [Item { ..rest[0], children }] + rest[1..]

  require level_at(items, parent) is not none
  require rest.size > 0, done.size + rest.size <= most_items, children.size <= most_items

  claim level_at(current, parent + [done.size]) == rest[0].children
  claim with_level(current, parent + [done.size], children) == with_level(items, parent, level)

  level_reads_back(items, parent, done + rest, level)
  edit_is_above(current, parent, done + rest, done.size, children)
}

// An edit of a child's children is an edit of the level that the child is in.
proof fn edit_is_above(items: [Item], parent: [Int], level: [Item], index: Int, children: [Item]) {
  require level_at(items, parent) == level, 0 <= index < level.size
  require level.size <= most_items, children.size <= most_items
  claim with_level(items, parent + [index], children)
    == with_level(items, parent, level.with_item_at(index, Item { ..level[index], children }))

  if parent.first() is some(first) {
    prove (parent + [index])[1..] == parent[1..] + [index]
    edit_is_above(items[first].children, parent[1..], level, index, children)
  }
}

proof fn lineage_is_kept(items: [Item], parent: [Int], level: [Item]) {
  require level.size <= most_items
  claim lineage(with_level(items, parent, level), parent) == lineage(items, parent)

  if parent.first() is some(first) and items.get(first) is some(item) {
    lineage_is_kept(item.children, parent[1..], level)
  }
}

// An edit of one level leaves the way to it alone.
pub proof fn run_is_replaced(items: [Item], at: [Int], count: Int, added: [Item]) {
  claim if with_run(items, at, count, added) is some(after) {
    parent = at[..at.size - 1]
    index = at[at.size - 1]
    lineage(after, parent) == lineage(items, parent)
      and level_at(items, parent) is some(level)
      and level_at(after, parent) == level[..index] + added + level[index + count..]
  }

  if with_run(items, at, count, added) is not none
      and at.last() is some(index)
      and level_at(items, at[..at.size - 1]) is some(level) {
    spliced = level[..index] + added + level[index + count..]
    level_reads_back(items, at[..at.size - 1], spliced, spliced)
    lineage_is_kept(items, at[..at.size - 1], spliced)
  }
}

// Moving a run past some later siblings leaves the first of those where the run was.
pub proof fn run_moves_on(items: [Item], at: [Int], count: Int, passed: Int) {
  spec parent = at[..at.size - 1]
  spec to = parent + [at[at.size - 1] + passed]

  require at.size > 0, count >= 0, passed > 0, items.size <= most_items
  require run_at(items, at, count + passed) is not none

  claim with_run(items, at, count, []) is some(rest)
    and is_place(rest, to)
    and run_at(items, at, count) is some(run)
    and if with_run(rest, to, 0, run) is some(after) {
      lineage(after, parent) == lineage(items, parent)
        and run_at(after, at, 1)?.first() == run_at(items, at, count + passed)?.get(count)
    }

  run_is_replaced(items, at, count, [])
  if with_run(items, at, count, []) is some(rest) and run_at(items, at, count) is some(run) {
    run_is_replaced(rest, to, 0, run)
  }
}

pub spec fn after_removal(cursor: [Int], from: [Int], count: Int) -> [Int] {
  depth = from.size - 1
  if not is_past(cursor, from) { return cursor }
  cursor.with_item_at(depth, max(from[depth], cursor[depth] - count))
}

// A cursor keeps its place through the removal of a run that has none of its ancestors.
pub proof fn cursor_survives(
  items: [Item],
  cursor: [Int],
  from: [Int],
  count: Int,
  run: [Item],
  after: [Item],
) {
  require is_place(items, cursor),
    run_at(items, from, count) == run,
    with_run(items, from, count, []) == after
  require every item in run { not lineage(items, cursor[..cursor.size - 1]).has(item.id) }
  claim if is_past(cursor, from) and cursor.size > from.size {
    cursor[from.size - 1] >= from[from.size - 1] + count
  }

  claim is_place(after, after_removal(cursor, from, count))
  claim lineage(after, after_removal(cursor, from, count)[..cursor.size - 1])
    == lineage(items, cursor[..cursor.size - 1])

  moved = after_removal(cursor, from, count)
  if cursor.size > 1 {
    prove cursor[..cursor.size - 1][1..] == cursor[1..][..cursor.size - 2]
    prove moved[..cursor.size - 1][1..] == moved[1..][..cursor.size - 2]
    prove lineage(items, cursor[..cursor.size - 1]).has(items[cursor[0]].id)
  }

  if from.size == 1 {
    prove after == items[..from[0]] + items[from[0] + count..]
    if cursor.size > 1 {
      prove not (from[0] <= cursor[0] < from[0] + count) by {
        if from[0] <= cursor[0] < from[0] + count {
          prove run[cursor[0] - from[0]] == items[cursor[0]]
        }
      }

      prove after[moved[0]] == items[cursor[0]] and moved[1..] == cursor[1..]
    }
  } else {
    prove from[..from.size - 1][1..] == from[1..][..from.size - 2]
    if cursor.size > 1 and cursor[0] == from[0] {
      prove is_past(cursor, from) == is_past(cursor[1..], from[1..])
      prove moved[0] == cursor[0] and moved[1..] == after_removal(cursor[1..], from[1..], count)
      cursor_survives(
        items[from[0]].children,
        cursor[1..],
        from[1..],
        count,
        run,
        after[from[0]].children,
      )
    } else {
      prove moved == cursor
    }
  }
}

// A change loses no id, except by taking away a run that has it.
pub proof fn id_is_kept(items: [Item], change: Change, id: Text) {
  require has_id(items, id), change is not :reset(_, _)
  require if change is :remove(at, count) and run_at(items, at, count) is some(run) {
    not has_id(run, id)
  }

  claim if applied(items, change) is some(after) { has_id(after, id) }

  match change {
    :insert(at, added) => run_keeps_id(items, at, 0, added, id)
    :remove(at, count) => run_keeps_id(items, at, count, [], id)
    :move(from, count, to) => {
      run_keeps_id(items, from, count, [], id)
      if with_run(items, from, count, []) is some(rest)
          and run_at(items, from, count) is some(run) {
        run_keeps_id(rest, to, 0, run, id)
      }
    }
    :update(at, values) => if run_at(items, at, values.size) is some(run) {
      run_keeps_id(items, at, values.size, with_values(run, values), id)
      prove if has_id(run, id) { has_id(with_values(run, values), id) }
    }
    :reset(_, _) => {}
  }
}

proof fn run_keeps_id(items: [Item], at: [Int], count: Int, added: [Item], id: Text) {
  claim if with_run(items, at, count, added) is some(after)
      and run_at(items, at, count) is some(run)
      and (has_id(added, id) or (has_id(items, id) and not has_id(run, id))) {
    has_id(after, id)
  }

  if at.size > 1 and with_run(items, at, count, added) is not none {
    run_keeps_id(items[at[0]].children, at[1..], count, added, id)
  }
}
