// The ids that changes announce as new, and why a mirror never has any others than those and the
// ones that it started with.

import ./changes { Change, applied }
import ./items { Item, all_ids, has_id, has_id_in_ids, ids_of, most_items }
import ./levels { run_at, with_level, with_run, with_values }
import ./notifications { Notification, state_after }

pub fn added_ids(change: Change) -> List<Text> {
  claim result == arriving(change)

  if change is :insert(_, added) | :reset(_, added) { all_ids(added) } else { [] }
}

pub spec fn arriving(change: Change) -> [Text] {
  match change {
    :insert(_, added) | :reset(_, added) => ids_of(added)
    :remove(_, _) | :move(_, _, _) | :update(_, _) => []
  }
}

// The id was there at the start, or one of the first `count` notifications announced it.
pub spec fn has_arrived(before: [Item], stream: [Notification], count: Int, id: Text) -> Bool {
  require 0 <= count <= stream.size

  ids_of(before).has(id) or any number in 0..count {
    stream[number].announcement is :did(change) and arriving(change).has(id)
  }
}

pub proof fn state_has_arrived(before: [Item], stream: [Notification], count: Int, id: Text) {
  require 0 <= count <= stream.size
  claim if state_after(before, stream, count) is some(state) and ids_of(state).has(id) {
    has_arrived(before, stream, count, id)
  }

  if count > 0 and state_after(before, stream, count - 1) is some(earlier) {
    state_has_arrived(before, stream, count - 1, id)
    if stream[count - 1].announcement is :did(change) { no_other_id_arrives(earlier, change, id) }
  }
}

proof fn no_other_id_arrives(items: [Item], change: Change, id: Text) {
  claim if applied(items, change) is some(after) and ids_of(after).has(id) {
    ids_of(items).has(id) or arriving(change).has(id)
  }

  // The lemmas below speak of `has_id`, which is easier to follow down a tree.
  has_id_in_ids(items, id)
  match change {
    :insert(at, added) => {
      has_id_in_ids(added, id)
      run_adds_no_other(items, at, 0, added, id)
    }
    :remove(at, count) => run_adds_no_other(items, at, count, [], id)
    :move(from, count, to) => {
      run_adds_no_other(items, from, count, [], id)
      if with_run(items, from, count, []) is some(rest)
          and run_at(items, from, count) is some(run) {
        run_adds_no_other(rest, to, 0, run, id)
      }
    }
    :update(at, values) => if run_at(items, at, values.size) is some(run) {
      run_adds_no_other(items, at, values.size, with_values(run, values), id)
      prove if has_id(with_values(run, values), id) { has_id(run, id) }
    }
    :reset(parent, added) => {
      has_id_in_ids(added, id)
      reset_adds_no_other(items, parent, added, id)
    }
  }
}

proof fn run_adds_no_other(items: [Item], at: [Int], count: Int, added: [Item], id: Text) {
  claim if run_at(items, at, count) is some(run) and has_id(run, id) { has_id(items, id) }
  claim if with_run(items, at, count, added) is some(after) and has_id(after, id) {
    has_id(items, id) or has_id(added, id)
  }

  if at.size > 1 and items.get(at[0]) is some(item) {
    run_adds_no_other(item.children, at[1..], count, added, id)
  }
}

proof fn reset_adds_no_other(items: [Item], parent: [Int], added: [Item], id: Text) {
  require added.size <= most_items
  claim if has_id(with_level(items, parent, added), id) { has_id(items, id) or has_id(added, id) }

  if parent.first() is some(index) and items.get(index) is some(item) {
    reset_adds_no_other(item.children, parent[1..], added, id)
  }
}
