// The changes that a model can announce, and what each one does to a mirror.

import ./items { Item, Position, children_at, items_from, splice, swap_values }
import ./levels {
  is_place, level_at, level_reads_back, run_at, run_goes_back, same_level_is_no_change, with_level,
  with_run, with_values,
}

// A change to neighboring items under one parent. Its positions take all earlier changes into
// account, even those of the same operation.
pub type Change =
  | insert(at: Position, items: List<Item>)
  | remove(at: Position, count: Int)
  // `to` is where the first item ends up, once the move is done.
  | move(from: Position, count: Int, to: Position)
  | update(at: Position, values: List<Text>)
  // Replaces all the children of `parent`, or the whole model if `parent` is empty.
  | reset(parent: Position, items: List<Item>)

// Makes the change, and returns the change that undoes it. If it's out of range, this leaves the
// mirror as it was and returns none.
pub fn apply(edit mirror: List<Item>, change: Change) -> Change? {
  claim applied(old mirror, change) == if result is none { none } else { mirror }
  claim (result is not none) == fits(old mirror, change)
  claim if result is some(undo) {
    applied(mirror, undo) == old mirror
  } else {
    mirror == old mirror
  }

  match change {
    :insert(at, added) => {
      proof run_goes_back(mirror, at, 0, added)
      _ = try splice(edit mirror, at, 0, added)
      :remove(at, added.size)
    }
    :remove(at, count) => {
      proof run_goes_back(mirror, at, count, [])
      :insert(at, try splice(edit mirror, at, count, []))
    }
    :move(from, count, to) => {
      proof run_goes_back(mirror, from, count, [])
      moved = try splice(edit mirror, from, count, [])
      proof run_goes_back(mirror, to, 0, moved)
      if items_from(mirror, to) is none {
        _ = splice(edit mirror, from, 0, moved) else panic("the items go back where they were")
        return none
      }

      _ = splice(edit mirror, to, 0, moved) else panic("the destination is in range")
      :move(to, count, from)
    }
    :update(at, values) => {
      proof {
        if run_at(mirror, at, values.size) is some(run) {
          run_goes_back(mirror, at, values.size, with_values(run, values))
        }
      }

      :update(at, try swap_values(edit mirror, at, values))
    }
    :reset(parent, added) => {
      proof {
        if level_at(mirror, parent) is some(level) {
          level_reads_back(mirror, parent, added, level)
          same_level_is_no_change(mirror, parent, level)
        }
      }

      count = (try children_at(mirror, parent)).size
      :reset(parent, try splice(edit mirror, parent + [0], count, added))
    }
  }
}

// Applies a change that's known to be in range.
pub fn apply_in_range(edit mirror: List<Item>, change: Change) -> Change {
  claim applied(old mirror, change) == mirror and applied(mirror, result) == old mirror

  apply(edit mirror, change) else panic("the change is in range")
}

// Returns what the changes make of `before`, or none if one of them is out of range.
pub fn replay(before: [Item], changes: [Change]) -> List<Item>? {
  claim result == replayed(before, changes)

  var mirror = copy before
  for step, change in changes {
    // The mirror is what the changes so far have made, and a refusal settles the answer.
    invariant replayed(before, changes[..step]) == mirror

    _ = try apply(edit mirror, change)
  }

  mirror
}

pub fn replays_to(before: [Item], changes: [Change], snapshot: [Item]) -> Bool {
  claim result == (replayed(before, changes) == snapshot)

  replay(before, changes) is some(mirror) and mirror == snapshot
}

// What a change makes of a tree, or none if it's out of range. This is the definition that `apply`
// is proved to follow.
pub spec fn applied(items: [Item], change: Change) -> [Item]? {
  match change {
    :insert(at, added) => with_run(items, at, 0, added)
    :remove(at, count) => with_run(items, at, count, [])
    :move(from, count, to) =>
      with_run(try with_run(items, from, count, []), to, 0, try run_at(items, from, count))
    :update(at, values) =>
      with_run(items, at, values.size, with_values(try run_at(items, at, values.size), values))
    :reset(parent, added) => if level_at(items, parent) is none {
      none
    } else {
      with_level(items, parent, added)
    }
  }
}

// The items and places that the change names are all there.
pub spec fn fits(items: [Item], change: Change) -> Bool {
  match change {
    :insert(at, _) => is_place(items, at)
    :remove(at, count) => run_at(items, at, count) is not none
    :move(from, count, to) => with_run(items, from, count, []) is some(rest) and is_place(rest, to)
    :update(at, values) => run_at(items, at, values.size) is not none
    :reset(parent, _) => level_at(items, parent) is not none
  }
}

// What the changes make of a tree in turn, or none if one of them is out of range.
pub spec fn replayed(before: [Item], changes: [Change]) -> [Item]? {
  last = changes.last() else return before
  applied(try replayed(before, changes[..changes.size - 1]), last)
}

// No later change makes up for one that's out of range.
pub proof fn refusal_is_final(before: [Item], changes: [Change], count: Int) {
  require 0 <= count <= changes.size
  claim if replayed(before, changes[..count]) is none { replayed(before, changes) is none }

  if count < changes.size { refusal_is_final(before, changes[..changes.size - 1], count) }
}
