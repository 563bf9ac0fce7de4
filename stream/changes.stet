// The changes that a model can announce, and what each one does to a mirror.

import ./items { Item, Position, children_at, splice, swap_values }

// A change to neighboring items under one parent. Its positions take all earlier changes into
// account, even those of the same operation.
pub type Change =
  | insert(at: Position, items: List<Item>)
  | remove(at: Position, count: Int)
  // `to` is where the first item ends up, once the move is done.
  | move(from: Position, count: Int, to: Position)
  | update(at: Position, values: List<Text>)
  // Replaces all the children of `parent`, or the whole model if `parent` is empty.
  | reset(parent: Position, items: List<Item>)

// Makes the change, and returns the change that undoes it. If it's out of range, this leaves the
// mirror as it was and returns none.
pub fn apply(edit mirror: List<Item>, change: Change) -> Change? {
  match change {
    :insert(at, added) => {
      _ = try splice(edit mirror, at, 0, added)
      :remove(at, added.size)
    }
    :remove(at, count) => :insert(at, try splice(edit mirror, at, count, []))
    :move(from, count, to) => {
      moved = try splice(edit mirror, from, count, [])
      if splice(edit mirror, to, 0, moved) is none {
        _ = splice(edit mirror, from, 0, moved) else panic("the items go back where they were")
        return none
      }

      :move(to, count, from)
    }
    :update(at, values) => :update(at, try swap_values(edit mirror, at, values))
    :reset(parent, added) => {
      count = (try children_at(mirror, parent)).size
      :reset(parent, try splice(edit mirror, parent + [0], count, added))
    }
  }
}

// Applies a change that's known to be in range.
pub fn apply_in_range(edit mirror: List<Item>, change: Change) -> Change {
  apply(edit mirror, change) else panic("the change is in range")
}

// Returns what the changes make of `before`, or none if one of them is out of range.
pub fn replay(before: [Item], changes: [Change]) -> List<Item>? {
  var mirror = copy before
  for change in changes { _ = try apply(edit mirror, change) }
  mirror
}

pub fn rebuilds(before: [Item], changes: [Change], snapshot: [Item]) -> Bool {
  replay(before, changes) is some(mirror) and mirror == snapshot
}
