// Arithmetic on positions. They come from a faulty model, so any number may be in them.

import ./items { Position, parent_of }
import ./notifications { Extent }

// Returns the position that's `offset` siblings further on.
pub fn shifted(position: [Int], offset: Int) -> Position? {
  parent_of(position) + [try (try position.last()).checked_add(offset)]
}

// Adjusts a position from before a change, so that it names the same place afterward. The position
// of a removed item becomes that of the gap. Returns false if the place is gone.
pub fn follow(edit position: Position, extent: Extent) -> Bool {
  match extent {
    :insert(at, count) => follow_insertion(edit position, at, count)
    :remove(at, count) => follow_removal(edit position, at, count)
    :move(from, count, to) => {
      if distance_past(position, from) is some(distance) and distance < count {
        moved = shifted(to, distance) else return false
        position = moved + position[from.size..]
        return true
      }

      follow_removal(edit position, from, count) and follow_insertion(edit position, to, count)
    }
    :update(_, _) => true
    :reset(parent) => not is_below(position, parent)
  }
}

// Whether the item that's at `position` after a change is among its contents, at any depth.
pub fn brings(extent: Extent, position: [Int]) -> Bool {
  match extent {
    :insert(at, count) => distance_past(position, at) is some(distance) and distance < count
    :reset(parent) => is_below(position, parent)
    :remove(_, _) | :move(_, _, _) | :update(_, _) => false
  }
}

fn follow_insertion(edit position: [Int], at: [Int], count: Int) -> Bool {
  if distance_past(position, at) is none { return true }
  position[at.size - 1] = position[at.size - 1].checked_add(count) else return false
  true
}

fn follow_removal(edit position: [Int], at: [Int], count: Int) -> Bool {
  distance = distance_past(position, at) else return true
  if distance < count and position.size > at.size { return false }
  position[at.size - 1] = position[at.size - 1].checked_sub(min(distance, count)) else return false
  true
}

// If `position` is in the item at `at` or a later sibling, returns how many siblings on that is.
fn distance_past(position: [Int], at: [Int]) -> Int? {
  index = try at.last()
  if not is_below(position, parent_of(at)) or position[at.size - 1] < index { return none }
  position[at.size - 1].checked_sub(index)
}

fn is_below(position: [Int], parent: [Int]) -> Bool {
  position.size > parent.size and position[..parent.size] == parent
}
