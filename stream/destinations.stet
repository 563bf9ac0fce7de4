// Converts a move's destination between the way that a model counts it and the mirror's way.
//
// The numbers alone decide this, so it needs no snapshot, and works among unknown items too.

import ./changes { Change }
import ./items { Position }
import ./notifications { Completion, Extent }

// When a model counts a destination. The mirror always counts it after the move.
pub type Counting = after_move | before_move

// No tree has this position, so a move to it is out of range.
const nowhere: Position = []

// Returns where the first item ends up, for a destination that's counted before the move.
pub fn landing_of(from: [Int], count: Int, take to: Position) -> Position {
  depth = shifted_depth(from, count, to) else return to
  if to == from { return to }
  if to[depth] - from[depth] < count { return nowhere }

  to[depth] -= count
  to
}

// Returns the destination, counted before the move, that makes the first item end up at `landing`.
pub fn destination_of(from: [Int], count: Int, take landing: Position) -> Position {
  depth = shifted_depth(from, count, landing) else return landing
  landing[depth] = landing[depth].checked_add(count) else return nowhere
  landing
}

// If `to` is at or in the item at `from`, or a later sibling, returns which of its indexes counts
// those siblings. A negative source or count is out of range wherever it goes, so it shifts
// nothing.
fn shifted_depth(from: [Int], count: Int, to: [Int]) -> Size? {
  index = try from.last()
  depth = from.size - 1
  if index < 0 or count < 0 or to.size <= depth { return none }
  if to[..depth] == from[..depth] and to[depth] >= index { depth } else { none }
}

// These take what the model says, and return what that means for the mirror.

pub fn Counting.change_for_mirror(self, take change: Change) -> Change {
  if self is :before_move and change is :move(from, count, to) {
    return :move(from, count, landing_of(from, count, to))
  }

  change
}

pub fn Counting.extent_for_mirror(self, take extent: Extent) -> Extent {
  if self is :before_move and extent is :move(from, count, to) {
    return :move(from, count, landing_of(from, count, to))
  }

  extent
}

pub fn Counting.for_mirror(self, take completion: Completion) -> Completion {
  match take completion {
    :full(change) => :full(@change_for_mirror(change))
    :bare(extent) => :bare(@extent_for_mirror(extent))
  }
}

// These take a change to the mirror, and return how the model would say it.

pub fn Counting.change_for_model(self, take change: Change) -> Change {
  if self is :before_move and change is :move(from, count, to) {
    return :move(from, count, destination_of(from, count, to))
  }

  change
}

pub fn Counting.extent_for_model(self, take extent: Extent) -> Extent {
  if self is :before_move and extent is :move(from, count, to) {
    return :move(from, count, destination_of(from, count, to))
  }

  extent
}
