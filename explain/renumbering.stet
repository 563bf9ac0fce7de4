// Gives other positions or another count to an extent or a completion.

import ../stream/items { Position }
import ../stream/notifications { Completion, Extent }

// One of an extent's positions. Only a move has a destination.
pub type End = start | destination

pub fn ends_of(extent: Extent) -> List<(End, Position)> {
  match extent {
    :insert(at, _) | :remove(at, _) | :update(at, _) | :reset(at) => [(:start, at)]
    :move(from, _, to) => [(:start, from), (:destination, to)]
  }
}

// The end has to be one that the extent has.
pub fn with_position(take extent: Extent, end: End, take position: Position) -> Extent {
  match edit extent {
    :move(_, _, to) if end is :destination => to = position
    :insert(at, _) | :remove(at, _) | :move(at, _, _) | :update(at, _) | :reset(at) => at = position
  }

  extent
}

pub fn with_positions(extent: Extent, adjust: fn([Int]) -> Position?) -> Extent? {
  match extent {
    :insert(at, count) => :insert(try adjust(at), count)
    :remove(at, count) => :remove(try adjust(at), count)
    :move(from, count, to) => :move(try adjust(from), count, try adjust(to))
    :update(at, count) => :update(try adjust(at), count)
    :reset(parent) => :reset(try adjust(parent))
  }
}

// `adjust` gets the first index and the count.
pub fn with_count(take extent: Extent, adjust: fn(Int, Int) -> Int?) -> Extent? {
  match edit extent {
    :insert(at, count) | :remove(at, count) | :move(at, count, _) | :update(at, count) =>
      count = try Count.of(try adjust(try at.last(), count))
    :reset(_) => return none
  }

  extent
}

// A change of no items would only be another fault.
type Count = Int where it >= 1

// Returns the completion with other numbers, or none if it has contents that don't suit them.
pub fn with_extent(completion: Completion, take extent: Extent) -> Completion? {
  :full(change) = completion else return :bare(extent)
  :full(match (change, extent) {
    (:insert(_, added), :insert(at, count)) if count == added.size => :insert(at, added)
    (:remove(_, _), :remove(at, count)) => :remove(at, count)
    (:move(_, _, _), :move(from, count, to)) => :move(from, count, to)
    (:update(_, values), :update(at, count)) if count == values.size => :update(at, values)
    (:reset(_, added), :reset(parent)) => :reset(parent, added)
    else => return none
  })
}
