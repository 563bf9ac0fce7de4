// Common slips in the numbers of a change, and how to mend each.

import ../stream/changes { Change }
import ../stream/items { Position }
import ../stream/notifications { Extent }
import ../stream/positions { follow, shifted }
import ./suggestions { Cause }

pub table Slip      | cause: Cause {
  index_too_high    | :index_off_by_one
  index_too_low     | :index_off_by_one
  count_too_high    | :count_off_by_one
  count_too_low     | :count_off_by_one
  end_as_count      | :end_as_count
  last_as_count     | :end_as_count
  stale_destination | :stale_destination
  reversed_move     | :reversed_move
}

// Returns what the change should have been if it has this slip, or none if it can't have it.
pub fn mend(change: Change, slip: Slip) -> Change? {
  match slip {
    :index_too_high => with_positions(change, at => shifted(at, -1))
    :index_too_low => with_positions(change, at => shifted(at, 1))
    :count_too_high => with_count(change, (_, count) => count.checked_sub(1))
    :count_too_low => with_count(change, (_, count) => count.checked_add(1))
    :end_as_count => with_count(change, (index, end) => end.checked_sub(index))
    :last_as_count =>
      with_count(change, (index, last) => (try last.checked_sub(index)).checked_add(1))
    :stale_destination => {
      :move(from, count, to) = change else return none
      :move(from, count, try followed(to, [:remove(from, count)]))
    }
    :reversed_move => {
      :move(from, count, to) = change else return none
      :move(to, count, from)
    }
  }
}

// Returns what the change should have been if its positions were taken before the `earlier` ones.
pub fn mend_stale(change: Change, earlier: [Extent]) -> Change? {
  :move(from, count, to) = change else return with_positions(change, at => followed(at, earlier))

  // A destination is counted without the moved items, so put them back while it's followed.
  source = try followed(from, earlier)
  gap = try followed(try followed(to, [:insert(from, count)]), earlier)
  :move(source, count, try followed(gap, [:remove(source, count)]))
}

fn followed(take position: Position, extents: [Extent]) -> Position? {
  for extent in extents {
    if not follow(edit position, extent) { return none }
  }

  position
}

fn with_positions(change: Change, adjust: fn([Int]) -> Position?) -> Change? {
  match change {
    :insert(at, added) => :insert(try adjust(at), added)
    :remove(at, count) => :remove(try adjust(at), count)
    :move(from, count, to) => :move(try adjust(from), count, try adjust(to))
    :update(at, values) => :update(try adjust(at), values)
    :reset(parent, added) => :reset(try adjust(parent), added)
  }
}

// `adjust` gets the first index and the count. Other kinds of change are counted by their contents.
fn with_count(change: Change, adjust: fn(Int, Int) -> Int?) -> Change? {
  match change {
    :remove(at, count) => :remove(at, try Count.of(try adjust(try at.last(), count)))
    :move(from, count, to) => :move(from, try Count.of(try adjust(try from.last(), count)), to)
    :insert(_, _) | :update(_, _) | :reset(_, _) => none
  }
}

// A change of no items would only be another fault.
type Count = Int where it >= 1
