// Common slips in the numbers of a change, and how to mend each.

import ../stream/destinations { Counting }
import ../stream/items { Position }
import ../stream/notifications { Completion, Extent }
import ../stream/positions { follow, shifted }
import ./renumbering { with_count, with_extent, with_positions }
import ./suggestions { Cause }

pub table Slip      | cause: Cause {
  index_too_high    | :index_off_by_one
  index_too_low     | :index_off_by_one
  count_too_high    | :count_off_by_one
  count_too_low     | :count_off_by_one
  end_as_count      | :end_as_count
  last_as_count     | :end_as_count
  stale_destination | :stale_destination
  final_destination | :final_destination
  reversed_move     | :reversed_move
}

// Returns what the completion should have been if it has this slip, or none if it can't have it.
pub fn mend(completion: Completion, slip: Slip, counting: Counting) -> Completion? {
  said = completion.extent()

  // These are counted by their contents.
  if slip.cause is :count_off_by_one | :end_as_count
      and completion is :full(:insert(_, _) | :update(_, _)) {
    return none
  }

  with_extent(completion, try match slip {
    :index_too_high => with_positions(said, at => shifted(at, -1))
    :index_too_low => with_positions(said, at => shifted(at, 1))
    :count_too_high => with_count(said, (_, count) => count.checked_sub(1))
    :count_too_low => with_count(said, (_, count) => count.checked_add(1))
    :end_as_count => with_count(said, (index, end) => end.checked_sub(index))
    :last_as_count =>
      with_count(said, (index, last) => (try last.checked_sub(index)).checked_add(1))
    :stale_destination => {
      if counting is :before_move { return none }
      :move(from, count, to) = said else return none
      :move(from, count, try followed(to, [:remove(from, count)]))
    }
    :final_destination => {
      if counting is :after_move { return none }
      :move(from, count, to) = said else return none
      :move(from, count, try followed(to, [:insert(from, count)]))
    }
    :reversed_move => {
      :move(from, count, to) = said else return none
      :move(to, count, from)
    }
  })
}

// Returns what the completion should have been if its positions predate the `earlier` changes to
// the mirror.
pub fn mend_stale(completion: Completion, earlier: [Extent], counting: Counting) -> Completion? {
  said = completion.extent()

  // This destination is counted without the moved items, so put them back while it's followed.
  if counting is :after_move and said is :move(from, count, to) {
    source = try followed(from, earlier)
    gap = try followed(try followed(to, [:insert(from, count)]), earlier)
    return with_extent(completion, :move(source, count, try followed(gap, [
      :remove(source, count),
    ])))
  }

  with_extent(completion, try with_positions(said, at => followed(at, earlier)))
}

// A slip in one end of a move, whose other end is right.
pub table EndSlip      | cause: Cause {
  stale_source         | :stale_index
  source_too_high      | :index_off_by_one
  source_too_low       | :index_off_by_one
  destination_too_high | :index_off_by_one
  destination_too_low  | :index_off_by_one
}

// Returns what a move should have been if it has this slip. A stale source predates the `earlier`
// changes to the mirror.
pub fn mend_end(completion: Completion, slip: EndSlip, earlier: [Extent]) -> Completion? {
  :move(from, count, to) = completion.extent() else return none
  with_extent(completion, match slip {
    :stale_source => :move(try followed(from, earlier), count, to)
    :source_too_high => :move(try shifted(from, -1), count, to)
    :source_too_low => :move(try shifted(from, 1), count, to)
    :destination_too_high => :move(from, count, try shifted(to, -1))
    :destination_too_low => :move(from, count, try shifted(to, 1))
  })
}

fn followed(take position: Position, extents: [Extent]) -> Position? {
  for extent in extents {
    if not follow(edit position, extent) { return none }
  }

  position
}
