// Common slips in the numbers of a change, and how to mend each.

import ../stream/destinations { Counting }
import ../stream/items { Position }
import ../stream/notifications { Completion, Extent }
import ../stream/positions { follow, shifted }
import ./renumbering { with_count, with_extent, with_positions }
import ./suggestions { Cause }

// Slips are tried in this order, and each is tried as a habit that runs through an operation.
//
// The search for one mistake compares the states on either side of a step, which shows the right
// change without supposing a slip. It uses slips for a few more guesses and to name the cause, and
// two sorts aren't tried alone like that:
// - A slip in one end of a move. In one move of several, that's only called a wrong or stale index.
// - A stale index, which may date from any earlier step. `mend` would have to be told which, so
//   that search traces the right position back instead, and among blanks it tries a few ages.
pub table Slip         | cause: Cause       | is_in_one_end: Bool | is_tried_alone: Bool {
  stale_source         | :stale_index       | true                | false
  source_too_high      | :index_off_by_one  | true                | false
  source_too_low       | :index_off_by_one  | true                | false
  destination_too_high | :index_off_by_one  | true                | false
  destination_too_low  | :index_off_by_one  | true                | false
  stale_index          | :stale_index       | false               | false
  index_too_high       | :index_off_by_one  | false               | true
  index_too_low        | :index_off_by_one  | false               | true
  count_too_high       | :count_off_by_one  | false               | true
  count_too_low        | :count_off_by_one  | false               | true
  end_as_count         | :end_as_count      | false               | true
  last_as_count        | :end_as_count      | false               | true
  stale_destination    | :stale_destination | false               | true
  final_destination    | :final_destination | false               | true
  reversed_move        | :reversed_move     | false               | true
}

// The slips that the search for one mistake tries.
pub const lone_slips: List<Slip> = Slip.all.filter(slip => slip.is_tried_alone)

// Returns what the completion should have been if it has this slip, or none if it can't have it.
// A stale source or index predates the `earlier` changes, which are counted as the mirror counts.
pub fn mend(
  completion: Completion,
  slip: Slip,
  counting: Counting,
  earlier: [Extent] = [],
) -> Completion? {
  said = completion.extent()

  // These are counted by their contents.
  if slip.cause is :count_off_by_one | :end_as_count
      and completion is :full(:insert(_, _) | :update(_, _)) {
    return none
  }

  with_extent(completion, try match (slip, said) {
    (:stale_source, :move(from, count, to)) => :move(try followed(from, earlier), count, to)
    (:source_too_high, :move(from, count, to)) => :move(try shifted(from, -1), count, to)
    (:source_too_low, :move(from, count, to)) => :move(try shifted(from, 1), count, to)
    (:destination_too_high, :move(from, count, to)) => :move(from, count, try shifted(to, -1))
    (:destination_too_low, :move(from, count, to)) => :move(from, count, try shifted(to, 1))
    (:stale_index, _) => brought_up_to_date(said, earlier, counting)
    (:index_too_high, _) => with_positions(said, at => shifted(at, -1))
    (:index_too_low, _) => with_positions(said, at => shifted(at, 1))
    (:count_too_high, _) => with_count(said, (_, count) => count.checked_sub(1))
    (:count_too_low, _) => with_count(said, (_, count) => count.checked_add(1))
    (:end_as_count, _) => with_count(said, (index, end) => end.checked_sub(index))
    (:last_as_count, _) =>
      with_count(said, (index, last) => (try last.checked_sub(index)).checked_add(1))
    (:stale_destination, :move(from, count, to)) if counting is :after_move =>
      :move(from, count, try followed(to, [:remove(from, count)]))
    (:final_destination, :move(from, count, to)) if counting is :before_move =>
      :move(from, count, try followed(to, [:insert(from, count)]))
    (:reversed_move, :move(from, count, to)) => :move(to, count, from)

    // Only a move can have these.
    (:stale_source | :source_too_high | :source_too_low | :reversed_move, _) => none
    (:destination_too_high | :destination_too_low, _) => none
    (:stale_destination | :final_destination, _) => none
  })
}

// Follows each of the extent's positions through the `earlier` changes.
fn brought_up_to_date(said: Extent, earlier: [Extent], counting: Counting) -> Extent? {
  // This destination is counted without the moved items, so put them back while it's followed.
  if counting is :after_move and said is :move(from, count, to) {
    source = try followed(from, earlier)
    gap = try followed(try followed(to, [:insert(from, count)]), earlier)
    return :move(source, count, try followed(gap, [:remove(source, count)]))
  }

  with_positions(said, at => followed(at, earlier))
}

fn followed(take position: Position, extents: [Extent]) -> Position? {
  for extent in extents {
    if not follow(edit position, extent) { return none }
  }

  position
}
