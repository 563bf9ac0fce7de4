// Guesses at the one change that would make two sketches fit each other.
//
// A blank fits any item, so the first conflict may come after the place where the change belongs,
// or beneath it. These guesses are only positions and counts, and most of them won't fit.

import ../stream/destinations { Counting }
import ../stream/items { Position, parent_of }
import ../stream/notifications { Extent, count_of, positions_of }
import ../stream/positions { shifted }
import ../stream/sketches { Sketch, are_in_conflict }
import ../stream/sketchpads { Sketchpad }
import ./renumbering { ends_of, with_count, with_position }

// `said` is what the model sent at this step, if anything. It and the guesses count destinations as
// the model does. Both sketches are left as they were.
pub fn guess_extents(
  edit mirror: Sketchpad,
  edit goal: Sketchpad,
  said: Extent?,
  counting: Counting,
) -> List<Extent> {
  conflict = mirror.sketch.first_conflict(goal.sketch)
  var guesses = List<Extent>()
  if conflict is some(at) {
    guesses += guess_updates(mirror.sketch, goal.sketch, at, said)
    guesses += guess_runs(edit mirror, edit goal, at, said, counting)
    if is_replaced(mirror.sketch, goal.sketch, parent_of(at)) {
      guesses.push(:reset(parent_of(at)))
    }
  }

  // A change among blanks leaves no conflict, and nor does one end of a move.
  if said is some(extent) and (conflict is none or extent is :move(_, _, _)) {
    guesses += guess_in_range(mirror.sketch, extent, counting)
      + guess_in_range(goal.sketch, extent, counting)
  }

  Set.of(guesses).keys().filter(guess => {
    not (counting.for_mirror(guess) is :move(from, _, to) and from == to)
  })
}

// Guesses that some items came, went or moved, near the conflict or where the model said.
fn guess_runs(
  edit mirror: Sketchpad,
  edit goal: Sketchpad,
  conflict: [Int],
  said: Extent?,
  counting: Counting,
) -> List<Extent> {
  said_at = said.map(positions_of) else []
  var guesses = List<Extent>()
  for at in Set.of(sites(mirror.sketch, goal.sketch, conflict) + said_at) {
    var counts = counts_at(mirror.sketch, goal.sketch, at)
    if said is some(extent) {
      guesses += counts.filter_map(count => with_count(extent, (_, _) => count))
      if count_of(extent) is some(count) and count > 0 { counts.push_unique(count) }
    }

    for count in counts {
      guesses.extend([:remove(at, count), :insert(at, count)])
      for (from, to) in find_ends(edit mirror, goal.sketch, at, count) {
        guesses.push(counting.for_model(Extent.move(from, count, to)))
      }

      for (to, from) in find_ends(edit goal, mirror.sketch, at, count) {
        guesses.push(counting.for_model(Extent.move(from, count, to)))
      }
    }
  }

  guesses
}

// A bare reset mends anything beneath it, so it takes evidence: both sketches have children there,
// and none that's known is in both.
fn is_replaced(mirror: Sketch, goal: Sketch, parent: [Int]) -> Bool {
  (present, _) = mirror.from_position(parent + [0]) else return false
  (wanted, _) = goal.from_position(parent + [0]) else return false
  places = places_of(wanted)
  present.any(sketch => sketch.id is not none)
    and not places.is_empty()
    and not present.any(sketch => sketch.id is some(id) and places.has(id))
}

// Changes one of the numbers that were said, so as to stay among the sketch's items. A position
// goes to either end of its own list, of its parent's or of the top one.
fn guess_in_range(sketch: Sketch, said: Extent, counting: Counting) -> List<Extent> {
  count = count_of(said) else 1
  var guesses = List<Extent>()
  for (end, at) in ends_of(said) {
    if sketch.from_position(at) is some((rest, _)) and rest.size < count {
      if with_count(copy said, (_, _) => rest.size) is some(shorter) { guesses.push(shorter) }
    }

    for parent in [parent_of(at), parent_of(parent_of(at)), at[..0]] {
      guesses.push(with_position(copy said, end, parent + [0]))
      (siblings, _) = sketch.from_position(parent + [0]) else continue
      if end is :destination and counting is :before_move {
        guesses.push(with_position(said, end, parent + [siblings.size]))
      } else if 0 < count < siblings.size {
        guesses.push(with_position(said, end, parent + [siblings.size - count]))
      }
    }
  }

  guesses
}

// Each site costs a pass over the tree for each guess, and a change is seldom far above its
// conflict.
const most_sites = 4

// Returns the conflict, and the nearest items above it that may only have matched by being blank.
fn sites(ours: Sketch, theirs: Sketch, conflict: [Int]) -> List<Position> {
  var left: [Sketch] = ours.children, right: [Sketch] = theirs.children, depths = List<Size>()
  for depth, index in parent_of(conflict) {
    mine = left.get(index) else break
    other = right.get(index) else break
    if mine.id is none or other.id is none { depths.push(depth + 1) }
    left = mine.children
    right = other.children
  }

  depths.push(conflict.size)
  depths.last_items(most_sites).reversed().map(depth => conflict.first_items(depth))
}

// Returns the numbers of items that may have come or gone at this position.
fn counts_at(mirror: Sketch, goal: Sketch, at: [Int]) -> List<Int> {
  (present, is_present_open) = mirror.from_position(at) else return []
  (wanted, is_wanted_open) = goal.from_position(at) else return []
  surplus = (present.size - wanted.size).abs()
  if surplus > 0 and not is_present_open and not is_wanted_open { return [surplus] }

  var counts: List<Int> = [surplus, shift(present, wanted), shift(wanted, present), 1]
  counts += run_sizes(present, goal) + run_sizes(wanted, mirror)

  // Items that are yet unknown can take the place of all that are known.
  if is_present_open { counts.push(present.size) }
  if is_wanted_open { counts.push(wanted.size) }
  Set.of(counts.filter(count => count > 0)).keys()
}

// If the other sketch has the first of these items, returns how long that run may be there: as far
// as the last item that both know, and with any blanks after that.
fn run_sizes(ours: [Sketch], other: Sketch) -> List<Int> {
  at = other.find(ours.first()?.id else return []) else return []
  (theirs, _) = other.from_position(at) else return []
  var sure = 0, possible = 0
  while ours.get(possible) is some(left) and theirs.get(possible) is some(right) {
    if are_in_conflict(left.id, right.id) { break }
    possible += 1
    if left.id is not none and left.id == right.id { sure = possible }
  }

  [sure, possible]
}

// Returns how far the first of our items that they have in another place has shifted, or else 0.
fn shift(ours: [Sketch], theirs: [Sketch]) -> Int {
  places = places_of(theirs)
  for index, sketch in ours {
    place = places.get(sketch.id else continue) else continue
    if place != index { return (place - index).abs() }
  }

  0
}

// Returns the index of each id that's known.
fn places_of(sketches: [Sketch]) -> Map<Str, Size> {
  var places = Map<Str, Size>()
  for index, sketch in sketches { places[sketch.id else continue] = index }

  places
}

// Supposes that a run near `at` is elsewhere in the other sketch, and returns places for it in
// each.
fn find_ends(
  edit ours: Sketchpad,
  theirs: Sketch,
  at: Position,
  count: Int,
) -> List<(Position, Position)> {
  var ends = List<(Position, Position)>()
  if find_run(ours.sketch, theirs, at, count) is some(there) { ends.push((at, there)) }

  // Once the run is taken out, as many blanks in one place should be all that we lack.
  mark = ours.mark()
  var gaps = List<Position>()
  if ours.play(:bare(:remove(at, count))) and ours.sketch.first_conflict(theirs) is some(conflict) {
    gaps = sites(ours.sketch, theirs, conflict)
      .filter(gap => ours.reaches(theirs, [:bare(:insert(gap, count))]))
  }

  if not ours.undo_to(mark) { return [] }

  for gap in gaps {
    for there in at_or_before(gap) {
      for here in at_or_before(at) { ends.push((here, there)) }
      if find_run(theirs, ours.sketch, there, count) is some(here) { ends.push((here, there)) }
    }
  }

  ends
}

// Blanks may have hidden where a run really starts, so this many starts are tried at each end of a
// move: the one that was found, and those just before it. Each pair of them is another guess.
const most_starts = 4

fn at_or_before(position: [Int]) -> List<Position> {
  List.filled_by(most_starts, offset => -offset).filter_map(offset => shifted(position, offset))
}

// Looks for the run by the first id that's known in it.
fn find_run(ours: Sketch, theirs: Sketch, at: [Int], count: Int) -> Position? {
  (run, _) = try ours.from_position(at)
  for offset, sketch in run {
    if offset >= count { break }
    if sketch.id is some(id) { return shifted(try theirs.find(id), -offset) }
  }

  none
}

// Guesses an update of the values from the conflict on, as far as they may all have changed. It
// may start earlier, among values that are unknown.
fn guess_updates(mirror: Sketch, goal: Sketch, conflict: [Int], said: Extent?) -> List<Extent> {
  parent = parent_of(conflict)
  index = conflict.last() else return []
  (present, _) = mirror.from_position(parent + [0]) else return []
  (wanted, _) = goal.from_position(parent + [0]) else return []
  var start = 0, end = 0
  for at in 0..min(present.size, wanted.size) {
    if present[at].value is not none and present[at].value == wanted[at].value {
      if at >= index { break }
      start = at + 1
    } else if are_in_conflict(present[at].value, wanted[at].value) {
      end = at + 1
    }
  }

  if not (0 <= index < end) { return [] }

  var guesses: List<Extent> = [:update(conflict, end - index)]
  extent = said else return guesses
  count = count_of(extent) else return guesses
  if count > 0 {
    guesses.push(:update(parent + [max(start, end - count)], count))
  }

  for at in positions_of(extent) {
    if at.last() is some(first) and 0 <= first < end { guesses.push(:update(at, end - first)) }
    if count > 0 { guesses.push(:update(at, count)) }
  }

  guesses
}
