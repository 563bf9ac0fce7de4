// Looks for one mistake in a stream that's otherwise right.
//
// If a step is the only wrong one, then the changes before it give the state that it started from,
// and undoing those after it gives a sketch of the state that it had to reach. Comparing the two
// shows what it should have been, and rules out wrong guesses without replaying the whole stream.

import ../stream/arrivals { added_ids }
import ../stream/changes { Change, applied, apply, apply_in_range }
import ../stream/items { Item, Position, all_ids, parent_of }
import ../stream/notifications { Extent, changes_of, completed, extent_of, kind_of }
import ../stream/positions { follow }
import ../stream/sketches { Sketch }
import ../stream/sketchpads { Sketchpad }
import ./guesses { guess_changes }
import ./revisions { Revision }
import ./slips { Slip, mend }
import ./suggestions { Cause, Shortlist }

pub fn offer_all(edit shortlist: Shortlist) {
  var search = Search.new(shortlist)
  search.offer_missing(edit shortlist, search.changes.size)
  for step in reverse 0..search.changes.size {
    search.offer_replacements(edit shortlist, step)
    if step > 0 { search.offer_swap(edit shortlist, step - 1) }

    if not search.goal.undo(:full(search.changes[step])) { return }
    search.offer_missing(edit shortlist, step)
  }
}

// A step is an index into `changes`.
type Search {
  changes: List<Change>,
  // Each change's index among the notifications.
  numbers: List<Size>,
  // The state after the first few changes, and what undoes each of those.
  mirror: List<Item>,
  undos: List<Change> = [],
  // The state that the step being tried has to reach.
  goal: Sketchpad,
}
  claim @numbers.size == @changes.size and can_undo(@mirror, @undos)
  claim every step in 1..@numbers.size { @numbers[step - 1] < @numbers[step] }

// Each of the undos is in range when its turn comes, starting from the last.
spec fn can_undo(mirror: [Item], undos: [Change]) -> Bool {
  last = undos.last() else return true
  applied(mirror, last) is some(earlier) and can_undo(earlier, undos[..undos.size - 1])
}

spec fn Search.is_for(self, shortlist: Shortlist) -> Bool {
  every number in @numbers { number < shortlist.stream.size }
}

fn Search.new(shortlist: Shortlist) -> Search {
  claim result.is_for(shortlist)

  var numbers = List<Size>()
  for number, sent in shortlist.stream {
    invariant numbers.size == completed(shortlist.stream[..number]).size

    if sent.announcement is :did(_) { numbers.push(number) }
  }

  // Each blank stands for a different item that's gone, so there are no more than ever existed.
  changes = changes_of(shortlist.stream)
  spare = (all_ids(shortlist.before) + changes.flat_map(added_ids)).size
  Search {
    changes,
    numbers,
    mirror: copy shortlist.before,
    goal: Sketchpad.new(shortlist.snapshot, spare),
  }
}

// Tries a change that wasn't announced before this step. It often fits at many steps, so only the
// last of them is offered.
fn Search.offer_missing(edit self, edit shortlist: Shortlist, step: Size) {
  proved require @is_for(shortlist) and step <= @changes.size

  if shortlist.has(:missing) or not @seek(step) { return }

  fitting = @keep_fitting(guess_changes(@mirror, @goal.sketch, none))
  change = fitting.min_by(count_moved) else return
  at = if step == 0 { 0 } else { @numbers[step - 1] + 1 }
  shortlist.offer(:missing, [Revision { at, count: 0, completions: [:full(change)] }])
}

// Tries leaving this step out, and putting other changes in its place.
fn Search.offer_replacements(edit self, edit shortlist: Shortlist, step: Size) {
  proved require @is_for(shortlist) and step < @changes.size

  if not @seek(step) { return }

  announced = @changes[step]
  at = @numbers[step]
  if @changes.get(step + 1) != announced and reaches(edit @mirror, @goal.sketch, []) {
    cause: Cause = if @changes.get(step - 1) == announced { :repeated } else { :spurious }
    shortlist.offer(cause, [Revision { at, count: 1, completions: [] }])
  }

  var guesses = guess_changes(@mirror, @goal.sketch, announced)
  for slip in Slip.all {
    if mend(:full(announced), slip) is some(:full(mended)) { guesses.push_unique(mended) }
  }

  for right in @keep_fitting(guesses.filter(guess => guess != announced)).sorted_by(count_moved) {
    for cause in name_causes(announced, right, @undos) {
      shortlist.offer(cause, [Revision { at, count: 1, completions: [:full(right)] }])
    }
  }
}

// Tries this step and the next in the opposite order.
fn Search.offer_swap(edit self, edit shortlist: Shortlist, step: Size) {
  proved require @is_for(shortlist) and step + 1 < @changes.size

  first = @changes[step]
  second = @changes[step + 1]
  if first == second
      or not @seek(step)
      or not reaches(edit @mirror, @goal.sketch, [second, first]) {
    return
  }

  shortlist.offer(:wrong_order, [
    Revision { at: @numbers[step], count: 1, completions: [:full(second)] },
    Revision { at: @numbers[step + 1], count: 1, completions: [:full(first)] },
  ])
}

// Brings the mirror to just before this step. Returns false if an earlier change is out of range.
fn Search.seek(edit self, step: Size) -> Bool {
  proved require step <= @changes.size

  while @undos.size > step {
    _ = apply_in_range(edit @mirror, @undos.remove(@undos.size - 1))
  }

  while @undos.size < step {
    invariant can_undo(@mirror, @undos)

    undo = apply(edit @mirror, @changes[@undos.size]) else return false
    @undos.push(undo)
  }

  true
}

fn Search.keep_fitting(edit self, guesses: [Change]) -> List<Change> {
  guesses.filter(guess => reaches(edit @mirror, @goal.sketch, [guess]))
}

// Tries the changes on the mirror, and then undoes them.
fn reaches(edit mirror: List<Item>, goal: Sketch, trial: [Change]) -> Bool {
  claim mirror == old mirror

  [change, ..] = trial else return goal.first_mismatch(mirror) is none
  undo = apply(edit mirror, change) else return false
  is_reached = reaches(edit mirror, goal, trial[1..])
  _ = apply_in_range(edit mirror, undo)
  is_reached
}

// Returns each common mistake that turns the right change into the announced one, or else just
// says how the two differ. `undos` undo the operation's earlier changes.
fn name_causes(announced: Change, right: Change, undos: [Change]) -> List<Cause> {
  // Contents are ignored, since a listener that reads them at a wrong index gets wrong ones too.
  said = extent_of(announced)
  meant = extent_of(right)

  var causes = List<Cause>()
  if has_stale_position(said, meant, undos) { causes.push(:stale_index) }
  for slip in Slip.all {
    if mend(:full(announced), slip) is some(mended) and mended.extent() == meant {
      causes.push(slip.cause)
    }
  }

  if causes.is_empty() { [plain_difference(said, meant)] } else { causes }
}

// Whether the two differ only in their positions, and one of those is stale.
fn has_stale_position(said: Extent, meant: Extent, undos: [Change]) -> Bool {
  if kind_of(said) != kind_of(meant) or count_of(said) != count_of(meant) { return false }

  meant_at = positions_of(meant)
  for index, position in positions_of(said) {
    if is_stale(position, meant_at[index], undos) { return true }
  }

  false
}

// Whether `said` is where the place that's now at `meant` was earlier in the operation.
fn is_stale(said: [Int], meant: [Int], undos: [Change]) -> Bool {
  if said == meant { return false }

  var position = copy meant
  for _, undo in reverse undos {
    if not follow(edit position, extent_of(undo)) { return false }
    if position == said { return true }
  }

  false
}

fn plain_difference(said: Extent, meant: Extent) -> Cause {
  if kind_of(said) != kind_of(meant) { return :wrong_kind }
  if said == meant { return :wrong_contents }

  said_at = positions_of(said)
  meant_at = positions_of(meant)
  if said_at == meant_at { return :wrong_count }
  for index, position in said_at {
    if parent_of(position) != parent_of(meant_at[index]) { return :wrong_parent }
  }

  :wrong_index
}

fn positions_of(extent: Extent) -> List<Position> {
  match extent {
    :insert(at, _) | :remove(at, _) | :update(at, _) | :reset(at) => [at]
    :move(from, _, to) => [from, to]
  }
}

fn count_of(extent: Extent) -> Int? {
  match extent {
    :insert(_, count) | :remove(_, count) | :move(_, count, _) | :update(_, count) => count
    :reset(_) => none
  }
}

// Moving one item past many looks the same as moving those past it, but is the likelier change.
fn count_moved(change: Change) -> Int {
  if change is :move(_, count, _) { count } else { 0 }
}
