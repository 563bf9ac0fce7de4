// Looks for one mistake in a stream that's otherwise right.
//
// If a step is the only wrong one, then the changes before it give the state that it started from,
// and stepping back over those after it gives a sketch of the state that it had to reach. Comparing
// the two shows what it should have been, and rules out wrong guesses without a whole replay.

import ../stream/arrivals { added_ids }
import ../stream/destinations { Counting }
import ../stream/items { add_counts, count_items, parent_of }
import ../stream/notifications {
  Completion, Extent, changes_of, completion_of, count_of, has_bare, inverse_of, kind_of,
  positions_of,
}
import ../stream/positions { follow }
import ../stream/sketchpads { Sketchpad }
import ./mirrors { ExactMirror, Mirror }
import ./revisions { Revision }
import ./sketched_mirrors { SketchedMirror }
import ./slips { lone_slips, mend }
import ./suggestions { Cause, Shortlist }

pub fn offer_all(edit shortlist: Shortlist) {
  // Each blank stands for a different item that's gone, so there are no more than ever existed.
  known = count_items(shortlist.before) + changes_of(shortlist.stream).flat_map(added_ids).size
  if has_bare(shortlist.stream) {
    most_blanks = shortlist.most_blanks
    offer_with(
      edit shortlist,
      SketchedMirror.new(shortlist.before, shortlist.counting, most_blanks),
      add_counts(known, most_blanks),
    )
  } else {
    offer_with(edit shortlist, ExactMirror.new(shortlist.before, shortlist.counting), known)
  }
}

// The goal may make `spare` blanks.
fn offer_with<M: Mirror + Owned>(edit shortlist: Shortlist, take mirror: M, spare: Size) {
  var search = Search.new(shortlist, mirror, spare)
  search.offer_missing(edit shortlist, search.steps.size)
  for step in reverse 0..search.steps.size {
    search.offer_replacements(edit shortlist, step)
    if step > 0 { search.offer_swap(edit shortlist, step - 1) }

    if not search.move_goal_before(step, shortlist.counting) { return }
    search.offer_missing(edit shortlist, step)
  }
}

// A step is an index into `steps`.
type Search<M: Mirror + Owned> {
  // The completions, just as the model sent them.
  steps: List<Completion>,
  // Each completion's index among the notifications.
  numbers: List<Size>,
  // The state after the first few steps.
  mirror: M,
  // The state that the step being tried has to reach.
  goal: Sketchpad,
}
  claim @numbers.size == @steps.size
  claim every step in 1..@numbers.size { @numbers[step - 1] < @numbers[step] }

spec fn Search.is_for(self, shortlist: Shortlist) -> Bool {
  every number in @numbers { number < shortlist.stream.size }
}

fn Search.new(shortlist: Shortlist, take mirror: M, spare: Size) -> Search<M> {
  claim result.is_for(shortlist)

  var numbers = List<Size>(), steps = List<Completion>()
  for number, sent in shortlist.stream {
    steps.push(completion_of(sent.announcement) else continue)
    numbers.push(number)
  }

  Search { steps, numbers, mirror, goal: Sketchpad.new(shortlist.snapshot, spare) }
}

// Takes the goal back from after this step to before it. Returns false if the step can't reach it.
fn Search.move_goal_before(edit self, step: Size, counting: Counting) -> Bool {
  proved require step < @steps.size

  counting.with_one_for_mirror(@steps[step], made => @goal.step_back_checking(made))
}

// Tries a change that wasn't announced before this step. It often fits at many steps, so only the
// last of them is offered.
fn Search.offer_missing(edit self, edit shortlist: Shortlist, step: Size) {
  proved require @is_for(shortlist) and step <= @steps.size

  if shortlist.has(:missing) or not @mirror.seek(@steps[..step]) { return }

  fitting = @mirror.find_fitting(edit @goal, none)
  missing = fitting.min_by(count_moved) else return
  at = if step == 0 { 0 } else { @numbers[step - 1] + 1 }
  shortlist.offer(:missing, [Revision { at, count: 0, completions: [missing] }])
}

// Tries leaving this step out, and putting other changes in its place.
fn Search.offer_replacements(edit self, edit shortlist: Shortlist, step: Size) {
  proved require @is_for(shortlist) and step < @steps.size

  if not @mirror.seek(@steps[..step]) { return }

  announced = @steps[step]
  at = @numbers[step]
  if @steps.get(step + 1) != announced and @mirror.reaches(@goal.sketch, []) {
    cause: Cause = if @steps.get(step - 1) == announced { :repeated } else { :spurious }
    shortlist.offer(cause, [Revision { at, count: 1, completions: [] }])
  }

  for right in @mirror.find_fitting(edit @goal, announced).sorted_by(count_moved) {
    for cause in name_causes(announced, right, @steps[..step], shortlist.counting) {
      shortlist.offer(cause, [Revision { at, count: 1, completions: [right] }])
    }
  }
}

// Tries this step and the next in the opposite order.
fn Search.offer_swap(edit self, edit shortlist: Shortlist, step: Size) {
  proved require @is_for(shortlist) and step + 1 < @steps.size

  first = @steps[step]
  second = @steps[step + 1]
  if first == second or not @mirror.seek(@steps[..step]) { return }
  if not @mirror.reaches(@goal.sketch, [second, first]) { return }

  shortlist.offer(:wrong_order, [
    Revision { at: @numbers[step], count: 1, completions: [second] },
    Revision { at: @numbers[step + 1], count: 1, completions: [first] },
  ])
}

// Returns each common mistake that turns the right change into the announced one, or else just
// says how the two differ.
fn name_causes(
  announced: Completion,
  right: Completion,
  earlier: [Completion],
  counting: Counting,
) -> List<Cause> {
  // Contents are ignored, since a listener that reads them at a wrong index gets wrong ones too.
  said = announced.extent()
  meant = right.extent()

  var causes = List<Cause>()
  if has_stale_position(said, meant, earlier, counting) { causes.push(:stale_index) }
  for slip in lone_slips {
    if mend(announced, slip, counting) is some(mended) and mended.extent() == meant {
      causes.push(slip.cause)
    }
  }

  if causes.is_empty() { [plain_difference(said, meant)] } else { causes }
}

// Whether the two differ only in their positions, and one of those is stale.
fn has_stale_position(
  said: Extent,
  meant: Extent,
  earlier: [Completion],
  counting: Counting,
) -> Bool {
  if kind_of(said) != kind_of(meant) or count_of(said) != count_of(meant) { return false }

  meant_at = positions_of(meant)
  for index, position in positions_of(said) {
    if is_stale(position, meant_at[index], earlier, counting) { return true }
  }

  false
}

// Whether `said` is where the place that's now at `meant` was earlier in the operation.
fn is_stale(said: [Int], meant: [Int], earlier: [Completion], counting: Counting) -> Bool {
  if said == meant { return false }

  var position = copy meant
  for _, completion in reverse earlier {
    made = counting.for_mirror(completion.extent())
    if not follow(edit position, inverse_of(made)) { return false }
    if position == said { return true }
  }

  false
}

fn plain_difference(said: Extent, meant: Extent) -> Cause {
  if kind_of(said) != kind_of(meant) { return :wrong_kind }
  if said == meant { return :wrong_contents }

  said_at = positions_of(said)
  meant_at = positions_of(meant)
  if said_at == meant_at { return :wrong_count }
  for index, position in said_at {
    if parent_of(position) != parent_of(meant_at[index]) { return :wrong_parent }
  }

  :wrong_index
}

// Moving one item past many looks the same as moving those past it, but is the likelier change.
fn count_moved(completion: Completion) -> Int {
  if completion.extent() is :move(_, count, _) { count } else { 0 }
}
