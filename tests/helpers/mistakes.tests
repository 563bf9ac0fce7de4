// Plants mistakes in the streams of correct operations, and looks for the cure in the report.

import auditor {
  Cause, Change, Extent, Item, Notification, Options, Position, Report, Suggestion, did, did_bare,
}
import random { Rng }
import ../../stream/destinations { Counting }
import ../../stream/items { find_item, items_from }
import ../../stream/notifications { has_bare, inverse_of }
import ../../stream/positions { follow }
import ./audits { full, made_bare, report_on }
import ./outline { Operation, Outline }
import ./plain_audit { changed, warning_for }

// The first four are mistakes in which completions are sent, and the rest in what one of them says.
pub table Mistake   | cause: Cause {
  lost              | :missing
  repeated          | :repeated
  spurious          | :spurious
  swapped           | :wrong_order
  stale_index       | :stale_index
  high_index        | :index_off_by_one
  low_index         | :index_off_by_one
  far_index         | :wrong_index
  any_index         | :wrong_index
  wild_index        | :wrong_index
  wrong_parent      | :wrong_parent
  high_count        | :count_off_by_one
  low_count         | :count_off_by_one
  end_as_count      | :end_as_count
  last_as_count     | :end_as_count
  wrong_count       | :wrong_count
  wrong_kind        | :wrong_kind
  reversed_move     | :reversed_move
  stale_destination | :stale_destination
  final_destination | :final_destination
  old_source        | :stale_index
  high_source       | :index_off_by_one
  low_source        | :index_off_by_one
  high_destination  | :index_off_by_one
  low_destination   | :index_off_by_one
}

// A correct operation, the completions that a faulty model sent for it, and the report on those.
pub data Trial { operation: Operation, stream: List<Notification>, report: Report }

pub fn Trial.new(operation: Operation, stream: [Notification], most_per_cause: Size = 3) -> Trial {
  options = Options { ..options_for(operation), suggestions_per_cause: most_per_cause }
  Trial { operation, stream, report: report_on(operation.before, stream, operation.after, options) }
}

// Under these, a trial can only fail by disagreeing.
pub fn options_for(operation: Operation) -> Options {
  counts_before_move = operation.counts_before_move
  Options { needs_warnings: false, allows_broad: true, counts_before_move }
}

// Returns the causes of the suggestions that give back what the model really did. A bare stream
// can't always show the contents, so there the positions and counts are enough.
pub fn Trial.cures(self) -> List<Cause> {
  right = @operation.changes()
  cures = @report.suggestions.filter(offer => {
    offer.corrected == right
      or (has_bare(@stream) and offer.corrected.map(warning_for) == right.map(warning_for))
  })

  cures.map(offer => offer.cause).filter(cause => cause != :unexplained)
}

pub fn Trial.is_put_right(self) -> Bool { not @cures().is_empty() }

pub fn Trial.suggests(self, cause: Cause) -> Bool {
  @report.suggestions.any(offer => offer.cause == cause)
}

// Returns the stream with the suggestion's edits made.
pub fn Trial.edited(self, offer: Suggestion) -> List<Notification> {
  var stream = copy @stream
  for _, step in reverse offer.edits {
    stream.replace_range(step.at, step.at + step.count, full(step.changes))
  }

  stream
}

// Returns an operation for each seed below `count`, with as many steps as `steps` gives for it. A
// test that calls this runs on lists and trees, with each way of counting that allows the mistake.
pub fn operations_for(mistake: Mistake, count: Size, steps: fn(Int) -> Int) -> List<Operation> {
  is_tree = each(true, false)
  counts_before_move = match mistake {
    :stale_destination => false
    :final_destination => true
    else => each(false, true)
  }

  List.filled_by(count, seed => {
    var model = Outline.new(seed, is_tree, counts_before_move)
    model.operate(steps(seed))
  })
}

// Returns the completions with the mistake at one step, and about `bare_percent` of them bare.
// Unless that's 0, one whose numbers are spoiled is bare too, so that any numbers will do.
pub fn with_mistake(
  operation: Operation,
  mistake: Mistake,
  seed: Int,
  bare_percent: Int = 0,
  step: Int? = none,
) -> List<Notification>? {
  var rng = random.new(seed)
  var stream = made_bare(full(operation.changes()), edit rng, bare_percent)
  if stream.is_empty() { return none }

  at = step else rng.below(stream.size)
  match mistake {
    :lost => _ = stream.remove(at)
    :repeated => stream.insert(at, stream[at])
    :spurious => stream.insert(at, did_bare(any_kind([rng.below(3)], 2, edit rng)))
    :swapped => stream.swap(at, max(at - 1, 0))
    else => {
      wrong = try spoiled(operation, at, mistake, edit rng)
      stream[at] = if bare_percent > 0 { did_bare(wrong) } else { renumbered(stream[at], wrong) }
    }
  }

  stream
}

// Returns the completions with the mistake at each step that can have it, and about `bare_percent`
// of them bare.
pub fn with_habit(
  operation: Operation,
  habit: Mistake,
  seed: Int,
  bare_percent: Int = 0,
) -> List<Notification>? {
  var rng = random.new(seed)
  var stream = made_bare(full(operation.changes()), edit rng, bare_percent)
  for step in 0..stream.size {
    stream[step] = renumbered(stream[step], try spoiled(operation, step, habit, edit rng))
  }

  stream
}

// Gives a completion other numbers, unless it has contents that don't suit them.
fn renumbered(sent: Notification, extent: Extent) -> Notification {
  :did(change) = sent.announcement else return did_bare(extent)
  did(match (change, extent) {
    (:insert(_, added), :insert(at, count)) if count == added.size => :insert(at, added)
    (:update(_, values), :update(at, count)) if count == values.size => :update(at, values)
    (:reset(_, added), :reset(parent)) => :reset(parent, added)
    (_, :remove(at, count)) => :remove(at, count)
    (_, :move(from, count, to)) => :move(from, count, to)
    else => change
  })
}

// Returns the numbers that a model with this mistake gives for a step. They're the right ones if
// the step can't have it, and there are none for the old source of an item that's new.
fn spoiled(operation: Operation, step: Int, mistake: Mistake, edit rng: Rng) -> Extent? {
  changes = operation.changes()
  var extent = warning_for(changes[step])
  match mistake {
    :stale_index => {
      counting: Counting = if operation.counts_before_move { :before_move } else { :after_move }
      since = changes[..step].last_items(1 + rng.below(5)).reversed().map(warning_for)
      edit_one_position(edit extent, rng.below(2) == 0, (edit at) => {
        for other in since { _ = follow(edit at, inverse_of(counting.for_mirror(other))) }
      })
    }
    :high_index | :low_index => {
      offset = if mistake is :high_index { 1 } else { -1 }
      edit_one_position(edit extent, false, (edit at) => nudge(edit at, offset))
      if edit extent is :move(_, _, to) { nudge(edit to, offset) }
    }
    :far_index => {
      offset = [-4, -3, -2, 2, 3, 4][rng.below(6)]
      edit_one_position(edit extent, rng.below(2) == 0, (edit at) => nudge(edit at, offset))
    }
    :any_index | :wild_index => {
      wild = [Int.min_value(), -1, Int.max_value()]
      index = if mistake is :any_index { rng.below(6) } else { wild[rng.below(3)] }
      edit_one_position(edit extent, false, (edit at) => {
        _ = at.pop()
        at.push(index)
      })
    }
    :wrong_parent => edit_one_position(edit extent, rng.below(2) == 0, (edit at) => {
      at = List.filled_by(at.size % 3 + 1, _ => rng.below(2))
    })
    :high_count => add_to_count(edit extent, _ => 1)
    :low_count => add_to_count(edit extent, _ => -1)
    :end_as_count => add_to_count(edit extent, index => index)
    :last_as_count => add_to_count(edit extent, index => index - 1)
    :wrong_count => add_to_count(edit extent, _ => 2 + rng.below(9))
    :wrong_kind => {
      :insert(at, count) | :remove(at, count) | :move(at, count, _) | :update(at, count) =
        extent else return extent
      return any_kind(at, count, edit rng)
    }
    else => if edit extent is :move(from, count, to) {
      match mistake {
        :reversed_move => swap(edit from, edit to)
        :stale_destination => _ = follow(edit to, :insert(from, count))
        :final_destination => _ = follow(edit to, :remove(from, count))
        :old_source => from = try find_item(operation.before, item_at(operation, step, from).id)
        :high_source => nudge(edit from, 1)
        :low_source => nudge(edit from, -1)
        :high_destination => nudge(edit to, 1)
        :low_destination => nudge(edit to, -1)
        else => panic("{mistake} isn't a mistake in one completion")
      }
    }
  }

  extent
}

// Edits the change's position. In a move that's the source, unless `picks_destination`.
fn edit_one_position(edit extent: Extent, picks_destination: Bool, change: fn(edit Position)) {
  match edit extent {
    :move(_, _, to) if picks_destination => change(edit to)
    :insert(at, _) | :remove(at, _) | :move(at, _, _) | :update(at, _) | :reset(at) =>
      change(edit at)
  }
}

// Shifts a position among its siblings.
fn nudge(edit at: Position, offset: Int) {
  if not at.is_empty() { at[at.size - 1] += offset }
}

// `extra` gets the change's first index.
fn add_to_count(edit extent: Extent, extra: fn(Int) -> Int) {
  :insert(at, count) | :remove(at, count) | :move(at, count, _) | :update(at, count) =
    edit extent else return
  count += extra(at[at.size - 1])
}

fn any_kind(at: Position, count: Int, edit rng: Rng) -> Extent {
  kinds: List<Extent> = [
    :insert(at, count),
    :remove(at, count),
    :update(at, count),
    :move(at, count, [0]),
  ]
  kinds[rng.below(4)]
}

// Returns the item that's at this position just before the step.
fn item_at(operation: Operation, step: Int, at: Position) -> Item {
  var state = copy operation.before
  for change in operation.changes()[..step] {
    state = changed(state, change, options_for(operation)) else panic("the operation is correct")
  }

  items_from(state, at)?.first() else panic("the item is there")
}
