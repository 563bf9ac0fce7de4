// Plants one mistake in a random model's stream, and looks at what's suggested.

import auditor { Auditor, Change, Extent, Options, Position, Report, did }
import random
import ../stream/changes { replay }
import ./helpers/outline { Operation, Outline }
import ./helpers/trees { tree }

type Mistake = lose | repeat | swap | misindex | wild_index

fn plant(take changes: List<Change>, mistake: Mistake, seed: Int) -> List<Change> {
  var rng = random.new(seed)
  step = rng.below(changes.size)
  match mistake {
    :lose => _ = changes.remove(step)
    :repeat => changes.insert(step, changes[step])
    :swap => changes.swap(step, max(step - 1, 0))
    :misindex => changes[step] = with_index(changes[step], rng.below(6))
    :wild_index => {
      wild = [Int.min_value(), -1, Int.max_value()]
      changes[step] = with_index(changes[step], wild[rng.below(3)])
    }
  }

  changes
}

// Shifts each of the change's positions among its siblings.
fn nudged(take change: Change, offset: Int) -> Change {
  match edit change {
    :insert(at, _) | :remove(at, _) | :update(at, _) | :reset(at, _) => nudge(edit at, offset)
    :move(from, _, to) => {
      nudge(edit from, offset)
      nudge(edit to, offset)
    }
  }

  change
}

fn nudge(edit at: Position, offset: Int) {
  if not at.is_empty() { at[at.size - 1] += offset }
}

fn with_index(take change: Change, index: Int) -> Change {
  match edit change {
    :insert(at, _)
      | :remove(at, _)
      | :move(at, _, _)
      | :update(at, _)
      | :reset(at, _) => if at.is_empty() { at.push(index) } else { at[at.size - 1] = index }
  }

  change
}

fn audited(operation: Operation, changes: [Change]) -> Report {
  counts_before_move = operation.counts_before_move
  options = Options { needs_warnings: false, allows_broad: true, counts_before_move }
  var watcher = Auditor.new(operation.before, options)
  watcher.audit(changes.map(change => did(change)), operation.after)
}

test "making a suggestion's edits removes the disagreement" {
  mistake = each(Mistake.all)
  is_tree = each(true, false)
  counts_before_move = each(false, true)
  for seed in 0..200 {
    var model = Outline.new(seed, is_tree, counts_before_move)
    operation = model.operate(1 + seed % 6)
    if operation.changes().is_empty() { continue }

    spoiled = plant(operation.changes(), mistake, seed)
    report = audited(operation, spoiled)
    expect report.is_clean() == report.suggestions.is_empty()
    for suggestion in report.suggestions {
      var edited = copy spoiled
      for _, step in reverse suggestion.edits {
        edited.replace_range(step.at, step.at + step.count, step.changes)
      }

      expect edited == suggestion.corrected
      expect audited(operation, edited).is_clean()
    }
  }
}

// Other mistakes can go unexplained, when a later change removes or overwrites the evidence.
test "a repeat, a swap, or any mistake in an operation of one change is explained" {
  mistake = each(Mistake.all)
  is_tree = each(true, false)
  counts_before_move = each(false, true)
  for seed in 0..200 {
    var model = Outline.new(seed, is_tree, counts_before_move)
    operation = model.operate(if mistake is :repeat | :swap { 5 } else { 1 })
    if operation.changes().is_empty() { continue }

    report = audited(operation, plant(operation.changes(), mistake, seed))
    expect report.is_clean() or report.suggestions[0].cause != :unexplained
  }
}

// Ends the operation with a large removal, which the random model seldom makes.
fn keep_first_item(edit operation: Operation) {
  if operation.after.size < 2 { return }
  operation.stream.push(did(:remove([1], operation.after.size - 1)))
  operation.after.truncate(1)
}

test "an index that's off by one is always put right, whatever comes before and after it" {
  offset = each(-1, 1)
  is_tree = each(true, false)
  counts_before_move = each(false, true)
  options = Options {
    needs_warnings: false,
    allows_broad: true,
    suggestions_per_cause: 99,
    counts_before_move,
  }

  for seed in 0..150 {
    var model = Outline.new(seed, is_tree, counts_before_move)
    var operation = model.operate(8)
    if seed % 2 == 0 { keep_first_item(edit operation) }
    for step, change in operation.changes() {
      var spoiled = operation.changes(), watcher = Auditor.new(operation.before, options)
      spoiled[step] = nudged(change, offset)
      report = watcher.audit(spoiled.map(sent => did(sent)), operation.after)
      expect report.is_clean() or report.suggestions.any(offer => {
        offer.cause == :index_off_by_one and offer.corrected == operation.changes()
      })
    }
  }
}

type Habit =
  | high_index
  | low_index
  | high_count
  | low_count
  | end_as_count
  | last_as_count
  | reversed

fn with_habit(take change: Change, habit: Habit) -> Change {
  match habit {
    :high_index => nudged(change, 1)
    :low_index => nudged(change, -1)
    :high_count => with_more(change, _ => 1)
    :low_count => with_more(change, _ => -1)
    :end_as_count => with_more(change, index => index)
    :last_as_count => with_more(change, index => index - 1)
    :reversed => if change is :move(from, count, to) { :move(to, count, from) } else { change }
  }
}

// Adds to the count of a removal or a move. `extra` gets its first index.
fn with_more(take change: Change, extra: fn(Int) -> Int) -> Change {
  if edit change is :remove(at, count) | :move(at, count, _) { count += extra(at[at.size - 1]) }
  change
}

test "a habit is always put right, whatever mix of changes it runs through" {
  habit = each(Habit.all)
  is_tree = each(true, false)
  counts_before_move = each(false, true)
  for seed in 0..200 {
    var model = Outline.new(seed, is_tree, counts_before_move)
    operation = model.operate(1 + seed % 6)
    report = audited(operation, operation.changes().map(change => with_habit(change, habit)))
    expect report.is_clean() or report.suggestions.any(offer => {
      offer.cause != :unexplained and offer.corrected == operation.changes()
    })
  }
}

fn without_positions(change: Change) -> Extent {
  match change {
    :insert(_, added) => :insert([], added.size)
    :remove(_, count) => :remove([], count)
    :move(_, count, _) => :move([], count, [])
    :update(_, values) => :update([], values.size)
    :reset(_, _) => :reset([])
  }
}

test "a stale index or one that's off by one is only blamed if the kind and count are right" {
  is_tree = each(true, false)
  counts_before_move = each(false, true)
  for seed in 0..500 {
    var model = Outline.new(seed, is_tree, counts_before_move)
    operation = model.operate(4)
    var spoiled = operation.changes()
    _ = spoiled.pop()
    spoiled.append(model.operate(1).changes())
    for offer in audited(operation, spoiled).suggestions {
      if offer.cause is not :stale_index | :index_off_by_one { continue }
      for step in offer.edits {
        expect step.changes.map(without_positions) == [without_positions(spoiled[step.at])]
      }
    }
  }
}

test "either end of a move, or both, may have been taken before a removal" {
  (from_excess, to_excess) = each((2, 0), (0, 2), (2, 2))
  before = tree("a b c d e f g")
  for from in 0..5 {
    for to in 0..5 {
      if from == to { continue }
      right: List<Change> = [:remove([0], 2), :move([from], 1, [to])]
      after = replay(before, right) else panic("the changes are in range")
      spoiled = [right[0], :move([from + from_excess], 1, [to + to_excess])]
      offered = audited(Operation { before, stream: [], after }, spoiled).suggestions
      expect offered.any(offer => offer.cause == :stale_index and offer.corrected == right)
    }
  }
}
