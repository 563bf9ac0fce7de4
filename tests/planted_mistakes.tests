// Plants one mistake in a random model's stream of full completions, and looks at what's suggested.

import auditor { Change, Extent, did }
import ../stream/changes { replay }
import ./helpers/audits { full }
import ./helpers/mistakes { Mistake, Trial, operations_for, with_habit, with_mistake }
import ./helpers/outline { Operation, Outline }
import ./helpers/trees { tree }

const planted: List<Mistake> = [:lost, :repeated, :swapped, :any_index, :wild_index]

test "making a suggestion's edits removes the disagreement" {
  mistake = each(planted)
  for seed, operation in operations_for(mistake, 200, seed => 1 + seed % 6) {
    trial = Trial.new(operation, with_mistake(operation, mistake, seed) else continue)
    expect trial.report.is_clean() == trial.report.suggestions.is_empty()
    for offer in trial.report.suggestions {
      expect trial.edited(offer) == full(offer.corrected)
      expect Trial.new(operation, trial.edited(offer)).report.is_clean()
    }
  }
}

// Other mistakes can go unexplained, when a later change removes or overwrites the evidence.
test "a repeat, a swap, or any mistake in an operation of one change is explained" {
  mistake = each(planted)
  steps = if mistake is :repeated | :swapped { 5 } else { 1 }
  for seed, operation in operations_for(mistake, 200, _ => steps) {
    report = Trial.new(operation, with_mistake(operation, mistake, seed) else continue).report
    expect report.is_clean() or report.suggestions[0].cause != :unexplained
  }
}

// Ends the operation with a large removal, which the random model seldom makes.
fn keep_first_item(edit operation: Operation) {
  if operation.after.size < 2 { return }
  operation.stream.push(did(:remove([1], operation.after.size - 1)))
  operation.after.truncate(1)
}

test "an index that's off by one is always put right, whatever comes before and after it" {
  mistake = each(Mistake.low_index, :high_index)
  var operations = operations_for(mistake, 150, _ => 8)
  for seed, edit operation in operations {
    if seed % 2 == 0 { keep_first_item(edit operation) }
    for step in 0..operation.changes().size {
      stream = with_mistake(operation, mistake, seed, step: step) else panic("there is such a step")
      trial = Trial.new(operation, stream, most_per_cause: 99)
      expect trial.report.is_clean() or trial.cures().has(:index_off_by_one)
    }
  }
}

test "a habit is always put right, whatever mix of changes it runs through" {
  habit = each(
    Mistake.high_index, :low_index, :high_count, :low_count, :end_as_count, :last_as_count,
    :reversed_move,
  )
  for seed, operation in operations_for(habit, 200, seed => 1 + seed % 6) {
    stream = with_habit(operation, habit, seed) else panic("any operation can have this habit")
    trial = Trial.new(operation, stream)
    expect trial.report.is_clean() or trial.is_put_right()
  }
}

fn without_positions(change: Change) -> Extent {
  match change {
    :insert(_, added) => :insert([], added.size)
    :remove(_, count) => :remove([], count)
    :move(_, count, _) => :move([], count, [])
    :update(_, values) => :update([], values.size)
    :reset(_, _) => :reset([])
  }
}

test "a stale index or one that's off by one is only blamed if the kind and count are right" {
  is_tree = each(true, false)
  counts_before_move = each(false, true)
  for seed in 0..500 {
    var model = Outline.new(seed, is_tree, counts_before_move)
    operation = model.operate(4)
    var spoiled = operation.changes()
    _ = spoiled.pop()
    spoiled.append(model.operate(1).changes())
    for offer in Trial.new(operation, full(spoiled)).report.suggestions {
      if offer.cause is not :stale_index | :index_off_by_one { continue }
      for step in offer.edits {
        expect step.changes.map(without_positions) == [without_positions(spoiled[step.at])]
      }
    }
  }
}

test "either end of a move, or both, may have been taken before a removal" {
  (from_excess, to_excess) = each((2, 0), (0, 2), (2, 2))
  before = tree("a b c d e f g")
  for from in 0..5 {
    for to in 0..5 {
      if from == to { continue }
      right: List<Change> = [:remove([0], 2), :move([from], 1, [to])]
      after = replay(before, right) else panic("the changes are in range")
      spoiled = [right[0], :move([from + from_excess], 1, [to + to_excess])]
      trial = Trial.new(Operation { before, stream: full(right), after }, full(spoiled))
      expect trial.cures().has(:stale_index)
    }
  }
}
