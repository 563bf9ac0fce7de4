// Habits that affect just one end of every move.

import auditor { Change, Item, Options, Report, did }
import random
import ./helpers/audits { audited, bare, full }
import ./helpers/mistakes { Mistake, Trial, operations_for, with_habit }
import ./helpers/outline { Operation }
import ./helpers/plain_audit { warning_for }

// Returns moves of one row, each from its first index to its second.
fn moves(ends: [(Int, Int)]) -> List<Change> { ends.map(((from, to)) => :move([from], 1, [to])) }

// A test that calls this runs with the moves full and bare, and counted both ways. That makes no
// difference to a move up the list.
fn report_on_moves(sent: [Change], after: Str) -> Report {
  stream = each(full(sent), bare(sent.map(warning_for)))
  options = Options { needs_warnings: false, counts_before_move: each(false, true) }
  audited("a b c d e f", stream, after, options)
}

test "rows that move to the top may give the indexes that they had before the operation" {
  expect "{report_on_moves(moves([(5, 0), (3, 0), (1, 0)]), "b d f a c e")}" == """
    fault: at [0], the mirror has "f", but the model has "b"
    suggestion: an index was taken before an earlier removal, insertion or move
      in place of #1 (did move 1 from [3] to [0]), announce:
        move 1 from [4] to [0]
      in place of #2 (did move 1 from [1] to [0]), announce:
        move 1 from [3] to [0]
    """
}

test "every destination may be one too high, or every source one too low" {
  sent = moves(each([(5, 1), (4, 2), (5, 4)], [(4, 0), (3, 1), (4, 3)]))
  expect report_on_moves(sent, "f d a e b c").suggestions.any(offer => {
    offer.cause == :index_off_by_one and offer.corrected == moves([(5, 0), (4, 1), (5, 3)])
  })
}

// A test that calls this runs with each of them.
fn each_habit() -> Mistake {
  each(Mistake.old_source, :high_source, :low_source, :high_destination, :low_destination)
}

// Returns whether the habit made the operation disagree, and if so expects it to be put right.
fn is_caught(operation: Operation, habit: Mistake, bare_percent: Int, seed: Int) -> Bool {
  trial = Trial.new(operation, with_habit(operation, habit, seed, bare_percent) else return false)
  if trial.report.is_clean() { return false }

  expect trial.cures().has(habit.cause)
  true
}

test "a habit at one end of each move is always put right, whatever other changes there are" {
  habit = each_habit()
  bare_percent = each(0, 50, 100)
  var caught = 0
  for seed, operation in operations_for(habit, 200, seed => 1 + seed % 10) {
    if is_caught(operation, habit, bare_percent, seed) { caught += 1 }
  }

  expect caught >= 5
}

// Sorts shuffled rows, by moving each in turn up to its place.
fn sorting(size: Size, seed: Int, counts_before_move: Bool) -> Operation {
  after = List.filled_by(size, index => Item { id: "{index}" })
  var rows = copy after, rng = random.new(seed)
  rng.shuffle(edit rows)
  var operation = Operation { before: rows, stream: [], after, counts_before_move }
  for to, row in after {
    from = rows.find(row) else panic("no row is lost")
    rows.insert(to, rows.remove(from))
    operation.stream.push(did(:move([from], 1, [to])))
  }

  operation
}

test "so is one in a sort" {
  habit = each_habit()
  counts_before_move = each(false, true)
  bare_percent = each(0, 100)
  for seed in 0..20 {
    expect is_caught(sorting(20, seed, counts_before_move), habit, bare_percent, seed)
  }
}
