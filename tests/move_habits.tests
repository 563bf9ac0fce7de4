// Habits that affect just one end of every move.

import auditor { Auditor, Cause, Change, Item, Options, Position, Report, did, did_bare }
import random
import ../stream/items { find_item, items_from }
import ./helpers/audits { made_bare }
import ./helpers/outline { Operation, Outline }
import ./helpers/plain_audit { changed, warning_for }
import ./helpers/trees { tree }

// Returns moves of one row, each from its first index to its second.
fn moves(ends: [(Int, Int)]) -> List<Change> { ends.map(((from, to)) => :move([from], 1, [to])) }

// A test that calls this runs with the moves full and bare, and counted both ways. That makes no
// difference to a move up the list.
fn audited(sent: [Change], after: Str) -> Report {
  is_bare = each(false, true)
  options = Options { needs_warnings: false, counts_before_move: each(false, true) }
  var watcher = Auditor.new(tree("a b c d e f"), options)
  stream = sent.map(move => if is_bare { did_bare(warning_for(move)) } else { did(move) })
  watcher.audit(stream, tree(after))
}

test "rows that move to the top may give the indexes that they had before the operation" {
  expect "{audited(moves([(5, 0), (3, 0), (1, 0)]), "b d f a c e")}" == """
    fault: at [0], the mirror has "f", but the model has "b"
    suggestion: an index was taken before an earlier removal, insertion or move
      in place of #1 (did move 1 from [3] to [0]), announce:
        move 1 from [4] to [0]
      in place of #2 (did move 1 from [1] to [0]), announce:
        move 1 from [3] to [0]
    """
}

test "every destination may be one too high, or every source one too low" {
  sent = moves(each([(5, 1), (4, 2), (5, 4)], [(4, 0), (3, 1), (4, 3)]))
  expect audited(sent, "f d a e b c").suggestions.any(offer => {
    offer.cause == :index_off_by_one and offer.corrected == moves([(5, 0), (4, 1), (5, 3)])
  })
}

table Habit        | cause: Cause {
  old_source       | :stale_index
  high_source      | :index_off_by_one
  low_source       | :index_off_by_one
  high_destination | :index_off_by_one
  low_destination  | :index_off_by_one
}

// Returns what a model with this habit announces, or none if it moves an item that has no old
// index.
fn announced(operation: Operation, habit: Habit, options: Options) -> List<Change>? {
  var sent = operation.changes(), state = copy operation.before
  for edit change in sent {
    next = changed(state, change, options) else panic("the operation is correct")
    if edit change is :move(from, _, to) {
      match habit {
        :old_source => from = try find_item(operation.before, item_at(state, from).id)
        :high_source => from[from.size - 1] += 1
        :low_source => from[from.size - 1] -= 1
        :high_destination => to[to.size - 1] += 1
        :low_destination => to[to.size - 1] -= 1
      }
    }

    state = next
  }

  sent
}

fn item_at(items: [Item], at: Position) -> Item {
  items_from(items, at)?.first() else panic("the item is there")
}

// Returns whether the habit made the operation disagree, and if so expects it to be put right.
fn is_caught(operation: Operation, habit: Habit, bare_percent: Int, seed: Int) -> Bool {
  counts_before_move = operation.counts_before_move
  options = Options { needs_warnings: false, allows_broad: true, counts_before_move }
  sent = announced(operation, habit, options) else return false
  var rng = random.new(seed), watcher = Auditor.new(operation.before, options)
  stream = made_bare(sent.map(change => did(change)), edit rng, bare_percent)
  report = watcher.audit(stream, operation.after)
  if report.is_clean() { return false }

  expect report.suggestions.any(offer => {
    offer.cause == habit.cause
      and offer.corrected.map(warning_for) == operation.changes().map(warning_for)
  })

  true
}

test "a habit at one end of each move is always put right, whatever other changes there are" {
  habit = each(Habit.all)
  is_tree = each(true, false)
  counts_before_move = each(false, true)
  bare_percent = each(0, 50, 100)
  var caught = 0
  for seed in 0..200 {
    var model = Outline.new(seed, is_tree, counts_before_move)
    if is_caught(model.operate(1 + seed % 10), habit, bare_percent, seed) { caught += 1 }
  }

  expect caught >= 5
}

// Sorts shuffled rows, by moving each in turn up to its place.
fn sorting(size: Size, seed: Int, counts_before_move: Bool) -> Operation {
  after = List.filled_by(size, index => Item { id: "{index}" })
  var rows = copy after, rng = random.new(seed)
  rng.shuffle(edit rows)
  var operation = Operation { before: rows, stream: [], after, counts_before_move }
  for to, row in after {
    from = rows.find(row) else panic("no row is lost")
    rows.insert(to, rows.remove(from))
    operation.stream.push(did(:move([from], 1, [to])))
  }

  operation
}

test "so is one in a sort" {
  habit = each(Habit.all)
  counts_before_move = each(false, true)
  bare_percent = each(0, 100)
  for seed in 0..20 {
    expect is_caught(sorting(20, seed, counts_before_move), habit, bare_percent, seed)
  }
}
