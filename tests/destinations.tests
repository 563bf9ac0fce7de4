// The reports on a model that counts a move's destination with the items still in place.

import auditor { Auditor, Change, Notification, Options, Position, Report, did, did_bare, will }
import ./helpers/audits { audited, best, verdict_of }
import ./helpers/plain_audit { changed, judge }
import ./helpers/trees { tree }

const in_place = Options { needs_warnings: false, counts_before_move: true }

// A test that calls this runs with the completion full, and with it bare.
fn did_move(from: Position, count: Int, to: Position) -> Notification {
  each(did(:move(from, count, to)), did_bare(:move(from, count, to)))
}

test "items go in front of the one at the destination, unless the option is off" {
  stream = [did_move([0], 1, [3])]
  expect audited("a b c d e", stream, "b c a d e", in_place).is_clean()

  expect audited("a b c d e", stream, "b c a d e").faults == [:mismatch([2], :other_item("d", "a"))]
}

test "items go last at the list's length, and a move up the list isn't shifted" {
  var watcher = Auditor.new(tree("a b c d e"), in_place)
  watcher.check([did_move([0], 2, [5])], tree("c d e a b"))
  watcher.check([did_move([4], 1, [0])], tree("b c d e a"))
}

test "every index of the path is counted before the move" {
  expect audited("a f ( x ) g ( y )", [did_move([0], 1, [1, 1])], "f ( x a ) g ( y )", in_place)
    .is_clean()
  expect audited("f ( x y ) g", [did_move([0, 0], 1, [1])], "f ( y ) x g", in_place).is_clean()
}

test "a destination at either edge of the moved items changes nothing" {
  to = each(1, 2)
  stream = [did_move([1], 1, [to])]
  expect "{audited("a b c", stream, "a b c", in_place)}"
    == "fault: #0 (did move 1 from [1] to [{to}]) changes nothing"

  var watcher = Auditor.new(tree("a b c"), Options { ..in_place, allows_broad: true })
  watcher.check(stream, tree("a b c"))
}

test "a destination between the moved items, beneath one or past the end is out of range" {
  expect audited("a b c", [did_move([0], 2, [1])], "a b c", in_place).faults == [:out_of_range(0)]

  model = "f ( x ) g ( y )"
  to: Position = each([0, 0], [3], [2, 0], [1, 2], [-1], [])
  report = audited(model, [did_move([0], 1, to)], model, in_place)
  expect report.faults == [:out_of_range(0)]
  expect "{report}".lines()[0] == "fault: #0 (did move 1 from [0] to {to}) is out of range"
}

fn insert_and_move(warned: Position) -> Report {
  var watcher = Auditor.new(tree("a b c"), Options { counts_before_move: true })
  stream = [
    will(:insert([0], 1)),
    did_bare(:insert([0], 1)),
    will(:move([1], 1, warned), tree("x a b c")),
    did_bare(:move([1], 1, [4]), tree("x b c a")),
  ]
  watcher.audit(stream, tree("x b c a"))
}

test "a warning counts its destination the same way" {
  expect insert_and_move([4]).is_clean()
  expect "{insert_and_move([3])}"
    == "fault: #2 (will move 1 from [1] to [3]) doesn't match #3 (did move 1 from [1] to [4])"
}

test "a warning needs the same numbers, even if both go nowhere or are out of range" {
  idle = [will(:move([1], 1, [1])), did_move([1], 1, [2])]
  expect audited("a b c", idle, "a b c", in_place).faults == [:wrong_warning(0, 1), :no_effect(1)]

  inside = [will(:move([0], 3, [1])), did_move([0], 3, [2])]
  expect audited("a b c", inside, "a b c", in_place).faults
    == [:wrong_warning(0, 1), :out_of_range(1)]
}

test "a destination may be in an unknown item" {
  stream = [did_bare(:insert([2], 1)), did_move([0], 1, [2, 1])]
  expect audited("a b", stream, "b f ( c a )", in_place).is_clean()
}

// Returns each path of up to `depth` indexes that are below 5.
fn paths(depth: Int) -> List<Position> {
  if depth <= 0 { return [[]] }
  paths(depth - 1).flat_map(rest => List.filled_by(5, index => [index] + rest)) + [[]]
}

test "every move in a small tree gets the same verdict as from a plain audit" {
  before = tree("a ( b c ( d ) e ) f g ( h ( i j ) )")
  count = each(0..4)
  for from in paths(3).filter(path => changed(before, :remove(path, 0)) is not none) {
    for to in paths(4) {
      move = Change.move(from, count, to)
      after = changed(before, move, in_place) else before
      var watcher = Auditor.new(before, Options { ..in_place, suggestions_per_cause: 0 })
      expect verdict_of(watcher.audit([did(move)], after).faults)
        == judge(before, [did(move)], after, in_place)
    }
  }
}

test "a fresh stream counts its destinations the same way" {
  report = audited("a b c", [did(:reset([], tree("b c a")))], "b c a", in_place)
  expect report.suggestions.map(offer => offer.corrected) == [[:move([0], 1, [3])]]
}

test "so do missing changes, and the moves that a suggestion leaves alone keep their numbers" {
  stream = [did_move([0], 1, [3])]
  report = audited("a b c d e f", stream, "b c a e f d=1", in_place)
  expect report.suggestions.any(offer => {
    offer.cause == :missing
      and offer.corrected == [:move([0], 1, [3]), :move([3], 1, [6]), :update([5], ["1"])]
  })
}

test "a mistake is looked for in the numbers that were sent" {
  (before, after) = ("a b c d e f", "b c a d e f")
  right: List<Change> = [:move([0], 1, [3])]
  expect best(before, [did_move([3], 1, [0])], after, in_place) == (:reversed_move, right)
  expect best(before, [did_move([1], 1, [4])], after, in_place) == (:index_off_by_one, right)
  expect best(before, [did_move([0], 2, [3])], after, in_place) == (:count_off_by_one, right)
}

test "a count is put right though it put the destination among the moved items" {
  expect audited("a b c d e f", [did_move([0], 5, [3])], "b c a d e f", in_place).suggestions
    .any(offer => {
      offer.cause == :wrong_count and offer.corrected == [:move([0], 1, [3])]
    })
}

test "a stale index is followed through a move" {
  stream = [did_move([0], 1, [3]), did_move([0], 1, [5])]
  expect best("a b c d e f", stream, "b c d e a f", in_place)
    == (:stale_index, [:move([0], 1, [3]), :move([2], 1, [5])])
}

test "a move that goes nowhere keeps its numbers beside a correction" {
  to = each(1, 2)
  stream = [did_move([1], 1, [to]), did(:remove([3], 1))]
  expect audited("a b c", stream, "a b", in_place).suggestions
    .any(offer => { offer.corrected == [:move([1], 1, [to]), :remove([2], 1)] })
}

test "a listener that still converts its destinations is told so" {
  report =
    audited("a b c d e", [did_move([0], 1, [2]), did_move([0], 2, [3])], "a d e b c", in_place)
  expect "{report}".lines()[..6] == [
    `fault: at [0], the mirror has "c", but the model has "a"`,
    "suggestion: a move's destination was counted after its items were taken out",
    "  in place of #0 (did move 1 from [0] to [2]), announce:",
    "    move 1 from [0] to [3]",
    "  in place of #1 (did move 2 from [0] to [3]), announce:",
    "    move 2 from [0] to [5]",
  ]
}

test "a destination isn't blamed for being counted the way that the option says" {
  report = audited("a b c d e", [did_move([0], 1, [4])], "b c a d e", in_place)
  expect report.suggestions[0].cause == :index_off_by_one

  expect best("a b c d e", [did_move([0], 1, [2])], "b c d a e").0 == :index_off_by_one
}

test "a move of no items changes nothing, unless its destination doesn't exist" {
  for (to, fault) in [(3, "changes nothing"), (4, "is out of range")] {
    report = audited("a b c", [did_move([0], 0, [to])], "a b c", in_place)
    expect report.faults.size == 1
    expect "{report}".lines()[0] == "fault: #0 (did move 0 from [0] to [{to}]) {fault}"
  }
}
