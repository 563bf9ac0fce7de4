// The suggestions for streams of full completions.

import auditor { Auditor, Change, Item, Options, did }
import ./helpers/audits { audited, best, full }
import ./helpers/trees { tree }

expect audited("a", full([:remove([0], 1)]), "").suggestions.is_empty()

test "changes that weren't announced are supplied" {
  expect best("a b c", full([:remove([0], 1)]), "b=1 c x")
    == (:missing, [:remove([0], 1), :update([0], ["1"]), :insert([2], tree("x"))])
}

test "a broad stream is narrowed" {
  report = audited("a b c", full([:reset([], tree("c a b=1"))]), "c a b=1")
  expect "{report}" == """
    fault: #0 (did reset the model) needlessly covers "c", "a", "b"
    suggestion: narrower notifications would do
      in place of #0 (did reset the model), announce:
        move 1 from [2] to [0]
        update 1 at [2]: "1"
    """
}

test "if no common mistake fits, the report says so, and gives a stream that works" {
  report = audited("a b c", full([:update([0], ["1"]), :update([1], ["1"])]), "a b")
  expect "{report}" == """
    fault: at [0], the mirror has the value "1", but the model has ""
    suggestion: no common mistake fits
      in place of #0 to #1, announce:
        remove 1 at [2]
    """
}

test "a report shows how the announced items were wrong" {
  var watcher = Auditor.new([], Options { needs_warnings: false })
  announced = Item { id: "x", value: "1\r\n" }
  real = Item { id: "x", value: "1\n", children: tree("y z") }
  report = watcher.audit([did(:insert([0], [announced]))], [real])
  expect "{report}".lines() == [
    `fault: at [0], the mirror has the value "1\r\n", but the model has "1\n"`,
    "suggestion: the announced items or values aren't the model's",
    "  in place of #0 (did insert 1 at [0]), announce:",
    `    insert 1 at [0]: "x" = "1\n" with 2 children`,
  ]
}

test "indexes that were all taken before the operation" {
  expect best("a b c d e f", full([:remove([0], 1), :remove([2], 1), :remove([4], 1)]), "b d f")
    == (:stale_index, [:remove([0], 1), :remove([1], 1), :remove([2], 1)])

  expect best("a b c ( d )", full([:remove([0], 2), :update([2, 0], ["1"])]), "c ( d=1 )")
    == (:stale_index, [:remove([0], 2), :update([0, 0], ["1"])])

  expect best("a b c", full([:insert([0], tree("x y")), :move([0], 1, [2])]), "x y b c a")
    == (:stale_index, [:insert([0], tree("x y")), :move([2], 1, [4])])
}

test "a batch whose removals have old indexes, and whose insertions have new ones" {
  expect best(
    "a b c d e",
    full([:remove([0], 2), :remove([3], 1), :insert([1], tree("x"))]),
    "c x e",
  ) == (:stale_index, [:remove([0], 2), :remove([1], 1), :insert([1], tree("x"))])
}

test "indexes that are counted from 1" {
  expect best("a b c", full([:update([3], ["1"]), :remove([1], 1)]), "b c=1")
    == (:index_off_by_one, [:update([2], ["1"]), :remove([0], 1)])
}

test "wrong counts" {
  expect best("a b c d e", full([:remove([0], 0), :remove([1], 1)]), "b e")
    == (:count_off_by_one, [:remove([0], 1), :remove([1], 2)])

  expect best("a b c d e f", full([:remove([3], each(4, 5))]), "a b c f")
    == (:end_as_count, [:remove([3], 2)])
}

test "a habit is found though one change of the stream can't have it" {
  ends: List<Change> = [:remove([3], 5), :update([0], ["1"]), :move([4], 6, [0])]
  expect best("a b c d e f g h i", full(ends), "g h a=1 b c f i")
    == (:end_as_count, [:remove([3], 2), :update([0], ["1"]), :move([4], 2, [0])])

  from_one: List<Change> = [:reset([], tree("a b c")), :update([3], ["1"]), :remove([1], 1)]
  expect best("z", full(from_one), "b c=1").0 == :index_off_by_one
}

test "mistakes in a move" {
  expect best("a b c d", full([:move([0], 1, [3])]), "b c a d")
    == (:stale_destination, [:move([0], 1, [2])])
  expect best("a b c d", full([:move([2], 1, [0])]), "b c a d")
    == (:reversed_move, [:move([0], 1, [2])])
}

test "a stream that was sent backward" {
  changes: List<Change> = [
    :insert([0], tree("x")),
    :insert([0, 0], tree("y")),
    :update([0, 0], ["1"]),
  ]
  expect best("", full(changes.reversed()), "x ( y=1 )") == (:wrong_order, changes)
}

test "when many corrections fit equally well, a few are offered for each cause" {
  before = List.filled_by(200, index => "n{index}").join(" ")
  offered = audited(before, full(List.filled(199, Change.remove([0], 1))), "").suggestions
  expect offered.count(offer => offer.cause == :count_off_by_one) == 3
  expect offered.count(offer => offer.cause == :missing) == 1
}

test "the limit on suggestions can be changed, and never hides a fault" {
  most = each(0, 1, 5)
  options = Options { needs_warnings: false, suggestions_per_cause: most }
  var watcher = Auditor.new(tree("a b c d e f g h"), options)
  report = watcher.audit(List.filled(7, did(:remove([0], 1))), [])
  expect report.faults == [:mismatch([0], :extra("h"))]
  expect report.suggestions.count(offer => offer.cause == :count_off_by_one) == most
  expect report.suggestions.is_empty() == (most == 0)
}

// The snapshot says nothing of these rows, so the search mustn't replay each guess about them.
test "a long run of stale indexes is explained in time, though their parent is then removed" {
  rows = List.filled_by(3000, index => "n{index}").join(" ")
  changes = List.filled_by(3000, index => Change.remove([0, index], 1)) + [Change.remove([0], 1)]
  expect best("folder ( {rows} )", full(changes), "").0 == :stale_index
}

test "no time is spent on suggestions if none are wanted" {
  rows = List.filled_by(100_000, index => Item { id: "row {index}" })
  var watcher = Auditor.new(rows, Options { needs_warnings: false, suggestions_per_cause: 0 })
  report = watcher.audit([did(:reset([], rows.reversed()))], rows.reversed())
  expect report.faults is [:too_broad(0, _)]
}

test "a report lists the first five items of a change, and its edit has them all" {
  report = audited("a", [], "a p q r s t u v")
  expect "{report}" == """
    fault: at [1], the mirror has nothing, but the model has "p"
    suggestion: a change wasn't announced
      start by announcing:
        insert 7 at [1]: "p", "q", "r", "s", "t" and 2 more
    """
  expect report.suggestions[0].edits.map(step => step.changes)
    == [[:insert([1], tree("p q r s t u v"))]]
}
