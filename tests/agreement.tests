// The verdicts on whether full completions rebuild the snapshot, and on duplicate ids.

import auditor { Auditor, Options, Report, did }
import ./helpers/audits { audited, full }
import ./helpers/trees { tree }

expect audited("", [], "").is_clean()
expect audited("a b", full([:remove([0], 1), :insert([0, 0], tree("c"))]), "b ( c )").is_clean()

test "the first difference is reported" {
  expect audited("a", [], "a b").faults == [:mismatch([1], :lacks("b"))]
  expect audited("a ( b )", [], "a").faults == [:mismatch([0, 0], :extra("b"))]
  expect audited("a b c", full([:remove([2], 1)]), "a c").faults
    == [:mismatch([1], :other_item("b", "c"))]
  expect audited("a b=1", [], "a b=2").faults == [:mismatch([1], :other_value("1", "2"))]
}

test "items that look alike are told apart by their ids" {
  expect not audited("a=1 b=1", full([:remove([0], 1)]), "a=1").is_clean()
}

test "a completion that's out of range is a fault, even if the rest rebuild the snapshot" {
  report = audited("a", full([:remove([0], 1), :remove([0], 1)]), "")
  expect report.faults == [:out_of_range(1)]
  expect "{report}".lines()[0] == "fault: #1 (did remove 1 at [0]) is out of range"
}

test "a correct operation passes after a faulty one" {
  var watcher = Auditor.new(tree("a b c"), Options { needs_warnings: false })
  expect watcher.check([did(:remove([each(1, 7)], 1))], tree("b c")) fails Report { .. }
  watcher.check([did(:remove([0], 1))], tree("c"))
  expect watcher.mirror == tree("c")
}

test "a duplicate id is a fault, and the operation that removes it passes" {
  var watcher = Auditor.new(tree("a"), Options { needs_warnings: false })
  report = watcher.audit([did(:insert([0, 0], tree("a")))], tree("a ( a )"))
  expect report.faults == [:duplicate_id("a")]
  watcher.check([did(:remove([0, 0], 1))], tree("a"))
}

test "a duplicate id fails the operation that added it, and not those that leave it there" {
  options = Options { needs_warnings: false, allows_broad: each(true, false) }
  var watcher = Auditor.new(tree("a b"), options)
  insertion = [did(:insert([2], tree("a")))]
  expect watcher.audit(insertion, tree("a b a")).faults == [:duplicate_id("a")]
  watcher.check([did(:update([1], ["1"]))], tree("a b=1 a"))
  expect watcher.audit(insertion, tree("a b=1 a a")).faults == [:duplicate_id("a")]
}

test "a duplicate id in the first snapshot is reported once" {
  var watcher = Auditor.new(tree("a a"))
  expect watcher.audit([], tree("a a")).faults == [:duplicate_id("a")]
  watcher.check([], tree("a a"))
}

test "a duplicate id is reported before a disagreement, and then no fresh stream is suggested" {
  expect "{audited("a b", [], "b b")}" == """
    fault: the snapshot has more than one item with the id "b"
    fault: at [0], the mirror has "a", but the model has "b"
    """
}

test "an id that's duplicated only during an operation passes" {
  stream = [did(:insert([2], tree("x x")), tree("a b x x")), did(:remove([3], 1), tree("a b x"))]
  expect audited("a b", stream, "a b x").is_clean()
}

test "moves that undo each other pass" {
  expect audited("a b", full([:move([0], 1, [1]), :move([0], 1, [1])]), "a b").is_clean()
}
