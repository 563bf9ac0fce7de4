// The verdicts on streams whose completions give only positions and counts.

import auditor { Auditor, Extent, Fault, Options, did, did_bare, will }
import ./helpers/audits { audited, bare }
import ./helpers/trees { tree }

fn faults_if_bare(before: Str, extents: [Extent], after: Str) -> List<Fault> {
  audited(before, bare(extents), after).faults
}

test "a correct diff passes, though it's sent after the whole list was replaced" {
  var watcher = Auditor.new(tree("a b c"), Options { needs_warnings: false })
  watcher.check(bare([:insert([2], 1), :insert([0], 1)]), tree("x a b y c"))
  expect watcher.mirror == tree("x a b y c")
}

test "a bare completion that's sent before its change is early" {
  var watcher = Auditor.new(tree("a b c"))
  stream = [will(:insert([1], 1), tree("a b c")), did_bare(:insert([1], 1), tree("a b c"))]
  expect watcher.audit(stream, tree("a x b c")).faults == [:early(1)]

  var updated = Auditor.new(tree("a=1"))
  expect updated.audit([did_bare(:update([0], 1), tree("a=1"))], tree("a=2")).faults == [:early(0)]
}

test "a late warning is named, though only it shows the item" {
  stream = [will(:insert([1], 1), tree("a x"))] + bare([:insert([1], 1), :remove([1], 1)])
  expect audited("a", stream, "a").faults == [:late(0)]
}

test "stale indexes are a disagreement" {
  expect faults_if_bare(
    "a b c d e",
    [:remove([0], 2), :insert([3], 1), :insert([4], 1)],
    "c x d y e",
  ) == [:mismatch([1], :other_item("d", "x"))]
}

test "an unknown item that the model lacks is named by its completion" {
  report = audited("a b", bare([:insert([2], 2)]), "a b x")
  expect report.faults == [:mismatch([3], :extra_unknown(0))]
  expect "{report}".lines()[0]
    == "fault: at [3], the mirror has an item that #0 (did insert 2 at [2]) announced, "
      + "but the model has nothing"
}

test "a negative or huge count is out of range" {
  count = each(-1, 4_611_686_018_427_387_904, Int.min_value(), Int.max_value())
  wild = each(Extent.insert([2], count), :update([0], count), :remove([0], count))
  expect faults_if_bare("a b", [wild], "a b x") == [:out_of_range(0)]
}

test "breadth is judged on the settled contents" {
  expect faults_if_bare("a=1 b=1", [:update([0], 2)], "a=2 b=1") == [:too_broad(0, ["b"])]
  expect faults_if_bare("a b", [:reset([])], "b c") == [:too_broad(0, ["b"])]
  expect faults_if_bare("a b", [:remove([0], 1), :insert([1], 1)], "b a") == [:too_broad(1, ["a"])]
}

test "a count of 0 changes nothing, and nor does a reset from no items to none" {
  idle =
    each(Extent.insert([0], 0), :remove([0], 0), :move([0], 0, [1]), :update([0], 0), :reset([0]))
  expect faults_if_bare("a", [idle], "a") == [:no_effect(0)]
}

test "a reset changes something if its list may have had items, before or after it" {
  expect faults_if_bare("a", [:reset([0]), :remove([0], 1)], "").is_empty()
  expect faults_if_bare("a", [:reset([0]), :reset([0])], "a").is_empty()
  expect audited("", [did_bare(:insert([0], 1)), did(:reset([0], []))], "a").is_clean()
  expect audited("", [did_bare(:insert([0], 1), tree("a")), did(:reset([0], []))], "a").faults
    == [:no_effect(1)]
}

test "a full reset to nothing may have emptied an unknown list, whatever resets follow it" {
  resets = ["", "y", "z"].map(items => did(:reset([], tree(items))))
  stream = [did_bare(:reset([])), did(:remove([0], 1))] + resets
  expect audited("a", stream, "z").is_clean()

  var watcher = Auditor.new(tree("a"))
  warned = stream.flat_map(sent => {
    [will(sent.announcement.completed_extent() else panic("it's a completion")), sent]
  })

  expect watcher.audit(warned, tree("z")).is_clean()

  below = ["", "y", "z"].map(items => did(:reset([0], tree(items))))
  expect audited("a", [did_bare(:insert([0], 1))] + below, "f ( z ) a").is_clean()
}

test "a full reset to nothing still changes nothing if its list is known to be empty" {
  stream = [did(:remove([0], 1)), did(:reset([], [])), did_bare(:insert([0], 1))]
  expect audited("a", stream, "z").faults == [:no_effect(1)]
}

test "a later change may work beneath an unknown item" {
  expect faults_if_bare("a b", [:insert([2], 1), :move([0], 1, [1, 1])], "b f ( c a )").is_empty()
  expect faults_if_bare("a b", [:insert([2], 1), :move([0], 1, [1, 0])], "b f ( c a )")
    == [:mismatch([1, 0], :other_item("a", "c"))]
}

test "what no snapshot settles is never too broad" {
  expect faults_if_bare("a=1", [:insert([1], 2), :remove([1], 2)], "a=1").is_empty()
  expect faults_if_bare("a=1", [:update([0], 1), :update([0], 1)], "a=1").is_empty()
}

test "a notification's snapshot settles what the final one leaves open" {
  expect audited(
    "a=1",
    [did_bare(:insert([1], 2), tree("a=1")), did_bare(:remove([1], 2))],
    "a=1",
  ).faults == [:early(0)]
  expect audited(
    "a=1",
    [did_bare(:update([0], 1), tree("a=1")), did_bare(:update([0], 1))],
    "a=1",
  ).faults == [:too_broad(0, ["a"]), :too_broad(1, ["a"])]
}

test "snapshots after a mistimed one still settle contents" {
  stream = [
    did_bare(:insert([1], 1), tree("a=1")),
    did_bare(:update([0], 1), tree("a=1 x")),
    did_bare(:update([0], 1)),
  ]
  expect audited("a=1", stream, "a=2 x").faults == [:early(0), :too_broad(1, ["a"])]
}

test "what a full completion says is never overridden" {
  expect audited("a", [did(:insert([1], tree("y"))), did_bare(:insert([1], 1))], "a x y").is_clean()
  expect audited("a", [did(:insert([1], tree("z"))), did_bare(:insert([1], 1))], "a x y").faults
    == [:mismatch([2], :other_item("z", "y"))]
}

test "a value that's given twice to an unknown item is too broad, and no id is made up for it" {
  update = did(:update([0], ["1"]))
  report = audited("", [did_bare(:insert([0], 1)), update, update, did_bare(:remove([0], 1))], "")
  expect report.faults == [:too_broad(2, [])]
  expect "{report}".lines()[0]
    == "fault: #2 (did update 1 at [0]) needlessly covers an unknown item"
}

test "an id or value that looks like a stand-in is still mine" {
  for text in ["?0:1", "?0:2", "?1:1", "?", ""] {
    model = "{text}={text}"
    expect faults_if_bare(model, [:insert([0], 2), :remove([0], 2)], model).is_empty()
    expect faults_if_bare(model, [:update([0], 1), :update([0], 1)], model).is_empty()
    expect faults_if_bare(model, [:reset([])], model) == [:too_broad(0, [text])]
  }
}

test "a needless bare update is too broad, but passes if it's sent twice" {
  update = did_bare(:update([0], 2))
  expect "{audited("a b", [update], "a b")}" == """
    fault: #0 (did update 2 at [0]) needlessly covers "a", "b"
    suggestion: narrower notifications would do
      leave out #0 (did update 2 at [0])
    """
  expect audited("a b", [update, update], "a b").is_clean()
}
