// The suggestions for streams whose completions give only positions and counts.

import auditor { did, did_bare }
import ./helpers/audits { audited, bare, best }
import ./helpers/trees { tree }

test "stale indexes are put right, and the corrected changes have the model's items" {
  stream = bare([:remove([0], 2), :insert([3], 1), :insert([4], 1)])
  report = audited("a b c d e", stream, "c x d y e")
  expect report.suggestions[0].corrected
    == [:remove([0], 2), :insert([1], tree("x")), :insert([3], tree("y"))]
  expect "{report}".lines()[..6].join("\n") == """
    fault: at [1], the mirror has "d", but the model has "x"
    suggestion: an index was taken before an earlier removal, insertion or move
      in place of #1 (did insert 1 at [3]), announce:
        insert 1 at [1]: "x"
      in place of #2 (did insert 1 at [4]), announce:
        insert 1 at [3]: "y"
    """
}

test "a bare insertion's count may be off by one, and its contents aren't blamed" {
  offered = audited("a b", bare([:insert([2], 2)]), "a b x").suggestions
  expect offered[0].cause == :count_off_by_one
  expect offered[0].corrected == [:insert([2], tree("x"))]
  expect offered.all(offer => offer.cause != :wrong_contents)
}

test "insertions and updates may give their ends as their counts" {
  expect best("a b c", bare([:insert([2], 4), :update([4], 5)]), "a b x y c=1")
    == (:end_as_count, [:insert([2], tree("x y")), :update([4], ["1"])])
}

test "a broad bare stream is narrowed" {
  expect best("a b", bare([:reset([])]), "b c")
    == (:too_broad, [:remove([0], 1), :insert([1], tree("c"))])
}

test "a count that's wildly wrong is put right" {
  count = each(-1, 9999, 4_611_686_018_427_387_904)
  expect best("a b", bare([:insert([2], count)]), "a b x")
    == (:wrong_count, [:insert([2], tree("x"))])
}

test "a change is found above a blank that hides it" {
  offered = audited("a", bare([:insert([1], 1), :move([0], 1, [0, 0])]), "x f ( a )").suggestions
  expect offered.first_where(offer => offer.cause == :missing)?.edits[0].changes
    == [:insert([0], tree("x"))]
}

test "an item that went beneath an unknown one is suggested as moved, and not as removed" {
  expect best("a b", bare([:insert([2], 1)]), "b f ( a )")
    == (:missing, [:insert([2], tree("f")), :move([0], 1, [1, 0])])
}

test "a reset may be of the wrong parent, be missing, or be announced as an update" {
  expect best("f ( a ) g ( b ) h", bare([:reset([2])]), "f ( x ) g ( b ) h")
    == (:wrong_index, [:reset([0], tree("x"))])
  expect best("f ( a ) g", bare([:reset([0, 0])]), "f ( x ) g")
    == (:wrong_parent, [:reset([0], tree("x"))])
  expect best("a b", bare([:insert([3], 1)]), "x y z w")
    == (:missing, [:reset([], tree("x y z")), :insert([3], tree("w"))])
  expect audited("a b", bare([:update([0], 2)]), "x y").suggestions.any(offer => {
    offer.cause == :wrong_kind and offer.corrected == [:reset([], tree("x y"))]
  })
}

test "a full completion among bare ones may be blamed for its contents" {
  offered =
    audited("a", [did(:insert([1], tree("z"))), did_bare(:insert([1], 1))], "a x y").suggestions
  expect offered.first_where(offer => offer.cause == :wrong_contents)?.corrected
    == [:insert([1], tree("y")), :insert([1], tree("x"))]
}

test "a missing move is found though it's of an unknown item, which hides where it was" {
  offered = audited("f ( a ) g ( b )", bare([:insert([0, 0], 1)]), "f ( a ) g ( x b )").suggestions
  expect offered.any(
    offer => offer.corrected == [:insert([0, 0], tree("x")), :move([0, 0], 1, [1, 0])]
  )
}

test "several changes that weren't announced are supplied, after the bare ones that were" {
  report = audited("a b c d", bare([:insert([4], 1), :update([1], 1)]), "w b=1 d x ( y )")
  expect report.suggestions.map(offer => offer.cause) == [:missing]
  expect report.suggestions[0].corrected == [
    :insert([4], tree("x ( y )")),
    :update([1], ["1"]),
    :remove([0], 1),
    :remove([1], 1),
    :insert([0], tree("w")),
  ]
}

test "a model that never announces its updates is told so" {
  expect best("a b ( c ) d", bare([:insert([1], 1), :reset([2])]), "a=1 x b ( y z ) d=1")
    == (
      :missing,
      [:insert([1], tree("x")), :reset([2], tree("y z")), :update([0], ["1"]), :update([3], ["1"])],
    )
}
