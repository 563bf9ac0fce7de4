import ../auditor { Options }
import ../tests/helpers/audits { audited, full }
import ../tests/helpers/trees { tree }

fn faults_in(changes: [Change], after: Str, allows_broad: Bool = false) -> List<Fault> {
  options = Options { needs_warnings: false, allows_broad }
  audited("a=1 b=1 ( c )", full(changes), after, options).faults
}

test "an update may only cover items whose values changed" {
  expect faults_in([:update([0], ["2", "2"])], "a=2 b=2 ( c )").is_empty()
  expect faults_in([:update([0], ["2", "1"])], "a=2 b=1 ( c )") == [:too_broad(0, ["b"])]
}

test "a reset is too broad if any item survives it" {
  expect faults_in([:reset([], tree("x"))], "x").is_empty()
  expect faults_in([:reset([], tree("x ( c )"))], "x ( c )") == [:too_broad(0, ["c"])]
  expect faults_in([:reset([], tree("x ( c )"))], "x ( c )", allows_broad: true).is_empty()
}

test "a reset is too broad even if what it keeps is new, or is removed later" {
  expect faults_in([:reset([0], tree("x")), :reset([0], tree("x y"))], "a=1 ( x y ) b=1 ( c )")
    == [:too_broad(1, ["x"])]
  expect faults_in([:reset([1], tree("c x")), :remove([1, 0], 1)], "a=1 b=1 ( x )")
    == [:too_broad(0, ["c"])]
}

test "a removal and an insertion don't stand in for a move, in either order" {
  after = "b=1 ( c ) a=1"
  expect faults_in([:remove([0], 1), :insert([1], tree("a=1"))], after) == [:too_broad(1, ["a"])]
  expect faults_in([:insert([2], tree("a=1")), :remove([0], 1)], after) == [:too_broad(0, ["a"])]
}

test "inserting an item again is too broad even if it's new, or is removed later" {
  refill: List<Change> = [:insert([2], tree("x")), :remove([2], 1), :insert([2], tree("x y"))]
  expect faults_in(refill, "a=1 b=1 ( c ) x y") == [:too_broad(2, ["x"])]

  detour: List<Change> = [:remove([0], 1), :insert([1], tree("a=1")), :remove([1], 1)]
  expect faults_in(detour, "b=1 ( c )") == [:too_broad(1, ["a"])]

  twice: List<Change> = [:insert([1, 0], tree("x")), :insert([1, 0], tree("x")), :remove([1], 1)]
  expect faults_in(twice, "a=1") == [:too_broad(1, ["x"])]
}

test "a change that does nothing is needless" {
  idle: List<Change> = [
    :insert([0], []),
    :remove([0], 0),
    :move([0], 1, [0]),
    :move([0], 0, [1]),
    :update([0], []),
    :reset([0], []),
  ]

  for change in idle {
    expect faults_in([change], "a=1 b=1 ( c )") == [:no_effect(0)]
  }
}

test "a change that a later one undoes is still a real change" {
  expect faults_in([:insert([0], tree("x")), :remove([0], 1)], "a=1 b=1 ( c )").is_empty()
  expect faults_in([:update([0], ["2"]), :update([0], ["1"])], "a=1 b=1 ( c )").is_empty()
}
