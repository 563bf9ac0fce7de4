import ../stream/changes { Change }
import ../stream/notifications { Extent }
import ../stream/unknowns { StandIns }
import ../tests/helpers/trees { tree }

fn bare_events(extents: [Extent]) -> List<Event> {
  extents.map(extent => Event { completion: :bare(extent), seen: none })
}

fn disagreement(before: Str, extents: [Extent], after: Str) -> Fault? {
  find_disagreement(tree(before), bare_events(extents), tree(after), 9)
}

expect disagreement("a b", [:insert([1], 2), :update([0], 1)], "a=1 x ( y ) z b") is none
expect disagreement("a", [:insert([0], 1)], "x a b") == :mismatch([2], :lacks("b"))
expect disagreement("a", [:insert([0], 1)], "x") == :mismatch([1], :extra("a"))
expect disagreement("a", [:insert([0], 1)], "a x") == :mismatch([1], :other_item("a", "x"))
expect disagreement("a b", [:update([0], 1)], "a=1 b=1") == :mismatch([1], :other_value("", "1"))
expect disagreement("a", [:insert([0], 9), :insert([0], 1)], "a") == :out_of_range(1)

test "an unknown item is traced to the completion that announced it" {
  expect disagreement("a", [:insert([0], 1), :insert([0], 1), :move([1], 1, [2])], "x a")
    == :mismatch([2], :extra_unknown(0))
  expect disagreement("a", [:insert([1], 1), :insert([1], 1), :move([1], 1, [2])], "a x")
    == :mismatch([2], :extra_unknown(1))
  expect disagreement("a", [:insert([1], 1), :update([1, 2], 1)], "a f ( x y )")
    == :mismatch([1, 2], :extra_unknown(0))
  expect disagreement("a", [:insert([1], 1), :reset([1]), :move([1, 0], 1, [2])], "a f")
    == :mismatch([2], :extra_unknown(1))
}

// Returns the changes that the events settle, with stand-ins for the rest.
fn settled(before: Str, events: [Event], after: Str) -> List<Change> {
  drafts = settle(tree(before), events, tree(after))
  var stand_ins = StandIns.new("?", 99)
  drafts.keys().sorted().filter_map(number => stand_ins.fill(drafts[number]))
}

test "the final snapshot settles what's left of each completion's contents" {
  expect settled(
    "a",
    bare_events([:insert([0], 2), :update([1], 2), :remove([0], 1)]),
    "y=1 ( z ) a=2",
  ) == [:insert([0], tree("?1=?2 y=?3 ( z )")), :update([1], ["1", "2"]), :remove([0], 1)]
}

test "other snapshots settle the rest in order, and one that can't fit settles nothing" {
  (unfit, first, second) = (tree("x=1 b"), tree("y=2 a"), tree("z=3 a"))
  events = [
    Event { completion: :bare(:insert([0], 1)), seen: unfit },
    Event { completion: none, seen: first },
    Event { completion: none, seen: second },
    Event { completion: :bare(:remove([0], 1)), seen: none },
  ]
  expect settled("a", events, "a")[0] == :insert([0], tree("y=2"))
}

test "a mistimed snapshot is matched with each state that it could be" {
  (without, with_one) = (tree("a"), tree("x a"))
  var events = bare_events([:insert([0], 1), :remove([0], 1)])
  events[0].seen = without
  expect steps_that_fit(without, events, without, 0) == [0, 2]

  events =
    [Event { completion: none, seen: with_one }] + bare_events([:insert([0], 1), :remove([0], 1)])
  expect steps_that_fit(without, events, without, 0) == [1]
}

test "a list that nothing settles isn't empty, if a reset would then change nothing" {
  expect settled("a", bare_events([:reset([0]), :remove([0], 1)]), "")[0]
    == :reset([0], tree("?1=?2"))
  expect settled("", bare_events([:insert([0], 1), :reset([0])]), "a")
    == [:insert([0], tree("a ( ?1=?2 )")), :reset([0], [])]
}
