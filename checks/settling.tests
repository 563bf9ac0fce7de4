import ../stream/notifications { Extent }
import ../tests/trees { tree }

fn bare(extents: [Extent]) -> List<Event> {
  extents.map(extent => Event { completion: :bare(extent), seen: none })
}

fn disagreement(before: Str, extents: [Extent], after: Str) -> Fault? {
  find_disagreement(tree(before), bare(extents), tree(after), 9)
}

expect disagreement("a b", [:insert([1], 2), :update([0], 1)], "a=1 x ( y ) z b") is none
expect disagreement("a", [:insert([0], 1)], "x a b") == :mismatch([2], :lacks("b"))
expect disagreement("a", [:insert([0], 1)], "x") == :mismatch([1], :extra("a"))
expect disagreement("a", [:insert([0], 1)], "a x") == :mismatch([1], :other_item("a", "x"))
expect disagreement("a b", [:update([0], 1)], "a=1 b=1") == :mismatch([1], :other_value("", "1"))
expect disagreement("a", [:insert([0], 9), :insert([0], 1)], "a") == :out_of_range(1)

test "an unknown item is traced to the completion that announced it" {
  expect disagreement("a", [:insert([0], 1), :insert([0], 1), :move([1], 1, [2])], "x a")
    == :mismatch([2], :extra_unknown(0))
  expect disagreement("a", [:insert([1], 1), :insert([1], 1), :move([1], 1, [2])], "a x")
    == :mismatch([2], :extra_unknown(1))
  expect disagreement("a", [:insert([1], 1), :update([1, 2], 1)], "a f ( x y )")
    == :mismatch([1, 2], :extra_unknown(0))
  expect disagreement("a", [:insert([1], 1), :reset([1]), :move([1, 0], 1, [2])], "a f")
    == :mismatch([2], :extra_unknown(1))
}
