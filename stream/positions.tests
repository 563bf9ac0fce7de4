fn followed(take position: Position, extent: Extent) -> Position? {
  if follow(edit position, extent) { position } else { none }
}

expect followed([1, 4], :insert([1], 2)) == [3, 4]
expect followed([1, 4], :insert([0, 0], 2)) == [1, 4]
expect followed([3, 4], :remove([1], 2)) == [1, 4]
expect followed([2], :remove([1], 2)) == [1]
expect followed([2, 4], :remove([1], 2)) is none
expect followed([2, 4], :move([1], 2, [0, 5])) == [0, 6, 4]
expect followed([2], :move([0], 1, [3])) == [1]
expect followed([2], :reset([2])) == [2]
expect followed([2, 0], :reset([2])) is none
expect followed([Int.max_value()], :insert([0], 1)) is none
