test "only the index that counts the moved items is shifted, and only past them" {
  (from, to, landing): (Position, Position, Position) = each(
    ([1], [0], [0]),
    ([1], [5], [3]),
    ([1], [0, 5], [0, 5]),
    ([1], [3, 5], [1, 5]),
    ([0, 1], [0, 4, 7], [0, 2, 7]),
    ([0, 1], [1, 4], [1, 4]),
    ([0, 1], [4], [4]),
    ([0, 1], [0], [0]),
  )
  expect landing_of(from, 2, to) == landing
  expect destination_of(from, 2, landing) == to
}

test "either edge of the moved items is where they are" {
  expect landing_of([0, 1], 2, [0, each(1, 3)]) == [0, 1]
}

test "nothing lands between the moved items, or beneath one" {
  expect landing_of([1], 2, [2]) == nowhere
  expect landing_of([1], 2, [each(1, 2), 0]) == nowhere
}

test "a move of no items shifts nothing" { expect landing_of([1], 0, [1, 0]) == [1, 0] }

test "wild numbers don't overflow" {
  wild = [Int.min_value(), -1, 0, 1, Int.max_value()]
  (from, count, to) = (wild[each(0..5)], wild[each(0..5)], wild[each(0..5)])
  expect landing_of([from], count, [to]).size <= 1
  destination = destination_of([from], count, [to])
  expect destination == nowhere or landing_of([from], count, destination) == [to]
}
