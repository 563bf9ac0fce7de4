import ../tests/helpers/trees { tree }

fn changed(change: Change) -> List<Item>? { replay(tree("a b ( c d ) e"), [change]) }

expect changed(:insert([3], tree("x ( y ) z"))) == tree("a b ( c d ) e x ( y ) z")
expect changed(:insert([0, 0], tree("x"))) == tree("a ( x ) b ( c d ) e")
expect changed(:remove([0], 2)) == tree("e")
expect changed(:remove([1, 1], 1)) == tree("a b ( c ) e")
expect changed(:update([1], ["1", "2"])) == tree("a b=1 ( c d ) e=2")
expect changed(:reset([1], tree("x"))) == tree("a b ( x ) e")
expect changed(:reset([], tree("x"))) == tree("x")

test "a move's destination is where the first item ends up" {
  expect changed(:move([0], 1, [2])) == tree("b ( c d ) e a")
  expect changed(:move([0], 1, [0, 1])) == tree("b ( c a d ) e")
  expect changed(:move([1, 0], 2, [0])) == tree("c d a b e")
}

test "a move doesn't take longer for an item that has many descendants" {
  rows = List.filled_by(100_000, index => Item { id: "row {index}" })
  before = [Item { id: "folder", children: rows }, Item { id: "other" }]
  expect replays_to(before, List.filled(10_000, Change.move([0], 1, [1])), before)
}

test "a change that's out of range is refused" {
  wild = each(-1, 4, Int.min_value(), Int.max_value())
  expect changed(:insert([wild], tree("x"))) is none
  expect changed(:remove([1], wild)) is none
  expect changed(:remove([wild, 0], 1)) is none
  expect changed(:move([0], 1, [wild])) is none
  expect changed(:update([wild], ["1"])) is none
  expect changed(:reset([wild], [])) is none
  expect changed(:remove([], 1)) is none
}

test "a change can be undone, and a refused one changes nothing" {
  positions: List<Position> = [[], [0], [1], [2], [3], [4], [0, 0], [1, 0], [1, 2], [1, 3]]
  before = tree("a b ( c d ) e")
  at = positions[each(0..positions.size)]
  var changes: List<Change> = [:insert(at, tree("x y")), :update(at, ["1", "2"]), :reset(at, [])]
  for count in 0..3 {
    changes.push(:remove(at, count))
    for to in positions { changes.push(:move(at, count, to)) }
  }

  for change in changes {
    var mirror = copy before
    if apply(edit mirror, change) is some(undo) { expect apply(edit mirror, undo) == change }
    expect mirror == before
  }
}
