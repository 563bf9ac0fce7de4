import ./changes { Change, replays_to }
import ./items { find_item }
import ./sketchpads { Sketchpad }
import ../tests/helpers/outline { Outline }
import ../tests/helpers/trees { tree }

test "a removed item and an updated value become blanks" {
  var pad = Sketchpad.new(tree("a=2 c"), 99)
  expect pad.step_back_checking(:full(:remove([1], 1)))
    and pad.step_back_checking(:full(:update([0], ["2"])))
  sketch = pad.sketch
  expect sketch.first_mismatch(tree("a=1 x ( y ) c")) is none
  expect sketch.first_mismatch(tree("a=1 x c ( y )")) == [2, 0]
  expect sketch.first_mismatch(tree("a=1 c")) == [2]
  expect sketch.find("c") == [2]
  expect sketch.from_position([1]) is some((with_blank, _)) and to_items(with_blank) is none
  expect sketch.from_position([2]) is some((known, _)) and to_items(known) == tree("c")
}

test "a change that can't have led to the snapshot can't be stepped back over" {
  impossible: List<Change> = [
    :insert([0], tree("x")),
    :update([0], ["1"]),
    :remove([3], 1),
    :reset([], []),
  ]
  var pad = Sketchpad.new(tree("a b"), 99)
  expect not pad.step_back_checking(:full(impossible[each(0..impossible.size)]))
}

test "stepping back through a correct stream gives a sketch of the state before it" {
  for seed in 0..500 {
    var model = Outline.new(seed, true)
    operation = model.operate(5)
    var pad = Sketchpad.new(operation.after, 99)
    for change in operation.changes().reversed() { expect pad.step_back_checking(:full(change)) }
    expect pad.sketch.first_mismatch(operation.before) is none
  }
}

test "a sketch fits just the states that the later changes turn into the snapshot" {
  is_tree = each(true, false)
  for seed in 0..500 {
    var model = Outline.new(seed, is_tree)
    others = List.filled_by(3, _ => model.operate(1).before)
    operation = model.operate(5)
    changes = operation.changes()
    states = others + operation.stream.filter_map(sent => sent.seen)

    var pad = Sketchpad.new(operation.after, 99)
    for step in reverse 0..changes.size {
      expect pad.step_back_checking(:full(changes[step]))
      for state in states {
        expect (pad.sketch.first_mismatch(state) is none)
          == replays_to(state, changes[step..], operation.after)
      }
    }
  }
}

// The search does each of these at every step of a stream.
test "a position deep in a tree is found in time" {
  var chain = tree("leaf"), other = tree("leaf=1")
  for level in 0..30_000 {
    chain = [Item { id: "{level}", children: chain }]
    other = [Item { id: "{level}", children: other }]
  }

  sketch = Sketch.new(chain)
  bottom: Position = List.filled(30_001, 0)
  for _ in 0..100 {
    expect find_item(chain, "leaf") == bottom
    expect sketch.find("leaf") == bottom and sketch.first_mismatch(other) == bottom
  }
}
