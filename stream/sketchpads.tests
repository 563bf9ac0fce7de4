import ../tests/helpers/outline { Outline }
import ../tests/helpers/trees { tree }
import ./notifications { extent_of }

test "a bare insertion makes blanks, and later changes may work beneath them" {
  var pad = Sketchpad.new(tree("a b"), 9)
  expect pad.play(:bare(:insert([2], 1))) and pad.play(:bare(:move([0], 1, [1, 1])))
  expect pad.sketch.first_mismatch(tree("b f ( c a )")) is none
  expect pad.sketch.first_mismatch(tree("b f ( c ( d ) a e )")) is none
  expect pad.sketch.first_mismatch(tree("b f ( a c )")) == [1, 1]
  expect not pad.play(:bare(:remove([0, 0], 1)))
}

test "a stream gives a sketch that its snapshot fits, and can be taken back" {
  is_bare = each(true, false)
  for seed in 0..300 {
    var model = Outline.new(seed, true)
    operation = model.operate(6)
    var pad = Sketchpad.new(operation.before, 99), earlier = List<(Mark, Sketch)>()
    for change in operation.changes() {
      earlier.push((pad.mark(), pad.sketch))
      expect pad.play(if is_bare { :bare(extent_of(change)) } else { :full(change) })
    }

    expect pad.sketch.first_mismatch(operation.after) is none
    for _, (mark, sketch) in reverse earlier { expect pad.undo_to(mark) and pad.sketch == sketch }
    expect pad.spare == 99
  }
}

test "a change that's refused can be taken back, with the blanks that it added" {
  wild = each(-1, 10, Int.min_value(), Int.max_value())
  var pad = Sketchpad.new(tree("a"), 9)
  expect pad.play(:bare(:reset([0])))
  before = copy pad
  refused = each(
    Extent.insert([0, 2], wild),
    :remove([0, 2, 0], wild),
    :move([0, 1], 2, [0, 0, wild]),
    :update([0, 2, wild], 1),
    :reset([0, 1, wild]),
  )
  expect not pad.play(:bare(refused))
  expect pad.undo_to(before.mark()) and pad == before
}
