import ../stream/changes { Change }
import ../tests/helpers/audits { audited, full }
import ../tests/helpers/trees { tree }
import ./suggestions { Edit }

const before = "a b c d e f g ( h i ) j"
const after = "c x e f=1 g ( j h i )"

fn correct_stream() -> List<Change> {
  [
    :remove([0], 2),
    :remove([1], 1),
    :insert([1], tree("x")),
    :update([3], ["1"]),
    :move([5], 1, [4, 0]),
  ]
}

// Spoils the stream, and returns the causes of the suggestions that restore it exactly.
fn causes_found(start: Size, end: Size, take planted: List<Change>) -> List<Cause> {
  var spoiled = correct_stream()
  spoiled.replace_range(start, end, planted)
  offered = audited(before, full(spoiled), after).suggestions
  offered.filter(offer => offer.corrected == correct_stream()).map(offer => offer.cause)
}

expect audited(before, full(correct_stream()), after).is_clean()
expect causes_found(3, 4, [:update([5], ["1"])]) == [:stale_index]
expect causes_found(3, 4, [:update([2], ["1"])]) == [:stale_index, :index_off_by_one]
expect causes_found(1, 2, [:remove([0], 1)]) == [:index_off_by_one]
expect causes_found(0, 1, [:remove([0], 3)]) == [:count_off_by_one]
expect causes_found(1, 3, [:insert([1], tree("x")), :remove([1], 1)]) == [:wrong_order]
expect causes_found(2, 2, [:remove([1], 1)]) == [:repeated]
expect causes_found(2, 2, [:remove([0], Int.max_value())]) == [:spurious]
expect causes_found(2, 3, [:insert([3, 1], tree("x"))]) == [:wrong_parent]
expect causes_found(3, 4, [:update([0], ["1"])]) == [:wrong_index]
expect causes_found(4, 5, [:move([5], 1, [4, 2])]) == [:wrong_index]
expect causes_found(0, 1, [:remove([0], 7)]) == [:wrong_count]
expect causes_found(2, 3, [:insert([1], tree("y"))]) == [:wrong_contents]
expect causes_found(2, 3, [:update([1], ["x"])]) == [:wrong_kind]

test "a change that's missing from the middle of a stream" {
  step = each(0, 2, 4)
  expect causes_found(step, step + 1, []) == [:missing]
}

test "a missing change that fits at several steps is offered at the last" {
  var spoiled = correct_stream()
  spoiled.remove(1)
  offered =
    audited(before, full(spoiled), after).suggestions.filter(offer => offer.cause == :missing)
  expect offered.flat_map(offer => offer.edits)
    == [Edit { at: 2, count: 0, changes: [:remove([2], 1)] }]
}

test "an insertion whose contents were read at its wrong index" {
  expect causes_found(2, 3, [:insert([2], tree("e"))]) == [:stale_index, :index_off_by_one]
}

test "a reset whose contents were read before the model changed" {
  suggestion = audited("a ( b )", full([:reset([0], tree("b"))]), "a ( c d )").suggestions[0]
  expect suggestion.cause == :wrong_contents and suggestion.corrected == [:reset([0], tree("c d"))]
}

test "a reset of the wrong item's children" {
  suggestion = audited("a ( b ) c d", full([:reset([2], tree("x"))]), "a ( x ) c d").suggestions[0]
  expect suggestion.cause == :wrong_index and suggestion.corrected == [:reset([0], tree("x"))]
}

test "a mistake is found though it's followed by a move of items that are then removed" {
  changes: List<Change> = [:insert([0], tree("x")), :move([0], 3, [1]), :remove([0], 4)]
  suggestion = audited("a b c d e", full(changes), "e x").suggestions[0]
  expect suggestion.cause == :wrong_index and suggestion.corrected[0] == :insert([5], tree("x"))
}

test "a missing insertion is found though its items are then moved" {
  offered = audited("a", full([:move([1], 3, [0])]), "x y z a").suggestions
  expect offered.any(offer => offer.corrected == [:insert([1], tree("x y z")), :move([1], 3, [0])])
}

test "a wrong kind or count isn't called a stale index" {
  expect causes_found(3, 4, [:remove([5], 1)]) == [:wrong_kind]
  expect causes_found(3, 4, [:update([5], ["1", "2"])]) == [:wrong_index]
}

test "a move whose destination alone was taken before a removal" {
  offered =
    audited("a b c d e f g", full([:remove([0], 2), :move([4], 1, [3])]), "c g d e f").suggestions
  expect offered[0].cause == :stale_index and offered[0].corrected[1] == :move([4], 1, [1])
}
