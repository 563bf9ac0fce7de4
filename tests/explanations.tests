import auditor { Cause, Change }
import ./agreement { audited }
import ./trees { tree }

// Returns the first suggestion's cause, and the stream that it corrects this one to.
fn best(before: Str, changes: [Change], after: Str) -> (Cause, List<Change>) {
  suggestion = audited(before, changes, after).suggestions[0]
  (suggestion.cause, suggestion.corrected)
}

expect audited("a", [:remove([0], 1)], "").suggestions.is_empty()

test "changes that weren't announced are supplied" {
  expect best("a b c", [:remove([0], 1)], "b=1 c x")
    == (:missing, [:remove([0], 1), :update([0], ["1"]), :insert([2], tree("x"))])
}

test "a broad stream is narrowed" {
  report = audited("a b c", [:reset([], tree("c a b=1"))], "c a b=1")
  expect "{report}" == """
    fault: #0 (did reset the model) needlessly covers "c", "a", "b"
    suggestion: narrower notifications would do
      in place of #0 (did reset the model), announce:
        move 1 from [2] to [0]
        update 1 at [2]: "1"
    """
}

test "if no common mistake fits, the report says so, and gives a stream that works" {
  report = audited("a b c", [:update([0], ["1"]), :update([1], ["1"])], "a b")
  expect "{report}" == """
    fault: at [0], the mirror has the value "1", but the model has ""
    suggestion: no common mistake fits
      in place of #0 to #1, announce:
        remove 1 at [2]
    """
}
