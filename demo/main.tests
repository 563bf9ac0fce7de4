import system { FakeStdout }

test "each bug is reported, and the correct operation then passes" {
  var stdout = FakeStdout.new()
  with Console = edit stdout { main() }
  expect stdout.out.utf8_lossy().trim_end() == """
    == Remove the songs with fewer than 3 stars
    fault: at [1], the mirror has "canon", but the model has "duet"
    suggestion: an index was taken before an earlier removal, insertion or move
      in place of #3 (did remove 1 at [2]), announce:
        remove 1 at [1]
    suggestion: an index is off by one
      in place of #3 (did remove 1 at [2]), announce:
        remove 1 at [1]
    suggestion: changes were announced in the wrong order
      in place of #1 (did remove 1 at [0]), announce:
        remove 1 at [2]
      in place of #3 (did remove 1 at [2]), announce:
        remove 1 at [0]
    suggestion: a change wasn't announced
      after #1 (did remove 1 at [0]), announce:
        move 1 from [2] to [1]
    == Rate a song
    fault: #1 (did reset the model) needlessly covers "bolero", "duet", "etude"
    suggestion: narrower notifications would do
      in place of #0 to #1, announce:
        update 1 at [1]: "5 stars"
    == Move a song to the top
    fault: #0 (will move 1 from [2] to [0]) came too late: the model had already moved on
    == Add a song
    no faults
    """
}
