import ../auditor { Auditor, did, will }
import ../tests/helpers/trees { tree }

// Removes a and then b from "a b c", with these four snapshots on the notifications.
fn faults_seeing(seen: [Str]) -> List<Fault> {
  var watcher = Auditor.new(tree("a b c"))
  stream = List.filled_by(4, at => {
    if at % 2 == 0 {
      will(:remove([0], 1), tree(seen[at]))
    } else {
      did(:remove([0], 1), tree(seen[at]))
    }
  })

  watcher.audit(stream, tree("c")).faults
}

expect faults_seeing(["a b c", "b c", "b c", "c"]).is_empty()
expect faults_seeing(["b c", "b c", "c", "c"]) == [:late(0)]
expect faults_seeing(["a b c", "c", "c", "c"]) == [:late(1)]
expect faults_seeing(["a b c", "b c", "b c", "b c"]) == [:early(3)]
expect faults_seeing(["a b c", "a c", "a c", "c"]) == [:out_of_step(1)]

test "a state that recurs doesn't turn early into late" {
  var watcher = Auditor.new(tree("a=1"))
  early = [did(:update([0], ["2"]), tree("a=1")), did(:update([0], ["1"]))]
  expect watcher.audit(early, tree("a=1")).faults == [:early(0)]

  late = [did(:update([0], ["2"])), will(:update([0], 1), tree("a=1")), did(:update([0], ["1"]))]
  expect watcher.audit(late, tree("a=1")).faults == [:late(1)]
}

test "a wrong index isn't also blamed on timing" {
  var watcher = Auditor.new(tree("a b"))
  stream = [will(:remove([1], 1), tree("a b")), did(:remove([1], 1), tree("b"))]
  expect watcher.audit(stream, tree("b")).faults == [:mismatch([0], :other_item("a", "b"))]
}
