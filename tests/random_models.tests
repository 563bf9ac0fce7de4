// The verdicts on a random model's correct streams, and on those that follow a fault.

import auditor { Auditor, Notification, Options, did }
import ../explain/differ { changes_between }
import ../stream/changes { replay }
import ../stream/items { children_at }
import ./helpers/outline { Outline }

test "a correct stream rebuilds the snapshot, and passes" {
  is_tree = each(true, false)
  for seed in 0..300 {
    var model = Outline.new(seed, is_tree), watcher = Auditor.new(model.snapshot())
    for steps in 0..6 {
      operation = model.operate(steps)
      expect replay(operation.before, operation.changes()) == operation.after
      watcher.check(operation.stream, operation.after)
    }
  }
}

test "the same operations pass with their destinations counted before each move" {
  is_tree = each(true, false)
  for seed in 0..300 {
    var model = Outline.new(seed, is_tree, counts_before_move: true)
    var watcher = Auditor.new(model.snapshot(), Options { counts_before_move: true })
    for steps in 0..6 {
      operation = model.operate(steps)
      expect watcher.check(operation.stream, operation.after) succeeds
    }
  }
}

test "losing any notification but an update's warning is a fault, and the next operation passes" {
  is_tree = each(true, false)
  for seed in 0..300 {
    var model = Outline.new(seed, is_tree)
    faulty = model.operate(1)
    next = model.operate(3)
    for lost in 0..faulty.stream.size {
      var watcher = Auditor.new(faulty.before)
      stream = faulty.stream[..lost] + faulty.stream[lost + 1..]
      is_optional = faulty.stream[lost].announcement is :will(:update(_, _))
      expect watcher.audit(stream, faulty.after).is_clean() == is_optional
      watcher.check(next.stream, next.after)
    }
  }
}

test "wild notifications can be audited, and do no lasting harm" (
  seed: u8,
  wild: List<Notification>,
) {
  var model = Outline.new(seed, true), watcher = Auditor.new(model.snapshot())
  faulty = model.operate(2)
  report = watcher.audit(faulty.stream + wild, faulty.after)
  expect ("{report}" == "no faults") == report.is_clean()
  next = model.operate(2)
  watcher.check(next.stream, next.after)
}

test "the changes between any two snapshots pass an audit" {
  is_tree = each(true, false)
  for seed in 0..500 {
    var model = Outline.new(seed, is_tree)
    operation = model.operate(seed % 12)
    changes = changes_between(operation.before, operation.after) else panic("the ids are unique")
    var watcher = Auditor.new(operation.before, Options { needs_warnings: false })
    watcher.check(changes.map(change => did(change)), operation.after)

    // A reset comes back as a removal of the old items, if any, and an insertion of the new ones.
    [only] = operation.changes() else continue
    if only is :reset(parent, added) {
      replaced = children_at(operation.before, parent) else panic("the reset is in range")
      expect changes.size == Int(not replaced.is_empty()) + Int(not added.is_empty())
    } else {
      expect changes.size == 1
    }
  }
}
