// Plants mistakes that leave the mirror right at each point of a random model's streams, and
// expects exactly the fault that was planted.

import auditor { Change, Fault, Item, Notification, Options, did, will }
import random
import ../stream/notifications { kind_of }
import ./helpers/audits { full, report_on }
import ./helpers/outline { Operation, Outline }
import ./helpers/plain_audit { ids_in, warning_for }

fn operations(is_tree: Bool) -> List<Operation> {
  List.filled_by(200, seed => {
    var model = Outline.new(seed, is_tree)
    model.operate(1 + seed % 5)
  })
}

// The model's own snapshots, from before the operation and from after each change.
fn states_of(operation: Operation) -> List<List<Item>> {
  completions = operation.stream.filter(sent => sent.announcement is :did(_))
  [operation.before] + completions.map(sent => sent.seen else panic("the model takes snapshots"))
}

fn faults_if_seen(operation: Operation, number: Size, take seen: List<Item>) -> List<Fault> {
  var stream = copy operation.stream
  stream[number] = Notification { ..stream[number], seen }
  report_on(operation.before, stream, operation.after, Options {}).faults
}

test "a notification that's sent one change too early or too late is named" {
  for operation in operations(each(true, false)) {
    states = states_of(operation)
    var step = 0
    for number, sent in operation.stream {
      is_warning = sent.announcement is :will(_)
      if not is_warning { step += 1 }

      // If the next change undoes the last, the two mistakes look the same.
      is_tie = states.get(step - 1) == states.get(step + 1)
      if states.get(step - 1) is some(previous) {
        expect faults_if_seen(operation, number, previous)
          == [if is_tie and is_warning { Fault.late(number) } else { :early(number) }]
      }

      if states.get(step + 1) is some(next) {
        expect faults_if_seen(operation, number, next)
          == [if is_tie and not is_warning { Fault.early(number) } else { :late(number) }]
      }

      unannounced = states[step] + [Item { id: "stray" }]
      expect faults_if_seen(operation, number, unannounced) == [:out_of_step(number)]
    }
  }
}

// Each warning is that of some change of the same kind, so it may match another completion.
test "warnings with wrong numbers are each named, with their own completions" {
  is_tree = each(true, false)
  warns_of_updates = each(false, true)
  for seed in 0..200 {
    var model = Outline.new(seed, is_tree), rng = random.new(seed)
    operation = model.operate(8)
    var stream = List<Notification>(), planted = List<Fault>()
    for change in operation.changes() {
      right = warning_for(change)
      if kind_of(right).is_structural or warns_of_updates {
        alike =
          operation.changes().map(warning_for).filter(other => kind_of(other) == kind_of(right))
        warned = alike[rng.below(alike.size)]
        if warned != right { planted.push(:wrong_warning(stream.size, stream.size + 1)) }
        stream.push(will(warned))
      }

      stream.push(did(change))
    }

    expect report_on(operation.before, stream, operation.after, Options {}).faults == planted
  }
}

// Announces `planted` in place of one change. Whatever is found, `allows_broad` has to accept it.
fn faults_with(operation: Operation, step: Size, take planted: List<Change>) -> List<Fault> {
  var changes = operation.changes()
  changes.replace_range(step, step + 1, planted)
  lenient = Options { needs_warnings: false, allows_broad: true }
  expect report_on(operation.before, full(changes), operation.after, lenient).is_clean()

  report = report_on(operation.before, full(changes), operation.after)
  if report.faults.any(fault => fault is :too_broad(_, _)) {
    expect report.suggestions.map(offer => offer.cause) == [:too_broad]
  }

  report.faults
}

fn siblings_at(items: [Item], position: [Int]) -> List<Item> {
  if position.size == 1 { return items }
  siblings_at(items[position[0]].children, position[1..])
}

test "a reset in place of a change names the items that it kept" {
  for operation in operations(each(true, false)) {
    states = states_of(operation)
    for step in 0..states.size - 1 {
      kept = ids_in(states[step + 1]).filter(id => ids_in(states[step]).has(id))
      expect faults_with(operation, step, [:reset([], states[step + 1])])
        == if kept.is_empty() { List<Fault>() } else { [:too_broad(step, kept)] }
    }
  }
}

test "an update of all the siblings names those that didn't change" {
  for operation in operations(each(true, false)) {
    states = states_of(operation)
    for step, change in operation.changes() {
      :update(at, values) = change else continue
      siblings = siblings_at(states[step + 1], at)
      index = at[at.size - 1]
      others = (siblings[..index] + siblings[index + values.size..]).map(item => item.id)
      wide = Change.update(at[..at.size - 1] + [0], siblings.map(item => item.value))
      expect faults_with(operation, step, [wide])
        == if others.is_empty() { List<Fault>() } else { [:too_broad(step, others)] }
    }
  }
}

test "a removal and an insertion in place of a move name all the items that were moved" {
  for operation in operations(each(true, false)) {
    states = states_of(operation)
    for step, change in operation.changes() {
      :move(from, count, to) = change else continue
      moved = siblings_at(states[step], from)[from[from.size - 1]..].first_items(count)
      expect faults_with(operation, step, [:remove(from, count), :insert(to, moved)])
        == [:too_broad(step + 1, ids_in(moved))]
    }
  }
}

test "a change of no items is named wherever it comes" {
  idle = each(Change.insert([0], []), :remove([0], 0), :move([0], 0, [0]), :update([0], []))
  for operation in operations(true) {
    for step, change in operation.changes() {
      expect faults_with(operation, step, [change, idle]) == [:no_effect(step + 1)]
    }
  }
}
