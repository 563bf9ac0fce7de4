// Makes some completions of random streams bare, and compares the verdicts.

import auditor { Auditor, Change, Fault, Item, Notification, Options, did }
import random { Rng }
import ./helpers/audits { made_bare, report_on, verdict_of }
import ./helpers/outline { Operation, Outline }
import ./helpers/plain_audit { Verdict, changed, judge, warning_for }
import ./helpers/plain_contents { judge_list }
import ./helpers/trees { tree }
import ./helpers/wild_streams { half_sense, items }

test "a correct stream passes with any completions bare, and any snapshots left out" {
  is_tree = each(true, false)
  bare_percent = each(50, 100)
  seen_percent = each(0, 30, 100)
  counts_before_move = each(false, true)
  for seed in 0..200 {
    var model = Outline.new(seed, is_tree, counts_before_move), rng = random.new(seed)
    var watcher = Auditor.new(model.snapshot(), Options { counts_before_move })
    for steps in 0..8 {
      operation = model.operate(steps)
      var stream = made_bare(operation.stream, edit rng, bare_percent)
      for edit sent in stream {
        if rng.below(100) >= seen_percent { sent.seen = none }
      }

      expect watcher.check(stream, operation.after) succeeds
    }
  }
}

// Returns a change that keeps its lists short, so that they're often emptied. Its items are new.
fn small_change(edit rng: Rng, step: Int) -> Change {
  parent = List.filled(rng.below(2), 0)
  child = Item { id: "child {step}" }
  item = Item { id: "item {step}", children: List.filled(rng.below(2), child) }
  match rng.below(8) {
    0 | 1 => :reset(parent, [])
    2 | 3 => :reset(parent, [item])
    4 => :insert(parent + [rng.below(2)], [item])
    5 => :remove(parent + [0], 1)
    6 => :move(parent + [0], 1, List.filled(1 + rng.below(2), 0))
    else => :update(parent + [0], ["{step}"])
  }
}

// Returns six changes that a plain audit passes, a few of them with snapshots.
fn small_operation(edit rng: Rng, options: Options) -> Operation {
  before = tree("a")
  var stream = List<Notification>(), after = copy before
  while stream.size < 6 {
    made = small_change(edit rng, stream.size)
    next = changed(after, made) else continue
    sent = if rng.below(8) == 0 { did(made, next) } else { did(made) }
    if judge(before, stream + [sent], next, options) != Verdict {} { continue }
    stream.push(sent)
    after = next
  }

  Operation { before, stream, after }
}

test "a correct operation on short lists passes with each choice of its completions bare" {
  options = Options { needs_warnings: false }
  var rng = random.new(each(0..4))
  for _ in 0..200 {
    operation = small_operation(edit rng, options)
    for choice in 0..1 << operation.stream.size {
      var stream = copy operation.stream
      for step, made in operation.changes() {
        if (choice >> step) & 1 == 1 { stream[step].announcement = :did_bare(warning_for(made)) }
      }

      expect report_on(operation.before, stream, operation.after, options).faults == []
    }
  }
}

test "making nonsense bare adds no fault, and changes none if snapshots show it all" (seed: u32) {
  var rng = random.new(seed)
  options = Options {
    needs_warnings: rng.below(4) == 0,
    allows_broad: rng.below(2) == 0,
    counts_before_move: each(false, true),
  }

  for _ in 0..30 {
    before = items(edit rng, 2)
    (stream, after) = half_sense(edit rng, before, options)
    full = report_on(before, stream, after, options).faults
    bare = report_on(before, made_bare(stream, edit rng, 70), after, options).faults
    (was, now) = (verdict_of(full), verdict_of(bare))
    expect now.is_unpaired == was.is_unpaired and now.has_duplicate == was.has_duplicate
    if was.disagrees { continue }

    expect not now.disagrees
    if was.is_mistimed { continue }

    expect bare.size <= full.size and not now.is_mistimed
    if stream.all(sent => sent.seen is not none) { expect bare == full }
  }
}

fn random_rows(edit rng: Rng, count: Int) -> List<Item> {
  List.filled_by(count, _ => Item { id: "{rng.below(20)}", value: "{rng.below(2)}" })
}

fn list_change(edit rng: Rng) -> Change {
  at = [rng.below(3)]
  count = [0, 1, 1, 1, 2, 2][rng.below(6)]
  match rng.below(9) {
    0 | 1 => :insert(at, random_rows(edit rng, count))
    2 | 3 => :remove(at, count)
    4 | 5 => :move(at, count, [rng.below(3)])
    6 | 7 => :update(at, random_rows(edit rng, count).map(item => item.value))
    else => :reset([], random_rows(edit rng, count))
  }
}

// Returns a stream in which some changes aren't those that were made, and some snapshots are late
// or early. It also returns the final snapshot.
fn list_operation(
  edit rng: Rng,
  before: [Item],
  options: Options,
) -> (List<Notification>, List<Item>) {
  var stream = List<Notification>(), states: List<List<Item>> = [before]
  for step in 0..rng.below(5) {
    made = list_change(edit rng)
    states.push(changed(states[step], made, options) else states[step])
    if states[step + 1] == states[step] and rng.below(8) > 0 { continue }
    stream.push(did(if rng.below(8) == 0 { list_change(edit rng) } else { made }))
    if rng.below(2) == 0 { stream[stream.size - 1].seen = states[step + 1] }
  }

  for edit sent in stream {
    if rng.below(5) == 0 { sent.seen = states[rng.below(states.size)] }
  }

  (stream, states[states.size - 1])
}

test "a list gets the same verdict as from trying all contents" {
  options = Options { needs_warnings: false, counts_before_move: each(false, true) }
  var rng = random.new(each(0..4)), verdicts = Set<Verdict>()
  for _ in 0..2000 {
    before = random_rows(edit rng, rng.below(4))
    (full, after) = list_operation(edit rng, before, options)
    stream = made_bare(full, edit rng, 75)
    found = report_on(before, stream, after, options).faults

    // No reset needs more items than the 11 of the longest list, and the 2 that each later change
    // takes.
    (verdict, mistimed) = judge_list(before, stream, after, options, 17)
    expect verdict_of(found) == verdict
    expect found.filter_map(mistimed_number).first() == mistimed
    verdicts.add(verdict)
  }

  // Each combination of faults that's possible came up.
  expect verdicts.size == 8
}

fn mistimed_number(fault: Fault) -> Int? {
  if fault is :early(number) | :late(number) | :out_of_step(number) { number } else { none }
}

test "a bare insertion or removal that's sent before its change is early, and nothing else" {
  is_tree = each(true, false)
  for seed in 0..200 {
    var model = Outline.new(seed, is_tree), rng = random.new(seed)
    operation = model.operate(1 + seed % 5)
    right = made_bare(operation.stream, edit rng, 100)
    for number, sent in right {
      if sent.announcement is not :did_bare(:insert(_, _) | :remove(_, _)) { continue }
      var stream = copy right
      stream[number].seen = right[number - 1].seen
      expect report_on(operation.before, stream, operation.after, Options {}).faults
        == [:early(number)]
    }
  }
}
