// Audits streams that have nothing to do with their snapshots. Their numbers are mostly small
// enough to be in range, and their ids often collide.

import auditor { Auditor, Change, Fault, Item, Notification, Options, Position, Report, did, will }
import random { Rng }
import ./plain_audit { Verdict, changed, judge, warning_for }

pub fn number(edit rng: Rng) -> Int {
  wild = [-1, Int.min_value(), Int.max_value(), Int.max_value() - 1]
  if rng.below(12) == 0 { wild[rng.below(4)] } else { rng.below(3) }
}

pub fn position(edit rng: Rng) -> Position {
  depths = [0, 1, 1, 1, 1, 2, 2, 3]
  List.filled_by(depths[rng.below(8)], _ => number(edit rng))
}

pub fn items(edit rng: Rng, depth: Int) -> List<Item> {
  if depth <= 0 { return [] }
  List.filled_by(rng.below(2 * depth + 1), _ => {
    Item { id: "{rng.below(12)}", value: "{rng.below(2)}", children: items(edit rng, depth - 1) }
  })
}

pub fn change(edit rng: Rng) -> Change {
  at = position(edit rng)
  match rng.below(5) {
    0 => :insert(at, items(edit rng, 1))
    1 => :remove(at, number(edit rng))
    2 => :move(at, number(edit rng), position(edit rng))
    3 => :update(at, items(edit rng, 1).map(item => item.value))
    else => :reset(at, items(edit rng, 1))
  }
}

test "nonsense never crashes the auditor, or spoils its mirror" {
  options = Options { counts_before_move: each(false, true) }
  var rng = random.new(each(0..10)), watcher = Auditor.new([], options)
  for _ in 0..2000 {
    stream = List.filled_by(rng.below(5), _ => did(change(edit rng)))
    snapshot = items(edit rng, 2)
    report = watcher.audit(stream, snapshot)
    expect "{report}".starts_with("fault: ") != report.is_clean()
    expect watcher.mirror == snapshot
  }
}

// Returns a real change, whose ids and values are new, unless its random numbers rule that out.
fn honest_change(edit rng: Rng) -> Change? {
  at = position(edit rng)
  to = position(edit rng)
  match rng.below(5) {
    0 => :insert(at, [Item { id: "new" }])
    1 => :remove(at, 1 + rng.below(2))
    2 => if at == to { none } else { :move(at, 1 + rng.below(2), to) }
    3 => :update(at, ["new"])
    else => :reset(at, [Item { id: "new" }])
  }
}

test "any honest change passes after nonsense, whatever state that left the model in" {
  var rng = random.new(each(0..3)), watcher = Auditor.new([])
  for _ in 0..2000 {
    before = items(edit rng, 2)
    _ = watcher.audit(half_sense(edit rng, watcher.mirror).0, before)
    made = honest_change(edit rng) else continue
    after = changed(before, made) else continue
    stream = [will(warning_for(made), before), did(made, after)]
    expect watcher.check(stream, after) succeeds
  }
}

// Returns a stream and a snapshot that are right often enough to reach every check.
pub fn half_sense(
  edit rng: Rng,
  before: [Item],
  options: Options = Options {},
) -> (List<Notification>, List<Item>) {
  var stream = List<Notification>(), states: List<List<Item>> = [before]
  for _ in 0..rng.below(5) {
    state = states[states.size - 1]
    var made = change(edit rng)
    while changed(state, made, options) is none and rng.below(20) > 0 { made = change(edit rng) }

    for _ in 0..[0, 1, 1, 1, 1, 1, 1, 2][rng.below(8)] {
      warned = if rng.below(10) == 0 { change(edit rng) } else { made }
      stream.push(will(warning_for(warned), glimpse(edit rng, states)))
    }

    states.push(changed(state, made, options) else state)
    stream.push(did(made, glimpse(edit rng, states)))
  }

  if not stream.is_empty() and rng.below(4) == 0 {
    stream.swap(rng.below(stream.size), rng.below(stream.size))
  }

  (stream, glimpse(edit rng, states) else states[states.size - 1])
}

// Usually returns the latest state, and otherwise an earlier one, a random one or none.
fn glimpse(edit rng: Rng, states: [List<Item>]) -> List<Item>? {
  match rng.below(12) {
    0 => items(edit rng, 2)
    1 => states[rng.below(states.size)]
    2..=5 => none
    else => states[states.size - 1]
  }
}

pub fn verdict_of(faults: [Fault]) -> Verdict {
  var verdict = Verdict {}
  for fault in faults {
    match fault {
      :out_of_range(_) | :mismatch(_, _) => verdict.disagrees = true
      :duplicate_id(_) => verdict.has_duplicate = true
      :never_completed(_) | :unwarned(_) | :wrong_warning(_, _) | :interrupted(_, _) =>
        verdict.is_unpaired = true
      :early(_) | :late(_) | :out_of_step(_) => verdict.is_mistimed = true
      :too_broad(_, _) | :no_effect(_) => verdict.is_broad = true
    }
  }

  verdict
}

test "nonsense with warnings and snapshots gets the same verdict as from a plain audit" {
  options = Options {
    needs_warnings: each(true, false),
    allows_broad: each(true, false),
    counts_before_move: each(false, true),
  }

  var rng = random.new(each(0..3)), verdicts = Set<Verdict>()
  for _ in 0..2000 {
    before = items(edit rng, 2)
    (stream, snapshot) = half_sense(edit rng, before, options)
    var watcher = Auditor.new(before, options), checker = Auditor.new(before, options)
    report = watcher.audit(stream, snapshot)
    verdict = judge(before, stream, snapshot, options)
    verdicts.add(verdict)
    expect verdict_of(report.faults) == verdict
    expect "{report}".starts_with("fault: ") == (verdict != Verdict {})
    if report.is_clean() {
      checker.check(stream, snapshot)
    } else {
      expect checker.check(stream, snapshot) fails report
    }

    expect watcher.mirror == snapshot and checker.mirror == snapshot
    for suggestion in report.suggestions {
      expect not judge(
        before,
        suggestion.corrected.map(made => did(made)),
        snapshot,
        options,
      ).disagrees
    }
  }

  // Each combination of faults that's possible came up.
  expect verdicts.size == if options.allows_broad { 12 } else { 16 }
}

// The proof that no audit panics doesn't cover memory, and the search makes a blank for each item
// that a change says it removed or moved.
test "a count that's far too large takes no memory" {
  count = each(1 << 32, 1 << 40, 1 << 48)
  var watcher = Auditor.new([Item { id: "a" }], Options { needs_warnings: false })
  stream = [did(:remove([0], 1)), did(each(Change.remove([0], count), :move([0], count, [0])))]
  expect watcher.audit(stream, []).faults == [:out_of_range(1)]
}

test "nor does an index that's far too large, below an item that's then removed" {
  at: Position = [0, each(1 << 32, 1 << 48, Int.max_value())]
  wild = each(Change.remove(at, 1), :move([0, 0], 1, at), :update(at, ["1"]), :reset(at, []))
  var watcher = Auditor.new([Item { id: "a" }], Options { needs_warnings: false })
  expect watcher.audit([did(wild), did(:remove([0], 1))], []).faults == [:out_of_range(0)]
}

test "many large counts take no more memory or time than one" {
  rows = List.filled_by(20_002, index => Item { id: "{index}" })
  var watcher = Auditor.new(rows, Options { needs_warnings: false })
  stream = List.filled(1000, did(:move([0], 20_000, [0, 0]))) + [did(:remove([0], 1))]
  expect watcher.audit(stream, []).faults == [:out_of_range(1)]
}
