// Audits streams that have nothing to do with their snapshots.

import auditor { Auditor, Change, Item, Options, Position, did, will }
import random { Rng }
import ./helpers/audits { verdict_of }
import ./helpers/plain_audit { Verdict, changed, judge, warning_for }
import ./helpers/wild_streams { change, half_sense, items, position }

test "nonsense never crashes the auditor, or spoils its mirror" {
  options = Options { counts_before_move: each(false, true) }
  var rng = random.new(each(0..10)), watcher = Auditor.new([], options)
  for _ in 0..2000 {
    stream = List.filled_by(rng.below(5), _ => did(change(edit rng)))
    snapshot = items(edit rng, 2)
    report = watcher.audit(stream, snapshot)
    expect "{report}".starts_with("fault: ") != report.is_clean()
    expect watcher.mirror == snapshot
  }
}

// Returns a real change, whose ids and values are new, unless its random numbers rule that out.
fn honest_change(edit rng: Rng) -> Change? {
  at = position(edit rng)
  to = position(edit rng)
  match rng.below(5) {
    0 => :insert(at, [Item { id: "new" }])
    1 => :remove(at, 1 + rng.below(2))
    2 => if at == to { none } else { :move(at, 1 + rng.below(2), to) }
    3 => :update(at, ["new"])
    else => :reset(at, [Item { id: "new" }])
  }
}

test "any honest change passes after nonsense, whatever state that left the model in" {
  var rng = random.new(each(0..3)), watcher = Auditor.new([])
  for _ in 0..2000 {
    before = items(edit rng, 2)
    _ = watcher.audit(half_sense(edit rng, watcher.mirror).0, before)
    made = honest_change(edit rng) else continue
    after = changed(before, made) else continue
    stream = [will(warning_for(made), before), did(made, after)]
    expect watcher.check(stream, after) succeeds
  }
}

test "nonsense with warnings and snapshots gets the same verdict as from a plain audit" {
  options = Options {
    needs_warnings: each(true, false),
    allows_broad: each(true, false),
    counts_before_move: each(false, true),
  }

  var rng = random.new(each(0..3)), verdicts = Set<Verdict>()
  for _ in 0..2000 {
    before = items(edit rng, 2)
    (stream, snapshot) = half_sense(edit rng, before, options)
    var watcher = Auditor.new(before, options), checker = Auditor.new(before, options)
    report = watcher.audit(stream, snapshot)
    verdict = judge(before, stream, snapshot, options)
    verdicts.add(verdict)
    expect verdict_of(report.faults) == verdict
    expect "{report}".starts_with("fault: ") == (verdict != Verdict {})
    if report.is_clean() {
      checker.check(stream, snapshot)
    } else {
      expect checker.check(stream, snapshot) fails report
    }

    expect watcher.mirror == snapshot and checker.mirror == snapshot
    for suggestion in report.suggestions {
      expect not judge(
        before,
        suggestion.corrected.map(made => did(made)),
        snapshot,
        options,
      ).disagrees
    }
  }

  // Each combination of faults that's possible came up.
  expect verdicts.size == if options.allows_broad { 12 } else { 16 }
}

// The proof that no audit panics doesn't cover memory, and the search makes a blank for each item
// that a change says it removed or moved.
test "a count that's far too large takes no memory" {
  count = each(1 << 32, 1 << 40, 1 << 48)
  var watcher = Auditor.new([Item { id: "a" }], Options { needs_warnings: false })
  stream = [did(:remove([0], 1)), did(each(Change.remove([0], count), :move([0], count, [0])))]
  expect watcher.audit(stream, []).faults == [:out_of_range(1)]
}

test "nor does an index that's far too large, below an item that's then removed" {
  at: Position = [0, each(1 << 32, 1 << 48, Int.max_value())]
  wild = each(Change.remove(at, 1), :move([0, 0], 1, at), :update(at, ["1"]), :reset(at, []))
  var watcher = Auditor.new([Item { id: "a" }], Options { needs_warnings: false })
  expect watcher.audit([did(wild), did(:remove([0], 1))], []).faults == [:out_of_range(0)]
}

test "many large counts take no more memory or time than one" {
  rows = List.filled_by(20_002, index => Item { id: "{index}" })
  var watcher = Auditor.new(rows, Options { needs_warnings: false })
  stream = List.filled(1000, did(:move([0], 20_000, [0, 0]))) + [did(:remove([0], 1))]
  expect watcher.audit(stream, []).faults == [:out_of_range(1)]
}
