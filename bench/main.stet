// Times audits of large models and long operations.

import auditor { Auditor, Change, Item, Options, did }
import random

fn rows(count: Size) -> List<Item> { List.filled_by(count, index => Item { id: "row {index}" }) }

fn time(title: Str, before: [Item], changes: [Change], after: [Item]) {
  var watcher = Auditor.new(before, Options { needs_warnings: false })
  stream = changes.map(change => did(change))
  start = Clock.monotonic()
  report = watcher.audit(stream, after)
  cause = report.suggestions.first()?.cause.name else "nothing"
  elapsed = Clock.monotonic() - start
  Console.print("{title}: {elapsed.ms()} ms, {report.faults.size} faults, suggests {cause}")
}

// Removes 1,000 evenly spaced rows.
fn time_removals(spacing: Size) {
  before = rows(1000 * spacing)
  after = before.chunks(spacing).list().flat_map(chunk => copy chunk[1..])
  correct = List.filled_by(1000, step => Change.remove([step * (spacing - 1)], 1))
  stale = List.filled_by(1000, step => Change.remove([step * spacing], 1))
  title = "1000 removals from {before.size}"
  time("{title}, correct", before, correct, after)
  time("{title}, stale indexes", before, stale, after)
  time("{title}, the first missing", before, correct[1..], after)
  time("{title}, all missing", before, [], after)
}

// Nearly any of the removals could be the one that's too small.
fn time_clearing(size: Size) {
  time("{size} removals, one missing", rows(size), List.filled(size - 1, Change.remove([0], 1)), [])
}

fn time_shuffle(size: Size) {
  var rng = random.new(1), shuffled = rows(size)
  rng.shuffle(edit shuffled)
  time("reset for a shuffle of {size}", rows(size), [:reset([], shuffled)], shuffled)
}

fn time_chain(depth: Size) {
  var before: List<Item> = [Item { id: "leaf" }], after = List<Item>()
  for level in 0..depth {
    before = [Item { id: "{level}", children: before }]
    after = [Item { id: "{level}", children: after }]
  }

  time("{depth} levels deep", before, [:remove(List.filled(depth, 0) + [1], 1)], after)
  time("{depth} levels deep, reset", before, [:reset([], after)], after)
}

fn main() {
  time_removals(10)
  time_removals(100)
  time_clearing(10_000)
  time_shuffle(10_000)
  time_chain(10_000)
}
