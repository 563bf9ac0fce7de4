// Times audits of large models and long operations.

import auditor { Auditor, Change, Item, Notification, Options, did, did_bare }
import random

fn rows(count: Size) -> List<Item> { List.filled_by(count, index => Item { id: "row {index}" }) }

fn time(title: Str, before: [Item], changes: [Change], after: [Item]) {
  time_stream(title, before, changes.map(change => did(change)), after)
}

fn time_stream(
  title: Str,
  before: [Item],
  stream: [Notification],
  after: [Item],
  counts_before_move: Bool = false,
) {
  var watcher = Auditor.new(before, Options { needs_warnings: false, counts_before_move })
  start = Clock.monotonic()
  report = watcher.audit(stream, after)
  cause = report.suggestions.first()?.cause.name else "nothing"
  elapsed = Clock.monotonic() - start
  Console.print("{title}: {elapsed.ms()} ms, {report.faults.size} faults, suggests {cause}")
}

// Removes 1,000 evenly spaced rows.
fn time_removals(spacing: Size) {
  before = rows(1000 * spacing)
  after = before.chunks(spacing).list().flat_map(chunk => copy chunk[1..])
  correct = List.filled_by(1000, step => Change.remove([step * (spacing - 1)], 1))
  stale = List.filled_by(1000, step => Change.remove([step * spacing], 1))
  title = "1000 removals from {before.size}"
  time("{title}, correct", before, correct, after)
  time("{title}, stale indexes", before, stale, after)
  time("{title}, the first missing", before, correct[1..], after)
  time("{title}, all missing", before, [], after)
}

// Nearly any of the removals could be the one that's too small.
fn time_clearing(size: Size) {
  time("{size} removals, one missing", rows(size), List.filled(size - 1, Change.remove([0], 1)), [])
}

fn time_shuffle(size: Size) {
  var rng = random.new(1), shuffled = rows(size)
  rng.shuffle(edit shuffled)
  time("reset for a shuffle of {size}", rows(size), [:reset([], shuffled)], shuffled)
}

fn time_chain(depth: Size) {
  var before: List<Item> = [Item { id: "leaf" }], after = List<Item>()
  for level in 0..depth {
    before = [Item { id: "{level}", children: before }]
    after = [Item { id: "{level}", children: after }]
  }

  time("{depth} levels deep", before, [:remove(List.filled(depth, 0) + [1], 1)], after)
  time("{depth} levels deep, reset", before, [:reset([], after)], after)
}

// Inserts 1,000 evenly spaced rows into 10,000.
fn time_bare_insertions() {
  before = rows(10_000)
  var after = copy before, with_snapshots = List<Notification>()
  for step in 0..1000 {
    after.insert(step * 11, Item { id: "new {step}" })
    with_snapshots.push(did_bare(:insert([step * 11], 1), after))
  }

  correct = List.filled_by(1000, step => did_bare(:insert([step * 11], 1)))
  stale = List.filled_by(1000, step => did_bare(:insert([step * 10], 1)))
  title = "1000 bare insertions into 10000"
  time_stream("{title}, correct", before, correct, after)
  time_stream("{title}, each with a snapshot", before, with_snapshots, after)
  time_stream("{title}, stale indexes", before, stale, after)
  time_stream("{title}, the first missing", before, correct[1..], after)
}

// Moves each of 1,000 evenly spaced rows of 10,000 past the next five.
fn time_moves(counts_before_move: Bool) {
  before = rows(10_000)
  distance = if counts_before_move { 6 } else { 5 }
  var after = copy before, stream = List<Notification>()
  for step in 0..1000 {
    moved = after.remove(step * 10)
    after.insert(step * 10 + 5, moved)
    stream.push(did_bare(:move([step * 10], 1, [step * 10 + distance]), after))
  }

  title = "1000 bare moves in 10000, counted {if counts_before_move { "before" } else { "after" }}"
  time_stream("{title}, each with a snapshot", before, stream, after, counts_before_move)
  for edit sent in stream { sent.seen = none }

  time_stream("{title}, correct", before, stream, after, counts_before_move)
  time_stream("{title}, the first missing", before, stream[1..], after, counts_before_move)
}

fn time_unseen(count: Size) {
  insertion = did_bare(:insert([0], count))
  time_stream("{count} unseen items", [], [insertion, did_bare(:remove([0], count))], [])
  time_stream(
    "{count} unseen items, one left",
    [],
    [insertion, did_bare(:remove([1], count - 1))],
    [],
  )
}

fn main() {
  time_removals(10)
  time_removals(100)
  time_clearing(10_000)
  time_shuffle(10_000)
  time_chain(10_000)
  time_bare_insertions()
  time_moves(counts_before_move: false)
  time_moves(counts_before_move: true)
  time_unseen(1_000_000)
}
