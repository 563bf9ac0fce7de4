// Audits bare streams at the limits that README.md gives. test/sizes.sh runs this.

import auditor { Auditor, Extent, Fault, Item, Notification, Options, did_bare }

data Wrong { title: Text, faults: Text, took_ms: Int }

fn rows(count: Size) -> List<Item> { List.filled_by(count, index => Item { id: "row {index}" }) }

fn bare(extents: [Extent]) -> List<Notification> { extents.map(extent => did_bare(extent)) }

fn audit(
  title: Str,
  before: [Item],
  stream: [Notification],
  after: [Item],
  expected: [Fault],
  limit: Duration = 30s,
  counts_before_move: Bool = false,
) {
  var watcher = Auditor.new(before, Options { needs_warnings: false, counts_before_move })
  start = Clock.monotonic()
  faults = watcher.audit(stream, after).faults
  took = Clock.monotonic() - start
  if faults != expected or took > limit {
    fail Wrong { title, faults: "{faults}", took_ms: took.ms() }
  }
}

// Passes unseen items from each row to the next in halves, until it has one left.
fn passing_on(count: Size, row_count: Size) -> List<Extent> {
  var extents: List<Extent> = [:insert([0, 0], count)]
  for row in 0..row_count - 1 {
    var left = count - row
    while left > 1 {
      extents.push(:move([row, left - left / 2], left / 2, [row + 1, 0]))
      left -= left / 2
    }
  }

  extents + [:remove([0], row_count)]
}

fn main() {
  var after = rows(10_000)
  for step in 0..1000 { after.insert(step * 11, Item { id: "new {step}" }) }

  insertions = List.filled_by(1000, step => Extent.insert([step * 11], 1))
  audit("1,000 insertions into 10,000 rows", rows(10_000), bare(insertions), after, [], 1s)

  million = 1_000_000
  audit("a million unseen", [], bare([:insert([0], million), :remove([0], million)]), [], [])

  moved = bare([:insert([0], million), :move([0], million - 1, [million]), :remove([0], million)])
  audit("a million unseen, moved to the end", [], moved, [], [], counts_before_move: true)

  audit("a million unseen, passed down 6 rows", rows(6), bare(passing_on(million, 6)), [], [], 2m)

  too_many = bare([:insert([0], million + 1), :remove([0], million + 1)])
  audit("one more", [], too_many, [], [:out_of_range(0)])

  // Items that a snapshot shows don't count toward the limit, and nor do unknown values.
  seen = rows(million + 1)
  shown = [did_bare(:insert([0], seen.size), seen), did_bare(:remove([0], seen.size))]
  audit("over a million that a notification shows", [], shown, [], [])
  audit("over a million that stay", [], shown[..1], seen, [])

  updates = bare(List.filled(300, Extent.update([0], 10_000)))
  audit("three million unknown values", rows(10_000), updates, rows(10_000), [])
}
