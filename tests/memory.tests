// Audits operations that pass many items through many lists, in a limited amount of memory.

import auditor { Auditor, Extent, Item, Notification, Options }
import tasks
import ./bare { bare }

const unseen = 20_000

// This is the 400 MB that README.md gives for a million unseen items, twice over, since the limit
// also counts room that's never touched.
const most_bytes = 800 * unseen

fn rows(count: Size) -> List<Item> { List.filled_by(count, index => Item { id: "{index}" }) }

// Going over the limit fails the test.
fn passes(before: [Item], stream: [Notification]) -> Bool {
  tasks.isolated(limits: tasks.Limits { memory: most_bytes }, () => {
    var watcher = Auditor.new(before, Options { needs_warnings: false })
    watcher.audit(stream, []).is_clean()
  })
}

test "unseen items that move from row to row in halves take no more memory for each row" {
  count = each(2, 6, 21)
  var extents: List<Extent> = [:insert([0, 0], unseen)]
  for row in 0..count - 1 {
    var left = unseen - row
    while left > 1 {
      extents.push(:move([row, left - left / 2], left / 2, [row + 1, 0]))
      left -= left / 2
    }
  }

  expect passes(rows(count), bare(extents + [:remove([0], count)]))
}
