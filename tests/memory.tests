// Audits operations that pass many items through many lists, in a limited amount of memory.

import auditor { Auditor, Change, Item, Notification, Options, did }
import tasks
import ./helpers/audits { bare }
import ./helpers/plain_audit { warning_for }

const unseen = 20_000

// This is the 400 MB that README.md gives for a million unseen items, twice over, since the limit
// also counts room that's never touched.
const most_bytes = 800 * unseen

fn rows(count: Size) -> List<Item> { List.filled_by(count, index => Item { id: "{index}" }) }

// Going over the limit fails the test.
fn passes(before: [Item], stream: [Notification]) -> Bool {
  tasks.isolated(limits: tasks.Limits { memory: most_bytes }, () => {
    var watcher = Auditor.new(before, Options { needs_warnings: false })
    watcher.audit(stream, []).is_clean()
  })
}

// Passes the first row's children down the rows, and then removes those. Each move takes one of
// `parts` of what a row has left, until it has only `kept`.
fn passing_on(row_count: Int, parts: Int, kept: Int, is_from_end: Bool) -> List<Change> {
  var changes = List<Change>()
  for row in 0..row_count - 1 {
    var left = unseen - row * kept
    while left > kept {
      count = (left / parts).clamp(1, left - kept)
      left -= count
      changes.push(:move([row, if is_from_end { left } else { 0 }], count, [row + 1, 0]))
    }
  }

  changes + [:remove([0], row_count)]
}

fn with_unseen_items(changes: [Change]) -> List<Notification> {
  bare([:insert([0, 0], unseen)]) + bare(changes.map(warning_for))
}

test "unseen items that move from row to row in halves take no more memory for each row" {
  row_count = each(2, 6, 21)
  expect passes(rows(row_count), with_unseen_items(passing_on(row_count, 2, 1, true)))
}

test "nor do any items, whatever parts they move in, and however many stay behind" {
  changes = passing_on(21, each(1, 2, 3, 16), each(1, 300), each(true, false))
  var before = rows(21)
  if each(true, false) {
    expect passes(before, with_unseen_items(changes))
  } else {
    before[0].children = List.filled_by(unseen, index => Item { id: "child {index}" })
    expect passes(before, changes.map(change => did(change)))
  }
}
