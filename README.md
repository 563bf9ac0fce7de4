# auditor
This package tests whether a list or tree model announces its changes correctly. A view redraws only
what the model says it inserted, removed, moved or updated, so one wrong notification leaves the
wrong rows on screen.

You give the auditor the notifications that one operation sent, and a *snapshot* of the model's
items from after it. The auditor applies the notifications to its own copy of the items, the
*mirror*, and compares that with the snapshot. It reports notifications that are missing,
misindexed, mistimed or needlessly broad. When the mirror disagrees, it tries common explanations
and suggests those that fit.

## Audit an operation
Add the package to your project with `stet add PATH/TO/THIS/FOLDER local/auditor`. Then save this
program as src/main.stet, and `stet run src/main.stet` prints the report that follows it.

```stet
import local/auditor { Auditor, Item, did, will }

fn rows(ids: [Str]) -> List<Item> { ids.map(id => Item { id }) }

fn main() {
  var watcher = Auditor.new(rows(["a", "b", "c", "d", "e"]))

  // The model removed a and b, and then d, which by then was at index 1.
  stream = [
    will(:remove([0], 2)),
    did(:remove([0], 2)),
    will(:remove([3], 1)),
    did(:remove([3], 1)),
  ]

  Console.print("{watcher.audit(stream, rows(["c", "e"]))}")
}
```
```
fault: #3 (did remove 1 at [3]) is out of range
suggestion: an index was taken before an earlier removal, insertion or move
  in place of #3 (did remove 1 at [3]), announce:
    remove 1 at [1]
suggestion: changes were announced in the wrong order
  in place of #1 (did remove 2 at [0]), announce:
    remove 1 at [3]
  in place of #3 (did remove 1 at [3]), announce:
    remove 2 at [0]
```

Keep one `Auditor` for a model, and give it each operation's notifications with a snapshot from
after that operation. `audit` returns a `Report`, which prints as above and has `faults`,
`suggestions` and `is_clean()`. Whatever it finds, the next operation starts from your snapshot.
[demo/main.stet](demo/main.stet) audits a whole model that has three typical bugs.

## Audit in a test
Pass the report to `expect_clean`, which only a `.tests` file can import. Save this as
src/main.tests, and `stet test` passes.

```stet
import local/auditor { Auditor, Item, Notification, did, expect_clean, will }

// This stands for your model, with a listener that records each notification and a snapshot.
type Shelf { titles: List<Text>, sent: List<Notification> = [] }

fn Shelf.snapshot(self) -> List<Item> { @titles.map(id => Item { id }) }

fn Shelf.remove(edit self, index: Size) {
  @sent.push(will(:remove([index], 1), @snapshot()))
  @titles.remove(index)
  @sent.push(did(:remove([index], 1), @snapshot()))
}

test "a removal is announced correctly" {
  var shelf = Shelf { titles: ["a", "b", "c"] }
  var watcher = Auditor.new(shelf.snapshot())
  shelf.remove(1)
  expect_clean(watcher.audit(shelf.sent.take(), shelf.snapshot()))
}
```

Unless the report is clean, `expect_clean` fails the test and shows the whole report, line by line.
A plain `stet test` stops its own output at about 30 lines, and then `stet test src` prints the
rest.

`watcher.check(stream, snapshot)` audits too, and fails with the `Report` unless it's clean. Use it
where you catch the failure, since `stet test` shows an uncaught one only as a value that's cut
short.

## Describing your model
A snapshot is a list of `Item { id, value, children }`. An id is stable, and unique in the whole
tree. The value is any text that changes when what a view shows of the item does.

A position is a path of indexes: `[2]` is the third item, and `[2, 0]` is its first child. Each
change's positions take all earlier changes into account, even within one operation.

| Warning: `will(…)` | Completion: `did(…)` | |
|-|-|-|
| `:insert(at, count)` | `:insert(at, items)` | |
| `:remove(at, count)` | `:remove(at, count)` | |
| `:move(from, count, to)` | `:move(from, count, to)` | `to` is where the first item ends up. If your framework counts it before the items are taken out, as Qt does, set [`counts_before_move`](#a-model-that-counts-a-destination-before-the-move). |
| `:update(at, count)` | `:update(at, values)` | The warning is optional. |
| `:reset(parent)` | `:reset(parent, items)` | It replaces the parent's children, or everything for `[]`. |

A *warning* comes just before a change, and a *completion* just after it. The completions above are
*full*, since they give the new items or values. If your model's notifications carry only positions
and counts, record them as [bare ones](#a-model-that-gives-only-positions-and-counts).

**Timing is checked only where you pass a snapshot from the moment of the notification,** as in
`did(change, model.snapshot())`.

`Auditor.new(snapshot, Options { … })` takes these options:

| Option | Default | |
|-|-|-|
| `needs_warnings` | true | Set it to false if your model has no advance warnings. One that's sent still has to be completed. |
| `allows_broad` | false | Set it to true to accept notifications that cover unchanged items. |
| `suggestions_per_cause` | 3 | This many corrections are offered for each cause, and 0 skips the search. |
| `counts_before_move` | false | Set it to true if your model counts a move's destination with the items still in place. |

## A model that gives only positions and counts
Most models say "2 inserted at row 3", and no more. Don't have your listener read the items there,
since it gets the wrong ones just when the model is at fault. Record a *bare* completion with
`did_bare`, which takes the same arguments as `will`.

```stet
import local/auditor { Auditor, Item, Options, did_bare }

fn rows(ids: [Str]) -> List<Item> { ids.map(id => Item { id }) }

fn main() {
  var watcher = Auditor.new(rows(["a", "b", "c"]), Options { needs_warnings: false })

  // The model replaced its whole list, and then sent a correct diff.
  diff = [did_bare(:insert([2], 1)), did_bare(:insert([0], 1))]
  Console.print("{watcher.audit(diff, rows(["x", "a", "b", "y", "c"]))}")

  // It added one row, but announced two.
  too_many = [did_bare(:insert([5], 2))]
  Console.print("{watcher.audit(too_many, rows(["x", "a", "b", "y", "c", "z"]))}")
}
```
```
no faults
fault: at [6], the mirror has an item that #0 (did insert 2 at [5]) announced, but the model has nothing
suggestion: a count is off by one
  in place of #0 (did insert 2 at [5]), announce:
    insert 1 at [5]: "z"
suggestion: a change wasn't announced
  after #0 (did insert 2 at [5]), announce:
    remove 1 at [6]
```

Bare and full completions mix freely. An operation passes just when some contents for its bare ones
would make it pass: any ids, values and children, and for a reset any number of items. The final
snapshot settles those contents first, and then the notifications' snapshots settle what's left, in
order. The first that can't fit is mistimed. Breadth is judged on what's settled.

A suggestion's `edits` and `corrected` changes are full, and hold the settled contents. An id or a
value that nothing settles has a stand-in there, for which `suggestion.is_unknown(text)` is true. It
prints as "an unknown item" or "an unknown value".

## A model that counts a destination before the move
Set `counts_before_move`, and have your listener pass on the numbers that it gets.

```stet
import local/auditor { Auditor, Item, Options, did }

fn rows(ids: [Str]) -> List<Item> { ids.map(id => Item { id }) }

fn main() {
  options = Options { needs_warnings: false, counts_before_move: true }
  var watcher = Auditor.new(rows(["a", "b", "c", "d"]), options)

  // The model moved a to in front of d, which was at index 3.
  Console.print("{watcher.audit([did(:move([0], 1, [3]))], rows(["b", "c", "a", "d"]))}")

  // It moved b to the end, but announced the index that b has now.
  Console.print("{watcher.audit([did(:move([0], 1, [3]))], rows(["c", "a", "d", "b"]))}")
}
```
```
no faults
fault: at [2], the mirror has "b", but the model has "d"
suggestion: a move's destination was counted after its items were taken out
  in place of #0 (did move 1 from [0] to [3]), announce:
    move 1 from [0] to [4]
suggestion: an index is off by one
  in place of #0 (did move 1 from [0] to [3]), announce:
    move 1 from [0] to [4]
suggestion: an index is wrong
  in place of #0 (did move 1 from [0] to [3]), announce:
    move 3 from [1] to [0]
suggestion: a change wasn't announced
  after #0 (did move 1 from [0] to [3]), announce:
    move 1 from [3] to [2]
```

Every index of `to` is then counted in the model as it is just before that move, in warnings and in
full and bare completions. The items go in front of the item that's there, or last if the index is
the list's length. A destination at the first moved item, or just past the last, changes nothing.
One that's between two of them, or beneath one, is out of range.

A warning has to give the same numbers as its completion, even if neither goes anywhere. Faults
quote the numbers that you sent, and a suggestion's `edits` and `corrected` changes count their
destinations your way.

## What it reports
Notifications are numbered from 0 in each operation.

| About | Faults |
|-|-|
| The mirror | `mismatch`, `out_of_range` |
| Warnings | `never_completed`, `unwarned`, `wrong_warning`, `interrupted` |
| Timing | `early`, `late`, `out_of_step` |
| Breadth | `too_broad`, `no_effect` |
| Your snapshot | `duplicate_id` |

Timing and breadth are judged only if the mirror comes out right, since a wrong index would look
like both. [checks/faults.stet](checks/faults.stet) describes each fault.

Removing an item and inserting it again in one operation is too broad, and so is a reset in which
some items survive, even if your model really works that way. `allows_broad` accepts those.

Suggestions are alternatives, with the most specific first. Each has a `cause`, the `edits` to make
to the completions, and the `corrected` list of changes. The causes include an index taken before an
earlier change, an index or count that's off by one, swapped ends of a move, a wrong order, and a
change that's missing, repeated or never made ([all of them](explain/suggestions.stet)). A printed
suggestion shows the first five items of each change, and only counts their children, but `edits`
has them all.

The search looks for one mistake, or one habit that runs through the operation. A habit may be in
just one end of every move. The sources may all have been taken before the operation, as in a sort
that announces each row's old index and its new one. Or the last index of every source, or of every
destination, may be one too high, or one too low.

## Limits

### Mistakes that pass
- Moves that undo each other pass. So does a move of more items than were needed, or any change that
  a later one undoes without bringing an id back, since snapshots can't show what the model really
  did.
- An id that's duplicated only during an operation can pass, even if a notification's snapshot shows
  both copies.
- **With bare completions and no snapshots on the notifications, a wrong index among items that the
  same operation inserted can't be seen.** Nor can a missing or surplus update of such an item, or
  most mistakes beneath it or after a bare reset.
- Without snapshots on the notifications, a broad bare update passes if it's sent twice, since the
  values might have changed and changed back.

### Reports that can mislead
- A bare update or reset that's sent early may still fit, if a later one overwrites it. It then
  looks too broad, and not early.
- An early bare update of an item that's then removed can get the next notification blamed for its
  timing.
- If there are several mistakes, or a later change removed the evidence, the cause may be
  `unexplained`, with a fresh stream that works. So may a habit of wrong indexes, if your listener
  read the wrong items there, which bare completions avoid.
- A listener that's connected twice often isn't recognized, and a lost bare removal may be answered
  with a reset.
- More suggestions fit bare completions than full ones, and one may be a guess among several that
  unknown items make look alike.
- A suggestion doesn't mend warnings or timing.

### Size
- An operation with bare completions that needs over a million items that no snapshot shows may be
  `out_of_range`. A million of those take about 400 MB. Moving them takes little more memory,
  however many lists they pass through.
- A report's suggestions hold at most four million stand-ins between them. One that would pass that
  is left out, so a faulty stream with hundreds of bare updates of a whole long list may be
  `unexplained`.
- Trees are walked by recursion, and a very deep one isn't refused. One of 100,000 levels can be
  checked, but one of a million runs out of stack. Notifications can build such a tree even if your
  snapshots are shallow, as a long path beneath an unknown item does.

### Speed
A long search isn't cut short, but you can set `suggestions_per_cause` to 0 to skip it.
[bench/main.stet](bench/main.stet) times some of these cases.

- Finding the faults takes time that grows with the number of items times the number of changes. A
  thousand removals from 10,000 items take about 50 ms if they're correct, and 0.7 s to explain if
  one is missing. From 100,000 items, they take 0.7 s and 13 s.
- A thousand correct bare insertions into 10,000 items take about 50 ms, or 0.4 s if each has a
  snapshot, and 3 s to explain if they're faulty. Bare moves and updates can be slower to explain
  than insertions.
- The items that bare completions announce count as items here, even if no snapshot shows them. A
  million of those take about 1 s, and up to a second more for each change that covers them all.
- The time for suggestions can grow with the square of the changes, of the items that were
  reordered, or of a tree's depth. They take 6 s for a faulty stream of 40,000 changes, 15 s for a
  reset that shuffles 40,000 items, and 20 s for a tree of 30,000 levels.
- It grows with the square of the unannounced changes too. Merging 40,000 new rows alternately into
  40,000, announced as one bare insertion, took 44 s and printed 40,000 lines.
- With `counts_before_move`, an audit makes one copy of the stream, snapshots included. So 1,000
  moves in 10,000 items that each have a snapshot take 0.7 s and not 0.3 s, and twice the memory.
- Moves in a list of exactly 11, 22, 44 and so on items take three or four times as long, since each
  one reallocates the list.

## What's proved
The claims rest on definitions that never run, starting from `is_correct` in
[auditor.stet](auditor.stet), and on the code that converts a destination, which has claims of its
own in [proved.stet](proved.stet). They hold for lists and for trees, with any options.

- **An operation of full completions passes just when it's correct.** `audit` gives a clean report,
  and `check` succeeds, if all of these hold, and not otherwise:
  - The completions, applied in turn, are in range and give the snapshot.
  - The final snapshot has no id twice, apart from the copies that the last audited snapshot had.
    The snapshots on notifications aren't checked for this.
  - Each warning has a later completion of its own that matches it, and each completion that needs a
    warning has one of its own. Only updates complete between the two.
  - Each snapshot on a notification shows just what had been completed by then.
  - No change is too broad, unless `allows_broad` is set. A change is too broad if it's empty, moves
    items to where they are, or gives an item the value that it has. So is an insertion or reset
    with an id that was there before the operation, or that an earlier change in it announced.
- With full completions, the mirror is reported to disagree just when they're out of range or don't
  give the snapshot.
- **An operation with bare completions passes only if some contents for them make it correct,** and
  it's reported to disagree if none rebuild the snapshot. The auditor looks for such contents, and
  checks them by the rules above on every call. They needn't be what your model really had. Finding
  them is only tested, so it isn't proved that a correct operation with bare completions passes.
- Each change does what it says at any depth, and can be undone. It's refused just when it's out of
  range, and then it leaves the mirror as it was.
- With `counts_before_move`, a move is in range just when its source and its destination exist, and
  the destination isn't between the moved items or beneath one. Unless it goes nowhere, the items go
  to a place with the same next item and the same parent as the destination had.
- A correct operation of full completions is still correct with `counts_before_move` on, once its
  destinations are counted that way.
- A suggestion's corrected changes replay to the snapshot. They're what its edits make of the
  stream, with some contents for the bare completions that are left. This is checked on every call,
  and the proof is that no suggestion skips the check.
- Afterward the auditor keeps nothing of the operation but its snapshot, so a correct operation of
  full completions passes whatever came before it.
- No input makes `audit`, `check` or printing a report panic, unless it runs out of memory or a tree
  is too deep for the stack.

## What's only tested
- An operation with bare completions passes if some contents would make it pass. So one that passes
  still does when it's made bare, with destinations counted either way.
- An operation with bare completions isn't reported to disagree if some contents rebuild the
  snapshot. So a suggestion's edits end the disagreement with the rest left bare.
- No stand-in is printed, or is the same as one of your ids or values.
- A failing report lists the right faults, with the right details and wording, and calls a mistimed
  notification early or late correctly. Of those, the proofs only cover whether a disagreement is
  reported.
- A suggestion is found for common mistakes, its cause is the right one, and a fresh stream isn't
  itself too broad.
- Suggestions print as shown here, and `expect_clean` fails a test and shows the report.
- An audit ends, a huge count in a notification takes no memory, and moved items leave little memory
  behind.

The tests have a separately written model that edits itself at random, with mistakes of index,
order, timing and breadth planted in its streams. They also compare the verdicts on nonsense streams
with those of a plain audit, and try the fresh stream between pairs of small trees of every shape.
Those streams are made bare too, and in flat lists the verdicts are compared with those from trying
all contents. The model and the plain audits count destinations both ways.

[test/import.sh](test/import.sh) runs the examples above in a project of its own and proves the
first, [test/failing_test.sh](test/failing_test.sh) reads what a failing test prints there, and
[test/sizes.sh](test/sizes.sh) runs the largest bare streams. [AGENTS.md](AGENTS.md) shows a
programmer around the code and the tests.
