# Reviews

## 2027-01-08, at 48b1402
I called the package from a project of my own, and compared about 600,000 random operations with a
separately written audit that solves for bare contents in trees too. They mixed full and bare
completions, both ways of counting, snapshots, wild numbers and ids that look like stand-ins. I
replayed their suggestions, timed common mistakes in 10,000 to 100,000 rows, and checked trees of
100,000 levels. Disagreements, the first mistimed notification and the suggestions' replays all came
out right. Breadth differed only as below.

### Bug: a correct operation fails once one of its completions is made bare
With `needs_warnings: false` and no snapshots on the notifications, `a` becomes `z`:

```
#0 did_bare(:reset([]))        // The model now has p q.
#1 did(:remove([0], 1))        // q
#2 did(:reset([], []))         // nothing
#3 did(:reset([], rows(["y"])))
#4 did(:reset([], rows(["z"])))
```

- **Right answer:** no faults. It passes with #0 sent in full as `p q`. So NOTES.md's rule 8 says
  that it still passes, and so does README.md: "An operation passes just when some contents for its
  bare ones would make it pass."
- **What it did:** `fault: #2 (did reset the model) changes nothing`. But #2 removed `q`. It gives
  the same fault, at #5, with the default options and a warning before each change.

In a tree, `a` becomes `f(z) a`: a bare insertion of 1 at [0], which is `f(x)`, and then full resets
of [0] to nothing, to `y` and to `z`. It should pass, and does if all four are full or all are bare.
It gave `fault: #1 (did reset the children of [0]) changes nothing`, with `counts_before_move` on or
off.

Each case that I saw blamed a full reset to no items, in a stream that also had bare completions.
An operation that rightly fails can get this false fault beside its true ones.

### For the owner to decide
The documents allow each of these, but they could hurt a user.

1. **Sending a broad bare update twice hides it.** If `a b` doesn't change, one bare update of 2 at
   [0] is too broad, but two of them give "no faults", since the values might have changed and
   changed back. So a model that redraws every row twice passes, unless its notifications have
   snapshots. README.md's limits of bare completions don't mention this.
2. **After a bare reset, a lost or misindexed change usually passes** without snapshots on the
   notifications. A reset and then 1,000 moves whose sources were all off by one gave "no faults".
   The report doesn't say that it could check so little.
3. **One mistake in a long list can take minutes to explain.** A model with 100,000 rows merges in
   100,000 new ones alternately, and announces one bare insertion at the end. The audit took 336 s
   and printed 100,000 lines. With `suggestions_per_cause: 0` it took 60 ms. Dropping every second
   row of 100,000 with no notification took 33 s.
4. **Bare moves and updates are slower to explain than README.md's 3 s for insertions.** With one of
   1,000 missing in 10,000 rows, they took 15 s and 10 s, against 1.3 s and 0.3 s in full.
5. **An id that's duplicated only during an operation passes.** `a b` becomes `a b x` by inserting
   `x x` and removing one. That gives "no faults", though a notification's snapshot shows both.
6. **Moves that undo each other pass.** `a b` stays `a b`, with two moves of 1 from [0] to [1].
7. **A very long path still ends the process.** A bare update with a path of 900,000 indexes,
   beneath a bare insertion, ran out of stack, though every snapshot had one row.

## 2027-01-08, at e068003
The last review compared verdicts, so I looked at what a failing report says. From a project of my
own, I planted single mistakes, habits, bad timing and wrong warnings in about 250,000 operations,
on lists and trees, full and bare, counted both ways. I applied the edits with the other completions
left bare, audited the fresh streams between 60,000 pairs of random trees, and kept auditors going
through faults and duplicate ids. I also timed wild counts and 1,000 mixed changes in 10,000 items.
I saw no wrong verdict, and no edit that left a disagreement. The last review's bug is still open.

### Bug 1: two common habits in moves go unexplained
With the default options and a warning before each change, `a b c d e f` becomes `b d f a c e`. The
model moves `f`, `d` and `b` to the top, and announces the index that each had before the operation:

```
did(:move([5], 1, [0]))
did(:move([3], 1, [0]))  // d is now at [4].
did(:move([1], 1, [0]))  // b is now at [3].
```

- **Right answer:** a `stale_index` suggestion, with sources [4] and [3]. That stream passes.
  SPEC.md names this kind of explanation, and README.md says that the search looks for "one habit
  that runs through the operation". None of its reasons for `unexplained` applies, since nothing is
  removed or read. The same habit is explained when `a`, `c` and `e` move to the bottom.
- **What it did:** the right fault, and then only `suggestion: no common mistake fits`. It's the
  same if they're bare, or with `counts_before_move`. A sort that announces each row's old index and
  its new one was unexplained in 184 of 200 shuffles of 10 rows, and in all 200 of 20 rows.

It also misses destinations that are all off by one. `a b c d e f` becomes `f d a e b c`, with moves
of 1 from [5] to [1], [4] to [2] and [5] to [4]. That should be `index_off_by_one`, since it passes
with destinations [0], [1] and [3]. It gave `no common mistake fits`. About three in four random
operations of three moves did so, when just their sources or just their destinations were one high.

### Bug 2: an update's wrong warning is reported with another completion
With the default options, `a b` becomes `a=1 b=1 x`. Both updates' warnings count from 1:

```
#0 will(:update([1], 1))
#1 did(:update([0], ["1"]))
#2 will(:insert([2], 1))
#3 did(:insert([2], rows(["x"])))
#4 will(:update([2], 1))
#5 did(:update([1], ["1"]))
```

- **Right answer:** #0 doesn't match #1, and #4 doesn't match #5. NOTES.md says: "A completion that
  has just had a warning of its kind is reported with that one, even if a warning from before an
  earlier structural change matches it better." Removals with the same numbers are reported so.
- **What it did:** `#4 (will update 1 at [2]) was never completed`, and `#0 (will update 1 at [1])
  was interrupted by #3 (did insert 1 at [2])`. So it blames a correct insertion, and never says
  that a number is wrong. Three such updates in a row, of [0], [1] and [2], give only that the last
  warning was never completed.

### Bug 3: moves of unseen items can fill memory
This takes a contrived stream. The model has 51 rows with no children, and ends up empty. Warnings
aren't needed, and every completion is bare. Insert 1,000,000 at [0, 0]. Then, for each row `j` from
0 to 49, move the last half of its children, rounded down, to [j + 1, 0] until one is left. Then
remove 51 at [0]. That's 1,002 notifications.

- **Right answer:** no faults, in about the 400 MB that README.md gives for a million unseen items.
  NOTES.md's rule 7 says that no notification fills memory, however wild its numbers are.
- **What it did:** no faults, but in 4.0 GB. It took 0.6 GB for 5 rows and 1.7 GB for 20, so each
  row adds about 75 MB. If each row's last child is moved too, it stays at 400 MB.

### For the owner to decide
1. **A failed `check` in a test doesn't print the readable report.** `stet test` shows
   `Report { faults: [out_of_range(1)], suggestions: [Suggestion { cause: stale_index, …`, cut short
   and without quoting the notifications. README.md recommends `check` for tests. Nor
   can another package print one fault: `"{fault}"` doesn't compile there.
2. **A bare stream can be told to add a reset, where a removal was lost.** `a b c` becomes `b`, and
   only the second removal, of 1 at [1], is announced. In full, the suggestion is to start by
   removing 1 at [0]. Bare, which says just as much, the only one is to add `reset the model: "b"`,
   and the auditor then calls that too broad. With one bare completion lost, the first suggestion
   led to a fault of breadth about 3 times in 100.
3. **A listener that's connected twice isn't recognized.** `a b c d e f g` becomes `b c e f g`, and
   the removals at [0] and [2] are each sent twice. All four suggestions add an insertion, and none
   says that a change was announced twice.
4. **An early bare update can get a punctual notification blamed.** `a b` becomes `b`. A bare update
   of [0] is sent before `a` changes, and then `a` is removed, all with warnings and snapshots. The
   first fault says that the removal's warning "came while the model was in an unannounced state".
   README.md only says that the update looks too broad, which is the second fault.
