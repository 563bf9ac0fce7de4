# Reviews

## 2027-01-08, at 48b1402
I called the package from a project of my own, and compared about 600,000 random operations with a
separately written audit that solves for bare contents in trees too. They mixed full and bare
completions, both ways of counting, snapshots, wild numbers and ids that look like stand-ins. I
replayed their suggestions, timed common mistakes in 10,000 to 100,000 rows, and checked trees of
100,000 levels. Disagreements, the first mistimed notification and the suggestions' replays all came
out right. Breadth differed only as below.

### Bug: a correct operation fails once one of its completions is made bare
With `needs_warnings: false` and no snapshots on the notifications, `a` becomes `z`:

```
#0 did_bare(:reset([]))        // The model now has p q.
#1 did(:remove([0], 1))        // q
#2 did(:reset([], []))         // nothing
#3 did(:reset([], rows(["y"])))
#4 did(:reset([], rows(["z"])))
```

- **Right answer:** no faults. It passes with #0 sent in full as `p q`. So NOTES.md's rule 8 says
  that it still passes, and so does README.md: "An operation passes just when some contents for its
  bare ones would make it pass."
- **What it did:** `fault: #2 (did reset the model) changes nothing`. But #2 removed `q`. It gives
  the same fault, at #5, with the default options and a warning before each change.

In a tree, `a` becomes `f(z) a`: a bare insertion of 1 at [0], which is `f(x)`, and then full resets
of [0] to nothing, to `y` and to `z`. It should pass, and does if all four are full or all are bare.
It gave `fault: #1 (did reset the children of [0]) changes nothing`, with `counts_before_move` on or
off.

Each case that I saw blamed a full reset to no items, in a stream that also had bare completions.
An operation that rightly fails can get this false fault beside its true ones.

### For the owner to decide
The documents allow each of these, but they could hurt a user.

1. **Sending a broad bare update twice hides it.** If `a b` doesn't change, one bare update of 2 at
   [0] is too broad, but two of them give "no faults", since the values might have changed and
   changed back. So a model that redraws every row twice passes, unless its notifications have
   snapshots. README.md's limits of bare completions don't mention this.
2. **After a bare reset, a lost or misindexed change usually passes** without snapshots on the
   notifications. A reset and then 1,000 moves whose sources were all off by one gave "no faults".
   The report doesn't say that it could check so little.
3. **One mistake in a long list can take minutes to explain.** A model with 100,000 rows merges in
   100,000 new ones alternately, and announces one bare insertion at the end. The audit took 336 s
   and printed 100,000 lines. With `suggestions_per_cause: 0` it took 60 ms. Dropping every second
   row of 100,000 with no notification took 33 s.
4. **Bare moves and updates are slower to explain than README.md's 3 s for insertions.** With one of
   1,000 missing in 10,000 rows, they took 15 s and 10 s, against 1.3 s and 0.3 s in full.
5. **An id that's duplicated only during an operation passes.** `a b` becomes `a b x` by inserting
   `x x` and removing one. That gives "no faults", though a notification's snapshot shows both.
6. **Moves that undo each other pass.** `a b` stays `a b`, with two moves of 1 from [0] to [1].
7. **A very long path still ends the process.** A bare update with a path of 900,000 indexes,
   beneath a bare insertion, ran out of stack, though every snapshot had one row.
