# Notes

## Open questions
None.

## Rules that must always hold
1. A correct stream of notifications leaves the mirror exactly equal to my snapshot, and passes.
2. A stream that doesn't rebuild my snapshot never passes.
3. I'm offered a correction only if applying it removes the disagreement. That holds with the other
   completions left bare, and its corrected changes replay to the snapshot. Its destinations are
   counted the way that my model counts them.
4. One mistake never makes my later correct operations fail.
5. A warning that nothing completes, or a change that lacks its warning, never passes.
6. A notification that's sent at the wrong moment, or that covers items that didn't change, is
   reported even though the mirror comes out right.
7. No notification crashes the auditor or fills memory, however wild its numbers are, unless the
   tree is too deep for the stack.
8. If an operation passes, it still passes with any of its completions made bare, unless it then
   needs over a million items that no snapshot shows. There the limit wins.
9. A stream that no contents could make correct never passes.
10. A fault or a printed suggestion never shows an id or value that I didn't supply, and none of
    mine is mistaken for an unknown.
11. An operation that passes with `counts_before_move` off still passes with it on, once its
    destinations are counted that way.
12. A fault quotes a notification with the numbers that I sent.

## Other rules
- Removing an item and inserting it again in one operation is too broad, and so is a reset in which
  some items survive, even if the model really works that way. `allows_broad` turns that off.
- Every change but an update needs an advance warning, unless `needs_warnings` is false.
- A warning and its completion belong to one operation. Otherwise both operations are faulted.
- A suggestion only has to rebuild the snapshot. It may contradict the snapshots on the
  notifications, be a move that goes nowhere, or give a bare completion contents that are too broad.
- A very deep tree isn't refused, and a long search isn't cut short.
- A path that's counted from 1 at every level has no cause of its own.
- Only updates may complete between a warning and its completion. So nested structural changes are
  a fault.
- Warnings are paired even when the mirror disagrees. One that's sent has to be completed even if
  `needs_warnings` is false.
- A completion that has just had a warning of its kind is reported with that one, even if a warning
  from before an earlier structural change matches it better. That goes for updates too.
- In a run of updates that each come straight after a warning, each wrong warning is reported with
  its own update, even if it matches a later one. But if each warning matches a later update of the
  run, the run passes, since an update needs no warning.
- An operation reports only its first disagreement, its first mistimed notification and its first
  duplicate id.
- A completion that's out of range is a fault even if the others rebuild the snapshot.
- A duplicate id fails the operation whose snapshot first has that copy, and no later one. If the
  model started with it, that's the first operation. Breadth isn't judged in that operation.
- While an id is duplicated, no fresh stream is suggested, so a fault may have no suggestion.
- An insertion or a reset is too broad if it announces an id that the mirror had at any earlier
  point of that operation.
- Otherwise a change that a later one undoes isn't too broad, and nor is a move of more items than
  were needed, since snapshots can't show what the model really did.
- A missing change that fits at several points of a stream is suggested at the last one.
- A habit in one end of every move is suggested whenever it removes the disagreement. It counts
  toward `suggestions_per_cause`, ahead of the other corrections with its cause.
- A suggested stream may have more moves than are needed.
- A bare completion with a negative count is out of range, and a count of 0 changes nothing.
- An unknown item beneath a bare insertion or reset counts as announced by that completion.
- A snapshot that can't fit settles nothing. It's early or late if it fits another point of the
  stream, given what the final snapshot and the earlier ones settled.
- The snapshots after a mistimed one still settle contents if they fit, so a broad change is
  reported beside the mistiming. One that's also mistimed but happens to fit can then make a change
  look too broad.
- A full update is too broad if it repeats an earlier full update's value, even on an item that no
  snapshot settles. The fault leaves out that item's id.
- Among bare completions, a reset changes nothing only if the list is known to be empty both before
  and after it. That goes for a full reset too.
- A report's suggestions hold at most four million unknown ids and values between them. One that
  would pass that is left out, so the cause may be `unexplained`.
- If a long bare stream can be explained with few unseen items, explanations that need very many
  aren't offered too.
- A bare completion is never blamed for its contents, though a full one beside it may be.

## With `counts_before_move` on
- Every index of a move's destination is counted in the model as it is just before that move, in
  warnings and in full and bare completions. The items go in front of the item there, or last.
- A destination at the first moved item, or just past the last, changes nothing. One that's between
  two of them, is beneath one or doesn't exist is out of range.
- A warning matches a completion only if both give the same numbers, even if neither goes anywhere.
- A move of no items changes nothing, so long as its source and its destination exist.
- A cause describes the numbers that I sent. So a destination is never blamed for being counted
  before the move, and may be blamed for being counted after it.
