# Notes

## Open questions
None.

## Rules that must always hold
1. A correct stream of notifications leaves the mirror exactly equal to my snapshot, and passes.
2. A stream that doesn't rebuild my snapshot never passes, and nor does one that no contents for its
   bare completions could make correct.
3. I'm offered a correction only if applying it removes the disagreement. That holds with the other
   completions left bare, and its corrected changes replay to the snapshot. Its destinations are
   counted the way that my model counts them.
4. One mistake never makes my later correct operations fail.
5. A warning that nothing completes, or a change that lacks its warning, never passes.
6. A notification that's sent at the wrong moment, or that covers items that didn't change, is
   reported even though the mirror comes out right.
7. No notification crashes the auditor or fills memory, however wild its numbers are, unless the
   tree is too deep for the stack.
8. An operation that passes still passes with `counts_before_move` turned on, once its destinations
   are counted that way. It also passes with any of its completions made bare, unless it then needs
   over a million items that no snapshot shows. There the limit wins.
9. A fault quotes a notification with the numbers that I sent. Neither a fault nor a printed
   suggestion shows an id or value that I didn't supply, and none of mine is mistaken for an
   unknown.

## Other rules

### Faults
- An operation reports only its first disagreement, its first mistimed notification and its first
  duplicate id. Its warnings are paired even when the mirror disagrees.
- A duplicate id that the model started with fails the first operation. Breadth isn't judged in an
  operation that a duplicate id fails.
- A warning and its completion belong to one operation. Otherwise both operations are faulted.
- A completion that has just had a warning of its kind is reported with that one, even if a warning
  from before an earlier structural change matches it better. Likewise, in a run of updates that
  each come straight after a warning, a wrong warning is reported with its own update, even if it
  matches a later one. But if each warning matches a later update of the run, the run passes, since
  an update needs no warning.
- A negative count is out of range, in a bare completion too. A count of 0 changes nothing, so long
  as its positions exist, however a move's destination is counted.

### Bare completions
- An unknown item beneath a bare insertion or reset counts as announced by that completion.
- A snapshot that can't fit settles nothing. It's early or late if it fits another point of the
  stream, given what the final snapshot and the earlier ones settled. The snapshots after it still
  settle contents if they fit, so a broad change is reported beside the mistiming. One that's also
  mistimed but happens to fit can then make a change look too broad.
- A full update is too broad if it repeats an earlier full update's value, even on an item that no
  snapshot settles. The fault leaves out that item's id.
- Among bare completions, a reset changes nothing only if the list is known to be empty both before
  and after it. That goes for a full reset too.
- A bare completion is never blamed for its contents, though a full one beside it may be.
- If a long bare stream can be explained with few unseen items, explanations that need very many
  aren't offered too.

### Suggestions
- A suggestion only has to rebuild the snapshot. It may contradict the snapshots on the
  notifications, have more moves than are needed, be a move that goes nowhere, or give a bare
  completion contents that are too broad.
- While an id is duplicated, no fresh stream is suggested, so a fault may have no suggestion.
- A missing change that fits at several points of a stream is suggested at the last one.
- A habit in one end of every move is suggested whenever it removes the disagreement. It counts
  toward `suggestions_per_cause`, ahead of the other corrections with its cause.
- A cause describes the numbers that I sent. So with `counts_before_move`, a destination is never
  blamed for being counted before the move, and may be blamed for being counted after it.
- A path that's counted from 1 at every level has no cause of its own.
