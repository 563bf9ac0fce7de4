# Notes

## Open questions
- Is it a fault to remove an item and insert it again in one operation, or to reset a list in which
  some items survive? Both count as needlessly broad, even if the model really works that way,
  because a view loses those items' selection. `allows_broad` turns that off.
- Does every change need an advance warning? All but updates do. A model that has no warnings sets
  `needs_warnings` to false.
- May a warning and its completion belong to different operations? No: both operations are faulted.
- Does a suggestion have to make the whole operation pass? No, it only has to rebuild the snapshot.
  So one may contradict the snapshots on the notifications, or be a move that goes nowhere. The
  alternative is to drop those, which would hide the right one from a model that's also mistimed.
- Should a very deep tree be refused, or a long search cut short? Neither is, since the spec gives no
  sizes. README.md has the costs.

## Rules that must always hold
1. A correct stream of notifications leaves the mirror exactly equal to my snapshot, and passes.
2. A stream that doesn't rebuild my snapshot never passes.
3. I'm offered a correction only if applying it removes the disagreement.
4. One mistake never makes my later correct operations fail.
5. A warning that nothing completes, or a change that lacks its warning, never passes.
6. A notification that's sent at the wrong moment, or that covers items that didn't change, is
   reported even though the mirror comes out right.
7. No notification crashes the auditor, however wild its numbers are, unless the tree is too deep for
   the stack.

## Other rules
- Only updates may complete between a warning and its completion. So nested structural changes are
  a fault.
- Warnings are paired even when the mirror disagrees. One that's sent has to be completed even if
  `needs_warnings` is false.
- A completion that has just had a warning of its kind is reported with that one, even if a warning
  from before an earlier structural change matches it better.
- An operation reports only its first disagreement, its first mistimed notification and its first
  duplicate id.
- A completion that's out of range is a fault even if the others rebuild the snapshot.
- A duplicate id fails the operation whose snapshot first has that copy, and no later one. If the
  model started with it, that's the first operation. Breadth isn't judged in that operation.
- While an id is duplicated, no fresh stream is suggested, so a fault may have no suggestion.
- An insertion or a reset is too broad if it announces an id that the mirror had at any earlier
  point of that operation.
- Otherwise a change that a later one undoes isn't too broad, and nor is a move of more items than
  were needed, since snapshots can't show what the model really did.
- A missing change that fits at several points of a stream is suggested at the last one.
- A suggested stream may have more moves than are needed.
