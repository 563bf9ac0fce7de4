// Looks for the corrections to offer.

import ../checks/faults { Fault }
import ../checks/settling { most_blanks_for }
import ../stream/changes { Change }
import ../stream/destinations { Counting }
import ../stream/items { count_items }
import ../stream/notifications { Completion, completions_of, has_bare }
import ../stream/sketchpads { Sketchpad }
import ./differ { changes_between }
import ./habits
import ./likenesses { likeness }
import ./revisions { Revision }
import ./single_mistakes
import ./suggestions { Cause, Shortlist }

pub fn offer_corrections(edit shortlist: Shortlist, found: [Fault]) {
  if found.any(fault => fault.is_disagreement()) {
    explain_disagreement(edit shortlist)
  } else if found.any(fault => fault is :too_broad(_, _)) {
    offer_rewrite(edit shortlist, :too_broad)
  }
}

// A number of unseen items times a number of notifications that takes a few seconds to search.
const quick_search_size = 4_000_000

fn explain_disagreement(edit shortlist: Shortlist) {
  if has_bare(shortlist.stream) {
    // A tester who makes the edits may drop the other snapshots, so those allow no more items.
    most = most_blanks_for([shortlist.snapshot])

    // Each step takes time for each blank, and a count that makes very many is most likely the
    // mistake. So a long stream is first searched as though that count were out of range.
    few = count_items(shortlist.snapshot) + quick_search_size / shortlist.stream.size
    if few < most { offer_common_causes(edit shortlist, few) }
    if shortlist.accepted.is_empty() { offer_common_causes(edit shortlist, most) }
  } else {
    offer_common_causes(edit shortlist, 0)
  }

  if shortlist.accepted.is_empty() { offer_rewrite(edit shortlist, :unexplained) }
}

// Tries the common explanations for a stream that doesn't rebuild its snapshot.
fn offer_common_causes(edit shortlist: Shortlist, most_blanks: Size) {
  shortlist.most_blanks = most_blanks
  habits.offer_all(edit shortlist)
  single_mistakes.offer_all(edit shortlist)
  if not shortlist.has(:missing) { offer_missing_end(edit shortlist) }
}

// Offers to replace the whole stream with the changes between the two snapshots.
fn offer_rewrite(edit shortlist: Shortlist, cause: Cause) {
  changes = changes_between(shortlist.before, shortlist.snapshot) else return
  shortlist.offer(cause, [
    Revision {
      at: 0,
      count: shortlist.stream.size,
      completions: in_full(changes, shortlist.counting),
    },
  ])
}

// Supposes that all that was announced is right, and that more should have followed.
fn offer_missing_end(edit shortlist: Shortlist) {
  announced = completions_of(shortlist.stream)
  var pad = Sketchpad.new(shortlist.before, shortlist.most_blanks)
  if not announced.all(completion => pad.play(shortlist.counting.for_mirror(completion))) { return }

  mirror = likeness(pad.sketch, shortlist.snapshot) else return
  rest = changes_between(mirror, shortlist.snapshot) else return
  whole = changes_between(shortlist.before, shortlist.snapshot) else return

  // More changes can mend any mirror. They only explain it if they needn't undo what was announced.
  if announced.size + rest.size <= whole.size {
    shortlist.offer(:missing, [
      Revision {
        at: shortlist.stream.size,
        count: 0,
        completions: in_full(rest, shortlist.counting),
      },
    ])
  }
}

// Returns the completions that the model should send for these changes to the mirror.
fn in_full(changes: [Change], counting: Counting) -> List<Completion> {
  changes.map(change => :full(counting.for_model(change)))
}
