// Looks for the corrections to offer.

import ../checks/faults { Fault }
import ../checks/settling { spare_for }
import ../stream/changes { Change }
import ../stream/notifications { Completion, completions_of }
import ../stream/sketchpads { Sketchpad }
import ./differ { changes_between }
import ./habits
import ./likenesses { likeness }
import ./revisions { Revision }
import ./single_mistakes
import ./suggestions { Cause, Shortlist }

pub fn offer_corrections(edit shortlist: Shortlist, found: [Fault]) {
  if found.any(fault => fault.is_disagreement()) {
    explain_disagreement(edit shortlist)
  } else if found.any(fault => fault is :too_broad(_, _)) {
    offer_rewrite(edit shortlist, :too_broad)
  }
}

// Tries the common explanations for a stream that doesn't rebuild its snapshot.
fn explain_disagreement(edit shortlist: Shortlist) {
  habits.offer_all(edit shortlist)
  single_mistakes.offer_all(edit shortlist)
  if not shortlist.has(:missing) { offer_missing_end(edit shortlist) }
  if shortlist.accepted.is_empty() { offer_rewrite(edit shortlist, :unexplained) }
}

// Offers to replace the whole stream with the changes between the two snapshots.
fn offer_rewrite(edit shortlist: Shortlist, cause: Cause) {
  changes = changes_between(shortlist.before, shortlist.snapshot) else return
  shortlist.offer(cause, [
    Revision { at: 0, count: shortlist.stream.size, completions: in_full(changes) },
  ])
}

// Supposes that all that was announced is right, and that more should have followed.
fn offer_missing_end(edit shortlist: Shortlist) {
  announced = completions_of(shortlist.stream)
  var pad = Sketchpad.new(shortlist.before, spare_for([shortlist.snapshot]))
  if not announced.all(completion => pad.play(completion)) { return }

  mirror = likeness(pad.sketch, shortlist.snapshot) else return
  rest = changes_between(mirror, shortlist.snapshot) else return
  whole = changes_between(shortlist.before, shortlist.snapshot) else return

  // More changes can mend any mirror. They only explain it if they needn't undo what was announced.
  if announced.size + rest.size <= whole.size {
    shortlist.offer(:missing, [
      Revision { at: shortlist.stream.size, count: 0, completions: in_full(rest) },
    ])
  }
}

fn in_full(changes: [Change]) -> List<Completion> { changes.map(change => :full(change)) }
