// Tries mistakes that run through a whole operation, as a bug in a loop does.

import ../stream/notifications {
  Completion, Extent, Kind, completion_of, completions_of, kind_of, said_in,
}
import ./revisions { Revision, are_in_turn }
import ./slips { Slip, mend }
import ./suggestions { Cause, Shortlist }

pub fn offer_all(edit shortlist: Shortlist) {
  // These come first, so that other guesses with the same cause don't use up its places.
  offer_slips(edit shortlist, Slip.all.filter(slip => slip.is_in_one_end), [:move])

  // A model often has separate code for each kind of change, so a habit may affect just one kind.
  others = Slip.all.filter(slip => not slip.is_in_one_end)
  offer_slips(edit shortlist, others, Kind.all)
  for kind in Kind.all { offer_slips(edit shortlist, others, [kind]) }

  backward = completions_of(shortlist.stream).reversed()
  offer_habit(edit shortlist, :wrong_order, Kind.all, (_, earlier) => backward[earlier.size])
}

fn offer_slips(edit shortlist: Shortlist, tried: [Slip], kinds: [Kind]) {
  counting = shortlist.counting
  for slip in tried {
    offer_habit(edit shortlist, slip.cause, kinds, (said, earlier) => {
      mend(said, slip, counting, earlier)
    })
  }
}

// Corrects every change of the given kinds. `correct` also gets the earlier ones, as corrected
// and as the mirror counts them, and returns none for a change that can't have the habit.
inline fn offer_habit(
  edit shortlist: Shortlist,
  cause: Cause,
  kinds: [Kind],
  correct: fn(Completion, [Extent]) -> Completion?,
) {
  var revisions = List<Revision>(), earlier = List<Extent>()
  for number, sent in shortlist.stream {
    invariant earlier.size == said_in(shortlist.stream[..number]).size
    invariant are_in_turn(revisions, number)

    said = completion_of(sent.announcement) else continue
    if not kinds.has(kind_of(said.extent())) {
      earlier.push(shortlist.counting.for_mirror(said.extent()))
      continue
    }

    mended = correct(said, earlier) else said
    earlier.push(shortlist.counting.for_mirror(mended.extent()))
    if mended != said {
      revisions.push(Revision { at: number, count: 1, completions: [mended] })
    }
  }

  if not revisions.is_empty() { shortlist.offer(cause, revisions) }
}
