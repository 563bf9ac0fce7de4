// What it means to give bare completions some contents, and why those can be judged one
// notification at a time. None of this is ever run.

import ../stream/arrivals { arriving, has_arrived }
import ../stream/changes { applied }
import ../stream/destinations { Counting }
import ../stream/items { Item }
import ../stream/notifications { Notification, extent_of, state_after }
import ./breadth { is_narrow, is_needless, is_needless_next }
import ./pairs { is_valid, pairs_up }
import ./timing { is_timely }

// `filled` is the stream with a full completion of the same extent in place of each bare one.
pub spec fn is_filled_in(filled: [Notification], stream: [Notification]) -> Bool {
  filled.size == stream.size and every number, sent in stream {
    filled[number].seen == sent.seen
      and if sent.announcement is :did_bare(extent) {
        filled[number].announcement is :did(change) and extent_of(change) == extent
      } else {
        filled[number].announcement == sent.announcement
      }
  }
}

pub proof fn pairs_are_kept(filled: [Notification], stream: [Notification], needs_warnings: Bool) {
  require is_filled_in(filled, stream), pairs_up(stream, needs_warnings)
  claim pairs_up(filled, needs_warnings)

  // Pairing looks only at extents, so the same partners will do.
  prove every partners: List<Size?> {
    if is_valid(partners, stream, needs_warnings) { is_valid(partners, filled, needs_warnings) }
  }
}

// A move has no contents, so contents that suit the mirror's numbers suit the model's too.
pub proof fn contents_carry_over(
  filled: [Notification],
  stream: [Notification],
  counting: Counting,
) {
  require is_filled_in(filled, counting.mirrored(stream))
  claim any said: List<Notification> {
    is_filled_in(said, stream) and counting.mirrored(said) == filled
  }

  said = range_list(0, stream.size).map(number => as_said(stream[number], filled[number]))
  prove is_filled_in(said, stream) and counting.mirrored(said) == filled
}

spec fn as_said(sent: Notification, filled: Notification) -> Notification {
  if sent.announcement is :did(:move(from, count, to)) | :did_bare(:move(from, count, to)) {
    Notification { announcement: :did(:move(from, count, to)), seen: sent.seen }
  } else if sent.announcement is :will(_) {
    sent
  } else {
    filled
  }
}

// One more notification changes nothing about those before it.
pub proof fn one_more(before: [Item], earlier: [Notification], next: Notification, state: [Item]) {
  spec longer = earlier + [next]
  spec after = state_after(before, longer, longer.size)

  require state_after(before, earlier, earlier.size) == state

  claim after == if next.announcement is :did(change) { applied(state, change) } else { state }
  claim every id: Text {
    has_arrived(before, longer, longer.size, id)
      == (has_arrived(before, earlier, earlier.size, id)
        or (next.announcement is :did(change) and arriving(change).has(id)))
  }

  claim if is_timely(before, earlier) and (if next.seen is some(seen) { after == seen }) {
    is_timely(before, longer)
  }

  claim if is_narrow(before, earlier) and not is_needless_next(before, earlier, state, next) {
    is_narrow(before, longer)
  }

  prove every number in 0..earlier.size {
    is_needless(before, longer, number) == is_needless(before, earlier, number)
  }
}
