// What it means to count a stream's destinations before each move, and why the auditor then gets
// the same stream back. None of this is ever run.

import ../stream/changes { applied }
import ../stream/destinations { Counting, destination_of, landing_of }
import ../stream/items { Item, Position }
import ../stream/notifications { Announcement, Notification, is_full, is_in_range, state_after }
import ./pairs { is_valid }

// The stream, with each destination counted before its move, and not after.
pub spec fn recounted(stream: [Notification]) -> [Notification] {
  stream.map(sent => Notification { announcement: recount(sent.announcement), seen: sent.seen })
}

spec fn recount(announcement: Announcement) -> Announcement {
  match announcement {
    :will(extent) => :will(Counting.before_move.for_model(extent))
    :did(change) => :did(Counting.before_move.for_model(change))
    :did_bare(extent) => :did_bare(Counting.before_move.for_model(extent))
  }
}

// Only numbers that overflow are lost on the way there and back. A completion that's in range has
// none, and so nor has its warning.
pub proof fn stream_comes_back(
  before: [Item],
  stream: [Notification],
  partners: [Size?],
  needs_warnings: Bool,
) {
  require is_full(stream), is_in_range(before, stream), is_valid(partners, stream, needs_warnings)
  claim Counting.before_move.mirrored(recounted(stream)) == stream

  prove every number, sent in stream {
    if sent.announcement is :did(:move(from, count, to)) {
      landing_of(from, count, destination_of(from, count, to)) == to
    }
  } by {
    if state_after(before, stream, number) is some(state)
        and sent.announcement is :did(:move(from, count, to)) {
      move_comes_back(state, from, count, to)
    }
  }
}

proof fn move_comes_back(items: [Item], from: Position, count: Int, to: Position) {
  require applied(items, :move(from, count, to)) is not none
  claim landing_of(from, count, destination_of(from, count, to)) == to
}
