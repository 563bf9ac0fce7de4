// Gives each bare completion of a stream the best contents that there are.

import ../stream/changes { Change }
import ../stream/items { Item, no_limit }
import ../stream/notifications { Completion, Notification, fills }
import ../stream/sketchpads { Draft }
import ../stream/unknowns { StandIns, unused_prefix }
import ./faults { Fault }
import ./settling { Event, settle }

// Each change is only filled in when it's asked for, since a stream of bare updates can stand for
// more values than would fit in memory.
pub type Contents { drafts: Map<Int, Draft>, stand_ins: StandIns }

// `events` are those of the stream, which mustn't disagree with the snapshot.
pub fn Contents.new(
  before: [Item],
  stream: [Notification],
  events: [Event],
  snapshot: [Item],
) -> Contents fails Fault {
  claim if fails Fault(fault) { fault is :out_of_range(number) and number < events.size }

  drafts = settle(before, events, snapshot)

  // Finding a prefix means reading every snapshot, and most streams need none.
  needs_prefix = drafts.any((_, draft) => draft.has_blanks())
  prefix = if needs_prefix { unused_prefix(before, stream, snapshot) } else { "" }
  Contents { drafts, stand_ins: StandIns.new(prefix, no_limit) }
}

// Returns the change of the completion that has this number, with stand-ins for what's unknown.
pub fn Contents.fill(edit self, completion: Completion, number: Size) -> Change? {
  claim if result is some(change) { fills(change, completion) }

  @stand_ins.complete(completion, @drafts.get(number))
}

// Two full updates can give the same value to an item whose id nothing settles.
pub fn Contents.without_stand_ins(self, take fault: Fault) -> Fault {
  if edit fault is :too_broad(_, ids) { ids.retain(id => not @stand_ins.has(id)) }
  fault
}
