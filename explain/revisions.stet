// Turns a guess, whose completions may be bare, into changes that have contents.

import ../checks/settling { Event, events_of, find_disagreement, settle }
import ../stream/changes { Change }
import ../stream/destinations { Counting }
import ../stream/items { Item }
import ../stream/notifications { Completion, Notification }
import ../stream/sketchpads { Draft }
import ../stream/unknowns { StandIns }

// Guesses that the `count` notifications from index `at` on should have been these completions.
pub data Revision { at: Size, count: Size, completions: List<Completion> }

// A stream once some revisions are made.
pub data Revised {
  events: List<Event> = [],
  // The index of each revision's first event.
  starts: List<Size> = [],
}

// The revisions are in order, don't overlap, and are among the first `size` notifications.
pub spec fn are_in_turn(revisions: [Revision], size: Int) -> Bool {
  every i in 0..revisions.size {
    revisions[i].at + revisions[i].count <= size
      and (i == 0 or revisions[i - 1].at + revisions[i - 1].count <= revisions[i].at)
  }
}

pub fn revise(stream: [Notification], revisions: [Revision]) -> Revised {
  proved require are_in_turn(revisions, stream.size)
  claim result.starts.size == revisions.size
  claim every index, start in result.starts {
    start + revisions[index].completions.size <= result.events.size
  }

  var revised = Revised {}, next = 0
  for revision in revisions {
    revised.events.append(events_of(stream[next..revision.at]))
    revised.starts.push(revised.events.size)
    for completion in revision.completions { revised.events.push(Event { completion, seen: none }) }

    // The model looked as it did, whatever it should have announced.
    next = revision.at + revision.count
    if revision.count > 0 {
      revised.events.push(Event { completion: none, seen: stream[next - 1].seen })
    }
  }

  revised.events.append(events_of(stream[next..]))
  revised
}

// Returns each event's change, if it has one, with contents for those that are bare. Returns none
// if it finds that no contents would rebuild the snapshot, or the stand-ins run out.
pub fn Revised.changes(
  self,
  before: [Item],
  snapshot: [Item],
  counting: Counting,
  most_blanks: Size,
  edit stand_ins: StandIns,
) -> List<Change?>? {
  claim if result is some(changes) { changes.size == @events.size }

  var drafts = Map<Int, Draft>()
  if @events.any(event => event.completion is some(:bare(_))) {
    mirrored = @events.map(event => {
      Event { ..event, completion: event.completion.map(said => counting.for_mirror(said)) }
    })

    if find_disagreement(before, mirrored, snapshot, most_blanks) is not none { return none }
    drafts = settle(before, mirrored, snapshot) catch _ { return none }
  }

  var changes = List<Change?>.filled(@events.size, none)
  for number, event in @events {
    changes[number] = try stand_ins.complete(event.completion else continue, drafts.get(number))
  }

  changes
}
