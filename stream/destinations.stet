// Converts a move's destination between the way that a model counts it and the mirror's way.
//
// The numbers alone decide this, so it needs no snapshot, and works among unknown items too.

import ./changes { Change, rebuilds, replayed }
import ./items { Item, Position }
import ./notifications { Announcement, Completion, Extent, Notification }

// When a model counts a destination. The mirror always counts it after the move.
pub type Counting = after_move | before_move

// No tree has this position, so a move to it is out of range.
const nowhere: Position = []

// Returns where the first item ends up, for a destination that's counted before the move.
pub fn landing_of(from: [Int], count: Int, take to: Position) -> Position {
  depth = shifted_depth(from, count, to) else return to
  if to == from { return to }
  if to[depth] - from[depth] < count { return nowhere }

  to[depth] -= count
  to
}

// Returns the destination, counted before the move, that makes the first item end up at `landing`.
pub fn destination_of(from: [Int], count: Int, take landing: Position) -> Position {
  depth = shifted_depth(from, count, landing) else return landing
  landing[depth] = landing[depth].checked_add(count) else return nowhere
  landing
}

// If `to` is at or in the item at `from`, or a later sibling, returns which of its indexes counts
// those siblings. A negative source or count is out of range wherever it goes, so it shifts
// nothing.
fn shifted_depth(from: [Int], count: Int, to: [Int]) -> Size? {
  index = try from.last()
  depth = from.size - 1
  if index < 0 or count < 0 or to.size <= depth { return none }
  if to[..depth] == from[..depth] and to[depth] >= index { depth } else { none }
}

// These take what the model says, and return what that means for the mirror.

pub fn Counting.change_for_mirror(self, take change: Change) -> Change {
  if self is :before_move and change is :move(from, count, to) {
    return :move(from, count, landing_of(from, count, to))
  }

  change
}

pub fn Counting.extent_for_mirror(self, take extent: Extent) -> Extent {
  if self is :before_move and extent is :move(from, count, to) {
    return :move(from, count, landing_of(from, count, to))
  }

  extent
}

pub fn Counting.for_mirror(self, take completion: Completion) -> Completion {
  match take completion {
    :full(change) => :full(@change_for_mirror(change))
    :bare(extent) => :bare(@extent_for_mirror(extent))
  }
}

pub fn Counting.announcement_for_mirror(self, announcement: Announcement) -> Announcement {
  match announcement {
    :will(extent) => :will(@extent_for_mirror(extent))
    :did(change) => :did(@change_for_mirror(change))
    :did_bare(extent) => :did_bare(@extent_for_mirror(extent))
  }
}

pub fn Counting.stream_for_mirror(self, stream: [Notification]) -> List<Notification> {
  claim result == @mirrored(stream)

  stream.map(sent => {
    Notification { announcement: @announcement_for_mirror(sent.announcement), seen: sent.seen }
  })
}

pub fn Counting.rebuilds(self, before: [Item], said: [Change], snapshot: [Item]) -> Bool {
  claim result == (@replayed(before, said) == snapshot)

  // This saves a copy of the changes' contents.
  if self is :after_move { return rebuilds(before, said, snapshot) }

  rebuilds(before, said.map(change => @change_for_mirror(change)), snapshot)
}

// These take a change to the mirror, and return how the model would say it.

pub fn Counting.change_for_model(self, take change: Change) -> Change {
  if self is :before_move and change is :move(from, count, to) {
    return :move(from, count, destination_of(from, count, to))
  }

  change
}

pub fn Counting.extent_for_model(self, take extent: Extent) -> Extent {
  if self is :before_move and extent is :move(from, count, to) {
    return :move(from, count, destination_of(from, count, to))
  }

  extent
}

// The stream, with its destinations counted as the mirror counts them.
pub spec fn Counting.mirrored(self, stream: [Notification]) -> [Notification] {
  if self is :after_move { return stream }

  stream.map(sent => {
    Notification { announcement: @announcement_for_mirror(sent.announcement), seen: sent.seen }
  })
}

// What the model's changes make of a tree in turn, or none if one of them is out of range.
pub spec fn Counting.replayed(self, before: [Item], said: [Change]) -> [Item]? {
  if self is :after_move { return replayed(before, said) }

  replayed(before, said.map(change => @change_for_mirror(change)))
}
