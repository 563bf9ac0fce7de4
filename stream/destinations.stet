// Converts a move's destination between the way that a model counts it and the mirror's way.
//
// The numbers alone decide this, so it needs no snapshot, and works among unknown items too.
//
// Notifications, guesses and suggestions are always kept as the model counts them. Whatever applies
// one to items or a sketch, or follows a position through it, converts it first.

import ./changes { Change, replayed }
import ./items { Item, Position }
import ./notifications { Announcement, Completion, Extent, Notification }

// When a model counts a destination. The mirror always counts it after the move.
pub type Counting = after_move | before_move

// No tree has this position, so a move to it is out of range.
const nowhere: Position = []

// Returns where the first item ends up, for a destination that's counted before the move.
pub fn landing_of(from: [Int], count: Int, take to: Position) -> Position {
  depth = shifted_depth(from, count, to) else return to
  if to == from { return to }
  if to[depth] - from[depth] < count { return nowhere }

  to[depth] -= count
  to
}

// Returns the destination, counted before the move, that makes the first item end up at `landing`.
pub fn destination_of(from: [Int], count: Int, take landing: Position) -> Position {
  depth = shifted_depth(from, count, landing) else return landing
  landing[depth] = landing[depth].checked_add(count) else return nowhere
  landing
}

// If `to` is at or in the item at `from`, or a later sibling, returns which of its indexes counts
// those siblings. A negative source or count is out of range wherever it goes, so it shifts
// nothing.
fn shifted_depth(from: [Int], count: Int, to: [Int]) -> Size? {
  index = try from.last()
  depth = from.size - 1
  if index < 0 or count < 0 or to.size <= depth { return none }
  if to[..depth] == from[..depth] and to[depth] >= index { depth } else { none }
}

// Returns what the model said, with any destination counted as the mirror counts it.
pub fn Counting.for_mirror<T: Recountable>(self, take said: T) -> T {
  if self is :before_move { said.recounted(:to_mirror) } else { said }
}

// Returns how the model would say something that's counted as the mirror counts.
pub fn Counting.for_model<T: Recountable>(self, take made: T) -> T {
  if self is :before_move { made.recounted(:to_model) } else { made }
}

// Calls `use` with the completion as `for_mirror` returns it. This saves a copy of its contents,
// since only a move has to be converted, and that has none.
pub inline fn Counting.with_one_for_mirror<R: Owned>(
  self,
  said: Completion,
  use: fn(Completion) -> R,
) -> R {
  is_move = said is :full(:move(_, _, _)) | :bare(:move(_, _, _))
  if self is :before_move and is_move { use(@for_mirror(said)) } else { use(said) }
}

// The same for a whole list. It's only copied if the model counts before the move, since its
// contents and snapshots may be large.
pub inline fn Counting.with_all_for_mirror<T: Recountable + Copy, R: Owned>(
  self,
  said: [T],
  use: fn([T]) -> R,
) -> R {
  if self is :after_move { use(said) } else { use(said.map(one => @for_mirror(one))) }
}

type Direction = to_mirror | to_model

fn Direction.convert(self, from: [Int], count: Int, take to: Position) -> Position {
  if self is :to_mirror { landing_of(from, count, to) } else { destination_of(from, count, to) }
}

// A value that may describe a move.
trait Recountable: Owned {
  // Converts the destination, if there is one, for a model that counts it before the move.
  recounted(take self, direction: Direction) -> Self
}

Change is Recountable {
  fn recounted(take self, direction: Direction) -> Change {
    :move(from, count, to) = self else return self
    :move(from, count, direction.convert(from, count, to))
  }
}

Extent is Recountable {
  fn recounted(take self, direction: Direction) -> Extent {
    :move(from, count, to) = self else return self
    :move(from, count, direction.convert(from, count, to))
  }
}

Completion is Recountable {
  fn recounted(take self, direction: Direction) -> Completion {
    match take self {
      :full(change) => :full(change.recounted(direction))
      :bare(extent) => :bare(extent.recounted(direction))
    }
  }
}

Notification is Recountable {
  fn recounted(take self, direction: Direction) -> Notification {
    Notification { announcement: @announcement.recounted(direction), seen: @seen }
  }
}

Announcement is Recountable {
  fn recounted(take self, direction: Direction) -> Announcement {
    match take self {
      :will(extent) => :will(extent.recounted(direction))
      :did(change) => :did(change.recounted(direction))
      :did_bare(extent) => :did_bare(extent.recounted(direction))
    }
  }
}

// The stream, with its destinations counted as the mirror counts them.
pub spec fn Counting.mirrored(self, stream: [Notification]) -> [Notification] {
  if self is :after_move { return stream }

  stream.map(sent => {
    Notification { announcement: @for_mirror(sent.announcement), seen: sent.seen }
  })
}

// What the model's changes make of a tree in turn, or none if one of them is out of range.
pub spec fn Counting.replayed(self, before: [Item], said: [Change]) -> [Item]? {
  if self is :after_move { return replayed(before, said) }

  replayed(before, said.map(change => @for_mirror(change)))
}
