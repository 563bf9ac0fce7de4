// What a model sends: advance warnings, and the completions that change the mirror.

import ./changes { Change, applied, replayed }
import ./items { Item, Position }

// The items that a change covers, without their contents. This is all that a warning or a bare
// completion says.
pub type Extent =
  | insert(at: Position, count: Int)
  | remove(at: Position, count: Int)
  | move(from: Position, count: Int, to: Position)
  | update(at: Position, count: Int)
  | reset(parent: Position)

// A structural change shifts the positions of other items.
pub table Kind | is_structural: Bool {
  insert       | true
  remove       | true
  move         | true
  update       | false
  reset        | true
}

// A full completion gives the items or values that its change brought. A bare one leaves them out.
pub type Completion = full(Change) | bare(Extent)

pub type Announcement = will(Extent) | did(Change) | did_bare(Extent)

pub data Notification {
  announcement: Announcement,
  // A snapshot from the moment at which this was sent. Without one, its timing isn't checked.
  seen: List<Item>? = none,
}

pub fn extent_of(change: Change) -> Extent {
  match change {
    :insert(at, added) => :insert(at, added.size)
    :remove(at, count) => :remove(at, count)
    :move(from, count, to) => :move(from, count, to)
    :update(at, values) => :update(at, values.size)
    :reset(parent, _) => :reset(parent)
  }
}

pub fn Completion.extent(self) -> Extent {
  match self {
    :full(change) => extent_of(change)
    :bare(extent) => extent
  }
}

// Returns the extent of the change that this completes, without copying its contents.
pub fn Announcement.completed_extent(self) -> Extent? {
  match self {
    :will(_) => none
    :did(change) => extent_of(change)
    :did_bare(extent) => extent
  }
}

// Returns the extent of the change that undoes this one.
pub fn inverse_of(extent: Extent) -> Extent {
  match extent {
    :insert(at, count) => :remove(at, count)
    :remove(at, count) => :insert(at, count)
    :move(from, count, to) => :move(to, count, from)
    :update(_, _) | :reset(_) => extent
  }
}

pub fn kind_of(extent: Extent) -> Kind {
  match extent {
    :insert(_, _) => :insert
    :remove(_, _) => :remove
    :move(_, _, _) => :move
    :update(_, _) => :update
    :reset(_) => :reset
  }
}

pub fn has_bare(stream: [Notification]) -> Bool {
  claim result == not is_full(stream)

  stream.any(sent => sent.announcement is :did_bare(_))
}

pub fn positions_of(extent: Extent) -> List<Position> {
  match extent {
    :insert(at, _) | :remove(at, _) | :update(at, _) | :reset(at) => [at]
    :move(from, _, to) => [from, to]
  }
}

pub fn count_of(extent: Extent) -> Int? {
  match extent {
    :insert(_, count) | :remove(_, count) | :move(_, count, _) | :update(_, count) => count
    :reset(_) => none
  }
}

// Returns the completions, in order.
pub fn completions_of(stream: [Notification]) -> List<Completion> {
  claim result == said_in(stream)

  stream.filter_map(sent => completion_of(sent.announcement))
}

pub fn completion_of(announcement: Announcement) -> Completion? {
  match announcement {
    :will(_) => none
    :did(change) => :full(change)
    :did_bare(extent) => :bare(extent)
  }
}

// Whether the change is what the completion says, with any contents if that's bare.
pub fn fills(change: Change, completion: Completion) -> Bool {
  match completion {
    :full(said) => change == said
    :bare(extent) => extent_of(change) == extent
  }
}

// Returns the changes of the full completions, in order.
pub fn changes_of(notifications: [Notification]) -> List<Change> {
  claim result == completed(notifications)

  notifications.filter_map(sent => if sent.announcement is :did(change) { change } else { none })
}

Extent is Shown {
  fn text(self) -> Text {
    match self {
      :insert(at, count) => "insert {count} at {at}"
      :remove(at, count) => "remove {count} at {at}"
      :move(from, count, to) => "move {count} from {from} to {to}"
      :update(at, count) => "update {count} at {at}"
      :reset(parent) if parent.is_empty() => "reset the model"
      :reset(parent) => "reset the children of {parent}"
    }
  }
}

Announcement is Shown {
  fn text(self) -> Text {
    match self {
      :will(extent) => "will {extent}"
      :did(change) => "did {extent_of(change)}"
      :did_bare(extent) => "did {extent}"
    }
  }
}

// None of the stream's completions is bare. The definitions below are only meant for such streams.
pub spec fn is_full(stream: [Notification]) -> Bool {
  every sent in stream { sent.announcement is not :did_bare(_) }
}

// The stream's completions, whether they're full or bare.
pub spec fn said_in(stream: [Notification]) -> [Completion] {
  stream.filter_map(sent => match sent.announcement {
    :will(_) => none
    :did(change) => Completion.full(change)
    :did_bare(extent) => Completion.bare(extent)
  })
}

// The changes that a stream completes, in order.
pub spec fn completed(stream: [Notification]) -> [Change] {
  claim result
    == stream.filter_map(sent => if sent.announcement is :did(change) { change } else { none })

  last = stream.last() else return []
  earlier = completed(stream[..stream.size - 1])
  if last.announcement is :did(change) { earlier + [change] } else { earlier }
}

// The state that the first `count` notifications announce, or none if one is out of range.
pub spec fn state_after(before: [Item], stream: [Notification], count: Int) -> [Item]? {
  require 0 <= count <= stream.size
  claim result == replayed(before, completed(stream[..count]))

  if count == 0 { return before }
  state = try state_after(before, stream, count - 1)
  if stream[count - 1].announcement is :did(change) { applied(state, change) } else { state }
}

// The stream's completions turn `before` into the snapshot.
pub spec fn agrees(before: [Item], stream: [Notification], snapshot: [Item]) -> Bool {
  replayed(before, completed(stream)) == snapshot
}

// Every completion is in range when its turn comes.
pub spec fn is_in_range(before: [Item], stream: [Notification]) -> Bool {
  every count in 0..=stream.size { state_after(before, stream, count) is not none }
}

pub proof fn agreement_is_in_range(before: [Item], stream: [Notification], snapshot: [Item]) {
  claim if agrees(before, stream, snapshot) { is_in_range(before, stream) }

  prove every count in 0..=stream.size {
    if state_after(before, stream, count) is none {
      state_after(before, stream, stream.size) is none
    }
  } by {
    stays_out_of_range(before, stream, count, stream.size)
  }
}

proof fn stays_out_of_range(before: [Item], stream: [Notification], count: Int, later: Int) {
  require 0 <= count <= later <= stream.size
  claim if state_after(before, stream, count) is none { state_after(before, stream, later) is none }

  if count < later { stays_out_of_range(before, stream, count, later - 1) }
}
