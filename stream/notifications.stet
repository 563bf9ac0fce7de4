// What a model sends: advance warnings, and the completions that change the mirror.

import ./changes { Change }
import ./items { Item, Position }

// The items that a change covers, without their contents. This is all that a warning says.
pub type Extent =
  | insert(at: Position, count: Int)
  | remove(at: Position, count: Int)
  | move(from: Position, count: Int, to: Position)
  | update(at: Position, count: Int)
  | reset(parent: Position)

// A structural change shifts the positions of other items.
pub table Kind | is_structural: Bool {
  insert       | true
  remove       | true
  move         | true
  update       | false
  reset        | true
}

pub type Announcement = will(Extent) | did(Change)

pub data Notification {
  announcement: Announcement,
  // A snapshot from the moment at which this was sent. Without one, its timing isn't checked.
  seen: List<Item>? = none,
}

pub fn extent_of(change: Change) -> Extent {
  match change {
    :insert(at, added) => :insert(at, added.size)
    :remove(at, count) => :remove(at, count)
    :move(from, count, to) => :move(from, count, to)
    :update(at, values) => :update(at, values.size)
    :reset(parent, _) => :reset(parent)
  }
}

pub fn kind_of(extent: Extent) -> Kind {
  match extent {
    :insert(_, _) => :insert
    :remove(_, _) => :remove
    :move(_, _, _) => :move
    :update(_, _) => :update
    :reset(_) => :reset
  }
}

// Returns the changes that were completed, in order.
pub fn changes_of(notifications: [Notification]) -> List<Change> {
  notifications.filter_map(sent => if sent.announcement is :did(change) { change } else { none })
}

Extent is Shown {
  fn text(self) -> Text {
    match self {
      :insert(at, count) => "insert {count} at {at}"
      :remove(at, count) => "remove {count} at {at}"
      :move(from, count, to) => "move {count} from {from} to {to}"
      :update(at, count) => "update {count} at {at}"
      :reset(parent) if parent.is_empty() => "reset the model"
      :reset(parent) => "reset the children of {parent}"
    }
  }
}

Announcement is Shown {
  fn text(self) -> Text {
    match self {
      :will(extent) => "will {extent}"
      :did(change) => "did {extent_of(change)}"
    }
  }
}
