// Takes a sketch forward or backward through the completions of a stream.
//
// *Stepping back* goes to before one of the model's changes, and leaves blanks for what that
// removed or overwrote. *Undoing* takes back what was played on the pad, and restores it exactly.

import ./changes { Change }
import ./items { Item, Position, parent_of }
import ./notifications { Completion, Extent, inverse_of }
import ./positions { follow }
import ./sketches { KnownValues, Sketch, blanks, sketch_all, to_items }

// A change whose contents may have blanks in them.
pub type Draft =
  | insert(at: Position, items: List<Sketch>)
  | remove(at: Position, count: Int)
  | move(from: Position, count: Int, to: Position)
  | update(at: Position, count: Int, values: KnownValues)
  | reset(parent: Position, level: Sketch)

pub fn Draft.has_blanks(self) -> Bool {
  match self {
    :insert(_, added) => to_items(added) is none
    :remove(_, _) | :move(_, _, _) => false
    :update(_, count, known) => known.size < count
    :reset(_, level) => level.is_open or to_items(level.children) is none
  }
}

pub type Sketchpad {
  pub readonly sketch: Sketch,
  // How many more blanks it may make.
  spare: Size,
  // What undoes each change that was played or made, for `undo_to`.
  undos: List<Draft> = [],
}

// A state that a sketchpad can go back to.
pub type Mark { undos: Size, spare: Size }

pub fn Sketchpad.new(snapshot: [Item], spare: Size) -> Sketchpad {
  Sketchpad { sketch: Sketch.new(snapshot), spare }
}

// Makes the change, and supposes that any unknown items which it names are there. Returns false if
// it's out of range whatever they are, or the blanks run out. It may have added some by then.
pub fn Sketchpad.play(edit self, completion: Completion) -> Bool {
  if not @make_room_for(completion.extent()) { return false }

  @make(match completion {
    :full(change) => draft_of(change)
    :bare(extent) => blank_draft(extent, edit @spare) else return false
  })
}

// Steps back to before a change, and returns it with the contents that the sketch had for it.
pub fn Sketchpad.step_back(edit self, extent: Extent) -> Draft? {
  if @play(:bare(inverse_of(extent))) { @undos.pop() } else { none }
}

// Steps back too, and checks that the sketch had a full completion's contents. So a state then fits
// the sketch just if the completion could turn it into one that fitted before. Returns false if
// there's no such state, and then the sketch is of no further use.
pub fn Sketchpad.step_back_checking(edit self, completion: Completion) -> Bool {
  match (@step_back(completion.extent()) else return false, completion) {
    (:insert(_, children), :full(:insert(_, added))) =>
      Sketch { children }.first_mismatch(added) is none
    (:reset(_, level), :full(:reset(_, added))) => level.first_mismatch(added) is none
    (:update(_, _, known), :full(:update(_, values))) =>
      known.all((offset, value) => values.get(offset) == value)
    else => true
  }
}

// Takes a snapshot that fits the sketch as the whole truth. This can't be undone.
pub fn Sketchpad.settle(edit self, snapshot: [Item]) { @sketch.settle(snapshot) }

pub fn Sketchpad.mark(self) -> Mark { Mark { undos: @undos.size, spare: @spare } }

// Undoes all that was played since the mark, and the blanks that it added. Returns false if
// the sketch was changed in some other way, so that this can't be done.
pub fn Sketchpad.undo_to(edit self, mark: Mark) -> Bool {
  while @undos.size > mark.undos {
    if apply(edit @sketch, @undos.remove(@undos.size - 1)) is none { return false }
  }

  @spare = mark.spare
  true
}

// Whether some tree would fit both sketches after these completions. It leaves this one as it was.
pub fn Sketchpad.reaches(edit self, goal: Sketch, trial: [Completion]) -> Bool {
  if trial is [only] and leaves_wrong_size(@sketch, goal, only.extent()) { return false }

  mark = @mark()
  is_reached = trial.all(step => @play(step)) and @sketch.first_conflict(goal) is none
  @undo_to(mark) and is_reached
}

// Makes a change among the items that the sketch already has. Returns false if it's out of range.
pub fn Sketchpad.make(edit self, take draft: Draft) -> Bool {
  @undos.push(apply(edit @sketch, draft) else return false)
  true
}

fn Sketchpad.make_room_for(edit self, extent: Extent) -> Bool {
  match extent {
    :insert(at, _) => @make_room(at, 0)
    :remove(at, count) | :update(at, count) => @make_room(at, count)
    :move(from, count, to) => {
      // A destination is counted without the moved items, which are still there.
      var gap = copy to
      @make_room(from, count) and follow(edit gap, :insert(from, count)) and @make_room(gap, 0)
    }
    :reset(parent) => @make_room(parent, 1)
  }
}

fn Sketchpad.make_room(edit self, at: [Int], count: Int) -> Bool {
  end = @sketch.end_toward(at)
  has_room = @sketch.extend_to(at, count, edit @spare)
  if @sketch.from_position(end) is some((added, _)) and not added.is_empty() {
    @undos.push(:remove(end, added.size))
  }

  has_room
}

// Whether a change within one list would leave it with a size that the goal rules out. Most guesses
// do, and this is far quicker than shifting a long list there and back.
fn leaves_wrong_size(sketch: Sketch, goal: Sketch, extent: Extent) -> Bool {
  (at, added, removed) = match extent {
    :insert(place, count) => (place[..], count, 0)
    :remove(place, count) => (place[..], 0, count)
    :move(from, _, to) if parent_of(from) == parent_of(to) => (from[..], 0, 0)
    else => return false
  }

  first = parent_of(at) + [0]
  sketch.from_position(first) is some((ours, false))
    and goal.from_position(first) is some((theirs, false))
    and (if removed == 0 {
      theirs.size - ours.size != added
    } else {
      ours.size - theirs.size != removed
    })
}

// Makes the change, and returns the one that undoes it. If it's out of range, this leaves the
// sketch as it was and returns none.
fn apply(edit sketch: Sketch, take draft: Draft) -> Draft? {
  match take draft {
    :insert(at, added) => {
      count = added.size
      _ = try sketch.splice(at, 0, added)
      :remove(at, count)
    }
    :remove(at, count) => :insert(at, try sketch.splice(at, count, []))
    :move(from, count, to) => {
      moved = try sketch.splice(from, count, [])
      is_in_range = sketch.from_position(to) is not none
      _ = try sketch.splice(if is_in_range { to } else { from }, 0, moved)
      if is_in_range { :move(to, count, from) } else { none }
    }
    :update(at, count, values) => :update(at, count, try sketch.swap_values(at, count, values))
    :reset(parent, level) => :reset(parent, try sketch.swap_children(parent, level))
  }
}

fn draft_of(change: Change) -> Draft {
  match change {
    :insert(at, added) => :insert(at, sketch_all(added))
    :remove(at, count) => :remove(at, count)
    :move(from, count, to) => :move(from, count, to)
    :update(at, values) => {
      var known = Map<Int, Text>()
      for offset, value in values { known[offset] = value }

      :update(at, values.size, known)
    }
    :reset(parent, added) => :reset(parent, Sketch.new(added))
  }
}

fn blank_draft(extent: Extent, edit spare: Size) -> Draft? {
  match extent {
    :insert(at, count) => :insert(at, try blanks(count, edit spare))
    :remove(at, count) => :remove(at, count)
    :move(from, count, to) => :move(from, count, to)
    :update(at, count) => :update(at, count, Map())
    :reset(parent) => :reset(parent, Sketch {})
  }
}
