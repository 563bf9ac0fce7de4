// A tree with blanks in it, for a state of the model that's only partly known.
//
// A bare completion brings items or values of which nothing is known, and so does stepping back
// over a removal or an update. A blank matches any item with the descendants that other changes
// named.
//
// These words each mean one thing throughout the package:
// - An id, a value or an item is *unknown* if nothing that's been read so far settles it. This is
//   the word that reports use.
// - A *blank* holds the place of an unknown item in a sketch. A snapshot may settle it later.
// - An item is *unseen* if the operation needs it, but no snapshot ever shows it. So there may be
//   as many blanks as the snapshots have items, and `most_unseen` more.
// - A *stand-in* is a text that's made up for an id or a value that stays unknown, since a change
//   needs one. An item takes two. A report's suggestions hold at most `most_stand_ins`.
// - What's left of such a budget of blanks or stand-ins is *spare*.

import ./items { Item, Position, has_dwindled, is_within, parent_of, step_out }
import ./levels { is_place }

// An item, or at the root the whole model. A field is none if it's unknown.
pub data Sketch {
  id: Text? = none,
  value: Text? = none,
  children: List<Sketch> = [],
  // Whether other children may follow these.
  is_open: Bool = true,
}

pub fn Sketch.new(snapshot: [Item]) -> Sketch {
  Sketch { children: sketch_all(snapshot), is_open: false }
}

pub fn sketch_all(items: [Item]) -> List<Sketch> {
  items.map(item => {
    Sketch { id: item.id, value: item.value, children: sketch_all(item.children), is_open: false }
  })
}

// Makes this sketch's children just these items. It keeps the texts that it already has, so those
// have to fit.
pub fn Sketch.settle(edit self, items: [Item]) {
  @children.truncate(items.size)
  @children.grow_to(items.size, Sketch {})
  @is_open = false
  for index, item in items {
    edit child = @children[index]
    if child.id is none { child.id = item.id }
    if child.value is none { child.value = item.value }
    child.settle(item.children)
  }
}

// Puts `added` in place of `count` sketches from `at` on, and returns those. This and the next two
// change nothing and return none if they're out of range.
pub fn Sketch.splice(edit self, at: [Int], count: Int, take added: List<Sketch>) -> List<Sketch>? {
  index = try at.last()
  @edit_item(parent_of(at), (edit parent) => {
    edit siblings = parent.children
    if not is_within(index, count, siblings.size) { return none }
    cut = List.filled_by(count, offset => replace(edit siblings[index + offset], Sketch {}))
    was = siblings.size
    siblings.replace_range(index, index + count, added.take())
    if has_dwindled(was, siblings.size) { siblings.shrink_to_fit() }
    cut
  })
}

// The values that are known among some siblings, by their offsets from the first. Unknown ones are
// left out, so that many bare updates of a long list take no memory.
pub type KnownValues = Map<Int, Text>

// Gives new values to `count` sketches from `at` on, and returns their old ones.
pub fn Sketch.swap_values(edit self, at: [Int], count: Int, values: KnownValues) -> KnownValues? {
  index = try at.last()
  @edit_item(parent_of(at), (edit parent) => {
    if not is_within(index, count, parent.children.size) { return none }
    var previous = Map<Int, Text>()
    for offset in 0..count {
      if replace(edit parent.children[index + offset].value, values.get(offset)) is some(known) {
        previous[offset] = known
      }
    }

    previous
  })
}

// Gives the children of `level` to the item at `parent`, and returns a sketch of its old ones.
pub fn Sketch.swap_children(edit self, parent: [Int], take level: Sketch) -> Sketch? {
  @edit_item(parent, (edit item) => Sketch {
    children: replace(edit item.children, level.children.take()),
    is_open: replace(edit item.is_open, level.is_open),
  })
}

fn Sketch.edit_item<T: Owned>(edit self, position: [Int], change: fn(edit Sketch) -> T?) -> T? {
  [index, ..] = position else return change(edit self)
  edit child = try @children.get(index)
  child.edit_item(position[1..], change)
}

// Adds the blanks that it takes for there to be `count` items from `at` on, wherever other children
// may follow. Returns false if it finds that those items can't be there.
pub fn Sketch.extend_to(edit self, at: [Int], count: Int, edit spare: Size) -> Bool {
  decreases at.size

  [index, ..] = at else return true
  needed = index.checked_add(if at.size > 1 { 1 } else { count }) else return false
  if @is_open and needed > @children.size {
    @children.append(blanks(needed - @children.size, edit spare) else return false)
  }

  if at.size == 1 { return true }
  edit child = @children.get(index) else return false

  // allow(deep-input): each level is an item of the snapshot, or uses up a spare blank.
  child.extend_to(at[1..], count, edit spare)
}

// Returns the first place on the way to `position` that's past the known items, or else the place
// that's past its known siblings.
pub fn Sketch.end_toward(self, position: [Int]) -> Position {
  var level: [Sketch] = @children, end = List<Int>()
  for index in parent_of(position) {
    level = (level.get(index) else break).children
    end.push(index)
  }

  end + [level.size]
}

// A sketch only grows by these, so `spare` bounds its memory, however wild the counts are.
pub fn blanks(count: Int, edit spare: Size) -> List<Sketch>? {
  claim (result?.size else 0) + spare == old spare

  if not (0 <= count <= spare) { return none }
  spare -= count
  List.filled(count, Sketch {})
}

// Returns the first position at which the items contradict what's known of this sketch's children.
pub fn Sketch.first_mismatch(self, items: [Item]) -> Position? {
  claim if result is some(at) { is_place(items, at) and @knows(at) }

  (try @mismatch_reversed(items)).reversed()
}

fn Sketch.mismatch_reversed(self, items: [Item]) -> List<Int>? {
  claim if result is some(path) { is_place(items, path.reversed()) and @knows(path.reversed()) }

  for index, sketch in @children {
    item = items.get(index) else return [index]
    if sketch.id is some(id) and id != item.id { return [index] }
    if sketch.value is some(value) and value != item.value { return [index] }
    if sketch.mismatch_reversed(item.children) is some(below) { return step_out(below, index) }
  }

  if items.size > @children.size and not @is_open { [@children.size] } else { none }
}

// Returns the first position at which no tree could fit both sketches.
pub fn Sketch.first_conflict(self, other: Sketch) -> Position? {
  (try @conflict_reversed(other)).reversed()
}

fn Sketch.conflict_reversed(self, other: Sketch) -> List<Int>? {
  for index, ours in @children {
    theirs = other.children.get(index) else return if other.is_open { none } else { [index] }
    if are_in_conflict(ours.id, theirs.id) or are_in_conflict(ours.value, theirs.value) {
      return [index]
    }

    if ours.conflict_reversed(theirs) is some(below) { return step_out(below, index) }
  }

  if other.children.size > @children.size and not @is_open { [@children.size] } else { none }
}

// Whether both are known, and they aren't the same.
pub fn are_in_conflict(ours: Text?, theirs: Text?) -> Bool {
  ours is some(left) and theirs is some(right) and left != right
}

// Returns the sketch at `position` and its later siblings, and whether others may follow them.
pub fn Sketch.from_position(self, position: [Int]) -> ([Sketch], Bool)? {
  claim (result is not none) == @knows(position)

  [index, ..] = position else return none
  if position.size > 1 {
    return (try @children.get(index)).from_position(position[1..])
  }

  if 0 <= index <= @children.size { (@children[index..], @is_open) } else { none }
}

// The position is that of a sketch, or is just past the last of some siblings.
pub spec fn Sketch.knows(self, position: [Int]) -> Bool {
  index = position.first() else return false
  if position.size == 1 { return 0 <= index <= @children.size }
  @children.get(index) is some(child) and child.knows(position[1..])
}

pub fn Sketch.find(self, id: Str) -> Position? {
  claim if result is some(at) { @knows(at) }

  (try @find_reversed(id)).reversed()
}

fn Sketch.find_reversed(self, id: Str) -> List<Int>? {
  claim if result is some(path) { @knows(path.reversed()) }

  for index, child in @children {
    if child.id is some(known) and known == id { return [index] }
    if child.find_reversed(id) is some(below) { return step_out(below, index) }
  }

  none
}

// Returns none if anything about them is unknown.
pub fn to_items(sketches: [Sketch]) -> List<Item>? {
  var items = List<Item>()
  for sketch in sketches {
    if sketch.is_open { return none }
    children = try to_items(sketch.children)
    items.push(Item { id: try sketch.id, value: try sketch.value, children })
  }

  items
}
