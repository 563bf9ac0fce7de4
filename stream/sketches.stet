// What a snapshot and the last changes before it say about an earlier state of the model.
//
// Undoing a removal brings back items of which nothing is known, and undoing an update forgets a
// value. So a sketch is a tree with blanks in it. A blank matches any item that has the descendants
// that the undone changes named, so a state that fits the sketch replays to the snapshot.

import ./changes { Change }
import ./items { Item, Position, is_within, parent_of, step_out }
import ./levels { is_place }

// An item, or at the root the whole model. A field is none if it's unknown.
pub data Sketch {
  id: Text? = none,
  value: Text? = none,
  children: List<Sketch> = [],
  // Whether other children may follow these.
  is_open: Bool = true,
}

pub fn Sketch.new(snapshot: [Item]) -> Sketch {
  Sketch { children: sketch_all(snapshot), is_open: false }
}

fn sketch_all(items: [Item]) -> List<Sketch> {
  items.map(item => {
    Sketch { id: item.id, value: item.value, children: sketch_all(item.children), is_open: false }
  })
}

// Steps back to before the change. Returns false if the change can't have led to this state, and
// then the sketch is of no further use. Each new blank uses up one of the `spare` items.
pub fn Sketch.undo(edit self, change: Change, edit spare: Size) -> Bool {
  match change {
    :insert(at, added) => @cut(at, added.size, edit spare) is some(cut)
      and Sketch { children: cut }.first_mismatch(added) is none
    :remove(at, count) =>
      blanks(count, edit spare) is some(removed) and @paste(at, removed, edit spare)
    :move(from, count, to) =>
      @cut(to, count, edit spare) is some(moved) and @paste(from, moved, edit spare)
    :update(at, values) => @extend_to(at, values.size, edit spare)
      and @edit_siblings(at, (edit siblings, index) => {
        if not is_within(index, values.size, siblings.size) { return false }
        for offset, value in values {
          if siblings[index + offset].value.take() is some(known) and known != value {
            return false
          }
        }

        true
      })
    :reset(parent, added) => @extend_to(parent, 1, edit spare)
      and @edit_item(parent, (edit item) => {
        if item.first_mismatch(added) is not none { return false }
        item.children.clear()
        item.is_open = true
        true
      })
  }
}

fn Sketch.cut(edit self, at: [Int], count: Int, edit spare: Size) -> List<Sketch>? {
  if not @extend_to(at, count, edit spare) { return none }

  var cut = List<Sketch>()
  is_in_range = @edit_siblings(at, (edit siblings, index) => {
    if not is_within(index, count, siblings.size) { return false }
    cut = List.filled_by(count, offset => replace(edit siblings[index + offset], Sketch {}))
    siblings.remove_range(index, index + count)
    true
  })

  if is_in_range { cut } else { none }
}

fn Sketch.paste(edit self, at: [Int], take pasted: List<Sketch>, edit spare: Size) -> Bool {
  @extend_to(at, 0, edit spare) and @edit_siblings(at, (edit siblings, index) => {
    if not is_within(index, 0, siblings.size) { return false }
    siblings.replace_range(index, index, pasted.take())
    true
  })
}

// Adds the blanks that it takes for there to be `count` items from `at` on, wherever other children
// may follow. Returns false if it finds that those items can't be there.
fn Sketch.extend_to(edit self, at: [Int], count: Int, edit spare: Size) -> Bool {
  decreases at.size

  [index, ..] = at else return true
  needed = index.checked_add(if at.size > 1 { 1 } else { count }) else return false
  if @is_open and needed > @children.size {
    @children.append(blanks(needed - @children.size, edit spare) else return false)
  }

  if at.size == 1 { return true }
  edit child = @children.get(index) else return false

  // allow(deep-input): each level is an item of the snapshot, or uses up a spare one.
  child.extend_to(at[1..], count, edit spare)
}

// Calls `change` with the siblings at a position and its last index. Returns false if their parent
// is out of range, or `change` returns false.
fn Sketch.edit_siblings(edit self, at: [Int], change: fn(edit List<Sketch>, Int) -> Bool) -> Bool {
  index = at.last() else return false
  @edit_item(parent_of(at), (edit parent) => change(edit parent.children, index))
}

fn Sketch.edit_item(edit self, position: [Int], change: fn(edit Sketch) -> Bool) -> Bool {
  [index, ..] = position else return change(edit self)
  edit child = @children.get(index) else return false
  child.edit_item(position[1..], change)
}

// A sketch only grows by these, so `spare` bounds its memory, however wild the counts are.
fn blanks(count: Int, edit spare: Size) -> List<Sketch>? {
  claim (result?.size else 0) + spare == old spare

  if not (0 <= count <= spare) { return none }
  spare -= count
  List.filled(count, Sketch {})
}

// Returns the first position at which the items contradict what's known of this sketch's children.
pub fn Sketch.first_mismatch(self, items: [Item]) -> Position? {
  claim if result is some(at) { is_place(items, at) and @knows(at) }

  (try @mismatch_reversed(items)).reversed()
}

fn Sketch.mismatch_reversed(self, items: [Item]) -> List<Int>? {
  claim if result is some(path) { is_place(items, path.reversed()) and @knows(path.reversed()) }

  for index, sketch in @children {
    item = items.get(index) else return [index]
    if sketch.id is some(id) and id != item.id { return [index] }
    if sketch.value is some(value) and value != item.value { return [index] }
    if sketch.mismatch_reversed(item.children) is some(below) { return step_out(below, index) }
  }

  if items.size > @children.size and not @is_open { [@children.size] } else { none }
}

// Returns the sketch at `position` and its later siblings, and whether others may follow them.
pub fn Sketch.from_position(self, position: [Int]) -> ([Sketch], Bool)? {
  claim (result is not none) == @knows(position)

  [index, ..] = position else return none
  if position.size > 1 {
    return (try @children.get(index)).from_position(position[1..])
  }

  if 0 <= index <= @children.size { (@children[index..], @is_open) } else { none }
}

// The position is that of a sketch, or is just past the last of some siblings.
pub spec fn Sketch.knows(self, position: [Int]) -> Bool {
  index = position.first() else return false
  if position.size == 1 { return 0 <= index <= @children.size }
  @children.get(index) is some(child) and child.knows(position[1..])
}

pub fn Sketch.find(self, id: Str) -> Position? {
  claim if result is some(at) { @knows(at) }

  (try @find_reversed(id)).reversed()
}

fn Sketch.find_reversed(self, id: Str) -> List<Int>? {
  claim if result is some(path) { @knows(path.reversed()) }

  for index, child in @children {
    if child.id is some(known) and known == id { return [index] }
    if child.find_reversed(id) is some(below) { return step_out(below, index) }
  }

  none
}

// Returns none if anything about them is unknown.
pub fn to_items(sketches: [Sketch]) -> List<Item>? {
  var items = List<Item>()
  for sketch in sketches {
    if sketch.is_open { return none }
    children = try to_items(sketch.children)
    items.push(Item { id: try sketch.id, value: try sketch.value, children })
  }

  items
}
