// What a snapshot and the last changes before it say about an earlier state of the model.
//
// Undoing a removal brings back items of which nothing is known, and undoing an update forgets a
// value. So a sketch is a tree with blanks in it, and a blank matches anything.

import ../stream/changes { Change }
import ../stream/items { Item, Position, is_within, parent_of }
import ../stream/levels { is_place }

// An item, or at the root the whole model. A field is none if it's unknown.
pub data Sketch { id: Text? = none, value: Text? = none, children: List<Sketch>? = none }

pub fn Sketch.new(snapshot: [Item]) -> Sketch { Sketch { children: sketch_all(snapshot) } }

fn sketch_all(items: [Item]) -> List<Sketch> {
  items.map(item => Sketch { id: item.id, value: item.value, children: sketch_all(item.children) })
}

// Steps back to before the change. Returns false if the change can't have led to this state, and
// then the sketch is of no further use. The caller has to bound the change's count, since this
// makes that many blanks.
pub fn Sketch.undo(edit self, change: Change) -> Bool {
  match change {
    :insert(at, added) => @cut(at, added.size) is some(cut) and mismatch_in(cut, added) is none
    :remove(at, count) => Size.of(count) is some(size) and @paste(at, blanks(size))
    :move(from, count, to) => @cut(to, count) is some(moved) and @paste(from, moved)
    :update(at, values) => @edit_siblings(at, (edit siblings, index) => {
      if not is_within(index, values.size, siblings.size) { return false }
      for offset, value in values {
        if siblings[index + offset].value.take() is some(known) and known != value { return false }
      }

      true
    })
    :reset(parent, added) => @edit_item(parent, (edit item) => {
      children = item.children.take() else return true
      mismatch_in(children, added) is none
    })
  }
}

fn Sketch.cut(edit self, at: [Int], count: Int) -> List<Sketch>? {
  var cut = blanks(try Size.of(count))
  is_in_range = @edit_siblings(at, (edit siblings, index) => {
    if not is_within(index, count, siblings.size) { return false }
    cut = copy siblings[index..index + count]
    siblings.remove_range(index, index + count)
    true
  })

  if is_in_range { cut } else { none }
}

fn Sketch.paste(edit self, at: [Int], pasted: [Sketch]) -> Bool {
  @edit_siblings(at, (edit siblings, index) => {
    if not is_within(index, 0, siblings.size) { return false }
    siblings.replace_range(index, index, copy pasted)
    true
  })
}

// Calls `change` with the siblings at a position and its last index, unless they're unknown.
// Returns false if their parent is out of range, or `change` returns false.
fn Sketch.edit_siblings(edit self, at: [Int], change: fn(edit List<Sketch>, Int) -> Bool) -> Bool {
  index = at.last() else return false
  @edit_item(parent_of(at), (edit parent) => {
    edit siblings = parent.children else return true
    change(edit siblings, index)
  })
}

fn Sketch.edit_item(edit self, position: [Int], change: fn(edit Sketch) -> Bool) -> Bool {
  [index, ..] = position else return change(edit self)
  edit children = @children else return true
  edit child = children.get(index) else return false
  child.edit_item(position[1..], change)
}

fn blanks(count: Size) -> List<Sketch> { List.filled(count, Sketch {}) }

// Returns the first position at which the items contradict what's known of this sketch's children.
pub fn Sketch.first_mismatch(self, items: [Item]) -> Position? {
  claim if result is some(at) { is_place(items, at) and @knows(at) }

  mismatch_in(try @children, items)
}

fn mismatch_in(sketches: [Sketch], items: [Item]) -> Position? {
  claim if result is some(at) { is_place(items, at) and is_known(sketches, at) }

  for index, sketch in sketches {
    item = items.get(index) else return [index]
    if sketch.id is some(id) and id != item.id { return [index] }
    if sketch.value is some(value) and value != item.value { return [index] }
    if sketch.first_mismatch(item.children) is some(below) { return [index] + below }
  }

  if items.size > sketches.size { [sketches.size] } else { none }
}

// Returns the sketch at `position` and its later siblings, if they're known.
pub fn Sketch.from_position(self, position: [Int]) -> [Sketch]? {
  claim (result is not none) == @knows(position)

  [index, ..] = position else return none
  children = try @children
  if position.size > 1 {
    return (try children.get(index)).from_position(position[1..])
  }

  if 0 <= index <= children.size { children[index..] } else { none }
}

// The position is in range, among siblings that are known.
pub spec fn Sketch.knows(self, position: [Int]) -> Bool {
  @children is some(children) and is_known(children, position)
}

spec fn is_known(sketches: [Sketch], position: [Int]) -> Bool {
  index = position.first() else return false
  if position.size == 1 { return 0 <= index <= sketches.size }
  sketches.get(index) is some(sketch)
    and sketch.children is some(children)
    and is_known(children, position[1..])
}

pub fn Sketch.find(self, id: Str) -> Position? {
  claim if result is some(at) { @knows(at) }

  for index, child in try @children {
    if child.id is some(known) and known == id { return [index] }
    if child.find(id) is some(below) { return [index] + below }
  }

  none
}

// Returns none if there's any blank.
pub fn to_items(sketches: [Sketch]) -> List<Item>? {
  var items = List<Item>()
  for sketch in sketches {
    children = try to_items(try sketch.children)
    items.push(Item { id: try sketch.id, value: try sketch.value, children })
  }

  items
}
