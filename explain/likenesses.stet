// Fills a sketch's blanks so that it looks much like a snapshot that it doesn't quite fit.

import ../stream/items { Item }
import ../stream/sketches { Sketch }

// Each blank becomes an item that the snapshot has under the same parent, and the sketch has
// nowhere else. Returns none if there are too few of those.
pub fn likeness(sketch: Sketch, snapshot: [Item]) -> List<Item>? {
  var painter = Painter {}
  painter.note_real(snapshot)
  painter.note_used(sketch)
  painter.fill_children(sketch, snapshot)
}

type Painter { real: Map<Str, read Item> = Map(), used: Set<Text> = Set() }

fn Painter.note_real(edit self, items: [Item]) {
  from items

  for item in items {
    @real[item.id] = item
    @note_real(item.children)
  }
}

fn Painter.note_used(edit self, sketch: Sketch) {
  if sketch.id is some(id) { @used.add(id) }
  for child in sketch.children { @note_used(child) }
}

// `siblings` are the children that this item has in the snapshot.
fn Painter.fill_children(edit self, parent: Sketch, siblings: [Item]) -> List<Item>? {
  var places = Map<Str, Size>()
  for index, item in siblings { places[item.id] = index }

  var items = List<Item>(), next = 0
  for sketch in parent.children {
    later = siblings.last_items(max(siblings.size - next, 0))
    id = try (sketch.id else @first_unused(later) else @first_unused(siblings))
    if places.get(id) is some(index) { next = index + 1 }

    // allow(may-not-terminate): each call goes down the sketch, or uses up an id of the snapshot.
    items.push(try @fill(sketch, id))
  }

  if parent.is_open {
    for item in siblings {
      if not @used.has(item.id) { items.push(try @fill(Sketch {}, item.id)) }
    }
  }

  items
}

fn Painter.first_unused(self, items: [Item]) -> Text? {
  items.first_where(item => not @used.has(item.id))?.id
}

fn Painter.fill(edit self, sketch: Sketch, id: Str) -> Item? {
  @used.add(id)

  // An item that the snapshot lacks has to be removed, so its value doesn't matter.
  real = @real.get(id)
  value = sketch.value else real?.value else ""
  Item { id, value, children: try @fill_children(sketch, real?.children else []) }
}
