// Stand-ins for the ids and values that no snapshot settles. Each is different, so none of them
// makes a change too broad.

import ./changes { Change }
import ./items { Item }
import ./notifications { Completion, Notification, extent_of, fills }
import ./sketches { Sketch }
import ./sketchpads { Draft }

// Makes up to `most` stand-ins, which all start with the prefix.
pub type StandIns {
  prefix: Text,
  most: Size,
  pub readonly made: Size = 0,
  pub readonly has_run_out: Bool = false,
} where made <= most

pub fn StandIns.new(take prefix: Text, most: Size) -> StandIns { StandIns { prefix, most } }

pub fn StandIns.spare(self) -> Size { @most - @made }

// Whether an id or a value of the operation's changes is one of these stand-ins.
pub fn StandIns.has(self, text: Str) -> Bool { @made > 0 and text.starts_with(@prefix) }

// Returns the completion's change, which for a bare one is made from its draft.
pub fn StandIns.complete(edit self, completion: Completion, draft: read Draft?) -> Change? {
  claim if result is some(change) { fills(change, completion) }

  match completion {
    :full(change) => change

    // A move has no contents, and its draft may count the destination another way.
    :bare(:move(from, count, to)) => :move(from, count, to)
    :bare(extent) => {
      change = try @fill(try draft)
      if extent_of(change) == extent { change } else { none }
    }
  }
}

// Puts a stand-in in each of the draft's blanks. Returns none if they run out.
pub fn StandIns.fill(edit self, draft: Draft) -> Change? {
  match draft {
    :insert(at, added) => :insert(at, try @fill_items(added))
    :remove(at, count) => :remove(at, count)
    :move(from, count, to) => :move(from, count, to)
    :update(at, count, known) => {
      var values = List<Text>()
      for offset in 0..count { values.push(try @fill_text(known.get(offset))) }

      :update(at, values)
    }
    :reset(parent, level) => :reset(parent, try @fill_items(level.children))
  }
}

fn StandIns.fill_items(edit self, sketches: [Sketch]) -> List<Item>? {
  var items = List<Item>()
  for sketch in sketches {
    items.push(Item {
      id: try @fill_text(sketch.id),
      value: try @fill_text(sketch.value),
      children: try @fill_items(sketch.children),
    })
  }

  items
}

fn StandIns.fill_text(edit self, take known: Text?) -> Text? {
  if known is not none { return known }
  if @made >= @most {
    @has_run_out = true
    return none
  }

  @made += 1
  "{@prefix}{@made}"
}

// Returns a prefix such as "?0:" that none of the operation's ids or values starts with.
pub fn unused_prefix(before: [Item], stream: [Notification], snapshot: [Item]) -> Text {
  var taken = Set<Text>()
  add_prefixes(edit taken, before)
  add_prefixes(edit taken, snapshot)
  for sent in stream {
    if sent.seen is some(seen) { add_prefixes(edit taken, seen) }
    if sent.announcement is :did(:insert(_, added) | :reset(_, added)) {
      add_prefixes(edit taken, added)
    } else if sent.announcement is :did(:update(_, values)) {
      for value in values { add_prefix(edit taken, value) }
    }
  }

  // If each of the lower numbers is taken, then those are all that's taken.
  var number = 0
  while number < taken.size and taken.has("?{number}") { number += 1 }

  "?{number}:"
}

fn add_prefixes(edit taken: Set<Text>, items: [Item]) {
  for item in items {
    add_prefix(edit taken, item.id)
    add_prefix(edit taken, item.value)
    add_prefixes(edit taken, item.children)
  }
}

fn add_prefix(edit taken: Set<Text>, text: Str) {
  if text.starts_with("?") { taken.add(text.cut(':').0) }
}
