// A slow audit that's written from README.md and NOTES.md, and shares no logic with the package.

import auditor { Change, Extent, Item, Notification, Options }

// Which kinds of fault an operation has.
pub data Verdict {
  disagrees: Bool = false,
  has_duplicate: Bool = false,
  is_unpaired: Bool = false,
  is_mistimed: Bool = false,
  is_broad: Bool = false,
}

// Judges a model's first operation, whose completions are all full.
pub fn judge(before: [Item], stream: [Notification], after: [Item], options: Options) -> Verdict {
  has_duplicate = Set.of(ids_in(after)).size < ids_in(after).size
  is_unpaired = not is_paired(stream, options.needs_warnings)
  disagreement = Verdict { disagrees: true, has_duplicate, is_unpaired }

  var state = copy before, shown = ids_in(before), is_mistimed = false, is_broad = false
  for sent in stream {
    if sent.announcement is :did(change) {
      next = changed(state, change, options) else return disagreement
      if is_needless(state, change, shown, options) { is_broad = true }
      shown += ids_in(next)
      state = next
    }

    if sent.seen is some(seen) and seen != state { is_mistimed = true }
  }

  if state != after { return disagreement }
  Verdict {
    has_duplicate,
    is_unpaired,
    is_mistimed,
    is_broad: is_broad and not has_duplicate and not options.allows_broad,
  }
}

pub fn changed(items: [Item], change: Change, options: Options = Options {}) -> List<Item>? {
  match change {
    :insert(at, added) => {
      (left, _, right) = try split(items, at, 0)
      with_level(items, at[..at.size - 1], left + added + right)
    }
    :remove(at, count) => {
      (left, _, right) = try split(items, at, count)
      with_level(items, at[..at.size - 1], left + right)
    }
    :move(from, count, to) if options.counts_before_move => moved_in_place(items, from, count, to)
    :move(from, count, to) => {
      (_, moved, _) = try split(items, from, count)
      changed(try changed(items, :remove(from, count)), :insert(to, moved))
    }
    :update(at, values) => {
      (left, covered, right) = try split(items, at, values.size)
      updated =
        List.filled_by(values.size, index => Item { ..covered[index], value: values[index] })
      with_level(items, at[..at.size - 1], left + updated + right)
    }
    :reset(parent, added) => if level(items, parent) is none {
      none
    } else {
      with_level(items, parent, added)
    }
  }
}

const hole = Item { id: "$hole" }

// Leaves holes in place of the moved items until they're at the destination, so no index shifts.
fn moved_in_place(items: [Item], from: [Int], count: Int, to: [Int]) -> List<Item>? {
  (left, moved, right) = try split(items, from, count)
  holed = with_level(items, from[..from.size - 1], left + moved.map(_ => hole) + right)
  (above, _, below) = try split(holed, to, 0)
  if above.last() == hole and below.first() == hole { return none }
  if split(holed, to[..to.size - 1], 1) is some((_, parent, _)) and parent == [hole] { return none }

  without_holes(try changed(holed, :insert(to, moved)))
}

fn without_holes(items: [Item]) -> List<Item> {
  kept = items.filter(item => item != hole)
  kept.map(item => Item { ..item, children: without_holes(item.children) })
}

fn level(items: [Item], parent: [Int]) -> List<Item>? {
  if parent.is_empty() { items } else { level((try items.get(parent[0])).children, parent[1..]) }
}

fn with_level(take items: List<Item>, parent: [Int], children: [Item]) -> List<Item> {
  if parent.is_empty() { return children }
  items[parent[0]].children = with_level(items[parent[0]].children, parent[1..], children)
  items
}

// Returns the siblings before a run, the run, and those after it.
fn split(items: [Item], at: [Int], count: Int) -> (List<Item>, List<Item>, List<Item>)? {
  start = try at.last()
  siblings = try level(items, at[..at.size - 1])
  end = try start.checked_add(count)
  if not (0 <= start <= end <= siblings.size) { return none }
  (siblings[..start], siblings[start..end], siblings[end..])
}

// `shown` has the ids of every state so far.
fn is_needless(items: [Item], change: Change, shown: [Text], options: Options) -> Bool {
  match change {
    :insert(_, added) => added.is_empty() or ids_in(added).any(id => shown.has(id))
    :remove(_, count) => count == 0
    :move(from, count, to) => {
      past_last = from[..from.size - 1] + [from[from.size - 1] + count]
      count == 0 or to == from or (options.counts_before_move and to == past_last)
    }
    :update(at, values) => {
      (_, covered, _) = split(items, at, values.size) else panic("the update is in range")
      values.is_empty() or List.filled_by(values.size, i => covered[i].value == values[i]).has(true)
    }
    :reset(parent, added) => {
      replaced = ids_in(level(items, parent) else panic("the reset is in range"))
      (replaced.is_empty() and added.is_empty()) or ids_in(added).any(id => shown.has(id))
    }
  }
}

fn is_paired(stream: [Notification], needs_warnings: Bool) -> Bool {
  var awaited = List<Extent>()
  for sent in stream {
    done = match sent.announcement {
      :will(extent) => {
        awaited.push(extent)
        continue
      }
      :did(change) => warning_for(change)
      :did_bare(extent) => extent
    }

    warning = awaited.find(done)
    if warning is some(at) { awaited.remove(at) }
    if done is :update(_, _) { continue }
    if not awaited.is_empty() or (needs_warnings and warning is none) { return false }
  }

  awaited.is_empty()
}

pub fn warning_for(change: Change) -> Extent {
  match change {
    :insert(at, added) => :insert(at, added.size)
    :remove(at, count) => :remove(at, count)
    :move(from, count, to) => :move(from, count, to)
    :update(at, values) => :update(at, values.size)
    :reset(parent, _) => :reset(parent)
  }
}

pub fn ids_in(items: [Item]) -> List<Text> {
  items.flat_map(item => [item.id] + ids_in(item.children))
}
