// Guesses at the one change that would turn a mirror into what a sketch shows.

import ../stream/changes { Change }
import ../stream/items { Item, find_item, items_from, parent_of }
import ../stream/sketches { Sketch, to_items }

// The guesses come from the first place where the two differ. `announced` is the change that the
// model sent at this step, if it sent one.
pub fn guess_changes(mirror: [Item], goal: Sketch, announced: Change?) -> List<Change> {
  at = goal.first_mismatch(mirror) else return []
  present = items_from(mirror, at) else panic("a mismatch is in range")
  (wanted, is_open) = goal.from_position(at) else panic("a mismatch is among known items")
  surplus = if is_open and present.size > wanted.size { 0 } else { present.size - wanted.size }

  var guesses = List<Change>()
  if surplus > 0 { guesses.push(:remove(at, surplus)) }
  if surplus < 0 and to_items(wanted[..-surplus]) is some(added) {
    guesses.push(:insert(at, added))
  }

  if announced is some(:insert(_, added)) { guesses.push_unique(:insert(at, added)) }
  if announced is some(:reset(_, added)) { guesses.push(:reset(parent_of(at), added)) }
  if announced is some(:reset(parent, _))
      and goal.from_position(parent + [0]) is some((children, false))
      and to_items(children) is some(added) {
    guesses.push_unique(:reset(parent, added))
  }

  values = changed_values(present, wanted)
  if not values.is_empty() { guesses.push(:update(at, values)) }

  // Either the wanted item moved here, or the present one moved away.
  if wanted.first()?.id is some(id) and find_item(mirror, id) is some(from) and from != at {
    source = items_from(mirror, from) else panic("the item was just found there")
    guesses.push(:move(from, if surplus < 0 { -surplus } else { shared_run(source, wanted) }, at))
  }

  if present.first() is some(item) and goal.find(item.id) is some(to) and to != at {
    (target, _) = goal.from_position(to) else panic("the item was just found there")
    guesses.push(:move(at, if surplus > 0 { surplus } else { shared_run(present, target) }, to))
  }

  guesses
}

// Returns the new values of the first items, as far as they're the same items with other values.
fn changed_values(present: [Item], wanted: [Sketch]) -> List<Text> {
  var values = List<Text>()
  for index in 0..shared_run(present, wanted) {
    value = wanted[index].value else break
    if value == present[index].value { break }
    values.push(value)
  }

  values
}

// Counts the first items that are known to be the same ones in both lists.
fn shared_run(items: [Item], sketches: [Sketch]) -> Int {
  for index, item in items {
    if sketches.get(index)?.id != item.id { return index }
  }

  items.size
}
