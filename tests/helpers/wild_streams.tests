// Makes random trees, changes and streams that no real model would. Their numbers are mostly small
// enough to be in range, and their ids often collide.

import auditor { Change, Item, Notification, Options, Position, did, will }
import random { Rng }
import ./plain_audit { changed, warning_for }

pub fn number(edit rng: Rng) -> Int {
  wild = [-1, Int.min_value(), Int.max_value(), Int.max_value() - 1]
  if rng.below(12) == 0 { wild[rng.below(4)] } else { rng.below(3) }
}

pub fn position(edit rng: Rng) -> Position {
  depths = [0, 1, 1, 1, 1, 2, 2, 3]
  List.filled_by(depths[rng.below(8)], _ => number(edit rng))
}

pub fn items(edit rng: Rng, depth: Int) -> List<Item> {
  if depth <= 0 { return [] }
  List.filled_by(rng.below(2 * depth + 1), _ => {
    Item { id: "{rng.below(12)}", value: "{rng.below(2)}", children: items(edit rng, depth - 1) }
  })
}

pub fn change(edit rng: Rng) -> Change {
  at = position(edit rng)
  match rng.below(5) {
    0 => :insert(at, items(edit rng, 1))
    1 => :remove(at, number(edit rng))
    2 => :move(at, number(edit rng), position(edit rng))
    3 => :update(at, items(edit rng, 1).map(item => item.value))
    else => :reset(at, items(edit rng, 1))
  }
}

// Returns a stream and a snapshot that are right often enough to reach every check.
pub fn half_sense(
  edit rng: Rng,
  before: [Item],
  options: Options = Options {},
) -> (List<Notification>, List<Item>) {
  var stream = List<Notification>(), states: List<List<Item>> = [before]
  for _ in 0..rng.below(5) {
    state = states[states.size - 1]
    var made = change(edit rng)
    while changed(state, made, options) is none and rng.below(20) > 0 { made = change(edit rng) }

    for _ in 0..[0, 1, 1, 1, 1, 1, 1, 2][rng.below(8)] {
      warned = if rng.below(10) == 0 { change(edit rng) } else { made }
      stream.push(will(warning_for(warned), glimpse(edit rng, states)))
    }

    states.push(changed(state, made, options) else state)
    stream.push(did(made, glimpse(edit rng, states)))
  }

  if not stream.is_empty() and rng.below(4) == 0 {
    stream.swap(rng.below(stream.size), rng.below(stream.size))
  }

  (stream, glimpse(edit rng, states) else states[states.size - 1])
}

// Usually returns the latest state, and otherwise an earlier one, a random one or none.
fn glimpse(edit rng: Rng, states: [List<Item>]) -> List<Item>? {
  match rng.below(12) {
    0 => items(edit rng, 2)
    1 => states[rng.below(states.size)]
    2..=5 => none
    else => states[states.size - 1]
  }
}
