// Audits streams that have nothing to do with their snapshots. Their numbers are mostly small
// enough to be in range, and their ids often collide.

import auditor { Auditor, Change, Item, Position, did }
import random { Rng }

fn number(edit rng: Rng) -> Int {
  wild = [-1, Int.min_value(), Int.max_value(), Int.max_value() - 1]
  if rng.below(12) == 0 { wild[rng.below(4)] } else { rng.below(3) }
}

fn position(edit rng: Rng) -> Position {
  depths = [0, 1, 1, 1, 1, 2, 2, 3]
  List.filled_by(depths[rng.below(8)], _ => number(edit rng))
}

fn items(edit rng: Rng, depth: Int) -> List<Item> {
  if depth <= 0 { return [] }
  List.filled_by(rng.below(2 * depth + 1), _ => {
    Item { id: "{rng.below(12)}", value: "{rng.below(2)}", children: items(edit rng, depth - 1) }
  })
}

fn change(edit rng: Rng) -> Change {
  at = position(edit rng)
  match rng.below(5) {
    0 => :insert(at, items(edit rng, 1))
    1 => :remove(at, number(edit rng))
    2 => :move(at, number(edit rng), position(edit rng))
    3 => :update(at, items(edit rng, 1).map(item => item.value))
    else => :reset(at, items(edit rng, 1))
  }
}

test "nonsense never crashes the auditor, or spoils its mirror" {
  var rng = random.new(each(0..10)), watcher = Auditor.new([])
  for _ in 0..2000 {
    stream = List.filled_by(rng.below(5), _ => did(change(edit rng)))
    snapshot = items(edit rng, 2)
    report = watcher.audit(stream, snapshot)
    expect "{report}".starts_with("fault: ") != report.is_clean()
    expect watcher.mirror == snapshot
  }
}
