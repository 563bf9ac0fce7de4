// Why a destination that's counted before a move names the same place once it's converted. None of
// this is ever run.

import ./items { Item }
import ./levels { is_past, is_place, row_at, with_run }

// The position is that of one of the `count` items from `from` on, or is beneath one of them.
pub spec fn is_among(position: [Int], from: [Int], count: Int) -> Bool {
  is_past(position, from) and position[from.size - 1] < from[from.size - 1] + count
}

// Taking a run out shifts just the index of its later siblings, and all else stays as it was.
pub proof fn lands_right(
  items: [Item],
  from: [Int],
  count: Int,
  to: [Int],
  rest: [Item],
  landing: [Int],
) {
  spec depth = from.size - 1
  spec is_clear = to == from or not is_among(to, from, count)

  require with_run(items, from, count, []) == rest
  require if is_clear {
    landing
      == if to != from and is_past(to, from) {
        to.with_item_at(depth, to[depth] - count)
      } else {
        to
      }
  }

  claim if is_clear {
    is_place(rest, landing) == is_place(items, to)
      and (to == from or row_at(rest, landing) == row_at(items, to))
      and (to.is_empty()
        or row_at(rest, landing[..to.size - 1]) == row_at(items, to[..to.size - 1]))
  }

  if is_clear and from.size > 1 and to.size > 1 and to[0] == from[0] {
    lands_right(
      items[from[0]].children,
      from[1..],
      count,
      to[1..],
      rest[from[0]].children,
      landing[1..],
    )
  }
}
