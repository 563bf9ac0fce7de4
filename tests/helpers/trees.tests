// A short way to write snapshots in tests.

import ../../stream/items { Item }

// Reads items such as "a b=2 ( c d ) e", where b has the value 2 and the children c and d.
pub fn tree(text: Str) -> List<Item> {
  var level = List<Item>(), outer = List<List<Item>>()
  for word in text.words() {
    match word {
      "(" => outer.push(level.take())
      ")" => {
        children = replace(edit level, outer.pop() else panic("a ) has no ("))
        level[level.size - 1].children = children
      }
      else => {
        (id, value) = word.cut('=')
        level.push(Item { id, value: value else "" })
      }
    }
  }

  level
}

expect tree("a=1 ( b )") == [Item { id: "a", value: "1", children: [Item { id: "b" }] }]
