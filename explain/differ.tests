import ../auditor { Options, did }
import ../tests/helpers/plain_audit { Verdict, ids_in, judge }
import ../tests/helpers/trees { tree }

fn between(before: Str, after: Str) -> List<Change> {
  changes_between(tree(before), tree(after)) else panic("the ids are unique")
}

expect between("a ( b )", "a ( b )").is_empty()
expect between("a b c d e", "a d") == [:remove([1], 2), :remove([2], 1)]
expect between("a", "x ( y ) z a") == [:insert([0], tree("x ( y ) z"))]
expect between("a b c", "a=1 b=2 c") == [:update([0], ["1", "2"])]
expect between("a b c d", "d a b c") == [:move([3], 1, [0])]
expect between("a b c d", "b c d a") == [:move([0], 1, [3])]
expect between("a b c", "b c ( a )") == [:move([0], 1, [1, 0])]
expect between("a ( b )", "b ( a )") == [:move([0, 0], 1, [1]), :move([0], 1, [0, 0])]

expect between("a ( b )", "x ( b )")
  == [:insert([1], tree("x")), :move([0, 0], 1, [1, 0]), :remove([0], 1)]

expect changes_between(tree("a a"), tree("a")) is none

// Returns every tree that has `size` items, named from `ids` with none used twice.
fn all_trees(size: Int, ids: [Text]) -> List<List<Item>> {
  if size == 0 { return [[]] }

  var trees = List<List<Item>>()
  for id in ids {
    others = ids.filter(other => other != id)
    for below in 0..size {
      for children in all_trees(below, others) {
        unused = others.filter(other => not ids_in(children).has(other))
        for siblings in all_trees(size - 1 - below, unused) {
          trees.push([Item { id, value: "{below % 2}", children }] + siblings)
        }
      }
    }
  }

  trees
}

test "the changes between any two small trees are right, and aren't too broad" {
  old_ids = List.filled_by(each(0..=4), index => "n{index}")
  afters = all_trees(each(0..=4), old_ids + ["x"])
  for before in all_trees(old_ids.size, old_ids).filter(items => ids_in(items) == old_ids) {
    for after in afters {
      changes = changes_between(before, after) else panic("the ids are unique")
      stream = changes.map(change => did(change))
      expect judge(before, stream, after, Options { needs_warnings: false }) == Verdict {}
    }
  }
}
