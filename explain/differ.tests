import ../tests/trees { tree }

fn between(before: Str, after: Str) -> List<Change> {
  changes_between(tree(before), tree(after)) else panic("the ids are unique")
}

expect between("a ( b )", "a ( b )").is_empty()
expect between("a b c d e", "a d") == [:remove([1], 2), :remove([2], 1)]
expect between("a", "x ( y ) z a") == [:insert([0], tree("x ( y ) z"))]
expect between("a b c", "a=1 b=2 c") == [:update([0], ["1", "2"])]
expect between("a b c d", "d a b c") == [:move([3], 1, [0])]
expect between("a b c d", "b c d a") == [:move([0], 1, [3])]
expect between("a b c", "b c ( a )") == [:move([0], 1, [1, 0])]
expect between("a ( b )", "b ( a )") == [:move([0, 0], 1, [1]), :move([0], 1, [0, 0])]

expect between("a ( b )", "x ( b )")
  == [:insert([1], tree("x")), :move([0, 0], 1, [1, 0]), :remove([0], 1)]

expect changes_between(tree("a a"), tree("a")) is none
