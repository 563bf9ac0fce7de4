import ../auditor { did, will }
import ../tests/trees { tree }

test "only a guess that rebuilds the snapshot is kept, and only once" {
  before = tree("a b c")
  after = tree("a c")
  stream = [will(:remove([2], 1)), did(:remove([2], 1))]
  var shortlist = Shortlist.new(before, stream, after, 9)
  for index in [0, 1, 1, 2, 3] {
    shortlist.offer(:unexplained, [Edit { at: 1, count: 1, changes: [:remove([index], 1)] }])
  }

  expect shortlist.accepted.map(kept => kept.corrected) == [[:remove([1], 1)]]
}

test "changes that differ in an id, a value or a number of children print as different lines" {
  texts = ["", "a", "a\n", "a\r", `a\n`, `a", "a`, `a" = "a`]
  var changes = List<Change>()
  for first in texts {
    changes.push(:update([0], [first]))
    for second in texts {
      changes.push(:update([0], [first, second]))
      for children in ["", "x", "x y"] {
        item = Item { id: first, value: second, children: tree(children) }
        changes.extend([:insert([0], [item]), :reset([], [item])])
      }
    }
  }

  printed = changes.map(describe_change)
  expect Set.of(printed).size == changes.size
  expect printed.all(line => not line.has('\n') and not line.has('\r'))
}
