import ../auditor { did, did_bare, will }
import ../tests/helpers/trees { tree }

test "only a guess that rebuilds the snapshot is kept, and only once" {
  before = tree("a b c")
  after = tree("a c")
  stream = [will(:remove([2], 1)), did(:remove([2], 1))]
  var shortlist = Shortlist.new(before, stream, after, :after_move, 9)
  for index in [0, 1, 1, 2, 3] {
    shortlist.offer(:unexplained, [
      Revision { at: 1, count: 1, completions: [:full(:remove([index], 1))] },
    ])
  }

  expect shortlist.accepted.map(kept => kept.corrected) == [[:remove([1], 1)]]
}

test "changes that differ in an id, a value or a number of children print as different lines" {
  texts = ["", "a", "a\n", "a\r", `a\n`, `a", "a`, `a" = "a`]
  var changes = List<Change>()
  for first in texts {
    changes.push(:update([0], [first]))
    for second in texts {
      changes.push(:update([0], [first, second]))
      for children in ["", "x", "x y"] {
        item = Item { id: first, value: second, children: tree(children) }
        changes.extend([:insert([0], [item]), :reset([], [item])])
      }
    }
  }

  suggestion = Suggestion { cause: :unexplained, edits: [], corrected: changes }
  printed = changes.map(change => describe_change(change, suggestion))
  expect Set.of(printed).size == changes.size
  expect printed.all(line => not line.has('\n') and not line.has('\r'))
}

test "a bare guess gets the contents that are settled, and the rest are marked as unknown" {
  (before, after) = (tree("?0:1"), tree("x=1 y=2 ?0:1"))
  stream = [did_bare(:insert([1], 3)), did_bare(:remove([0], 1)), did_bare(:update([1], 1))]
  var shortlist = Shortlist.new(before, stream, after, :after_move, 9)
  for count in 0..5 {
    shortlist.offer(:wrong_index, [
      Revision { at: 0, count: 1, completions: [:bare(:insert([0], count))] },
    ])
  }

  [only] = shortlist.accepted else panic("only a count of 3 fits")
  [:insert(_, [gone, x, y]), :remove(_, _), :update(_, ["2"])] = only.corrected else panic("{only}")
  expect [gone.id, gone.value, y.value].all(text => only.is_unknown(text))
  expect not [x.id, x.value, y.id, "?0:1", ""].any(text => only.is_unknown(text))
  expect describe(only, stream.map(sent => sent.announcement)).lines()[2].trim()
    == `insert 3 at [0]: an unknown item, "x" = "1", "y" = an unknown value`
}
