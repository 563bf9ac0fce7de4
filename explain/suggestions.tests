import ../auditor { did, will }
import ../tests/trees { tree }

test "only a guess that rebuilds the snapshot is kept, and only once" {
  before = tree("a b c")
  after = tree("a c")
  stream = [will(:remove([2], 1)), did(:remove([2], 1))]
  var shortlist = Shortlist.new(before, stream, after, 9)
  for index in [0, 1, 1, 2, 3] {
    shortlist.offer(:unexplained, [Edit { at: 1, count: 1, changes: [:remove([index], 1)] }])
  }

  expect shortlist.accepted.map(kept => kept.corrected) == [[:remove([1], 1)]]
}
