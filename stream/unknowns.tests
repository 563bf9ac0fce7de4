import ../auditor { did }
import ../tests/helpers/trees { tree }

test "each blank gets a stand-in of its own, until they run out" {
  var stand_ins = StandIns.new("?0:", 4)
  partly_known = Sketch { id: "a", children: [Sketch {}] }
  expect stand_ins.fill(:insert([0], [partly_known])) == :insert([0], tree("a=?0:1 ( ?0:2=?0:3 )"))
  expect stand_ins.fill(:update([0], 2, Map.of_pairs([(1, "x")]))) == :update([0], ["?0:4", "x"])
  expect stand_ins.fill(:update([0], 1, Map())) is none
}

test "only a stand-in is taken for one, even if no prefix was needed" {
  var stand_ins = StandIns.new("?0:", 4)
  _ = stand_ins.fill(:update([0], 1, Map()))
  expect stand_ins.has("?0:1") and not stand_ins.has("?1:1")
  expect not StandIns.new("", 4).has("a")
}

test "the prefix avoids every id and value of the operation" {
  stream = [
    did(:insert([0], tree("?2:1")), tree("a ( b=?3: )")),
    did(:update([0], ["?4:1"])),
    did(:reset([], tree("a=?5:x"))),
  ]
  expect unused_prefix(tree("?0:1"), stream, tree("?1:1")) == "?6:"
  expect unused_prefix(tree("?1:1 ?"), [], []) == "?0:"
}
