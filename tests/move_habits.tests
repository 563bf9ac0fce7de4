// Habits that affect just one end of every move.

import auditor { Auditor, Change, Options, Report, did, did_bare }
import ./plain_audit { warning_for }
import ./trees { tree }

// Returns moves of one row, each from its first index to its second.
fn moves(ends: [(Int, Int)]) -> List<Change> { ends.map(((from, to)) => :move([from], 1, [to])) }

// A test that calls this runs with the moves full and bare, and counted both ways. That makes no
// difference to a move up the list.
fn audited(sent: [Change], after: Str) -> Report {
  is_bare = each(false, true)
  options = Options { needs_warnings: false, counts_before_move: each(false, true) }
  var watcher = Auditor.new(tree("a b c d e f"), options)
  stream = sent.map(move => if is_bare { did_bare(warning_for(move)) } else { did(move) })
  watcher.audit(stream, tree(after))
}

test "rows that move to the top may give the indexes that they had before the operation" {
  expect "{audited(moves([(5, 0), (3, 0), (1, 0)]), "b d f a c e")}" == """
    fault: at [0], the mirror has "f", but the model has "b"
    suggestion: an index was taken before an earlier removal, insertion or move
      in place of #1 (did move 1 from [3] to [0]), announce:
        move 1 from [4] to [0]
      in place of #2 (did move 1 from [1] to [0]), announce:
        move 1 from [3] to [0]
    """
}

test "every destination may be one too high, or every source one too low" {
  sent = moves(each([(5, 1), (4, 2), (5, 4)], [(4, 0), (3, 1), (4, 3)]))
  expect audited(sent, "f d a e b c").suggestions.any(offer => {
    offer.cause == :index_off_by_one and offer.corrected == moves([(5, 0), (4, 1), (5, 3)])
  })
}
