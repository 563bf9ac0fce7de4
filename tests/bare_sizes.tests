// Bare streams with wild numbers. test/sizes.sh has the largest ones.

import auditor { Auditor, Extent, Item, Options, did, did_bare }
import random
import ./helpers/audits { audited, bare }
import ./helpers/plain_audit { judge, warning_for }
import ./helpers/wild_streams { change, items, number, position }

test "bare nonsense never crashes the auditor, and any suggestion for it works" {
  options = Options { needs_warnings: false }
  var rng = random.new(each(0..4)), watcher = Auditor.new([], options)
  for _ in 0..1000 {
    stream = List.filled_by(rng.below(5), _ => match rng.below(6) {
      0 => did(change(edit rng))
      1 => did_bare(:insert(position(edit rng), number(edit rng)))
      2 => did_bare(:update(position(edit rng), number(edit rng)))
      else => did_bare(warning_for(change(edit rng)))
    })

    (before, snapshot) = (copy watcher.mirror, items(edit rng, 2))
    report = watcher.audit(stream, snapshot)
    expect "{report}".starts_with("fault: ") != report.is_clean() and not "{report}".has('?')
    expect watcher.mirror == snapshot
    for offer in report.suggestions {
      expect not judge(before, offer.corrected.map(made => did(made)), snapshot, options).disagrees
    }
  }
}

test "a count or an index that's far too large takes no memory, even beneath an unknown item" {
  far = each(1 << 32, 1 << 48, Int.max_value())
  wild = each(
    Extent.insert([0, 0], far),
    :insert([0, far], 1),
    :remove([0, 0], far),
    :move([0, 0], far, [1]),
    :move([0, 0], 1, [0, far]),
    :update([0, 0], far),
    :reset([0, far]),
  )
  stream = bare([:insert([0], 1), wild, :remove([0], 1)])
  expect audited("", stream, "").faults == [:out_of_range(1)]
}

test "a wild count in a long stream is explained in time" {
  extents = [Extent.insert([0], 900_000)] + List.filled(300, Extent.insert([0], 1))
  var watcher = Auditor.new([], Options { needs_warnings: false })
  after = List.filled_by(305, index => Item { id: "{index}" })
  report = watcher.audit(bare(extents), after)
  expect report.suggestions.any(offer => warning_for(offer.corrected[0]) == :insert([0], 5))
}

test "a mistake is still found in a long stream that really has many unseen items" {
  padding = List.filled(500, Extent.update([0], 1))
  extents = [Extent.insert([2], 10_000), :remove([2], 10_000), :remove([0], 1)] + padding
  expect audited("a b", bare(extents), "a").suggestions[0].cause == :index_off_by_one
}
