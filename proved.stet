// What a tester can count on, put more plainly than the rules that `is_correct` is made of. This
// file is only here for its proofs.

import ./auditor { Announcement, Auditor, Notification, Options, did, did_bare, is_correct, will }
import ./checks/breadth { is_needless }
import ./checks/duplicates { copies, removal_adds_no_copy }
import ./checks/pairs { is_valid }
import ./checks/recounting { recounted, stream_comes_back }
import ./stream/arrivals { state_has_arrived }
import ./stream/changes { Change, applied, apply, fits }
import ./stream/destinations { Counting, landing_of }
import ./stream/items { Item, Position, ids_of }
import ./stream/landings { is_among, lands_right }
import ./stream/levels { is_place, row_at, run_at, with_run }
import ./stream/notifications { agreement_is_in_range, extent_of, is_full, state_after }

// A duplicate id fails one of the first two operations, even if the model started with it.
pub fn both_pass(
  first: [Item],
  earlier: [Notification],
  before: [Item],
  stream: [Notification],
  snapshot: [Item],
  options: Options,
) -> Bool {
  claim if is_full(earlier) and is_full(stream) {
    result
      == (is_correct(first, earlier, before, options)
        and is_correct(before, stream, snapshot, options)
        and every id: Text {
          copies(ids_of(before), id) <= 1 and copies(ids_of(snapshot), id) <= 1
        })
  }

  var watcher = Auditor.new(first, options)
  watcher.audit(earlier, before).is_clean() and watcher.audit(stream, snapshot).is_clean()
}

// Whatever the last operation sent, a correct one passes.
pub fn passes_after_anything(
  first: [Item],
  wild: [Notification],
  before: [Item],
  stream: [Notification],
  snapshot: [Item],
  options: Options,
) -> Bool {
  claim if is_correct(before, stream, snapshot, options) { result }

  var watcher = Auditor.new(first, options)
  _ = watcher.audit(wild, before)
  watcher.audit(stream, snapshot).is_clean()
}

// A removal at any depth that's warned of, made and then announced raises no false alarm, whatever
// the last operation sent, and whatever state it left the model in.
pub fn honest_removal(
  first: [Item],
  wild: [Notification],
  before: [Item],
  at: Position,
  count: Int,
  after: [Item],
) -> Bool {
  claim if count > 0 and applied(before, :remove(at, count)) == after { result }

  var watcher = Auditor.new(first)
  _ = watcher.audit(wild, before)
  stream = [will(:remove(at, count), before), did(:remove(at, count), after)]
  prove is_valid([1, 0], stream, true)
  prove every id: Text {
    if applied(before, :remove(at, count)) == after {
      copies(ids_of(after), id) <= copies(ids_of(before), id)
    }
  } by {
    removal_adds_no_copy(before, at, count, id)
  }

  watcher.audit(stream, after).is_clean()
}

// A change that's warned of after it was made, or announced before, never passes.
pub fn passes_seeing(
  before: [Item],
  change: Change,
  at_warning: [Item],
  at_completion: [Item],
  after: [Item],
  options: Options,
) -> Bool {
  claim if result { at_warning == before and at_completion == after }

  var watcher = Auditor.new(before, options)
  stream = [will(extent_of(change), at_warning), did(change, at_completion)]
  watcher.audit(stream, after).is_clean()
}

// A bare insertion that passes hides nothing else: the old rows are all there, just as they were,
// around that many new ones.
pub fn bare_insertion_passes(
  before: [Item],
  at: Int,
  count: Int,
  after: [Item],
  options: Options,
) -> Bool {
  claim if result {
    0 <= at <= before.size
      and 0 <= count
      and after.size == before.size + count
      and after[..at] == before[..at]
      and after[at + count..] == before[at..]
  }

  var watcher = Auditor.new(before, options)
  watcher.audit([did_bare(:insert([at], count))], after).is_clean()
}

// Nor can a bare update hide a row that was replaced, or a change to any other value.
pub fn bare_update_passes(
  before: [Item],
  at: Int,
  count: Int,
  after: [Item],
  options: Options,
) -> Bool {
  claim if result {
    after.size == before.size and every index, item in after {
      item.id == before[index].id
        and item.children == before[index].children
        and (at <= index < at + count or item.value == before[index].value)
    }
  }

  var watcher = Auditor.new(before, options)
  watcher.audit([did_bare(:update([at], count))], after).is_clean()
}

// With `counts_before_move`, a move passes only if it's the change that's described next, whether
// it's full or bare.
pub fn move_in_place_passes(
  before: [Item],
  from: Position,
  count: Int,
  to: Position,
  is_bare: Bool,
  after: [Item],
) -> Bool {
  claim if result {
    applied(before, Counting.before_move.for_mirror(Change.move(from, count, to))) == after
  }

  var watcher = Auditor.new(before, Options { needs_warnings: false, counts_before_move: true })
  sent = if is_bare { did_bare(:move(from, count, to)) } else { did(:move(from, count, to)) }
  watcher.audit([sent], after).is_clean()
}

// Such a move is in range just when its source and its destination are there, and the
// destination isn't between the moved items or beneath one. Once they're taken out, they go to a
// place that has the same item and the same parent as the destination had.
pub proof fn destination_is_kept(items: [Item], from: Position, count: Int, to: Position) {
  spec move = Counting.before_move.for_mirror(Change.move(from, count, to))

  claim fits(items, move)
    == (run_at(items, from, count) is not none
      and is_place(items, to)
      and (to == from or not is_among(to, from, count)))
  claim move is :move(source, moved, landing)
    and source == from
    and moved == count
    and if fits(items, move) and with_run(items, from, count, []) is some(rest) {
      (if to == from { landing == from } else { row_at(rest, landing) == row_at(items, to) })
        and row_at(rest, landing[..landing.size - 1]) == row_at(items, to[..to.size - 1])
    }

  if with_run(items, from, count, []) is some(rest) {
    lands_right(items, from, count, to, rest, landing_of(from, count, to))
  }
}

// The option changes the meaning of no other notification.
pub proof fn only_moves_are_converted(announcement: Announcement, counting: Counting) {
  require announcement is not :will(:move(_, _, _))
    | :did(:move(_, _, _))
    | :did_bare(:move(_, _, _))
  claim counting.for_mirror(announcement) == announcement
}

// A correct operation is still correct with `counts_before_move` on, once its destinations are
// counted that way.
pub proof fn recounting_keeps_it_correct(
  before: [Item],
  stream: [Notification],
  after: [Item],
  options: Options,
) {
  require not options.counts_before_move, is_correct(before, stream, after, options)
  claim is_correct(before, recounted(stream), after, Options {
    ..options,
    counts_before_move: true,
  })

  agreement_is_in_range(before, stream, after)
  prove every partners: List<Size?> {
    if is_valid(partners, stream, options.needs_warnings) {
      is_valid(partners, recounted(stream), options.needs_warnings)
        and Counting.before_move.mirrored(recounted(stream)) == stream
    }
  } by {
    stream_comes_back(before, stream, partners, options.needs_warnings)
  }
}

// A view is never left showing old items by a model that completed nothing.
pub proof fn silence_never_passes(
  before: [Item],
  stream: [Notification],
  after: [Item],
  options: Options,
) {
  require every sent in stream { sent.announcement is :will(_) }
  claim if is_correct(before, stream, after, options) { before == after and stream.is_empty() }
}

// No item that a listener saw just before a reset of the whole model is there again just after it.
pub proof fn a_reset_keeps_nothing(
  before: [Item],
  stream: [Notification],
  after: [Item],
  number: Size,
  id: Text,
) {
  require 0 < number < stream.size
  claim if is_correct(before, stream, after, Options {})
      and stream[number].announcement is :did(:reset([], _))
      and stream[number - 1].seen is some(earlier)
      and stream[number].seen is some(later) {
    not (ids_of(earlier).has(id) and ids_of(later).has(id))
  }

  if is_correct(before, stream, after, Options {}) {
    prove if stream[number - 1].seen is some(seen) { state_after(before, stream, number) == seen }
    prove if stream[number].seen is some(seen) { state_after(before, stream, number + 1) == seen }

    // Without these steps, the proof takes a long search.
    prove not is_needless(before, stream, number)
    unfold is_needless(before, stream, number)
    state_has_arrived(before, stream, number, id)
  }
}

// No item that a listener has seen is inserted later in that operation, as though it were new.
pub proof fn nothing_comes_back(
  before: [Item],
  stream: [Notification],
  after: [Item],
  earlier: Size,
  later: Size,
  id: Text,
) {
  require earlier < later < stream.size
  claim if is_correct(before, stream, after, Options {})
      and stream[earlier].seen is some(seen)
      and stream[later].announcement is :did(:insert(_, added)) {
    not (ids_of(seen).has(id) and ids_of(added).has(id))
  }

  if is_correct(before, stream, after, Options {}) {
    prove not is_needless(before, stream, later)
    state_has_arrived(before, stream, earlier + 1, id)
    agreement_is_in_range(before, stream, after)
  }
}

// The rest say what each change does to a list, without the definitions that trees need.

pub fn insert(edit list: List<Item>, at: Int, added: [Item]) -> Bool {
  claim result == (0 <= at <= (old list).size)
  claim if result { list == (old list)[..at] + added + (old list)[at..] }

  apply(edit list, :insert([at], added)) is not none
}

pub fn remove(edit list: List<Item>, at: Int, count: Int) -> Bool {
  claim result == (0 <= at <= at + count <= (old list).size)
  claim if result { list == (old list)[..at] + (old list)[at + count..] }

  apply(edit list, :remove([at], count)) is not none
}

pub fn move(edit list: List<Item>, from: Int, count: Int, to: Int) -> Bool {
  claim result
    == (0 <= from <= from + count <= (old list).size and 0 <= to <= (old list).size - count)
  claim if result {
    rest = (old list)[..from] + (old list)[from + count..]
    list == rest[..to] + (old list)[from..from + count] + rest[to..]
  }

  apply(edit list, :move([from], count, [to])) is not none
}

pub fn move_in_place(edit list: List<Item>, from: Int, count: Int, to: Int) -> Bool {
  spec was = old list
  spec end = from + count

  claim result == (0 <= from <= end <= was.size and (0 <= to <= from or end <= to <= was.size))
  claim if result and to <= from {
    list == was[..to] + was[from..end] + was[to..from] + was[end..]
  }

  claim if result and to >= end {
    list == was[..from] + was[end..to] + was[from..end] + was[to..]
  }

  apply(edit list, Counting.before_move.for_mirror(Change.move([from], count, [to]))) is not none
}

pub fn update(edit list: List<Item>, at: Int, values: [Text]) -> Bool {
  claim result == (0 <= at <= (old list).size - values.size)
  claim if result { is_updated(old list, list, at, values) }

  apply(edit list, :update([at], values)) is not none
}

pub fn reset(edit list: List<Item>, added: [Item]) -> Bool {
  claim result and list == added

  apply(edit list, :reset([], added)) is not none
}

// Whether the items from `at` on have taken these values, and nothing else has changed.
spec fn is_updated(before: [Item], after: [Item], at: Int, values: [Text]) -> Bool {
  after.size == before.size and every index, item in after {
    item.id == before[index].id
      and item.children == before[index].children
      and item.value
        == if at <= index < at + values.size { values[index - at] } else { before[index].value }
  }
}
