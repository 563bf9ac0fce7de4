// Corrections to a stream, and the check that each one has to pass before it's offered.

import json { quote }
import ../checks/faults { cite, list_some }
import ../stream/changes { Change, rebuilds, replayed }
import ../stream/items { Item }
import ../stream/notifications { Announcement, Notification, changes_of, completed, extent_of }

// Suggestions are listed in this order, which puts the more specific causes first.
pub table Cause     | summary: Str {
  stale_index       | "an index was taken before an earlier removal, insertion or move"
  stale_destination | "a move's destination was counted before its items were taken out"
  reversed_move     | "a move's source and destination are swapped"
  index_off_by_one  | "an index is off by one"
  count_off_by_one  | "a count is off by one"
  end_as_count      | "the end of a range was given as its count"
  wrong_order       | "changes were announced in the wrong order"
  repeated          | "a change was announced twice"
  spurious          | "a change was announced but not made"
  wrong_parent      | "a position has the wrong parent"
  wrong_index       | "an index is wrong"
  wrong_count       | "a count is wrong"
  wrong_contents    | "the announced items or values aren't the model's"
  missing           | "a change wasn't announced"
  wrong_kind        | "a change was announced as another kind"
  too_broad         | "narrower notifications would do"
  unexplained       | "no common mistake fits"
}

// Says to announce `changes` in place of the `count` notifications from index `at` on.
pub data Edit { at: Size, count: Size, changes: List<Change> }

pub data Suggestion {
  cause: Cause,
  // These are in order, and don't overlap. They leave it to the reader to mend the warnings too.
  edits: List<Edit>,
  // All of the operation's changes, once the edits are made.
  corrected: List<Change>,
}

pub fn apply_edits(stream: [Notification], edits: [Edit]) -> List<Change> {
  claim are_in_order(edits, stream.size) and result == edited(stream, edits, stream.size)

  var corrected = List<Change>(), next = 0
  for done, step in edits {
    invariant next == end_of(edits[..done]) and are_in_order(edits[..done], next)
    invariant corrected == edited(stream, edits[..done], next)

    corrected.append(changes_of(stream[next..step.at]))
    corrected.extend(step.changes)
    next = step.at + step.count
  }

  corrected + changes_of(stream[next..])
}

// Collects the suggestions for one operation. A search may offer it any guess.
pub type Shortlist {
  pub readonly before: [Item],
  pub readonly stream: [Notification],
  pub readonly snapshot: [Item],
  most_per_cause: Size,
  pub readonly accepted: List<Suggestion> = [],
}
  claim every kept in @accepted { is_sound(kept, @before, @stream, @snapshot) }

// Making the suggestion's edits gives its corrected changes, and those rebuild the snapshot.
pub spec fn is_sound(
  offered: Suggestion,
  before: [Item],
  stream: [Notification],
  snapshot: [Item],
) -> Bool {
  are_in_order(offered.edits, stream.size)
    and offered.corrected == edited(stream, offered.edits, stream.size)
    and replayed(before, offered.corrected) == snapshot
}

// The edits are in order, don't overlap, and are among the first `size` notifications.
pub spec fn are_in_order(edits: [Edit], size: Int) -> Bool {
  every i in 0..edits.size {
    edits[i].at + edits[i].count <= size
      and (i == 0 or edits[i - 1].at + edits[i - 1].count <= edits[i].at)
  }
}

spec fn end_of(edits: [Edit]) -> Int {
  if edits.last() is some(last) { last.at + last.count } else { 0 }
}

// The changes that the notifications before `end` complete, once the edits are made.
spec fn edited(stream: [Notification], edits: [Edit], end: Int) -> [Change] {
  kept = if end_of(edits) <= end <= stream.size {
    completed(stream[end_of(edits)..end])
  } else {
    []
  }

  last = edits.last() else return kept
  edited(stream, edits[..edits.size - 1], last.at) + last.changes + kept
}

pub fn Shortlist.new(
  before: [Item],
  stream: [Notification],
  snapshot: [Item],
  most_per_cause: Size,
) -> Shortlist {
  Shortlist { before, stream, snapshot, most_per_cause }
}

// Keeps a guess if it's new, and the edited stream rebuilds the snapshot.
pub fn Shortlist.offer(edit self, cause: Cause, take edits: List<Edit>) {
  proved require are_in_order(edits, @stream.size)

  if @accepted.count(kept => kept.cause == cause) >= @most_per_cause { return }
  if @accepted.any(kept => kept.cause == cause and kept.edits == edits) { return }

  corrected = apply_edits(@stream, edits)
  if rebuilds(@before, corrected, @snapshot) {
    @accepted.push(Suggestion { cause, edits, corrected })
  }
}

pub fn Shortlist.has(self, cause: Cause) -> Bool { @accepted.any(kept => kept.cause == cause) }

pub fn describe(suggestion: Suggestion, sent: [Announcement]) -> Text {
  proved require are_in_order(suggestion.edits, sent.size)
  claim never panics

  var text = "{suggestion.cause.summary}"
  for step in suggestion.edits {
    text.add("\n  {describe_edit(step, sent)}")
    for change in step.changes { text.add("\n    {describe_change(change)}") }
  }

  text
}

fn describe_edit(step: Edit, sent: [Announcement]) -> Text {
  if step.count == 0 {
    return if step.at == 0 {
      "start by announcing:"
    } else {
      "after {cite(sent, step.at - 1)}, announce:"
    }
  }

  replaced = if step.count == 1 {
    cite(sent, step.at)
  } else {
    "#{step.at} to #{step.at + step.count - 1}"
  }

  if step.changes.is_empty() { "leave out {replaced}" } else { "in place of {replaced}, announce:" }
}

fn describe_change(change: Change) -> Text {
  contents: List<Text> = match change {
    :insert(_, added) | :reset(_, added) => added.map(describe_item)
    :update(_, values) => values.map(value => quote(value))
    :remove(_, _) | :move(_, _, _) => []
  }

  extent = extent_of(change)
  if contents.is_empty() { "{extent}" } else { "{extent}: {list_some(contents)}" }
}

fn describe_item(item: Item) -> Text {
  var text = quote(item.id)
  if not item.value.is_empty() { text.add(" = {quote(item.value)}") }
  if not item.children.is_empty() {
    text.add(" with {item.children.size.with_noun("child", "children")}")
  }

  text
}
