// Corrections to a stream, and the check that each one has to pass before it's offered.

import json { quote }
import ../checks/faults { cite, list_some }
import ../checks/settling { most_unseen }
import ../stream/changes { Change, replays_to }
import ../stream/destinations { Counting }
import ../stream/items { Item }
import ../stream/notifications {
  Announcement, Completion, Notification, said_in, completions_of, extent_of, fills, has_bare,
}
import ../stream/unknowns { StandIns, unused_prefix }
import ./revisions { Revision, are_in_turn, revise }

// Suggestions are listed in this order, which puts the more specific causes first.
pub table Cause     | summary: Str {
  stale_index       | "an index was taken before an earlier removal, insertion or move"
  stale_destination | "a move's destination was counted before its items were taken out"
  final_destination | "a move's destination was counted after its items were taken out"
  reversed_move     | "a move's source and destination are swapped"
  index_off_by_one  | "an index is off by one"
  count_off_by_one  | "a count is off by one"
  end_as_count      | "the end of a range was given as its count"
  wrong_order       | "changes were announced in the wrong order"
  repeated          | "a change was announced twice"
  spurious          | "a change was announced but not made"
  wrong_parent      | "a position has the wrong parent"
  wrong_index       | "an index is wrong"
  wrong_count       | "a count is wrong"
  wrong_contents    | "the announced items or values aren't the model's"
  missing           | "a change wasn't announced"
  wrong_kind        | "a change was announced as another kind"
  too_broad         | "narrower notifications would do"
  unexplained       | "no common mistake fits"
}

// Says to announce `changes` in place of the `count` notifications from index `at` on.
pub data Edit { at: Size, count: Size, changes: List<Change> }

pub data Suggestion {
  cause: Cause,
  // These are in order, and don't overlap. They leave it to the reader to mend the warnings too.
  edits: List<Edit>,
  // All of the operation's changes, once the edits are made. Here and in the edits, a bare
  // completion has the contents that the snapshots settle, and stand-ins for the rest.
  corrected: List<Change>,
  // If there are stand-ins, they all start with this, and none of the operation's own texts does.
  unknown_prefix: Text? = none,
}

// Whether an id or a value in this suggestion only stands in for one that nothing settles.
pub fn Suggestion.is_unknown(self, text: Str) -> Bool {
  @unknown_prefix is some(prefix) and text.starts_with(prefix)
}

pub fn apply_edits(stream: [Notification], edits: [Edit]) -> List<Completion> {
  claim are_in_order(edits, stream.size) and result == edited(stream, edits, stream.size)

  var corrected = List<Completion>(), next = 0
  for done, step in edits {
    invariant next == end_of(edits[..done]) and are_in_order(edits[..done], next)
    invariant corrected == edited(stream, edits[..done], next)

    corrected.append(completions_of(stream[next..step.at]))
    corrected.append(step.changes.map(change => Completion.full(change)))
    next = step.at + step.count
  }

  corrected + completions_of(stream[next..])
}

// A report's suggestions have no more stand-ins than this between them, so that large counts can't
// fill memory. An unknown item takes two, so it's enough for twice the most that can be unseen.
// stream/sketches.stet defines these words.
const most_stand_ins = 4 * most_unseen

// Collects the suggestions for one operation. A search may offer it any guess.
pub type Shortlist {
  pub readonly before: [Item],
  pub readonly stream: [Notification],
  pub readonly snapshot: [Item],
  // How the stream counts its destinations. The guesses and the suggestions count them that way
  // too.
  pub readonly counting: Counting,
  most_per_cause: Size,
  // How many blanks a guess may need.
  pub most_blanks: Size = most_unseen,
  spare_stand_ins: Size = most_stand_ins,
  // The cause of each guess that needed more than that. These are slow, so few are tried.
  too_large: List<Cause> = [],
  // This is only worked out if a stream with bare completions gets as far as a guess.
  prefix: Text? = none,
  pub readonly accepted: List<Suggestion> = [],
}
  claim every kept in @accepted { is_sound(kept, @before, @stream, @snapshot, @counting) }

// Making the suggestion's edits gives its corrected changes, apart from the contents of the bare
// completions that are left, and those changes rebuild the snapshot.
pub spec fn is_sound(
  offered: Suggestion,
  before: [Item],
  stream: [Notification],
  snapshot: [Item],
  counting: Counting,
) -> Bool {
  are_in_order(offered.edits, stream.size)
    and fill_all(offered.corrected, edited(stream, offered.edits, stream.size))
    and counting.replayed(before, offered.corrected) == snapshot
}

spec fn fill_all(changes: [Change], completions: [Completion]) -> Bool {
  changes.size == completions.size and every step in 0..changes.size {
    if completions[step] is :full(said) {
      changes[step] == said
    } else {
      completions[step] == :bare(extent_of(changes[step]))
    }
  }
}

// The edits are in order, don't overlap, and are among the first `size` notifications.
pub spec fn are_in_order(edits: [Edit], size: Int) -> Bool {
  every i in 0..edits.size {
    edits[i].at + edits[i].count <= size
      and (i == 0 or edits[i - 1].at + edits[i - 1].count <= edits[i].at)
  }
}

spec fn end_of(edits: [Edit]) -> Int {
  if edits.last() is some(last) { last.at + last.count } else { 0 }
}

// The completions among the notifications before `end`, once the edits are made.
spec fn edited(stream: [Notification], edits: [Edit], end: Int) -> [Completion] {
  kept = if end_of(edits) <= end <= stream.size { said_in(stream[end_of(edits)..end]) } else { [] }

  last = edits.last() else return kept
  edited(stream, edits[..edits.size - 1], last.at)
    + last.changes.map(change => Completion.full(change))
    + kept
}

pub fn Shortlist.new(
  before: [Item],
  stream: [Notification],
  snapshot: [Item],
  counting: Counting,
  most_per_cause: Size,
) -> Shortlist {
  Shortlist { before, stream, snapshot, counting, most_per_cause }
}

// Keeps a guess if it's new, and the edited stream rebuilds the snapshot.
pub fn Shortlist.offer(edit self, cause: Cause, revisions: [Revision]) {
  proved require are_in_turn(revisions, @stream.size)

  if @accepted.count(kept => kept.cause == cause) >= @most_per_cause { return }
  if @too_large.count(other => other == cause) >= @most_per_cause { return }
  if @prefix is none and has_bare(@stream) { @prefix = unused_prefix(@before, @stream, @snapshot) }

  revised = revise(@stream, revisions)
  var stand_ins = StandIns.new(@prefix else "", @spare_stand_ins)
  filled = revised.changes(@before, @snapshot, @counting, @most_blanks, edit stand_ins) else {
    if stand_ins.has_run_out { @too_large.push(cause) }
    return
  }

  corrected = filled.filter_map(change => change)
  edits = edits_for(revisions, revised.starts, filled, @stream.size)
  if @accepted.any(kept => kept.cause == cause and kept.edits == edits) { return }
  is_cured = @counting.with_all_for_mirror(corrected, made => replays_to(@before, made, @snapshot))
  if not is_cured { return }
  if not are_filled_in(corrected, apply_edits(@stream, edits)) { return }

  @spare_stand_ins = stand_ins.spare()
  unknown_prefix = if stand_ins.made > 0 { @prefix } else { none }
  @accepted.push(Suggestion { cause, edits, corrected, unknown_prefix })
}

// Gives each revision the changes that its completions became, which begin at its start.
fn edits_for(revisions: [Revision], starts: [Size], filled: [Change?], size: Size) -> List<Edit> {
  proved require are_in_turn(revisions, size) and starts.size == revisions.size
  proved require every index, start in starts {
    start + revisions[index].completions.size <= filled.size
  }

  claim are_in_order(result, size)

  var edits = List<Edit>()
  for index, revision in revisions {
    changes = filled[starts[index]..][..revision.completions.size].filter_map(change => change)
    edits.push(Edit { at: revision.at, count: revision.count, changes })
  }

  edits
}

fn are_filled_in(changes: [Change], completions: [Completion]) -> Bool {
  claim result == fill_all(changes, completions)

  if changes.size != completions.size { return false }
  for step, change in changes {
    if not fills(change, completions[step]) { return false }
  }

  true
}

pub fn Shortlist.has(self, cause: Cause) -> Bool { @accepted.any(kept => kept.cause == cause) }

pub fn describe(suggestion: Suggestion, sent: [Announcement]) -> Text {
  proved require are_in_order(suggestion.edits, sent.size)
  claim never panics

  var text = "{suggestion.cause.summary}"
  for step in suggestion.edits {
    text.add("\n  {describe_edit(step, sent)}")
    for change in step.changes { text.add("\n    {describe_change(change, suggestion)}") }
  }

  text
}

fn describe_edit(step: Edit, sent: [Announcement]) -> Text {
  if step.count == 0 {
    return if step.at == 0 {
      "start by announcing:"
    } else {
      "after {cite(sent, step.at - 1)}, announce:"
    }
  }

  replaced = if step.count == 1 {
    cite(sent, step.at)
  } else {
    "#{step.at} to #{step.at + step.count - 1}"
  }

  if step.changes.is_empty() { "leave out {replaced}" } else { "in place of {replaced}, announce:" }
}

fn describe_change(change: Change, suggestion: Suggestion) -> Text {
  contents: List<Text> = match change {
    :insert(_, added) | :reset(_, added) => added.map(item => describe_item(item, suggestion))
    :update(_, values) => values.map(value => describe_value(value, suggestion))
    :remove(_, _) | :move(_, _, _) => []
  }

  extent = extent_of(change)
  if contents.is_empty() { "{extent}" } else { "{extent}: {list_some(contents)}" }
}

fn describe_item(item: Item, suggestion: Suggestion) -> Text {
  if suggestion.is_unknown(item.id) { return "an unknown item" }

  var text = quote(item.id)
  if not item.value.is_empty() { text.add(" = {describe_value(item.value, suggestion)}") }
  if not item.children.is_empty() {
    text.add(" with {item.children.size.with_noun("child", "children")}")
  }

  text
}

fn describe_value(value: Str, suggestion: Suggestion) -> Text {
  if suggestion.is_unknown(value) { "an unknown value" } else { quote(value) }
}
