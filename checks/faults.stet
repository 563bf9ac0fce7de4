// What an audit can find.

import json { quote }
import ../stream/items { Position }
import ../stream/notifications { Announcement }

// A notification is named by its index among those of its operation, counted from 0.
pub type Fault =
  // A completion names items, or a parent, that the mirror doesn't have.
  | out_of_range(completion: Size)
  // The first place where the rebuilt mirror differs from the snapshot.
  | mismatch(at: Position, difference: Difference)
  // The snapshot has two items with this id, so it can't show whether they were mixed up.
  | duplicate_id(id: Text)
  | never_completed(warning: Size)
  | unwarned(completion: Size)
  // The two are of the same kind, but cover different items.
  | wrong_warning(warning: Size, completion: Size)
  // Another change shifted items between this warning and its completion.
  | interrupted(warning: Size, other: Size)
  // When this was sent, the model hadn't yet made a change that had been completed.
  | early(notification: Size)
  // When this was sent, the model had already made a change that was yet to be completed.
  | late(notification: Size)
  // When this was sent, the model was in a state that the notifications never pass through.
  | out_of_step(notification: Size)
  // These items were announced as updated with the same values, or as new though they weren't.
  // An item whose id is unknown is left out, so the list may be empty.
  | too_broad(completion: Size, ids: List<Text>)
  | no_effect(completion: Size)

// How the mirror differs from the snapshot. Items are named by their ids.
pub type Difference =
  | lacks(id: Text)
  | extra(id: Text)
  // The extra item has no known id, since a bare completion announced it.
  | extra_unknown(completion: Size)
  | other_item(mirror: Text, snapshot: Text)
  | other_value(mirror: Text, snapshot: Text)

// Whether this says that the notifications don't rebuild the snapshot.
pub fn Fault.is_disagreement(self) -> Bool { self is :out_of_range(_) | :mismatch(_, _) }

// The notifications that this names are among the first `size`.
pub spec fn Fault.is_among(self, size: Int) -> Bool {
  match self {
    :mismatch(_, :extra_unknown(number)) => number < size
    :mismatch(_, _) | :duplicate_id(_) => true
    :out_of_range(number) | :never_completed(number) | :unwarned(number) => number < size
    :early(number) | :late(number) | :out_of_step(number) => number < size
    :too_broad(number, _) | :no_effect(number) => number < size
    :wrong_warning(first, second) | :interrupted(first, second) => first < size and second < size
  }
}

pub fn describe(fault: Fault, sent: [Announcement]) -> Text {
  proved require fault.is_among(sent.size)
  claim never panics

  match fault {
    :out_of_range(completion) => "{cite(sent, completion)} is out of range"
    :mismatch(at, difference) => "at {at}, the mirror {describe_difference(difference, sent)}"
    :duplicate_id(id) => "the snapshot has more than one item with the id {quote(id)}"
    :never_completed(warning) => "{cite(sent, warning)} was never completed"
    :unwarned(completion) => "{cite(sent, completion)} had no warning"
    :wrong_warning(warning, completion) =>
      "{cite(sent, warning)} doesn't match {cite(sent, completion)}"
    :interrupted(warning, other) => "{cite(sent, warning)} was interrupted by {cite(sent, other)}"
    :early(number) => "{cite(sent, number)} came too early: the model hadn't changed yet"
    :late(number) => "{cite(sent, number)} came too late: the model had already moved on"
    :out_of_step(number) => "{cite(sent, number)} came while the model was in an unannounced state"
    :too_broad(completion, ids) if ids.is_empty() =>
      "{cite(sent, completion)} needlessly covers an unknown item"
    :too_broad(completion, ids) =>
      "{cite(sent, completion)} needlessly covers {list_some(ids.map(id => quote(id)))}"
    :no_effect(completion) => "{cite(sent, completion)} changes nothing"
  }
}

fn describe_difference(difference: Difference, sent: [Announcement]) -> Text {
  match difference {
    :lacks(id) => "has nothing, but the model has {quote(id)}"
    :extra(id) => "has {quote(id)}, but the model has nothing"
    :extra_unknown(completion) =>
      "has an item that {cite(sent, completion)} announced, but the model has nothing"
    :other_item(mirrored, real) => "has {quote(mirrored)}, but the model has {quote(real)}"
    :other_value(mirrored, real) =>
      "has the value {quote(mirrored)}, but the model has {quote(real)}"
  }
}

// Lists the first few texts, so that a line of a report stays readable.
pub fn list_some(texts: [Text]) -> Text {
  shown = texts.first_items(5)
  listed = shown.join(", ")
  if shown.size < texts.size { "{listed} and {texts.size - shown.size} more" } else { listed }
}

expect list_some(["a", "b"]) == "a, b"
expect list_some(["a", "b", "c", "d", "e", "f"]) == "a, b, c, d, e and 1 more"

// Names a notification in a report.
pub fn cite(sent: [Announcement], number: Size) -> Text { "#{number} ({sent[number]})" }
