// Checks that advance warnings pair with completions.

import ../stream/notifications { Extent, Notification, kind_of }
import ./chance_pairs { part_chance_pairs }
import ./faults { Fault }
import ./pairs { greedy_is_best, is_open, is_pairing, is_settled, is_valid, pairs_up, shifts_items }

// Returns the faults in the order of their notifications.
pub fn find_faults(stream: [Notification], needs_warnings: Bool) -> List<Fault> {
  claim every fault in result { not fault.is_disagreement() and fault.is_among(stream.size) }
  claim result.is_empty() == pairs_up(stream, needs_warnings)

  list_faults(find_partners(stream), stream, needs_warnings)
}

// Returns the number of the notification that each one is reported with, if there is one.
fn find_partners(stream: [Notification]) -> List<Size?> {
  claim is_pairing(result, stream)
  claim every needs_warnings: Bool {
    if pairs_up(stream, needs_warnings) { is_valid(result, stream, needs_warnings) }
  }

  var partners = List<Size?>.filled(stream.size, none)
  pair_by(edit partners, stream, extent => copy extent)

  // If the stream pairs up at all, this pass has found how, and the rest changes nothing.
  proof greedy_is_best(partners, stream, false)

  // A warning with a wrong number is one mistake, so it's paired too, and reported only once.
  part_chance_pairs(edit partners, stream)
  pair_by(edit partners, stream, kind_of)
  partners
}

fn list_faults(partners: [Size?], stream: [Notification], needs_warnings: Bool) -> List<Fault> {
  proved require is_pairing(partners, stream)
  claim every fault in result { not fault.is_disagreement() and fault.is_among(stream.size) }
  claim result.is_empty() == is_valid(partners, stream, needs_warnings)

  var found = List<Fault>(), last_structural: Size? = none
  for number, sent in stream {
    invariant found.is_empty()
      == every done in 0..number { is_settled(partners, stream, done, needs_warnings) }
    invariant if last_structural is some(other) { other < number and shifts_items(stream[other]) }
    invariant every done in 0..number {
      if shifts_items(stream[done]) { last_structural is some(other) and done <= other }
    }

    extent = sent.announcement.completed_extent() else {
      if partners[number] is none { found.push(:never_completed(number)) }
      continue
    }

    if partners[number] is some(warning) {
      if stream[warning].announcement != :will(extent) {
        found.push(:wrong_warning(warning, number))
      } else if last_structural is some(other) and other > warning {
        found.push(:interrupted(warning, other))
      }
    } else if needs_warnings and kind_of(extent).is_structural {
      found.push(:unwarned(number))
    }

    if kind_of(extent).is_structural { last_structural = number }
  }

  found
}

// Pairs each completion that has no partner with the latest such warning that has the same key.
fn pair_by<K: Key + Owned + Copy>(
  edit partners: [Size?],
  stream: [Notification],
  key: fn(Extent) -> K,
) {
  proved require is_pairing(partners, stream)
  claim is_pairing(partners, stream)
  claim is_greedy_by(old partners, partners, stream, stream.size, key)

  var open = Map<K, List<Size>>()
  for number, sent in stream {
    invariant every k, waiting in open {
      every i in 0..waiting.size {
        waiting[i] < number
          and partners[waiting[i]] is none
          and stream[waiting[i]].announcement is :will(warned)
          and key(warned) == k
          and every j in 0..i { waiting[j] < waiting[i] }
      }
    }

    invariant is_pairing(partners, stream)
    invariant is_greedy_by(old partners, partners, stream, number, key)
    invariant every later in number..stream.size { partners[later] == (old partners)[later] }
    invariant every warning in 0..number {
      if partners[warning] is none and stream[warning].announcement is :will(warned) {
        open.get(key(warned)) is some(waiting) and waiting.has(warning)
      }
    }

    if partners[number] is not none { continue }
    if sent.announcement is :will(extent) {
      open.get_or_insert(key(extent), []).push(number)
    } else if sent.announcement.completed_extent() is some(extent) {
      edit warnings = open.get(key(extent)) else continue
      warning = warnings.pop() else continue
      partners[warning] = number
      partners[number] = warning
    }
  }
}

spec fn have_same_key<K: Key + Owned + Copy>(
  warning: Notification,
  completion: Notification,
  key: fn(Extent) -> K,
) -> Bool {
  warning.announcement is :will(extent)
    and completion.announcement.completed_extent() is some(completed)
    and key(extent) == key(completed)
}

// Among the first `count` notifications, earlier pairs are kept, new ones have the same key, and no
// completion is left alone while a warning with its key is open.
spec fn is_greedy_by<K: Key + Owned + Copy>(
  earlier: [Size?],
  partners: [Size?],
  stream: [Notification],
  count: Int,
  key: fn(Extent) -> K,
) -> Bool {
  earlier.size == partners.size == stream.size
    and count <= stream.size
    and every number in 0..count {
      if earlier[number] is not none {
        partners[number] == earlier[number]
      } else if partners[number] is some(other) {
        if other < number { have_same_key(stream[other], stream[number], key) }
      } else {
        every warning in 0..number {
          if earlier[warning] is none and have_same_key(stream[warning], stream[number], key) {
            not is_open(partners, warning, number)
          }
        }
      }
    }
}
