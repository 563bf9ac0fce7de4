// Checks that advance warnings pair with completions.

import ../stream/notifications { Extent, Notification, extent_of, kind_of }
import ./faults { Fault }

// Returns the faults in the order of their notifications.
pub fn find_faults(stream: [Notification], needs_warnings: Bool) -> List<Fault> {
  claim every fault in result { not fault.is_disagreement() }
  claim if result.is_empty() { all_answered(stream, needs_warnings) }

  var partners = List<Size?>.filled(stream.size, none)
  pair_by(edit partners, stream, extent => copy extent)

  // A warning with a wrong number is one mistake, so it's paired too, and reported only once.
  pair_by(edit partners, stream, kind_of)

  var found = List<Fault>(), last_structural: Size? = none
  for number, sent in stream {
    invariant if found.is_empty() {
      every done in 0..number {
        if partners[done] is some(partner) {
          if stream[done].announcement is :did(_) { completes(stream, partner, done) }
        } else {
          not needs_partner(stream[done], needs_warnings)
        }
      }
    }

    :did(change) = sent.announcement else {
      if partners[number] is none { found.push(:never_completed(number)) }
      continue
    }

    extent = extent_of(change)
    if partners[number] is some(warning) {
      if stream[warning].announcement != :will(extent) {
        found.push(:wrong_warning(warning, number))
      } else if last_structural is some(other) and other > warning {
        found.push(:interrupted(warning, other))
      }
    } else if needs_warnings and kind_of(extent).is_structural {
      found.push(:unwarned(number))
    }

    if kind_of(extent).is_structural { last_structural = number }
  }

  found
}

// Pairs each completion that has no partner with the latest such warning that has the same key.
fn pair_by<K: Key + Owned + Copy>(
  edit partners: [Size?],
  stream: [Notification],
  key: fn(Extent) -> K,
) {
  proved require is_pairing(partners, stream)
  claim is_pairing(partners, stream)

  var open = Map<K, List<Size>>()
  for number, sent in stream {
    invariant every k, waiting in open {
      every i in 0..waiting.size {
        waiting[i] < number
          and partners[waiting[i]] is none
          and stream[waiting[i]].announcement is :will(warned)
          and key(warned) == k
          and every j in 0..i { waiting[j] < waiting[i] }
      }
    }

    if partners[number] is not none { continue }
    match sent.announcement {
      :will(extent) => open.get_or_insert(key(extent), []).push(number)
      :did(change) => {
        edit warnings = open.get(key(extent_of(change))) else continue
        warning = warnings.pop() else continue
        partners[warning] = number
        partners[number] = warning
      }
    }
  }
}

// The claims above are written in terms of these definitions.

// Each warning has a later completion that matches it, and each completion that needs a warning has
// an earlier one.
pub spec fn all_answered(stream: [Notification], needs_warnings: Bool) -> Bool {
  every number in 0..stream.size { is_answered(stream, number, needs_warnings) }
}

spec fn completes(stream: [Notification], warning: Int, completion: Int) -> Bool {
  0 <= warning < completion < stream.size
    and stream[warning].announcement is :will(extent)
    and stream[completion].announcement is :did(change)
    and extent_of(change) == extent
}

spec fn needs_partner(sent: Notification, needs_warnings: Bool) -> Bool {
  match sent.announcement {
    :will(_) => true
    :did(change) => needs_warnings and change is not :update(_, _)
  }
}

spec fn is_answered(stream: [Notification], number: Int, needs_warnings: Bool) -> Bool {
  not needs_partner(stream[number], needs_warnings) or any other in 0..stream.size {
    completes(stream, number, other) or completes(stream, other, number)
  }
}

// Partners name each other, and each pair is a warning and a later completion.
spec fn is_pairing(partners: [Size?], stream: [Notification]) -> Bool {
  partners.size == stream.size and every number in 0..stream.size {
    if partners[number] is some(other) {
      other < stream.size
        and other != number
        and partners[other] is some(back)
        and back == number
        and (stream[number].announcement is :will(_)) == (number < other)
    }
  }
}
