// Checks that advance warnings pair with completions.

import ../stream/notifications { Extent, Notification, extent_of, kind_of }
import ./faults { Fault }

// Returns the faults in the order of their notifications.
pub fn find_faults(stream: [Notification], needs_warnings: Bool) -> List<Fault> {
  claim every fault in result { not fault.is_disagreement() }

  var partners = List<Size?>.filled(stream.size, none)
  pair_by(edit partners, stream, extent => copy extent)

  // A warning with a wrong number is one mistake, so it's paired too, and reported only once.
  pair_by(edit partners, stream, kind_of)

  var found = List<Fault>(), last_structural: Size? = none
  for number, sent in stream {
    :did(change) = sent.announcement else {
      if partners[number] is none { found.push(:never_completed(number)) }
      continue
    }

    extent = extent_of(change)
    if partners[number] is some(warning) {
      if stream[warning].announcement != :will(extent) {
        found.push(:wrong_warning(warning, number))
      } else if last_structural is some(other) and other > warning {
        found.push(:interrupted(warning, other))
      }
    } else if needs_warnings and kind_of(extent).is_structural {
      found.push(:unwarned(number))
    }

    if kind_of(extent).is_structural { last_structural = number }
  }

  found
}

// Pairs each completion that has no partner with the latest such warning that has the same key.
fn pair_by<K: Key + Owned + Copy>(
  edit partners: [Size?],
  stream: [Notification],
  key: fn(Extent) -> K,
) {
  var open = Map<K, List<Size>>()
  for number, sent in stream {
    if partners[number] is not none { continue }
    match sent.announcement {
      :will(extent) => open.get_or_insert(key(extent), []).push(number)
      :did(change) => {
        edit warnings = open.get(key(extent_of(change))) else continue
        warning = warnings.pop() else continue
        partners[warning] = number
        partners[number] = warning
      }
    }
  }
}
