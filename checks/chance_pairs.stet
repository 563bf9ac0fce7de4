// A completion is reported with the warning that it just had, even if that has a wrong number.
//
// Warnings are first paired by their numbers, and a wrong one may happen to match a later change.
// That chance pair would hide the mistake and get a correct notification blamed, so it's parted.
// There are two signs of one, and a stream that pairs up rightly shows neither.

import ../stream/notifications { Kind, Notification, kind_of }
import ./pairs { is_pairing, is_valid, shifts_items }

pub fn part_chance_pairs(edit partners: [Size?], stream: [Notification]) {
  proved require is_pairing(partners, stream)
  claim is_pairing(partners, stream)
  claim if is_valid(old partners, stream, false) { partners == old partners }

  // The order matters, since an update that the first step frees may start a run for the second.
  part(edit partners, stream, superseded_warnings(partners, stream))
  part(edit partners, stream, shifted_warnings(partners, stream))
}

fn part(edit partners: [Size?], stream: [Notification], warnings: [Size]) {
  proved require is_pairing(partners, stream)
    and every warning in warnings { warning < stream.size }
  claim is_pairing(partners, stream)
  claim if warnings.is_empty() { partners == old partners }

  for warning in warnings {
    completion = partners[warning] else continue
    partners[warning] = none
    partners[completion] = none
  }
}

// Returns the warnings that are paired across a structural change, though their completions have
// had warnings of the same kind since then, which no update has used up. Here that's the first:
//
//   will remove [1], did remove [0], will remove [2], did remove [1]
fn superseded_warnings(partners: [Size?], stream: [Notification]) -> List<Size> {
  proved require is_pairing(partners, stream)
  claim every warning in result { warning < stream.size }
  claim if is_valid(partners, stream, false) { result.is_empty() }

  var superseded = List<Size>(), last_structural: Size? = none, unused = Map<Kind, Int>()
  for number, sent in stream {
    invariant if last_structural is some(other) { other < number and shifts_items(stream[other]) }

    if sent.announcement is :will(extent) { unused.increment(kind_of(extent)) }
    kind = kind_of(sent.announcement.completed_extent() else continue)
    if edit unused.get(kind) is some(count) and count > 0 {
      count -= 1
      if partners[number] is some(warning) and last_structural is some(other) and warning < other {
        superseded.push(warning)
      }
    }

    if kind.is_structural {
      last_structural = number
      unused.clear()
    }
  }

  superseded
}

// Returns the warnings in a run of updates that are each paired with a later update than their own.
// An update needs no warning, so the only sign is that the last one is left over. Here the first
// is shifted, and the second is left over:
//
//   will update [1], did update [0], will update [2], did update [1]
fn shifted_warnings(partners: [Size?], stream: [Notification]) -> List<Size> {
  proved require is_pairing(partners, stream)
  claim every warning in result { warning < stream.size }
  claim if is_valid(partners, stream, false) { result.is_empty() }

  var shifted = List<Size>()
  for number, sent in stream {
    if sent.announcement is :will(_) and partners[number] is none {
      shifted.append(shifted_before(partners, stream, number))
    }
  }

  shifted
}

// Goes from a warning that's left over to the update straight after it, then to that one's partner,
// and so on. If it ends at an update that has none, each warning on the way has an update of its
// own, and this returns them.
fn shifted_before(partners: [Size?], stream: [Notification], left_over: Size) -> List<Size> {
  proved require is_pairing(partners, stream) and left_over < stream.size
  claim every warning in result { warning < stream.size }

  var warnings = List<Size>(), warning = left_over
  while stream[warning].announcement is :will(:update(_, _))
      and stream.get(warning + 1)?.announcement.completed_extent() is some(:update(_, _)) {
    decreases warning

    earlier = partners[warning + 1] else return warnings
    warnings.push(earlier)
    warning = earlier
  }

  []
}
