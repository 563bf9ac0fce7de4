// What it means for warnings to pair with completions, and why a greedy search finds such a pairing
// if there is one. None of this is ever run.

import ../stream/notifications { Announcement, Extent, Notification }

// There's a way to give each warning a completion of its own, and each completion that needs one a
// warning of its own, with nothing but updates completing in between.
pub spec fn pairs_up(stream: [Notification], needs_warnings: Bool) -> Bool {
  any partners: List<Size?> { is_valid(partners, stream, needs_warnings) }
}

pub spec fn is_valid(partners: [Size?], stream: [Notification], needs_warnings: Bool) -> Bool {
  is_pairing(partners, stream)
    and every number in 0..stream.size { is_settled(partners, stream, number, needs_warnings) }
}

// Partners name each other, and each pair is a warning and a later completion.
pub spec fn is_pairing(partners: [Size?], stream: [Notification]) -> Bool {
  partners.size == stream.size and every number in 0..stream.size {
    if partners[number] is some(other) {
      other < stream.size
        and other != number
        and partners[other] is some(back)
        and back == number
        and (stream[number].announcement is :will(_)) == (number < other)
    }
  }
}

// This notification has a partner if it needs one, and a completion's partner warned of it.
pub spec fn is_settled(
  partners: [Size?],
  stream: [Notification],
  number: Int,
  needs_warnings: Bool,
) -> Bool {
  require 0 <= number < stream.size, partners.size == stream.size

  other = partners[number] else return not needs_partner(stream[number], needs_warnings)
  if stream[number].announcement is not :will(_) {
    completes(stream, other, number)
      and every between in other + 1..number { not shifts_items(stream[between]) }
  }
}

spec fn needs_partner(sent: Notification, needs_warnings: Bool) -> Bool {
  sent.announcement is :will(_) or (needs_warnings and shifts_items(sent))
}

pub spec fn shifts_items(sent: Notification) -> Bool {
  sent.announcement is not :will(_) | :did(:update(_, _)) | :did_bare(:update(_, _))
}

// The two are a warning and a later completion, of the same kind and the same items.
pub spec fn completes(stream: [Notification], warning: Int, completion: Int) -> Bool {
  0 <= warning < completion < stream.size
    and stream[warning].announcement is :will(extent)
    and warns_of(extent, stream[completion].announcement)
}

spec fn warns_of(extent: Extent, announced: Announcement) -> Bool {
  opaque

  claim result == (announced.completed_extent() == extent)

  :did(change) = announced else return announced == :did_bare(extent)
  match change {
    :insert(at, added) => extent is :insert(warned, count) and warned == at and count == added.size
    :remove(at, count) => extent == :remove(at, count)
    :move(from, count, to) => extent == :move(from, count, to)
    :update(at, values) =>
      extent is :update(warned, count) and warned == at and count == values.size
    :reset(parent, _) => extent == :reset(parent)
  }
}

// Every pair matches, and no completion went without a warning while one that matched was open.
pub spec fn is_greedy(partners: [Size?], stream: [Notification]) -> Bool {
  is_pairing(partners, stream) and every number in 0..stream.size {
    match partners[number] {
      some(other) => if other < number { completes(stream, other, number) }
      none => every warning in 0..number {
        if completes(stream, warning, number) { not is_open(partners, warning, number) }
      }
    }
  }
}

// The first `count` notifications have this warning, but not its completion.
pub spec fn is_open(partners: [Size?], warning: Int, count: Int) -> Bool {
  0 <= warning < min(count, partners.size)
    and not (partners[warning] is some(other) and other < count)
}

spec fn awaits(
  partners: [Size?],
  stream: [Notification],
  extent: Extent,
  count: Int,
  warning: Int,
) -> Bool {
  0 <= warning < stream.size
    and stream[warning].announcement == :will(extent)
    and is_open(partners, warning, count)
}

spec fn open_count(partners: [Size?], stream: [Notification], extent: Extent, count: Int) -> Int {
  opaque

  claim result >= 0
  claim (result == 0)
    == every warning in 0..stream.size { not awaits(partners, stream, extent, count, warning) }

  range_list(0, stream.size).count(warning => awaits(partners, stream, extent, count, warning))
}

// If any pairing is valid, so is a greedy one.
pub proof fn greedy_is_best(greedy: [Size?], stream: [Notification], needs_warnings: Bool) {
  require is_greedy(greedy, stream)
  claim if pairs_up(stream, needs_warnings) { is_valid(greedy, stream, needs_warnings) }

  prove every valid: List<Size?> {
    if is_valid(valid, stream, needs_warnings) { is_valid(greedy, stream, needs_warnings) }
  } by {
    prove every number in 0..stream.size { is_settled(greedy, stream, number, needs_warnings) } by {
      greedy_settles(greedy, valid, stream, number, needs_warnings)
    }
  }
}

proof fn greedy_settles(
  greedy: [Size?],
  valid: [Size?],
  stream: [Notification],
  number: Int,
  needs_warnings: Bool,
) {
  require is_greedy(greedy, stream),
    is_valid(valid, stream, needs_warnings),
    0 <= number < stream.size
  claim is_settled(greedy, stream, number, needs_warnings)

  if stream[number].announcement is :will(_) {
    none_stays_open(greedy, valid, stream, stream.size, number, needs_warnings)
  } else if greedy[number] is some(warning) {
    prove every between in warning + 1..number { not shifts_items(stream[between]) } by {
      if shifts_items(stream[between]) {
        none_stays_open(greedy, valid, stream, between + 1, warning, needs_warnings)
      }
    }
  }
}

// A valid pairing has no warning open after a structural change or at the end, so nor has a greedy
// one.
proof fn none_stays_open(
  greedy: [Size?],
  valid: [Size?],
  stream: [Notification],
  count: Int,
  warning: Int,
  needs_warnings: Bool,
) {
  require is_greedy(greedy, stream), is_valid(valid, stream, needs_warnings)
  require 0 <= warning < count <= stream.size, stream[warning].announcement is :will(_)
  require count == stream.size or shifts_items(stream[count - 1])
  claim not is_open(greedy, warning, count)

  if stream[warning].announcement is :will(extent) {
    greedy_has_fewest_open(greedy, valid, stream, extent, count, needs_warnings)
  }
}

proof fn greedy_has_fewest_open(
  greedy: [Size?],
  valid: [Size?],
  stream: [Notification],
  extent: Extent,
  count: Int,
  needs_warnings: Bool,
) {
  require is_greedy(greedy, stream),
    is_valid(valid, stream, needs_warnings),
    0 <= count <= stream.size
  claim open_count(greedy, stream, extent, count) <= open_count(valid, stream, extent, count)

  if count > 0 {
    number = count - 1
    greedy_has_fewest_open(greedy, valid, stream, extent, number, needs_warnings)
    count_steps(greedy, stream, extent, number)
    count_steps(valid, stream, extent, number)
  }
}

spec fn closes(partners: [Size?], stream: [Notification], extent: Extent, number: Int) -> Bool {
  require 0 <= number < partners.size

  partners[number] is some(warning) and awaits(partners, stream, extent, number, warning)
}

// A notification opens a warning, closes one, or does neither.
proof fn count_steps(partners: [Size?], stream: [Notification], extent: Extent, number: Int) {
  require is_pairing(partners, stream), 0 <= number < stream.size
  claim open_count(partners, stream, extent, number + 1)
    == open_count(partners, stream, extent, number)
      + Int(stream[number].announcement == :will(extent))
      - Int(closes(partners, stream, extent, number))

  count_differs_at(
    range_list(0, stream.size),
    min(number, partners[number] else number),
    warning => awaits(partners, stream, extent, number, warning),
    warning => awaits(partners, stream, extent, number + 1, warning),
  )
}
