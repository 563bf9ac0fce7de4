// Plants one mistake in a random model's stream, with some or all of its completions bare, and
// looks at what's suggested.

import auditor {
  Auditor, Cause, Change, Extent, Notification, Options, Position, Report, did, did_bare,
}
import random { Rng }
import ../stream/destinations { Counting }
import ../stream/notifications { has_bare, inverse_of }
import ../stream/positions { follow }
import ./helpers/audits { made_bare }
import ./helpers/outline { Operation, Outline }
import ./helpers/plain_audit { judge, warning_for }

const planted_causes: List<Cause> = [
  :stale_index,
  :stale_destination,
  :final_destination,
  :reversed_move,
  :index_off_by_one,
  :count_off_by_one,
  :end_as_count,
  :wrong_order,
  :repeated,
  :spurious,
  :wrong_parent,
  :wrong_index,
  :wrong_count,
  :missing,
  :wrong_kind,
]

// Returns none if the step that's drawn can't have this mistake.
fn plant(
  take stream: List<Notification>,
  cause: Cause,
  counting: Counting,
  edit rng: Rng,
) -> List<Notification>? {
  extents = stream.filter_map(sent => sent.announcement.completed_extent())
  step = rng.below(stream.size)
  earlier = extents[..step].map(extent => counting.extent_for_mirror(extent))
  match cause {
    :missing => _ = stream.remove(step)
    :repeated => stream.insert(step, stream[step])
    :spurious => stream.insert(step, did_bare(any_kind([rng.below(3)], 2, edit rng)))
    :wrong_order => stream.swap(step, max(step - 1, 0))
    else => stream[step] = did_bare(try spoil(extents[step], cause, earlier, edit rng))
  }

  stream
}

fn spoil(take extent: Extent, cause: Cause, earlier: [Extent], edit rng: Rng) -> Extent? {
  offset = 2 * rng.below(2) - 1
  match cause {
    :stale_index => {
      since = earlier.last_items(1 + rng.below(5)).reversed()
      with_a_position(edit extent, edit rng, (edit at, edit _) => {
        for change in since { _ = follow(edit at, inverse_of(change)) }
      })
    }
    :stale_destination => {
      :move(from, count, to) = edit extent else return none
      _ = follow(edit to, :insert(from, count))
    }
    :final_destination => {
      :move(from, count, to) = edit extent else return none
      _ = follow(edit to, :remove(from, count))
    }
    :reversed_move => extent = if extent is :move(_, _, _) {
      inverse_of(extent)
    } else {
      return none
    }
    :index_off_by_one => match edit extent {
      :insert(at, _) | :remove(at, _) | :update(at, _) | :reset(at) =>
        _ = try nudge(edit at, offset)
      :move(from, _, to) => {
        _ = try nudge(edit from, offset)
        _ = try nudge(edit to, offset)
      }
    }
    :wrong_index => with_a_position(edit extent, edit rng, (edit at, edit dice) => {
      _ = nudge(edit at, offset * (2 + dice.below(3)))
    })
    :wrong_parent => with_a_position(edit extent, edit rng, (edit at, edit dice) => {
      at = List.filled_by(at.size % 3 + 1, _ => dice.below(2))
    })
    else => {
      :insert(at, count) | :remove(at, count) | :move(at, count, _) | :update(at, count) =
        edit extent else return none
      match cause {
        :count_off_by_one => count += offset
        :end_as_count => count += at[at.size - 1] - rng.below(2)
        :wrong_count => count += 2 + rng.below(9)
        else => return any_kind(at, count, edit rng)
      }
    }
  }

  extent
}

fn with_a_position(edit extent: Extent, edit rng: Rng, change: fn(edit Position, edit Rng)) {
  match edit extent {
    :insert(at, _) | :remove(at, _) | :update(at, _) | :reset(at) => change(edit at, edit rng)
    :move(from, _, to) => if rng.below(2) == 0 {
      change(edit from, edit rng)
    } else {
      change(edit to, edit rng)
    }
  }
}

fn nudge(edit at: Position, offset: Int) -> Int? {
  last = try at.pop()
  at.push(last + offset)
  last
}

fn any_kind(at: Position, count: Int, edit rng: Rng) -> Extent {
  kinds: List<Extent> = [
    :insert(at, count),
    :remove(at, count),
    :update(at, count),
    :move(at, count, [0]),
  ]
  kinds[rng.below(4)]
}

const lenient = Options { needs_warnings: false, allows_broad: true, suggestions_per_cause: 99 }

fn options_for(operation: Operation) -> Options {
  Options { ..lenient, counts_before_move: operation.counts_before_move }
}

fn audited(operation: Operation, stream: [Notification]) -> Report {
  var watcher = Auditor.new(operation.before, options_for(operation))
  watcher.audit(stream, operation.after)
}

// Runs the test with each way of counting in which a model can make this mistake.
fn counting_for(cause: Cause) -> Counting {
  match cause {
    :stale_destination => :after_move
    :final_destination => :before_move
    else => each(Counting.all)
  }
}

data Trial { operation: Operation, stream: List<Notification>, report: Report }

// Returns the audits of operations of up to `most_steps` changes that have a bare completion, and
// that the mistake made disagree.
fn trials(cause: Cause, is_tree: Bool, most_steps: Int) -> List<Trial> {
  counting = counting_for(cause)
  var found = List<Trial>()
  for seed in 0..200 {
    var model = Outline.new(seed, is_tree, counting is :before_move), rng = random.new(seed)
    operation = model.operate(1 + seed % most_steps)
    full = operation.changes().map(change => did(change))
    if full.is_empty() { continue }

    percent = if seed % 5 < 3 { 100 } else { 60 }
    stream = plant(made_bare(full, edit rng, percent), cause, counting, edit rng) else continue
    if not has_bare(stream) { continue }

    report = audited(operation, stream)
    if not report.is_clean() { found.push(Trial { operation, stream, report }) }
  }

  found
}

fn Trial.is_put_right(self) -> Bool {
  right = @operation.changes().map(warning_for)
  @report.suggestions.any(offer => {
    offer.cause != :unexplained and offer.corrected.map(warning_for) == right
  })
}

test "a slip, a swap or a surplus change is always put right" {
  cause = each(
    Cause.stale_destination, :reversed_move, :index_off_by_one, :count_off_by_one, :end_as_count,
    :wrong_order, :repeated, :spurious, :final_destination,
  )
  for trial in trials(cause, each(true, false), 6) { expect trial.is_put_right() }
}

// In a longer one, blanks may make other numbers fit as well as the right ones.
test "any mistake in an operation of one change is put right, or its cause is named" {
  cause = planted_causes[each(0..planted_causes.size)]
  for trial in trials(cause, each(true, false), 1) {
    expect trial.is_put_right() or trial.report.suggestions.any(offer => offer.cause == cause)
  }
}

test "each cause is found in longer operations, and none of these goes unexplained" {
  cause = planted_causes[each(0..planted_causes.size)]
  found = trials(cause, each(true, false), 6)
  expect found.any(trial => trial.report.suggestions.any(offer => offer.cause == cause))
  for trial in found { expect trial.report.suggestions[0].cause != :unexplained }
}

test "a suggestion's edits remove the disagreement, with the other completions left bare" {
  cause = planted_causes[each(0..planted_causes.size)]
  for trial in trials(cause, each(true, false), 6) {
    (before, after) = (trial.operation.before, trial.operation.after)
    options = options_for(trial.operation)
    for offer in trial.report.suggestions {
      var edited = copy trial.stream
      for _, step in reverse offer.edits {
        edited.replace_range(step.at, step.at + step.count, step.changes.map(made => did(made)))
      }

      expect audited(trial.operation, edited).is_clean()
      expect not judge(before, offer.corrected.map(made => did(made)), after, options).disagrees
    }
  }
}

test "a report blames no bare contents, and invents nothing" {
  cause = planted_causes[each(0..planted_causes.size)]
  for trial in trials(cause, each(true, false), 6) {
    // The model's ids and values all start with an n, or are empty.
    expect not "{trial.report}".has('?')
    for offer in trial.report.suggestions {
      if offer.cause == :wrong_contents {
        expect trial.stream[offer.edits[0].at].announcement is :did(_)
      }

      for text in offer.corrected.flat_map(texts_of) {
        expect offer.is_unknown(text) != (text.is_empty() or text.starts_with("n"))
      }
    }
  }
}

fn texts_of(change: Change) -> List<Text> {
  match change {
    :insert(_, added) | :reset(_, added) =>
      added.flat_map(item => [item.id, item.value] + texts_of(:reset([], item.children)))
    :update(_, values) => values
    :remove(_, _) | :move(_, _, _) => []
  }
}

test "a habit is always put right, whatever mix of bare changes it runs through" {
  cause = each(
    Cause.index_off_by_one, :count_off_by_one, :end_as_count, :reversed_move, :stale_destination,
    :final_destination,
  )
  is_tree = each(true, false)
  counts_before_move = counting_for(cause) is :before_move
  for seed in 0..200 {
    var model = Outline.new(seed, is_tree, counts_before_move)
    operation = model.operate(1 + seed % 6)
    stream = operation.changes().map(warning_for).map(right => {
      // The same numbers are drawn for each change.
      var rng = random.new(seed)
      did_bare(spoil(right, cause, [], edit rng) else right)
    })

    trial = Trial { operation, stream, report: audited(operation, stream) }
    expect trial.report.is_clean() or trial.is_put_right()
  }
}
