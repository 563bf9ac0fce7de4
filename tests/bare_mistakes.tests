// Plants one mistake in a random model's stream, with some or all of its completions bare, and
// looks at what's suggested.

import auditor { Change }
import ../stream/notifications { has_bare }
import ./helpers/audits { full }
import ./helpers/mistakes { Mistake, Trial, operations_for, options_for, with_habit, with_mistake }
import ./helpers/plain_audit { judge }

const planted: List<Mistake> = [
  :lost,
  :repeated,
  :spurious,
  :swapped,
  :stale_index,
  :high_index,
  :low_index,
  :far_index,
  :wrong_parent,
  :high_count,
  :low_count,
  :end_as_count,
  :last_as_count,
  :wrong_count,
  :wrong_kind,
  :reversed_move,
  :stale_destination,
  :final_destination,
]

// Returns the audits of operations of up to `most_steps` changes that have a bare completion, and
// that the mistake made disagree.
fn trials(mistake: Mistake, most_steps: Int) -> List<Trial> {
  var found = List<Trial>()
  for seed, operation in operations_for(mistake, 200, seed => 1 + seed % most_steps) {
    bare_percent = if seed % 5 < 3 { 100 } else { 60 }
    stream = with_mistake(operation, mistake, seed, bare_percent) else continue
    if not has_bare(stream) { continue }

    trial = Trial.new(operation, stream, most_per_cause: 99)
    if not trial.report.is_clean() { found.push(trial) }
  }

  found
}

test "a slip, a swap or a surplus change is always put right" {
  mistake = each(
    Mistake.repeated, :spurious, :swapped, :high_index, :low_index, :high_count, :low_count,
    :end_as_count, :last_as_count, :reversed_move, :stale_destination, :final_destination,
  )
  for trial in trials(mistake, 6) { expect trial.is_put_right() }
}

// In a longer one, blanks may make other numbers fit as well as the right ones.
test "any mistake in an operation of one change is put right, or its cause is named" {
  mistake = each(planted)
  for trial in trials(mistake, 1) { expect trial.is_put_right() or trial.suggests(mistake.cause) }
}

test "each cause is found in longer operations, and none of these goes unexplained" {
  mistake = each(planted)
  found = trials(mistake, 6)
  expect found.any(trial => trial.suggests(mistake.cause))
  for trial in found { expect trial.report.suggestions[0].cause != :unexplained }
}

test "a suggestion's edits remove the disagreement, with the other completions left bare" {
  mistake = each(planted)
  for trial in trials(mistake, 6) {
    (before, after) = (trial.operation.before, trial.operation.after)
    for offer in trial.report.suggestions {
      expect Trial.new(trial.operation, trial.edited(offer)).report.is_clean()
      expect not judge(before, full(offer.corrected), after, options_for(trial.operation)).disagrees
    }
  }
}

test "a report blames no bare contents, and invents nothing" {
  mistake = each(planted)
  for trial in trials(mistake, 6) {
    // The model's ids and values all start with an n, or are empty.
    expect not "{trial.report}".has('?')
    for offer in trial.report.suggestions {
      if offer.cause == :wrong_contents {
        expect trial.stream[offer.edits[0].at].announcement is :did(_)
      }

      for text in offer.corrected.flat_map(texts_of) {
        expect offer.is_unknown(text) != (text.is_empty() or text.starts_with("n"))
      }
    }
  }
}

fn texts_of(change: Change) -> List<Text> {
  match change {
    :insert(_, added) | :reset(_, added) =>
      added.flat_map(item => [item.id, item.value] + texts_of(:reset([], item.children)))
    :update(_, values) => values
    :remove(_, _) | :move(_, _, _) => []
  }
}

test "a habit is always put right, whatever mix of bare changes it runs through" {
  habit = each(
    Mistake.high_index, :low_index, :high_count, :low_count, :end_as_count, :last_as_count,
    :reversed_move, :stale_destination, :final_destination,
  )
  for seed, operation in operations_for(habit, 200, seed => 1 + seed % 6) {
    stream = with_habit(operation, habit, seed, 100) else panic("any operation can have this habit")
    trial = Trial.new(operation, stream, most_per_cause: 99)
    expect trial.report.is_clean() or trial.is_put_right()
  }
}
