// The state that a stream has reached at one of its steps, on which the search tries its guesses.

import ../stream/changes { Change, applied, apply, apply_in_range }
import ../stream/destinations { Counting }
import ../stream/items { Item }
import ../stream/notifications { Completion }
import ../stream/sketches { Sketch }
import ../stream/sketchpads { Sketchpad }
import ./guesses { guess_changes }
import ./slips { lone_slips, mend }

// Every completion that a mirror takes or returns counts its destination as the model does. The
// mirror converts it only to apply it.
pub trait Mirror {
  // Goes to the state after these first few completions. Returns false if one is out of range.
  seek(edit self, earlier: [Completion]) -> Bool

  // Tries the completions from here, and then undoes them.
  reaches(edit self, goal: Sketch, trial: [Completion]) -> Bool

  // Returns guesses that reach the goal in one step. `said` is what the model sent at this step, if
  // it sent anything. This leaves the goal as it was.
  find_fitting(edit self, edit goal: Sketchpad, said: Completion?) -> List<Completion>
}

// The mirror for a stream of full completions, which knows every item.
pub type ExactMirror { items: List<Item>, counting: Counting, undos: List<Change> = [] }
  claim can_undo(@items, @undos)

// Each of the undos is in range when its turn comes, starting from the last.
spec fn can_undo(mirror: [Item], undos: [Change]) -> Bool {
  last = undos.last() else return true
  applied(mirror, last) is some(earlier) and can_undo(earlier, undos[..undos.size - 1])
}

pub fn ExactMirror.new(before: [Item], counting: Counting) -> ExactMirror {
  ExactMirror { items: before, counting }
}

pub ExactMirror is Mirror {
  fn seek(edit self, earlier: [Completion]) -> Bool {
    while @undos.size > earlier.size {
      _ = apply_in_range(edit @items, @undos.remove(@undos.size - 1))
    }

    while @undos.size < earlier.size {
      undo = apply_said(edit @items, earlier[@undos.size], @counting) else return false
      @undos.push(undo)
    }

    true
  }

  fn reaches(edit self, goal: Sketch, trial: [Completion]) -> Bool {
    reaches_from(edit @items, goal, trial, @counting)
  }

  fn find_fitting(edit self, edit goal: Sketchpad, said: Completion?) -> List<Completion> {
    announced: Change? = if said is some(:full(change)) { change } else { none }
    var guesses = guess_changes(@items, goal.sketch, announced)
      .map(guess => Completion.full(@counting.for_model(guess)))
    if said is some(completion) {
      for slip in lone_slips {
        guesses.push_unique(mend(completion, slip, @counting) else continue)
      }
    }

    guesses.filter(guess => {
      guess != said and reaches_from(edit @items, goal.sketch, [guess], @counting)
    })
  }
}

fn reaches_from(
  edit mirror: List<Item>,
  goal: Sketch,
  trial: [Completion],
  counting: Counting,
) -> Bool {
  claim mirror == old mirror

  [first, ..] = trial else return goal.first_mismatch(mirror) is none
  undo = apply_said(edit mirror, first, counting) else return false
  is_reached = reaches_from(edit mirror, goal, trial[1..], counting)
  _ = apply_in_range(edit mirror, undo)
  is_reached
}

// Makes the change that a full completion describes, and returns the one that undoes it.
fn apply_said(edit mirror: List<Item>, said: Completion, counting: Counting) -> Change? {
  counting.with_one_for_mirror(said, made => {
    if made is :full(change) { apply(edit mirror, change) } else { none }
  })
}
