// The mirror for a stream that has bare completions, whose items may be blank.

import ../stream/destinations { Counting }
import ../stream/items { Item }
import ../stream/notifications { Completion, Extent, count_of, kind_of, positions_of }
import ../stream/sketches { Sketch }
import ../stream/sketchpads { Mark, Sketchpad }
import ./bare_guesses { guess_extents }
import ./mirrors { Mirror }
import ./renumbering { with_extent }
import ./slips { lone_slips, mend }

pub type SketchedMirror {
  pad: Sketchpad,
  counting: Counting,
  // The extent of each step so far, as the mirror counts it, and the state before it.
  made: List<Extent> = [],
  marks: List<Mark> = [],
}

pub fn SketchedMirror.new(before: [Item], counting: Counting, spare: Size) -> SketchedMirror {
  SketchedMirror { pad: Sketchpad.new(before, spare), counting }
}

pub SketchedMirror is Mirror {
  fn seek(edit self, earlier: [Completion]) -> Bool {
    if @marks.get(earlier.size) is some(mark) and not @pad.undo_to(mark) { return false }
    @marks.truncate(earlier.size)
    @made.truncate(earlier.size)

    for said in earlier[@marks.size..] {
      mark = @pad.mark()
      if not @counting.with_one_for_mirror(said, step => @pad.play(step)) {
        _ = @pad.undo_to(mark)
        return false
      }

      @marks.push(mark)
      @made.push(@counting.for_mirror(said.extent()))
    }

    true
  }

  fn reaches(edit self, goal: Sketch, trial: [Completion]) -> Bool {
    @counting.with_all_for_mirror(trial, steps => @pad.reaches(goal, steps))
  }

  fn find_fitting(edit self, edit goal: Sketchpad, said: Completion?) -> List<Completion> {
    guesses = guess_extents(edit @pad, edit goal, said?.extent(), @counting)
    announced = said else {
      fitting = guesses.filter_map(guess => @fit(goal.sketch, guess, none))

      // A blank can swallow an item that was moved, which then looks removed or inserted.
      moves = fitting.filter(guess => guess is :bare(:move(_, _, _)))
      return if moves.is_empty() { fitting } else { moves }
    }

    var fitting = @mendings(announced).filter_map(guess => @fit(goal.sketch, guess, announced))
    others = (guesses + @guess_resets(goal.sketch, announced.extent())).filter_map(
      guess => @fit(goal.sketch, guess, announced)
    )
    for guess in nearest(others, announced.extent()) { fitting.push_unique(guess) }

    fitting
  }
}

// Returns a completion of this extent that fits in place of what was said. It keeps the contents
// that were said if it can.
fn SketchedMirror.fit(edit self, goal: Sketch, extent: Extent, said: Completion?) -> Completion? {
  if said == :bare(extent) or not @reaches(goal, [:bare(extent)]) { return none }
  if said is some(:full(change))
      and with_extent(:full(change), extent) is some(kept)
      and @reaches(goal, [kept]) {
    return if kept == said { none } else { kept }
  }

  :bare(extent)
}

// Among blanks, several positions fit equally well, and the sketches can't show which of those is
// stale. So this tries an index from before the operation, and from before each of the last few.
const most_recent = 8

// Returns what the completion should have covered, for each common mistake that it may have.
fn SketchedMirror.mendings(self, said: Completion) -> List<Extent> {
  var extents: List<Extent> = [said.extent()]
  for slip in lone_slips {
    extents.push_unique(mend(said, slip, @counting)?.extent() else continue)
  }

  for age in List.filled_by(most_recent, steps => steps + 1) + [@made.size] {
    mended = mend(said, :stale_index, @counting, @made.last_items(age)) else continue
    extents.push_unique(mended.extent())
  }

  extents
}

// In place of a reset, guesses the narrowest that fits, and one that's as deep as what was said.
fn SketchedMirror.guess_resets(edit self, goal: Sketch, said: Extent) -> List<Extent> {
  :reset(parent) = said else return []
  conflict = @pad.sketch.first_conflict(goal) else return []
  var guesses: List<Extent> = [:reset(conflict.first_items(parent.size))]

  // A wider reset would mend any other mistake too, so one that's needed where it is isn't widened.
  if @pad.sketch.from_position(parent)?.0.first() is some(ours)
      and goal.from_position(parent)?.0.first() is some(theirs)
      and ours.first_conflict(theirs) is not none {
    return guesses
  }

  for depth in reverse 0..conflict.size {
    wider = Extent.reset(copy conflict[..depth])
    if @pad.reaches(goal, [:bare(wider)]) { return guesses + [wider] }
  }

  guesses
}

// Keeps the guesses of each kind that have the fewest numbers that differ from what was said.
fn nearest(guesses: [Completion], said: Extent) -> List<Completion> {
  guesses.filter(guess => guesses.all(other => {
    kind_of(other.extent()) != kind_of(guess.extent())
      or distance(other.extent(), said) >= distance(guess.extent(), said)
  }))
}

fn distance(guess: Extent, said: Extent) -> Int {
  said_at = positions_of(said)
  var differences = Int(count_of(guess) != count_of(said))
  for index, position in positions_of(guess) {
    if said_at.get(index) != position { differences += 1 }
  }

  differences
}
