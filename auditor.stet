// Rebuilds a mirror of a list or a tree from its change notifications alone, to catch those that
// are missing, misindexed, mistimed or needlessly broad.

pub module

import ./checks/agreement
import ./checks/bare
import ./checks/breadth
import ./checks/duplicates
import ./checks/faults
import ./checks/fillings { is_filled_in }
import ./checks/pairing
import ./checks/pairs
import ./checks/timing
import ./explain/search
import ./explain/suggestions { Shortlist }
import ./stream/changes
import ./stream/destinations { Counting }
import ./stream/items
import ./stream/notifications { is_full }

pub type Item = items.Item
pub type Position = items.Position
pub type Change = changes.Change
pub type Extent = notifications.Extent
pub type Announcement = notifications.Announcement
pub type Notification = notifications.Notification
pub type Fault = faults.Fault
pub type Difference = faults.Difference
pub type Suggestion = suggestions.Suggestion
pub type Cause = suggestions.Cause
pub type Edit = suggestions.Edit

// Makes an advance warning. To have its timing checked, pass a snapshot taken as it was sent.
pub fn will(take extent: Extent, take seen: List<Item>? = none) -> Notification {
  Notification { announcement: :will(extent), seen }
}

// Makes a completion. To have its timing checked, pass a snapshot taken as it was sent.
pub fn did(take change: Change, take seen: List<Item>? = none) -> Notification {
  Notification { announcement: :did(change), seen }
}

// Makes a bare completion, which gives no items or values. The snapshots settle those. To have its
// timing checked, pass a snapshot taken as it was sent.
pub fn did_bare(take extent: Extent, take seen: List<Item>? = none) -> Notification {
  Notification { announcement: :did_bare(extent), seen }
}

pub data Options {
  // Whether all changes but updates need a warning. One that's sent always has to be completed.
  needs_warnings: Bool = true,
  // Whether a notification may cover items that didn't change, as a reset after a small edit does.
  allows_broad: Bool = false,
  // How many corrections to offer for each cause. In a long stream, hundreds may fit equally well.
  suggestions_per_cause: Size = 3,
  // Whether a move's destination is counted with the items still in place, as Qt does. Otherwise
  // it's where the first item ends up. Suggestions count it the same way.
  counts_before_move: Bool = false,
}

fn Options.counting(self) -> Counting {
  if @counts_before_move { :before_move } else { :after_move }
}

// What it means for an operation's notifications to be right, if they give all their contents.
pub spec fn is_correct(
  before: [Item],
  stream: [Notification],
  snapshot: [Item],
  options: Options,
) -> Bool {
  mirrored = options.counting().mirrored(stream)
  is_full(stream)
    and rebuilds(before, stream, snapshot, options)
    and duplicates.has_no_new(before, snapshot)
    and pairs.pairs_up(stream, options.needs_warnings)
    and timing.is_timely(before, mirrored)
    and (options.allows_broad or breadth.is_narrow(before, mirrored))
}

// The stream's completions turn `before` into the snapshot, if they give all their contents.
pub spec fn rebuilds(
  before: [Item],
  stream: [Notification],
  snapshot: [Item],
  options: Options,
) -> Bool {
  notifications.agrees(before, options.counting().mirrored(stream), snapshot)
}

// Follows one model through its operations.
pub type Auditor { pub readonly mirror: List<Item>, options: Options, is_new: Bool = true }

// Starts from a snapshot of the model before its first operation.
pub fn Auditor.new(take snapshot: List<Item>, options: Options = Options {}) -> Auditor {
  Auditor { mirror: snapshot, options }
}

// The first operation also answers for any duplicate ids that the model started with.
pub spec fn Auditor.accepts(self, stream: [Notification], snapshot: [Item]) -> Bool {
  is_correct(@mirror, stream, snapshot, @options)
    and if @is_new { duplicates.has_no_new([], snapshot) }
}

// Some contents for the bare completions would be accepted.
pub spec fn Auditor.could_accept(self, stream: [Notification], snapshot: [Item]) -> Bool {
  any filled: List<Notification> { is_filled_in(filled, stream) and @accepts(filled, snapshot) }
}

// Some contents for the bare completions would rebuild the snapshot.
pub spec fn could_agree(
  before: [Item],
  stream: [Notification],
  snapshot: [Item],
  options: Options,
) -> Bool {
  any filled: List<Notification> {
    is_filled_in(filled, stream) and rebuilds(before, filled, snapshot, options)
  }
}

// Audits one operation, given all that it sent and a snapshot from after it. Whatever is found, the
// next operation starts from that snapshot.
pub fn Auditor.audit(edit self, stream: [Notification], take snapshot: List<Item>) -> Report {
  claim if is_full(stream) {
    result.is_clean() == (old self).accepts(stream, old snapshot)
  }

  claim if result.is_clean() { (old self).could_accept(stream, old snapshot) }

  // With full completions, a disagreement is reported just if there is one. With bare ones, it's
  // reported at least when no contents would do.
  claim if is_full(stream) {
    result.faults.any(fault => fault.is_disagreement())
      == not rebuilds(old @mirror, stream, old snapshot, old @options)
  }

  claim result.faults.any(fault => fault.is_disagreement())
    or could_agree(old @mirror, stream, old snapshot, old @options)

  claim every offered in result.suggestions {
    suggestions.is_sound(offered, old @mirror, stream, old snapshot, (old @options).counting())
  }

  // Nothing of this operation is left to affect the next.
  claim self == Auditor { mirror: old snapshot, options: old @options, is_new: false }

  claim never panics except ["deep recursion", "deep values"]

  report = @examine(stream, snapshot)
  @mirror = snapshot
  @is_new = false
  report
}

// Audits one operation, and fails with the report if it has any fault.
pub fn Auditor.check(edit self, stream: [Notification], take snapshot: List<Item>) fails Report {
  claim if is_full(stream) { fails == not (old self).accepts(stream, old snapshot) }
  claim if succeeds { (old self).could_accept(stream, old snapshot) }
  claim if fails Report(report) {
    not report.is_clean() and every offered in report.suggestions {
      suggestions.is_sound(offered, old @mirror, stream, old snapshot, (old @options).counting())
    }
  }

  claim self == Auditor { mirror: old snapshot, options: old @options, is_new: false }
  claim never panics except ["deep recursion", "deep values"]

  report = @audit(stream, snapshot)
  if not report.is_clean() { fail report }
}

fn Auditor.examine(self, stream: [Notification], snapshot: [Item]) -> Report {
  found = @find_faults(stream, snapshot)

  var shortlist =
    Shortlist.new(@mirror, stream, snapshot, @options.counting(), @options.suggestions_per_cause)
  if @options.suggestions_per_cause > 0 { search.offer_corrections(edit shortlist, found) }

  Report {
    faults: found,
    suggestions: shortlist.accepted.sorted_by(suggestion => Int(suggestion.cause)),
    sent: stream.map(sent => sent.announcement),
  }
}

fn Auditor.find_faults(self, stream: [Notification], snapshot: [Item]) -> List<Fault> {
  claim if is_full(stream) {
    result.any(fault => fault.is_disagreement())
        == not rebuilds(@mirror, stream, snapshot, @options)
      and result.is_empty() == @accepts(stream, snapshot)
  }

  claim result.any(fault => fault.is_disagreement())
    or could_agree(@mirror, stream, snapshot, @options)
  claim if result.is_empty() { @could_accept(stream, snapshot) }
  claim every fault in result { fault.is_among(stream.size) }
  claim never panics except ["deep recursion", "deep values"]

  var found = pairing.find_faults(stream, @options.needs_warnings)

  // A duplicate that's already in the mirror has failed an earlier operation, if there was one.
  duplicate = duplicates.find_new(if @is_new { [] } else { @mirror }, snapshot)
  if duplicate is some(id) { found.push(:duplicate_id(id)) }

  judges_breadth = not @options.allows_broad and duplicate is none
  found.append(@options.counting().with_all_for_mirror(stream, mirrored => {
    prove mirrored == @options.counting().mirrored(stream)
    replay_faults(@mirror, mirrored, snapshot, judges_breadth)
  }))

  prove every filled: List<Notification> {
    if is_filled_in(filled, @options.counting().mirrored(stream)) {
      any said: List<Notification> {
        is_filled_in(said, stream) and @options.counting().mirrored(said) == filled
      }
    }
  } by {
    fillings.contents_carry_over(filled, stream, @options.counting())
  }

  prove every filled: List<Notification> {
    if found.is_empty() and is_filled_in(filled, stream) {
      is_full(filled) and pairs.pairs_up(filled, @options.needs_warnings)
    }
  } by {
    fillings.pairs_are_kept(filled, stream, @options.needs_warnings)
  }

  found
}

// Returns the first disagreement, or else the faults of timing and breadth. The completions have to
// count their destinations as the mirror does.
fn replay_faults(
  before: [Item],
  stream: [Notification],
  snapshot: [Item],
  judges_breadth: Bool,
) -> List<Fault> {
  if notifications.has_bare(stream) {
    return bare.find_faults(before, stream, snapshot, judges_breadth)
  }

  if agreement.find_disagreement(before, stream, snapshot) is some(fault) { return [fault] }

  proof notifications.agreement_is_in_range(before, stream, snapshot)
  var found = List<Fault>()
  if timing.find_fault(before, stream) is some(fault) { found.push(fault) }
  if judges_breadth { found.append(breadth.find_faults(before, stream)) }
  found
}

// What was found in one operation. It prints as lines for a person to read.
pub type Report {
  pub readonly faults: List<Fault>,
  // Alternative corrections, each of which rebuilds the snapshot.
  pub readonly suggestions: List<Suggestion>,
  sent: List<Announcement>,
}
  claim every fault in @faults { fault.is_among(@sent.size) }
  claim every offered in @suggestions { suggestions.are_in_order(offered.edits, @sent.size) }

pub fn Report.is_clean(self) -> Bool { @faults.is_empty() }

Report is Shown {
  fn text(self) -> Text {
    claim never panics

    if @is_clean() { return "no faults" }

    found = @faults.map(fault => "fault: {faults.describe(fault, @sent)}")
    offered = @suggestions.map(offer => "suggestion: {suggestions.describe(offer, @sent)}")
    (found + offered).join("\n")
  }
}
