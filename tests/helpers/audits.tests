// Writes streams, audits them and reads the reports.

import auditor {
  Auditor, Cause, Change, Extent, Fault, Item, Notification, Options, Report, did, did_bare,
}
import random { Rng }
import ./plain_audit { Verdict, warning_for }
import ./trees { tree }

pub const without_warnings = Options { needs_warnings: false }

// Audits one operation with a new auditor.
pub fn report_on(
  before: [Item],
  stream: [Notification],
  after: [Item],
  options: Options = without_warnings,
) -> Report {
  var watcher = Auditor.new(before, options)
  watcher.audit(stream, after)
}

// The same, for snapshots that are written as `tree` reads them.
pub fn audited(
  before: Str,
  stream: [Notification],
  after: Str,
  options: Options = without_warnings,
) -> Report {
  report_on(tree(before), stream, tree(after), options)
}

// Returns the first suggestion's cause, and the changes that it corrects the stream to.
pub fn best(
  before: Str,
  stream: [Notification],
  after: Str,
  options: Options = without_warnings,
) -> (Cause, List<Change>) {
  suggestion = audited(before, stream, after, options).suggestions[0]
  (suggestion.cause, suggestion.corrected)
}

pub fn full(changes: [Change]) -> List<Notification> { changes.map(change => did(change)) }

pub fn bare(extents: [Extent]) -> List<Notification> { extents.map(extent => did_bare(extent)) }

// Makes about `percent` of the completions bare.
pub fn made_bare(stream: [Notification], edit rng: Rng, percent: Int) -> List<Notification> {
  stream.map(sent => {
    if sent.announcement is :did(change) and rng.below(100) < percent {
      did_bare(warning_for(change), sent.seen)
    } else {
      sent
    }
  })
}

// Sums faults up as a plain audit does, so that the two can be compared.
pub fn verdict_of(faults: [Fault]) -> Verdict {
  var verdict = Verdict {}
  for fault in faults {
    match fault {
      :out_of_range(_) | :mismatch(_, _) => verdict.disagrees = true
      :duplicate_id(_) => verdict.has_duplicate = true
      :never_completed(_) | :unwarned(_) | :wrong_warning(_, _) | :interrupted(_, _) =>
        verdict.is_unpaired = true
      :early(_) | :late(_) | :out_of_step(_) => verdict.is_mistimed = true
      :too_broad(_, _) | :no_effect(_) => verdict.is_broad = true
    }
  }

  verdict
}
