// Writes streams, audits them and reads the reports.

import auditor { Auditor, Extent, Fault, Notification, Options, Report, did_bare }
import random { Rng }
import ./plain_audit { Verdict, warning_for }
import ./trees { tree }

pub fn audited(before: Str, stream: [Notification], after: Str) -> Report {
  var watcher = Auditor.new(tree(before), Options { needs_warnings: false })
  watcher.audit(stream, tree(after))
}

pub fn bare(extents: [Extent]) -> List<Notification> { extents.map(extent => did_bare(extent)) }

// Makes about `percent` of the completions bare.
pub fn made_bare(stream: [Notification], edit rng: Rng, percent: Int) -> List<Notification> {
  stream.map(sent => {
    if sent.announcement is :did(change) and rng.below(100) < percent {
      did_bare(warning_for(change), sent.seen)
    } else {
      sent
    }
  })
}

// Sums faults up as a plain audit does, so that the two can be compared.
pub fn verdict_of(faults: [Fault]) -> Verdict {
  var verdict = Verdict {}
  for fault in faults {
    match fault {
      :out_of_range(_) | :mismatch(_, _) => verdict.disagrees = true
      :duplicate_id(_) => verdict.has_duplicate = true
      :never_completed(_) | :unwarned(_) | :wrong_warning(_, _) | :interrupted(_, _) =>
        verdict.is_unpaired = true
      :early(_) | :late(_) | :out_of_step(_) => verdict.is_mistimed = true
      :too_broad(_, _) | :no_effect(_) => verdict.is_broad = true
    }
  }

  verdict
}
