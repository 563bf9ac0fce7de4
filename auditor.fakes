// What the package gives to its users' tests. Only a .tests file can import these names.

import sim { Sim }

// Fails the test unless the report is clean, and shows the whole report, line by line.
pub fn expect_clean(report: Report) {
  // A failure, a panic or an `expect` would print it as a quoted value.
  if not report.is_clean() { Sim.fail("{report}") }

  // A release refuses a test that reaches no `expect`.
  expect report.is_clean()
}
