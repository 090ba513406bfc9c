// Updates the duration estimates from the runs that the collector recorded.
import ./report { Record, Run }
import ./suite { Millis, SuiteFile, max_millis }

// Returns the same suite with new estimates, ready for the next run.
pub fn update_estimates(take file: SuiteFile, record: Record) -> SuiteFile {
  for id, edit setup in file.setups {
    setup.estimate_ms = updated(setup.estimate_ms, record.setups[id])
  }

  for id, edit own in file.tests { own.estimate_ms = updated(own.estimate_ms, record.tests[id]) }
  file
}

// Returns the mean duration, or none for a setup that nothing needed.
pub fn measured_ms(runs: [Run]) -> Int? {
  if runs.is_empty() { none } else { runs.sum(run => run.end - run.start) / runs.size }
}

fn updated(estimate_ms: Millis, runs: [Run]) -> Millis {
  measured = measured_ms(runs) else return estimate_ms

  // Drift can take a run past the longest duration that a suite may state.
  halfway(estimate_ms, min(measured, max_millis))
}

// Going halfway keeps one odd run from wiping out the past. Rounding toward the measurement lets a
// steady duration be learned exactly.
fn halfway(estimate: Millis, measured: Millis) -> Millis {
  claim min(estimate, measured) <= result <= max(estimate, measured)
  claim (result - measured).abs() == (estimate - measured).abs() / 2

  measured + (estimate - measured) / 2
}
