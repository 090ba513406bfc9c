// Updates the duration estimates from the runs that the collector recorded.
import ./report { Record, Run }
import ./suite { Millis, Setup, SuiteFile, Test, max_millis }

// Returns the same suite with new estimates, ready for the next run.
pub fn update_estimates(take file: SuiteFile, record: Record) -> SuiteFile {
  // Nothing changes but the estimates, and each of those is learned from that step's own runs.
  claim result.sequences == old file.sequences
  claim result.setups.size == old file.setups.size and every id, was in old file.setups {
    now = result.setups[id]
    now == Setup { ..was, estimate_ms: now.estimate_ms }
      and now.estimate_ms == learned(was.estimate_ms, record.setups[id])
  }

  claim result.tests.size == old file.tests.size and every id, was in old file.tests {
    now = result.tests[id]
    now == Test { ..was, estimate_ms: now.estimate_ms }
      and now.estimate_ms == learned(was.estimate_ms, record.tests[id])
  }

  // So a test that wasn't run is saved just as it was.
  claim every id, was in old file.tests {
    if record.tests[id].is_empty() { result.tests[id] == was }
  }

  for id, edit setup in file.setups {
    setup.estimate_ms = updated(setup.estimate_ms, record.setups[id])
  }

  for id, edit own in file.tests { own.estimate_ms = updated(own.estimate_ms, record.tests[id]) }
  file
}

spec fn learned(estimate: Int, runs: [Run]) -> Int {
  if runs.size == 0 { return estimate }
  mean = min(runs.sum(run => run.end - run.start) / runs.size, max_millis)
  if estimate >= mean { (estimate + mean).floor_div(2) } else { (estimate + mean).ceil_div(2) }
}

// Returns the mean duration, or none for a setup that nothing needed.
pub fn measured_ms(runs: [Run]) -> Int? {
  if runs.is_empty() { none } else { runs.sum(run => run.end - run.start) / runs.size }
}

fn updated(estimate_ms: Millis, runs: [Run]) -> Millis {
  claim result == learned(estimate_ms, runs)

  // An estimate never moves away from all of its runs, so one that was right stays as it is.
  claim if every run in runs { run.end - run.start >= estimate_ms } { result >= estimate_ms }
  claim if every run in runs { run.end - run.start <= estimate_ms } { result <= estimate_ms }

  measured = measured_ms(runs) else return estimate_ms

  // Drift can take a run past the longest duration that a suite may state.
  halfway(estimate_ms, min(measured, max_millis))
}

// Going halfway keeps one odd run from wiping out the past. Rounding toward the measurement lets a
// steady duration be learned exactly.
fn halfway(estimate: Millis, measured: Millis) -> Millis {
  claim min(estimate, measured) <= result <= max(estimate, measured)
  claim (result - measured).abs() == (estimate - measured).abs() / 2

  measured + (estimate - measured) / 2
}
