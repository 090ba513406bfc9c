// The collector's record of runs, and the final report that's made from it.
import ./suite { Job, Outcome, Suite }

pub type Step = setup(Size) | test(Size)

// `serial` counts the runner's runs. It tells a second run from a second copy of a message.
pub data Run { runner: Size, serial: Int, step: Step, start: Int, end: Int, outcome: Outcome }

// The runs that have been reported for each test and each setup.
pub type Record {
  pub readonly tests: List<List<Run>>,
  pub readonly setups: List<List<Run>>,
  pub readonly skipped: Set<Size>,  // the tests that aren't to have any
  setup_runs: Set<Run> = Set(),     // A setup may have a run on every runner, too many to search.
}
  claim every run: Run {
    @setup_runs.has(run) == (run.step is :setup(id) and id < @setups.size and @setups[id].has(run))
  }
  // Every run is filed under its own step.
  claim every id, runs in @tests {
    every run in runs { run.step == :test(id) }
  }
  claim every id, runs in @setups {
    every run in runs { run.step == :setup(id) }
  }
  // No test is added or dropped, and no run is forgotten, so a failure is never erased.
  claim every method {
    @tests.size == old @tests.size and every id, runs in old @tests {
      every run in runs { @tests[id].has(run) }
    }
  }
  claim every method { identical(@skipped, old @skipped) }

pub fn Record.new(suite: Suite) -> Record {
  claim result.tests.size == suite.tests.size
  claim result.setups.size == suite.setups.size and identical(result.skipped, suite.skipped)
  claim every runs in result.tests { runs.is_empty() }
  claim every runs in result.setups { runs.is_empty() }

  Record {
    tests: List.filled(suite.tests.size, List<Run>()),
    setups: List.filled(suite.setups.size, List<Run>()),
    skipped: suite.skipped,
  }
}

pub spec fn Record.has(self, run: Run) -> Bool {
  match run.step {
    :test(id) => id < @tests.size and @tests[id].has(run)
    :setup(id) => id < @setups.size and @setups[id].has(run)
  }
}

pub fn Record.add(edit self, run: Run) {
  claim every any_run: Run { @has(any_run) == (any_run == run or (old self).has(any_run)) }

  // The run is filed once, under its own step, and the other steps are left alone.
  claim every id, runs in old @tests {
    @tests[id] == if run.step == :test(id) and not runs.has(run) { runs + [run] } else { runs }
  }

  claim @setups.size == old @setups.size and every id, runs in old @setups {
    @setups[id] == if run.step == :setup(id) and not runs.has(run) { runs + [run] } else { runs }
  }

  match run.step {
    :test(id) => @tests[id].push_unique(run)
    :setup(id) => if @setup_runs.add(run) { @setups[id].push(run) }
  }
}

pub fn Record.is_reported(self, run: Run) -> Bool {
  claim result == @has(run)

  match run.step {
    :test(id) => @tests[id].has(run)
    :setup(_) => @setup_runs.has(run)
  }
}

// One runner has reported all of the job's tests, in order and with nothing in between.
pub spec fn Record.is_whole(self, job: Job) -> Bool {
  job.tests.last() is some(id)
    and id < @tests.size
    and any last in @tests[id] { @is_whole_until(job, last) }
}

spec fn Record.is_whole_until(self, job: Job, last: Run) -> Bool {
  every at, id in job.tests {
    id < @tests.size and any run in @tests[id] {
      run.runner == last.runner and last.serial - run.serial == job.tests.size - 1 - at
    }
  }
}

pub fn Record.has_whole_run(self, job: Job) -> Bool {
  claim result == @is_whole(job)

  @tests[job.tests[job.tests.size - 1]].any(last => @leads_up_to(job, last))
}

fn Record.leads_up_to(self, job: Job, last: Run) -> Bool {
  claim result == @is_whole_until(job, last)

  for at, id in job.tests {
    serial = last.serial - (job.tests.size - 1 - at)
    if not @tests[id].any(run => run.runner == last.runner and run.serial == serial) {
      return false
    }
  }

  true
}

// A skipped test has no outcome.
pub data Row { test_id: Size, outcome: Outcome?, runs: List<Run> }

// Returns the final report, or none unless just the skipped tests are without a result.
pub fn Record.rows(self) -> List<Row>? {
  claim (result is none) == any id, runs in @tests { runs.is_empty() != @skipped.has(id) }
  claim if result is some(rows) {
    rows.size == @tests.size and every id, row in rows {
      row.test_id == id
        and row.runs == @tests[id]
        and (row.outcome is none) == @skipped.has(id)
        and (row.outcome == :fail) == any run in @tests[id] { run.outcome == :fail }
    }
  }

  for id, runs in @tests {
    if runs.is_empty() != @skipped.has(id) { return none }
  }

  List.filled_by(@tests.size, test_id => {
    runs = @tests[test_id]
    Row { test_id, outcome: outcome_of(runs), runs }
  })
}

fn outcome_of(runs: [Run]) -> Outcome? {
  if runs.is_empty() { return none }
  if runs.any(run => run.outcome == :fail) { Outcome.fail } else { Outcome.pass }
}
