import ./samples { test_of }
import ./suite { SuiteFile }

fn record_of(runs: [Run]) -> Record {
  var record = Record(Suite(SuiteFile { tests: [test_of("a", 1), test_of("b", 1)] }))
  for run in runs { record.add(run) }
  record
}

fn run_of(id: Size, runner: Size, outcome: Outcome) -> Run {
  Run { runner, serial: 0, step: :test(id), start: 0, end: 1, outcome }
}

test "there's no report until every test has a result" {
  expect record_of([run_of(0, 0, :pass), run_of(0, 1, :pass)]).rows() is none
}

test "a skipped test has a row with no outcome, and mustn't have a run" {
  var suite = Suite(SuiteFile { tests: [test_of("a", 1), test_of("b", 1)] })
  suite.keep_only(Set.of([Size(1)]))
  var record = Record(suite)
  expect record.rows() is none

  record.add(run_of(1, 0, :pass))
  rows = record.rows() else panic("the chosen test ran")
  expect rows.map(row => row.outcome) == [none, :pass]

  record.add(run_of(0, 0, :pass))
  expect record.rows() is none
}

test "a pass doesn't erase a failure, whichever arrives first" {
  var runs: List<Run> = [run_of(0, 0, :fail), run_of(0, 1, :pass), run_of(1, 2, :pass)]
  if each(false, true) { runs.reverse() }
  rows = record_of(runs).rows() else panic("both tests ran")
  expect rows.map(row => (row.outcome, row.runs.size)) == [(:fail, 2), (:pass, 1)]
}

test "a repeated message counts as one run" {
  run = run_of(0, 0, :pass)
  expect record_of([run, run, Run { ..run, serial: 1 }]).tests[0].size == 2
}

test "a sequence's run is whole only if it's on one runner, in order and unbroken" {
  (runner, serial, is_whole) = each((0, 6, true), (1, 6, false), (0, 4, false), (0, 7, false))
  first = Run { ..run_of(0, 0, :fail), serial: 5 }
  job = Job { tests: [0, 1], setups: [], estimate_ms: 2 }
  expect not record_of([first]).has_whole_run(job)
  expect record_of([first, Run { ..run_of(1, runner, :pass), serial }]).has_whole_run(job)
    == is_whole
}
