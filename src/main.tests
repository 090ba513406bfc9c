// These tests run the real main on a simulated machine. end_to_end/ has more, in a file for each
// topic.
import server/scenarios { CommandResult, run_command }
import ./end_to_end/output { log_of }
import ./end_to_end/suites { small_suite }

pub fn with_suite(suite: Str, scene: fn()) {
  scenarios.run(main, autostart: false, files: [("suite.json", suite)], scene)
}

// Runs the suite on a network that loses and repeats nothing, outside any --outage.
pub fn run_lossless(options: Str, delay: Int = 1) -> CommandResult {
  run_command("suite.json --loss 0 --duplication 0 --delay {delay} {options}")
}

test "a run prints all of its sections, and exits with 1 for a failure" with scenarios {
  stdout = """
    REPORT
    pass  read   passed on runner 1 in 1.000s
    pass  write  passed on runner 1 in 1.000s
    FAIL  lint   failed on runner 2 in 1.500s

    TIMELINES (s setup, = pass, X fail, . idle)
    runner 1  |ssssssssssssssssssss========================================|  3.000s
    runner 2  |XXXXXXXXXXXXXXXXXXXXXXXXXXXXXX..............................|  1.500s

    runner 1 was dealt 2 tests, estimated at 3.000s
    0.000s  set up db in 1.000s
    1.000s  passed write in 1.000s
    2.000s  passed read in 1.000s

    runner 2 was dealt 1 test, estimated at 2.000s
    0.000s  failed lint in 1.500s

    ESTIMATES
                   old  measured     new
    setup db    1.000s    1.000s  1.000s
    test read   1.000s    1.000s  1.000s
    test write  1.000s    1.000s  1.000s
    test lint   2.000s    1.500s  1.750s

    SUMMARY
    tests              2 passed, 1 failed, 0 ran more than once
    transfers          0
    messages           51 sent, 0 lost, 0 duplicated
    estimated finish   3.000s
    without transfers  3.000s
    actual finish      3.000s
    report complete    3.002s

    """

  with_suite(small_suite, () => {
    expect run_lossless("-n 2") == CommandResult { exit_code: 1, stdout }
  })
}

test "an empty suite passes, and so does one that takes no time" with scenarios {
  with_suite(each(`{"tests": []}`, `{"tests": [{"name": "a", "estimate_ms": 0}]}`), () => {
    expect run_command("suite.json").exit_code == 0
  })
}

test "each option reaches the simulation" with scenarios {
  file = json.decode_strict<SuiteFile>(small_suite)
  outages: List<Outage> = [Outage { runner: 1, from: 1_000, until: 5_000 }]
  conditions = Conditions { loss: 40, duplication: 70, max_delay_ms: 20, outages }
  history = run_suite(Suite(file), Settings { runner_count: 3, conditions, drift: 30, seed: 7 })
  with_suite(small_suite, () => {
    network = "--loss 40 --duplication 70 --delay 20 --outage 2 1000 5000"
    expect run_command("suite.json -n 3 --drift 30 --seed 7 {network}").stdout
      == render(Suite(file), history, update_estimates(file, history.record))
  })
}

test "a job's setups run in the suite's order, before any of its tests" with scenarios {
  suite = `
    {
      "setups": [{"name": "db", "estimate_ms": 1000}, {"name": "web", "estimate_ms": 2000}],
      "tests": [
        {"name": "a", "estimate_ms": 1000, "setups": ["web"]},
        {"name": "b", "estimate_ms": 1000, "setups": ["web", "db"]}
      ],
      "sequences": [["a", "b"]]
    }
    `

  with_suite(suite, () => {
    expect log_of(run_lossless("-n 1"), "runner 1 was") == [
      "0.000s  set up db in 1.000s",
      "1.000s  set up web in 2.000s",
      "3.000s  passed a in 1.000s",
      "4.000s  passed b in 1.000s",
    ]
  })
}
