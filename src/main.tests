// These tests run the real main on a simulated machine. end_to_end/ has more, in a file for each
// topic.
import server/scenarios { CommandResult, read_file, run_command }
import ./end_to_end/output {
  after, log_of, ms_of, report_of, steps_of, summary_labels, summary_row,
}
import ./end_to_end/suites {
  forty_tests, late_offer_suite, migration_suite, shop_suite, small_suite,
}

pub fn with_suite(suite: Str, scene: fn()) {
  scenarios.run(main, autostart: false, files: [("suite.json", suite)], scene)
}

// Runs the suite on a network that loses and repeats nothing, outside any --outage.
pub fn run_lossless(options: Str, delay: Int = 1) -> CommandResult {
  run_command("suite.json --loss 0 --duplication 0 --delay {delay} {options}")
}

test "a run prints all of its sections, and exits with 1 for a failure" with scenarios {
  stdout = """
    REPORT
    pass  read   passed on runner 1 in 1.000s
    pass  write  passed on runner 1 in 1.000s
    FAIL  lint   failed on runner 2 in 1.500s

    TIMELINES (s setup, = pass, X fail, . idle)
    runner 1  |ssssssssssssssssssss========================================|  3.000s
    runner 2  |XXXXXXXXXXXXXXXXXXXXXXXXXXXXXX..............................|  1.500s

    runner 1 was dealt 2 tests, estimated at 3.000s
    0.000s  set up db in 1.000s
    1.000s  passed write in 1.000s
    2.000s  passed read in 1.000s

    runner 2 was dealt 1 test, estimated at 2.000s
    0.000s  failed lint in 1.500s

    ESTIMATES
                   old  measured     new
    setup db    1.000s    1.000s  1.000s
    test read   1.000s    1.000s  1.000s
    test write  1.000s    1.000s  1.000s
    test lint   2.000s    1.500s  1.750s

    SUMMARY
    tests              2 passed, 1 failed, 0 ran more than once
    transfers          0
    messages           51 sent, 0 lost, 0 duplicated
    estimated finish   3.000s
    without transfers  3.000s
    actual finish      3.000s
    report complete    3.002s

    """

  with_suite(small_suite, () => {
    expect run_lossless("-n 2") == CommandResult { exit_code: 1, stdout }
  })
}

test "an empty suite passes, and so does one that takes no time" with scenarios {
  with_suite(each(`{"tests": []}`, `{"tests": [{"name": "a", "estimate_ms": 0}]}`), () => {
    expect run_command("suite.json").exit_code == 0
  })
}

test "a failure on the taker stands when a giver that's cut off passes the test" with scenarios {
  with_suite(late_offer_suite(c_fields: `"setups": ["db"], "outcomes": ["fail", "pass"]`), () => {
    result = run_lossless("-n 2 --outage 2 1005 40000")
    expect after(result, "took back") == ["1 test: no answer from runner 1"]
    expect after(result, "FAIL  c")
      == ["failed on runner 1 in 1.000s, passed on runner 2 in 1.000s"]
    expect after(result, "pass  c") == [] and result.exit_code == 1
  })
}

test "a failure is printed, counted and sets the exit code, whichever run it was" with scenarios {
  outcomes = each(`["fail", "pass"]`, `["pass", "fail"]`)
  with_suite(late_offer_suite(c_fields: "\"setups\": [\"db\"], \"outcomes\": {outcomes}"), () => {
    result = run_lossless("-n 2 --outage 2 1005 40000")
    expect after(result, "FAIL  c").size == 1 and after(result, "pass  c") == []
    expect summary_row(result, "tests") == "3 passed, 1 failed, 1 ran more than once"
    expect result.exit_code == 1
  })
}

test "each option reaches the simulation" with scenarios {
  file = json.decode_strict<SuiteFile>(small_suite)
  outages: List<Outage> = [Outage { runner: 1, from: 1_000, until: 5_000 }]
  conditions = Conditions { loss: 40, duplication: 70, max_delay_ms: 20, outages }
  history = run_suite(Suite(file), Settings { runner_count: 3, conditions, drift: 30, seed: 7 })
  with_suite(small_suite, () => {
    network = "--loss 40 --duplication 70 --delay 20 --outage 2 1000 5000"
    expect run_command("suite.json -n 3 --drift 30 --seed 7 {network}").stdout
      == render(Suite(file), history, update_estimates(file, history.record))
  })
}

// Runner 1 is heard from no more after 14s.
test "a failure that hasn't arrived when the report is final counts for nothing" with scenarios {
  with_suite(migration_suite.replace(`["pass", "fail"]`, `["fail", "pass"]`), () => {
    result = run_lossless("-n 2 --lost-after 10000 --outage 1 14000 3600000")
    expect log_of(result, "runner 1 was") == [
      "0.000s  set up db in 5.000s",
      "5.000s  failed up in 10.000s (never reported)",
      "15.000s  failed fill in 10.000s (never reported)",
      "25.000s  passed down in 10.000s (never reported)",
    ]
    expect after(result, "pass  up") == ["passed on runner 2 in 10.000s"]
    expect summary_row(result, "tests") == "4 passed, 0 failed, 0 ran more than once"
    expect ms_of(summary_row(result, "report complete")) < 60_000 and result.exit_code == 0
  })
}

test "a failure that a crashed runner never reported is left out" with scenarios {
  with_suite(migration_suite, () => {
    result = run_lossless("-n 2 --lost-after 10000 --crash 1 20000 --outage 1 14000 30000")
    expect log_of(result, "runner 1 was")[1] == "5.000s  failed up in 10.000s (never reported)"
    expect after(result, "pass  up") == ["passed on runner 2 in 10.000s"]
    expect summary_row(result, "tests").starts_with("4 passed, 0 failed,") and result.exit_code == 0
  })
}

test "only the chosen test and its setup are run, but all are listed and saved" with scenarios {
  var expected = json.decode_strict<SuiteFile>(shop_suite())
  expected.setups[1].estimate_ms = 21_000
  with_suite(shop_suite(), () => {
    result = run_command("suite.json -n 3 --only ui/login --save out.json")
    expect report_of(result) == expected.tests.map(own => {
      if own.name == "ui/login" {
        "FAIL  ui/login       failed on runner 1 in 8.000s"
      } else {
        "skip  {own.name.pad_end(13)}  not run"
      }
    })

    idle = "0 tests, estimated at 0.000s"
    expect after(result, "was dealt") == ["1 test, estimated at 28.000s", idle, idle]
    expect after(result, "set up") == ["browser in 22.000s"]
    expect summary_row(result, "tests") == "0 passed, 1 failed, 0 ran more than once, 13 skipped"
    expect summary_row(result, "without transfers") == "30.000s"
    expect summary_row(result, "actual finish") == "30.000s" and result.exit_code == 1
    expect json.decode_strict<SuiteFile>(read_file("out.json") else "") == expected
  })
}

test "a test that two patterns choose runs once, and a skipped one can't fail" with scenarios {
  with_suite(shop_suite(), () => {
    result = run_command("suite.json -n 1 --only 'unit/*' --only lint --only '*/taxes'")
    expect steps_of(result, 1)
      == ["passed unit/prices", "passed unit/taxes", "passed unit/stock", "passed lint"]
    expect summary_row(result, "tests") == "4 passed, 0 failed, 0 ran more than once, 10 skipped"
    expect summary_row(result, "estimated finish") == "50.000s"
    expect summary_row(result, "actual finish") == "31.000s"
    expect after(result, "test unit/prices") == ["22.000s    9.000s  15.500s"]
    expect after(result, "test ui/login") == ["8.000s   not run   8.000s"]
    expect result.exit_code == 0
  })
}

test "a star matches across a slash" with scenarios {
  with_suite(shop_suite(), () => {
    result = run_command("suite.json -n 1 --only '*port'")
    expect steps_of(result, 1)
      == ["set up database", "passed orders/import", "passed orders/export"]
    expect summary_row(result, "actual finish") == "69.000s"
    expect summary_row(result, "tests") == "2 passed, 0 failed, 0 ran more than once, 12 skipped"
  })
}

test "choosing every test changes nothing but the count of skipped tests" with scenarios {
  with_suite(shop_suite(), () => {
    for seed in 1..=20 {
      plain = run_command("suite.json -n 3 --drift 30 --seed {seed}")
      stdout = plain.stdout.replace("more than once\n", "more than once, 0 skipped\n")
      expect stdout != plain.stdout
      expect run_command("suite.json -n 3 --drift 30 --seed {seed} --only '*'")
        == CommandResult { ..plain, stdout }
    }
  })
}

test "chosen tests are rescued, and skipped ones aren't" with scenarios {
  with_suite(forty_tests(), () => {
    result = run_lossless("-n 2 --lost-after 10000 --only 't1*' --crash 2 5000")
    expect report_of(result) == List.filled_by(40, at => {
      name = "t{at + 1}".pad_end(3)
      if name.starts_with("t1") {
        "pass  {name}  passed on runner 1 in 10.000s"
      } else {
        "skip  {name}  not run"
      }
    })

    expect summary_row(result, "tests") == "11 passed, 0 failed, 0 ran more than once, 29 skipped"
    expect summary_row(result, "runners") == "1 crashed, 1 given up"
    expect summary_row(result, "actual finish") == "110.000s"
  })
}

test "choosing any test of a sequence runs all of it, and all of it counts" with scenarios {
  with_suite(migration_suite, () => {
    result = run_command("suite.json -n 1 --only {each("up", "fill", "down")}")
    expect steps_of(result, 1) == ["set up db", "failed up", "passed fill", "passed down"]
    expect summary_row(result, "tests") == "2 passed, 1 failed, 0 ran more than once, 1 skipped"
    expect result.exit_code == 1
  })
}

test "SUMMARY shows a failure that was never reported, which sets no exit code" with scenarios {
  with_suite(shop_suite(), () => {
    result =
      run_command("suite.json -n 3 --only ui/login --lost-after 10000 --outage 1 25000 100000")
    expect summary_row(result, "tests") == "1 passed, 0 failed, 0 ran more than once, 13 skipped"
    expect summary_labels(result)[2..5] == ["runners", "never reported", "messages"]
    expect summary_row(result, "runners") == "0 crashed, 1 given up"
    expect summary_row(result, "never reported") == "0 passed, 1 failed"
    expect result.exit_code == 0
  })
}

test "SUMMARY has no row for unreported tests if there are none" with scenarios {
  with_suite(shop_suite(), () => {
    result = run_command("suite.json -n 3 {each("", "--lost-after 10000 --crash 2 25000")}")
    expect result.exit_code == 1 and not result.stdout.contains("never reported")
  })
}

test "SUMMARY counts each test that was never reported, and no setup" with scenarios {
  suite = `
    {
      "setups": [{"name": "db", "estimate_ms": 1000}],
      "tests": [
        {"name": "a", "estimate_ms": 1000, "setups": ["db"]},
        {"name": "b", "estimate_ms": 1000, "setups": ["db"]},
        {"name": "c", "estimate_ms": 1000, "setups": ["db"], "outcomes": ["fail", "pass"]}
      ],
      "sequences": [["a", "b", "c"]]
    }
    `

  with_suite(suite, () => {
    result = run_lossless("-n 2 --lost-after 10000 --outage 1 0 100000")
    expect log_of(result, "runner 1 was").count(line => line.ends_with("(never reported)")) == 4
    expect summary_row(result, "tests") == "3 passed, 0 failed, 0 ran more than once"
    expect summary_row(result, "never reported") == "2 passed, 1 failed" and result.exit_code == 0

    // Here the setup is all that goes unreported.
    crashed = run_lossless("-n 2 --lost-after 10000 --outage 1 0 100000 --crash 1 1500")
    expect after(crashed, "set up db in 1.000s") == ["(never reported)", ""]
    expect not summary_labels(crashed).has("never reported")
  })
}

test "on a bad network, no runner repeats a test and no failure is hidden" with scenarios {
  set_time_limit(120s)
  with_suite(shop_suite(), () => {
    for seed in 1..=300 {
      result = run_command("suite.json -n 3 --loss 90 --delay 500 --lost-after 5000 --seed {seed}")
      for runner in 1..=3 {
        names = steps_of(result, runner)
          .filter_map(step => step.strip_prefix("passed ") else step.strip_prefix("failed "))
        expect Set.of(names.map(name => "{name}")).size == names.size
      }

      unreported = result.stdout.lines().filter(line => line.ends_with("(never reported)"))
      passed = unreported.count(line => line.contains("s  passed "))
      failed = unreported.count(line => line.contains("s  failed "))
      if passed + failed == 0 {
        expect not summary_labels(result).has("never reported")
      } else {
        expect summary_row(result, "never reported") == "{passed} passed, {failed} failed"
      }

      if result.exit_code == 0 { expect after(result, "s  failed ").size == failed }
    }
  })
}
