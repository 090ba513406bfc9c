// Runners that are stopped by --crash.
import server/scenarios { read_file, run_command }
import ../main { run_lossless, with_suite }
import ./output { after, log_of, ms_of, report_of, summary_labels, summary_row, untimed }
import ./suites { forty_tests, migration_suite, shop_suite }

test "a runner can crash before it does anything" with scenarios {
  with_suite(shop_suite(), () => {
    result = run_command("suite.json -n 2 --save out.json --lost-after 500 --crash 1 0")
    expect log_of(result, "runner 1 was") == ["0.000s  crashed"]
      and read_file("out.json") is not none
  })
}

test "a step that would end at the moment of the crash is cut short" with scenarios {
  (at, line) = each(
    (0, "0.000s  crashed"),
    (5_000, "5.000s  crashed during db"),
    (15_000, "15.000s  crashed during up"),
    (15_001, "15.001s  crashed during fill"),
  )

  with_suite(migration_suite, () => {
    expect log_of(run_lossless("-n 2 --lost-after 10000 --crash 1 {at}"), "runner 1 was").last()
      == line
  })
}

test "a crashed runner's tests are shared among the others" with scenarios {
  with_suite(forty_tests(), () => {
    result = run_lossless("-n 4 --lost-after 10000 --crash 4 5000")
    expect log_of(result, "runner 4 was") == ["5.000s  crashed during t4"]
    log = log_of(result, "collector")
    expect untimed(log) == ["gave up on runner 4"] and 10_000 <= ms_of(log[0]) <= 15_001
    rows = report_of(result)
    expect rows.size == 40
      and rows.all(row => not row.contains(",") and not row.contains("runner 4"))
    expect summary_labels(result)[1..3] == ["transfers", "runners"]
    expect summary_row(result, "transfers") == "0"
    expect summary_row(result, "runners") == "1 crashed, 1 given up"
    expect summary_row(result, "estimated finish") == "100.000s"
    expect summary_row(result, "without transfers") == "100.000s"
    expect ms_of(summary_row(result, "actual finish")) <= 141_000 and result.exit_code == 0
  })
}

test "a sequence is rescued whole, and its reported failure stands" with scenarios {
  with_suite(migration_suite, () => {
    result = run_lossless("-n 2 --lost-after 10000 --crash 1 20000")
    expect log_of(result, "runner 1 was") == [
      "0.000s  set up db in 5.000s",
      "5.000s  failed up in 10.000s",
      "20.000s  crashed during fill",
    ]
    expect untimed(log_of(result, "runner 2 was")) == [
      "passed lint in 1.000s",
      "rescued 3 tests",
      "set up db in 5.000s",
      "passed up in 10.000s",
      "passed fill in 10.000s",
      "passed down in 10.000s",
    ]
    expect after(result, "FAIL  up")
      == ["failed on runner 1 in 10.000s, passed on runner 2 in 10.000s"]
    expect after(result, "pass  fill") == ["passed on runner 2 in 10.000s"]
    expect after(result, "test fill") == ["10.000s   10.000s  10.000s"]
    expect summary_row(result, "transfers") == "0"
    expect ms_of(summary_row(result, "actual finish")) <= 66_000 and result.exit_code == 1

    expect after(result, "TIMELINES")
      == ["(s setup, = pass, X fail, . idle, ~ cut short, ! crashed)"]
    expect after(result, "runner 1  |") == ["ssssXXXXXXXXXXX~~~~{"!".repeat(41)}|  15.000s"]
  })
}

test "work that a runner took over is rescued when it crashes" with scenarios {
  suite = `
    {
      "tests": [
        {"name": "a", "estimate_ms": 100000, "actual_ms": 1000},
        {"name": "b", "estimate_ms": 50000},
        {"name": "c", "estimate_ms": 50000}
      ]
    }
    `

  with_suite(suite, () => {
    result = run_lossless("-n 2 --lost-after 10000 --crash 1 20000")
    log = untimed(log_of(result, "runner 1 was"))
    expect log[1].starts_with("took over 1 test from runner 2") and log[2] == "crashed during c"
    expect untimed(log_of(result, "runner 2 was")).has("rescued 1 test")
    expect report_of(result) == [
      "pass  a  passed on runner 1 in 1.000s",
      "pass  b  passed on runner 2 in 50.000s",
      "pass  c  passed on runner 2 in 50.000s",
    ]
    expect summary_row(result, "transfers") == "1"
    expect ms_of(summary_row(result, "actual finish")) <= 101_000
  })
}

test "every test is reported though three of four runners crash on a bad network" with scenarios {
  set_time_limit(120s)
  with_suite(forty_tests(), () => {
    crashes = "--crash 2 0 --crash 3 5000 --crash 4 105000"
    for seed in 1..=100 {
      result = run_command(
        "suite.json -n 4 {crashes} --loss 90 --delay 500 --lost-after 5000 --seed {seed}"
      )
      rows = report_of(result)
      expect rows.size == 40 and rows.all(row => row.starts_with("pass")) and result.exit_code == 0
    }
  })
}

test "a finished runner's crash counts until the report is final, and delays nothing"
    with scenarios {
  suite = `{"tests": [{"name": "a", "estimate_ms": 60000}, {"name": "b", "estimate_ms": 1000}]}`
  (at, last_line, runners) = each(
    (59_000, "59.000s  crashed", "1 crashed, 0 given up"),
    (60_002, "60.002s  crashed", "1 crashed, 0 given up"),
    (60_003, "0.000s  passed b in 1.000s", "0 crashed, 0 given up"),
  )

  with_suite(suite, () => {
    result = run_lossless("-n 2 --lost-after 10000 --crash 2 {at}")
    expect log_of(result, "runner 2 was").last() == last_line
    expect summary_row(result, "runners") == runners
    expect summary_row(result, "report complete") == "60.002s"
  })
}
