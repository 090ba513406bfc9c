// A failure that has reached the collector stands, and one that hasn't is shown as never reported.
import server/scenarios { run_command }
import ../main { run_lossless, with_suite }
import ./output { after, log_of, ms_of, steps_of, summary_labels, summary_row }
import ./suites { late_offer_suite, migration_suite, shop_suite }

test "a failure on the taker stands when a giver that's cut off passes the test" with scenarios {
  with_suite(late_offer_suite(c_fields: `"setups": ["db"], "outcomes": ["fail", "pass"]`), () => {
    result = run_lossless("-n 2 --outage 2 1005 40000")
    expect after(result, "took back") == ["1 test: no answer from runner 1"]
    expect after(result, "FAIL  c")
      == ["failed on runner 1 in 1.000s, passed on runner 2 in 1.000s"]
    expect after(result, "pass  c") == [] and result.exit_code == 1
  })
}

test "a failure is printed, counted and sets the exit code, whichever run it was" with scenarios {
  outcomes = each(`["fail", "pass"]`, `["pass", "fail"]`)
  with_suite(late_offer_suite(c_fields: "\"setups\": [\"db\"], \"outcomes\": {outcomes}"), () => {
    result = run_lossless("-n 2 --outage 2 1005 40000")
    expect after(result, "FAIL  c").size == 1 and after(result, "pass  c") == []
    expect summary_row(result, "tests") == "3 passed, 1 failed, 1 ran more than once"
    expect result.exit_code == 1
  })
}

// Runner 1 is heard from no more after 14s.
test "a failure that hasn't arrived when the report is final counts for nothing" with scenarios {
  with_suite(migration_suite.replace(`["pass", "fail"]`, `["fail", "pass"]`), () => {
    result = run_lossless("-n 2 --lost-after 10000 --outage 1 14000 3600000")
    expect log_of(result, "runner 1 was") == [
      "0.000s  set up db in 5.000s",
      "5.000s  failed up in 10.000s (never reported)",
      "15.000s  failed fill in 10.000s (never reported)",
      "25.000s  passed down in 10.000s (never reported)",
    ]
    expect after(result, "pass  up") == ["passed on runner 2 in 10.000s"]
    expect summary_row(result, "tests") == "4 passed, 0 failed, 0 ran more than once"
    expect ms_of(summary_row(result, "report complete")) < 60_000 and result.exit_code == 0
  })
}

test "a failure that a crashed runner never reported is left out" with scenarios {
  with_suite(migration_suite, () => {
    result = run_lossless("-n 2 --lost-after 10000 --crash 1 20000 --outage 1 14000 30000")
    expect log_of(result, "runner 1 was")[1] == "5.000s  failed up in 10.000s (never reported)"
    expect after(result, "pass  up") == ["passed on runner 2 in 10.000s"]
    expect summary_row(result, "tests").starts_with("4 passed, 0 failed,") and result.exit_code == 0
  })
}

test "SUMMARY shows a failure that was never reported, which sets no exit code" with scenarios {
  with_suite(shop_suite(), () => {
    result =
      run_command("suite.json -n 3 --only ui/login --lost-after 10000 --outage 1 25000 100000")
    expect summary_row(result, "tests") == "1 passed, 0 failed, 0 ran more than once, 13 skipped"
    expect summary_labels(result)[2..5] == ["runners", "never reported", "messages"]
    expect summary_row(result, "runners") == "0 crashed, 1 given up"
    expect summary_row(result, "never reported") == "0 passed, 1 failed"
    expect result.exit_code == 0
  })
}

test "SUMMARY has no row for unreported tests if there are none" with scenarios {
  with_suite(shop_suite(), () => {
    result = run_command("suite.json -n 3 {each("", "--lost-after 10000 --crash 2 25000")}")
    expect result.exit_code == 1 and not result.stdout.contains("never reported")
  })
}

test "SUMMARY counts each test that was never reported, and no setup" with scenarios {
  suite = `
    {
      "setups": [{"name": "db", "estimate_ms": 1000}],
      "tests": [
        {"name": "a", "estimate_ms": 1000, "setups": ["db"]},
        {"name": "b", "estimate_ms": 1000, "setups": ["db"]},
        {"name": "c", "estimate_ms": 1000, "setups": ["db"], "outcomes": ["fail", "pass"]}
      ],
      "sequences": [["a", "b", "c"]]
    }
    `

  with_suite(suite, () => {
    result = run_lossless("-n 2 --lost-after 10000 --outage 1 0 100000")
    expect log_of(result, "runner 1 was").count(line => line.ends_with("(never reported)")) == 4
    expect summary_row(result, "tests") == "3 passed, 0 failed, 0 ran more than once"
    expect summary_row(result, "never reported") == "2 passed, 1 failed" and result.exit_code == 0

    // Here the setup is all that goes unreported.
    crashed = run_lossless("-n 2 --lost-after 10000 --outage 1 0 100000 --crash 1 1500")
    expect after(crashed, "set up db in 1.000s") == ["(never reported)", ""]
    expect not summary_labels(crashed).has("never reported")
  })
}

test "on a bad network, no runner repeats a test and no failure is hidden" with scenarios {
  set_time_limit(120s)
  with_suite(shop_suite(), () => {
    for seed in 1..=300 {
      result = run_command("suite.json -n 3 --loss 90 --delay 500 --lost-after 5000 --seed {seed}")
      for runner in 1..=3 {
        names = steps_of(result, runner)
          .filter_map(step => step.strip_prefix("passed ") else step.strip_prefix("failed "))
        expect Set.of(names.map(name => "{name}")).size == names.size
      }

      unreported = result.stdout.lines().filter(line => line.ends_with("(never reported)"))
      passed = unreported.count(line => line.contains("s  passed "))
      failed = unreported.count(line => line.contains("s  failed "))
      if passed + failed == 0 {
        expect not summary_labels(result).has("never reported")
      } else {
        expect summary_row(result, "never reported") == "{passed} passed, {failed} failed"
      }

      if result.exit_code == 0 { expect after(result, "s  failed ").size == failed }
    }
  })
}
