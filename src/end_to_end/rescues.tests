// Who rescues a given-up runner's work, and when.
import server/scenarios
import ../main { run_lossless, with_suite }
import ./output { after, log_of, ms_of, summary_row, untimed }
import ./suites { forty_tests, hour_suite, migration_suite }

test "work on offer to a given-up runner doesn't wait for its giver" with scenarios {
  with_suite(hour_suite, () => {
    result = run_lossless("-n 3 --lost-after 10000 --outage 1 1005 9000000")
    expect untimed(log_of(result, "runner 3 was")).has("offered runner 1: d")
    expect untimed(log_of(result, "collector")) == ["gave up on runner 1"]
    expect after(result, "pass  d") == ["passed on runner 2 in 3600.000s"]
    expect ms_of(summary_row(result, "report complete")) <= 3_661_000
  })
}

// Runner 2 is idle from 60s, and by 1,800s it pauses for minutes between polls.
test "a runner that has long been idle rescues work at once" with scenarios {
  with_suite(hour_suite, () => {
    result = run_lossless("-n 3 --outage 1 1005 9000000 --lost-after 1800000")
    log = log_of(result, "runner 2 was")
    expect untimed(log[1..]) == ["rescued 1 test", "passed d in 3600.000s"]
    expect ms_of(log[2]) - ms_of(log_of(result, "collector")[0]) < 1_000
    expect summary_row(result, "transfers") == "0"
  })
}

test "a rescue passes over a runner that's silent but not yet given up" with scenarios {
  with_suite(forty_tests(), () => {
    result = run_lossless("-n 4 --lost-after 10000 --crash 4 0 --crash 3 9000")
    for heading in ["runner 1 was", "runner 2 was"] {
      expect log_of(result, heading).has("10.004s  rescued 5 tests")
    }
  })
}

// Runner 2 answers the roll call at 10.001s, and is cut off before its order arrives.
test "an order that never arrived is made afresh once its rescuer is given up" with scenarios {
  (runners, rescuer) = each((2, 2), (3, 3))
  with_suite(migration_suite, () => {
    result = run_lossless("-n {runners} --lost-after 10000 --crash 1 0 --outage 2 10003 30000")
    expect after(result, "gave up on") == ["runner 1", "runner 2"]
    expect after(result, "rescued") == ["3 tests"]
    expect after(result, "pass  down") == ["passed on runner {rescuer} in 10.000s"]
  })
}

test "if nobody is in touch, the work waits for the first runner to be heard" with scenarios {
  with_suite(migration_suite, () => {
    result = run_lossless("-n 2 --lost-after 10000 --outage 1 0 500000 --outage 2 0 100000")
    log = log_of(result, "runner 2 was")
    expect untimed(log)[1] == "rescued 3 tests" and 100_000 < ms_of(log[1]) < 100_100
  })
}

test "a lone runner that's heard again doesn't rescue its own work" with scenarios {
  with_suite(migration_suite, () => {
    result = run_lossless("-n 1 --lost-after 10000 --outage 1 0 {each(15_000, 100_000)}")
    expect log_of(result, "collector").size == 2 and after(result, "rescued") == []
    expect summary_row(result, "tests") == "3 passed, 1 failed, 0 ran more than once"
  })
}

test "rescued work runs in its own order, after its rescuer's" with scenarios {
  suite = `
    {
      "tests": [
        {"name": "a", "estimate_ms": 30000},
        {"name": "b", "estimate_ms": 5000},
        {"name": "c", "estimate_ms": 25000},
        {"name": "d", "estimate_ms": 6000},
        {"name": "e", "estimate_ms": 4000}
      ]
    }
    `

  with_suite(suite, () => {
    result = run_lossless("-n 2 --lost-after 10000 --crash 2 0")
    expect log_of(result, "runner 1 was") == [
      "0.000s  passed a in 30.000s",
      "10.004s  rescued 3 tests",
      "30.000s  passed b in 5.000s",
      "35.000s  passed c in 25.000s",
      "60.000s  passed d in 6.000s",
      "66.000s  passed e in 4.000s",
    ]
    expect summary_row(result, "actual finish") == "70.000s"
  })
}
