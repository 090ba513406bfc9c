// When the collector gives a runner up, and what that runner does meanwhile.
import server/scenarios { run_command }
import ../main { run_lossless, with_suite }
import ../samples { advised_wait }
import ./output { after, log_of, ms_of, summary_row, untimed }
import ./suites { migration_suite, shop_suite }

test "neither a long test nor idleness gets a runner given up" with scenarios {
  with_suite(`{"tests": [{"name": "a", "estimate_ms": 3600000}]}`, () => {
    result = run_lossless("-n 2 --lost-after 10000")
    expect result.exit_code == 0 and not result.stdout.contains("collector")
  })
}

test "the default network gets no runner given up" with scenarios {
  with_suite(shop_suite(), () => {
    for seed in 1..=100 {
      result = run_command("suite.json -n 3 --lost-after 10000 --seed {seed}")
      expect summary_row(result, "runners") == "0 crashed, 0 given up"
    }
  })
}

test "a silent runner is given up, counting from 0, until it's heard again" with scenarios {
  with_suite(`{"tests": [{"name": "a", "estimate_ms": 60000}]}`, () => {
    expect log_of(run_lossless("-n 2 --lost-after 10000 --outage 2 0 15000"), "collector")
      == ["10.000s  gave up on runner 2", "15.001s  heard from runner 2 again"]
    expect log_of(run_lossless("-n 2 --lost-after 10000 --outage 2 0 9990"), "collector") == []
  })
}

test "the advised wait sits out an outage of 8.5 seconds, whenever it starts" with scenarios {
  set_time_limit(120s)
  delay = each(1, 50, 1_000)
  wait = advised_wait(8_500, delay)
  with_suite(shop_suite(), () => {
    for from in 10_000..=13_900 by 100 {
      result = run_lossless("-n 3 --lost-after {wait} --outage 2 {from} {from + 8_500}", delay)
      expect summary_row(result, "runners") == "0 crashed, 0 given up"
    }
  })
}

test "a runner that was only cut off keeps working, and both runs count" with scenarios {
  with_suite(migration_suite, () => {
    result = run_lossless("-n 2 --lost-after 10000 --outage 1 14000 30000")
    log = log_of(result, "collector")
    expect untimed(log) == ["gave up on runner 1", "heard from runner 1 again"]
    expect ms_of(log[0]) <= 24_001 and ms_of(log[1]) >= 30_000
    expect after(result, "FAIL  up")
      == ["failed on runner 1 in 10.000s, passed on runner 2 in 10.000s"]
    expect after(result, "FAIL  fill")
      == ["passed on runner 1 in 10.000s, failed on runner 2 in 10.000s"]
    expect after(result, "pass  down")
      == ["passed on runner 1 in 10.000s, passed on runner 2 in 10.000s"]
    expect summary_row(result, "tests") == "2 passed, 2 failed, 3 ran more than once"
    expect summary_row(result, "runners") == "0 crashed, 1 given up"
    expect result.exit_code == 1
  })
}

// Runner 3 is given up at 10s, and the other two rescue a test each.
test "a step that's still running when the report is final is left out" with scenarios {
  suite = `
    {
      "tests": [
        {"name": "a", "estimate_ms": 100000, "actual_ms": 1000},
        {"name": "b", "estimate_ms": 100000, "actual_ms": 1000},
        {"name": "c", "estimate_ms": 50000},
        {"name": "d", "estimate_ms": 50000}
      ]
    }
    `

  with_suite(suite, () => {
    result = run_lossless("-n 3 --lost-after 10000 --outage 3 0 3600000")
    expect log_of(result, "runner 3 was") == ["0.000s  passed c in 50.000s (never reported)"]
    expect after(result, "runner 3  |") == ["{"=".repeat(50)}{".".repeat(10)}|  50.000s"]
    expect summary_row(result, "actual finish") == "60.004s"
  })
}
