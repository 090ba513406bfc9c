// Offers of work, and when it moves or comes back.
import server/scenarios { run_command }
import ../main { run_lossless, with_suite }
import ./output { after, log_of, ms_of, steps_of, summary_row, untimed }
import ./suites { hour_suite, late_offer_suite, shop_suite, short_test_suite }

test "a late offer moves nothing once the giver expects to finish sooner" with scenarios {
  with_suite(late_offer_suite(), () => {
    result = run_lossless("-n 2 --outage 1 1005 29000")
    expect after(result, "took over") == [] and summary_row(result, "transfers") == "0"
    expect after(result, "set up db").size == 1
    expect after(result, "pass  c") == ["passed on runner 2 in 1.000s"]
    expect summary_row(result, "actual finish") == "31.000s"
  })
}

test "an offer moves work, on time or late, while the giver's estimate stands" with scenarios {
  with_suite(late_offer_suite(), () => {
    (outage, at) = each(("", "1.005s"), ("--outage 1 1005 5000", "5.001s"))
    result = run_lossless("-n 2 {outage}")
    expect after(result, "{at}  took over")
      == ["1 test from runner 2: estimated finish 86.000s -> 85.000s"]
    expect after(result, "pass  c") == ["passed on runner 1 in 1.000s"]
    expect summary_row(result, "actual finish") == "30.000s"
  })
}

test "a late move that still helps shows the figures that it was judged by" with scenarios {
  with_suite(late_offer_suite(c_fields: `"setups": []`), () => {
    result = run_lossless("-n 2 --outage 1 1005 27000")
    expect after(result, "took over")
      == ["1 test from runner 2: estimated finish 31.000s -> 30.000s"]
    expect after(result, "pass  c") == ["passed on runner 1 in 1.000s"]
    expect summary_row(result, "actual finish") == "30.000s"
  })
}

test "a late offer moves work if the giver has fallen behind meanwhile" with scenarios {
  with_suite(late_offer_suite(a_ms: 200_000), () => {
    result = run_lossless("-n 2 --outage 1 1005 100000")
    expect summary_row(result, "transfers") == "1"
    expect after(result, "pass  c") == ["passed on runner 1 in 1.000s"]
    expect summary_row(result, "actual finish") == "225.000s"
  })
}

test "a short test with a costly setup doesn't block the move of a long one" with scenarios {
  with_suite(short_test_suite(500), () => {
    result = run_lossless("-n 2")
    expect after(result, "offered runner 1:") == ["b"]
    expect after(result, "took over")
      == ["1 test from runner 2: estimated finish 450.500s -> 400.005s"]
    expect after(result, "set up web").size == 1 and summary_row(result, "transfers") == "1"
    expect summary_row(result, "actual finish") == "400.005s"
  })
}

test "a short test with a costly setup doesn't block the move of many shorter ones" with scenarios {
  with_suite(short_test_suite(1_500, List.filled_by(100, at => ("b{at + 1}", 1_000))), () => {
    result = run_lossless("-n 2")
    expect after(result, "took over")
      == ["76 tests from runner 2: estimated finish 451.500s -> 376.005s"]
    expect after(result, "set up web").size == 1
    expect summary_row(result, "actual finish") == "376.005s"
  })
}

test "work on offer to a silent runner waits for its giver, though another is idle" with scenarios {
  with_suite(hour_suite, () => {
    result = run_lossless("-n 3 --outage 1 1005 9000000")
    expect after(result, "offered runner") == ["1: d"]
    expect after(result, "took back") == ["1 test: no answer from runner 1"]
    expect after(result, "pass  d") == ["passed on runner 3 in 3600.000s"]
    expect summary_row(result, "transfers") == "0"
      and summary_row(result, "actual finish") == "7200.011s"
    expect summary_row(result, "report complete") == "7200.013s"
  })
}

// Runner 3 offers "own" to runner 1, which is cut off. It's idle at 5,000s, and "other" is
// unstarted.
test "an idle giver runs its unanswered work, and doesn't take another's first" with scenarios {
  suite = `
    {
      "tests": [
        {"name": "early", "estimate_ms": 7200000, "actual_ms": 1000},
        {"name": "slow", "estimate_ms": 3600001, "actual_ms": 6000000},
        {"name": "other", "estimate_ms": 3000000},
        {"name": "long", "estimate_ms": 3600000, "actual_ms": 5000000},
        {"name": "own", "estimate_ms": 3599000}
      ]
    }
    `

  with_suite(suite, () => {
    result = run_lossless("-n 3 --outage 1 1005 9000000")
    expect after(result, "offered runner 1:") == ["own"]
    expect after(result, "took over") == []
    expect summary_row(result, "actual finish") == "9000.000s"
  })
}

test "a runner doesn't take over a test that it has run, but does take the rest" with scenarios {
  with_suite(shop_suite(), () => {
    result =
      run_command("suite.json -n 3 --lost-after 10000 --crash 2 25000 --outage 1 20000 40000")
    expect steps_of(result, 1).count(step => step == "passed ui/basket") == 1
    expect log_of(result, "runner 1 was").any(line => {
      line.contains("took over")
        and line.contains("from runner 3")
        and 51_000 <= ms_of(line) < 52_000
    })

    expect after(result, "FAIL  ui/login").size == 1
    expect ms_of(summary_row(result, "actual finish")) <= 139_000
  })
}

// Runner 2 takes "c" and "d" back at 30.002s, and then offers "d" to runner 1 again.
test "a runner that's offered only what it has run takes over nothing" with scenarios {
  suite = `
    {
      "tests": [
        {"name": "a", "estimate_ms": 2000, "actual_ms": 30000},
        {"name": "b", "estimate_ms": 10000, "actual_ms": 10000},
        {"name": "c", "estimate_ms": 1000, "actual_ms": 2000},
        {"name": "d", "estimate_ms": 1000, "actual_ms": 1000}
      ]
    }
    `

  with_suite(suite, () => {
    result = run_lossless("-n 2 --outage 2 10005 30000")
    expect log_of(result, "runner 2 was").has("30.002s  took back 2 tests: no answer from runner 1")
    expect after(result, "offered runner 1:") == ["c, d", "d"]
    expect steps_of(result, 1).count(step => step == "passed d") == 1
    expect after(result, "took over").size == 1
      and after(result, "10.005s  took over 2 tests").size == 1
    expect summary_row(result, "transfers") == "1"
    expect summary_row(result, "tests").starts_with("4 passed, 0 failed") and result.exit_code == 0
  })
}

test "work that's taken over runs in the order that it was offered in" with scenarios {
  suite = `
    {
      "tests": [
        {"name": "early", "estimate_ms": 100000, "actual_ms": 1000},
        {"name": "long", "estimate_ms": 40000},
        {"name": "p", "estimate_ms": 3000},
        {"name": "q", "estimate_ms": 2000},
        {"name": "r", "estimate_ms": 1000},
        {"name": "s", "estimate_ms": 4000}
      ],
      "sequences": [["r", "s"]]
    }
    `

  with_suite(suite, () => {
    result = run_lossless("-n 2")
    expect untimed(log_of(result, "runner 2 was")).has("offered runner 1: r, s, p, q")
    expect log_of(result, "runner 1 was") == [
      "0.000s  passed early in 1.000s",
      "1.005s  took over 4 tests from runner 2: estimated finish 50.000s -> 40.000s",
      "1.005s  passed r in 1.000s",
      "2.005s  passed s in 4.000s",
      "6.005s  passed p in 3.000s",
      "9.005s  passed q in 2.000s",
    ]
  })
}

test "an offer that's declined goes back to its giver, and isn't a transfer" with scenarios {
  suite = `
    {
      "setups": [{"name": "db", "estimate_ms": 2000}],
      "tests": [
        {"name": "early", "estimate_ms": 100000, "actual_ms": 1000},
        {"name": "long", "estimate_ms": 10000, "setups": ["db"]},
        {"name": "p", "estimate_ms": 3000, "setups": ["db"]}
      ]
    }
    `

  with_suite(suite, () => {
    result = run_lossless("-n 2 --outage 1 1005 11000")
    expect untimed(log_of(result, "runner 1 was")).has("declined 1 test from runner 2")
    log = log_of(result, "runner 2 was")
    expect untimed(log).has("took back 1 test: runner 1 declined")
    expect log.last() == "12.000s  passed p in 3.000s"
    expect summary_row(result, "transfers") == "0"
    expect summary_row(result, "actual finish") == "15.000s"
  })
}
