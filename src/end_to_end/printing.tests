// How names and bars are printed.
import server/scenarios { run_command }
import ../main { run_lossless, with_suite }
import ./output { after, report_of }

test "a name can't forge a line of the report" with scenarios {
  with_suite(`{"tests": [{"name": "a\npass  b", "estimate_ms": 1}]}`, () => {
    expect run_command("suite.json").stdout.lines().count(line => line.starts_with("pass")) == 1
  })
}

test "tests whose names differ only in what can't be shown are told apart" with scenarios {
  suite = `
    {
      "tests": [
        {"name": "splits on \n", "estimate_ms": 1},
        {"name": "splits on \t", "estimate_ms": 1, "outcomes": ["fail"]}
      ]
    }
    `

  with_suite(suite, () => {
    result = run_command("suite.json -n 1")
    expect after(result, `pass  "splits on \n"`) == ["passed on runner 1 in 0.001s"]
    expect after(result, `FAIL  "splits on \t"`) == ["failed on runner 1 in 0.001s"]
  })
}

test "a name is quoted if it has a space at an end, or quotes at both" with scenarios {
  suite = `
    {
      "tests": [
        {"name": " a", "estimate_ms": 1000},
        {"name": "\"b\"", "estimate_ms": 1000},
        {"name": "c d", "estimate_ms": 1000}
      ]
    }
    `

  with_suite(suite, () => {
    expect report_of(run_lossless("-n 1")) == [
      `pass  " a"     passed on runner 1 in 1.000s`,
      `pass  "\"b\""  passed on runner 1 in 1.000s`,
      `pass  c d      passed on runner 1 in 1.000s`,
    ]
  })
}

test "a brief failure isn't drawn over by the pass that follows it" with scenarios {
  suite = `
    {
      "tests": [
        {"name": "a", "estimate_ms": 1, "outcomes": ["fail"]},
        {"name": "b", "estimate_ms": 60000}
      ],
      "sequences": [["a", "b"]]
    }
    `

  with_suite(suite, () => {
    expect after(run_command("suite.json -n 1"), "runner 1  |") == ["X{"=".repeat(59)}|  60.001s"]
  })
}

test "a bar shows both a last failure and a crash after it" with scenarios {
  suite = `
    {
      "tests": [
        {"name": "a", "estimate_ms": 60000},
        {"name": "b", "estimate_ms": 0, "outcomes": ["fail"]}
      ],
      "sequences": [["a", "b"]]
    }
    `

  with_suite(suite, () => {
    result = run_lossless("-n 2 --lost-after 10000 --crash 1 60003")
    expect after(result, "runner 1  |") == ["{"=".repeat(58)}X!|  60.000s"]
  })
}
