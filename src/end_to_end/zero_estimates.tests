// New tests, which are estimated at 0.
import json
import server/scenarios { read_file }
import ../main { run_lossless, with_suite }
import ../suite { SuiteFile }
import ./output { after, summary_row }
import ./suites { short_test_suite }

test "tests that are estimated at 0 are spread among the runners" with scenarios {
  tests =
    List.filled_by(100, id => "\{\"name\": \"t{id}\", \"estimate_ms\": 0, \"actual_ms\": 1000}")
  with_suite("\{\"tests\": [{tests.join(", ")}]}", () => {
    result = run_lossless("-n 4")
    expect after(result, "was dealt") == List<Text>.filled(4, "25 tests, estimated at 0.025s")
    expect summary_row(result, "transfers") == "0"
      and summary_row(result, "actual finish") == "25.000s"
    for id in 0..100 {
      expect after(result, "test t{id} ") == ["0.000s    1.000s  0.500s"]
    }
  })
}

test "a test that's estimated at 0 counts as 1 ms in a move, but takes no time" with scenarios {
  with_suite(short_test_suite(0), () => {
    result = run_lossless("-n 2")
    expect after(result, "runner 2 was dealt") == ["3 tests, estimated at 450.001s"]
    expect after(result, "offered runner 1:") == ["b"]
    expect after(result, "took over")
      == ["1 test from runner 2: estimated finish 450.001s -> 400.005s"]
    expect after(result, "pass  c") == ["passed on runner 2 in 0.000s"]
    expect after(result, "test c") == ["0.000s    0.000s    0.000s"]
  })
}

test "each 0 in a sequence counts as 1 ms, a setup's doesn't, and all are saved as 0"
    with scenarios {
  suite = `
    {
      "setups": [{"name": "db", "estimate_ms": 0}],
      "tests": [
        {"name": "a", "estimate_ms": 0, "setups": ["db"]},
        {"name": "b", "estimate_ms": 0, "setups": ["db"]}
      ],
      "sequences": [["a", "b"]]
    }
    `

  with_suite(suite, () => {
    result = run_lossless("-n 1 --save next.json")
    expect summary_row(result, "estimated finish") == "0.002s"
    expect summary_row(result, "actual finish") == "0.000s"
    expect json.decode_strict<SuiteFile>(read_file("next.json") else "")
      == json.decode_strict<SuiteFile>(suite)
  })
}
