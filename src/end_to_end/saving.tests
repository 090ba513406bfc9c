// What --save writes, and what happens when it can't.
import json
import server/scenarios { check_all_or_nothing, read_file, run_command }
import ../main { with_suite }
import ../suite { SuiteFile }
import ./suites { short_test_suite, small_suite }

test "a saved suite differs only in its estimates, and can be run again" with scenarios {
  with_suite(small_suite, () => {
    expect run_command("suite.json --save next.json").exit_code == 1
    expect run_command("next.json --save next.json").exit_code == 1
    var expected = json.decode_strict<SuiteFile>(small_suite)
    expected.tests[2].estimate_ms = 1_625
    expect json.decode_strict<SuiteFile>(read_file("next.json") else "") == expected
  })
}

test "a skipped test is saved as it was, even with an estimate of 0" with scenarios {
  suite = short_test_suite(0)
  with_suite(suite, () => {
    expect run_command("suite.json --only b --save suite.json").exit_code == 0
    expect json.decode_strict<SuiteFile>(read_file("suite.json") else "")
      == json.decode_strict<SuiteFile>(suite)
  })
}

test "a save that fails is reported, after the report" with scenarios {
  with_suite(small_suite, () => {
    result = run_command("suite.json --save missing/next.json")
    expect result.exit_code == 3 and result.stdout.contains("FAIL  lint")
    expect result.stderr.contains("the estimates weren't saved")
  })
}

test "whatever fails, saving over the suite leaves the old one or the new one" with scenarios {
  with_suite(`{"tests": [{"name": "a", "estimate_ms": 1, "actual_ms": 2}]}`, () => {
    check_all_or_nothing("suite.json --save suite.json", reads: ["suite.json"])
  })
}
