// Running just the tests that --only chooses.
import json
import server/scenarios { CommandResult, read_file, run_command }
import ../main { run_lossless, with_suite }
import ../suite { SuiteFile }
import ./output { after, report_of, steps_of, summary_row }
import ./suites { forty_tests, migration_suite, shop_suite }

test "only the chosen test and its setup are run, but all are listed and saved" with scenarios {
  var expected = json.decode_strict<SuiteFile>(shop_suite())
  expected.setups[1].estimate_ms = 21_000
  with_suite(shop_suite(), () => {
    result = run_command("suite.json -n 3 --only ui/login --save out.json")
    expect report_of(result) == expected.tests.map(own => {
      if own.name == "ui/login" {
        "FAIL  ui/login       failed on runner 1 in 8.000s"
      } else {
        "skip  {own.name.pad_end(13)}  not run"
      }
    })

    idle = "0 tests, estimated at 0.000s"
    expect after(result, "was dealt") == ["1 test, estimated at 28.000s", idle, idle]
    expect after(result, "set up") == ["browser in 22.000s"]
    expect summary_row(result, "tests") == "0 passed, 1 failed, 0 ran more than once, 13 skipped"
    expect summary_row(result, "without transfers") == "30.000s"
    expect summary_row(result, "actual finish") == "30.000s" and result.exit_code == 1
    expect json.decode_strict<SuiteFile>(read_file("out.json") else "") == expected
  })
}

test "a test that two patterns choose runs once, and a skipped one can't fail" with scenarios {
  with_suite(shop_suite(), () => {
    result = run_command("suite.json -n 1 --only 'unit/*' --only lint --only '*/taxes'")
    expect steps_of(result, 1)
      == ["passed unit/prices", "passed unit/taxes", "passed unit/stock", "passed lint"]
    expect summary_row(result, "tests") == "4 passed, 0 failed, 0 ran more than once, 10 skipped"
    expect summary_row(result, "estimated finish") == "50.000s"
    expect summary_row(result, "actual finish") == "31.000s"
    expect after(result, "test unit/prices") == ["22.000s    9.000s  15.500s"]
    expect after(result, "test ui/login") == ["8.000s   not run   8.000s"]
    expect result.exit_code == 0
  })
}

test "a star matches across a slash" with scenarios {
  with_suite(shop_suite(), () => {
    result = run_command("suite.json -n 1 --only '*port'")
    expect steps_of(result, 1)
      == ["set up database", "passed orders/import", "passed orders/export"]
    expect summary_row(result, "actual finish") == "69.000s"
    expect summary_row(result, "tests") == "2 passed, 0 failed, 0 ran more than once, 12 skipped"
  })
}

test "choosing every test changes nothing but the count of skipped tests" with scenarios {
  with_suite(shop_suite(), () => {
    for seed in 1..=20 {
      plain = run_command("suite.json -n 3 --drift 30 --seed {seed}")
      stdout = plain.stdout.replace("more than once\n", "more than once, 0 skipped\n")
      expect stdout != plain.stdout
      expect run_command("suite.json -n 3 --drift 30 --seed {seed} --only '*'")
        == CommandResult { ..plain, stdout }
    }
  })
}

test "choosing any test of a sequence runs all of it, and all of it counts" with scenarios {
  with_suite(migration_suite, () => {
    result = run_command("suite.json -n 1 --only {each("up", "fill", "down")}")
    expect steps_of(result, 1) == ["set up db", "failed up", "passed fill", "passed down"]
    expect summary_row(result, "tests") == "2 passed, 1 failed, 0 ran more than once, 1 skipped"
    expect result.exit_code == 1
  })
}

test "chosen tests are rescued, and skipped ones aren't" with scenarios {
  with_suite(forty_tests(), () => {
    result = run_lossless("-n 2 --lost-after 10000 --only 't1*' --crash 2 5000")
    expect report_of(result) == List.filled_by(40, at => {
      name = "t{at + 1}".pad_end(3)
      if name.starts_with("t1") {
        "pass  {name}  passed on runner 1 in 10.000s"
      } else {
        "skip  {name}  not run"
      }
    })

    expect summary_row(result, "tests") == "11 passed, 0 failed, 0 ran more than once, 29 skipped"
    expect summary_row(result, "runners") == "1 crashed, 1 given up"
    expect summary_row(result, "actual finish") == "110.000s"
  })
}
