// Options and suites that are refused, with exit code 2.
import server/scenarios { CommandResult, read_file, run_command }
import ../main { with_suite }
import ./suites { migration_suite, shop_suite, short_test_suite, small_suite }

fn refusal(message: Str) -> CommandResult {
  CommandResult { exit_code: 2, stderr: "shareout: {message}\n" }
}

test "an option that is out of range is refused" with scenarios {
  (option, message) = each(
    ("-n 0", "--runners must be at least 1"),
    ("--delay 0", "--delay must be at least 1"),
    ("--loss 100", "0 to 99"),
    ("--outage 0 1 2", "--outage names no runner"),
    ("--outage 5 1 2", "--outage names no runner"),
    ("--outage 1 2 1", "--outage ends before it starts"),
    ("--lost-after 9 --delay 1", "--lost-after must be at least ten times --delay"),
    ("--lost-after 500 --crash 1 -1", "--crash"),
    ("--lost-after 500 --crash 1 31536000001", "--crash"),
    ("--lost-after -1", "--lost-after"),
    ("--lost-after 31536000001", "--lost-after"),
  )

  with_suite(small_suite, () => {
    result = run_command("suite.json {option}")
    expect result.exit_code == 2 and result.stdout == "" and result.stderr.contains(message)
  })
}

test "too many runners are refused, and nothing is saved" with scenarios {
  with_suite(short_test_suite(500), () => {
    runners = each("10001", "4000000000", "99999999999999999999")
    result = run_command("suite.json -n {runners} --save out.json")
    expect result.exit_code == 2 and result.stdout == "" and read_file("out.json") is none
    expect result.stderr.contains("--runners") and result.stderr.contains("10000")
  })
}

test "a bad crash or wait is refused, and nothing is saved" with scenarios {
  (options, message) = each(
    ("--crash 1 5", "--crash needs --lost-after"),
    ("--lost-after 499", "--lost-after must be at least ten times --delay"),
    ("--lost-after 500 --crash 3 5", "--crash names no runner"),
    ("--lost-after 500 --crash 0 5", "--crash names no runner"),
    ("--lost-after 500 --crash 1 5 --crash 1 9", "--crash names the same runner twice"),
    ("--lost-after 500 --crash 1 5 --crash 2 9", "--crash must leave at least one runner"),
  )

  with_suite(shop_suite(), () => {
    result = run_command("suite.json -n 2 --save out.json {options}")
    expect result.exit_code == 2 and result.stdout == "" and read_file("out.json") is none
    expect result.stderr.contains(message)
  })
}

test "a suite that is missing or has a mistake is refused" with scenarios {
  with_suite(`{"tests": [], "sequences": [["a"]]}`, () => {
    expect run_command("x") == refusal(`"x": no such file or folder`)
    expect run_command("suite.json") == refusal(`a sequence names the unknown test "a"`)
  })
}

test "a misspelled field is refused" with scenarios {
  with_suite(`{"tests": [], "sequence": []}`, () => {
    expect run_command("suite.json")
      == refusal("line 1: sequence isn't allowed here. Did you mean sequences?")
  })
}

test "a pattern that matches no test is refused, and nothing is saved" with scenarios {
  (options, shown) = each(
    ("--only login", "login"),
    ("--only 'UI/*'", "UI/*"),
    ("--only ''", ""),
    ("--only lint --only nope --only never", "nope"),
    ("--only database", "database"),
    ("--only=-x", "-x"),
    ("--only 'a\nb'", `a\x0ab`),
  )

  with_suite(shop_suite(), () => {
    expect run_command("suite.json --save out.json {options}")
      == refusal("--only '{shown}' matches no test (see --help)")
    expect read_file("out.json") is none
  })
}

test "a mistake in a test that would be skipped is still refused" with scenarios {
  with_suite(migration_suite.replace(`["db"]`, `["web"]`), () => {
    expect run_command("suite.json --only {each("lint", "nope")}")
      == refusal(`a test needs the unknown setup "web"`)
  })
}
