// These tests run the real main on a simulated machine.
import server/scenarios { CommandResult, run_command }

fn with_suite(suite: Str, scene: fn()) {
  scenarios.run(main, autostart: false, files: [("suite.json", suite)], scene)
}

fn refusal(message: Str) -> CommandResult {
  CommandResult { exit_code: 2, stderr: "shareout: {message}\n" }
}

test "a suite is read" with scenarios {
  with_suite(`{"tests": [{"name": "a", "estimate_ms": 1}]}`, () => {
    expect run_command("suite.json") == CommandResult { stdout: "1 tests in 1 jobs\n" }
  })
}

test "a suite that is missing or has a mistake is refused" with scenarios {
  with_suite(`{"tests": [], "sequences": [["a"]]}`, () => {
    expect run_command("x") == refusal(`"x": no such file or folder`)
    expect run_command("suite.json") == refusal(`a sequence names the unknown test "a"`)
  })
}

test "a misspelled field is refused" with scenarios {
  with_suite(`{"tests": [], "sequence": []}`, () => {
    expect run_command("suite.json")
      == refusal("line 1: sequence isn't allowed here. Did you mean sequences?")
  })
}
