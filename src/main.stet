// The command: reads a suite, shares it among simulated runners, and prints what happened.
import cli
import io
import json
import system
import ./suite { Suite, SuiteFile }

// Shares a test suite among simulated runners.
data Options {
  suite: cli.File,  // the suite, as JSON
}

Options is cli.Cli { suite as "SUITE" }

const exit_bad_input: u8 = 2
const exit_output_lost: u8 = 3

fn complain(exit_code: u8, message: Str) -> u8 {
  io.report(exit_code, "shareout: {system.unquoted_line(message)}")
}

fn main() -> u8 {
  options = cli.read<Options>("shareout") catch e { return cli.report(e) }
  file = json.decode_strict<SuiteFile>(io.read(options.suite.path())) catch e {
    return complain(exit_bad_input, "{e}")
  }

  suite = Suite(file) catch e { return complain(exit_bad_input, e.text()) }

  output = "{suite.tests.size} tests in {suite.jobs.size} jobs\n"
  io.write_stdout(output) catch e { return complain(exit_output_lost, "output was lost: {e}") }
  0
}
