// The command: reads a suite, shares it among simulated runners, and prints what happened.
import cli
import io
import json
import system
import ./choice { choose }
import ./estimates { update_estimates }
import ./network { Conditions, LossPercent, Outage, Percent }
import ./render { render }
import ./simulation { RunnerCount, Settings, max_runners, run_suite }
import ./suite { Millis, Suite, SuiteFile }

// Shares a test suite among simulated runners.
data Options {
  suite: cli.File,  // the suite, as JSON
  only: List<Text>,  // run just the tests that match, and their sequences; * matches anything
  runners: RunnerCount = 4,  // how many runners share it
  drift: Percent = 0,  // how far a duration strays from its estimate, if the suite doesn't say
  loss: LossPercent = 10,  // how many messages are lost
  duplication: Percent = 5,  // how many messages arrive twice
  delay: Millis = 50,  // the longest that a message takes
  outages: List<(Int, Millis, Millis)>,  // cut a runner off from the network for a while
  crashes: List<(Int, Millis)>,  // stop a runner for good
  lost_after: Millis?,  // give a runner up after this much silence, and rescue its work
  seed: Int = 1,  // the same seed gives the same run
  save: cli.File?,  // write the suite with its updated estimates here
}
  where runners >= 1, "--runners must be at least 1",
    delay >= 1, "--delay must be at least 1",
    outages.all(((runner, _, _)) => 1 <= runner <= runners), "--outage names no runner",
    outages.all(((_, from, until)) => from <= until), "--outage ends before it starts",
    is_long_enough(lost_after, delay), "--lost-after must be at least ten times --delay",
    crashes.is_empty() or lost_after is not none, "--crash needs --lost-after",
    crashes.all(((runner, _)) => 1 <= runner <= runners), "--crash names no runner",
    Map.of_pairs(crashes).size == crashes.size, "--crash names the same runner twice",
    crashes.size < runners, "--crash must leave at least one runner"

fn is_long_enough(lost_after: Millis?, delay: Millis) -> Bool {
  if lost_after is some(wait) { wait >= 10 * delay } else { true }
}

Options is cli.Cli {
  suite as "SUITE",
  only as "--only PATTERN",
  runners as "-n --runners N",
  drift as "--drift PERCENT",
  loss as "--loss PERCENT",
  duplication as "--duplication PERCENT",
  delay as "--delay MS",
  outages as "--outage RUNNER FROM_MS UNTIL_MS",
  crashes as "--crash RUNNER AT_MS",
  lost_after as "--lost-after MS",
  save as "--save FILE"
}

fn Options.settings(self) -> Settings {
  outages = @outages.map(((runner, from, until)) => Outage { runner: runner - 1, from, until })
  crashes = Map.of(@crashes, ((runner, at)) => (Size(runner - 1), at))
  conditions = Conditions {
    loss: @loss,
    duplication: @duplication,
    max_delay_ms: @delay,
    outages,
    crashes,
  }

  Settings {
    runner_count: @runners,
    conditions,
    drift: @drift,
    seed: @seed,
    lost_after: @lost_after,
  }
}

const exit_tests_failed: u8 = 1
const exit_bad_input: u8 = 2
const exit_output_lost: u8 = 3

fn complain(exit_code: u8, message: Str) -> u8 {
  io.report(exit_code, "shareout: {system.unquoted_line(message)}")
}

// cli's own message leaves out the limit if the number is too large even for an Int.
fn with_runner_limit(take error: cli.Error) -> cli.Error {
  if error.reason != :invalid or "{error.name}" != "--runners" { return error }
  cli.invalid("shareout", "--runners must be from 1 to {max_runners}")
}

fn refuse_pattern(pattern: Str) -> u8 {
  cli.report(cli.invalid("shareout", "--only '{system.unquoted_line(pattern)}' matches no test"))
}

fn main() -> u8 {
  options = cli.read<Options>("shareout") catch e { return cli.report(with_runner_limit(e)) }
  file = json.decode_strict<SuiteFile>(io.read(options.suite.path())) catch e {
    return complain(exit_bad_input, "{e}")
  }

  var suite = Suite(file) catch e { return complain(exit_bad_input, e.text()) }
  has_only = not options.only.is_empty()
  if has_only {
    chosen = choose(suite.tests, options.only) catch e { return refuse_pattern(e.pattern) }
    suite.keep_only(chosen)
  }

  history = run_suite(suite, options.settings())
  updated = update_estimates(file, history.record)
  output = render(suite, history, updated, counts_skipped: has_only)
  io.write_stdout(output) catch e { return complain(exit_output_lost, "output was lost: {e}") }
  if options.save is some(target) {
    saved = json.pretty(json.encode(updated)) + "\n"
    io.save_or_print(target.path(), add => add(saved)) catch e {
      return complain(exit_output_lost, "the estimates weren't saved: {e}")
    }
  }

  if history.rows.any(row => row.outcome == :fail) { exit_tests_failed } else { 0 }
}
