import crc
import random
import ./estimates
import ./samples { random_crashes, random_file, random_settings, setup_of, test_of }

fn rendered(file: SuiteFile) -> Text {
  suite = Suite(file)
  render(suite, simulation.run_suite(suite, simulation.Settings { runner_count: 1 }), file)
}

test "no two tests or setups are printed alike, in any section" {
  pieces = [
    "",
    " ",
    "\n",
    "\t",
    `\n`,
    `"`,
    `\`,
    "\u{7f}",
    "\u{200e}",
    "\u{202e}",
    "\u{fffd}",
    `\u007f`,
  ]
  var names = Set<Text>()
  for first in pieces {
    for second in pieces {
      names.extend(["{first}a{second}", "a{first}{second}", "\"a{first}{second}\""])
    }
  }

  setups = names.keys().map(name => setup_of(name, 0))
  lines = rendered(SuiteFile { setups, tests: names.keys().map(name => test_of(name, 0, [name])) })
    .lines()
  for start in ["pass  ", "0.000s  passed ", "0.000s  set up ", "test ", "setup "] {
    expect Set.of(lines.filter(line => line.starts_with(start))).size == names.size
  }
}

test "one very long name doesn't lengthen the other tests' lines" {
  tests = [test_of("a", 1), test_of("x".repeat(5_000), 1)]
  expect rendered(SuiteFile { tests }).lines()[1] == "pass  a  passed on runner 1 in 0.001s"
}

test "a line is long only if a long name is on it" (seed: Int) {
  long = "x".repeat(1_000)
  var file = random_file(seed)
  file.setups.push(setup_of(long, 1))
  file.tests.push(test_of(long, 1, [long]))
  expect rendered(file).lines().all(line => line.contains(long) or line.size <= 200)
}

fn without_estimates_table(file: SuiteFile, settings: simulation.Settings) -> Text {
  suite = Suite(file)
  history = simulation.run_suite(suite, settings)
  render(suite, history, file).replace(estimates_section(suite, history, file), "")
}

test "changing tests' estimates from 0 to 1 changes only the table of estimates" (seed: Int) {
  var rng = random.new(seed), zeros = random_file(seed)
  for edit own in zeros.tests {
    if rng.below(2) == 0 { own.estimate_ms = 0 }
    if own.actual_ms is none { own.actual_ms = rng.below(4).pow(rng.below(8)) }
  }

  var ones = copy zeros
  for edit own in ones.tests {
    if own.estimate_ms == 0 and rng.below(4) > 0 { own.estimate_ms = 1 }
  }

  settings = random_settings(seed)
  expect without_estimates_table(zeros, settings) == without_estimates_table(ones, settings)
}

// This catches a change in the output that wasn't meant. A ticket that changes a rule may change
// the checksum too, and then its commit says which runs differ, and why.
test "200 runs without --lost-after print what they did when their checksum was last set" {
  var checksum: u32 = 0
  for seed in 0..200 {
    file = random_file(seed)
    suite = Suite(file)
    history = simulation.run_suite(suite, random_settings(seed))
    updated = estimates.update_estimates(file, history.record)
    checksum = crc.crc32(checksum, render(suite, history, updated))
  }

  expect checksum == 1_707_915_286
}

// This reads only what's printed. Returns how many failures were never reported.
fn check_summary(file: SuiteFile, settings: simulation.Settings) -> ignorable Int {
  suite = Suite(file)
  output = render(suite, simulation.run_suite(suite, settings), file)
  lines = output.lines()
  var passed = 0, failed = 0, failed_names = Set<Text>()
  for line in lines {
    [_, verb, name, "in", _, ..] = line.words().list() else continue
    if line.ends_with("(never reported)") {
      if verb == "passed" { passed += 1 }
      if verb == "failed" { failed += 1 }
    } else if verb == "failed" {
      failed_names.add(name)
    }
  }

  expect output.contains(" passed, {failed_names.size} failed, ")
  if passed + failed == 0 {
    expect not lines.any(line => line.starts_with("never reported"))
  } else {
    expect output.contains(" given up\nnever reported     {passed} passed, {failed} failed\n")
  }

  failed
}

test "every failure in a timeline is in SUMMARY, as failed or as never reported" (seed: Int) {
  check_summary(random_file(seed), random_settings(seed))
  check_summary(random_file(seed), random_crashes(seed))
}

test "random runs reach a failure that's never reported" {
  expect List.filled_by(100, seed => check_summary(random_file(seed), random_crashes(seed))).sum()
    > 0
}
