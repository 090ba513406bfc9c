// Builders that the tests of several modules share.
import random
import ./network { Conditions, Outage }
import ./simulation { Settings }
import ./suite { Job, Millis, Outcome, Setup, Suite, SuiteFile, Test }

pub fn setup_of(name: Str, estimate_ms: Millis) -> Setup {
  Setup { name, estimate_ms, actual_ms: none }
}

pub fn test_of(name: Str, estimate_ms: Millis, setups: List<Text> = []) -> Test {
  Test { name, estimate_ms, setups, actual_ms: none }
}

// A test that really takes `actual_ms`, which may be more or less than its estimate.
pub fn scripted_test(
  name: Str,
  estimate_ms: Millis,
  actual_ms: Millis,
  setups: List<Text> = [],
) -> Test {
  Test { name, estimate_ms, setups, actual_ms }
}

pub fn job_of(id: Size, estimate_ms: Int, setups: List<Size> = []) -> Job {
  Job { tests: [id], setups, estimate_ms }
}

// The wait that README.md advises for sitting out an outage.
pub fn advised_wait(outage_ms: Int, delay_ms: Int) -> Int { 2 * outage_ms + 10 * delay_ms }

// Draws a small suite with shared setups, sequences, flaky tests and estimates that are often far
// off. Some durations are zero, and many are equal.
pub fn random_file(seed: Int) -> SuiteFile {
  var rng = random.new(seed), file = SuiteFile { tests: [] }
  for id in 0..rng.below(4) {
    estimate_ms = random_ms(edit rng)
    file.setups.push(Setup { name: "s{id}", estimate_ms, actual_ms: random_actual(edit rng) })
  }

  for id in 0..rng.below(40) {
    var drawn = test_of("t{id}", random_ms(edit rng))
    drawn.actual_ms = random_actual(edit rng)
    for setup in file.setups {
      if rng.below(3) == 0 { drawn.setups.push(setup.name) }
    }

    for _ in 0..rng.below(3) {
      drawn.outcomes.push(if rng.below(3) == 0 { Outcome.fail } else { Outcome.pass })
    }

    file.tests.push(drawn)
  }

  var names = file.tests.map(drawn => drawn.name)
  rng.shuffle(edit names)
  for chunk in names.chunks(3) {
    if rng.below(4) == 0 { file.sequences.push(copy chunk) }
  }

  file
}

pub fn random_suite(seed: Int) -> Suite { Suite(random_file(seed)) }

pub fn random_settings(seed: Int) -> Settings {
  var rng = random.stream(seed, 9), outages = List<Outage>()
  runner_count = 1 + rng.below(6)
  for _ in 0..rng.below(4) {
    from = rng.below(30_000)
    outages.push(Outage { runner: rng.below(runner_count), from, until: from + rng.below(30_000) })
  }

  conditions = Conditions {
    loss: [0, 10, 30, 50, 70][rng.below(5)],
    duplication: [0, 20, 100][rng.below(3)],
    max_delay_ms: [1, 30, 200, 2_000][rng.below(4)],
    outages,
  }

  Settings { runner_count, conditions, drift: rng.below(101), seed }
}

// Adds a wait, which is often as short as it may be, crashes that spare at least one runner, and
// sometimes an outage that may outlast the report.
pub fn random_crashes(seed: Int) -> Settings {
  var settings = random_settings(seed), rng = random.stream(seed, 10)
  settings.lost_after =
    max(10 * settings.conditions.max_delay_ms, [300, 2_000, 9_000][rng.below(3)])
  for _ in 0..rng.below(settings.runner_count) {
    settings.conditions.crashes[rng.below(settings.runner_count)] = rng.below(9) * rng.below(4_000)
  }

  if rng.below(3) == 0 {
    from = rng.below(10_000)
    outage = Outage { runner: rng.below(settings.runner_count), from, until: from + 100_000 }
    settings.conditions.outages.push(outage)
  }

  settings
}

pub fn random_choice(file: SuiteFile, seed: Int) -> Set<Size> {
  var rng = random.stream(seed, 12), chosen = Set<Size>()
  percent = rng.below(101)
  for id in 0..file.tests.size {
    if rng.below(100) < percent { chosen.add(id) }
  }

  chosen
}

fn random_ms(edit rng: random.Rng) -> Millis { rng.below(9) * 500 }

fn random_actual(edit rng: random.Rng) -> Millis? {
  match rng.below(6) {
    0 => rng.below(30_000)
    1 | 2 => rng.below(2_000)
    else => none
  }
}
