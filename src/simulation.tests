// Whole runs, most of them random, which checks/ holds to the rules.
import ./checks/rules { check_crash, check_lossless, check_rules }
import ./checks/seen { notes_in, reported_on, seen_on }
import ./network { Outage }
import ./samples {
  advised_wait, random_choice, random_crashes, random_file, random_settings, scripted_test,
  setup_of, test_of,
}
import ./suite { Millis, Outcome, SuiteFile, Test }

test "the rules hold for any suite on any network" (seed: Int) {
  check_rules(random_file(seed), random_settings(seed))
}

test "on a network that loses nothing, nothing runs twice" (seed: Int) {
  var settings = random_settings(seed)
  settings.conditions.loss = 0
  settings.conditions.outages = []
  expect check_rules(random_file(seed), settings).rows.all(row => row.runs.size == 1)
}

test "a seed repeats a run exactly" (seed: Int) {
  suite = Suite(random_file(seed))
  first = run_suite(suite, random_settings(seed))
  second = run_suite(suite, random_settings(seed))
  expect first.timelines == second.timelines and first.rows == second.rows
}

test "the run ends even if nearly everything is lost" {
  conditions = Conditions { loss: 99, max_delay_ms: 50 }
  check_rules(random_file(each(1, 2, 3)), Settings { runner_count: 3, conditions })
}

// If the random runs never got this far, the rules would pass without being tried. Only about one
// in 200 has a test that both passes and fails.
test "random runs reach every turn of a handover" {
  histories = List.filled_by(1_000, seed => check_rules(random_file(seed), random_settings(seed)))
  notes = histories.flat_map(notes_in)
  expect notes.any(
    note => note is :accepted(_, offer, _, _) and offer.jobs.any(job => job.tests.size > 1)
  )
  expect notes.any(note => note is :took_back(_, _, :declined))
  expect notes.any(note => note is :took_back(_, _, :unanswered))
  expect histories.flat_map(history => history.rows).any(row => {
    row.outcome == :fail and row.runs.any(run => run.outcome == :pass)
  })
}

test "the tests behind a slow one are run elsewhere meanwhile" {
  quick = List.filled_by(59, id => test_of("t{id}", 1_000))
  file = SuiteFile { tests: [scripted_test("stuck", 1_001, 60_000)] + quick }
  conditions = Conditions { loss: each(0, 30), duplication: 20, max_delay_ms: 50 }
  history = check_rules(file, Settings { runner_count: 3, conditions })
  expect seen_on(history, 0).size == 1 and history.ended_at < 61_000
}

test "an idle runner stays idle if the setup would cost more than it saves" {
  tests = [
    scripted_test("a", 1_000, 9_000, ["db"]),
    test_of("b", 1_000, ["db"]),
    scripted_test("c", 62_000, 60_000),
  ]
  file = SuiteFile { setups: [setup_of("db", 60_000)], tests }
  history = check_rules(file, Settings { runner_count: 2 })
  expect notes_in(history).is_empty() and history.ended_at == 70_002
}

// Runner 0 takes over "flaky" at 1,006 ms, and runner 1 doesn't hear its answer in time.
test "a failure survives a second run that passes, whichever is reported first" {
  outcomes: List<Outcome> = each([Outcome.fail, Outcome.pass], [Outcome.pass, Outcome.fail])
  flaky = Test { ..test_of("flaky", 1_000), outcomes }
  file = SuiteFile { tests: [scripted_test("early", 6_000, 1_001), test_of("long", 5_000), flaky] }
  outages: List<Outage> = [Outage { runner: 1, from: 1_007, until: 20_000 }]
  history = check_rules(file, Settings { runner_count: 2, conditions: Conditions { outages } })
  expect history.rows[2].outcome == :fail
  expect history.rows[2].runs.map(run => run.outcome) == outcomes
}

test "a year's wait takes few messages" {
  year = 31_536_000_000
  history =
    check_rules(SuiteFile { tests: [scripted_test("a", 1, year)] }, Settings { runner_count: 2 })
  expect history.traffic.sent < 300
}

test "results outlast a long outage, and their resends slow down" {
  outages: List<Outage> = [Outage { runner: 0, from: 0, until: 3_600_000 }]
  settings = Settings { runner_count: 1, conditions: Conditions { outages } }
  history = check_rules(SuiteFile { tests: [test_of("a", 1)] }, settings)
  expect history.traffic.sent < 200_000 and history.ended_at < 3_600_100
}

// This would run out of time if each of the lost offers took a pass over the giver's queue.
test "an offer from a long queue outlasts a long outage" {
  quick = List.filled_by(20_000, id => test_of("t{id}", 1_000))
  suite = Suite(SuiteFile { tests: [scripted_test("early", 20_000_000, 1_000)] + quick })
  outages: List<Outage> = [Outage { runner: 0, from: 1_005, until: 3_600_000 }]
  history = run_suite(suite, Settings { runner_count: 2, conditions: Conditions { outages } })
  expect history.traffic.lost > 100_000 and history.rows.all(row => row.runs.size == 1)
  expect history.timelines[0].entries[1].activity is :decided(:accepted(1, _, _, _))
}

test "the rules hold for 300 tests when loss alone makes offers late" {
  var rng = random.new(1)
  tests = List.filled_by(300, id => scripted_test("t{id}", rng.below(10_000), rng.below(10_000)))
  conditions = Conditions { loss: 60, max_delay_ms: 500 }
  check_rules(SuiteFile { tests }, Settings { runner_count: 6, conditions, seed: each(1..=10) })
}

// Steps are a few round trips long, so runners often fall idle with offers still on their way.
test "the rules hold when many offers are unanswered at once" {
  seed = each(1..=40)
  var rng = random.new(seed)
  tests = List.filled_by(100, id => scripted_test("t{id}", rng.below(100), rng.below(8).pow(3)))
  conditions = Conditions { loss: 60, max_delay_ms: 5 }
  check_rules(SuiteFile { tests }, Settings { runner_count: 10, conditions, seed })
}

test "the rules hold whichever runners crash or are given up" (seed: Int) {
  check_rules(random_file(seed), random_crashes(seed))
}

// Jobs are then copied again and again, so runners are offered, ordered and handed back jobs that
// they have already.
test "the rules hold when runners are given up all the time" (seed: Int) {
  var rng = random.stream(seed, 13)
  max_delay_ms: Millis = [50, 200, 500][rng.below(3)]
  conditions = Conditions { loss: 60 + rng.below(31), duplication: 20, max_delay_ms }
  runner_count = 2 + rng.below(4)
  check_rules(random_file(seed), Settings {
    runner_count,
    conditions,
    seed,
    lost_after: 10 * max_delay_ms,
  })
}

test "the rules hold whichever tests are chosen, with crashes or none" (seed: Int) {
  file = random_file(seed)
  check_rules(file, random_settings(seed), random_choice(file, seed))
  check_rules(file, random_crashes(seed), random_choice(file, seed))
}

test "a step drifts as far when others are skipped as when they aren't" (seed: Int) {
  file = random_file(seed)
  var suite = Suite(file)
  whole = run_suite(suite, random_settings(seed)).record
  suite.keep_only(random_choice(file, seed))
  part = run_suite(suite, random_settings(seed)).record
  all_runs = (whole.setups + whole.tests).join([])
  for run in (part.setups + part.tests).join([]) {
    expect all_runs.any(
      other => other.step == run.step and other.end - other.start == run.end - run.start
    )
  }
}

test "a crash after the report is final changes nothing" (seed: Int) {
  var settings = random_crashes(seed)
  settings.conditions.crashes = Map()
  before = run_suite(Suite(random_file(seed)), settings)
  settings.conditions.crashes[0] = before.ended_at + 1
  after = run_suite(Suite(random_file(seed)), settings)
  expect (after.rows, after.traffic, after.ended_at)
    == (before.rows, before.traffic, before.ended_at)
  check_crash(after, 0, before.ended_at + 1)
}

// Crashes one more runner at a time, each within two delays of some decision since the last crash.
// So they land in the middle of handovers and rescues, which crashes at random times seldom do.
fn check_ill_timed_crashes(seed: Int, is_lossless: Bool) -> ignorable History {
  file = random_file(seed)
  var settings = random_crashes(seed), rng = random.stream(seed, 11), latest = 0
  settings.conditions.crashes = Map()
  if is_lossless {
    settings.conditions = Conditions { ..settings.conditions, loss: 0, outages: [] }
  }

  delay = settings.conditions.max_delay_ms
  loop {
    history = check_rules(file, settings)
    if is_lossless { check_lossless(file, settings, history) }
    if settings.conditions.crashes.size == settings.runner_count - 1 { return history }

    var chances = List<(Size, Int)>()
    for runner, timeline in history.timelines {
      if settings.conditions.crashes.has(runner) { continue }
      for entry in timeline.entries {
        if entry.activity is :decided(_) and entry.at >= latest { chances.push((runner, entry.at)) }
      }
    }

    (runner, at) =
      rng.choice(chances.sorted_by(chance => chance.1).first_items(4)) else return history
    latest = max(at - delay + rng.below(3 * delay + 1), 0)
    settings.conditions.crashes[runner] = latest
  }
}

test "the rules hold when runners crash during handovers and rescues" (seed: Int) {
  check_ill_timed_crashes(seed, is_lossless: false)
}

test "with no loss or outage, only the crashed are given up, and no job is whole twice" (
  seed: Int,
) {
  check_ill_timed_crashes(seed, is_lossless: true)
}

test "the run ends after a crash even if nearly everything is lost" {
  conditions = Conditions { loss: 99, max_delay_ms: 500, crashes: Map.of_pairs([(0, 1_000)]) }
  check_rules(random_file(each(1, 2, 3)), Settings {
    runner_count: 3,
    conditions,
    lost_after: 5_000,
  })
}

// Ill-timed crashes seldom leave out a step that's still running, so there are plain ones too.
test "random crashes reach every turn of a rescue" {
  set_time_limit(120s)
  histories = List.filled_by(
    1_000,
    seed => check_ill_timed_crashes(seed, is_lossless: seed % 2 == 0),
  ) + List.filled_by(100, seed => check_rules(random_file(seed), random_crashes(seed)))
  entries = histories.flat_map(history => history.timelines.flat_map(timeline => timeline.entries))
  expect entries.any(entry => entry.activity is :crashed(some(:setup(_))))
  expect histories.flat_map(notes_in)
    .any(note => note is :rescued(jobs) and jobs.any(job => job.tests.size > 1))
  expect histories.any(history => {
    history.collector_log.any(entry => entry.activity is :decided(:heard_again(_)))
  })

  // Some step is left out, and some failure is never reported.
  expect histories.any(history => {
    history.timelines.any(timeline => timeline.entries.any(entry => history.outlasts_report(entry)))
  })

  expect histories.any(history => {
    seen_on(history, 0)[reported_on(history, 0).size..].any(run => run.outcome == :fail)
  })
}

// The run outlasts the outage and the wait, and has transfers, which send heartbeats of their own.
fn check_advised_wait(outage_ms: Int, max_delay_ms: Millis, seed: Int) {
  var rng = random.new(seed)
  wait = advised_wait(outage_ms, max_delay_ms)
  others = List.filled_by(8, id => scripted_test("t{id}", rng.below(wait), rng.below(wait)))
  suite = Suite(SuiteFile { tests: [scripted_test("long", wait, 3 * wait)] + others })
  runner_count = 1 + rng.below(3)
  from = rng.below(wait)
  outages: List<Outage> = [
    Outage { runner: rng.below(runner_count), from, until: from + outage_ms },
  ]
  conditions = Conditions { duplication: rng.below(101), max_delay_ms, outages }
  history = run_suite(suite, Settings { runner_count, conditions, seed, lost_after: wait })
  expect history.ended_at > from + wait and history.collector_log == []
}

test "with no other loss, the advised wait sits out any one outage" (seed: Int) {
  var rng = random.stream(seed, 14)
  for _ in 0..20 {
    max_delay_ms = 1 + rng.below([1, 5, 1_000, 10_000_000][rng.below(4)])
    outage_ms = rng.below(max_delay_ms * [2, 10, 100][rng.below(3)])
    check_advised_wait(outage_ms, max_delay_ms, seed: rng.below(1_000_000))
  }
}

test "the advised wait sits out an outage that's so long that resends slow down" {
  check_advised_wait(200_000, 1, seed: each(1..=3))
}
