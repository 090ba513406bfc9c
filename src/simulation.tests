// These check the rules in NOTES.md against the timelines, which are what really happened. They go
// by the names in the suite's file, and not by the jobs that were made from it.
import ./checks/model { check_estimates }
import ./checks/seen { Seen, is_given_up, notes_in, reported_on, seen_on, tests_in }
import ./network { Outage }
import ./samples { advised_wait, random_crashes, random_file, random_settings, setup_of, test_of }
import ./suite { Millis, SuiteFile, Test }

fn as_seen(runs: [Run]) -> List<Seen> {
  runs.sorted_by(run => (run.runner, run.serial)).map(run => {
    Seen {
      runner: run.runner,
      step: run.step,
      start: run.start,
      end: run.end,
      outcome: run.outcome,
    }
  })
}

// The tests that are needed to run the chosen ones, which are all of them if there's no choice.
fn needed_names(file: SuiteFile, chosen: Set<Size>?) -> List<Text> {
  ids = chosen else return file.tests.map(own => own.name)
  names = ids.keys().map(id => file.tests[id].name)
  names + file.sequences.filter(sequence => sequence.any(name => names.has(name))).join([])
}

// Nothing else is dealt or begun, even by a runner that never reports it.
fn check_skips(file: SuiteFile, history: History, needed: [Text]) {
  tests = file.tests.filter(own => needed.has(own.name))
  expect history.timelines.sum(timeline => tests_in(timeline.dealt).size) == tests.size
  for entry in history.timelines.flat_map(timeline => timeline.entries) {
    :ran(step, _, _) | :cut_short(step, _) = entry.activity else continue
    match step {
      :setup(id) => expect tests.any(own => own.setups.has(file.setups[id].name))
      :test(id) => expect needed.has(file.tests[id].name)
    }
  }
}

fn check_report(file: SuiteFile, history: History, needed: [Text]) {
  seen = List.filled_by(history.timelines.size, runner => reported_on(history, runner)).join([])
  expect seen.all(run => run.end <= history.ended_at)
  expect history.rows.size == file.tests.size
  for id, row in history.rows {
    real = seen.filter(run => run.step == :test(id))
    expect row.test_id == id and real.is_empty() == not needed.has(file.tests[id].name)
    expect (row.outcome is none) == real.is_empty()
    expect as_seen(row.runs) == real
    expect (row.outcome == :fail) == real.any(run => run.outcome == :fail)
  }

  for id in 0..file.setups.size {
    expect as_seen(history.record.setups[id]) == seen.filter(run => run.step == :setup(id))
  }
}

fn names_of(file: SuiteFile, seen: [Seen]) -> List<Text> {
  seen.map(run => match run.step {
    :setup(id) => file.setups[id].name
    :test(id) => file.tests[id].name
  })
}

// Only a runner that's given up may stop partway through a sequence.
fn check_order(file: SuiteFile, seen: [Seen], may_stop: Bool) {
  for at in 1..seen.size { expect seen[at - 1].end <= seen[at].start }

  names = names_of(file, seen)
  for at, run in seen {
    match run.step {
      :setup(_) => expect not names[..at].has(names[at])
      :test(id) => expect file.tests[id].setups.all(setup => names[..at].has(setup))
    }

    for sequence in file.sequences {
      place = sequence.find(names[at]) else continue
      size = if may_stop { min(sequence.size, names.size - (at - place)) } else { sequence.size }
      expect names[at - place..at - place + size] == sequence[..size]
    }
  }
}

// Returns how often each needed sequence, and each needed test that's in none, was reported whole.
fn whole_runs(file: SuiteFile, history: History, needed: [Text]) -> List<Int> {
  loners = file.tests.filter(own => not file.sequences.any(sequence => sequence.has(own.name)))
  reported = List.filled_by(history.timelines.size, id => names_of(file, reported_on(history, id)))
  jobs = file.sequences + loners.map(own => [own.name])
  jobs.filter(job => job.any(name => needed.has(name))).map(job => {
    reported.sum(names => {
      List
        .filled_by(names.size, at => names[at..].first_items(job.size) == job[..])
        .count(is_whole => is_whole)
    })
  })
}

// A test's runs take its outcomes in turn, and one that's cut short takes none.
fn check_outcomes(file: SuiteFile, history: History) {
  seen = List.filled_by(history.timelines.size, runner => seen_on(history, runner)).join([])
  for id, own in file.tests {
    runs = seen.filter(run => run.step == :test(id))
    scripted = List.filled_by(
      runs.size,
      at => own.outcomes.get(at) else own.outcomes.last() else Outcome.pass,
    )
    expect runs.count(run => run.outcome == :fail) == scripted.count(outcome => outcome == :fail)
  }
}

// A runner does nothing from its crash on, and its timeline says so unless the report came first.
fn check_crash(history: History, runner: Size, crash: Int) {
  var entries = copy history.timelines[runner].entries
  if crash <= history.ended_at {
    during = entries.filter_map(entry => {
      if entry.activity is :cut_short(step, _) { step } else { none }
    })

    expect during.size <= 1
      and entries.pop() == Entry { at: crash, activity: :crashed(during.first()) }
  }

  expect entries.all(entry => entry.at < crash and entry.activity is not :crashed(_))
  expect seen_on(history, runner).all(run => run.end < crash)
}

// A test runs again only if it was in an offer that went unanswered, or was rescued.
fn check_repeats(history: History) {
  doubtful = notes_in(history).flat_map(note => {
    if note is :took_back(_, jobs, :unanswered) | :rescued(jobs) {
      tests_in(jobs)
    } else {
      List<Size>()
    }
  })

  for row in history.rows {
    expect row.runs.size <= 1 + doubtful.count(id => id == row.test_id)
  }
}

// No runner begins a step twice, even if it's cut short or never reported.
fn check_begun_once(timeline: Timeline) {
  steps = timeline.entries.filter_map(entry => {
    if entry.activity is :ran(step, _, _) | :cut_short(step, _) { step } else { none }
  })

  expect Set.of(steps).size == steps.size
}

// A move is judged by what its taker has to do, so no earlier offer of the taker's may come back
// on top of it.
fn check_returns(timeline: Timeline) {
  var has_taken_since_offer = Map<Size, Bool>()
  for entry in timeline.entries {
    match entry.activity {
      :decided(:offered(taker, _)) => has_taken_since_offer[taker] = false
      :decided(:accepted(_, _, _, _)) => for _, edit has_taken in has_taken_since_offer {
        has_taken = true
      }
      :decided(:took_back(taker, _, _)) => expect has_taken_since_offer.get(taker) == false
      else => {}
    }
  }
}

fn check_rules(
  file: SuiteFile,
  settings: Settings,
  chosen: Set<Size>? = none,
) -> ignorable History {
  var suite = Suite(file)
  if chosen is some(ids) { suite.keep_only(ids) }
  history = run_suite(suite, settings)
  needed = needed_names(file, chosen)
  if chosen is not none { check_skips(file, history, needed) }
  check_report(file, history, needed)
  expect whole_runs(file, history, needed).all(times => times >= 1)
  check_outcomes(file, history)
  for runner, crash in settings.conditions.crashes { check_crash(history, runner, crash) }
  for runner in 0..settings.runner_count {
    check_order(file, seen_on(history, runner), may_stop: is_given_up(history, runner))
  }

  expect history.timelines.size == settings.runner_count
  check_estimates(file, history, max_age: settings.conditions.max_delay_ms)
  for timeline in history.timelines { check_returns(timeline) }
  for timeline in history.timelines { check_begun_once(timeline) }
  check_repeats(history)
  history
}

test "the rules hold for any suite on any network" (seed: Int) {
  check_rules(random_file(seed), random_settings(seed))
}

test "on a network that loses nothing, nothing runs twice" (seed: Int) {
  var settings = random_settings(seed)
  settings.conditions.loss = 0
  settings.conditions.outages = []
  expect check_rules(random_file(seed), settings).rows.all(row => row.runs.size == 1)
}

test "a seed repeats a run exactly" (seed: Int) {
  suite = Suite(random_file(seed))
  first = run_suite(suite, random_settings(seed))
  second = run_suite(suite, random_settings(seed))
  expect first.timelines == second.timelines and first.rows == second.rows
}

test "the run ends even if nearly everything is lost" {
  conditions = Conditions { loss: 99, max_delay_ms: 50 }
  check_rules(random_file(each(1, 2, 3)), Settings { runner_count: 3, conditions })
}

// If the random runs never got this far, the rules would pass without being tried. Only about one
// in 200 has a test that both passes and fails.
test "random runs reach every turn of a handover" {
  histories = List.filled_by(1_000, seed => check_rules(random_file(seed), random_settings(seed)))
  notes = histories.flat_map(notes_in)
  expect notes.any(
    note => note is :accepted(_, offer, _, _) and offer.jobs.any(job => job.tests.size > 1)
  )
  expect notes.any(note => note is :took_back(_, _, :declined))
  expect notes.any(note => note is :took_back(_, _, :unanswered))
  expect histories.flat_map(history => history.rows).any(row => {
    row.outcome == :fail and row.runs.any(run => run.outcome == :pass)
  })
}

fn slow(name: Str, estimate_ms: Millis, actual_ms: Millis, setups: List<Text> = []) -> Test {
  Test { ..test_of(name, estimate_ms, setups), actual_ms }
}

test "the tests behind a slow one are run elsewhere meanwhile" {
  quick = List.filled_by(59, id => test_of("t{id}", 1_000))
  file = SuiteFile { tests: [slow("stuck", 1_001, 60_000)] + quick }
  conditions = Conditions { loss: each(0, 30), duplication: 20, max_delay_ms: 50 }
  history = check_rules(file, Settings { runner_count: 3, conditions })
  expect seen_on(history, 0).size == 1 and history.ended_at < 61_000
}

test "an idle runner stays idle if the setup would cost more than it saves" {
  tests = [slow("a", 1_000, 9_000, ["db"]), test_of("b", 1_000, ["db"]), slow("c", 62_000, 60_000)]
  file = SuiteFile { setups: [setup_of("db", 60_000)], tests }
  history = check_rules(file, Settings { runner_count: 2 })
  expect notes_in(history).is_empty() and history.ended_at == 70_002
}

// Runner 0 takes over "flaky" at 1,006 ms, and runner 1 doesn't hear its answer in time.
test "a failure survives a second run that passes, whichever is reported first" {
  outcomes: List<Outcome> = each([Outcome.fail, Outcome.pass], [Outcome.pass, Outcome.fail])
  flaky = Test { ..test_of("flaky", 1_000), outcomes }
  file = SuiteFile { tests: [slow("early", 6_000, 1_001), test_of("long", 5_000), flaky] }
  outages: List<Outage> = [Outage { runner: 1, from: 1_007, until: 20_000 }]
  history = check_rules(file, Settings { runner_count: 2, conditions: Conditions { outages } })
  expect history.rows[2].outcome == :fail
  expect history.rows[2].runs.map(run => run.outcome) == outcomes
}

test "a year's wait takes few messages" {
  year = 31_536_000_000
  history = check_rules(SuiteFile { tests: [slow("a", 1, year)] }, Settings { runner_count: 2 })
  expect history.traffic.sent < 300
}

test "results outlast a long outage, and their resends slow down" {
  outages: List<Outage> = [Outage { runner: 0, from: 0, until: 3_600_000 }]
  settings = Settings { runner_count: 1, conditions: Conditions { outages } }
  history = check_rules(SuiteFile { tests: [test_of("a", 1)] }, settings)
  expect history.traffic.sent < 200_000 and history.ended_at < 3_600_100
}

// This would run out of time if each of the lost offers took a pass over the giver's queue.
test "an offer from a long queue outlasts a long outage" {
  quick = List.filled_by(20_000, id => test_of("t{id}", 1_000))
  suite = Suite(SuiteFile { tests: [slow("early", 20_000_000, 1_000)] + quick })
  outages: List<Outage> = [Outage { runner: 0, from: 1_005, until: 3_600_000 }]
  history = run_suite(suite, Settings { runner_count: 2, conditions: Conditions { outages } })
  expect history.traffic.lost > 100_000 and history.rows.all(row => row.runs.size == 1)
  expect history.timelines[0].entries[1].activity is :decided(:accepted(1, _, _, _))
}

test "the rules hold for 300 tests when loss alone makes offers late" {
  var rng = random.new(1)
  tests = List.filled_by(300, id => slow("t{id}", rng.below(10_000), rng.below(10_000)))
  conditions = Conditions { loss: 60, max_delay_ms: 500 }
  check_rules(SuiteFile { tests }, Settings { runner_count: 6, conditions, seed: each(1..=10) })
}

// Steps are a few round trips long, so runners often fall idle with offers still on their way.
test "the rules hold when many offers are unanswered at once" {
  seed = each(1..=40)
  var rng = random.new(seed)
  tests = List.filled_by(100, id => slow("t{id}", rng.below(100), rng.below(8).pow(3)))
  conditions = Conditions { loss: 60, max_delay_ms: 5 }
  check_rules(SuiteFile { tests }, Settings { runner_count: 10, conditions, seed })
}

test "the rules hold whichever runners crash or are given up" (seed: Int) {
  check_rules(random_file(seed), random_crashes(seed))
}

// Jobs are then copied again and again, so runners are offered, ordered and handed back jobs that
// they have already.
test "the rules hold when runners are given up all the time" (seed: Int) {
  var rng = random.stream(seed, 13)
  max_delay_ms: Millis = [50, 200, 500][rng.below(3)]
  conditions = Conditions { loss: 60 + rng.below(31), duplication: 20, max_delay_ms }
  runner_count = 2 + rng.below(4)
  check_rules(random_file(seed), Settings {
    runner_count,
    conditions,
    seed,
    lost_after: 10 * max_delay_ms,
  })
}

fn random_choice(file: SuiteFile, seed: Int) -> Set<Size> {
  var rng = random.stream(seed, 12), chosen = Set<Size>()
  percent = rng.below(101)
  for id in 0..file.tests.size {
    if rng.below(100) < percent { chosen.add(id) }
  }

  chosen
}

test "the rules hold whichever tests are chosen, with crashes or none" (seed: Int) {
  file = random_file(seed)
  check_rules(file, random_settings(seed), random_choice(file, seed))
  check_rules(file, random_crashes(seed), random_choice(file, seed))
}

test "a step drifts as far when others are skipped as when they aren't" (seed: Int) {
  file = random_file(seed)
  var suite = Suite(file)
  whole = run_suite(suite, random_settings(seed)).record
  suite.keep_only(random_choice(file, seed))
  part = run_suite(suite, random_settings(seed)).record
  all_runs = (whole.setups + whole.tests).join([])
  for run in (part.setups + part.tests).join([]) {
    expect all_runs.any(
      other => other.step == run.step and other.end - other.start == run.end - run.start
    )
  }
}

test "a crash after the report is final changes nothing" (seed: Int) {
  var settings = random_crashes(seed)
  settings.conditions.crashes = Map()
  before = run_suite(Suite(random_file(seed)), settings)
  settings.conditions.crashes[0] = before.ended_at + 1
  after = run_suite(Suite(random_file(seed)), settings)
  expect (after.rows, after.traffic, after.ended_at)
    == (before.rows, before.traffic, before.ended_at)
  check_crash(after, 0, before.ended_at + 1)
}

// With no loss or outage, the collector gives up on just the crashed, and rescues follow promptly.
fn check_lossless(file: SuiteFile, settings: Settings, history: History) {
  expect whole_runs(file, history, needed_names(file, none)).all(times => times == 1)

  delay = settings.conditions.max_delay_ms
  wait = settings.lost_after else panic("there's a wait")
  log = history.collector_log else panic("there's a log")
  for entry in log {
    :decided(:gave_up(runner)) = entry.activity else panic("a given-up runner was heard again")
    expect settings.conditions.crashes.get(runner) is some(crash)
      and crash < entry.at < crash + delay + wait
  }

  for entry in history.timelines.flat_map(timeline => timeline.entries) {
    if entry.activity is :decided(:rescued(_)) {
      expect log.any(gave_up => gave_up.at < entry.at <= gave_up.at + 10 * delay)
    }
  }
}

// Crashes one more runner at a time, each within two delays of some decision since the last crash.
// So they land in the middle of handovers and rescues, which crashes at random times seldom do.
fn check_ill_timed_crashes(seed: Int, is_lossless: Bool) -> ignorable History {
  file = random_file(seed)
  var settings = random_crashes(seed), rng = random.stream(seed, 11), latest = 0
  settings.conditions.crashes = Map()
  if is_lossless {
    settings.conditions = Conditions { ..settings.conditions, loss: 0, outages: [] }
  }

  delay = settings.conditions.max_delay_ms
  loop {
    history = check_rules(file, settings)
    if is_lossless { check_lossless(file, settings, history) }
    if settings.conditions.crashes.size == settings.runner_count - 1 { return history }

    var chances = List<(Size, Int)>()
    for runner, timeline in history.timelines {
      if settings.conditions.crashes.has(runner) { continue }
      for entry in timeline.entries {
        if entry.activity is :decided(_) and entry.at >= latest { chances.push((runner, entry.at)) }
      }
    }

    (runner, at) =
      rng.choice(chances.sorted_by(chance => chance.1).first_items(4)) else return history
    latest = max(at - delay + rng.below(3 * delay + 1), 0)
    settings.conditions.crashes[runner] = latest
  }
}

test "the rules hold when runners crash during handovers and rescues" (seed: Int) {
  check_ill_timed_crashes(seed, is_lossless: false)
}

test "with no loss or outage, only the crashed are given up, and no job is whole twice" (
  seed: Int,
) {
  check_ill_timed_crashes(seed, is_lossless: true)
}

test "the run ends after a crash even if nearly everything is lost" {
  conditions = Conditions { loss: 99, max_delay_ms: 500, crashes: Map.of_pairs([(0, 1_000)]) }
  check_rules(random_file(each(1, 2, 3)), Settings {
    runner_count: 3,
    conditions,
    lost_after: 5_000,
  })
}

// Ill-timed crashes seldom leave out a step that's still running, so there are plain ones too.
test "random crashes reach every turn of a rescue" {
  set_time_limit(120s)
  histories = List.filled_by(
    1_000,
    seed => check_ill_timed_crashes(seed, is_lossless: seed % 2 == 0),
  ) + List.filled_by(100, seed => check_rules(random_file(seed), random_crashes(seed)))
  entries = histories.flat_map(history => history.timelines.flat_map(timeline => timeline.entries))
  expect entries.any(entry => entry.activity is :crashed(some(:setup(_))))
  expect histories.flat_map(notes_in)
    .any(note => note is :rescued(jobs) and jobs.any(job => job.tests.size > 1))
  expect histories.any(history => {
    (history.collector_log else []).any(entry => entry.activity is :decided(:heard_again(_)))
  })

  // Some step is left out, and some failure is never reported.
  expect histories.any(history => {
    history.timelines.any(timeline => timeline.entries.any(entry => history.outlasts_report(entry)))
  })

  expect histories.any(history => {
    seen_on(history, 0)[reported_on(history, 0).size..].any(run => run.outcome == :fail)
  })
}

// The run outlasts the outage and the wait, and has transfers, which send heartbeats of their own.
fn check_advised_wait(outage_ms: Int, max_delay_ms: Millis, seed: Int) {
  var rng = random.new(seed)
  wait = advised_wait(outage_ms, max_delay_ms)
  others = List.filled_by(8, id => slow("t{id}", rng.below(wait), rng.below(wait)))
  suite = Suite(SuiteFile { tests: [slow("long", wait, 3 * wait)] + others })
  runner_count = 1 + rng.below(3)
  from = rng.below(wait)
  outages: List<Outage> = [
    Outage { runner: rng.below(runner_count), from, until: from + outage_ms },
  ]
  conditions = Conditions { duplication: rng.below(101), max_delay_ms, outages }
  history = run_suite(suite, Settings { runner_count, conditions, seed, lost_after: wait })
  expect history.ended_at > from + wait and history.collector_log == []
}

test "with no other loss, the advised wait sits out any one outage" (seed: Int) {
  var rng = random.stream(seed, 14)
  for _ in 0..20 {
    max_delay_ms = 1 + rng.below([1, 5, 1_000, 10_000_000][rng.below(4)])
    outage_ms = rng.below(max_delay_ms * [2, 10, 100][rng.below(3)])
    check_advised_wait(outage_ms, max_delay_ms, seed: rng.below(1_000_000))
  }
}

test "the advised wait sits out an outage that's so long that resends slow down" {
  check_advised_wait(200_000, 1, seed: each(1..=3))
}
