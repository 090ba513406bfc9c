// These check the rules in NOTES.md against the timelines, which are what really happened. They go
// by the names in the suite's file, and not by the jobs that were made from it.
import ../report { Run }
import ../simulation { Entry, History, Settings, Timeline, run_suite }
import ../suite { Outcome, Suite, SuiteFile }
import ./model { check_estimates }
import ./seen { Seen, is_given_up, notes_in, reported_on, seen_on, tests_in }

// Runs the suite, or just what its `chosen` tests need, and checks the rules that hold of any run.
pub fn check_rules(
  file: SuiteFile,
  settings: Settings,
  chosen: Set<Size>? = none,
) -> ignorable History {
  var suite = Suite(file)
  if chosen is some(ids) { suite.keep_only(ids) }
  history = run_suite(suite, settings)
  needed = needed_names(file, chosen)
  if chosen is not none { check_skips(file, history, needed) }
  check_report(file, history, needed)
  expect whole_runs(file, history, needed).all(times => times >= 1)
  check_outcomes(file, history)
  for runner, crash in settings.conditions.crashes { check_crash(history, runner, crash) }
  for runner in 0..settings.runner_count {
    check_order(file, seen_on(history, runner), may_stop: is_given_up(history, runner))
  }

  expect history.timelines.size == settings.runner_count
  check_estimates(file, history, max_age: settings.conditions.max_delay_ms)
  for timeline in history.timelines { check_returns(timeline) }
  for timeline in history.timelines { check_begun_once(timeline) }
  check_repeats(history)
  history
}

// The tests that are needed to run the chosen ones, which are all of them if there's no choice.
fn needed_names(file: SuiteFile, chosen: Set<Size>?) -> List<Text> {
  ids = chosen else return file.tests.map(own => own.name)
  names = ids.keys().map(id => file.tests[id].name)
  names + file.sequences.filter(sequence => sequence.any(name => names.has(name))).join([])
}

// Nothing else is dealt or begun, even by a runner that never reports it.
fn check_skips(file: SuiteFile, history: History, needed: [Text]) {
  tests = file.tests.filter(own => needed.has(own.name))
  expect history.timelines.sum(timeline => tests_in(timeline.dealt).size) == tests.size
  for entry in history.timelines.flat_map(timeline => timeline.entries) {
    :ran(Run { step, .. }) | :cut_short(step, _) = entry.activity else continue
    match step {
      :setup(id) => expect tests.any(own => own.setups.has(file.setups[id].name))
      :test(id) => expect needed.has(file.tests[id].name)
    }
  }
}

fn check_report(file: SuiteFile, history: History, needed: [Text]) {
  seen = List.filled_by(history.timelines.size, runner => reported_on(history, runner)).join([])
  expect seen.all(run => run.end <= history.ended_at)
  expect history.rows.size == file.tests.size
  for id, row in history.rows {
    real = seen.filter(run => run.step == :test(id))
    expect row.test_id == id and real.is_empty() == not needed.has(file.tests[id].name)
    expect (row.outcome is none) == real.is_empty()
    expect as_seen(row.runs) == real
    for run in row.runs {
      expect history.timelines[run.runner].entries.has(Entry { at: run.start, activity: :ran(run) })
    }

    expect (row.outcome == :fail) == real.any(run => run.outcome == :fail)
  }

  for id in 0..file.setups.size {
    expect as_seen(history.record.setups[id]) == seen.filter(run => run.step == :setup(id))
  }
}

fn as_seen(runs: [Run]) -> List<Seen> {
  runs.sorted_by(run => (run.runner, run.serial)).map(run => {
    Seen {
      runner: run.runner,
      step: run.step,
      start: run.start,
      end: run.end,
      outcome: run.outcome,
    }
  })
}

// Returns how often each needed sequence, and each needed test that's in none, was reported whole.
fn whole_runs(file: SuiteFile, history: History, needed: [Text]) -> List<Int> {
  loners = file.tests.filter(own => not file.sequences.any(sequence => sequence.has(own.name)))
  reported = List.filled_by(history.timelines.size, id => names_of(file, reported_on(history, id)))
  jobs = file.sequences + loners.map(own => [own.name])
  jobs.filter(job => job.any(name => needed.has(name))).map(job => {
    reported.sum(names => {
      List
        .filled_by(names.size, at => names[at..].first_items(job.size) == job[..])
        .count(is_whole => is_whole)
    })
  })
}

fn names_of(file: SuiteFile, seen: [Seen]) -> List<Text> {
  seen.map(run => match run.step {
    :setup(id) => file.setups[id].name
    :test(id) => file.tests[id].name
  })
}

// A test's runs take its outcomes in turn, and one that's cut short takes none.
fn check_outcomes(file: SuiteFile, history: History) {
  seen = List.filled_by(history.timelines.size, runner => seen_on(history, runner)).join([])
  for id, own in file.tests {
    runs = seen.filter(run => run.step == :test(id))
    scripted = List.filled_by(
      runs.size,
      at => own.outcomes.get(at) else own.outcomes.last() else Outcome.pass,
    )
    expect runs.count(run => run.outcome == :fail) == scripted.count(outcome => outcome == :fail)
  }
}

// A runner does nothing from its crash on, and its timeline says so unless the report came first.
pub fn check_crash(history: History, runner: Size, crash: Int) {
  var entries = copy history.timelines[runner].entries
  if crash <= history.ended_at {
    during = entries.filter_map(entry => {
      if entry.activity is :cut_short(step, _) { step } else { none }
    })

    expect during.size <= 1
      and entries.pop() == Entry { at: crash, activity: :crashed(during.first()) }
  }

  expect entries.all(entry => entry.at < crash and entry.activity is not :crashed(_))
  expect seen_on(history, runner).all(run => run.end < crash)
}

// Only a runner that's given up may stop partway through a sequence.
fn check_order(file: SuiteFile, seen: [Seen], may_stop: Bool) {
  for at in 1..seen.size { expect seen[at - 1].end <= seen[at].start }

  names = names_of(file, seen)
  for at, run in seen {
    match run.step {
      :setup(_) => expect not names[..at].has(names[at])
      :test(id) => expect file.tests[id].setups.all(setup => names[..at].has(setup))
    }

    for sequence in file.sequences {
      place = sequence.find(names[at]) else continue
      size = if may_stop { min(sequence.size, names.size - (at - place)) } else { sequence.size }
      expect names[at - place..at - place + size] == sequence[..size]
    }
  }
}

// A move is judged by what its taker has to do, so no earlier offer of the taker's may come back
// on top of it.
fn check_returns(timeline: Timeline) {
  var has_taken_since_offer = Map<Size, Bool>()
  for entry in timeline.entries {
    match entry.activity {
      :decided(:offered(taker, _)) => has_taken_since_offer[taker] = false
      :decided(:accepted(_, _, _, _)) => for _, edit has_taken in has_taken_since_offer {
        has_taken = true
      }
      :decided(:took_back(taker, _, _)) => expect has_taken_since_offer.get(taker) == false
      else => {}
    }
  }
}

// No runner begins a step twice, even if it's cut short or never reported.
fn check_begun_once(timeline: Timeline) {
  steps = timeline.entries.filter_map(entry => {
    if entry.activity is :ran(Run { step, .. }) | :cut_short(step, _) { step } else { none }
  })

  expect Set.of(steps).size == steps.size
}

// A test runs again only if it was in an offer that went unanswered, or was rescued.
fn check_repeats(history: History) {
  doubtful = notes_in(history).flat_map(note => {
    if note is :took_back(_, jobs, :unanswered) | :rescued(jobs) {
      tests_in(jobs)
    } else {
      List<Size>()
    }
  })

  for row in history.rows {
    expect row.runs.size <= 1 + doubtful.count(id => id == row.test_id)
  }
}

// With no loss or outage, the collector gives up on just the crashed, and rescues follow promptly.
pub fn check_lossless(file: SuiteFile, settings: Settings, history: History) {
  expect whole_runs(file, history, needed_names(file, none)).all(times => times == 1)

  delay = settings.conditions.max_delay_ms
  wait = settings.lost_after else panic("there's a wait")
  log = history.collector_log
  for entry in log {
    :decided(:gave_up(runner)) = entry.activity else panic("a given-up runner was heard again")
    expect settings.conditions.crashes.get(runner) is some(crash)
      and crash < entry.at < crash + delay + wait
  }

  for entry in history.timelines.flat_map(timeline => timeline.entries) {
    if entry.activity is :decided(:rescued(_)) {
      expect log.any(gave_up => gave_up.at < entry.at <= gave_up.at + 10 * delay)
    }
  }
}
