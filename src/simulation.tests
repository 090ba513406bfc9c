// These check the rules in NOTES.md against the timelines, which are what really happened. They go
// by the names in the suite's file, and not by the jobs that were made from it.
import ./network { Outage }
import ./samples { random_file }
import ./suite { SuiteFile }

fn random_settings(seed: Int) -> Settings {
  var rng = random.stream(seed, 9), outages = List<Outage>()
  runner_count = 1 + rng.below(6)
  for _ in 0..rng.below(4) {
    from = rng.below(30_000)
    outages.push(Outage { runner: rng.below(runner_count), from, until: from + rng.below(30_000) })
  }

  conditions = Conditions {
    loss: [0, 10, 30, 50, 70][rng.below(5)],
    duplication: [0, 20, 100][rng.below(3)],
    max_delay_ms: [1, 30, 200, 2_000][rng.below(4)],
    outages,
  }

  Settings { runner_count, conditions, drift: rng.below(101), seed }
}

data Seen { runner: Size, step: Step, start: Int, end: Int, outcome: Outcome }

fn seen_on(history: History, runner: Size) -> List<Seen> {
  history.timelines[runner].entries.filter_map(entry => {
    :ran(step, end, outcome) = entry.activity else return none
    Seen { runner, step, start: entry.at, end, outcome }
  })
}

fn check_report(file: SuiteFile, history: History) {
  seen = List.filled_by(history.timelines.size, runner => seen_on(history, runner)).join([])
  expect history.rows.size == file.tests.size
  for id, row in history.rows {
    real = seen.filter(run => run.step == :test(id))
    reported = row.runs.sorted_by(run => (run.runner, run.serial)).map(run => {
      Seen {
        runner: run.runner,
        step: run.step,
        start: run.start,
        end: run.end,
        outcome: run.outcome,
      }
    })

    expect row.test_id == id and not real.is_empty()
    expect reported == real
    expect (row.outcome == :fail) == real.any(run => run.outcome == :fail)
  }
}

fn check_order(file: SuiteFile, seen: [Seen]) {
  for at in 1..seen.size { expect seen[at - 1].end <= seen[at].start }

  names = seen.map(run => match run.step {
    :setup(id) => file.setups[id].name
    :test(id) => file.tests[id].name
  })

  for at, run in seen {
    match run.step {
      :setup(_) => expect not names[..at].has(names[at])
      :test(id) => expect file.tests[id].setups.all(setup => names[..at].has(setup))
    }

    for sequence in file.sequences {
      place = sequence.find(names[at]) else continue
      expect names[at - place..at - place + sequence.size] == sequence[..]
    }
  }
}

fn check_rules(file: SuiteFile, settings: Settings) -> ignorable History {
  history = run_suite(Suite(file), settings)
  check_report(file, history)
  for runner in 0..settings.runner_count { check_order(file, seen_on(history, runner)) }
  history
}

test "the rules hold for any suite on any network" (seed: Int) {
  check_rules(random_file(seed), random_settings(seed))
}

test "a seed repeats a run exactly" (seed: Int) {
  suite = Suite(random_file(seed))
  first = run_suite(suite, random_settings(seed))
  second = run_suite(suite, random_settings(seed))
  expect first.timelines == second.timelines and first.rows == second.rows
}

test "the run ends even if nearly everything is lost" {
  conditions = Conditions { loss: 99, max_delay_ms: 50 }
  check_rules(random_file(each(1, 2, 3)), Settings { runner_count: 3, conditions })
}
