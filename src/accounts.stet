// What is true of the whole pool between any two events, whatever the network does. These terms are
// for the claims on the simulation's World, and none of them is built into the program.
import ./network { Node }
import ./protocol { Event }
import ./report { Record, Run, Step }
import ./runner { Runner }
import ./simulation { Scheduled, Timeline }
import ./suite { Outcome, Suite, has_test }

// A message that's on its way, however old, never makes a runner let go of a run that the collector
// hasn't recorded, or of a job that its taker hasn't accepted.
pub spec fn is_truthful(runners: [Runner], record: Record, node: Node, event: Event) -> Bool {
  match (node, event) {
    (:collector, :received(:runner(id), :results(batch, runs))) => id < runners.size
      and batch <= runners[id].outbox.batch
      and every run in runners[id].outbox.runs_in(batch) { runs.value.has(run) }
    (:runner(id), :received(:collector, :recorded(batch))) => id < runners.size
      and batch <= runners[id].outbox.batch
      and every run in runners[id].outbox.runs_in(batch) { record.has(run) }
    (:runner(taker), :received(:runner(giver), :offer(serial, offer))) => giver < runners.size
      and serial <= runners[giver].giver.offers_made
      and if runners[giver].giver.open.get(taker) is some(open) and open.serial == serial {
        offer.jobs == open.jobs
      } else {
        true
      }
    (:runner(giver), :received(:runner(taker), :answer(serial, true))) =>
      has_accepted(runners, taker, giver, serial)
    else => true
  }
}

// The step ended that way in a run that the collector has, or that this runner is still sending.
spec fn is_kept(runner: Runner, record: Record, step: Step, outcome: Outcome) -> Bool {
  any run: Run {
    run.step == step
      and run.outcome == outcome
      and (record.has(run) or runner.outbox.held().has(run))
  }
}

// Each step in the runner's timeline is kept, unless it's in progress and will end as `coming`.
pub spec fn accounts_for(
  runner: Runner,
  record: Record,
  timeline: Timeline,
  coming: Outcome?,
) -> Bool {
  every entry in timeline.entries {
    if entry.activity is :ran(Run { step, outcome, .. }) {
      is_kept(runner, record, step, outcome)
        or (runner.worker.current_step() == step and coming == outcome)
    }
  }
}

// A step ends only on a runner that's busy, and in the way that its timeline shows.
pub spec fn ends_truly(
  runners: [Runner],
  record: Record,
  timelines: [Timeline],
  node: Node,
  event: Event,
) -> Bool {
  if node is :runner(id) and event is :step_ended(outcome) {
    id < runners.size
      and id < timelines.size
      and not runners[id].worker.is_idle()
      and accounts_for(runners[id], record, timelines[id], outcome)
  } else {
    true
  }
}

// How many of this runner's steps are scheduled to end.
pub spec fn ends_due(agenda: [Scheduled], id: Int) -> Int {
  agenda.count(next => next.node is :runner(own) and own == id and next.event is :step_ended(_))
}

// The run's own runner really ran that step, at those times and with that outcome.
pub spec fn is_real(timelines: [Timeline], run: Run) -> Bool {
  run.runner < timelines.size and any entry in timelines[run.runner].entries {
    entry.at == run.start
      and entry.activity is :ran(Run { step, end, outcome, .. })
      and step == run.step
      and end == run.end
      and outcome == run.outcome
  }
}

// An event that happens at `at` brings word only of real runs.
pub spec fn tells_of_real_runs(
  runners: [Runner],
  timelines: [Timeline],
  at: Int,
  node: Node,
  event: Event,
) -> Bool {
  match (node, event) {
    (:collector, :received(_, :results(_, runs))) => every run in runs.value {
      is_real(timelines, run)
    }
    (:runner(id), :step_ended(outcome)) => id < runners.size
      and runners[id].run_ending(at, outcome) is some(run)
      and is_real(timelines, run)
    else => true
  }
}

spec fn has_accepted(runners: [Runner], taker: Int, giver: Size, serial: Int) -> Bool {
  0 <= taker < runners.size and runners[taker].taker.answers.get((giver, serial)) == true
}

// No runner has answered an offer that's still to be made.
pub spec fn answers_are_past(runners: [Runner]) -> Bool {
  every runner in runners {
    every offer, _ in runner.taker.answers {
      offer.0 < runners.size and offer.1 <= runners[offer.0].giver.offers_made
    }
  }
}

// The runner has the test to run, to report or on offer. An offer that has been accepted doesn't
// count, since its giver may let go of it at any time.
pub spec fn holds(runners: [Runner], holder: Size, id: Size) -> Bool {
  if holder >= runners.size { return false }
  runner = runners[holder]
  runner.worker.will_run(id)
    or (any run in runner.outbox.held() { run.step == :test(id) })
    or any taker, open in runner.giver.open {
      has_test(open.jobs, id) and not has_accepted(runners, taker, holder, open.serial)
    }
}

// The test has a result, or some runner still holds it.
pub spec fn is_in_hand(runners: [Runner], record: Record, id: Size) -> Bool {
  (id < record.tests.size and record.tests[id].size > 0)
    or any holder: Size { holds(runners, holder, id) }
}

// A runner drops its copy of a test that it has run, so it must still be sending the result, unless
// that's recorded.
pub spec fn stands_behind_runs(runner: Runner, record: Record) -> Bool {
  every id: Size {
    if runner.worker.has_run(id) {
      (id < record.tests.size and record.tests[id].size > 0)
        or any run in runner.outbox.held() { run.step == :test(id) }
    }
  }
}

// After one runner's turn, a test is where it was, or with that runner, or recorded.
pub proof fn turn_loses_no_test(
  before: [Runner],
  after: [Runner],
  record: Record,
  actor: Size,
  event: Event,
  holder: Size,
  id: Size,
) {
  require actor < before.size and after.size == before.size
  require every other in 0..before.size { other == actor or identical(after[other], before[other]) }
  require after[actor].drops_nothing(before[actor], event)
  require stands_behind_runs(after[actor], record)
  require answers_are_past(before) and is_truthful(before, record, :runner(actor), event)
  require event is not :received(:collector, :given_up(_, _))
  require holds(before, holder, id)
  claim holds(after, holder, id)
    or holds(after, actor, id)
    or (id < record.tests.size and record.tests[id].size > 0)
}

// Once every job is whole, every test that isn't skipped has a result.
pub proof fn has_result(suite: Suite, record: Record, id: Size) {
  require id < suite.tests.size and not suite.skipped.has(id)
  require every job in suite.jobs { record.is_whole(job) }
  claim id < record.tests.size and record.tests[id].size > 0
}
