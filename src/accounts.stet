// What is true of the whole pool between any two events, whatever the network does. These terms are
// for the claims on the simulation's World, and none of them is built into the program.
import ./network { Node }
import ./protocol { Event }
import ./report { Record, Run, Step }
import ./runner { Runner }
import ./simulation { Scheduled, Timeline }
import ./suite { Outcome }

// A message that's on its way, however old, never makes a runner let go of a run that the collector
// hasn't recorded.
pub spec fn is_truthful(runners: [Runner], record: Record, node: Node, event: Event) -> Bool {
  match (node, event) {
    (:collector, :received(:runner(id), :results(batch, runs))) => id < runners.size
      and batch <= runners[id].outbox.batch
      and every run in runners[id].outbox.runs_in(batch) { runs.value.has(run) }
    (:runner(id), :received(:collector, :recorded(batch))) => id < runners.size
      and batch <= runners[id].outbox.batch
      and every run in runners[id].outbox.runs_in(batch) { record.has(run) }
    else => true
  }
}

// The step ended that way in a run that the collector has, or that this runner is still sending.
spec fn is_kept(runner: Runner, record: Record, step: Step, outcome: Outcome) -> Bool {
  any run: Run {
    run.step == step
      and run.outcome == outcome
      and (record.has(run) or runner.outbox.held().has(run))
  }
}

// Each step in the runner's timeline is kept, unless it's in progress and will end as `coming`.
pub spec fn accounts_for(
  runner: Runner,
  record: Record,
  timeline: Timeline,
  coming: Outcome?,
) -> Bool {
  every entry in timeline.entries {
    if entry.activity is :ran(step, _, outcome) {
      is_kept(runner, record, step, outcome)
        or (runner.worker.current_step() == step and coming == outcome)
    }
  }
}

// A step ends only on a runner that's busy, and in the way that its timeline shows.
pub spec fn ends_truly(
  runners: [Runner],
  record: Record,
  timelines: [Timeline],
  node: Node,
  event: Event,
) -> Bool {
  if node is :runner(id) and event is :step_ended(outcome) {
    id < runners.size
      and id < timelines.size
      and not runners[id].worker.is_idle()
      and accounts_for(runners[id], record, timelines[id], outcome)
  } else {
    true
  }
}

pub spec fn ends_due(agenda: [Scheduled], id: Int) -> Int {
  agenda.count(next => next.node is :runner(own) and own == id and next.event is :step_ended(_))
}

// The run's own runner really ran that step, at those times and with that outcome.
pub spec fn is_real(timelines: [Timeline], run: Run) -> Bool {
  run.runner < timelines.size and any entry in timelines[run.runner].entries {
    entry.at == run.start
      and entry.activity is :ran(step, end, outcome)
      and step == run.step
      and end == run.end
      and outcome == run.outcome
  }
}

// An event that happens at `at` brings word only of real runs.
pub spec fn tells_of_real_runs(
  runners: [Runner],
  timelines: [Timeline],
  at: Int,
  node: Node,
  event: Event,
) -> Bool {
  match (node, event) {
    (:collector, :received(_, :results(_, runs))) => every run in runs.value {
      is_real(timelines, run)
    }
    (:runner(id), :step_ended(outcome)) => id < runners.size
      and runners[id].run_ending(at, outcome) is some(run)
      and is_real(timelines, run)
    else => true
  }
}
