// What is true of the whole pool between any two events, whatever the network does. These terms are
// for the claims on the simulation's World, and none of them is built into the program.
import ./network { Node }
import ./protocol { Event }
import ./report { Record, Step }
import ./runner { Runner }

// A message that's on its way, however old, never makes a runner let go of a run that the collector
// hasn't recorded.
pub spec fn is_truthful(runners: [Runner], record: Record, node: Node, event: Event) -> Bool {
  match (node, event) {
    (:collector, :received(:runner(id), :results(batch, runs))) => id < runners.size
      and batch <= runners[id].outbox.batch
      and every run in runners[id].outbox.runs_in(batch) { runs.value.has(run) }
    (:runner(id), :received(:collector, :recorded(batch))) => id < runners.size
      and batch <= runners[id].outbox.batch
      and every run in runners[id].outbox.runs_in(batch) { record.has(run) }
    else => true
  }
}
