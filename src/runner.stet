// The rules that each runner follows. A runner knows only its own state, the estimates and the
// messages that reach it.
import ./outbox { Outbox }
import ./protocol { Event, Message, Turn }
import ./report { Run }
import ./suite { Job, Outcome }
import ./worker { Worker }

pub type Runner { id: Size, worker: Worker, outbox: Outbox = Outbox(), runs_ended: Int = 0 }

pub fn Runner.new(id: Size, jobs: [Job]) -> Runner { Runner { id, worker: Worker(jobs) } }

// Whether nothing would be lost if this runner were shut down now.
pub fn Runner.is_settled(self) -> Bool {
  @worker.is_idle() and @worker.queue.is_empty() and @outbox.is_empty()
}

pub fn Runner.handle(edit self, edit turn: Turn, event: Event) {
  match event {
    :boot => {}
    :step_ended(outcome) => @end_step(edit turn, outcome)
    :received(_, :recorded(batch)) => @outbox.confirm(edit turn, batch)
    :received(_, :results(_, _)) => panic("results go only to the collector")
    :timer(:resend_results(batch)) => @outbox.send(edit turn, batch)
  }

  if @worker.start_job(turn.now) { @begin_step(edit turn) }
}

fn Runner.end_step(edit self, edit turn: Turn, outcome: Outcome) {
  step = @worker.current_step() else panic("only a step that began can end")
  start = @worker.step_start
  run = Run { runner: @id, serial: @runs_ended, step, start, end: turn.now, outcome }
  @outbox.add(edit turn, run)
  @runs_ended += 1
  @worker.end_step(turn.now)
  @begin_step(edit turn)
}

fn Runner.begin_step(self, edit turn: Turn) {
  if @worker.current_step() is some(step) { turn.actions.push(:begin(step)) }
}
