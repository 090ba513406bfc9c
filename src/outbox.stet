// Delivers a runner's results to the collector, a batch at a time.
import ./protocol { Turn }
import ./report { Run }

pub type Outbox {
  batch: Int = 0,
  sends: Int = 0,
  unconfirmed: Frozen<List<Run>>? = none,
  waiting: List<Run> = [],  // These ended after the unconfirmed batch was first sent.
}

pub fn Outbox.new() -> Outbox { Outbox {} }

pub fn Outbox.is_empty(self) -> Bool { @unconfirmed is none and @waiting.is_empty() }

pub fn Outbox.add(edit self, edit turn: Turn, run: Run) {
  @waiting.push(run)
  @send_next_batch(edit turn)
}

pub fn Outbox.confirm(edit self, edit turn: Turn, batch: Int) {
  if batch != @batch { return }
  @unconfirmed = none
  @send_next_batch(edit turn)
}

// Sends the batch, unless it has been confirmed.
pub fn Outbox.send(edit self, edit turn: Turn, batch: Int) {
  if batch == @batch and @unconfirmed is some(runs) {
    turn.send(:collector, :results(batch, runs))
    @sends += 1
    turn.set_resend_timer(@sends, :resend_results(batch))
  }
}

fn Outbox.send_next_batch(edit self, edit turn: Turn) {
  if @unconfirmed is not none or @waiting.is_empty() { return }
  @batch += 1
  @sends = 0
  @unconfirmed = Frozen.of(replace(edit @waiting, []))
  @send(edit turn, @batch)
}
