// Delivers a runner's results to the collector, a batch at a time.
import ./protocol { Turn }
import ./report { Run }

pub type Outbox {
  pub readonly batch: Int = 0,
  sends: Int = 0,
  unconfirmed: Frozen<List<Run>>? = none,
  waiting: List<Run> = [],  // These ended after the unconfirmed batch was first sent.
}
  claim if @unconfirmed is some(runs) { runs.value.size > 0 }

// The runs of the latest batch, until it's confirmed.
pub spec fn Outbox.on_the_way(self) -> [Run] {
  if @unconfirmed is some(runs) { runs.value } else { [] }
}

// All the runs that the collector has yet to confirm.
pub spec fn Outbox.held(self) -> [Run] { @on_the_way() + @waiting }

// The runs that a confirmation of `batch` would let go of.
pub spec fn Outbox.runs_in(self, batch: Int) -> [Run] {
  if batch == @batch { @on_the_way() } else { [] }
}

// A batch's number is never used again, and nothing joins a batch once it has been sent.
pub spec fn Outbox.follows(self, before: Outbox) -> Bool {
  @batch > before.batch
    or (@batch == before.batch
      and (@on_the_way() == before.on_the_way() or @on_the_way().size == 0))
}

// The turn has gone on to send the latest batch, and to set a timer for sending it again.
pub spec fn Outbox.was_sent(self, before: Turn, turn: Turn) -> Bool {
  turn.follows(before)
    and turn.since(before) is [:send(:collector, :results(batch, runs)), :set_timer(_, timer)]
    and batch == @batch
    and runs.value == @on_the_way()
    and timer == :resend_results(@batch)
}

pub fn Outbox.new() -> Outbox { Outbox {} }

pub fn Outbox.is_empty(self) -> Bool {
  claim result == (@held().size == 0)

  @unconfirmed is none and @waiting.is_empty()
}

pub fn Outbox.add(edit self, edit turn: Turn, run: Run) {
  claim @held() == (old self).held() + [run]

  // The run is sent at once, unless an earlier batch is still on its way.
  claim if (old self).on_the_way().size == 0 {
    @batch == old @batch + 1 and @on_the_way() == @held() and @was_sent(old turn, turn)
  } else {
    @batch == old @batch and @on_the_way() == (old self).on_the_way() and identical(turn, old turn)
  }

  @waiting.push(run)
  @send_next_batch(edit turn)
}

pub fn Outbox.confirm(edit self, edit turn: Turn, batch: Int) {
  // A confirmation lets go of just the batch that it names, and all the other runs are sent next.
  claim if batch != old @batch { identical(self, old self) and identical(turn, old turn) }
  claim if batch == old @batch {
    (old self).on_the_way() + @held() == (old self).held() and @on_the_way() == @held()
  }

  claim if batch == old @batch and @held().size > 0 {
    @batch == old @batch + 1 and @was_sent(old turn, turn)
  } else {
    @batch == old @batch and identical(turn, old turn)
  }

  if batch != @batch { return }
  @unconfirmed = none
  @send_next_batch(edit turn)
}

// Sends the batch, unless it has been confirmed.
pub fn Outbox.send(edit self, edit turn: Turn, batch: Int) {
  claim identical(self, Outbox { ..old self, sends: @sends })
  claim if batch == @batch and @on_the_way().size > 0 {
    @was_sent(old turn, turn)
  } else {
    identical(turn, old turn)
  }

  if batch == @batch and @unconfirmed is some(runs) {
    turn.send(:collector, :results(batch, runs))
    @sends += 1
    turn.set_resend_timer(@sends, :resend_results(batch))
  }
}

fn Outbox.send_next_batch(edit self, edit turn: Turn) {
  if @unconfirmed is not none or @waiting.is_empty() { return }
  @batch += 1
  @sends = 0
  @unconfirmed = Frozen.of(replace(edit @waiting, []))
  @send(edit turn, @batch)
}
