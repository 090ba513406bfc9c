// Keeps a runner in touch with a collector that would otherwise give it up, whether it's busy or
// idle. A heartbeat is repeated until it's confirmed, so only a long run of losses goes unheard.
// It also brings the collector news of the jobs that have changed hands.
import ./protocol { Turn, Whereabouts }

// The rest between heartbeats is this fraction of the collector's wait. That wait is at least ten
// delays, so if nothing is lost, the collector hears one in every half of it. An outage adds to a
// silence of one rest and about four delays, which README.md's advice on the wait has to cover.
const rest_divisor = 5

pub type Heartbeat {
  serial: Int = 0,  // This names both the latest heartbeat and its timer.
  sends: Int = 0,
  pub readonly unconfirmed: List<Frozen<Whereabouts>> = [],
}

pub fn Heartbeat.new() -> Heartbeat { Heartbeat {} }

// Sends a heartbeat now, if the collector expects any.
pub fn Heartbeat.send(edit self, edit turn: Turn) {
  claim turn.only_talks(old turn)

  if turn.pool.lost_after is none { return }
  @serial += 1
  @sends += 1
  turn.send(:collector, :heartbeat(@serial, @unconfirmed))
  turn.set_resend_timer(@sends, :heartbeat(@serial))
}

// The news goes at once. If it waited, a crash could hide a move that the other runner acts on.
pub fn Heartbeat.tell(edit self, edit turn: Turn, take whereabouts: Whereabouts) {
  claim turn.only_talks(old turn)
  claim if turn.pool.lost_after is not none {
    @unconfirmed.last() is some(news) and news.value == old whereabouts
  }

  if turn.pool.lost_after is none { return }
  @unconfirmed.push(Frozen.of(whereabouts))
  @send(edit turn)
}

pub fn Heartbeat.wake(edit self, edit turn: Turn, serial: Int) {
  claim turn.only_talks(old turn)

  if serial == @serial { @send(edit turn) }
}

pub fn Heartbeat.confirm(edit self, edit turn: Turn, serial: Int) {
  claim turn.only_talks(old turn)

  if serial != @serial { return }
  lost_after = turn.pool.lost_after else panic("only a heartbeat that was sent is confirmed")
  @serial += 1
  @sends = 0
  @unconfirmed.clear()
  turn.actions.push(:set_timer(turn.now + lost_after / rest_divisor, :heartbeat(@serial)))
}
