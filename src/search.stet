// An idle runner's search for work. It polls its peers, gives their quotes a round trip to arrive,
// and requests an offer from the one that expects to finish last.
import ./protocol { Turn }

// A larger pool is polled a part at a time, so that traffic doesn't grow with its square.
const peers_per_poll = 16

// The pause after a fruitless poll is this fraction of the time spent idle. So a long wait costs
// few messages, and each poll that misses a slow test delays the news by only that fraction.
const pause_divisor = 10

data Quote { giver: Size, finish: Int }

type Phase = busy | polling(best: Quote?) | pausing

pub type Search {
  id: Size,
  peers_polled: Int = 0,
  phase: Phase = :busy,
  idle_since: Int = 0,
  timer_serial: Int = 0,  // Timers can't be canceled, so all but the latest are ignored.
}

pub fn Search.new(id: Size) -> Search { Search { id } }

pub fn Search.stop(edit self) { @phase = :busy }

// Starts a search, unless one is under way.
pub fn Search.start(edit self, edit turn: Turn, warm: Set<Size>) {
  claim turn.only_talks(old turn)

  if @phase is not :busy or turn.pool.runner_count == 1 { return }
  @idle_since = turn.now
  @poll(edit turn, warm)
}

pub fn Search.hear_quote(edit self, giver: Size, finish: Int) {
  :polling(best) = @phase else return
  if best is some(other) and other.finish >= finish { return }
  @phase = :polling(Quote { giver, finish })
}

pub fn Search.wake(edit self, edit turn: Turn, warm: Set<Size>, serial: Int) {
  claim turn.only_talks(old turn)

  if serial != @timer_serial { return }
  match @phase {
    :busy => {}
    :pausing => @poll(edit turn, warm)
    :polling(none) => @wait(edit turn, :pausing, (turn.now - @idle_since) / pause_divisor)
    :polling(some(best)) => {
      turn.send(:runner(best.giver), :request(warm))
      @wait(edit turn, :pausing, turn.pool.round_trip_ms)
    }
  }
}

fn Search.poll(edit self, edit turn: Turn, warm: Set<Size>) {
  claim turn.only_talks(old turn)

  peer_count = turn.pool.runner_count - 1
  for _ in 0..min(peer_count, peers_per_poll) {
    invariant turn.only_talks(old turn)

    peer = (@id + 1 + @peers_polled % peer_count) % turn.pool.runner_count
    turn.send(:runner(peer), :poll(warm))
    @peers_polled += 1
  }

  @wait(edit turn, :polling(none), turn.pool.round_trip_ms)
}

fn Search.wait(edit self, edit turn: Turn, phase: Phase, ms: Int) {
  @phase = phase
  @timer_serial += 1
  turn.actions.push(:set_timer(turn.now + ms, :search(@timer_serial)))
}
