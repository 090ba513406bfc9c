// The collector's side of a rescue. It calls the roll of the runners in touch, gives their
// estimates a round trip to arrive, deals the stranded jobs among them, and repeats each order
// until it's confirmed.
import ./cost { Load }
import ./division { divide_among }
import ./ledger { Ledger }
import ./protocol { Turn, Whereabouts }
import ./report { Record }
import ./suite { Job, Suite }

data Order { rescuer: Size, jobs: Frozen<List<Job>>, made_at: Int, sends: Int = 0 }

pub type Rescues {
  pub readonly ledger: Ledger,
  roll: Map<Size, Load>? = none,  // the answers so far, while the roll is being called
  orders: Map<Int, Order> = Map(),
  orders_made: Int = 0,
}
  claim every serial, _ in @orders { serial <= @orders_made }

pub fn Rescues.new(suite: Suite, dealt: [List<Job>]) -> Rescues {
  claim every record: Record { result.ledger.is_true_to(suite, record) }

  Rescues { ledger: Ledger(suite, dealt) }
}

pub fn Rescues.hear_news(edit self, news: Whereabouts) {
  claim @ledger.follows(old @ledger)

  @ledger.enter(news)
}

// Calls the roll if any job is stranded, unless it's being called already.
pub fn Rescues.start(
  edit self,
  edit turn: Turn,
  suite: Suite,
  record: Record,
  is_given_up: [Bool],
) {
  proved require @ledger.is_true_to(suite, record)
  claim turn.only_talks(old turn) and @ledger.is_true_to(suite, record)

  if @roll is not none or @ledger.find_stranded(suite, record, is_given_up).is_empty() { return }
  @roll = Map()
  for id in in_touch(is_given_up) { turn.send(:runner(id), :roll_call) }
  turn.actions.push(:set_timer(turn.now + turn.pool.round_trip_ms, :roll_call))
}

fn in_touch(is_given_up: [Bool]) -> List<Size> {
  claim every id: Size { result.has(id) == (is_given_up.get(id) == false) }

  List.filled_by(is_given_up.size, id => Size(id)).filter(id => not is_given_up[id])
}

pub fn Rescues.hear_present(edit self, id: Size, load: Load) {
  edit roll = @roll else panic("an answer takes less than a round trip")
  roll[id] = load
}

// A runner that didn't answer may be the next to be given up, so it's passed over. But if nobody
// answered, the jobs don't wait for a luckier call.
pub fn Rescues.deal(edit self, edit turn: Turn, suite: Suite, record: Record, is_given_up: [Bool]) {
  proved require @ledger.is_true_to(suite, record)
  claim turn.only_talks(old turn) and @ledger.is_true_to(suite, record)

  // If anyone is in touch, each stranded job is in a new order to such a runner.
  claim if is_given_up.has(false) {
    every job in suite.jobs {
      if (old @ledger).is_stranded(record, is_given_up, job) {
        @has_ordered(job, old @orders_made, is_given_up)
      }
    }
  }

  roll = @roll.take() else panic("only a roll call that began can end")
  present = in_touch(is_given_up).filter(id => roll.has(id))
  rescuers = if present.is_empty() { in_touch(is_given_up) } else { present }
  if rescuers.is_empty() { return }

  loads = rescuers.map(id => roll.get(id) else Load { finish: turn.now })
  stranded = @ledger.find_stranded(suite, record, is_given_up).map(place => suite.jobs[place])
  shares = divide_among(suite.setups, stranded, loads)
  for at, jobs in shares {
    invariant @ledger.is_true_to(suite, record)
    invariant turn.only_talks(old turn) and @orders_made >= old @orders_made
    invariant every share in shares[..at] {
      every job in share { @has_ordered(job, old @orders_made, is_given_up) }
    }

    if jobs.is_empty() { continue }
    @ledger.enter(Whereabouts { holder: rescuers[at], jobs, since: turn.now })
    @orders_made += 1
    @orders[@orders_made] = Order {
      rescuer: rescuers[at],
      jobs: Frozen.of(jobs),
      made_at: turn.now,
    }

    @send(edit turn, @orders_made)
  }
}

// The job is in an order whose serial is above `after`, to a runner that's in touch.
spec fn Rescues.has_ordered(self, job: Job, after: Int, is_given_up: [Bool]) -> Bool {
  any serial, order in @orders {
    serial > after and is_given_up.get(order.rescuer) == false and order.jobs.value.has(job)
  }
}

// Sends the order, unless it has been confirmed or canceled.
pub fn Rescues.send(edit self, edit turn: Turn, serial: Int) {
  claim turn.only_talks(old turn)

  edit order = @orders.get(serial) else return
  order.sends += 1
  turn.send(:runner(order.rescuer), :rescue(serial, order.jobs))
  turn.set_resend_timer(order.sends, :resend_rescue(serial))
}

pub fn Rescues.confirm(edit self, serial: Int) { @orders.swap_remove(serial) }

// A given-up runner may never have had its unconfirmed orders, so their jobs stay stranded even if
// it's heard again.
pub fn Rescues.cancel_orders(edit self, rescuer: Size) {
  claim @ledger.follows(old @ledger)

  for _, order in @orders {
    if order.rescuer == rescuer {
      @ledger.enter(Whereabouts { holder: none, jobs: order.jobs.value, since: order.made_at })
    }
  }

  @orders.retain((_, order) => order.rescuer != rescuer)
}
