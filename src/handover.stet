// Moves jobs from a giver to a taker over a network that may lose any message.
//
// The giver sets the jobs aside, and repeats its offer until it's answered. It lets go of them only
// when the taker says that it has queued them. So a lost message can make a job run twice, but
// can't make it vanish.
import ./cost { Load }
import ./protocol { Message, Turn }
import ./suite { Job, Suite }
import ./worker { Offer, Worker, helps, is_current }

// Even a giver with nothing else to do sends an offer this often before it gives up on an answer.
const min_sends = 5

// This holds no estimates, since they would be out of date by the time that it was sent again.
data OpenOffer { serial: Int, jobs: List<Job>, sends: Int = 0 }

// The giver's side. It has at most one open offer for each taker, so a repeated request is
// harmless.
pub type Giver { open: Map<Size, OpenOffer> = Map(), offers_made: Int = 0 }

pub fn Giver.new() -> Giver { Giver {} }

pub fn Giver.has_open_offers(self) -> Bool { not @open.is_empty() }

// Tells an idle runner our estimated finish, if we have anything worth offering it.
pub fn Giver.quote(
  self,
  edit turn: Turn,
  suite: Suite,
  worker: Worker,
  taker: Size,
  warm: Set<Size>,
) {
  if @open.has(taker) { return }
  if worker.plan_offer(suite, turn.now, idle_load(turn, warm)) is some((offer, _)) {
    turn.send(:runner(taker), :quote(offer.finish_if_kept))
  }
}

pub fn Giver.make_offer(
  edit self,
  edit turn: Turn,
  suite: Suite,
  edit worker: Worker,
  taker: Size,
  warm: Set<Size>,
) {
  if @open.has(taker) { return }
  offer = Frozen.of(worker.give(suite, turn.now, idle_load(turn, warm)) else return)
  @offers_made += 1
  @open[taker] = OpenOffer { serial: @offers_made, jobs: offer.jobs }
  turn.note(:offered(taker, offer))
  @send_or_take_back(edit turn, edit worker, taker, @offers_made)
}

// An idle taker can start once the offer has reached it, for which we allow a round trip.
fn idle_load(turn: Turn, warm: Set<Size>) -> Load {
  Load { finish: turn.now + turn.pool.round_trip_ms, warm }
}

// Taking jobs back may run them twice, so it waits until there's nothing else to run.
pub fn Giver.send_or_take_back(
  edit self,
  edit turn: Turn,
  edit worker: Worker,
  taker: Size,
  serial: Int,
) {
  edit open = @open.get(taker) else return
  if open.serial != serial { return }

  if worker.is_idle() and open.sends >= min_sends {
    worker.take_back(open.jobs)
    turn.note(:took_back(taker, open.jobs, :unanswered))
    @open.swap_remove(taker)
  } else {
    open.sends += 1
    turn.actions.push(:send_offer(taker))
    turn.set_resend_timer(open.sends, :resend_offer(taker, serial))
  }
}

// Writes out the open offer to `taker`, with our estimates as they stand.
pub fn Giver.write_offer(self, suite: Suite, now: Int, worker: Worker, taker: Size) -> Message {
  claim result is :offer(serial, offer)
    and @open.get(taker) is some(open)
    and serial == open.serial
    and offer.jobs == open.jobs
    and is_current(suite, now, worker, offer.value)

  open = @open.get(taker) else panic("only an open offer is sent")
  :offer(open.serial, Frozen.of(worker.offer_of(suite, now, open.jobs)))
}

pub fn Giver.hear_answer(
  edit self,
  edit turn: Turn,
  edit worker: Worker,
  taker: Size,
  serial: Int,
  is_accepted: Bool,
) {
  // An answer closes only the offer that it names, and declined jobs go back in the queue.
  claim if (old @open).get(taker) is some(open) and open.serial == serial {
    not @open.has(taker)
      and worker.queue == if is_accepted { old worker.queue } else { open.jobs + old worker.queue }
  } else {
    identical(self, old self) and identical(worker, old worker)
  }

  open = @open.get(taker) else return
  if open.serial != serial { return }

  if not is_accepted {
    worker.take_back(open.jobs)
    turn.note(:took_back(taker, open.jobs, :declined))
  }

  @open.swap_remove(taker)
}

// The taker's side. It remembers its answer to each giver's offers, since to accept an offer that
// it had declined, or the same one twice, would run the jobs twice.
pub type Taker { answers: Map<(Size, Int), Bool> = Map() }

pub fn Taker.new() -> Taker { Taker {} }

// Returns whether the offer is accepted.
pub fn Taker.consider(
  edit self,
  edit turn: Turn,
  suite: Suite,
  edit worker: Worker,
  giver: Size,
  serial: Int,
  offer: Frozen<Offer>,
) -> Bool {
  // An offer is accepted only by queuing its jobs, and a second copy gets the same answer.
  claim @answers.get((giver, serial)) == result
  claim match (old @answers).get((giver, serial)) {
    some(earlier) => result == earlier and worker.queue == old worker.queue
    none => worker.queue == if result { offer.jobs + old worker.queue } else { old worker.queue }
  }

  claim if not (old @answers).has((giver, serial)) {
    result == helps(suite, old turn.now, old worker, offer.value)
  }

  if @answers.get((giver, serial)) is some(earlier) { return earlier }
  is_accepted = worker.take_over(suite, turn.now, offer.value)
  @answers[(giver, serial)] = is_accepted
  if is_accepted {
    turn.note(:accepted(giver, offer, worker.finish(suite, turn.now)))
  } else {
    turn.note(:declined(giver, offer))
  }

  is_accepted
}
