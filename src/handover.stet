// Moves jobs from a giver to a taker over a network that may lose any message.
//
// The giver sets the jobs aside, and repeats its offer until it's answered. It lets go of them only
// when the taker says that it has them, or when the collector has given the taker up and
// will have them rescued. So a lost message can make a job run twice, but can't make it vanish.
import ./cost { Load }
import ./protocol { Message, Refusal, Turn, Whereabouts }
import ./split { is_split }
import ./suite { Job, Suite }
import ./worker { Offer, Worker, helps, is_current }

// Even a giver with nothing else to do sends an offer this often before it gives up on an answer.
const min_sends = 5

// This holds no estimates, since they would be out of date by the time that it was sent again.
pub data OpenOffer { serial: Int, jobs: List<Job>, made_at: Int, sends: Int = 0 }

// Every way that an open offer can end. Giver.close says what each does with the jobs.
pub type Ending =
  | accepted        // The taker said yes.
  | declined        // The taker said no.
  | unanswered      // The giver has nothing else to run, and has stopped waiting.
  | taker_given_up  // The collector has given the taker up.

// The giver's side. It has at most one open offer for each taker, so a repeated request is
// harmless.
pub type Giver {
  pub readonly open: Map<Size, OpenOffer> = Map(),
  pub readonly offers_made: Int = 0,
}
  // No serial is used twice, so an answer to an earlier offer can't be taken for a later one's.
  claim every _, offer in @open { offer.serial <= @offers_made }
  claim every method { @offers_made >= old @offers_made }

// An offer's jobs are fixed when it's made, and a new offer has a new serial.
pub spec fn Giver.follows(self, before: Giver) -> Bool {
  @offers_made >= before.offers_made and every taker, open in @open {
    open.serial > before.offers_made
      or (before.open.get(taker) is some(was)
        and open.serial == was.serial
        and open.jobs == was.jobs)
  }
}

// The offers to all other takers are as they were.
spec fn Giver.changes_only(self, before: Giver, taker: Size) -> Bool {
  every other: Size { other == taker or @open.get(other) == before.open.get(other) }
}

// The turn has gone on to send the open offer to `taker`, and to set a timer for sending it again.
spec fn was_sent(before: Turn, turn: Turn, taker: Size, serial: Int) -> Bool {
  turn.follows(before)
    and turn.since(before).last_items(2) is [:send_offer(to), :set_timer(_, timer)]
    and to == taker
    and timer == :resend_offer(taker, serial)
}

pub fn Giver.new() -> Giver { Giver {} }

pub fn Giver.has_open_offers(self) -> Bool {
  claim result == (@open.size > 0)

  not @open.is_empty()
}

pub fn Giver.is_open(self, taker: Size, serial: Int) -> Bool {
  @open.get(taker) is some(open) and open.serial == serial
}

// Tells an idle runner our estimated finish, if we have anything worth offering it.
pub fn Giver.quote(
  self,
  edit turn: Turn,
  suite: Suite,
  worker: Worker,
  taker: Size,
  warm: Set<Size>,
) {
  claim turn.only_talks(old turn)

  if @open.has(taker) { return }
  if worker.plan_offer(suite, turn.now, idle_load(turn, warm)) is some((offer, _)) {
    turn.send(:runner(taker), :quote(offer.finish_if_kept))
  }
}

pub fn Giver.make_offer(
  edit self,
  edit turn: Turn,
  suite: Suite,
  edit worker: Worker,
  taker: Size,
  warm: Set<Size>,
) {
  claim @changes_only(old self, taker)
  claim worker.only_requeues(old worker) and turn.only_talks(old turn)

  // An offer is made just if the taker has none open, and some share is worth moving.
  claim (@offers_made > old @offers_made)
    == (not (old @open).has(taker)
      and (old worker).plan_offer(suite, turn.now, idle_load(turn, warm)) is not none)

  // It holds the share that was planned, so no plain share is better.
  claim if @offers_made > old @offers_made {
    (old worker).plan_offer(suite, turn.now, idle_load(turn, warm)) is some((planned, _))
      and @open.get(taker) is some(open)
      and open.jobs == planned.jobs
  }

  // Whatever leaves the queue is in the new offer, which is sent at once.
  claim if @offers_made > old @offers_made {
    @open.get(taker) is some(open)
      and open.serial == @offers_made
      and is_split((old worker).queue.jobs(), open.jobs, worker.queue.jobs())
      and was_sent(old turn, turn, taker, open.serial)
  } else {
    identical(self, old self) and identical(worker, old worker) and identical(turn, old turn)
  }

  if @open.has(taker) { return }
  offer = Frozen.of(worker.give(suite, turn.now, idle_load(turn, warm)) else return)
  @offers_made += 1
  @open[taker] = OpenOffer { serial: @offers_made, jobs: offer.jobs, made_at: turn.now }
  turn.note(:offered(taker, offer))
  @send_or_take_back(edit turn, edit worker, taker, @offers_made)
}

// An idle taker can start once the offer has reached it, for which we allow a round trip.
fn idle_load(turn: Turn, warm: Set<Size>) -> Load {
  Load { finish: turn.now + turn.pool.round_trip_ms, warm }
}

// Taking jobs back may run them twice, so it waits until there's nothing else to run.
pub fn Giver.send_or_take_back(
  edit self,
  edit turn: Turn,
  edit worker: Worker,
  taker: Size,
  serial: Int,
) {
  claim @changes_only(old self, taker) and @offers_made == old @offers_made
  claim worker.only_requeues(old worker) and turn.only_talks(old turn)

  // Either an idle giver closes the offer, and queues those of its jobs that it hasn't queued or
  // begun meanwhile, or the offer stays open and is sent again.
  claim if (old @open).get(taker) is some(open) and open.serial == serial {
    if (old worker).is_idle() and open.sends >= min_sends {
      not @open.has(taker) and worker.has_taken_on(old worker, open.jobs)
    } else {
      @open.get(taker) == OpenOffer { ..open, sends: open.sends + 1 }
        and identical(worker, old worker)
        and was_sent(old turn, turn, taker, serial)
    }
  } else {
    identical(self, old self) and identical(worker, old worker) and identical(turn, old turn)
  }

  edit open = @open.get(taker) else return
  if open.serial != serial { return }

  if worker.is_idle() and open.sends >= min_sends {
    _ = @close(edit turn, edit worker, taker, serial, :unanswered)
  } else {
    open.sends += 1
    turn.actions.push(:send_offer(taker))
    turn.set_resend_timer(open.sends, :resend_offer(taker, serial))
  }
}

// Ends the offer, if it's still open. If that lets go of its jobs, this returns who has them now,
// for the collector, which has them rescued if nobody does.
pub fn Giver.close(
  edit self,
  edit turn: Turn,
  edit worker: Worker,
  taker: Size,
  serial: Int,
  ending: Ending,
) -> Whereabouts? {
  claim @changes_only(old self, taker) and @offers_made == old @offers_made
  claim worker.only_requeues(old worker) and turn.only_talks(old turn)

  // Only the offer that's named is closed, and its jobs either go back in the queue or are let go.
  claim if (old @open).get(taker) is some(open) and open.serial == serial {
    not @open.has(taker)
      and if ending is :declined | :unanswered {
        worker.has_taken_on(old worker, open.jobs) and result is none
      } else {
        identical(worker, old worker)
          and result is some(news)
          and news.jobs == open.jobs
          and (news.holder == taker) == (ending is :accepted)
          and (news.holder is none) == (ending is :taker_given_up)
      }
  } else {
    identical(self, old self) and identical(worker, old worker) and result is none
  }

  if not @is_open(taker, serial) { return none }
  open = @open.swap_remove(taker) else panic("the offer is open")
  match ending {
    :accepted => return open.let_go(holder: taker)
    :taker_given_up => return open.let_go(holder: none)
    :declined => open.take_back(edit turn, edit worker, taker, :declined)
    :unanswered => open.take_back(edit turn, edit worker, taker, :unanswered)
  }

  none
}

// The news is dated the earliest that the offer can have arrived. So it's after the giver got the
// jobs, and before they can have moved again.
fn OpenOffer.let_go(take self, holder: Size?) -> Whereabouts {
  Whereabouts { holder, jobs: @jobs, since: @made_at + 1 }
}

// The giver may have rescued some of the jobs while they were on offer.
fn OpenOffer.take_back(self, edit turn: Turn, edit worker: Worker, taker: Size, why: Refusal) {
  queued = worker.take_on(@jobs)
  if not queued.is_empty() { turn.note(:took_back(taker, queued, why)) }
}

// Writes out the open offer to `taker`, with our estimates as they stand.
pub fn Giver.write_offer(self, suite: Suite, now: Int, worker: Worker, taker: Size) -> Message {
  claim result is :offer(serial, offer)
    and @open.get(taker) is some(open)
    and serial == open.serial
    and offer.jobs == open.jobs
    and is_current(suite, now, worker, offer.value)

  open = @open.get(taker) else panic("only an open offer is sent")
  :offer(open.serial, Frozen.of(worker.offer_of(suite, now, open.jobs)))
}

// The taker's side. It remembers its answer to each giver's offers, since to accept an offer that
// it had declined, or the same one twice, would run the jobs twice.
pub type Taker { pub readonly answers: Map<(Size, Int), Bool> = Map() }
  // An answer is never changed or forgotten.
  claim every method {
    every offer, answer in old @answers { @answers.get(offer) == answer }
  }

// At most this one offer has a new answer.
pub spec fn Taker.changes_only(self, before: Taker, giver: Size, serial: Int) -> Bool {
  every offer: (Size, Int) {
    @answers.get(offer) == before.answers.get(offer)
      or (offer == (giver, serial) and not before.answers.has(offer))
  }
}

pub fn Taker.new() -> Taker { Taker {} }

// Returns whether the offer is accepted. Jobs that this runner has on offer itself may come back,
// and its estimate leaves them out, so it takes on no more until it knows. A yes also covers
// the jobs that it has had already, so the giver drops its copies of those.
pub fn Taker.consider(
  edit self,
  edit turn: Turn,
  suite: Suite,
  edit worker: Worker,
  has_open_offers: Bool,
  giver: Size,
  serial: Int,
  offer: Frozen<Offer>,
) -> Bool {
  claim worker.only_requeues(old worker) and turn.only_talks(old turn)
  claim @changes_only(old self, giver, serial)

  // An offer is accepted only by queuing its new jobs, and a second copy gets the same answer.
  claim @answers.get((giver, serial)) == result
  claim match (old @answers).get((giver, serial)) {
    some(earlier) => result == earlier and identical(worker, old worker)
    none => if result {
      worker.has_taken_on(old worker, offer.jobs)
    } else {
      identical(worker, old worker)
    }
  }

  claim if not (old @answers).has((giver, serial)) {
    result == (not has_open_offers and helps(suite, old turn.now, old worker, offer.value))
  }

  if @answers.get((giver, serial)) is some(earlier) { return earlier }
  taken = if has_open_offers { none } else { worker.take_over(suite, turn.now, offer.value) }
  @answers[(giver, serial)] = taken is not none
  if taken is some(jobs) {
    if not jobs.is_empty() {
      turn.note(:accepted(giver, offer, jobs, worker.finish(suite, turn.now)))
    }
  } else {
    turn.note(:declined(giver, offer, if has_open_offers { :own_offer_open } else { :no_gain }))
  }

  taken is not none
}
