// The rules that each runner follows. A runner knows only its own state, the estimates and the
// messages that reach it.
import ./handover { Ending, Giver, Taker }
import ./heartbeat { Heartbeat }
import ./outbox { Outbox }
import ./protocol { Action, Event, Message, Turn, Whereabouts, is_binding }
import ./report { Run }
import ./search { Search }
import ./suite { Job, Outcome, Suite, has_test }
import ./worker { Offer, Worker, helps }

pub type Runner {
  pub readonly id: Size,
  pub readonly worker: Worker,
  search: Search,
  pub readonly outbox: Outbox = Outbox(),
  pub readonly giver: Giver = Giver(),
  pub readonly taker: Taker = Taker(),
  heartbeat: Heartbeat = Heartbeat(),
  rescues_taken: Set<Int> = Set(),  // A late copy mustn't bring back jobs that have moved on.
  pub readonly runs_ended: Int = 0,
}

pub fn Runner.new(id: Size, jobs: [Job]) -> Runner {
  claim every own: Size {
    result.worker.will_run(own) == has_test(jobs, own) and not result.worker.has_run(own)
  }

  Runner { id, worker: Worker(jobs), search: Search(id) }
}

// Whether nothing would be lost if this runner were shut down now.
pub fn Runner.is_settled(self) -> Bool {
  claim result
    == (@worker.current_step() is none
      and @worker.queue.jobs().size == 0
      and @outbox.held().size == 0
      and not @giver.has_open_offers())

  @worker.is_idle()
    and @worker.queue.jobs().is_empty()
    and @outbox.is_empty()
    and not @giver.has_open_offers()
}

pub fn Runner.write_offer(self, suite: Suite, now: Int, taker: Size) -> Message {
  @giver.write_offer(suite, now, @worker, taker)
}

pub fn Runner.handle(edit self, edit turn: Turn, suite: Suite, event: Event) {
  proved require turn.actions.size == 0

  // A run is kept from when it ends until the collector confirms the batch that it was sent in.
  claim match event {
    :step_ended(outcome) => @keeps_run(old self, turn.now, outcome)
    :received(:collector, :recorded(batch)) if batch == old @outbox.batch =>
      (old @outbox).on_the_way() + @outbox.held() == (old @outbox).held()
    else => @outbox.held() == (old @outbox).held()
  }

  // Batches and offers are fixed once they're sent, so a late copy means what it meant then.
  claim @outbox.follows(old @outbox) and @giver.follows(old @giver)

  // An unconfirmed batch is sent again whenever its timer fires.
  claim if event is :timer(:resend_results(batch)) and batch == old @outbox.batch {
    @outbox.on_the_way().size == 0 or any action in turn.actions {
      action is :send(:collector, :results(sent, runs))
        and sent == batch
        and runs.value == @outbox.on_the_way()
    }
  }

  // Every offer is answered, and the answer is the one that this runner acted on.
  claim if event is :received(:runner(giver), :offer(serial, offer)) {
    @has_answered(old self, suite, turn, giver, serial, offer.value)
      and @taker.changes_only(old @taker, giver, serial)
  } else {
    identical(@taker, old @taker)
  }

  claim every action in turn.actions { @stands_by(turn.now, action) }

  // A job's steps are begun one at a time and in order, and nothing cuts in.
  claim turn.actions.count(action => action is :begin(_))
    == if not @worker.is_idle() and ((old @worker).is_idle() or event is :step_ended(_)) {
      1
    } else {
      0
    }

  claim @carries_on(old self, event)

  // A begun job is never forgotten, so the queue never admits it again.
  claim every job in (old @worker).queue.begun { @worker.queue.begun.has(job) }

  // No test is dropped on its way from the queue to the collector.
  claim @drops_nothing(old self, event)
  claim if event is :received(:collector, :given_up(_, _)) {
    (old turn).pool.lost_after is not none
  }

  match event {
    :boot => @heartbeat.send(edit turn)
    :step_ended(outcome) => @end_step(edit turn, outcome)
    :received(:collector, :recorded(batch)) => @outbox.confirm(edit turn, batch)
    :received(:collector, message) => @hear_collector(edit turn, suite, message)
    :received(:runner(peer), message) => @negotiate(edit turn, suite, peer, message)
    :timer(:resend_results(batch)) => @outbox.send(edit turn, batch)
    :timer(:search(serial)) => @search.wake(edit turn, @worker.warm, serial)
    :timer(:resend_offer(taker, serial)) => {
      @giver.send_or_take_back(edit turn, edit @worker, taker, serial)
      if turn.pool.lost_after is not none and @giver.is_open(taker, serial) {
        turn.send(:collector, :unanswered(taker, serial))
      }
    }
    :timer(:heartbeat(serial)) => @heartbeat.wake(edit turn, serial)
    :timer(:silence(_) | :roll_call | :resend_rescue(_)) => panic("that timer is the collector's")
  }

  if @worker.start_job(turn.now) { @begin_step(edit turn) }
  wants_work = @worker.is_idle() and not @giver.has_open_offers()
  if wants_work { @search.start(edit turn, @worker.warm) } else { @search.stop() }
}

fn Runner.negotiate(edit self, edit turn: Turn, suite: Suite, peer: Size, message: Message) {
  proved require turn.actions.size == 0
  claim if message is :offer(serial, offer) {
    @has_answered(old self, suite, turn, peer, serial, offer.value)
  }

  claim every action in turn.actions { @stands_by(turn.now, action) and action is not :begin(_) }
  claim @keeps_tests(old self, :received(:runner(peer), message))
  claim @worker.only_requeues(old @worker)

  match message {
    :poll(warm) => @giver.quote(edit turn, suite, @worker, peer, warm)
    :quote(finish) => @search.hear_quote(peer, finish)
    :request(warm) => @giver.make_offer(edit turn, suite, edit @worker, peer, warm)
    :offer(serial, offer) => {
      has_open_offers = @giver.has_open_offers()
      is_first_copy = not @taker.answers.has((peer, serial))
      is_accepted =
        @taker.consider(edit turn, suite, edit @worker, has_open_offers, peer, serial, offer)

      // Both sides tell the collector of a transfer, since either may fall silent.
      if is_accepted and is_first_copy {
        @heartbeat.tell(edit turn, Whereabouts { holder: @id, jobs: offer.jobs, since: turn.now })
      }

      turn.send(:runner(peer), :answer(serial, is_accepted))
    }
    :answer(serial, true) => @close_offer(edit turn, peer, serial, :accepted)
    :answer(serial, false) => @close_offer(edit turn, peer, serial, :declined)
    else => panic("that message passes only between a runner and the collector")
  }
}

fn Runner.hear_collector(edit self, edit turn: Turn, suite: Suite, message: Message) {
  require turn.pool.lost_after is not none
  claim turn.only_talks(old turn) and @giver.follows(old @giver)
  claim @worker.only_requeues(old @worker)
  claim @drops_nothing(old self, :received(:collector, message))

  match message {
    :heard(serial) => @heartbeat.confirm(edit turn, serial)
    :given_up(taker, serial) => @close_offer(edit turn, taker, serial, :taker_given_up)
    :roll_call => turn.send(:collector, :present(Frozen.of(@worker.load(suite, turn.now))))
    :rescue(serial, jobs) => {
      if not @rescues_taken.has(serial) {
        @rescues_taken.add(serial)
        queued = @worker.take_on(jobs.value)
        if not queued.is_empty() { turn.note(:rescued(queued)) }
      }

      turn.send(:collector, :rescuing(serial))
    }
    else => panic("the collector doesn't send that message")
  }
}

fn Runner.close_offer(edit self, edit turn: Turn, taker: Size, serial: Int, ending: Ending) {
  news = @giver.close(edit turn, edit @worker, taker, serial, ending) else return
  @heartbeat.tell(edit turn, news)
}

fn Runner.end_step(edit self, edit turn: Turn, outcome: Outcome) {
  claim @keeps_run(old self, turn.now, outcome) and @keeps_tests(old self, :step_ended(outcome))

  step = @worker.current_step() else panic("only a step that began can end")
  start = @worker.step_start
  run = Run { runner: @id, serial: @runs_ended, step, start, end: turn.now, outcome }
  @outbox.add(edit turn, run)
  @runs_ended += 1
  @worker.end_step(turn.now)
  @begin_step(edit turn)
}

fn Runner.begin_step(self, edit turn: Turn) {
  if @worker.current_step() is some(step) { turn.actions.push(:begin(step)) }
}

// The run that the step in progress makes, if it ends like this.
pub spec fn Runner.run_ending(self, end: Int, outcome: Outcome) -> Run? {
  step = try @worker.current_step()
  Run { runner: @id, serial: @runs_ended, step, start: @worker.step_start, end, outcome }
}

// The outbox has gained just the step that `before` was running, under a serial of its own.
spec fn Runner.keeps_run(self, before: Runner, now: Int, outcome: Outcome) -> Bool {
  before.run_ending(now, outcome) is some(run)
    and @outbox.held() == before.outbox.held() + [run]
    and @runs_ended == before.runs_ended + 1
}

// The answer is the one that was given before. Or else it's yes just if the move helps, and none of
// this runner's own offers can come back. A first yes is given only once the worker has the tests.
spec fn Runner.has_answered(
  self,
  before: Runner,
  suite: Suite,
  turn: Turn,
  giver: Size,
  serial: Int,
  offer: Offer,
) -> Bool {
  earlier = before.taker.answers.get((giver, serial))
  is_accepted =
    earlier else (before.giver.open.size == 0 and helps(suite, turn.now, before.worker, offer))
  @taker.answers.get((giver, serial)) == is_accepted
    and (earlier is not none or not is_accepted or @worker.sees_to_all(offer.jobs))
    and any action in turn.actions {
      action is :send(to, :answer(named, answer))
        and to == :runner(giver)
        and named == serial
        and answer == is_accepted
    }
}

// Until its last step has ended, the job in progress is the same, and only that moves it on.
spec fn Runner.carries_on(self, before: Runner, event: Event) -> Bool {
  has_ended = event is :step_ended(_)
  done = before.worker.steps_done + if has_ended { 1 } else { 0 }
  done >= before.worker.steps.size
    or (@worker.steps == before.worker.steps
      and @worker.steps_done == done
      and (has_ended or @worker.step_start == before.worker.step_start))
}

// A test or a run leaves this runner only for someone who has said that they have it, or for a
// rescue.
pub spec fn Runner.drops_nothing(self, before: Runner, event: Event) -> Bool {
  @keeps_tests(before, event)
    and @keeps_offers(before, event)
    and (every run in before.outbox.held() {
      @outbox.held().has(run)
        or (event is :received(:collector, :recorded(batch))
          and before.outbox.runs_in(batch).has(run))
    })
    and if event is :received(:runner(giver), :offer(serial, offer)) {
      @taker.changes_only(before.taker, giver, serial)
        and (before.taker.answers.has((giver, serial))
          or @taker.answers.get((giver, serial)) != true
          or @worker.sees_to_all(offer.jobs))
    } else {
      identical(@taker, before.taker)
    }
}

// A test that the worker won't take on again, since it has run, has gone into the outbox.
spec fn Runner.reports_runs(self, before: Runner) -> Bool {
  every id: Size {
    if @worker.has_run(id) and not before.worker.has_run(id) {
      any run in @outbox.held() { run.step == :test(id) }
    }
  }
}

// A test stays with the worker until it has run, or has gone into a new offer.
spec fn Runner.keeps_tests(self, before: Runner, event: Event) -> Bool {
  @reports_runs(before) and every id: Size {
    if before.worker.will_run(id) and not @worker.will_run(id) {
      match event {
        :step_ended(_) => any run in @outbox.held() { run.step == :test(id) }
        :received(:runner(taker), :request(_)) => @giver.open.get(taker) is some(open)
          and open.serial > before.giver.offers_made
          and has_test(open.jobs, id)
        else => false
      }
    }
  }
}

// An offer stays open until its own taker says yes to it, or the worker has its tests again. Or
// else the collector has given that taker up, and is being told to have the jobs rescued.
spec fn Runner.keeps_offers(self, before: Runner, event: Event) -> Bool {
  every taker, was in before.giver.open {
    (@giver.open.get(taker) is some(open) and open.serial == was.serial and open.jobs == was.jobs)
      or event == :received(:runner(taker), :answer(was.serial, true))
      or @worker.sees_to_all(was.jobs)
      or (event == :received(:collector, :given_up(taker, was.serial))
        and @heartbeat.unconfirmed.last() is some(news)
        and news.holder is none
        and news.jobs == was.jobs)
  }
}

// The action is true to this runner's state.
pub spec fn Runner.stands_by(self, now: Int, action: Action) -> Bool {
  match action {
    :begin(step) => @worker.current_step() == step and @worker.step_start == now
    :send(:collector, :results(batch, runs)) =>
      batch == @outbox.batch and runs.value == @outbox.on_the_way()
    :send(:runner(giver), :answer(serial, is_accepted)) =>
      @taker.answers.get((giver, serial)) == is_accepted
    else => not is_binding(action)
  }
}
