// One runner's own work: the job in progress, and the unstarted jobs behind it.
import ./cost { Load, cold_price, cold_setups_ms, price, sum_over_range, work_ms }
import ./plain_share { no_plain_share_beats }
import ./queue { Queue, any_needs }
import ./report { Step }
import ./share { choose_share }
import ./split { is_split }
import ./suite { Job, Suite, has_test }

// Only the jobs in `queue` can move, so a sequence that has begun stays where it is.
pub type Worker {
  pub readonly queue: Queue,
  pub readonly warm: Set<Size> = Set(),
  pub readonly steps: List<Step> = [],  // These are the steps of the latest job to start.
  pub readonly steps_done: Size = 0,
  pub readonly step_start: Int = 0,
}
  claim every id: Size {
    if any_needs(@queue.begun, id) { @warm.has(id) }
  }

pub fn Worker.new(jobs: [Job]) -> Worker { Worker { queue: Queue(jobs) } }

pub fn Worker.current_step(self) -> Step? { @steps.get(@steps_done) }

pub fn Worker.is_idle(self) -> Bool { @steps_done >= @steps.size }

// At most the unstarted jobs have changed since `before`.
pub spec fn Worker.only_requeues(self, before: Worker) -> Bool {
  identical(self, Worker { ..before, queue: @queue }) and @queue.begun == before.queue.begun
}

// The test is a step of the job in progress that hasn't ended.
spec fn Worker.is_ahead(self, id: Int) -> Bool {
  any at in @steps_done..@steps.size { @steps[at] is :test(own) and own == id }
}

pub spec fn Worker.will_run(self, id: Int) -> Bool { has_test(@queue.jobs(), id) or @is_ahead(id) }

pub spec fn Worker.has_run(self, id: Int) -> Bool {
  has_test(@queue.begun, id) and not @is_ahead(id)
}

pub spec fn Worker.sees_to_all(self, jobs: [Job]) -> Bool {
  every id: Size {
    if has_test(jobs, id) { @will_run(id) or @has_run(id) }
  }
}

// Starts the next job, unless there's none or another is still in progress.
pub fn Worker.start_job(edit self, now: Int) -> Bool {
  claim result == ((old self).is_idle() and not (old @queue).jobs().is_empty())
  claim if not result { identical(self, old self) }

  // No job is begun twice, however it came to be queued.
  claim if result and (old @queue).jobs().first() is some(job) {
    not (old @queue).begun.has(job) and @queue.begun == (old @queue).begun + [job]
  }

  // A job's steps are the setups that it lacks, and then all of its tests in order.
  claim if result and (old @queue).jobs().first() is some(job) {
    [job] + @queue.jobs() == (old @queue).jobs()
      and @steps_done == 0
      and @step_start == now
      and @steps == setup_steps(job, old @warm) + job.tests.map(id => Step.test(id))
  }

  claim if result and (old @queue).jobs().first() is some(job) {
    every id: Size { @warm.has(id) == ((old @warm).has(id) or job.setups.has(id)) }
  }

  claim every id: Size {
    if (old self).will_run(id) { @will_run(id) }
  }

  // To start a test isn't to have run it, and a test that has run is still seen to.
  claim every id: Size {
    if (old self).has_run(id) { @has_run(id) or @will_run(id) } else { not @has_run(id) }
  }

  if not @is_idle() { return false }
  job = @queue.begin_next() else return false
  @steps = setup_steps(job, @warm) + job.tests.map(id => Step.test(id))
  @steps_done = 0
  @step_start = now
  @warm.extend(job.setups)
  true
}

fn setup_steps(job: Job, warm: Set<Size>) -> List<Step> {
  claim every step in result {
    step is :setup(id) and job.setups.has(id) and not warm.has(id)
  }

  claim every id in job.setups { warm.has(id) or result.has(:setup(id)) }

  job.setups.filter(id => not warm.has(id)).map(id => Step.setup(id))
}

pub fn Worker.end_step(edit self, now: Int) {
  require not @is_idle()
  claim identical(self, Worker { ..old self, steps_done: old @steps_done + 1, step_start: now })

  @steps_done += 1
  @step_start = now
}

// Estimates when the job in progress will end. A step that has overrun is expected to need as long
// again as it has overrun, or else the jobs behind a hung test would never seem worth moving.
pub fn Worker.free_at(self, suite: Suite, now: Int) -> Int {
  claim if @is_idle() { result == now }
  claim if @current_step() is some(running) {
    result
      == now
        + time_left(stated_ms(suite, running), now - @step_start)
        + @steps[@steps_done + 1..].sum(later => stated_ms(suite, later))
  }

  // However late a step is, the job is never expected to have ended already.
  claim result >= now

  step = @current_step() else return now
  due = @step_start + estimate_ms(suite, step)
  now + (due - now).abs() + @steps[@steps_done + 1..].sum(later => estimate_ms(suite, later))
}

spec fn time_left(estimate: Int, elapsed: Int) -> Int {
  if elapsed <= estimate { estimate - elapsed } else { elapsed - estimate }
}

// The estimate that the suite gives for a step, where a test's 0 counts as 1 ms.
spec fn stated_ms(suite: Suite, step: Step) -> Int {
  match step {
    :setup(id) if id < suite.setups.size => suite.setups[id].estimate_ms
    :test(id) if id < suite.tests.size => max(suite.tests[id].estimate_ms, 1)
    else => 0
  }
}

fn estimate_ms(suite: Suite, step: Step) -> Int {
  claim result == stated_ms(suite, step)

  match step {
    :setup(id) => suite.setups[id].estimate_ms
    :test(id) => suite.tests[id].planned_ms()
  }
}

// When the job in progress is expected to end, plus the price of the queue, job by job.
spec fn Worker.priced_finish(self, suite: Suite, now: Int) -> Int {
  @free_at(suite, now) + price(suite.setups, @warm, @queue.jobs())
}

// Estimates when all of this runner's work will be done. It goes by the queue's running totals,
// since every roll call asks every runner, however long its queue.
pub fn Worker.finish(self, suite: Suite, now: Int) -> Int {
  claim result == @priced_finish(suite, now)

  ids = @queue.setups.keys()
  proof sum_over_range(ids, suite.setups.size, id => cold_price(suite.setups, @warm, id))
  @free_at(suite, now) + @queue.total_ms + cold_setups_ms(suite.setups, @warm, ids)
}

// The estimated finish, with the setups that will be warm by then.
pub fn Worker.load(self, suite: Suite, now: Int) -> Load {
  claim result.finish == @priced_finish(suite, now)

  Load { finish: @finish(suite, now), warm: @warm.union(@queue.setups) }
}

// Unstarted jobs, with the giver's estimated finish if it keeps them and if it doesn't.
pub data Offer { jobs: List<Job>, finish_if_kept: Int, finish_if_given: Int }

// The rule for moving work: both runners have to finish before the giver alone would have.
fn Offer.is_worthwhile(self, taker_finish: Int) -> Bool {
  max(@finish_if_given, taker_finish) < @finish_if_kept
}

// Works out what could be offered to `taker`, and returns it with the queue that would be left.
pub fn Worker.plan_offer(self, suite: Suite, now: Int, taker: Load) -> (Offer, List<Job>)? {
  claim if result is some((offer, kept)) {
    is_split(@queue.jobs(), offer.jobs, kept)
      and offer.finish_if_kept == @priced_finish(suite, now)
      and offer.finish_if_given == @free_at(suite, now) + price(suite.setups, @warm, kept)
      and offer.finish_if_given < offer.finish_if_kept
      and taker.finish + price(suite.setups, taker.warm, offer.jobs) < offer.finish_if_kept
  }

  // No plain share would finish sooner than the offer, or than keeping everything if there's none.
  claim no_plain_share_beats(
    suite.setups,
    Load { finish: @free_at(suite, now), warm: @warm },
    @queue.jobs(),
    taker,
    match result {
      some((offer, _)) =>
        max(offer.finish_if_given, taker.finish + price(suite.setups, taker.warm, offer.jobs))
      none => @priced_finish(suite, now)
    },
  )

  if @queue.jobs().is_empty() { return none }
  giver = Load { finish: @free_at(suite, now), warm: @warm }
  (jobs, kept) = choose_share(suite.setups, giver, @queue.jobs(), taker)
  offer = Offer {
    jobs,
    finish_if_kept: @finish(suite, now),
    finish_if_given: giver.finish + work_ms(suite.setups, @warm, kept),
  }

  taker_finish = taker.finish + work_ms(suite.setups, taker.warm, offer.jobs)
  if offer.is_worthwhile(taker_finish) { (offer, kept) } else { none }
}

// Takes a share out of the queue, if one is worth offering to `taker`.
pub fn Worker.give(edit self, suite: Suite, now: Int, taker: Load) -> Offer? {
  claim @only_requeues(old self)
  claim if result is none { identical(self, old self) }
  claim if result is some(offer) {
    is_split((old @queue).jobs(), offer.jobs, @queue.jobs())
      and offer.finish_if_kept == (old self).priced_finish(suite, now)
      and offer.finish_if_given == @priced_finish(suite, now)
  }

  (offer, kept) = try @plan_offer(suite, now, taker)
  @queue.give_away(offer.jobs, kept)
  offer
}

// The estimated finish if these jobs joined the queue. Any that it has had would add nothing.
fn Worker.finish_with(self, suite: Suite, now: Int, jobs: [Job]) -> Int {
  @free_at(suite, now) + work_ms(suite.setups, @warm, @queue.jobs() + @queue.new_among(jobs))
}

// The offer's figures are the giver's estimated finishes at `now`, with its jobs and without them.
pub spec fn is_current(suite: Suite, now: Int, giver: Worker, offer: Offer) -> Bool {
  free_at = giver.free_at(suite, now)
  kept = giver.queue.jobs() + giver.queue.new_among(offer.jobs)
  offer.finish_if_kept == free_at + price(suite.setups, giver.warm, kept)
    and offer.finish_if_given == free_at + price(suite.setups, giver.warm, giver.queue.jobs())
}

// Estimates afresh for jobs that `give` took out of the queue.
pub fn Worker.offer_of(self, suite: Suite, now: Int, jobs: List<Job>) -> Offer {
  claim result.jobs == jobs and is_current(suite, now, self, result)

  Offer {
    jobs,
    finish_if_kept: @finish_with(suite, now, jobs),
    finish_if_given: @finish(suite, now),
  }
}

// With the offered jobs moved, and the taker's setups paid for, both runners are estimated to
// finish before the giver would have.
pub spec fn helps(suite: Suite, now: Int, taker: Worker, offer: Offer) -> Bool {
  queue = taker.queue.jobs() + taker.queue.new_among(offer.jobs)
  finish = taker.free_at(suite, now) + price(suite.setups, taker.warm, queue)
  finish < offer.finish_if_kept and offer.finish_if_given < offer.finish_if_kept
}

// Accepts the offer if that's still worthwhile, and returns the jobs that are new to this runner.
// The giver went by old news of this runner, and the offer may have been slow to arrive, so the
// last word is the taker's.
pub fn Worker.take_over(edit self, suite: Suite, now: Int, offer: Offer) -> List<Job>? {
  claim @only_requeues(old self)
  claim (result is not none) == helps(suite, now, old self, offer)
  claim match result {
    some(taken) =>
      @has_taken_on(old self, offer.jobs) and taken == (old @queue).new_among(offer.jobs)
    none => identical(self, old self)
  }

  // Nobody waits longer for the pair of runners because work has moved.
  claim if result is not none {
    max(offer.finish_if_given, @priced_finish(suite, now))
      < max(offer.finish_if_kept, (old self).priced_finish(suite, now))
  }

  if not offer.is_worthwhile(@finish_with(suite, now, offer.jobs)) { return none }
  @take_on(offer.jobs)
}

pub spec fn Worker.has_taken_on(self, before: Worker, jobs: [Job]) -> Bool {
  @queue.has_gained(before.queue, jobs) and @sees_to_all(jobs)
}

// Queues the jobs that this runner hasn't queued or begun already, and returns those.
pub fn Worker.take_on(edit self, jobs: [Job]) -> List<Job> {
  claim @only_requeues(old self) and @has_taken_on(old self, jobs)
  claim result == (old @queue).new_among(jobs)

  @queue.add(jobs)
}
