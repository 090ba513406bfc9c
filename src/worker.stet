// One runner's own work: the job in progress, and the unstarted jobs behind it.
import ./cost { Load, price, work_ms }
import ./plain_share { no_plain_share_beats }
import ./report { Step }
import ./share { choose_share }
import ./split { is_split }
import ./suite { Job, Suite, has_test }

// Only the jobs in `queue` can move, so a sequence that has begun stays where it is.
pub type Worker {
  pub readonly queue: List<Job>,  // The next job to run is the last.
  pub readonly warm: Set<Size> = Set(),
  pub readonly steps: List<Step> = [],  // These are the steps of the latest job to start.
  pub readonly steps_done: Size = 0,
  pub readonly step_start: Int = 0,
  begun: Set<Size> = Set(),  // the first test of each job that has started here
}

pub fn Worker.new(jobs_in_order: [Job]) -> Worker { Worker { queue: jobs_in_order.reversed() } }

pub fn Worker.current_step(self) -> Step? { @steps.get(@steps_done) }

pub fn Worker.is_idle(self) -> Bool { @steps_done >= @steps.size }

pub spec fn Worker.with_queue(self, queue: List<Job>) -> Worker { Worker { ..self, queue } }

// The test is in the queue, or it's a step of the job in progress that hasn't ended.
pub spec fn Worker.will_run(self, id: Int) -> Bool {
  has_test(@queue, id)
    or any at in @steps_done..@steps.size { @steps[at] is :test(own) and own == id }
}

pub spec fn Worker.will_run_all(self, jobs: [Job]) -> Bool {
  every id: Size {
    if has_test(jobs, id) { @will_run(id) }
  }
}

// Starts the next job, unless there's none or another is still in progress.
pub fn Worker.start_job(edit self, now: Int) -> Bool {
  claim result == ((old self).is_idle() and not (old @queue).is_empty())
  claim if not result { identical(self, old self) }

  // No job is begun twice, however it came to be queued.
  claim if result and (old @queue).last() is some(job) {
    job.tests.size == 0 or not (old @begun).has(job.tests[0])
  }

  // A job's steps are the setups that it lacks, and then all of its tests in order.
  claim if result and (old @queue).last() is some(job) {
    @queue + [job] == old @queue
      and @steps_done == 0
      and @step_start == now
      and @steps == setup_steps(job, old @warm) + job.tests.map(id => Step.test(id))
  }

  claim if result and (old @queue).last() is some(job) {
    every id: Size { @warm.has(id) == ((old @warm).has(id) or job.setups.has(id)) }
  }

  claim if result and (old @queue).last() is some(job) {
    every id: Size {
      @begun.has(id) == ((old @begun).has(id) or job.tests.first() == id)
    }
  }

  claim every id: Size {
    if (old self).will_run(id) { @will_run(id) }
  }

  if not @is_idle() { return false }
  job = @queue.pop() else return false
  @steps = setup_steps(job, @warm) + job.tests.map(id => Step.test(id))
  @steps_done = 0
  @step_start = now
  @warm.extend(job.setups)
  @begun.add(job.tests[0])
  true
}

fn setup_steps(job: Job, warm: Set<Size>) -> List<Step> {
  claim every step in result {
    step is :setup(id) and job.setups.has(id) and not warm.has(id)
  }

  claim every id in job.setups { warm.has(id) or result.has(:setup(id)) }

  job.setups.filter(id => not warm.has(id)).map(id => Step.setup(id))
}

pub fn Worker.end_step(edit self, now: Int) {
  require not @is_idle()
  claim identical(self, Worker { ..old self, steps_done: old @steps_done + 1, step_start: now })

  @steps_done += 1
  @step_start = now
}

// Estimates when the job in progress will end. A step that has overrun is expected to need as long
// again as it has overrun, or else the jobs behind a hung test would never seem worth moving.
pub fn Worker.free_at(self, suite: Suite, now: Int) -> Int {
  claim if @is_idle() { result == now }
  claim if @current_step() is some(running) {
    result
      == now
        + time_left(stated_ms(suite, running), now - @step_start)
        + @steps[@steps_done + 1..].sum(later => stated_ms(suite, later))
  }

  // However late a step is, the job is never expected to have ended already.
  claim result >= now

  step = @current_step() else return now
  due = @step_start + estimate_ms(suite, step)
  now + (due - now).abs() + @steps[@steps_done + 1..].sum(later => estimate_ms(suite, later))
}

spec fn time_left(estimate: Int, elapsed: Int) -> Int {
  if elapsed <= estimate { estimate - elapsed } else { elapsed - estimate }
}

// The estimate that the suite gives for a step, where a test's 0 counts as 1 ms.
spec fn stated_ms(suite: Suite, step: Step) -> Int {
  match step {
    :setup(id) if id < suite.setups.size => suite.setups[id].estimate_ms
    :test(id) if id < suite.tests.size => max(suite.tests[id].estimate_ms, 1)
    else => 0
  }
}

fn estimate_ms(suite: Suite, step: Step) -> Int {
  claim result == stated_ms(suite, step)

  match step {
    :setup(id) => suite.setups[id].estimate_ms
    :test(id) => suite.tests[id].planned_ms()
  }
}

// Estimates when all of this runner's work will be done.
pub fn Worker.finish(self, suite: Suite, now: Int) -> Int {
  claim result == @free_at(suite, now) + price(suite.setups, @warm, @queue)

  @free_at(suite, now) + work_ms(suite.setups, @warm, @queue)
}

// The estimated finish, with the setups that will be warm by then.
pub fn Worker.load(self, suite: Suite, now: Int) -> Load {
  var load = Load { finish: @free_at(suite, now), warm: @warm }
  for job in @queue { load.add(suite.setups, job) }
  load
}

// Unstarted jobs, with the giver's estimated finish if it keeps them and if it doesn't.
pub data Offer { jobs: List<Job>, finish_if_kept: Int, finish_if_given: Int }

// The rule for moving work: both runners have to finish before the giver alone would have.
fn Offer.is_worthwhile(self, taker_finish: Int) -> Bool {
  max(@finish_if_given, taker_finish) < @finish_if_kept
}

// Works out what could be offered to `taker`, and returns it with the queue that would be left.
pub fn Worker.plan_offer(self, suite: Suite, now: Int, taker: Load) -> (Offer, List<Job>)? {
  claim if result is some((offer, kept)) {
    is_split(@queue, offer.jobs, kept)
      and offer.finish_if_kept == @free_at(suite, now) + price(suite.setups, @warm, @queue)
      and offer.finish_if_given == @free_at(suite, now) + price(suite.setups, @warm, kept)
      and offer.finish_if_given < offer.finish_if_kept
      and taker.finish + price(suite.setups, taker.warm, offer.jobs) < offer.finish_if_kept
  }

  // No plain share would finish sooner than the offer, or than keeping everything if there's none.
  claim no_plain_share_beats(
    suite.setups,
    Load { finish: @free_at(suite, now), warm: @warm },
    @queue,
    taker,
    match result {
      some((offer, _)) =>
        max(offer.finish_if_given, taker.finish + price(suite.setups, taker.warm, offer.jobs))
      none => @free_at(suite, now) + price(suite.setups, @warm, @queue)
    },
  )

  if @queue.is_empty() { return none }
  giver = Load { finish: @free_at(suite, now), warm: @warm }
  (jobs, kept) = choose_share(suite.setups, giver, @queue, taker)
  offer = Offer {
    jobs,
    finish_if_kept: @finish(suite, now),
    finish_if_given: giver.finish + work_ms(suite.setups, @warm, kept),
  }

  taker_finish = taker.finish + work_ms(suite.setups, taker.warm, offer.jobs)
  if offer.is_worthwhile(taker_finish) { (offer, kept) } else { none }
}

// Takes a share out of the queue, if one is worth offering to `taker`.
pub fn Worker.give(edit self, suite: Suite, now: Int, taker: Load) -> Offer? {
  claim identical(self, Worker { ..old self, queue: @queue })
  claim if result is none { @queue == old @queue }
  claim if result is some(offer) {
    is_split(old @queue, offer.jobs, @queue)
      and offer.finish_if_kept == (old self).finish(suite, now)
      and offer.finish_if_given == @finish(suite, now)
  }

  (offer, kept) = try @plan_offer(suite, now, taker)
  @queue = kept
  offer
}

// The offer's figures are the giver's estimated finishes at `now`, with its jobs and without them.
pub spec fn is_current(suite: Suite, now: Int, giver: Worker, offer: Offer) -> Bool {
  free_at = giver.free_at(suite, now)
  offer.finish_if_kept == free_at + price(suite.setups, giver.warm, offer.jobs + giver.queue)
    and offer.finish_if_given == free_at + price(suite.setups, giver.warm, giver.queue)
}

// Estimates afresh for jobs that `give` took out of the queue.
pub fn Worker.offer_of(self, suite: Suite, now: Int, jobs: List<Job>) -> Offer {
  claim result.jobs == jobs and is_current(suite, now, self, result)

  Offer {
    jobs,
    finish_if_kept: @free_at(suite, now) + work_ms(suite.setups, @warm, jobs + @queue),
    finish_if_given: @finish(suite, now),
  }
}

// With the offered jobs moved, and the taker's setups paid for, both runners are estimated to
// finish before the giver would have.
pub spec fn helps(suite: Suite, now: Int, taker: Worker, offer: Offer) -> Bool {
  finish = taker.free_at(suite, now) + price(suite.setups, taker.warm, offer.jobs + taker.queue)
  finish < offer.finish_if_kept and offer.finish_if_given < offer.finish_if_kept
}

// Queues the offered jobs if that's still worthwhile. The giver went by old news of this runner,
// and the offer may have been slow to arrive, so the last word is the taker's.
pub fn Worker.take_over(edit self, suite: Suite, now: Int, offer: Offer) -> Bool {
  claim identical(self, Worker { ..old self, queue: @queue })
  claim @queue == if result { offer.jobs + old @queue } else { old @queue }
  claim result == helps(suite, now, old self, offer)

  // Nobody waits longer for the pair of runners because work has moved.
  claim if result {
    max(offer.finish_if_given, @finish(suite, now))
      < max(offer.finish_if_kept, (old self).finish(suite, now))
  }

  queue = offer.jobs + @queue
  taker_finish = @free_at(suite, now) + work_ms(suite.setups, @warm, queue)
  if not offer.is_worthwhile(taker_finish) { return false }
  @queue = queue
  true
}

// Puts back the jobs of an offer that this runner made.
pub fn Worker.take_back(edit self, jobs: List<Job>) {
  claim identical(self, Worker { ..old self, queue: @queue }) and @queue == jobs + old @queue

  @queue = jobs + @queue
}

spec fn Worker.has_had(self, job: Job) -> Bool {
  job.tests.first() is some(id)
    and (@begun.has(id) or any own in @queue { own.tests.first() == id })
}

// Queues the jobs that this runner hasn't queued or begun already, and returns those. A runner that
// was given up for a while may be asked to rescue its own.
pub fn Worker.rescue(edit self, jobs_in_order: [Job]) -> List<Job> {
  claim identical(self, Worker { ..old self, queue: @queue }) and @queue == result + old @queue
  claim every job: Job {
    result.has(job) == (jobs_in_order.has(job) and not (old self).has_had(job))
  }

  queued = Set.of(@queue.map(job => job.tests[0]))
  jobs = jobs_in_order.reversed().filter(job => {
    not queued.has(job.tests[0]) and not @begun.has(job.tests[0])
  })

  @queue = jobs + @queue
  jobs
}
