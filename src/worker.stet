// One runner's own work: the job in progress, and the unstarted jobs behind it.
import ./report { Step }
import ./suite { Job }

// Only the jobs in `queue` can move, so a sequence that has begun stays where it is.
pub type Worker {
  pub readonly queue: List<Job>,  // The next job to run is the last.
  pub readonly warm: Set<Size> = Set(),
  pub readonly steps: List<Step> = [],  // These are the steps of the latest job to start.
  pub readonly steps_done: Size = 0,
  pub readonly step_start: Int = 0,
}

pub fn Worker.new(jobs_in_order: [Job]) -> Worker { Worker { queue: jobs_in_order.reversed() } }

pub fn Worker.current_step(self) -> Step? { @steps.get(@steps_done) }

pub fn Worker.is_idle(self) -> Bool { @steps_done >= @steps.size }

// Starts the next job, unless there's none or another is still in progress.
pub fn Worker.start_job(edit self, now: Int) -> Bool {
  claim result == ((old self).is_idle() and not (old @queue).is_empty())
  claim if not result { identical(self, old self) }

  // A job's steps are the setups that it lacks, and then all of its tests in order.
  claim if result and (old @queue).last() is some(job) {
    @queue + [job] == old @queue
      and @steps_done == 0
      and @steps == setup_steps(job, old @warm) + job.tests.map(id => Step.test(id))
  }

  if not @is_idle() { return false }
  job = @queue.pop() else return false
  @steps = setup_steps(job, @warm) + job.tests.map(id => Step.test(id))
  @steps_done = 0
  @step_start = now
  @warm.extend(job.setups)
  true
}

fn setup_steps(job: Job, warm: Set<Size>) -> List<Step> {
  claim every step in result {
    step is :setup(id) and job.setups.has(id) and not warm.has(id)
  }

  claim every id in job.setups { warm.has(id) or result.has(:setup(id)) }

  job.setups.filter(id => not warm.has(id)).map(id => Step.setup(id))
}

pub fn Worker.end_step(edit self, now: Int) {
  require not @is_idle()
  claim @steps == old @steps and @steps_done == old @steps_done + 1 and @queue == old @queue

  @steps_done += 1
  @step_start = now
}
