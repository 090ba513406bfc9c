// The division of jobs among runners, at the start or in a rescue, from the estimates alone.
import ./board { Board }
import ./cost { Load, cold_setups_ms }
import ./suite { Job, Setup, Suite, has_test }

// `owners` has a runner for each job.
data Plan { owners: List<Size>, finish: Int }

// Above this many pairs of a job and a runner, a packing can take seconds to fail. So one that
// can't beat spreading by a millisecond isn't tried with earlier targets, which it would seldom
// meet.
const large_division = 100_000_000

// Returns each runner's jobs, in the order that it should run them.
//
// Spreading balances long jobs well, but tends to repeat every setup on every runner. Packing
// repeats few setups, but needs a finish to aim for, so we search for one that beats spreading.
pub fn divide(suite: Suite, runner_count: Int) -> List<List<Job>> {
  require runner_count >= 1
  claim result.size == runner_count

  // No job is left out, dealt twice or made up.
  claim every job: Job {
    times_dealt(result, job) == suite.jobs.count(own => own == job)
  }

  jobs = grouped_by_setups(suite.setups, suite.jobs)
  var best = spread(suite.setups, jobs, List.filled(runner_count, Load {})), too_early = -1
  is_worth_packing = jobs.size * runner_count <= large_division
    or pack(suite.setups, jobs, runner_count, best.finish - 1) is not none
  while is_worth_packing and best.finish - too_early > 1 {
    target = (too_early + best.finish) / 2
    match pack(suite.setups, jobs, runner_count, target) {
      some(plan) => best = plan
      none => too_early = target
    }
  }

  deal(jobs, best.owners, runner_count)
}

// Returns each runner's share of some more jobs, on top of the load that it has.
pub fn divide_among(setups: [Setup], jobs: [Job], loads: List<Load>) -> List<List<Job>> {
  claim result.size == loads.size
  claim every job: Job { times_dealt(result, job) == jobs.count(own => own == job) }

  grouped = grouped_by_setups(setups, jobs)
  deal(grouped, spread(setups, grouped, loads).owners, loads.size)
}

// So every test that isn't skipped is in some runner's queue.
pub proof fn is_dealt(suite: Suite, queues: [List<Job>], id: Size) {
  require id < suite.tests.size and not suite.skipped.has(id)
  require every job: Job {
    times_dealt(queues, job) == suite.jobs.count(own => own == job)
  }

  claim any queue in queues { has_test(queue, id) }

  if suite.jobs.first_where(job => job.tests.count(own => own == id) > 0) is some(job) {
    prove times_dealt(queues, job) > 0
  }
}

fn deal(jobs: [Job], owners: [Size], runner_count: Size) -> List<List<Job>> {
  claim result.size == runner_count
  claim every job: Job { times_dealt(result, job) == jobs.count(own => own == job) }

  var queues = List.filled(runner_count, List<Job>())
  for at, next in jobs {
    invariant every job: Job {
      times_dealt(queues, job) == jobs[..at].count(own => own == job)
    }

    queues[owners[at]].push(next)
  }

  queues
}

spec fn times_dealt(queues: [List<Job>], job: Job) -> Int {
  queues.sum(queue => queue.count(dealt => dealt == job))
}

// Jobs with costly setups come first, and longer jobs first among those with the same setups. So
// what's left at the end of a queue is what's cheapest to hand over.
fn grouped_by_setups(setups: [Setup], jobs: [Job]) -> List<Job> {
  jobs.sorted_by(
    job => (-cold_setups_ms(setups, Set(), job.setups), job.setups[..], -job.estimate_ms)
  )
}

// Gives each job, longest first, to the runner that would finish it soonest.
fn spread(setups: [Setup], jobs: [Job], loads: [Load]) -> Plan {
  var board = Board(setups, loads), owners = List.filled(jobs.size, Size(0))
  for at in List.filled_by(jobs.size, at => at).sorted_by(at => -jobs[at].estimate_ms) {
    owners[at] = board.soonest(jobs[at])
    board.add(owners[at], jobs[at])
  }

  Plan { owners, finish: board.finishes.max() else 0 }
}

// Fills runners up to `target`, keeping jobs beside the setups that they need. Returns none if some
// job fits nowhere.
fn pack(setups: [Setup], jobs: [Job], runner_count: Int, target: Int) -> Plan? {
  var board = Board(setups, List.filled(runner_count, Load {}))
  var owners = List<Size>(), owner: Size = 0
  for job in jobs {
    if board.setup_ms_on(owner, job) > 0 or board.finishes[owner] + job.estimate_ms > target {
      owner = try board.cheapest_with_room(job, target)
    }

    board.add(owner, job)
    owners.push(owner)
  }

  Plan { owners, finish: board.finishes.max() else 0 }
}
