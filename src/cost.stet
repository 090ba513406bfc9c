// What work is estimated to cost. A setup is *warm* on a runner that has run it, or has begun a job
// that needs it. It stays warm, so each runner pays for each setup at most once.
import ./suite { Job, Setup }

// The jobs' own estimates, plus one payment for each cold setup that any of them needs.
pub spec fn price(setups: [Setup], warm: Set<Size>, jobs: [Job]) -> Int {
  jobs.sum(job => job.estimate_ms)
    + range_list(0, setups.size).sum(id => setup_price(setups, warm, jobs, id))
}

pub spec fn setup_price(setups: [Setup], warm: Set<Size>, jobs: [Job], id: Int) -> Int {
  is_needed = 0 <= id < setups.size and any job in jobs { job.setups.has(id) }
  if is_needed and not warm.has(id) { setups[id].estimate_ms } else { 0 }
}

pub fn work_ms(setups: [Setup], warm: Set<Size>, jobs: [Job]) -> Int {
  claim result == price(setups, warm, jobs)

  var needed = Set<Size>()
  for at, job in jobs {
    invariant every id: Size {
      needed.has(id) == any done in jobs[..at] { done.setups.has(id) }
    }

    needed.extend(job.setups)
  }

  var setups_ms = 0
  for id, setup in setups {
    invariant setups_ms == range_list(0, id).sum(done => setup_price(setups, warm, jobs, done))

    if needed.has(id) and not warm.has(id) { setups_ms += setup.estimate_ms }
  }

  jobs.sum(job => job.estimate_ms) + setups_ms
}

pub spec fn cold_price(setups: [Setup], warm: Set<Size>, id: Int) -> Int {
  if 0 <= id < setups.size and not warm.has(id) { setups[id].estimate_ms } else { 0 }
}

pub fn cold_setups_ms(setups: [Setup], warm: Set<Size>, job: Job) -> Int {
  claim result == job.setups.sum(id => cold_price(setups, warm, id))

  job.setups.sum(id => if warm.has(id) { 0 } else { Int(setups[id].estimate_ms) })
}

// Counts, for each setup, the jobs that need it.
pub fn count_users(setups: [Setup], jobs: [Job]) -> List<Int> {
  claim result.size == setups.size
  claim every id, count in result { count == jobs.count(job => job.setups.has(id)) }

  var users = List.filled(setups.size, 0)
  for done, job in jobs {
    for at, next in job.setups {
      invariant every id, count in users {
        count == jobs[..done].count(own => own.setups.has(id)) + Int(job.setups[..at].has(id))
      }

      users[next] += 1
    }
  }

  users
}

// A runner's estimated finish, kept up to date as a search tries adding jobs to it.
pub data Load { finish: Int = 0, warm: Set<Size> = Set() }

pub fn Load.finish_with(self, setups: [Setup], job: Job) -> Int {
  @finish + cold_setups_ms(setups, @warm, job) + job.estimate_ms
}

pub fn Load.add(edit self, setups: [Setup], job: Job) {
  @finish = @finish_with(setups, job)
  @warm.extend(job.setups)
}
