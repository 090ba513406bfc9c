// What work is estimated to cost. A setup is *warm* on a runner that has run it, or has begun a job
// that needs it. It stays warm, so each runner pays for each setup at most once.
import ./suite { Job, Setup }

// The jobs' own estimates, plus one payment for each cold setup that any of them needs.
pub spec fn price(setups: [Setup], warm: Set<Size>, jobs: [Job]) -> Int {
  jobs.sum(job => job.estimate_ms)
    + range_list(0, setups.size).sum(id => setup_price(setups, warm, jobs, id))
}

pub spec fn setup_price(setups: [Setup], warm: Set<Size>, jobs: [Job], id: Int) -> Int {
  is_needed = 0 <= id < setups.size and any job in jobs { job.setups.has(id) }
  if is_needed and not warm.has(id) { setups[id].estimate_ms } else { 0 }
}

pub fn work_ms(setups: [Setup], warm: Set<Size>, jobs: [Job]) -> Int {
  claim result == price(setups, warm, jobs)

  var needed = Set<Size>()
  for at, job in jobs {
    invariant every id: Size {
      needed.has(id) == any done in jobs[..at] { done.setups.has(id) }
    }

    needed.extend(job.setups)
  }

  ids = needed.into_list()
  proof sum_over_range(ids, setups.size, id => cold_price(setups, warm, id))
  jobs.sum(job => job.estimate_ms) + cold_setups_ms(setups, warm, ids)
}

// A sum over some distinct numbers is a sum over a range, with 0 for the others.
pub proof fn sum_over_range(ids: [Size], size: Size, f: fn(Int) -> Int) {
  require ids.all_distinct(id => id), every id in ids { id < size or f(id) == 0 }
  claim ids.sum(id => f(id)) == range_list(0, size).sum(id => if ids.has(id) { f(id) } else { 0 })

  if ids.last() is some(last) {
    rest = ids[..ids.size - 1]
    sum_over_range(rest, size, f)

    if last < size {
      sum_differs_at(
        range_list(0, size),
        last,
        id => if ids.has(id) { f(id) } else { 0 },
        id => if rest.has(id) { f(id) } else { 0 },
      )
    }
  }
}

pub spec fn cold_price(setups: [Setup], warm: Set<Size>, id: Int) -> Int {
  if 0 <= id < setups.size and not warm.has(id) { setups[id].estimate_ms } else { 0 }
}

// What a runner would have to spend to have all of these setups warm.
pub fn cold_setups_ms(setups: [Setup], warm: Set<Size>, ids: [Size]) -> Int {
  claim result == ids.sum(id => cold_price(setups, warm, id))

  ids.sum(id => if warm.has(id) { 0 } else { Int(setups[id].estimate_ms) })
}

// Counts the jobs that need each setup, and leaves out the setups that none needs.
pub fn count_users(jobs: [Job]) -> Map<Size, Int> {
  claim every id: Size {
    (result.get(id) else 0) == jobs.count(job => job.setups.has(id))
  }

  var users = Map<Size, Int>()
  for done, job in jobs {
    for at, next in job.setups {
      invariant every id: Size {
        (users.get(id) else 0)
          == jobs[..done].count(own => own.setups.has(id)) + Int(job.setups[..at].has(id))
      }

      users.increment(next)
    }
  }

  users
}

// A runner's estimated finish, kept up to date as a search tries adding jobs to it.
pub data Load { finish: Int = 0, warm: Set<Size> = Set() }

pub fn Load.finish_with(self, setups: [Setup], job: Job) -> Int {
  @finish + cold_setups_ms(setups, @warm, job.setups) + job.estimate_ms
}

pub fn Load.add(edit self, setups: [Setup], job: Job) {
  @finish = @finish_with(setups, job)
  @warm.extend(job.setups)
}
