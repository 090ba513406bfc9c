// One runner's unstarted jobs. Copies of a job can reach a runner in an offer, in a rescue or as
// its own offer comes back, so the queue admits only the jobs that it doesn't hold and hasn't
// begun.
import ./split { is_split }
import ./suite { Job }

pub type Queue {
  waiting: GappedList = GappedList {},
  had: Set<Job> = Set(),  // the jobs that are waiting or have begun
  pub readonly begun: ProofOnly<List<Job>> = proof_only([]),
  pub readonly total_ms: Int = 0,
  pub readonly setups: Set<Size> = Set(),
}
  // These two are kept up to date so that an estimate takes no pass over the jobs. A setup may be
  // left out once a job that needs it has begun, since it's warm from then on.
  claim @total_ms == @jobs().sum(job => job.estimate_ms)
  claim every id: Size {
    if @setups.has(id) {
      any_needs(@jobs(), id)
    } else {
      not any_needs(@jobs(), id) or any_needs(@begun, id)
    }
  }
  // So no job is begun twice.
  claim every job: Job {
    @jobs().count(own => own == job) + @begun.count(own => own == job) == Int(@had.has(job))
  }

pub spec fn any_needs(jobs: [Job], id: Size) -> Bool {
  any job in jobs { job.setups.has(id) }
}

pub fn Queue.new(jobs: [Job]) -> Queue {
  claim result.begun.size == 0 and every job: Job { result.jobs().has(job) == jobs.has(job) }

  var queue = Queue {}
  queue.add(jobs)
  queue
}

// Like every list of jobs that a runner is dealt, offered or ordered, these run first to last.
pub fn Queue.jobs(self) -> [Job] { @waiting.jobs() }

// Returns those of the jobs that the queue would admit.
pub fn Queue.new_among(self, jobs: [Job]) -> List<Job> {
  claim every job: Job {
    result.count(own => own == job)
      == Int(jobs.has(job) and not @jobs().has(job) and not @begun.has(job))
  }

  prove every job: Job { @had.has(job) == (@jobs().has(job) or @begun.has(job)) }
  Set.of(jobs.filter(job => not @had.has(job))).into_list()
}

// This is the queue `before`, with the new ones among `jobs` behind the rest.
pub spec fn Queue.has_gained(self, before: Queue, jobs: [Job]) -> Bool {
  @jobs() == before.jobs() + before.new_among(jobs) and @begun == before.begun
}

// Returns the jobs that were admitted.
pub fn Queue.add(edit self, jobs: [Job]) -> ignorable List<Job> {
  claim @has_gained(old self, jobs) and result == (old self).new_among(jobs)
  claim every job in jobs { @jobs().has(job) or @begun.has(job) }

  added = @new_among(jobs)
  @had.extend(added)
  @waiting.extend(added)
  @total_ms += added.sum(job => job.estimate_ms)
  @setups.extend(added.flat_map(job => job.setups))
  added
}

pub fn Queue.begin_next(edit self) -> Job? {
  claim match result {
    some(job) => [job] + @jobs() == (old self).jobs() and @begun == old @begun + [job]
    none => identical(self, old self) and @jobs().size == 0
  }

  job = try @waiting.pop_first()
  @total_ms -= job.estimate_ms
  for at, next in job.setups {
    invariant every id: Size {
      @setups.has(id) == ((old @setups).has(id) and not job.setups[..at].has(id))
    }

    @setups.swap_remove(next)
  }

  @begun = proof_only(@begun + [job])
  job
}

// Jobs that are given away may come back.
pub fn Queue.give_away(edit self, given: [Job], take kept: List<Job>) {
  proved require is_split(@jobs(), given, kept)
  claim @jobs() == old kept and @begun == old @begun

  for at, next in given {
    invariant every job: Job {
      @had.has(job) == ((old @had).has(job) and not given[..at].has(job))
    }

    @had.swap_remove(next)
  }

  @total_ms = kept.sum(job => job.estimate_ms)
  @setups = Set.of(kept.flat_map(job => job.setups))
  @waiting = GappedList { slots: kept }
}

// A list of jobs that comes after a gap of blanks, so that the first can leave without the rest
// moving up.
type GappedList { slots: List<Job> = [], gap: Size = 0 } where gap <= slots.size

fn GappedList.jobs(self) -> [Job] { @slots[@gap..] }

fn GappedList.extend(edit self, jobs: [Job]) {
  claim @jobs() == (old self).jobs() + jobs

  @slots.extend(jobs)
}

fn GappedList.pop_first(edit self) -> Job? {
  claim match result {
    some(job) => [job] + @jobs() == (old self).jobs()
    none => identical(self, old self) and @jobs().size == 0
  }

  if @gap == @slots.size { return none }
  job = replace(edit @slots[@gap], Job { tests: [], setups: [], estimate_ms: 0 })
  @gap += 1
  job
}
