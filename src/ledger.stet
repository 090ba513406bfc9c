// The collector's idea of which runner has each job. It follows the newest word of a job, from a
// transfer or a rescue, so news may arrive late, twice or out of order.
//
// If a job has been copied, as by an offer that was both taken and taken back, this follows just
// one copy. That's enough to see that the job gets run.
import ./protocol { Whereabouts }
import ./report { Record }
import ./suite { Job, Suite }

// A job's place is its position in the suite's jobs.
data Holding { place: Size, holder: Size?, since: Int }

pub type Ledger {
  holdings: List<Holding>,  // A job is filed under its first test.
  // The places of each holder's jobs, so that a give-up takes no pass over the suite. Jobs that
  // have moved on, or are whole, are struck out only once that holder is lost.
  pending: Map<Size?, List<Size>>,
}

// Each job is filed with its place, and is pending for its holder unless it's whole.
pub spec fn Ledger.is_true_to(self, suite: Suite, record: Record) -> Bool {
  every place, job in suite.jobs {
    @holding(job) is some(holding)
      and holding.place == place
      and (record.is_whole(job) or @is_pending(holding.holder, place))
  }
}

spec fn Ledger.holding(self, job: Job) -> Holding? { @holdings.get(try job.tests.first()) }

spec fn Ledger.is_pending(self, holder: Size?, place: Size) -> Bool {
  @pending.get(holder) is some(places) and places.has(place)
}

pub fn Ledger.new(suite: Suite, dealt: [List<Job>]) -> Ledger {
  claim every record: Record { result.is_true_to(suite, record) }

  var holdings = List.filled(suite.tests.size, Holding { place: 0, holder: none, since: 0 })
  for holder, jobs in dealt {
    for job in jobs { holdings[job.tests[0]].holder = holder }
  }

  var ledger = Ledger { holdings, pending: Map() }
  for place, job in suite.jobs {
    invariant every done in 0..place {
      ledger.holding(suite.jobs[done]) is some(holding)
        and holding.place == done
        and ledger.is_pending(holding.holder, done)
    }

    ledger.holdings[job.tests[0]].place = place
    ledger.pending.get_or_insert(ledger.holder(job), []).push(place)
  }

  ledger
}

fn Ledger.holder(self, job: Job) -> Size? { @holdings[job.tests[0]].holder }

// The job has no whole run, and no runner in touch is thought to have it.
pub spec fn Ledger.is_stranded(self, record: Record, is_given_up: [Bool], job: Job) -> Bool {
  not record.is_whole(job)
    and not (@holding(job)?.holder is some(id) and is_given_up.get(id) == false)
}

// Returns the places of the jobs that need rescuing, in order.
pub fn Ledger.find_stranded(
  edit self,
  suite: Suite,
  record: Record,
  is_given_up: [Bool],
) -> List<Size> {
  proved require @is_true_to(suite, record)
  claim @is_true_to(suite, record) and @holdings == old @holdings
  claim every place, job in suite.jobs {
    result.has(place) == @is_stranded(record, is_given_up, job)
  }

  var stranded = List<Size>()
  lost = @pending.keys().filter(holder => is_lost(holder, is_given_up))
  for at, holder in lost {
    invariant @is_true_to(suite, record) and @holdings == old @holdings
    invariant every place, job in suite.jobs {
      stranded.has(place) == (not record.is_whole(job) and lost[..at].has(@holding(job)?.holder))
    }

    stranded.append(@sift(suite, record, holder))
  }

  stranded.sorted()
}

// Strikes out what's no longer pending for this holder, and returns the rest.
fn Ledger.sift(edit self, suite: Suite, record: Record, holder: Size?) -> List<Size> {
  proved require @is_true_to(suite, record)
  claim @is_true_to(suite, record) and @holdings == old @holdings
  claim every place, job in suite.jobs {
    result.has(place) == (not record.is_whole(job) and @holding(job)?.holder == holder)
  }

  var places = @pending.swap_remove(holder) else []
  places.retain(place => {
    job = suite.jobs[place]
    @holder(job) == holder and not record.has_whole_run(job)
  })

  places.sort()
  places.dedup()
  if not places.is_empty() { @pending[holder] = places }
  places
}

// Whether the collector can't expect this holder to run its jobs.
pub fn is_lost(holder: Size?, is_given_up: [Bool]) -> Bool {
  if holder is some(id) { is_given_up[id] } else { true }
}

// Whatever was true of the ledger `before` still is.
pub spec fn Ledger.follows(self, before: Ledger) -> Bool {
  @holdings.size == before.holdings.size and every id, was in before.holdings {
    @holdings[id].place == was.place
      and (@is_pending(@holdings[id].holder, was.place)
        or not before.is_pending(was.holder, was.place))
  }
}

pub fn Ledger.enter(edit self, news: Whereabouts) {
  claim @follows(old self)

  for job in news.jobs {
    invariant @follows(old self)

    edit holding = @holdings[job.tests[0]]
    if news.since < holding.since { continue }
    if news.holder != holding.holder { @pending.get_or_insert(news.holder, []).push(holding.place) }
    holding.holder = news.holder
    holding.since = news.since
  }
}
