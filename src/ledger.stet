// The collector's idea of which runner has each job. It follows the newest move that it has heard
// of, so news may arrive late, twice or out of order.
//
// If a job has been copied, as by an offer that was both taken and taken back, this follows just
// one copy. That's enough to see that the job gets run.
import ./protocol { Move }
import ./report { Record }
import ./suite { Job, Suite }

data Holding { holder: Size?, since: Int }

// A job is filed under its first test.
pub type Ledger { holdings: List<Holding> }

pub fn Ledger.new(suite: Suite, dealt: [List<Job>]) -> Ledger {
  var holdings = List.filled(suite.tests.size, Holding { holder: none, since: 0 })
  for holder, jobs in dealt {
    for job in jobs { holdings[job.tests[0]].holder = holder }
  }

  Ledger { holdings }
}

fn Ledger.holder(self, job: Job) -> Size? { @holdings[job.tests[0]].holder }

// Returns the jobs that need rescuing.
pub fn Ledger.stranded(self, suite: Suite, record: Record, is_given_up: [Bool]) -> List<Job> {
  claim every job in suite.jobs {
    result.has(job)
      == (not record.is_whole(job)
        and not (@holder(job) is some(id) and is_given_up.get(id) == false))
  }

  suite.jobs.filter(job => is_lost(@holder(job), is_given_up) and not record.has_whole_run(job))
}

// Whether the collector can't expect this holder to run its jobs.
pub fn is_lost(holder: Size?, is_given_up: [Bool]) -> Bool {
  if holder is some(id) { is_given_up[id] } else { true }
}

pub fn Ledger.enter(edit self, move: Move) {
  for job in move.jobs {
    edit holding = @holdings[job.tests[0]]
    if move.since >= holding.since { holding = Holding { holder: move.holder, since: move.since } }
  }
}
