// Reads what really happened from a run's timelines.
import ../protocol { Note }
import ../report { Run, Step }
import ../simulation { History }
import ../suite { Job, Outcome }

pub data Seen { runner: Size, step: Step, start: Int, end: Int, outcome: Outcome }

pub fn seen_on(history: History, runner: Size) -> List<Seen> {
  history.timelines[runner].entries.filter_map(entry => {
    :ran(Run { step, end, outcome, .. }) = entry.activity else return none
    Seen { runner, step, start: entry.at, end, outcome }
  })
}

// Whether the collector had given the runner up when the report was final.
pub fn is_given_up(history: History, runner: Size) -> Bool {
  log = history.collector_log
  times_given_up = log.count(entry => entry.activity == :decided(:gave_up(runner)))
  times_given_up > log.count(entry => entry.activity == :decided(:heard_again(runner)))
}

// All of a runner's steps are reported, unless it's given up. Then it's those up to some point.
pub fn reported_on(history: History, runner: Size) -> List<Seen> {
  seen = seen_on(history, runner)
  if not is_given_up(history, runner) { return seen }
  runs = (history.record.setups + history.record.tests).join([])
  copy seen[..runs.count(run => run.runner == runner)]
}

pub fn notes_in(history: History) -> List<Note> {
  history.timelines.flat_map(timeline => timeline.entries).filter_map(entry => {
    if entry.activity is :decided(note) { note } else { none }
  })
}

pub fn tests_in(jobs: [Job]) -> List<Size> { jobs.flat_map(job => job.tests) }
