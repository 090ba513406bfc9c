// What had happened by the time that the report was final, worked out once for the output. Nothing
// here is text.
import ./cost { work_ms }
import ./protocol { Note }
import ./report { Run, Step }
import ./simulation { Entry, History, Timeline }
import ./suite { Job, Outcome, Suite }

pub type Happening = ran(read Run, is_reported: Bool) | decided(read Note) | crashed(during: Step?)

// A line of a runner's timeline, or of the collector's log.
pub data Line { at: Int, happening: Happening }

pub data RunnerRecap {
  dealt: [Job],
  estimated_finish: Int,  // by what it was dealt
  finish: Int,            // when its last whole step ended
  lines: List<Line>,
  cut_short_from: Int?,  // when the step began that its crash cuts short
}

pub data Recap { runners: List<RunnerRecap>, collector_lines: List<Line> }

pub fn Recap.new(suite: Suite, history: History) -> Recap {
  from history

  var runners = List<RunnerRecap>()
  for timeline in history.timelines { runners.push(RunnerRecap(suite, history, timeline)) }
  Recap { runners, collector_lines: lines_of(history, history.collector_log) }
}

fn RunnerRecap.new(suite: Suite, history: History, timeline: Timeline) -> RunnerRecap {
  from timeline

  lines = lines_of(history, timeline.entries)
  RunnerRecap {
    dealt: timeline.dealt,
    estimated_finish: work_ms(suite.setups, Set(), timeline.dealt),
    finish: last_end(lines),
    lines,
    cut_short_from: timeline.entries.last_where(entry => entry.activity is :cut_short(_, _))?.at,
  }
}

fn lines_of(history: History, entries: [Entry]) -> List<Line> {
  from entries

  var lines = List<Line>()
  lines.reserve(entries.size)
  for entry in entries {
    if history.outlasts_report(entry) { continue }
    happening: Happening = match entry.activity {
      :ran(run) => :ran(run, history.record.is_reported(run))
      :decided(note) => :decided(note)
      :crashed(during) => :crashed(during)
      :cut_short(_, _) => continue  // The crash's own line names this step.
    }

    lines.push(Line { at: entry.at, happening })
  }

  lines
}

fn last_end(lines: [Line]) -> Int {
  for line in reverse lines {
    if line.happening is :ran(run, _) { return run.end }
  }

  0
}

pub fn Recap.estimated_finish(self) -> Int {
  @runners.map(runner => runner.estimated_finish).max() else 0
}

pub fn Recap.actual_finish(self) -> Int { @runners.map(runner => runner.finish).max() else 0 }

fn Recap.count(self, is_counted: fn(Happening) -> Bool) -> Int {
  @runners.sum(runner => runner.lines.count(line => is_counted(line.happening)))
}

pub fn Recap.transfers(self) -> Int { @count(own => own is :decided(:accepted(_, _, _, _))) }

pub fn Recap.crashes(self) -> Int { @count(own => own is :crashed(_)) }

// A runner counts once, however often it was given up, and even if it was heard again.
pub fn Recap.runners_given_up(self) -> Int {
  ids = @collector_lines.filter_map(line => {
    if line.happening is :decided(:gave_up(id)) { id } else { none }
  })

  Set.of(ids).size
}

// Counts the runs of tests, and not of setups, that ended this way and never reached the collector.
pub fn Recap.unreported(self, outcome: Outcome) -> Int {
  @count(own => own is :ran(run, false) and run.step is :test(_) and run.outcome == outcome)
}
