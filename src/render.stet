// Turns a finished run into text. People count runners from 1.
import json
import unicode
import ./cost { work_ms }
import ./estimates { measured_ms }
import ./protocol { Note }
import ./report { Row, Run }
import ./simulation { Entry, History, Timeline }
import ./suite { Job, Outcome, Suite, SuiteFile }
import ./worker { Offer }

const chart_width = 60

// A wider label sticks out of its column, so that one long name doesn't pad every line.
const max_label_width = 120

pub fn render(
  suite: Suite,
  history: History,
  updated: SuiteFile,
  counts_skipped: Bool = false,
) -> Text {
  sections = [
    report_section(suite, history),
    timelines_section(suite, history),
    estimates_section(suite, history, updated),
    summary(suite, history, counts_skipped),
  ]
  sections.join("\n")
}

fn report_section(suite: Suite, history: History) -> Text {
  labels = history.rows.map(row => "{verdict(row.outcome)}  {shown(suite.tests[row.test_id].name)}")
  "REPORT\n" + beside(labels, history.rows.map(runs_text))
}

// Puts each text after its label, and lines the texts up.
fn beside(labels: [Text], texts: [Text]) -> Text {
  widths = labels.map(label => unicode.display_width(label))
  width = widths.filter(own => own <= max_label_width).max() else 0
  var lines = ""
  for at, label in labels { lines.add("{unicode.pad_end(label, width)}  {texts[at]}\n") }
  lines
}

fn runs_text(row: Row) -> Text {
  if row.runs.is_empty() { return "not run" }
  row.runs
    .sorted_by(run => run.start)
    .map(run => {
      "{past_tense(run.outcome)} on runner {run.runner + 1} in {seconds(run.end - run.start)}"
    })
    .join(", ")
}

fn timelines_section(suite: Suite, history: History) -> Text {
  finish = last_finish(history)
  var chart = List<List<Text>>(), details = ""
  for id, timeline in history.timelines {
    own_finish = seconds(finish_of(history, timeline))
    chart.push(["runner {id + 1}", "|{bar(history, timeline, finish)}|", own_finish])
    tests = test_count(timeline.dealt)
    estimate = seconds(work_ms(suite.setups, Set(), timeline.dealt))
    details += "\nrunner {id + 1} was dealt {tests}, estimated at {estimate}\n"
    details += runner_log(suite, history, id)
  }

  if not history.collector_log.is_empty() {
    details += "\ncollector\n"
      + timed_lines(history.collector_log.map(entry => [seconds(entry.at), describe(suite, entry)]))
  }

  crash_legend = if history.lost_after is none { "" } else { ", ~ cut short, ! crashed" }
  "TIMELINES (s setup, = pass, X fail, . idle{crash_legend})\n"
    + unicode.format_table(chart, [:left, :left, :right])
    + details
}

fn runner_log(suite: Suite, history: History, id: Size) -> Text {
  var rows = List<List<Text>>()
  for line in log_lines(history, id) {
    var text = describe(suite, line.entry)
    if line.is_unreported { text += " (never reported)" }
    rows.push([seconds(line.entry.at), text])
  }

  timed_lines(rows)
}

data Line { entry: read Entry, is_unreported: Bool }

// The entries of a runner's timeline that are printed.
fn log_lines(history: History, id: Size) -> List<Line> {
  var lines = List<Line>()
  for entry in history.timelines[id].entries {
    if entry.activity is :cut_short(_, _) or history.outlasts_report(entry) { continue }
    is_unreported = entry.activity is :ran(run) and not history.record.is_reported(run)
    lines.push(Line { entry, is_unreported })
  }

  lines
}

fn timed_lines(rows: [List<Text>]) -> Text { unicode.format_table(rows, [:right]) }

// A step marks every column that it touches, and nothing is drawn over a failure.
fn bar(history: History, timeline: Timeline, finish: Int) -> Text {
  var columns = List.filled(chart_width, u8('.'))
  span = max(finish, 1)
  for entry in timeline.entries {
    if history.outlasts_report(entry) { continue }
    match entry.activity {
      :ran(Run { step, end, outcome, .. }) => {
        mark: u8 = if outcome == :fail { 'X' } else if step is :setup(_) { 's' } else { '=' }
        draw(edit columns, span, entry.at, end, mark)
      }
      :cut_short(_, end) => draw(edit columns, span, entry.at, end, '~')
      :crashed(_) => {
        draw(edit columns, span, entry.at, span, '!')

        // The last column may be all that the crash has, so a failure there moves up to make room.
        if columns[chart_width - 1] == 'X' {
          columns[chart_width - 2] = 'X'
          columns[chart_width - 1] = '!'
        }
      }
      :decided(_) => {}
    }
  }

  columns.utf8_lossy()
}

// A crash can come after the last step has ended, which is past the end of the bar.
fn draw(edit columns: [u8], span: Int, from: Int, until: Int, mark: u8) {
  first = min(from * chart_width / span, chart_width - 1)
  for column in first..max((min(until, span) * chart_width).ceil_div(span), first + 1) {
    if columns[column] != 'X' { columns[column] = mark }
  }
}

fn describe(suite: Suite, entry: Entry) -> Text {
  match entry.activity {
    :ran(Run { step: :setup(id), end, .. }) =>
      "set up {shown(suite.setups[id].name)} in {seconds(end - entry.at)}"
    :ran(Run { step: :test(id), end, outcome, .. }) =>
      "{past_tense(outcome)} {shown(suite.tests[id].name)} in {seconds(end - entry.at)}"
    :decided(note) => describe_note(suite, note)
    :cut_short(_, _) => panic("the crash's own line names this step")
    :crashed(none) => "crashed"
    :crashed(some(:setup(id))) => "crashed during {shown(suite.setups[id].name)}"
    :crashed(some(:test(id))) => "crashed during {shown(suite.tests[id].name)}"
  }
}

fn describe_note(suite: Suite, note: Note) -> Text {
  match note {
    :offered(taker, offer) => "offered runner {taker + 1}: {test_names(suite, offer.value)}"
    :accepted(giver, offer, taken, finish) => {
      before = seconds(offer.finish_if_kept)
      after = seconds(max(finish, offer.finish_if_given))
      "took over {test_count(taken)} from runner {giver + 1}: estimated finish {before} -> {after}"
    }
    :declined(giver, offer, :no_gain) => "declined {test_count(offer.jobs)} from runner {giver + 1}"
    :declined(giver, offer, :own_offer_open) =>
      "declined {test_count(offer.jobs)} from runner {giver + 1}: own offer still unanswered"
    :took_back(taker, jobs, :declined) =>
      "took back {test_count(jobs)}: runner {taker + 1} declined"
    :took_back(taker, jobs, :unanswered) =>
      "took back {test_count(jobs)}: no answer from runner {taker + 1}"
    :rescued(jobs) => "rescued {test_count(jobs)}"
    :gave_up(id) => "gave up on runner {id + 1}"
    :heard_again(id) => "heard from runner {id + 1} again"
  }
}

fn test_names(suite: Suite, offer: Offer) -> Text {
  offer.jobs.flat_map(job => job.tests).map(id => shown(suite.tests[id].name)).join(", ")
}

fn test_count(jobs: [Job]) -> Text { jobs.sum(job => job.tests.size).with_noun("test", "tests") }

fn estimates_section(suite: Suite, history: History, updated: SuiteFile) -> Text {
  var labels: List<Text> = [""], rows: List<List<Text>> = [["old", "measured", "new"]]
  for id, setup in suite.setups {
    labels.push("setup {shown(setup.name)}")
    runs = history.record.setups[id]
    rows.push(estimate_row(setup.estimate_ms, runs, updated.setups[id].estimate_ms))
  }

  for id, own in suite.tests {
    labels.push("test {shown(own.name)}")
    runs = history.record.tests[id]
    rows.push(estimate_row(own.estimate_ms, runs, updated.tests[id].estimate_ms))
  }

  figures = unicode.format_table(rows, [:right, :right, :right])
  "ESTIMATES\n" + beside(labels, figures.lines().map(line => "{line}"))
}

fn estimate_row(old_ms: Int, runs: [Run], new_ms: Int) -> List<Text> {
  [seconds(old_ms), measured_ms(runs).map(seconds) else "not run", seconds(new_ms)]
}

fn summary(suite: Suite, history: History, counts_skipped: Bool) -> Text {
  passed = history.rows.count(row => row.outcome == :pass)
  failed = history.rows.count(row => row.outcome == :fail)
  repeated = history.rows.count(row => row.runs.size > 1)
  skipped = if counts_skipped {
    ", {history.rows.count(row => row.outcome is none)} skipped"
  } else {
    ""
  }

  estimates = history.timelines.map(timeline => work_ms(suite.setups, Set(), timeline.dealt))
  moved = history.timelines.sum(timeline => {
    timeline.entries.count(entry => entry.activity is :decided(:accepted(_, _, _, _)))
  })

  traffic = history.traffic
  var rows: List<List<Text>> = [
    ["tests", "{passed} passed, {failed} failed, {repeated} ran more than once{skipped}"],
    ["transfers", "{moved}"],
  ]

  if history.lost_after is not none {
    rows.push(["runners", losses(history.timelines, history.collector_log)])
  }

  if unreported_tests(history) is some(counts) { rows.push(["never reported", counts]) }
  rows += [
    ["messages", "{traffic.sent} sent, {traffic.lost} lost, {traffic.duplicated} duplicated"],
    ["estimated finish", seconds(estimates.max() else 0)],
    ["without transfers", seconds(history.finish_without_transfers)],
    ["actual finish", seconds(last_finish(history))],
    ["report complete", seconds(history.ended_at)],
  ]

  "SUMMARY\n" + unicode.format_table(rows, [])
}

fn losses(timelines: [Timeline], collector_log: [Entry]) -> Text {
  crashed = timelines.count(timeline => timeline.entries.last()?.activity is some(:crashed(_)))
  given_up = collector_log.filter_map(entry => {
    if entry.activity is :decided(:gave_up(id)) { id } else { none }
  })

  "{crashed} crashed, {Set.of(given_up).size} given up"
}

// Counts the tests' lines that end in "(never reported)", if there are any.
fn unreported_tests(history: History) -> Text? {
  var passed = 0, failed = 0
  for id in 0..history.timelines.size {
    for line in log_lines(history, id) {
      if line.is_unreported and line.entry.activity is :ran(Run { step: :test(_), outcome, .. }) {
        if outcome == :pass { passed += 1 } else { failed += 1 }
      }
    }
  }

  if passed + failed == 0 { none } else { "{passed} passed, {failed} failed" }
}

fn finish_of(history: History, timeline: Timeline) -> Int {
  ends = timeline.entries.filter_map(entry => {
    if entry.activity is :ran(Run { end, .. }) and not history.outlasts_report(entry) {
      end
    } else {
      none
    }
  })

  ends.max() else 0
}

fn last_finish(history: History) -> Int {
  history.timelines.map(timeline => finish_of(history, timeline)).max() else 0
}

// A name is quoted if it could otherwise be taken for another.
fn shown(name: Str) -> Text {
  is_quoted = name.starts_with("\"") and name.ends_with("\"")
  has_unsafe = name.char_list().any(c => c.is_unsafe_to_print())
  if not is_quoted and not has_unsafe and unicode.trim(name) == name { return name }

  var text = ""
  for c in json.quote(name).chars {
    if c.is_unsafe_to_print() { text.add("\\u{Int(c).hex(4)}") } else { text.push_char(c) }
  }

  text
}

fn seconds(ms: Int) -> Text { "{ms / 1_000}.{(ms % 1_000).zero_pad(3)}s" }

table verdict(outcome: Outcome?) -> Text {
  some(:pass) => "pass"
  some(:fail) => "FAIL"
  none        => "skip"
}

table past_tense(outcome: Outcome) -> Str {
  :pass => "passed"
  :fail => "failed"
}
