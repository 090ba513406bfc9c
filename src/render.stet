// Turns a finished run into text. People count runners from 1.
import json
import unicode
import ./estimates { measured_ms }
import ./protocol { Note }
import ./recap { Happening, Line, Recap, RunnerRecap }
import ./report { Row, Run, Step }
import ./simulation { History }
import ./suite { Job, Outcome, Suite, SuiteFile }
import ./worker { Offer }

const chart_width = 60

// A wider label sticks out of its column, so that one long name doesn't pad every line.
const max_label_width = 120

pub fn render(
  suite: Suite,
  history: History,
  updated: SuiteFile,
  counts_skipped: Bool = false,
) -> Text {
  recap = Recap(suite, history)
  sections = [
    report_section(suite, history),
    timelines_section(suite, history, recap),
    estimates_section(suite, history, updated),
    summary_section(history, recap, counts_skipped),
  ]
  sections.join("\n")
}

fn report_section(suite: Suite, history: History) -> Text {
  labels = history.rows.map(row => "{verdict(row.outcome)}  {shown(suite.tests[row.test_id].name)}")
  "REPORT\n" + beside(labels, history.rows.map(runs_text))
}

// Puts each text after its label, and lines the texts up.
fn beside(labels: [Text], texts: [Text]) -> Text {
  widths = labels.map(label => unicode.display_width(label))
  width = widths.filter(own => own <= max_label_width).max() else 0
  var lines = ""
  for at, label in labels { lines.add("{unicode.pad_end(label, width)}  {texts[at]}\n") }
  lines
}

fn runs_text(row: Row) -> Text {
  if row.runs.is_empty() { return "not run" }
  row.runs
    .sorted_by(run => run.start)
    .map(run => {
      "{past_tense(run.outcome)} on runner {run.runner + 1} in {seconds(run.end - run.start)}"
    })
    .join(", ")
}

fn timelines_section(suite: Suite, history: History, recap: Recap) -> Text {
  finish = recap.actual_finish()
  var chart = List<List<Text>>(), details = ""
  for id, runner in recap.runners {
    chart.push(["runner {id + 1}", "|{bar(runner, finish)}|", seconds(runner.finish)])
    estimate = seconds(runner.estimated_finish)
    details += "\nrunner {id + 1} was dealt {test_count(runner.dealt)}, estimated at {estimate}\n"
    details += log_text(suite, runner.lines)
  }

  if not recap.collector_lines.is_empty() {
    details += "\ncollector\n" + log_text(suite, recap.collector_lines)
  }

  crash_legend = if history.lost_after is none { "" } else { ", ~ cut short, ! crashed" }
  "TIMELINES (s setup, = pass, X fail, . idle{crash_legend})\n"
    + unicode.format_table(chart, [:left, :left, :right])
    + details
}

fn log_text(suite: Suite, lines: [Line]) -> Text {
  rows: List<List<Text>> = lines.map(line => [seconds(line.at), describe(suite, line.happening)])
  unicode.format_table(rows, [:right])
}

// A step marks every column that it touches, and nothing is drawn over a failure.
fn bar(runner: RunnerRecap, finish: Int) -> Text {
  var columns = List.filled(chart_width, u8('.'))
  span = max(finish, 1)
  for line in runner.lines {
    match line.happening {
      :ran(run, _) => draw(edit columns, span, run.start, run.end, mark_of(run))
      :crashed(_) => {
        if runner.cut_short_from is some(start) { draw(edit columns, span, start, line.at, '~') }
        draw(edit columns, span, line.at, span, '!')

        // The last column may be all that the crash has, so a failure there moves up to make room.
        if columns[chart_width - 1] == 'X' {
          columns[chart_width - 2] = 'X'
          columns[chart_width - 1] = '!'
        }
      }
      :decided(_) => {}
    }
  }

  columns.utf8_lossy()
}

fn mark_of(run: Run) -> u8 {
  if run.outcome == :fail { 'X' } else if run.step is :setup(_) { 's' } else { '=' }
}

// A crash can come after the last step has ended, which is past the end of the bar.
fn draw(edit columns: [u8], span: Int, from: Int, until: Int, mark: u8) {
  first = min(from * chart_width / span, chart_width - 1)
  for column in first..max((min(until, span) * chart_width).ceil_div(span), first + 1) {
    if columns[column] != 'X' { columns[column] = mark }
  }
}

fn describe(suite: Suite, happening: Happening) -> Text {
  match happening {
    :ran(run, is_reported) => {
      verb = if run.step is :setup(_) { "set up" } else { past_tense(run.outcome) }
      remark = if is_reported { "" } else { " (never reported)" }
      "{verb} {step_name(suite, run.step)} in {seconds(run.end - run.start)}{remark}"
    }
    :decided(note) => describe_note(suite, note)
    :crashed(none) => "crashed"
    :crashed(some(step)) => "crashed during {step_name(suite, step)}"
  }
}

fn step_name(suite: Suite, step: Step) -> Text {
  match step {
    :setup(id) => shown(suite.setups[id].name)
    :test(id) => shown(suite.tests[id].name)
  }
}

fn describe_note(suite: Suite, note: Note) -> Text {
  match note {
    :offered(taker, offer) => "offered runner {taker + 1}: {test_names(suite, offer.value)}"
    :accepted(giver, offer, taken, finish) => {
      before = seconds(offer.finish_if_kept)
      after = seconds(max(finish, offer.finish_if_given))
      "took over {test_count(taken)} from runner {giver + 1}: estimated finish {before} -> {after}"
    }
    :declined(giver, offer, :no_gain) => "declined {test_count(offer.jobs)} from runner {giver + 1}"
    :declined(giver, offer, :own_offer_open) =>
      "declined {test_count(offer.jobs)} from runner {giver + 1}: own offer still unanswered"
    :took_back(taker, jobs, :declined) =>
      "took back {test_count(jobs)}: runner {taker + 1} declined"
    :took_back(taker, jobs, :unanswered) =>
      "took back {test_count(jobs)}: no answer from runner {taker + 1}"
    :rescued(jobs) => "rescued {test_count(jobs)}"
    :gave_up(id) => "gave up on runner {id + 1}"
    :heard_again(id) => "heard from runner {id + 1} again"
  }
}

fn test_names(suite: Suite, offer: Offer) -> Text {
  offer.jobs.flat_map(job => job.tests).map(id => shown(suite.tests[id].name)).join(", ")
}

fn test_count(jobs: [Job]) -> Text { jobs.sum(job => job.tests.size).with_noun("test", "tests") }

fn estimates_section(suite: Suite, history: History, updated: SuiteFile) -> Text {
  var labels: List<Text> = [""], rows: List<List<Text>> = [["old", "measured", "new"]]
  for id, setup in suite.setups {
    labels.push("setup {shown(setup.name)}")
    runs = history.record.setups[id]
    rows.push(estimate_row(setup.estimate_ms, runs, updated.setups[id].estimate_ms))
  }

  for id, own in suite.tests {
    labels.push("test {shown(own.name)}")
    runs = history.record.tests[id]
    rows.push(estimate_row(own.estimate_ms, runs, updated.tests[id].estimate_ms))
  }

  figures = unicode.format_table(rows, [:right, :right, :right])
  "ESTIMATES\n" + beside(labels, figures.lines().map(line => "{line}"))
}

fn estimate_row(old_ms: Int, runs: [Run], new_ms: Int) -> List<Text> {
  [seconds(old_ms), measured_ms(runs).map(seconds) else "not run", seconds(new_ms)]
}

fn summary_section(history: History, recap: Recap, counts_skipped: Bool) -> Text {
  var rows: List<List<Text>> = [
    ["tests", tests_text(history.rows, counts_skipped)],
    ["transfers", "{recap.transfers()}"],
  ]

  if history.lost_after is not none {
    rows.push(["runners", "{recap.crashes()} crashed, {recap.runners_given_up()} given up"])
  }

  (passed, failed) = (recap.unreported(:pass), recap.unreported(:fail))
  if passed + failed > 0 {
    rows.push(["never reported", "{passed} passed, {failed} failed"])
  }

  traffic = history.traffic
  rows += [
    ["messages", "{traffic.sent} sent, {traffic.lost} lost, {traffic.duplicated} duplicated"],
    ["estimated finish", seconds(recap.estimated_finish())],
    ["without transfers", seconds(history.finish_without_transfers)],
    ["actual finish", seconds(recap.actual_finish())],
    ["report complete", seconds(history.ended_at)],
  ]

  "SUMMARY\n" + unicode.format_table(rows, [])
}

fn tests_text(rows: [Row], counts_skipped: Bool) -> Text {
  passed = rows.count(row => row.outcome == :pass)
  failed = rows.count(row => row.outcome == :fail)
  repeated = rows.count(row => row.runs.size > 1)
  skipped = if counts_skipped { ", {rows.count(row => row.outcome is none)} skipped" } else { "" }
  "{passed} passed, {failed} failed, {repeated} ran more than once{skipped}"
}

// A name is quoted if it could otherwise be taken for another.
fn shown(name: Str) -> Text {
  is_quoted = name.starts_with("\"") and name.ends_with("\"")
  has_unsafe = name.char_list().any(c => c.is_unsafe_to_print())
  if not is_quoted and not has_unsafe and unicode.trim(name) == name { return name }

  var text = ""
  for c in json.quote(name).chars {
    if c.is_unsafe_to_print() { text.add("\\u{Int(c).hex(4)}") } else { text.push_char(c) }
  }

  text
}

fn seconds(ms: Int) -> Text { "{ms / 1_000}.{(ms % 1_000).zero_pad(3)}s" }

table verdict(outcome: Outcome?) -> Text {
  some(:pass) => "pass"
  some(:fail) => "FAIL"
  none        => "skip"
}

table past_tense(outcome: Outcome) -> Str {
  :pass => "passed"
  :fail => "failed"
}
