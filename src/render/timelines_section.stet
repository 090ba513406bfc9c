// TIMELINES: a bar and a log for each runner, and the collector's log.
import unicode
import ../protocol { Note }
import ../recap { Happening, Line, Recap }
import ../simulation { History }
import ../suite { Suite }
import ../worker { Offer }
import ./bars { bar }
import ./names { shown, step_name }
import ./words { past_tense, seconds, test_count }

pub fn timelines_section(suite: Suite, history: History, recap: Recap) -> Text {
  finish = recap.actual_finish()
  var chart = List<List<Text>>(), details = ""
  for id, runner in recap.runners {
    chart.push(["runner {id + 1}", "|{bar(runner, finish)}|", seconds(runner.finish)])
    estimate = seconds(runner.estimated_finish)
    details += "\nrunner {id + 1} was dealt {test_count(runner.dealt)}, estimated at {estimate}\n"
    details += log_text(suite, runner.lines)
  }

  if not recap.collector_lines.is_empty() {
    details += "\ncollector\n" + log_text(suite, recap.collector_lines)
  }

  crash_legend = if history.lost_after is none { "" } else { ", ~ cut short, ! crashed" }
  "TIMELINES (s setup, = pass, X fail, . idle{crash_legend})\n"
    + unicode.format_table(chart, [:left, :left, :right])
    + details
}

fn log_text(suite: Suite, lines: [Line]) -> Text {
  rows: List<List<Text>> = lines.map(line => [seconds(line.at), describe(suite, line.happening)])
  unicode.format_table(rows, [:right])
}

fn describe(suite: Suite, happening: Happening) -> Text {
  match happening {
    :ran(run, is_reported) => {
      verb = if run.step is :setup(_) { "set up" } else { past_tense(run.outcome) }
      remark = if is_reported { "" } else { " (never reported)" }
      "{verb} {step_name(suite, run.step)} in {seconds(run.end - run.start)}{remark}"
    }
    :decided(note) => describe_note(suite, note)
    :crashed(none) => "crashed"
    :crashed(some(step)) => "crashed during {step_name(suite, step)}"
  }
}

fn describe_note(suite: Suite, note: Note) -> Text {
  match note {
    :offered(taker, offer) => "offered runner {taker + 1}: {test_names(suite, offer.value)}"
    :accepted(giver, offer, taken, finish) => {
      before = seconds(offer.finish_if_kept)
      after = seconds(max(finish, offer.finish_if_given))
      "took over {test_count(taken)} from runner {giver + 1}: estimated finish {before} -> {after}"
    }
    :declined(giver, offer, :no_gain) => "declined {test_count(offer.jobs)} from runner {giver + 1}"
    :declined(giver, offer, :own_offer_open) =>
      "declined {test_count(offer.jobs)} from runner {giver + 1}: own offer still unanswered"
    :took_back(taker, jobs, :declined) =>
      "took back {test_count(jobs)}: runner {taker + 1} declined"
    :took_back(taker, jobs, :unanswered) =>
      "took back {test_count(jobs)}: no answer from runner {taker + 1}"
    :rescued(jobs) => "rescued {test_count(jobs)}"
    :gave_up(id) => "gave up on runner {id + 1}"
    :heard_again(id) => "heard from runner {id + 1} again"
  }
}

fn test_names(suite: Suite, offer: Offer) -> Text {
  offer.jobs.flat_map(job => job.tests).map(id => shown(suite.tests[id].name)).join(", ")
}
