// REPORT: each test's verdict, and its reported runs.
import ../report { Row }
import ../simulation { History }
import ../suite { Outcome, Suite }
import ./names { shown }
import ./words { beside, past_tense, seconds }

pub fn report_section(suite: Suite, history: History) -> Text {
  labels = history.rows.map(row => "{verdict(row.outcome)}  {shown(suite.tests[row.test_id].name)}")
  "REPORT\n" + beside(labels, history.rows.map(runs_text))
}

fn runs_text(row: Row) -> Text {
  if row.runs.is_empty() { return "not run" }
  row.runs
    .sorted_by(run => run.start)
    .map(run => {
      "{past_tense(run.outcome)} on runner {run.runner + 1} in {seconds(run.end - run.start)}"
    })
    .join(", ")
}

table verdict(outcome: Outcome?) -> Text {
  some(:pass) => "pass"
  some(:fail) => "FAIL"
  none        => "skip"
}
