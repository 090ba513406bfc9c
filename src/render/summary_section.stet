// SUMMARY: the counts and the times of the whole run.
import unicode
import ../recap { Recap }
import ../report { Row }
import ../simulation { History }
import ./words { seconds }

pub fn summary_section(history: History, recap: Recap, counts_skipped: Bool) -> Text {
  var rows: List<List<Text>> = [
    ["tests", tests_text(history.rows, counts_skipped)],
    ["transfers", "{recap.transfers()}"],
  ]

  if history.lost_after is not none {
    rows.push(["runners", "{recap.crashes()} crashed, {recap.runners_given_up()} given up"])
  }

  (passed, failed) = (recap.unreported(:pass), recap.unreported(:fail))
  if passed + failed > 0 {
    rows.push(["never reported", "{passed} passed, {failed} failed"])
  }

  traffic = history.traffic
  rows += [
    ["messages", "{traffic.sent} sent, {traffic.lost} lost, {traffic.duplicated} duplicated"],
    ["estimated finish", seconds(recap.estimated_finish())],
    ["without transfers", seconds(history.finish_without_transfers)],
    ["actual finish", seconds(recap.actual_finish())],
    ["report complete", seconds(history.ended_at)],
  ]

  "SUMMARY\n" + unicode.format_table(rows, [])
}

fn tests_text(rows: [Row], counts_skipped: Bool) -> Text {
  passed = rows.count(row => row.outcome == :pass)
  failed = rows.count(row => row.outcome == :fail)
  repeated = rows.count(row => row.runs.size > 1)
  skipped = if counts_skipped { ", {rows.count(row => row.outcome is none)} skipped" } else { "" }
  "{passed} passed, {failed} failed, {repeated} ran more than once{skipped}"
}
