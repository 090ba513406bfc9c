// Turns a finished run into text, with a module in render/ for each section. People count runners
// from 1.
import ./recap { Recap }
import ./render/estimates_section { estimates_section }
import ./render/report_section { report_section }
import ./render/summary_section { summary_section }
import ./render/timelines_section { timelines_section }
import ./simulation { History }
import ./suite { Suite, SuiteFile }

pub fn render(
  suite: Suite,
  history: History,
  updated: SuiteFile,
  counts_skipped: Bool = false,
) -> Text {
  recap = Recap(suite, history)
  sections = [
    report_section(suite, history),
    timelines_section(suite, history, recap),
    estimates_section(suite, history, updated),
    summary_section(history, recap, counts_skipped),
  ]
  sections.join("\n")
}
