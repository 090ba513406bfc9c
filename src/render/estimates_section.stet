// ESTIMATES: each step's old, measured and new duration.
import unicode
import ../estimates { measured_ms }
import ../report { Run }
import ../simulation { History }
import ../suite { Suite, SuiteFile }
import ./names { shown }
import ./words { beside, seconds }

pub fn estimates_section(suite: Suite, history: History, updated: SuiteFile) -> Text {
  var labels: List<Text> = [""], rows: List<List<Text>> = [["old", "measured", "new"]]
  for id, setup in suite.setups {
    labels.push("setup {shown(setup.name)}")
    runs = history.record.setups[id]
    rows.push(estimate_row(setup.estimate_ms, runs, updated.setups[id].estimate_ms))
  }

  for id, own in suite.tests {
    labels.push("test {shown(own.name)}")
    runs = history.record.tests[id]
    rows.push(estimate_row(own.estimate_ms, runs, updated.tests[id].estimate_ms))
  }

  figures = unicode.format_table(rows, [:right, :right, :right])
  "ESTIMATES\n" + beside(labels, figures.lines().map(line => "{line}"))
}

fn estimate_row(old_ms: Int, runs: [Run], new_ms: Int) -> List<Text> {
  [seconds(old_ms), measured_ms(runs).map(seconds) else "not run", seconds(new_ms)]
}
