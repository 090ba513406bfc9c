// A runner's bar in TIMELINES.
import ../recap { RunnerRecap }
import ../report { Run }

const chart_width = 60

// A step marks every column that it touches, and nothing is drawn over a failure.
pub fn bar(runner: RunnerRecap, finish: Int) -> Text {
  var columns = List.filled(chart_width, u8('.'))
  span = max(finish, 1)
  for line in runner.lines {
    match line.happening {
      :ran(run, _) => draw(edit columns, span, run.start, run.end, mark_of(run))
      :crashed(_) => {
        if runner.cut_short_from is some(start) { draw(edit columns, span, start, line.at, '~') }
        draw(edit columns, span, line.at, span, '!')

        // The last column may be all that the crash has, so a failure there moves up to make room.
        if columns[chart_width - 1] == 'X' {
          columns[chart_width - 2] = 'X'
          columns[chart_width - 1] = '!'
        }
      }
      :decided(_) => {}
    }
  }

  columns.utf8_lossy()
}

fn mark_of(run: Run) -> u8 {
  if run.outcome == :fail { 'X' } else if run.step is :setup(_) { 's' } else { '=' }
}

// A crash can come after the last step has ended, which is past the end of the bar.
fn draw(edit columns: [u8], span: Int, from: Int, until: Int, mark: u8) {
  first = min(from * chart_width / span, chart_width - 1)
  for column in first..max((min(until, span) * chart_width).ceil_div(span), first + 1) {
    if columns[column] != 'X' { columns[column] = mark }
  }
}
