// Helpers that read what the command printed.
import server/scenarios { CommandResult }

// Returns what follows `label` on each line of output that has it.
pub fn after(result: CommandResult, label: Str) -> List<Text> {
  result.stdout.lines().filter_map(line => line.cut_text(label).1.map(rest => "{rest.trim()}"))
}

pub fn report_of(result: CommandResult) -> List<Text> {
  result.stdout.cut_text("\n\n").0.lines()[1..].map(line => "{line}")
}

// Returns the lines of the block whose heading begins with `heading`.
pub fn log_of(result: CommandResult, heading: Str) -> List<Text> {
  block = result.stdout.cut_text("\n\n{heading}").1 else return []
  block.cut_text("\n\n").0.lines()[1..].map(line => "{line.trim()}")
}

pub fn untimed(log: [Text]) -> List<Text> {
  log.map(line => "{line.cut_text("s  ").1 else line[..]}")
}

// Returns a runner's steps, without their times.
pub fn steps_of(result: CommandResult, runner: Int) -> List<Text> {
  untimed(log_of(result, "runner {runner} was")).map(line => "{line.cut_text(" in ").0}")
}

// Reads the time that a line or a figure begins with.
pub fn ms_of(seconds: Str) -> Int {
  seconds.cut('s').0.replace(".", "").to_int() else panic("that isn't a time")
}

// SUMMARY's figures all begin in this column.
const figure_column = 19

fn summary_of(result: CommandResult) -> List<(Text, Text)> {
  log_of(result, "SUMMARY").map(line => {
    ("{line[..figure_column].trim()}", "{line[figure_column..]}")
  })
}

pub fn summary_labels(result: CommandResult) -> List<Text> { summary_of(result).map(row => row.0) }

pub fn summary_row(result: CommandResult, label: Str) -> Text {
  [(_, figure)] = summary_of(result).filter(row => row.0 == label) else {
    panic("SUMMARY should have that row once")
  }

  figure
}
