// The words, figures and columns that several sections share.
import unicode
import ../suite { Job, Outcome }

// A wider label sticks out of its column, so that one long name doesn't pad every line.
const max_label_width = 120

// Puts each text after its label, and lines the texts up.
pub fn beside(labels: [Text], texts: [Text]) -> Text {
  widths = labels.map(label => unicode.display_width(label))
  width = widths.filter(own => own <= max_label_width).max() else 0
  var lines = ""
  for at, label in labels { lines.add("{unicode.pad_end(label, width)}  {texts[at]}\n") }
  lines
}

pub fn test_count(jobs: [Job]) -> Text {
  jobs.sum(job => job.tests.size).with_noun("test", "tests")
}

pub fn seconds(ms: Int) -> Text { "{ms / 1_000}.{(ms % 1_000).zero_pad(3)}s" }

pub table past_tense(outcome: Outcome) -> Str {
  :pass => "passed"
  :fail => "failed"
}
