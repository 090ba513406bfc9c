// The suite: the file that developers write, and the checked form that runners work from.
import json { Json }

// A year is the limit, so that the sum of any suite's durations fits in an Int.
pub const max_millis = 31_536_000_000

pub type Millis = Int where 0 <= it <= max_millis

pub type Outcome = pass | fail
pub Outcome is Json

// `actual_ms` and `outcomes` say what will really happen. Only the simulation reads them.
pub data Setup { name: Text, estimate_ms: Millis, actual_ms: Millis? }

pub data Test {
  name: Text,
  estimate_ms: Millis,
  setups: List<Text> = [],
  actual_ms: Millis?,
  outcomes: List<Outcome> = [],
}

pub data SuiteFile { setups: List<Setup> = [], tests: List<Test>, sequences: List<List<Text>> = [] }

pub SuiteFile is Json { is_saved = true }

// The smallest piece of work that is dealt out or moved: a whole sequence, or a test that is in
// none. Tests and setups are named by their positions in the file.
pub data Job { tests: List<Size>, setups: List<Size>, estimate_ms: Int }

// Every test is in exactly one job.
pub type Suite {
  pub readonly setups: List<Setup>,
  pub readonly tests: List<Test>,
  pub readonly jobs: List<Job>,
}

pub type Mistake =
  | blank_name
  | repeated_name(Text)
  | unknown_setup(Text)
  | unknown_test(Text)
  | sequenced_twice(Text)

pub Mistake is Shown {
  fn text(self) -> Text {
    match self {
      :blank_name => "a test or a setup has a blank name"
      :repeated_name(name) => "the name {json.quote(name)} is declared twice"
      :unknown_setup(name) => "a test needs the unknown setup {json.quote(name)}"
      :unknown_test(name) => "a sequence names the unknown test {json.quote(name)}"
      :sequenced_twice(name) => "the test {json.quote(name)} is in sequences twice"
    }
  }
}

pub fn Suite.new(file: SuiteFile) -> Suite {
  setup_ids = ids_by_name(file.setups.map(setup => setup.name))
  var jobs = List<Job>()
  for tests in group_tests(file) {
    var setups = Set<Size>()
    for id in tests {
      for name in file.tests[id].setups {
        setups.add(setup_ids.get(name) else fail Mistake.unknown_setup(name))
      }
    }

    estimate_ms = tests.sum(id => Int(file.tests[id].estimate_ms))
    jobs.push(Job { tests, setups: setups.keys().sorted(), estimate_ms })
  }

  Suite { setups: file.setups, tests: file.tests, jobs }
}

fn ids_by_name(names: [Text]) -> Map<Text, Size> {
  var ids = Map<Text, Size>()
  for id, name in names {
    if name.is_blank() { fail Mistake.blank_name }
    if ids.has(name) { fail Mistake.repeated_name(name) }
    ids[name] = id
  }

  ids
}

// Returns the tests of each sequence, and then each other test by itself.
fn group_tests(file: SuiteFile) -> List<List<Size>> {
  test_ids = ids_by_name(file.tests.map(each_test => each_test.name))
  var groups = List<List<Size>>(), sequenced = Set<Size>()
  for sequence in file.sequences {
    var group = List<Size>()
    for name in sequence {
      id = test_ids.get(name) else fail Mistake.unknown_test(name)
      if sequenced.has(id) { fail Mistake.sequenced_twice(name) }
      sequenced.add(id)
      group.push(id)
    }

    if not group.is_empty() { groups.push(group) }
  }

  for id in 0..file.tests.size {
    if not sequenced.has(id) { groups.push([id]) }
  }

  groups
}
