// The suite: the file that developers write, and the checked form that runners work from.
import json { Json }

// A year is the limit, so that the sum of any suite's durations fits in an Int.
pub const max_millis = 31_536_000_000

pub type Millis = Int where 0 <= it <= max_millis

pub type Outcome = pass | fail
pub Outcome is Json

// `actual_ms` and `outcomes` say what will really happen. Only the simulation reads them.
pub data Setup { name: Text, estimate_ms: Millis, actual_ms: Millis? }

pub data Test {
  name: Text,
  estimate_ms: Millis,
  setups: List<Text> = [],
  actual_ms: Millis?,
  outcomes: List<Outcome> = [],
}

// The estimate that work is divided and moved by. People write 0 for a new test, so that counts as
// 1 ms.
pub fn Test.planned_ms(self) -> Int { max(@estimate_ms, 1) }

pub data SuiteFile { setups: List<Setup> = [], tests: List<Test>, sequences: List<List<Text>> = [] }

pub SuiteFile is Json { is_saved = true }

// The smallest piece of work that is dealt out or moved: a whole sequence, or a test that is in
// none. Tests and setups are named by their positions in the file.
pub data Job { tests: List<Size>, setups: List<Size>, estimate_ms: Int }
  // So jobs that need the same setups have equal lists of them.
  where every at in 1..setups.size { setups[at - 1] < setups[at] }

pub spec fn has_test(jobs: [Job], id: Int) -> Bool {
  any job in jobs {
    any own in job.tests { own == id }
  }
}

pub type Suite {
  pub readonly setups: List<Setup>,
  pub readonly tests: List<Test>,
  pub readonly jobs: List<Job>,
  pub readonly skipped: Set<Size> = Set(),
}
  // Every test is in exactly one job, once, unless it's skipped. Then it's in none.
  claim every id in 0..@tests.size {
    @jobs.sum(job => job.tests.count(own => own == id)) == if @skipped.has(id) { 0 } else { 1 }
  }
  claim every job in @jobs { job.tests.size > 0 and is_made_from(@setups, @tests, job) }
  // No test looks free, or any number of them could pile up on one runner.
  claim every job in @jobs { job.estimate_ms >= job.tests.size }

// The job has the sum of its tests' estimates, each at least 1 ms, and just the setups that they
// name, once each.
spec fn is_made_from(setups: [Setup], tests: [Test], job: Job) -> Bool {
  (every id in job.tests { id < tests.size })
    and (every id in job.setups { id < setups.size and job.setups.count(own => own == id) == 1 })
    and job.estimate_ms == job.tests.sum(id => max(Int(tests[id].estimate_ms), 1))
    and (every id in job.tests {
      every name in tests[id].setups {
        any setup in job.setups { setups[setup].name == name }
      }
    })
    and every setup in job.setups { is_needed(setups, tests, job.tests, setup) }
}

spec fn is_needed(setups: [Setup], tests: [Test], ids: [Size], setup: Size) -> Bool {
  setup < setups.size
    and any id in ids { id < tests.size and tests[id].setups.has(setups[setup].name) }
}

// `ids` are the tests that `names` names, in the same order.
spec fn spells(tests: [Test], ids: [Size], names: [Text]) -> Bool {
  ids.size == names.size and every at, id in ids { id < tests.size and tests[id].name == names[at] }
}

pub type Mistake =
  | blank_name
  | repeated_name(Text)
  | unknown_setup(Text)
  | unknown_test(Text)
  | sequenced_twice(Text)

pub Mistake is Shown {
  fn text(self) -> Text {
    match self {
      :blank_name => "a test or a setup has a blank name"
      :repeated_name(name) => "the name {json.quote(name)} is declared twice"
      :unknown_setup(name) => "a test needs the unknown setup {json.quote(name)}"
      :unknown_test(name) => "a sequence names the unknown test {json.quote(name)}"
      :sequenced_twice(name) => "the test {json.quote(name)} is in sequences twice"
    }
  }
}

spec fn has_no_mistake(file: SuiteFile) -> Bool {
  setup_names = file.setups.map(own => own.name)
  are_good_names(setup_names)
    and (every own in file.tests {
      every name in own.setups { setup_names.has(name) }
    })
    and can_be_grouped(file)
}

spec fn can_be_grouped(file: SuiteFile) -> Bool {
  test_names = file.tests.map(own => own.name)
  are_good_names(test_names) and every at, sequence in file.sequences {
    are_distinct(sequence) and every name in sequence {
      test_names.has(name) and every earlier in 0..at { not file.sequences[earlier].has(name) }
    }
  }
}

spec fn are_good_names(names: [Text]) -> Bool {
  are_distinct(names) and every name in names { not name.is_blank() }
}

pub fn Suite.new(file: SuiteFile) -> Suite {
  claim if has_no_mistake(file) { succeeds }
  claim if succeeds { result.setups == file.setups and result.tests == file.tests }
  claim if succeeds { result.skipped.is_empty() }

  // Each sequence is the whole of a job, in its own order. Any other job is a single test.
  claim if succeeds {
    every sequence in file.sequences {
      sequence.size == 0 or any job in result.jobs { spells(file.tests, job.tests, sequence) }
    }
  }

  claim if succeeds {
    every job in result.jobs {
      job.tests.size == 1
        or any sequence in file.sequences { spells(file.tests, job.tests, sequence) }
    }
  }

  // A name stands for only one test, or one setup.
  claim if succeeds {
    are_distinct(file.tests.map(own => own.name)) and are_distinct(file.setups.map(own => own.name))
  }

  setup_ids = ids_by_name(file.setups.map(setup => setup.name))
  groups = group_tests(file)
  var jobs = List<Job>()
  for at, tests in groups {
    invariant jobs.size == at and every done, job in jobs { job.tests == groups[done] }
    invariant every job in jobs { is_made_from(file.setups, file.tests, job) }
    invariant every id in 0..file.tests.size {
      jobs.sum(job => job.tests.count(own => own == id)) == times_grouped(groups[..at], id)
    }

    jobs.push(make_job(file, setup_ids, tests))
  }

  Suite { setups: file.setups, tests: file.tests, jobs }
}

// Skips each job that has no chosen test. So a sequence is run whole, or not at all.
pub fn Suite.keep_only(edit self, chosen: Set<Size>) {
  claim @setups == old @setups and @tests == old @tests

  // No job is cut or made up, and none is run for nothing.
  claim every job: Job {
    @jobs.has(job) == ((old @jobs).has(job) and any id in job.tests { chosen.has(id) })
  }

  // A chosen test is never skipped.
  claim every id in 0..@tests.size {
    if chosen.has(id) and not (old @skipped).has(id) { not @skipped.has(id) }
  }

  var kept = List<Job>(), skipped = copy @skipped
  for at, job in @jobs {
    invariant every id in 0..@tests.size {
      kept.sum(own => own.tests.count(other => other == id))
          + @jobs[at..].sum(own => own.tests.count(other => other == id))
        == if skipped.has(id) { 0 } else { 1 }
    }

    if job.tests.any(id => chosen.has(id)) { kept.push(job) } else { skipped.extend(job.tests) }
  }

  @jobs = kept
  @skipped = skipped
}

fn make_job(file: SuiteFile, setup_ids: Map<Text, Size>, take tests: List<Size>) -> Job {
  proved require every name, id in setup_ids {
    id < file.setups.size and file.setups[id].name == name
  }

  claim if every id in old tests {
    id < file.tests.size and every name in file.tests[id].setups { setup_ids.has(name) }
  } {
    succeeds
  }

  claim if succeeds {
    result.tests == old tests and is_made_from(file.setups, file.tests, result)
  }

  var setups = Set<Size>()
  for done, id in tests {
    invariant every setup: Size {
      if setups.has(setup) { is_needed(file.setups, file.tests, tests, setup) }
    }

    invariant every earlier in tests[..done] {
      earlier < file.tests.size and has_named(setups, setup_ids, file.tests[earlier].setups)
    }

    for at, name in file.tests[id].setups {
      invariant every setup: Size {
        if setups.has(setup) { is_needed(file.setups, file.tests, tests, setup) }
      }

      invariant every earlier in tests[..done] {
        earlier < file.tests.size and has_named(setups, setup_ids, file.tests[earlier].setups)
      }

      invariant has_named(setups, setup_ids, file.tests[id].setups[..at])

      setups.add(setup_ids.get(name) else fail Mistake.unknown_setup(name))
    }
  }

  estimate_ms = tests.sum(id => file.tests[id].planned_ms())
  Job { tests, setups: setups.keys().sorted(), estimate_ms }
}

spec fn has_named(found: Set<Size>, ids: Map<Text, Size>, names: [Text]) -> Bool {
  every name in names { ids.get(name) is some(id) and found.has(id) }
}

spec fn are_distinct(names: [Text]) -> Bool {
  every at, name in names {
    every earlier in 0..at { names[earlier] != name }
  }
}

fn ids_by_name(names: [Text]) -> Map<Text, Size> {
  claim succeeds == are_good_names(names)
  claim if succeeds {
    every name, id in result { id < names.size and names[id] == name }
  }

  claim if succeeds {
    every name in names { result.has(name) }
  }

  var ids = Map<Text, Size>()
  for id, name in names {
    invariant every known, at in ids { at < id and names[at] == known }
    invariant every at in 0..id { ids.get(names[at]) == at and not names[at].is_blank() }

    if name.is_blank() { fail Mistake.blank_name }
    if ids.has(name) { fail Mistake.repeated_name(name) }
    ids[name] = id
  }

  ids
}

spec fn times_grouped(groups: [List<Size>], id: Int) -> Int {
  groups.sum(group => group.count(own => own == id))
}

// Returns the tests of each sequence, and then each other test by itself.
fn group_tests(file: SuiteFile) -> List<List<Size>> {
  claim if can_be_grouped(file) { succeeds }
  claim if succeeds {
    every id in 0..file.tests.size { times_grouped(result, id) == 1 }
  }

  claim if succeeds { has_sequences(file.tests, result, file.sequences) }
  claim if succeeds {
    every group in result { is_group(file, group) }
  }

  test_ids = ids_by_name(file.tests.map(each_test => each_test.name))
  var groups = List<List<Size>>(), sequenced = Set<Size>()
  for done, sequence in file.sequences {
    invariant every id: Size {
      times_grouped(groups, id) == if sequenced.has(id) { 1 } else { 0 }
    }

    invariant has_sequences(file.tests, groups, file.sequences[..done])
    invariant every id, own in file.tests {
      if sequenced.has(id) {
        any earlier in 0..done { file.sequences[earlier].has(own.name) }
      }
    }

    invariant every group in groups { is_group(file, group) }

    var group = List<Size>()
    for at, name in sequence {
      invariant spells(file.tests, group, sequence[..at])
      invariant every id, own in file.tests {
        if sequenced.has(id) {
          sequence[..at].has(own.name)
            or any earlier in 0..done { file.sequences[earlier].has(own.name) }
        }
      }

      invariant every id: Size {
        times_grouped(groups, id) + group.count(own => own == id)
          == if sequenced.has(id) { 1 } else { 0 }
      }

      id = test_ids.get(name) else fail Mistake.unknown_test(name)
      if sequenced.has(id) { fail Mistake.sequenced_twice(name) }
      sequenced.add(id)
      group.push(id)
    }

    if not group.is_empty() { groups.push(group) }
  }

  for id in 0..file.tests.size {
    invariant every other: Size {
      times_grouped(groups, other) == if other < id or sequenced.has(other) { 1 } else { 0 }
    }

    invariant has_sequences(file.tests, groups, file.sequences)
    invariant every group in groups { is_group(file, group) }

    if not sequenced.has(id) { groups.push([id]) }
  }

  groups
}

spec fn has_sequences(tests: [Test], groups: [List<Size>], sequences: [List<Text>]) -> Bool {
  every sequence in sequences {
    sequence.size == 0 or any group in groups { spells(tests, group, sequence) }
  }
}

spec fn is_group(file: SuiteFile, ids: [Size]) -> Bool {
  ids.size == 1
    or (ids.size > 1 and any sequence in file.sequences { spells(file.tests, ids, sequence) })
}
