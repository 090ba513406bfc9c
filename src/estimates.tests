import ./samples { random_file, setup_of, test_of }
import ./suite { Suite }

fn lasting(ms: Int) -> Run {
  Run { runner: 0, serial: ms, step: :test(0), start: 100, end: 100 + ms, outcome: :pass }
}

test "an estimate moves halfway to the mean of its runs" {
  expect updated(1_000, [lasting(2_000), lasting(4_000)]) == 2_000
  expect updated(1_000, [lasting(0)]) == 500
  expect updated(7, [lasting(8)]) == 8 and updated(8, [lasting(7)]) == 7
  expect updated(max_millis, [lasting(2 * max_millis)]) == max_millis
}

test "setups are updated too, unless they never ran" {
  file = SuiteFile { setups: [setup_of("db", 10), setup_of("web", 10)], tests: [test_of("a", 10)] }
  var record = Record(Suite(file))
  record.add(lasting(30))
  record.add(Run { ..lasting(50), step: :setup(1) })
  expect update_estimates(file, record)
    == SuiteFile { setups: [setup_of("db", 10), setup_of("web", 30)], tests: [test_of("a", 20)] }
}

test "each test learns from its own runs, failed ones too, and nothing else changes" (seed: Int) {
  file = random_file(seed)
  var record = Record(Suite(file)), expected = copy file
  for id, own in file.tests {
    record.add(Run { ..lasting(own.estimate_ms), step: :test(id) })
    record.add(Run { ..lasting(own.estimate_ms + 4 * id), step: :test(id), outcome: :fail })
    expected.tests[id].estimate_ms += id
  }

  expect update_estimates(file, record) == expected
}
