import ./samples { job_of, random_suite, setup_of }

test "a shared setup is paid for once, and a warm or unused one not at all" {
  setups = [setup_of("db", 100), setup_of("web", 1_000), setup_of("unused", 10_000)]
  jobs = [job_of(0, 1, [0]), job_of(1, 2, [0, 1])]
  expect work_ms(setups, Set(), jobs) == 1_103
  expect work_ms(setups, Set.of([Size(1)]), jobs) == 103
  expect work_ms(setups, Set(), []) == 0
}

test "adding jobs one at a time comes to the same cost" (seed: Int) {
  suite = random_suite(seed)
  var load = Load {}
  for job in suite.jobs { load.add(suite.setups, job) }
  expect load.finish == work_ms(suite.setups, Set(), suite.jobs)
}
