import ./cost { work_ms }
import ./samples { random_suite, setup_of, test_of }
import ./suite { SuiteFile, Test }

fn finishes(suite: Suite, runner_count: Int) -> List<Int> {
  divide(suite, runner_count).map(queue => work_ms(suite.setups, Set(), queue))
}

// Twelve tests of 10 ms, which take turns to need each of the setups.
fn sharing(setups: List<Setup>) -> Suite {
  tests = List.filled_by(12, id => test_of("t{id}", 10, [setups[id % setups.size].name]))
  Suite(SuiteFile { setups, tests })
}

test "long and short tests are balanced" {
  tests = [test_of("a", 3), test_of("b", 3), test_of("c", 2), test_of("d", 2), test_of("e", 2)]
  expect finishes(Suite(SuiteFile { tests }), 2) == [6, 6]
}

test "tests that share a setup stay together when that finishes sooner" {
  expect finishes(sharing([setup_of("db", 15), setup_of("web", 15)]), 2) == [75, 75]
}

test "a setup is repeated when that finishes sooner" {
  expect finishes(sharing([setup_of("db", 100)]), 3) == [140, 140, 140]
}

test "there may be more runners than jobs" {
  expect finishes(Suite(SuiteFile { tests: [test_of("a", 5)] }), 3) == [5, 0, 0]
  expect finishes(Suite(SuiteFile { tests: [] }), 2) == [0, 0]
}

type FewRunners = Int where 1 <= it <= 6

test "every test is dealt once" (seed: Int, runner_count: FewRunners) {
  suite = random_suite(seed)
  dealt = divide(suite, runner_count).flat_map(queue => queue.flat_map(job => job.tests))
  expect dealt.sorted() == List.filled_by(suite.tests.size, id => Size(id))
}

test "no runner has more than the setups, an even share and one job" (
  seed: Int,
  runner_count: FewRunners,
) {
  suite = random_suite(seed)
  lengths = suite.jobs.map(job => job.estimate_ms)
  setups_ms = suite.setups.sum(setup => Int(setup.estimate_ms))
  bound = setups_ms + lengths.sum() / runner_count + (lengths.max() else 0)
  expect finishes(suite, runner_count).all(finish => finish <= bound)
}

test "tests that share a setup stay together in a large division too" {
  setups = [setup_of("db", 100), setup_of("web", 100)]
  tests = List.filled_by(20_000, id => test_of("t{id}", 10, [setups[id % 2].name]))
  expect finishes(Suite(SuiteFile { setups, tests }), 10_000).max() == 120
}
