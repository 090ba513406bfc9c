// What really happens when a step is run, which runners learn only by running it.
import random
import ./network { Percent }
import ./report { Step }
import ./suite { Job, Millis, Outcome, Suite }

pub type Reality { setup_ms: List<Int>, test_ms: List<Int>, times_run: List<Int> }

pub fn Reality.new(suite: Suite, drift: Percent, seed: Int) -> Reality {
  // The network has its own stream, so that a seed gives the same durations on any network.
  var rng = random.stream(seed, 1)
  setup_ms = suite.setups.map(own => draw(own.estimate_ms, own.actual_ms, drift, edit rng))
  test_ms = suite.tests.map(own => draw(own.estimate_ms, own.actual_ms, drift, edit rng))
  Reality { setup_ms, test_ms, times_run: List.filled(suite.tests.size, 0) }
}

// A step with no stated duration is within `drift` percent of its estimate.
fn draw(estimate_ms: Millis, actual_ms: Millis?, drift: Percent, edit rng: random.Rng) -> Int {
  if actual_ms is some(stated) { return stated }
  reach = estimate_ms * drift / 100
  estimate_ms - reach + rng.below(2 * reach + 1)
}

pub fn Reality.duration(self, step: Step) -> Int {
  match step {
    :setup(id) => @setup_ms[id]
    :test(id) => @test_ms[id]
  }
}

// How long one runner would take over all of these jobs and their setups.
pub fn Reality.total_duration(self, jobs: [Job]) -> Int {
  setups = Set.of(jobs.flat_map(job => job.setups)).keys()
  setups.sum(id => @setup_ms[id]) + jobs.sum(job => job.tests.sum(id => @test_ms[id]))
}

// A test's runs, on whichever runners, take its outcomes in turn, and the last one repeats.
pub fn Reality.next_outcome(edit self, suite: Suite, step: Step) -> Outcome {
  :test(id) = step else return :pass
  outcomes = suite.tests[id].outcomes
  outcome = outcomes.get(@times_run[id]) else outcomes.last() else Outcome.pass
  @times_run[id] += 1
  outcome
}
