import ./samples { job_of }

test "jobs run in order, each after the setups that are still cold" {
  sequence = Job { tests: [5, 3, 4], setups: [0, 1], estimate_ms: 3 }
  var worker = Worker([job_of(0, 1, [1]), sequence]), steps = List<Step>()
  while worker.start_job(0) {
    while worker.current_step() is some(step) {
      expect not worker.start_job(0)
      steps.push(step)
      worker.end_step(0)
    }
  }

  expect steps == [:setup(1), :test(0), :setup(0), :test(5), :test(3), :test(4)]
}
