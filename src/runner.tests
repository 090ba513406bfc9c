import ./protocol { Action, Pool }
import ./samples { job_of }

const pool = Pool { runner_count: 3, round_trip_ms: 10 }

fn Runner.react(edit self, now: Int, event: Event) -> ignorable List<Action> {
  var turn = Turn { now, pool }
  @handle(edit turn, event)
  turn.actions
}

// Returns the start time of each run that's sent to the collector.
fn reported(actions: [Action]) -> List<Int> {
  actions.flat_map(action => match action {
    :send(:collector, :results(_, runs)) => runs.value.map(run => run.start)
    else => List<Int>()
  })
}

test "results are sent again until their own batch is confirmed" {
  var runner = Runner(0, [job_of(0, 5), job_of(1, 5)])
  expect runner.react(0, :boot) == [:begin(:test(0))]
  expect reported(runner.react(5, :step_ended(:pass))) == [0]
  expect reported(runner.react(10, :step_ended(:fail))) == []
  expect reported(runner.react(15, :timer(:resend_results(1)))) == [0]
  expect reported(runner.react(16, :received(:collector, :recorded(1)))) == [5]

  // A second copy of the first confirmation doesn't confirm the second batch.
  runner.react(17, :received(:collector, :recorded(1)))
  expect not runner.is_settled()
  expect reported(runner.react(25, :timer(:resend_results(1)))) == []
  expect reported(runner.react(26, :timer(:resend_results(2)))) == [5]

  runner.react(27, :received(:collector, :recorded(2)))
  expect runner.is_settled()
}
