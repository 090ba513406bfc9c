import ./protocol { Pool }
import ./suite { Outcome }

// A batch is named by how far it's behind the latest, so that most moves are about a real one.
type Behind = Int where -1 <= it <= 2
type Move = end_run(is_failure: Bool) | resend(Behind) | confirm(Behind)

test "a run leaves the outbox only in a batch that was sent, and then confirmed" (moves: [Move]) {
  var outbox = Outbox(), ended = List<Run>(), confirmed = List<Run>(), sent = Map<Int, List<Run>>()
  for now, move in moves + [Move.confirm(0), Move.confirm(0)] {
    var turn = Turn { now, pool: Pool { runner_count: 1, round_trip_ms: 10 } }
    match move {
      :end_run(is_failure) => {
        outcome = if is_failure { Outcome.fail } else { Outcome.pass }
        run = Run { runner: 0, serial: ended.size, step: :test(0), start: now, end: now, outcome }
        ended.push(run)
        outbox.add(edit turn, run)
      }
      :resend(behind) => outbox.send(edit turn, outbox.batch - behind)
      :confirm(behind) => {
        batch = outbox.batch - behind
        if sent.get(batch) is some(runs) {
          for run in runs { confirmed.push_unique(run) }
        }

        outbox.confirm(edit turn, batch)
      }
    }

    for action in turn.actions {
      :send(:collector, :results(batch, runs)) = action else continue
      expect sent.get_or_insert(batch, runs.value) == runs.value
    }

    expect outbox.is_empty() == (confirmed == ended)
  }

  expect outbox.is_empty()
}
