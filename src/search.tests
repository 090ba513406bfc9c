import ./protocol { Message, Pool }

fn turn_at(now: Int, runner_count: Int) -> Turn {
  Turn { now, pool: Pool { runner_count, round_trip_ms: 10 } }
}

fn recipients(turn: Turn, sent: Message) -> List<Size> {
  turn.actions.filter_map(action => {
    if action is :send(:runner(to), message) and message == sent { to } else { none }
  })
}

test "the request goes to the peer that would finish last" {
  var search = Search(1), turn = turn_at(0, 4)
  search.start(edit turn, Set())
  expect recipients(turn, :poll(Set())) == [2, 3, 0]

  search.hear_quote(2, 500)
  search.hear_quote(3, 900)
  search.hear_quote(0, 700)
  search.wake(edit turn, Set(), 1)
  expect recipients(turn, :request(Set())) == [3]
}

test "a runner that has found work requests no more" {
  var search = Search(1), turn = turn_at(0, 4)
  search.start(edit turn, Set())
  search.hear_quote(2, 500)
  search.stop()
  search.wake(edit turn, Set(), 1)
  expect recipients(turn, :request(Set())) == []
}

test "a large pool is polled in parts, until every peer has been asked" {
  var search = Search(0), turn = turn_at(0, 33)
  search.start(edit turn, Set())
  expect recipients(turn, :poll(Set())).size == 16
  for serial in 1..=2 { search.wake(edit turn, Set(), serial) }
  expect recipients(turn, :poll(Set())) == List.filled_by(32, at => Size(at + 1))
}
