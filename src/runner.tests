import ./protocol { Action, Pool }
import ./samples { job_of, test_of }
import ./suite { SuiteFile }

const unwatched = Pool { runner_count: 3, round_trip_ms: 10 }
const watched = Pool { ..unwatched, lost_after: 1_000 }

fn Runner.react(
  edit self,
  now: Int,
  event: Event,
  pool: Pool = unwatched,
) -> ignorable List<Action> {
  var turn = Turn { now, pool }
  suite = Suite(SuiteFile { tests: [test_of("a", 100), test_of("b", 50)] })
  @handle(edit turn, suite, event)
  turn.actions.map(action => match action {
    :send_offer(taker) => Action.send(:runner(taker), @write_offer(suite, now, taker))
    else => action
  })
}

// Returns the start time of each run that's sent to the collector.
fn reported(actions: [Action]) -> List<Int> {
  actions.flat_map(action => match action {
    :send(:collector, :results(_, runs)) => runs.value.map(run => run.start)
    else => List<Int>()
  })
}

test "results are sent again until their own batch is confirmed" {
  var runner = Runner(0, [job_of(0, 5), job_of(1, 5)])
  expect runner.react(0, :boot) == [:begin(:test(0))]
  expect reported(runner.react(5, :step_ended(:pass))) == [0]
  expect reported(runner.react(10, :step_ended(:fail))) == []
  expect reported(runner.react(15, :timer(:resend_results(1)))) == [0]
  expect reported(runner.react(16, :received(:collector, :recorded(1)))) == [5]

  // A second copy of the first confirmation doesn't confirm the second batch.
  runner.react(17, :received(:collector, :recorded(1)))
  expect not runner.is_settled()
  expect reported(runner.react(25, :timer(:resend_results(1)))) == []
  expect reported(runner.react(26, :timer(:resend_results(2)))) == [5]

  runner.react(27, :received(:collector, :recorded(2)))
  expect runner.is_settled()
}

fn sent_to(peer: Size, actions: [Action]) -> List<Message> {
  actions.filter_map(action => {
    if action is :send(:runner(to), message) and to == peer { message } else { none }
  })
}

// Runner 0 is running test 0, and has just offered test 1 to runner 1.
fn giver_with_offer() -> (Runner, Message) {
  var giver = Runner(0, [job_of(0, 100), job_of(1, 50)])
  giver.react(0, :boot)
  expect sent_to(1, giver.react(0, :received(:runner(1), :poll(Set())))) == [:quote(150)]
  [offer] =
    sent_to(1, giver.react(0, :received(:runner(1), :request(Set())))) else panic("no offer")
  (giver, offer)
}

test "a second copy of an offer is accepted again, but its jobs aren't queued again" {
  (_, offer) = giver_with_offer()
  var taker = Runner(1, [])
  actions = taker.react(5, :received(:runner(0), offer))
  expect actions.has(:begin(:test(1))) and sent_to(0, actions) == [:answer(1, true)]
  expect taker.react(200, :received(:runner(0), offer)) == [:send(:runner(0), :answer(1, true))]
  expect taker.worker.queue.jobs().is_empty()
}

test "an offer that no longer helps is declined, and its jobs go back to the giver" {
  (before, offer) = giver_with_offer()
  var giver = copy before, taker = Runner(1, [])
  expect sent_to(0, taker.react(100, :received(:runner(0), offer)))
    == [:answer(1, false), :poll(Set())]
  for _ in 0..2 { giver.react(105, :received(:runner(1), :answer(1, false))) }
  expect giver.worker.queue.jobs() == [job_of(1, 50)] and taker.is_settled()
}

test "offered jobs aren't offered to anyone else, and an old answer doesn't release them" {
  var giver = giver_with_offer().0
  expect giver.react(1, :received(:runner(each(1, 2)), :request(Set()))) == []
  giver.react(2, :received(:runner(1), :answer(1, false)))
  giver.react(3, :received(:runner(1), :request(Set())))
  giver.react(4, :received(:runner(1), :answer(1, each(true, false))))
  expect giver.giver.has_open_offers() and giver.worker.queue.jobs().is_empty()
}

test "an unanswered offer is repeated while the giver is busy, and then taken back" {
  (before, offer) = giver_with_offer()
  var giver = copy before
  for now in 10..100 by 10 {
    expect sent_to(1, giver.react(now, :timer(:resend_offer(1, 1)))) == [offer]
  }

  giver.react(100, :step_ended(:pass))
  giver.react(100, :received(:collector, :recorded(1)))
  expect not giver.is_settled()
  expect giver.react(100, :timer(:resend_offer(1, 1))).has(:begin(:test(1)))
}

fn Runner.resend(edit self, now: Int) -> Message {
  [offer] = sent_to(1, @react(now, :timer(:resend_offer(1, 1)))) else panic("no offer")
  offer
}

test "a resent offer that only ties is declined, and one that gains a millisecond is accepted" {
  // The giver's test was due at 100, so at 105 it expects to finish at 160 with the offered one.
  var giver = giver_with_offer().0, taker = Runner(1, [])
  (arrival, is_accepted) = each((109, true), (110, false))
  actions = taker.react(arrival, :received(:runner(0), giver.resend(105)))
  expect sent_to(0, actions)[0] == :answer(1, is_accepted)
}

test "the first answer stands, though a later copy of the offer has better figures" {
  (before, first) = giver_with_offer()
  var giver = copy before, taker = Runner(1, [])
  (arrival, is_accepted) = each((5, true), (100, false))
  taker.react(arrival, :received(:runner(0), first))
  if is_accepted { taker.react(55, :step_ended(:pass)) }
  expect taker.react(300, :received(:runner(0), giver.resend(299)))
    == [:send(:runner(0), :answer(1, is_accepted))]
  expect taker.worker.queue.jobs().is_empty()
}

test "an answer closes only its own taker's offer" {
  var giver = Runner(0, [job_of(0, 100), job_of(1, 50), job_of(2, 50), job_of(3, 50)])
  giver.react(0, :boot)
  for taker in [Size(1), 2] { giver.react(0, :received(:runner(taker), :request(Set()))) }
  [first, second] = giver.giver.open.values() else panic("each taker is offered something")

  // Runner 2 can't answer for runner 1.
  giver.react(1, :received(:runner(2), :answer(first.serial, each(true, false))))
  expect giver.giver.open.values() == [first, second]
  giver.react(2, :received(:runner(1), :answer(first.serial, each(true, false))))
  expect giver.giver.open.values() == [second]
}

test "two givers' offers with the same serial each get their own answer" {
  (_, offer) = giver_with_offer()
  var taker = Runner(1, [])
  expect sent_to(0, taker.react(5, :received(:runner(0), offer))) == [:answer(1, true)]
  other = Frozen.of(Offer { jobs: [job_of(2, 50)], finish_if_kept: 150, finish_if_given: 100 })
  expect sent_to(2, taker.react(80, :received(:runner(2), :offer(1, other)))) == [:answer(1, false)]
  expect sent_to(0, taker.react(81, :received(:runner(0), offer))) == [:answer(1, true)]
}

test "a giver that falls idle still sends its offer five times before it gives up" {
  var giver = giver_with_offer().0
  giver.react(1, :step_ended(:pass))
  for now in 10..=40 by 10 { expect giver.resend(now) is :offer(1, _) }
  expect giver.react(50, :timer(:resend_offer(1, 1))).has(:begin(:test(1)))
}

test "an idle runner looks for work and accepts it only once its own offer is answered" {
  var runner = giver_with_offer().0
  expect sent_to(2, runner.react(1, :step_ended(:pass))) == []

  offer = Frozen.of(Offer { jobs: [job_of(0, 100)], finish_if_kept: 900, finish_if_given: 800 })
  expect runner.react(2, :received(:runner(2), :offer(1, offer)))
    == [:note(:declined(2, offer, :own_offer_open)), :send(:runner(2), :answer(1, false))]

  expect sent_to(2, runner.react(3, :received(:runner(1), :answer(1, true)))) == [:poll(Set())]
  expect sent_to(2, runner.react(4, :received(:runner(2), :offer(2, offer)))) == [:answer(2, true)]
}

fn news_in(actions: [Action]) -> List<Whereabouts> {
  actions.flat_map(action => match action {
    :send(:collector, :heartbeat(_, news)) => news.map(item => item.value)
    else => List<Whereabouts>()
  })
}

test "both sides tell the collector of a transfer at once, and until it's confirmed" {
  (before, offer) = giver_with_offer()
  var giver = copy before, taker = Runner(1, [])
  news = Whereabouts { holder: 1, jobs: [job_of(1, 50)], since: 5 }
  expect news_in(taker.react(5, :received(:runner(0), offer), watched)) == [news]
  expect news_in(taker.react(6, :received(:runner(0), offer), watched)) == []
  expect news_in(giver.react(9, :received(:runner(1), :answer(1, true)), watched))
    == [Whereabouts { ..news, since: 1 }]

  // Only the latest heartbeat is sure to have had all the news.
  expect news_in(taker.react(15, :timer(:heartbeat(1)), watched)) == [news]
  taker.react(16, :received(:collector, :heard(1)), watched)
  expect news_in(taker.react(25, :timer(:heartbeat(2)), watched)) == [news]
  expect taker.react(26, :received(:collector, :heard(3)), watched)
    == [:set_timer(226, :heartbeat(4))]
  expect taker.react(226, :timer(:heartbeat(4)), watched).has(:send(:collector, :heartbeat(5, [])))
}

test "a rescue skips jobs that are queued or begun, and a late copy of it adds nothing" {
  var runner = Runner(0, [job_of(0, 100), job_of(1, 50)])
  runner.react(0, :boot)
  jobs: List<Job> = [job_of(0, 100), job_of(1, 50), job_of(2, 50)]
  order = Event.received(:collector, :rescue(1, Frozen.of(jobs)))
  expect runner.react(1, order, watched)
    == [:note(:rescued([job_of(2, 50)])), :send(:collector, :rescuing(1))]

  runner.react(2, :received(:runner(1), :request(Set())))
  expect runner.worker.queue.jobs() == []
  expect runner.react(3, order, watched) == [:send(:collector, :rescuing(1))]
}

test "an offer's jobs that are queued or begun aren't taken on, and cost the taker nothing" {
  var taker = Runner(1, [job_of(0, 100), job_of(1, 50)])
  taker.react(0, :boot)
  jobs: List<Job> = [job_of(0, 100), job_of(2, 10), job_of(1, 50)]
  offer = Frozen.of(Offer { jobs, finish_if_kept: 161, finish_if_given: 1 })
  actions = taker.react(1, :received(:runner(0), :offer(1, offer)), watched)
  expect actions.has(:note(:accepted(0, offer, [job_of(2, 10)], 160)))
  expect taker.worker.queue.jobs() == [job_of(1, 50), job_of(2, 10)]

  // The giver drops them all, so they're all to be rescued if the taker falls silent.
  expect news_in(actions) == [Whereabouts { holder: 1, jobs, since: 1 }]
}

test "a job that's rescued while it's on offer isn't taken back, or counted twice in the offer" {
  var giver = giver_with_offer().0
  giver.react(1, :received(:collector, :rescue(1, Frozen.of([job_of(1, 50)]))), watched)
  expect giver.resend(10) is :offer(_, offer)
    and (offer.finish_if_kept, offer.finish_if_given) == (150, 150)
  expect giver.react(15, :received(:runner(1), :answer(1, false))) == []
  expect giver.worker.queue.jobs() == [job_of(1, 50)] and not giver.giver.has_open_offers()
}
