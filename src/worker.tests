import random
import ./samples { job_of, random_suite, setup_of, test_of }
import ./split { split }
import ./suite { Millis, SuiteFile, Test, max_millis }

test "jobs run in order, each after the setups that are still cold" {
  sequence = Job { tests: [5, 3, 4], setups: [0, 1], estimate_ms: 3 }
  var worker = Worker([job_of(0, 1, [1]), sequence]), steps = List<Step>()
  while worker.start_job(0) {
    while worker.current_step() is some(step) {
      expect not worker.start_job(0)
      steps.push(step)
      worker.end_step(0)
    }
  }

  expect steps == [:setup(1), :test(0), :setup(0), :test(5), :test(3), :test(4)]
}

// A worker that began the first of these tests at time 0, and has the rest in its queue.
fn busy_with(tests: List<Test>, setup_ms: Millis = 0) -> (Suite, Worker) {
  suite = Suite(SuiteFile { setups: [setup_of("db", setup_ms)], tests })
  var worker = Worker(suite.jobs)
  expect worker.start_job(0)
  (suite, worker)
}

fn offered(suite: Suite, worker: Worker, now: Int, warm: List<Size> = []) -> List<Size> {
  taker = Load { finish: now, warm: Set.of(warm) }
  (offer, _) = worker.plan_offer(suite, now, taker) else return []
  offer.jobs.flat_map(job => job.tests).sorted()
}

test "a job's estimate is what's left of its step, or the overrun, and then its later steps" {
  (suite, worker) = busy_with([test_of("a", 30, ["db"]), test_of("queued", 500)], setup_ms: 20)
  (now, free_at) = each((0, 50), (19, 50), (20, 50), (21, 52), (max_millis, 2 * max_millis + 10))
  expect worker.free_at(suite, now) == free_at
}

test "an idle taker is offered the later half" {
  (suite, worker) = busy_with(List.filled_by(6, id => test_of("t{id}", 10)))
  expect offered(suite, worker, 0) == [3, 4, 5]
}

test "work stays if repeating its setup would cost as much as it saves" {
  (suite, before) = busy_with([test_of("a", 30, ["db"]), test_of("b", 10, ["db"])], setup_ms: 20)
  var worker = copy before
  worker.end_step(20)
  expect offered(suite, worker, 29) == [1]
  expect offered(suite, worker, 30) == []
  expect offered(suite, worker, 30, warm: [0]) == [1]
}

test "a job behind a test that overruns becomes worth moving" {
  (suite, worker) = busy_with([test_of("a", 10), test_of("b", 10, ["db"])], setup_ms: 5)
  expect offered(suite, worker, 10) == []
  expect offered(suite, worker, 11) == [1]
  expect worker.free_at(suite, 100) == 190
}

test "the jobs that a taker is set up for are preferred" {
  tests = [test_of("a", 1, ["db"]), test_of("b", 10, ["db"]), test_of("c", 10, ["web"])]
  suite = Suite(SuiteFile { setups: [setup_of("db", 5), setup_of("web", 5)], tests })
  var worker = Worker([Job { tests: [0], setups: [0, 1], estimate_ms: 1 }] + suite.jobs[1..])
  expect worker.start_job(0)
  worker.end_step(5)
  worker.end_step(10)
  expect offered(suite, worker, 10, warm: [0]) == [1]
  expect offered(suite, worker, 10, warm: [1]) == [2]
}

test "a test that's estimated at 0 neither blocks a move nor adds its setup to one" {
  tests = [test_of("a", 150), test_of("b", 100, ["db"]), test_of("skipped", 0, ["web"])]
  web_ms: Millis = each(100, 10)
  suite = Suite(SuiteFile { setups: [setup_of("db", 100), setup_of("web", web_ms)], tests })
  var worker = Worker([job_of(0, 150, [0, 1])] + suite.jobs[1..])
  expect worker.start_job(0)
  for _ in 0..2 { worker.end_step(0) }
  expect offered(suite, worker, 0) == [1]
}

test "an offer that arrives too late is declined" {
  (suite, before) = busy_with([test_of("a", 30), test_of("b", 10)])
  var giver = copy before, taker = Worker([])
  offer = giver.give(suite, 0, Load {}) else panic("b is worth moving")
  expect (offer.finish_if_kept, offer.finish_if_given) == (40, 30)
  expect taker.take_over(suite, 30, offer) is none
  expect taker.take_over(suite, 29, offer) == offer.jobs
  _ = giver.take_on(offer.jobs)
  expect giver.queue.jobs() == before.queue.jobs()
}

fn check_share(suite: Suite, worker: Worker, now: Int, taker: Load) {
  helps = List.filled_by(1 << worker.queue.jobs().size, mask => mask).any(mask => {
    (given, kept) = split(
      worker.queue.jobs(),
      List.filled_by(worker.queue.jobs().size, at => (mask >> at) % 2 == 1),
    )
    giver_finish = worker.free_at(suite, now) + work_ms(suite.setups, worker.warm, kept)
    taker_finish = taker.finish + work_ms(suite.setups, taker.warm, given)
    max(giver_finish, taker_finish) < worker.finish(suite, now)
  })

  expect (worker.plan_offer(suite, now, taker) is not none) == helps
}

test "something is offered whenever any share would help" (seed: Int) {
  suite = random_suite(seed)
  var rng = random.new(seed)
  var worker = Worker(suite.jobs.first_items(7))
  if not worker.start_job(0) { return }
  now = rng.below(5_000)
  warm = Set.of(List.filled_by(rng.below(3), _ => Size(rng.below(3))))
  check_share(suite, worker, now, Load { finish: now + rng.below(20_000), warm })
}

test "something is offered whenever any share would help, though many tests are estimated at 0" {
  var rng = random.new(1)
  for _ in 0..2_000 {
    setups = List.filled_by(3, id => setup_of("s{id}", rng.below(10)))
    tests = List.filled_by(6, id => {
      needs = setups.filter(_ => rng.below(3) == 0).map(setup => setup.name)
      test_of("t{id}", rng.below(2) * rng.below(10), needs)
    })

    suite = Suite(SuiteFile { setups, tests })
    var worker = Worker(suite.jobs)
    expect worker.start_job(0)
    warm = Set.of(List.filled_by(rng.below(3), _ => Size(rng.below(3))))
    check_share(suite, worker, 0, Load { finish: rng.below(30), warm })
  }
}

test "an offer saves only its tests' time once its giver has to run the setup anyway" {
  (suite, before) = busy_with([test_of("a", 30), test_of("b", 0, ["db"])], setup_ms: 20)
  var giver = copy before, taker = Worker([])
  first = giver.give(suite, 0, Load {}) else panic("b's setup is worth moving")
  expect giver.offer_of(suite, 0, first.jobs) == first

  _ = giver.take_on([job_of(2, 10, [0])])
  later = giver.offer_of(suite, 1, first.jobs)
  expect (later.finish_if_kept, later.finish_if_given) == (61, 60)
  expect taker.take_over(suite, 40, later) is none
  expect taker.take_over(suite, 39, later) == later.jobs
}

// Any one job, or the shortest few of those that need the same setups. These are positions in the
// queue.
fn plain_shares(queue: [Job]) -> List<List<Int>> {
  places = List.filled_by(queue.size, at => at)
  places.flat_map(at => {
    alike = places.filter(other => Set.of(queue[other].setups) == Set.of(queue[at].setups))
    shortest_first = alike.sorted_by(other => queue[other].estimate_ms)
    List.filled_by(alike.size, last => copy shortest_first[..last + 1]) + [[at]]
  })
}

fn check_against_plain_shares(suite: Suite, worker: Worker, now: Int, taker: Load) {
  chosen_finish = match worker.plan_offer(suite, now, taker) {
    some((offer, _)) =>
      max(offer.finish_if_given, taker.finish + work_ms(suite.setups, taker.warm, offer.jobs))
    none => worker.finish(suite, now)
  }

  for places in plain_shares(worker.queue.jobs()) {
    (given, kept) =
      split(worker.queue.jobs(), List.filled_by(worker.queue.jobs().size, at => places.has(at)))
    giver_finish = worker.free_at(suite, now) + work_ms(suite.setups, worker.warm, kept)
    taker_finish = taker.finish + work_ms(suite.setups, taker.warm, given)
    expect chosen_finish <= max(giver_finish, taker_finish)
  }
}

// The durations differ by orders of magnitude, many are equal, and the queue is in no order.
test "a chosen share is never worse than a plain one" {
  var rng = random.new(1)
  for _ in 0..2_000 {
    setups = List.filled_by(rng.below(4), id => setup_of("s{id}", rng.below(6).pow(4)))
    tests = List.filled_by(2 + rng.below(14), id => {
      needs = setups.filter(_ => rng.below(3) == 0).map(setup => setup.name)
      test_of("t{id}", rng.below(6).pow(rng.below(5)), needs)
    })

    suite = Suite(SuiteFile { setups, tests, sequences: [tests[..2].map(own => own.name)] })
    var jobs = copy suite.jobs
    rng.shuffle(edit jobs)
    var worker = Worker(jobs)
    expect worker.start_job(0)
    now = rng.below(100)
    warm = Set.of(List.filled_by(rng.below(3), _ => Size(rng.below(3))))
    check_against_plain_shares(suite, worker, now, Load { finish: now + rng.below(500), warm })
  }
}

test "a load is what adding up the queue would give, however the queue has changed" (seed: Int) {
  suite = random_suite(seed)
  var rng = random.new(seed), worker = Worker(suite.jobs.first_items(3))
  for _ in 0..40 {
    match rng.below(3) {
      0 => _ = worker.take_on(suite.jobs.filter(_ => rng.below(8) == 0))
      1 => _ = worker.give(suite, 0, Load {})
      else => if not worker.start_job(0) and not worker.is_idle() { worker.end_step(0) }
    }

    var expected = Load { finish: worker.free_at(suite, 0), warm: worker.warm }
    for job in worker.queue.jobs() { expected.add(suite.setups, job) }
    expect worker.load(suite, 0) == expected
  }
}
