// Drives the runners, the collector and the network on a simulated clock.
import random
import ./accounts {
  accounts_for, answers_are_past, ends_due, ends_truly, has_result, holds, is_in_hand, is_real,
  is_truthful, stands_behind_runs, tells_of_real_runs, turn_loses_no_test,
}
import ./division { divide, is_dealt }
import ./network { Conditions, Network, Node, Percent, Traffic }
import ./protocol { Event, Message, Note, Pool, Turn }
import ./reality { Reality }
import ./report { Record, Row, Run, Step }
import ./runner { Runner }
import ./suite { Job, Millis, Suite, has_test }
import ./watch { Watch }

// Each runner takes memory and time to simulate, even if it has nothing to run.
pub const max_runners = 10_000

pub type RunnerCount = Int where it <= max_runners

pub data Settings {
  runner_count: RunnerCount,
  conditions: Conditions = Conditions {},
  drift: Percent = 0,
  seed: Int = 1,
  lost_after: Millis? = none,
} where runner_count >= 1

pub type Activity =
  | ran(Run)
  | cut_short(step: Step, end: Int)
  | decided(Note)
  | crashed(during: Step?)

pub data Entry { at: Int, activity: Activity }

// What a runner really did, as seen from outside, whatever it reported. A given-up runner's last
// step may end after the report is final.
pub data Timeline { dealt: List<Job>, entries: List<Entry> = [] }

pub data History {
  record: Record,
  rows: List<Row>,
  timelines: List<Timeline>,
  lost_after: Millis?,
  collector_log: List<Entry>,
  traffic: Traffic,
  ended_at: Int,
  finish_without_transfers: Int,
}

// Whether this is a step that's still running when the report is final.
pub fn History.outlasts_report(self, entry: Entry) -> Bool {
  entry.activity is :ran(Run { end, .. }) | :cut_short(_, end) and end > @ended_at
}

// Events at the same time happen in the order of their `serial`.
pub data Scheduled { at: Int, serial: Int, node: Node, event: Event }

fn is_earlier(a: Scheduled, b: Scheduled) -> Bool { (a.at, a.serial) < (b.at, b.serial) }

type World {
  pool: Pool,
  runners: List<Runner>,
  record: Record,
  watch: Watch?,
  network: Network,
  reality: Reality,
  timelines: List<Timeline>,
  collector_log: List<Entry> = [],
  agenda: Heap<Scheduled> = Heap(),
  events_scheduled: Int = 0,
  now: Int = 0,
}
  claim @timelines.size == @runners.size and every id, runner in @runners { runner.id == id }
  // No test is lost. With --lost-after, the collector may be all that has one in hand.
  claim if @pool.lost_after is none {
    every id in 0..@record.tests.size {
      @record.skipped.has(id) or is_in_hand(@runners, @record, id)
    }
  }
  claim every next in @agenda.items() { is_truthful(@runners, @record, next.node, next.event) }
  claim answers_are_past(@runners)
  claim every runner in @runners { stands_behind_runs(runner, @record) }
  // No outcome is lost.
  claim every id, runner in @runners {
    if runner.worker.is_idle() {
      id < @timelines.size and accounts_for(runner, @record, @timelines[id], none)
    }
  }
  claim every next in @agenda.items() {
    ends_truly(@runners, @record, @timelines, next.node, next.event)
  }
  claim every id: Size { ends_due(@agenda.items(), id) <= 1 }
  // No step ends on a runner that has crashed.
  claim every id, timeline in @timelines {
    every entry in timeline.entries {
      if entry.activity is :ran(Run { end, .. })
          and @network.conditions.crashes.get(id) is some(at) {
        end < at
      }
    }
  }
  claim every method { identical(@network.conditions, old @network.conditions) }
  // No run is made up.
  claim every run: Run {
    if @record.has(run) { is_real(@timelines, run) }
  }
  claim every runner in @runners {
    every run in runner.outbox.held() { is_real(@timelines, run) }
  }
  claim every next in @agenda.items() {
    tells_of_real_runs(@runners, @timelines, next.at, next.node, next.event)
  }

pub fn run_suite(suite: Suite, settings: Settings) -> History {
  // The report has one row for each test, which is a failure just if a recorded run of it failed.
  claim result.rows.size == suite.tests.size
  claim every id, row in result.rows {
    row.test_id == id
      and (row.outcome == :fail) == any run in result.record.tests[id] { run.outcome == :fail }
  }

  // A test is without a run, and without an outcome, just if it's skipped.
  claim every id, row in result.rows {
    result.record.tests[id].is_empty() == suite.skipped.has(id)
      and (row.outcome is none) == suite.skipped.has(id)
  }

  // Whoever crashes or is given up, each job has a reported run that's whole.
  claim every job in suite.jobs { result.record.is_whole(job) }

  // If nobody can be given up, a failure that really happened, on any runner, is in the report.
  claim if settings.lost_after is none {
    every timeline in result.timelines {
      every entry in timeline.entries {
        if entry.activity is :ran(Run { step: :test(id), outcome: :fail, .. }) {
          id < result.rows.size and result.rows[id].outcome == :fail
        }
      }
    }
  }

  // No result or duration is made up.
  claim every run: Run {
    if result.record.has(run) { is_real(result.timelines, run) }
  }

  // Nothing is reported of a step that hadn't ended before its runner crashed.
  claim every run: Run {
    if result.record.has(run) and settings.conditions.crashes.get(run.runner) is some(at) {
      run.end < at
    }
  }

  var world = World(suite, settings), bookmark = Bookmark {}
  while not world.is_final(suite, edit bookmark) { world.advance(suite) }

  world.log_crashes(settings.conditions.crashes)

  // Every other test is in a job, so only a skipped one could cause this panic.
  prove every id in 0..suite.tests.size {
    if not suite.skipped.has(id) { world.record.tests[id].size > 0 }
  } by {
    has_result(suite, world.record, id)
  }

  rows = world.record.rows() else panic("a skipped test was run")
  lengths = world.timelines.map(timeline => world.reality.total_duration(timeline.dealt))
  finish_without_transfers = lengths.max() else 0
  History {
    record: world.record,
    rows,
    timelines: world.timelines,
    lost_after: settings.lost_after,
    collector_log: world.collector_log,
    traffic: world.network.traffic,
    ended_at: world.now,
    finish_without_transfers,
  }
}

fn World.new(suite: Suite, settings: Settings) -> World {
  claim result.record.tests.size == suite.tests.size
  claim identical(result.record.skipped, suite.skipped)
  claim (result.watch is none) == (settings.lost_after is none)
  claim identical(result.network.conditions, settings.conditions)
  claim result.is_watched_truly(suite)

  runner_count = settings.runner_count
  queues = divide(suite, runner_count)
  runners = List.filled_by(runner_count, id => Runner(id, queues[id]))
  prove every id in 0..suite.tests.size {
    if not suite.skipped.has(id) {
      any holder: Size { holds(runners, holder, id) }
    }
  } by {
    is_dealt(suite, queues, id)
  }

  round_trip_ms = 2 * settings.conditions.max_delay_ms + 1
  var world = World {
    pool: Pool { runner_count, round_trip_ms, lost_after: settings.lost_after },
    runners,
    record: Record(suite),
    watch: settings.lost_after.map(ms => Watch(suite, queues, ms)),
    network: Network(settings.conditions, random.stream(settings.seed, 0)),
    reality: Reality(suite, settings.drift, settings.seed),
    timelines: queues.map(dealt => Timeline { dealt }),
  }

  for id in 0..runner_count { world.schedule(0, :runner(id), :boot) }
  world.schedule(0, :collector, :boot)
  world
}

// The job and the runner that the report was last found waiting for. They're looked at first, so
// that most events don't take a pass over either list.
data Bookmark { job: Size = 0, runner: Size = 0 }

spec fn Bookmark.is_true_to(self, suite: Suite, record: Record) -> Bool {
  every at, job in suite.jobs { at >= @job or record.is_whole(job) }
}

fn World.is_final(self, suite: Suite, edit bookmark: Bookmark) -> Bool {
  proved require bookmark.is_true_to(suite, @record)
  claim bookmark.is_true_to(suite, @record)

  // The report waits for every job, and for every runner that isn't given up, and for nothing else.
  claim result
    == ((every job in suite.jobs { @record.is_whole(job) })
      and every id, runner in @runners { runner.is_settled() or @has_given_up(id) })

  // So it has all that those runners did.
  claim every id, timeline in @timelines {
    every entry in timeline.entries {
      if result and not @has_given_up(id) and entry.activity is :ran(Run { step, outcome, .. }) {
        any run: Run {
          run.step == step and run.outcome == outcome and @record.has(run)
        }
      }
    }
  }

  // If nobody can be given up, the runners don't settle while a test that isn't skipped is without
  // a result.
  claim if @pool.lost_after is none and every runner in @runners { runner.is_settled() } {
    every id, runs in @record.tests { runs.size > 0 or @record.skipped.has(id) }
  }

  while bookmark.job < suite.jobs.size {
    if not @record.has_whole_run(suite.jobs[bookmark.job]) { return false }
    bookmark.job += 1
  }

  if @waits_for(@runners[bookmark.runner]) { return false }
  bookmark.runner = @runners.find_where(runner => @waits_for(runner)) else return true
  false
}

spec fn World.has_given_up(self, id: Int) -> Bool {
  @watch is some(watch) and watch.is_given_up.get(id) == true
}

fn World.waits_for(self, runner: Runner) -> Bool {
  not runner.is_settled() and not (@watch is some(watch) and watch.is_given_up[runner.id])
}

spec fn World.is_watched_truly(self, suite: Suite) -> Bool {
  if @watch is some(watch) { watch.is_true_to(suite, @record) } else { true }
}

fn World.advance(edit self, suite: Suite) {
  proved require @is_watched_truly(suite)
  claim @is_watched_truly(suite)
  claim @record.tests.size == old @record.tests.size and (@watch is none) == (old @watch is none)
  claim identical(@record.skipped, old @record.skipped)

  // What has reached the collector is never erased.
  claim every id, runs in old @record.tests {
    every run in runs { @record.tests[id].has(run) }
  }

  next = @agenda.pop(is_earlier) else panic("the report is waiting for nothing")
  @now = next.at
  if @network.crash_by(next.node, @now) is not none { return }

  match next.node {
    :runner(id) => @give_turn(suite, id, next.event)
    :collector => {
      @collect(next.event)
      @keep_watch(suite, next.event)
    }
  }
}

// A crashed runner is given no more turns, so it still stands as the crash left it.
fn World.log_crashes(edit self, crashes: Map<Size, Millis>) {
  claim identical(self, World { ..old self, timelines: @timelines })

  for id, at in crashes {
    if at > @now { continue }
    during = @runners[id].worker.current_step()
    @timelines[id].entries.push(Entry { at, activity: :crashed(during) })
  }
}

// The collector records each batch and confirms it, as often as it arrives.
fn World.collect(edit self, event: Event) {
  proved require is_truthful(@runners, @record, :collector, event)
  proved require tells_of_real_runs(@runners, @timelines, @now, :collector, event)
  claim if event is :received(_, :results(_, runs)) {
    every run in runs.value { @record.has(run) }
  }

  :received(from, :results(batch, runs)) = event else return
  for at, run in runs.value {
    invariant every kept: Run {
      @record.has(kept) == (runs.value[..at].has(kept) or (old @record).has(kept))
    }

    @record.add(run)
  }

  @send(:collector, from, :recorded(batch))
}

fn World.keep_watch(edit self, suite: Suite, event: Event) {
  proved require @is_watched_truly(suite)
  claim @is_watched_truly(suite)

  edit watch = @watch else return
  var turn = Turn { now: @now, pool: @pool }
  watch.handle(edit turn, suite, @record, event)
  for action in turn.actions {
    match action {
      :send(to, message) => @send(:collector, to, message)
      :set_timer(at, timer) => @schedule(at, :collector, :timer(timer))
      :note(note) => @collector_log.push(Entry { at: @now, activity: :decided(note) })
      :begin(_) | :send_offer(_) => panic("only a runner runs steps and makes offers")
    }
  }
}

fn World.give_turn(edit self, suite: Suite, id: Size, event: Event) {
  proved require is_truthful(@runners, @record, :runner(id), event)
  proved require ends_truly(@runners, @record, @timelines, :runner(id), event)
  proved require tells_of_real_runs(@runners, @timelines, @now, :runner(id), event)
  proved require if event is :step_ended(_) { ends_due(@agenda.items(), id) == 0 }

  var turn = Turn { now: @now, pool: @pool }
  @runners[id].handle(edit turn, suite, event)
  prove every next in @agenda.items() { is_truthful(@runners, @record, next.node, next.event) }
  prove every holder: Size {
    every own: Size {
      if @pool.lost_after is none and holds(old @runners, holder, own) {
        is_in_hand(@runners, @record, own)
      }
    }
  } by {
    turn_loses_no_test(old @runners, @runners, @record, id, event, holder, own)
  }

  for done, action in turn.actions {
    invariant turn.actions[done..].count(next => next is :begin(_)) + ends_due(@agenda.items(), id)
      <= 1
    invariant if turn.actions[done..].count(next => next is :begin(_)) > 0 {
      id < @runners.size and accounts_for(@runners[id], @record, @timelines[id], none)
    }

    invariant id < @runners.size
      and every other in turn.actions { @runners[id].stands_by(@now, other) }

    match action {
      :begin(step) => @begin(suite, id, step)
      :send(to, message) => @send(:runner(id), to, message)
      :send_offer(taker) => @send_offer(suite, id, taker)
      :set_timer(at, timer) => @schedule(at, :runner(id), :timer(timer))
      :note(note) => @timelines[id].entries.push(Entry { at: @now, activity: :decided(note) })
    }
  }
}

fn World.begin(edit self, suite: Suite, id: Size, step: Step) {
  proved require id < @runners.size and @runners[id].worker.current_step() == step
  proved require @runners[id].worker.step_start == @now
  proved require accounts_for(@runners[id], @record, @timelines[id], none)
  proved require ends_due(@agenda.items(), id) == 0

  end = @now + @reality.duration(step)
  if @network.crash_by(:runner(id), end) is some(crash) {
    @timelines[id].entries.push(Entry { at: @now, activity: :cut_short(step, crash) })
    return
  }

  outcome = @reality.next_outcome(suite, step)
  run = Run { runner: id, serial: @runners[id].runs_ended, step, start: @now, end, outcome }
  @timelines[id].entries.push(Entry { at: @now, activity: :ran(run) })
  @schedule(end, :runner(id), :step_ended(outcome))
}

// No step's end has been scheduled since `before`.
spec fn World.ends_as(self, before: World) -> Bool {
  every id: Size {
    ends_due(@agenda.items(), id) == ends_due(before.agenda.items(), id)
  }
}

fn World.send(edit self, from: Node, to: Node, message: Message) {
  proved require is_truthful(@runners, @record, to, :received(from, message))
  proved require tells_of_real_runs(@runners, @timelines, @now, to, :received(from, message))
  claim @ends_as(old self)

  for arrival in @network.carry(from, to, @now) { @schedule(arrival, to, :received(from, message)) }
}

// Only a copy that will arrive is written out. Its estimates take a pass over the giver's queue,
// and a long outage can lose millions of copies.
fn World.send_offer(edit self, suite: Suite, giver: Size, taker: Size) {
  claim @ends_as(old self)

  for arrival in @network.carry(:runner(giver), :runner(taker), @now) {
    message = @runners[giver].write_offer(suite, @now, taker)
    @schedule(arrival, :runner(taker), :received(:runner(giver), message))
  }
}

fn World.schedule(edit self, at: Int, node: Node, take event: Event) {
  proved require is_truthful(@runners, @record, node, event)
  proved require ends_truly(@runners, @record, @timelines, node, event)
  proved require tells_of_real_runs(@runners, @timelines, at, node, event)
  proved require if node is :runner(id) and event is :step_ended(_) {
    ends_due(@agenda.items(), id) == 0
  }

  claim if old event is not :step_ended(_) { @ends_as(old self) }

  @agenda.push(Scheduled { at, serial: @events_scheduled, node, event }, is_earlier)
  @events_scheduled += 1
}
