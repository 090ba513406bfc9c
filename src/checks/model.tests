// A slow model of each runner's estimate, rebuilt from its timeline. It shares no code with the
// runners, so that one slip can't change both.
import ../report { Run }
import ../simulation { History, Timeline }
import ../suite { Job, SuiteFile, Test }
import ../worker { Offer }
import ./seen { Seen, is_given_up, tests_in }

data Model {
  unstarted: List<Size>,
  begun: List<Size> = [],
  set_up: List<Text> = [],
  latest: Seen? = none,
}

fn counted_ms(own: Test) -> Int {
  if own.estimate_ms == 0 { 1 } else { own.estimate_ms }
}

fn Model.unstarted_ms(self, file: SuiteFile) -> Int {
  var total = 0
  for id in @unstarted { total += counted_ms(file.tests[id]) }
  for setup in file.setups {
    is_needed = @unstarted.any(id => file.tests[id].setups.has(setup.name))
    if is_needed and not @set_up.has(setup.name) { total += setup.estimate_ms }
  }

  total
}

// Returns when the runner could expect its latest step to end. If that ends this very millisecond,
// the timeline doesn't say whether it knew that yet.
fn Model.step_ends(self, file: SuiteFile, now: Int) -> List<Int> {
  run = @latest else return [now]
  due = run.start + match run.step {
    :setup(id) => file.setups[id].estimate_ms
    :test(id) => counted_ms(file.tests[id])
  }

  running = if now <= due { due } else { now + (now - due) }
  if now < run.end { [running] } else if now > run.end { [now] } else { [running, now] }
}

// Returns the estimates that the runner could hold.
fn Model.finishes(self, file: SuiteFile, now: Int) -> List<Int> {
  @step_ends(file, now).map(end => end + @unstarted_ms(file))
}

fn Model.new_tests(self, jobs: [Job]) -> List<Size> {
  tests_in(jobs).filter(id => not @unstarted.has(id) and not @begun.has(id))
}

fn Model.holding(self, jobs: [Job]) -> Model {
  Model { ..self, unstarted: @unstarted + @new_tests(jobs) }
}

// A line that counts tests is printed only if there are some, and they're all new to the runner.
fn Model.take_on(edit self, jobs: [Job]) {
  expect not jobs.is_empty() and @new_tests(jobs) == tests_in(jobs)
  @unstarted.extend(tests_in(jobs))
}

fn Model.remove(edit self, id: Size) {
  @unstarted.remove(@unstarted.find(id) else panic("a runner used a test that it didn't hold"))
}

// How a runner stood between two entries of its timeline.
data Span { from: Int, until: Int, model: Model }

fn check_moves(file: SuiteFile, history: History, runner: Size) -> List<Span> {
  timeline = history.timelines[runner]
  var model = Model { unstarted: tests_in(timeline.dealt) }, spans = List<Span>(), from = 0
  var offers_not_back = 0
  for entry in timeline.entries {
    spans.push(Span { from, until: entry.at, model })
    from = entry.at
    match entry.activity {
      :ran(Run { step, end, .. }) | :cut_short(step, end) => {
        model.latest = Seen { runner: 0, step, start: entry.at, end, outcome: :pass }
        match step {
          :setup(id) => model.set_up.push(file.setups[id].name)
          :test(id) => {
            model.remove(id)
            model.begun.push(id)
          }
        }
      }
      :decided(:offered(_, offer)) => {
        expect model.finishes(file, entry.at).has(offer.finish_if_kept)
        for id in tests_in(offer.jobs) { model.remove(id) }
        offers_not_back += 1
        expect model.finishes(file, entry.at).has(offer.finish_if_given)
      }
      :decided(:accepted(_, offer, taken, finish)) => {
        expect tests_in(taken) == model.new_tests(offer.jobs)
        model.take_on(taken)
        expect model.finishes(file, entry.at).has(finish)
        expect finish < offer.finish_if_kept and offer.finish_if_given < offer.finish_if_kept
      }
      :decided(:took_back(_, jobs, _)) => {
        model.take_on(jobs)
        offers_not_back -= 1
      }
      :decided(:declined(_, offer, :no_gain)) => {
        finishes = model.holding(offer.jobs).finishes(file, entry.at)
        expect finishes.any(finish => max(finish, offer.finish_if_given) >= offer.finish_if_kept)
      }
      :decided(:declined(_, _, :own_offer_open)) => expect offers_not_back > 0
      :decided(:rescued(jobs)) => model.take_on(jobs)
      :crashed(_) => {}
      :decided(:gave_up(_) | :heard_again(_)) => panic("only the collector gives runners up")
    }
  }

  expect model.unstarted.is_empty() or is_given_up(history, runner)
  spans + [Span { from, until: history.ended_at, model }]
}

// Whether both of the offer's figures were this runner's estimates at one moment in a period.
fn Span.bears_out(self, file: SuiteFile, offer: Offer, from: Int, until: Int) -> Bool {
  if until < @from or @until < from { return false }
  step_end = offer.finish_if_given - @model.unstarted_ms(file)
  if offer.finish_if_kept != step_end + @model.holding(offer.jobs).unstarted_ms(file) {
    return false
  }

  for now in max(from, @from)..=min(until, @until) {
    if @model.step_ends(file, now).has(step_end) { return true }
  }

  false
}

// A taker says yes or no by estimates that the giver held at most `max_age` before.
fn check_news(file: SuiteFile, timeline: Timeline, spans: [List<Span>], max_age: Int) {
  for entry in timeline.entries {
    :decided(:accepted(giver, offer, _, _) | :declined(giver, offer, _)) =
      entry.activity else continue
    expect spans[giver].any(span => span.bears_out(file, offer.value, entry.at - max_age, entry.at))
  }
}

// Every figure that a move was offered, accepted or declined by is one that the model gives.
pub fn check_estimates(file: SuiteFile, history: History, max_age: Int) {
  spans = List.filled_by(history.timelines.size, runner => check_moves(file, history, runner))
  for timeline in history.timelines { check_news(file, timeline, spans, max_age) }
}
