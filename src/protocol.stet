// What nodes say to each other, and how a runner's rules meet the world: they're given an event,
// and answer with actions.
import ./cost { Load }
import ./network { Node }
import ./report { Run, Step }
import ./suite { Job, Outcome }
import ./worker { Offer }

// Any of these may be lost, repeated or overtaken. Large parts are frozen, so a resend is cheap.
pub type Message =
  | results(batch: Int, runs: Frozen<List<Run>>)  // to the collector, until it answers
  | recorded(batch: Int)
  | poll(warm: Set<Size>)     // "I'm idle, and have these setups. Could I help you?"
  | quote(finish: Int)        // "Yes, and this is my estimated finish."
  | request(warm: Set<Size>)  // "You're the latest to finish, so make me an offer."
  | offer(serial: Int, Frozen<Offer>)
  | answer(serial: Int, is_accepted: Bool)
  // The rest pass between a runner and the collector, and only with --lost-after.
  | heartbeat(serial: Int, List<Frozen<Whereabouts>>)
  | heard(serial: Int)
  | unanswered(taker: Size, serial: Int)  // "Is this offer's taker given up?"
  | given_up(taker: Size, serial: Int)    // "Yes, so leave its jobs to me."
  | roll_call                             // "There's work to rescue. When would you be free?"
  | present(Frozen<Load>)
  | rescue(serial: Int, Frozen<List<Job>>)  // from the collector, until it's answered
  | rescuing(serial: Int)

// News for the collector that `holder` has had these jobs since that time, or that nobody has. It
// comes of a transfer, a rescue or a give-up.
pub data Whereabouts { holder: Size?, jobs: List<Job>, since: Int }

pub type Timer =
  | resend_results(batch: Int)
  | resend_offer(taker: Size, serial: Int)
  | search(serial: Int)
  | heartbeat(serial: Int)
  // The rest are the collector's.
  | silence(runner: Size)
  | roll_call
  | resend_rescue(serial: Int)

pub type Event = boot | step_ended(Outcome) | received(from: Node, Message) | timer(Timer)

pub type Action =
  | begin(Step)
  | send(to: Node, Message)
  | send_offer(taker: Size)  // send what Runner.write_offer returns, as this turn ends
  | set_timer(at: Int, Timer)
  | note(Note)

// A decision that goes in the runner's timeline, or in the collector's log.
pub type Note =
  | offered(taker: Size, Frozen<Offer>)
  | accepted(giver: Size, Frozen<Offer>, taken: List<Job>, finish: Int)
  | declined(giver: Size, Frozen<Offer>, Objection)
  | took_back(taker: Size, List<Job>, Refusal)
  | rescued(List<Job>)
  | gave_up(runner: Size)
  | heard_again(runner: Size)

pub type Objection = no_gain | own_offer_open
pub type Refusal = declined | unanswered

// What every runner knows about the others. An answer that isn't lost takes less than
// `round_trip_ms`, and the collector gives up on a runner that's silent for `lost_after`.
pub data Pool { runner_count: Int, round_trip_ms: Int, lost_after: Int? = none }

// The handling of one event.
pub data Turn { now: Int, pool: Pool, actions: List<Action> = [] }

// This is the turn `before`, with at most some more actions.
pub spec fn Turn.follows(self, before: Turn) -> Bool {
  @now == before.now
    and @pool == before.pool
    and @actions.size >= before.actions.size
    and identical(@actions[..before.actions.size], before.actions[..])
}

pub spec fn Turn.since(self, before: Turn) -> [Action] {
  @actions[min(before.actions.size, @actions.size)..]
}

// The actions that a handover or a result can depend on. A stray poll, quote, request, timer or
// note loses nothing.
pub spec fn is_binding(action: Action) -> Bool {
  action is :begin(_) | :send(_, :results(_, _) | :recorded(_) | :offer(_, _) | :answer(_, _))
}

// The turn has gone on from `before`, with no binding action.
pub spec fn Turn.only_talks(self, before: Turn) -> Bool {
  @follows(before)
    and every at in before.actions.size..@actions.size { not is_binding(@actions[at]) }
}

pub fn Turn.send(edit self, to: Node, take message: Message) { @actions.push(:send(to, message)) }

pub fn Turn.note(edit self, take note: Note) { @actions.push(:note(note)) }

// Loss isn't a sign of congestion here, so resends slow down only gently: just enough that a long
// outage doesn't take billions of them.
const sends_per_slowdown = 10_000

pub fn Turn.set_resend_timer(edit self, sends: Int, timer: Timer) {
  round_trips = 1 + sends / sends_per_slowdown
  @actions.push(:set_timer(@now + round_trips * @pool.round_trip_ms, timer))
}
