// What nodes say to each other, and how a runner's rules meet the world: they're given an event,
// and answer with actions.
import ./network { Node }
import ./report { Run, Step }
import ./suite { Outcome }

// Any of these may be lost, repeated or overtaken. Large parts are frozen, so a resend is cheap.
pub type Message =
  | results(batch: Int, runs: Frozen<List<Run>>)  // to the collector, until it answers
  | recorded(batch: Int)

pub type Timer = resend_results(batch: Int)

pub type Event = boot | step_ended(Outcome) | received(from: Node, Message) | timer(Timer)

pub type Action = begin(Step) | send(to: Node, Message) | set_timer(at: Int, Timer)

// What every runner knows about the others. An answer that isn't lost takes less than
// `round_trip_ms`.
pub data Pool { runner_count: Int, round_trip_ms: Int }

// The handling of one event.
pub data Turn { now: Int, pool: Pool, actions: List<Action> = [] }

pub fn Turn.send(edit self, to: Node, take message: Message) { @actions.push(:send(to, message)) }

pub fn Turn.after_round_trip(edit self, timer: Timer) {
  @actions.push(:set_timer(@now + @pool.round_trip_ms, timer))
}
