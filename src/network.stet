// The simulated network, which decides when each message arrives, if it does.
import random
import ./suite { Millis }

pub type Node = runner(Size) | collector

pub type Percent = Int where 0 <= it <= 100

// If everything were lost, no report could ever arrive.
pub type LossPercent = Int where 0 <= it <= 99

// A runner can neither send nor receive from `from` until just before `until`.
pub data Outage { runner: Size, from: Millis, until: Millis }

pub data Conditions {
  loss: LossPercent = 0,
  duplication: Percent = 0,
  max_delay_ms: Millis = 1,
  outages: List<Outage> = [],
  crashes: Map<Size, Millis> = Map(),  // when each runner crashes, if it does
} where max_delay_ms >= 1

pub data Traffic { sent: Int = 0, lost: Int = 0, duplicated: Int = 0 }

pub type Network {
  pub readonly conditions: Conditions,
  rng: random.Rng,
  pub readonly traffic: Traffic,
}

pub fn Network.new(conditions: Conditions, take rng: random.Rng) -> Network {
  Network { conditions, rng, traffic: Traffic {} }
}

// Returns the time at which each copy of a message arrives. Every copy has its own delay, so
// messages overtake each other.
pub fn Network.carry(edit self, from: Node, to: Node, now: Int) -> List<Int> {
  // Nothing arrives more than the delay after it's sent, which bounds the age of its estimates.
  claim every arrival in result { now < arrival <= now + @conditions.max_delay_ms }

  var arrivals = List<Int>()
  if not @is_cut_off(from, now)
      and @crash_by(to, now) is none
      and @rng.below(100) >= @conditions.loss {
    copies = if @rng.below(100) < @conditions.duplication { 2 } else { 1 }
    for _ in 0..copies {
      arrival = now + 1 + @rng.below(@conditions.max_delay_ms)
      if not @is_cut_off(to, arrival) { arrivals.push(arrival) }
    }
  }

  @traffic.sent += 1
  if arrivals.is_empty() { @traffic.lost += 1 }
  if arrivals.size > 1 { @traffic.duplicated += 1 }
  arrivals
}

// Returns when the node crashes, if that's no later than `time`.
pub fn Network.crash_by(self, node: Node, time: Int) -> Int? {
  :runner(id) = node else return none
  at = try @conditions.crashes.get(id)
  if at <= time { at } else { none }
}

fn Network.is_cut_off(self, node: Node, time: Int) -> Bool {
  @conditions.outages.any(outage => {
    node == :runner(outage.runner) and outage.from <= time < outage.until
  })
}
