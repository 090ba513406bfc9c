// The search for which of a giver's jobs to hand over. It only proposes. The worker module decides
// whether a share is worth moving.
import ./cost { Load, cold_setups_ms, count_users, work_ms }
import ./plain_share { best_plain_share, no_plain_share_beats }
import ./split { is_split, last_first, later_finish, pair_finish, split }
import ./suite { Job, Setup }

// `is_given` has an item for each job in the queue, and `users` counts the kept jobs that need each
// setup. The loads are as they'd be after the move.
data Attempt { is_given: List<Bool>, users: Map<Size, Int>, giver: Load, taker: Load }

// Returns the jobs of `queue` to give, and those to keep. `giver` is the giver's load without them.
//
// The jobs that the giver would reach last are the obvious ones to give, but those that the taker
// is already set up for may be cheaper, so we try both orders. Either can be spoiled by an early
// job with a costly setup, and then a plain share does better.
pub fn choose_share(
  setups: [Setup],
  giver: Load,
  queue: [Job],
  taker: Load,
) -> (List<Job>, List<Job>) {
  claim is_split(queue, result.0, result.1)
  claim no_plain_share_beats(
    setups,
    giver,
    queue,
    taker,
    pair_finish(setups, giver, taker, result.0, result.1),
  )

  places = last_first(queue)
  cheapest_first = places.sorted_by(at => cold_setups_ms(setups, taker.warm, queue[at].setups))
  last = give_in_order(setups, giver, queue, taker, places)
  cheapest = give_in_order(setups, giver, queue, taker, cheapest_first)
  best = if last.finish() < cheapest.finish() { last } else { cheapest }
  (given, kept) = split(queue, best.is_given)
  to_beat = later_finish(setups, giver, taker, given, kept)
  best_plain_share(setups, giver, queue, taker, to_beat) else (given, kept)
}

// Gives each job that the taker would finish before the giver, as things then stand.
fn give_in_order(
  setups: [Setup],
  giver: Load,
  queue: [Job],
  taker: Load,
  order: [Size],
) -> Attempt {
  var attempt = Attempt(setups, giver, queue, taker)
  for at in order {
    if attempt.has_room_for(setups, queue[at]) { attempt.give(setups, queue, at) }
  }

  attempt
}

fn Attempt.new(setups: [Setup], giver: Load, queue: [Job], taker: Load) -> Attempt {
  Attempt {
    is_given: List.filled(queue.size, false),
    users: count_users(queue),
    giver: Load { ..giver, finish: giver.finish + work_ms(setups, giver.warm, queue) },
    taker,
  }
}

fn Attempt.finish(self) -> Int { max(@giver.finish, @taker.finish) }

fn Attempt.has_room_for(self, setups: [Setup], job: Job) -> Bool {
  @taker.finish_with(setups, job) < @giver.finish
}

fn Attempt.give(edit self, setups: [Setup], queue: [Job], at: Size) {
  job = queue[at]
  @is_given[at] = true
  @taker.add(setups, job)
  @giver.finish -= job.estimate_ms
  for id in job.setups {
    @users[id] -= 1
    if @users[id] == 0 and not @giver.warm.has(id) { @giver.finish -= setups[id].estimate_ms }
  }
}
