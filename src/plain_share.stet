// The best of a giver's plain shares. A *plain* share is any one job, or the shortest few of those
// that need exactly the same setups. All of them are priced, so no odd job can hide a good one.
import ./cost {
  Load, cold_price, cold_setups_ms, count_users, price, setup_price, sum_over_range, work_ms,
}
import ./split { are_marked, is_split, last_first, marked_ms, pair_finish, split }
import ./suite { Job, Setup }

part proofs/plain_share

spec fn is_plain(given: [Job], kept: [Job]) -> Bool {
  given.size == 1 or any longest in given { are_shortest(given, kept, longest) }
}

spec fn are_shortest(given: [Job], kept: [Job], longest: Job) -> Bool {
  (every job in given {
    job.setups == longest.setups and job.estimate_ms <= longest.estimate_ms
  })
    and every job in kept {
      job.setups != longest.setups or job.estimate_ms >= longest.estimate_ms
    }
}

// With no plain share of `queue` would both runners be done before `finish`.
pub spec fn no_plain_share_beats(
  setups: [Setup],
  giver: Load,
  queue: [Job],
  taker: Load,
  finish: Int,
) -> Bool {
  every given: List<Job> {
    every kept: List<Job> {
      if is_split(queue, given, kept) and is_plain(given, kept) {
        finish <= pair_finish(setups, giver, taker, given, kept)
      }
    }
  }
}

// Positions in the giver's queue, and the later of the two runners' finishes if those jobs move.
data Share { places: List<Size>, finish: Int }

// The two runners before a move. `giver` is the giver's load without its queue.
type Pair {
  setups: [Setup],
  giver: Load,
  queue: [Job],
  taker: Load,
  finish_if_kept: Int,
  users: Map<Size, Int>,
}
  claim @finish_if_kept == @giver.finish + price(@setups, @giver.warm, @queue)
  claim every id: Size {
    (@users.get(id) else 0) == @queue.count(job => job.setups.has(id))
  }

// Returns the jobs to give and those to keep, if some plain share finishes before `to_beat`.
// `giver` is the giver's load without that queue.
pub fn best_plain_share(
  setups: [Setup],
  giver: Load,
  queue: [Job],
  taker: Load,
  to_beat: Int,
) -> (List<Job>, List<Job>)? {
  claim if result is none { no_plain_share_beats(setups, giver, queue, taker, to_beat) }
  claim if result is some((given, kept)) {
    finish = pair_finish(setups, giver, taker, given, kept)
    is_split(queue, given, kept)
      and finish < to_beat
      and no_plain_share_beats(setups, giver, queue, taker, finish)
  }

  finish_if_kept = giver.finish + work_ms(setups, giver.warm, queue)
  pair = Pair { setups, giver, queue, taker, finish_if_kept, users: count_users(queue) }
  var best = Share { places: [], finish: to_beat }
  groups = pair.groups()
  for needs, alike in groups {
    invariant if best.places.size == 0 {
      best.finish == to_beat
    } else {
      best.finish < to_beat and pair.is_right(best)
    }

    invariant every job in queue {
      _rest.has(job.setups) or pair.none_beats(job.setups, best.finish)
    }

    places = alike.sorted_by(at => queue[at].estimate_ms)
    prove pair.is_group(places, needs)
    share = pair.best_among(places)
    if share.finish < best.finish { best = share }
  }

  proof covers_every_group(pair, best.finish)

  if best.places.is_empty() { none } else { pair.split_for(best) }
}

// The positions of the jobs that need each set of setups. They go from the back of the queue, so
// that a tie gives away what the giver would reach last.
fn Pair.groups(self) -> Map<List<Size>, List<Size>> {
  claim every job in @queue { result.has(job.setups) }
  claim every needs, places in result { @is_group(places, needs) }

  last_first(@queue).group_by(at => @queue[at].setups)
}

fn Pair.split_for(self, share: Share) -> (List<Job>, List<Job>) {
  proved require @is_right(share)
  claim is_split(@queue, result.0, result.1)
  claim pair_finish(@setups, @giver, @taker, result.0, result.1) == share.finish

  var is_given = List.filled(@queue.size, false)
  for at in share.places { is_given[at] = true }

  (given, kept) = split(@queue, is_given)
  proof split_is_priced(self, share, is_given, given, kept)
  (given, kept)
}

// `places` are the jobs that need some set of setups, shortest first.
fn Pair.best_among(self, places: [Size]) -> Share {
  spec needs = @needs_at(places.first() else 0)
  proved require @is_group(places, needs) and @is_sorted(places)
  claim @is_right(result) and @none_beats(needs, result.finish)

  first = @queue[places[0]]
  var from = 0, until = 1, finish = @finish_after(first, 1, first.estimate_ms), shortest_ms = 0
  for rank, at in places {
    invariant shortest_ms == @total_ms(places[..rank])
    invariant every done in 0..rank { @is_tried(places, needs, done, finish) }

    shortest_ms += @queue[at].estimate_ms
    together = @finish_after(first, rank + 1, shortest_ms)
    if together < finish { (from, until, finish) = (0, rank + 1, together) }
    alone = @finish_after(first, 1, @queue[at].estimate_ms)
    if alone < finish { (from, until, finish) = (rank, rank + 1, alone) }
  }

  proof covers_group(self, places, needs, finish)
  Share { places: copy places[from..until], finish }
}

// The later finish, once `count` jobs have moved that need the same setups as `job`, and take
// `total_ms`. The giver is spared a setup if those were its only users.
fn Pair.finish_after(self, job: Job, count: Int, total_ms: Int) -> Int {
  claim result == @finish_of(job.setups, count, total_ms)

  spared_ms = job.setups.sum(id => {
    if @users[id] == count and not @giver.warm.has(id) { Int(@setups[id].estimate_ms) } else { 0 }
  })

  max(
    @finish_if_kept - total_ms - spared_ms,
    @taker.finish + cold_setups_ms(@setups, @taker.warm, job.setups) + total_ms,
  )
}
