// The best of a giver's plain shares. A *plain* share is any one job, or the shortest few of those
// that need exactly the same setups. All of them are priced, so no odd job can hide a good one.
import ./cost { Load, cold_setups_ms, count_users, work_ms }
import ./split { is_split, split }
import ./suite { Job, Setup }

// Positions in the giver's queue, and the later of the two runners' finishes if those jobs move.
data Share { places: List<Size>, finish: Int }

// The runners before a move. `giver` includes the queue, and `users` counts the queue's jobs that
// need each setup.
data Pair { giver: Load, taker: Load, users: List<Int> }

// Returns the jobs to give and those to keep, if some plain share finishes before `to_beat`.
// `giver` is the giver's load without that queue.
pub fn best_plain_share(
  setups: [Setup],
  giver: Load,
  queue: [Job],
  taker: Load,
  to_beat: Int,
) -> (List<Job>, List<Job>)? {
  claim if result is some((given, kept)) { is_split(queue, given, kept) }

  pair = Pair {
    giver: Load { ..giver, finish: giver.finish + work_ms(setups, giver.warm, queue) },
    taker,
    users: count_users(setups, queue),
  }

  var best = Share { places: [], finish: to_beat }
  for _, alike in List.filled_by(queue.size, at => Size(at)).group_by(at => queue[at].setups) {
    share = pair.best_among(setups, queue, alike.sorted_by(at => queue[at].estimate_ms))
    if share.finish < best.finish { best = share }
  }

  if best.places.is_empty() { return none }
  var is_given = List.filled(queue.size, false)
  for at in best.places { is_given[at] = true }
  split(queue, is_given)
}

// `places` are the jobs that need some set of setups, shortest first.
fn Pair.best_among(self, setups: [Setup], queue: [Job], places: [Size]) -> Share {
  var from = 0, until = 0, finish = max(@giver.finish, @taker.finish), shortest_ms = 0
  for rank, at in places {
    job = queue[at]
    shortest_ms += job.estimate_ms
    together = @finish_after(setups, job, rank + 1, shortest_ms)
    if together < finish { (from, until, finish) = (0, rank + 1, together) }
    alone = @finish_after(setups, job, 1, job.estimate_ms)
    if alone < finish { (from, until, finish) = (rank, rank + 1, alone) }
  }

  Share { places: copy places[from..until], finish }
}

// The later finish, once `count` jobs have moved that need the same setups as `job`, and take
// `total_ms`. The giver is spared a setup if those were its only users.
fn Pair.finish_after(self, setups: [Setup], job: Job, count: Int, total_ms: Int) -> Int {
  spared_ms = job.setups.sum(id => {
    if @users[id] == count and not @giver.warm.has(id) { Int(setups[id].estimate_ms) } else { 0 }
  })

  max(
    @giver.finish - total_ms - spared_ms,
    @taker.finish + cold_setups_ms(setups, @taker.warm, job) + total_ms,
  )
}
