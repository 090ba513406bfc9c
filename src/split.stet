// A giver's queue in two parts: the jobs that it gives, and those that it keeps.
import ./cost { Load, price, work_ms }
import ./suite { Job, Setup }

// Each of the whole's jobs is in one part or the other, and they have no others.
pub spec fn is_split(whole: [Job], given: [Job], kept: [Job]) -> Bool {
  every job: Job {
    whole.count(own => own == job) == given.count(own => own == job) + kept.count(own => own == job)
  }
}

// `given` is the jobs of `queue` that are marked.
pub spec fn are_marked(queue: [Job], is_given: [Bool], given: [Job]) -> Bool {
  places = range_list(0, queue.size)
  given.size == places.sum(at => Int(is_given.get(at) == true))
    and given.sum(job => job.estimate_ms) == places.sum(at => marked_ms(queue, is_given, at))
    and every job in given {
      any at, own in queue { is_given.get(at) == true and own == job }
    }
}

pub spec fn marked_ms(queue: [Job], is_given: [Bool], at: Int) -> Int {
  if is_given.get(at) == true and queue.get(at) is some(job) { job.estimate_ms } else { 0 }
}

// The positions in a queue, beginning with the job that its giver would reach last.
pub fn last_first(queue: [Job]) -> List<Size> {
  claim result.all_distinct(at => at) and every at: Size { result.has(at) == (at < queue.size) }

  List.filled_by(queue.size, at => Size(at)).reversed()
}

pub fn split(queue: [Job], is_given: [Bool]) -> (List<Job>, List<Job>) {
  claim is_split(queue, result.0, result.1) and are_marked(queue, is_given, result.0)

  var given = List<Job>(), kept = List<Job>()
  for at, job in queue {
    if is_given[at] { given.push(job) } else { kept.push(job) }
  }

  (given, kept)
}

// The later of the two runners' estimated finishes. `giver` is the giver's load without its queue.
pub spec fn pair_finish(
  setups: [Setup],
  giver: Load,
  taker: Load,
  given: [Job],
  kept: [Job],
) -> Int {
  max(
    giver.finish + price(setups, giver.warm, kept),
    taker.finish + price(setups, taker.warm, given),
  )
}

pub fn later_finish(setups: [Setup], giver: Load, taker: Load, given: [Job], kept: [Job]) -> Int {
  claim result == pair_finish(setups, giver, taker, given, kept)

  giver_finish = giver.finish + work_ms(setups, giver.warm, kept)
  max(giver_finish, taker.finish + work_ms(setups, taker.warm, given))
}
