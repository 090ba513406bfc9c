// The search for which of a giver's jobs to hand over. It only proposes. The worker module decides
// whether a share is worth moving.
import ./cost { Load, cold_setups_ms, work_ms }
import ./suite { Job, Setup }

// `is_given` has an item for each job in the queue, and `finish` is the later of the two runners'.
data Attempt { is_given: List<Bool>, finish: Int }

// Says for each job in `queue` whether to give it. `giver` is the giver's load without that queue.
//
// The jobs that the giver would reach last are the obvious ones to give, but those that the taker
// is already set up for may be cheaper, so we try both orders.
pub fn choose_share(setups: [Setup], giver: Load, queue: [Job], taker: Load) -> List<Bool> {
  last_first = List.filled_by(queue.size, at => Size(at))
  cheapest_first = last_first.sorted_by(at => cold_setups_ms(setups, taker.warm, queue[at]))
  last = give_in_order(setups, giver, queue, taker, last_first)
  cheapest = give_in_order(setups, giver, queue, taker, cheapest_first)
  if last.finish < cheapest.finish { last.is_given } else { cheapest.is_given }
}

// Gives each job that the taker would finish before the giver, as things then stand.
fn give_in_order(
  setups: [Setup],
  giver: Load,
  queue: [Job],
  take taker: Load,
  order: [Size],
) -> Attempt {
  var users = List.filled(setups.size, 0)
  for job in queue {
    for id in job.setups { users[id] += 1 }
  }

  var is_given = List.filled(queue.size, false)
  var giver_finish = giver.finish + work_ms(setups, giver.warm, queue)
  for at in order {
    job = queue[at]
    if taker.finish_with(setups, job) >= giver_finish { continue }
    is_given[at] = true
    taker.add(setups, job)
    giver_finish -= job.estimate_ms
    for id in job.setups {
      users[id] -= 1
      if users[id] == 0 and not giver.warm.has(id) { giver_finish -= setups[id].estimate_ms }
    }
  }

  Attempt { is_given, finish: max(giver_finish, taker.finish) }
}
