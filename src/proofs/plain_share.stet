// The lemmas that show that every plain share is tried, and that its quick price is the true one.
part of plain_share

spec fn Pair.spared(self, id: Int, count: Int) -> Int {
  if @users.get(id) == count { cold_price(@setups, @giver.warm, id) } else { 0 }
}

spec fn Pair.finish_of(self, needs: [Size], count: Int, total_ms: Int) -> Int {
  max(
    @finish_if_kept - total_ms - needs.sum(id => @spared(id, count)),
    @taker.finish + needs.sum(id => cold_price(@setups, @taker.warm, id)) + total_ms,
  )
}

proof fn is_reordered(queue: [Job], given: [Job], kept: [Job]) {
  require is_split(queue, given, kept)
  claim is_permutation(queue, given + kept)
}

// The giver stops paying for a setup just if all of its users are given.
proof fn is_spared(pair: Pair, given: [Job], kept: [Job], needs: [Size], id: Size) {
  require is_permutation(pair.queue, given + kept), id < pair.setups.size
  require given.size > 0, every job in given { job.setups == needs }
  claim setup_price(pair.setups, pair.giver.warm, pair.queue, id)
    == setup_price(pair.setups, pair.giver.warm, kept, id)
      + if needs.has(id) { pair.spared(id, given.size) } else { 0 }

  queue_users = pair.queue.count(job => job.setups.has(id))
  given_users = given.count(job => job.setups.has(id))
  kept_users = kept.count(job => job.setups.has(id))
  prove queue_users == given_users + kept_users
  prove (kept_users > 0) == any job in kept { job.setups.has(id) }
}

// Jobs that need the same setups are priced by their number and their total alone.
proof fn is_priced(pair: Pair, given: [Job], kept: [Job], like: Job) {
  require is_split(pair.queue, given, kept)
  require given.size > 0, every job in given { job.setups == like.setups }
  claim pair_finish(pair.setups, pair.giver, pair.taker, given, kept)
    == pair.finish_of(like.setups, given.size, given.sum(job => job.estimate_ms))

  setups = pair.setups
  needs = like.setups
  ids = range_list(0, setups.size)
  is_reordered(pair.queue, given, kept)
  permutation_sum(pair.queue, given + kept, job => job.estimate_ms)
  prove needs.all_distinct(id => id)
  sum_over_range(needs, setups.size, id => cold_price(setups, pair.taker.warm, id))
  sum_over_range(needs, setups.size, id => pair.spared(id, given.size))
  prove every id in ids {
    setup_price(setups, pair.taker.warm, given, id)
      == if needs.has(id) { cold_price(setups, pair.taker.warm, id) } else { 0 }
  }

  prove every id in ids {
    setup_price(setups, pair.giver.warm, pair.queue, id)
      == setup_price(setups, pair.giver.warm, kept, id)
        + if needs.has(id) { pair.spared(id, given.size) } else { 0 }
  } by {
    is_spared(pair, given, kept, needs, id)
  }
}

spec fn Pair.ms_at(self, at: Int) -> Int {
  if @queue.get(at) is some(job) { job.estimate_ms } else { 0 }
}

spec fn Pair.needs_at(self, at: Int) -> [Size] {
  if @queue.get(at) is some(job) { job.setups } else { [] }
}

spec fn Pair.total_ms(self, places: [Size]) -> Int { places.sum(at => @ms_at(at)) }

// `places` are different jobs of the queue, at least one, and each needs just these setups.
spec fn Pair.are_alike(self, places: [Size], needs: [Size]) -> Bool {
  places.size > 0
    and places.all_distinct(at => at)
    and every at in places { at < @queue.size and @needs_at(at) == needs }
}

spec fn Pair.is_group(self, places: [Size], needs: [Size]) -> Bool {
  @are_alike(places, needs) and every at, job in @queue { job.setups != needs or places.has(at) }
}

spec fn Pair.is_sorted(self, places: [Size]) -> Bool {
  every rank, at in places {
    every earlier in 0..rank { @ms_at(places[earlier]) <= @ms_at(at) }
  }
}

spec fn Pair.is_right(self, share: Share) -> Bool {
  needs = @needs_at(share.places.first() else 0)
  @are_alike(share.places, needs)
    and share.finish == @finish_of(needs, share.places.size, @total_ms(share.places))
}

// Neither the job at `rank` alone, nor it and those before it, would finish before `finish`.
spec fn Pair.is_tried(self, places: [Size], needs: [Size], rank: Int, finish: Int) -> Bool {
  0 <= rank < places.size
    and finish <= @finish_of(needs, 1, @ms_at(places[rank]))
    and finish <= @finish_of(needs, rank + 1, @total_ms(places[..rank + 1]))
}

spec fn Pair.none_beats(self, needs: [Size], finish: Int) -> Bool {
  every given: List<Job> {
    every kept: List<Job> {
      if is_split(@queue, given, kept) and is_plain(given, kept) and given[0].setups == needs {
        finish <= pair_finish(@setups, @giver, @taker, given, kept)
      }
    }
  }
}

proof fn split_is_priced(pair: Pair, share: Share, is_given: [Bool], given: [Job], kept: [Job]) {
  require pair.is_right(share),
    is_split(pair.queue, given, kept),
    are_marked(pair.queue, is_given, given)
  require is_given.size == pair.queue.size,
    every at, flag in is_given { flag == share.places.has(at) }
  claim pair_finish(pair.setups, pair.giver, pair.taker, given, kept) == share.finish

  size = pair.queue.size
  sum_over_range(share.places, size, _ => 1)
  sum_over_range(share.places, size, at => pair.ms_at(at))
  prove given.size == share.places.size
  prove given.sum(job => job.estimate_ms) == pair.total_ms(share.places)
  is_priced(pair, given, kept, pair.queue[share.places[0]])
}

// Any sum over a group's estimates can be taken from the jobs that are given and kept.
proof fn group_sum(
  pair: Pair,
  places: [Size],
  needs: [Size],
  given: [Job],
  kept: [Job],
  f: fn(Int) -> Int,
) {
  require pair.is_group(places, needs), is_split(pair.queue, given, kept)
  require every job in given { job.setups == needs }
  claim places.sum(at => f(pair.ms_at(at)))
    == given.sum(job => f(job.estimate_ms))
      + kept.sum(job => if job.setups == needs { f(job.estimate_ms) } else { 0 })

  is_reordered(pair.queue, given, kept)
  permutation_sum(pair.queue, given + kept, job => if job.setups == needs {
    f(job.estimate_ms)
  } else {
    0
  })

  sum_over_range(places, pair.queue.size, at => f(pair.ms_at(at)))
  prove every size in 0..=pair.queue.size {
    range_list(0, size).sum(at => if places.has(at) { f(pair.ms_at(at)) } else { 0 })
      == pair.queue[..size].sum(job => if job.setups == needs { f(job.estimate_ms) } else { 0 })
  }
}

proof fn sum_minus<T: Exact>(items: [T], f: fn(T) -> Int, limit: Int) {
  claim items.sum(item => f(item) - limit) == items.sum(f) - items.size * limit
}

// However ties are broken, the shortest few jobs have the same total. Each choice has all of the
// group's shortfall below its own longest job, and no other choice can have more.
proof fn shortest_agree(pair: Pair, places: [Size], given: [Job], kept: [Job], longest: Job) {
  require pair.is_group(places, longest.setups), pair.is_sorted(places)
  require is_split(pair.queue, given, kept), given.size > 0, are_shortest(given, kept, longest)
  claim given.size <= places.size
  claim given.size <= places.size
    and given.sum(job => job.estimate_ms) == pair.total_ms(places[..given.size])

  needs = longest.setups
  group_sum(pair, places, needs, given, kept, _ => 1)
  prove given.size <= places.size
  few = places[..given.size]
  rest = places[given.size..]
  prove places == few + rest

  limit = longest.estimate_ms
  group_sum(pair, places, needs, given, kept, ms => min(ms - limit, 0))
  sum_minus(given, job => job.estimate_ms, limit)
  sum_minus(few, at => pair.ms_at(at), limit)
  prove places.sum(at => min(pair.ms_at(at) - limit, 0))
    == given.sum(job => job.estimate_ms - limit)
  prove few.sum(at => min(pair.ms_at(at) - limit, 0)) <= few.sum(at => pair.ms_at(at) - limit)
  prove rest.sum(at => min(pair.ms_at(at) - limit, 0)) <= 0
  prove given.sum(job => job.estimate_ms) <= pair.total_ms(few)

  last = pair.ms_at(few[given.size - 1])
  group_sum(pair, places, needs, given, kept, ms => min(ms - last, 0))
  sum_minus(given, job => job.estimate_ms, last)
  sum_minus(few, at => pair.ms_at(at), last)
  prove few.sum(at => min(pair.ms_at(at) - last, 0)) == few.sum(at => pair.ms_at(at) - last)
  prove rest.sum(at => min(pair.ms_at(at) - last, 0)) == 0
  prove places.sum(at => min(pair.ms_at(at) - last, 0)) <= given.sum(job => job.estimate_ms - last)
  prove given.sum(job => job.estimate_ms) >= pair.total_ms(few)
}

proof fn covers_share(pair: Pair, places: [Size], finish: Int, given: [Job], kept: [Job]) {
  require is_split(pair.queue, given, kept), is_plain(given, kept)
  require pair.is_group(places, given[0].setups), pair.is_sorted(places)
  require every rank in 0..places.size { pair.is_tried(places, given[0].setups, rank, finish) }
  claim finish <= pair_finish(pair.setups, pair.giver, pair.taker, given, kept)

  is_priced(pair, given, kept, given[0])
  if given.size == 1 {
    prove pair.queue.has(given[0])
    prove any at in places { pair.ms_at(at) == given[0].estimate_ms }
  } else if given.first_where(job => are_shortest(given, kept, job)) is some(longest) {
    shortest_agree(pair, places, given, kept, longest)
  }
}

proof fn covers_group(pair: Pair, places: [Size], needs: [Size], finish: Int) {
  require pair.is_group(places, needs), pair.is_sorted(places)
  require every rank in 0..places.size { pair.is_tried(places, needs, rank, finish) }
  claim pair.none_beats(needs, finish)

  prove every given: List<Job> {
    every kept: List<Job> {
      if is_split(pair.queue, given, kept) and is_plain(given, kept) and given[0].setups == needs {
        finish <= pair_finish(pair.setups, pair.giver, pair.taker, given, kept)
      }
    }
  } by {
    covers_share(pair, places, finish, given, kept)
  }
}

proof fn covers_every_group(pair: Pair, finish: Int) {
  require every job in pair.queue { pair.none_beats(job.setups, finish) }
  claim no_plain_share_beats(pair.setups, pair.giver, pair.queue, pair.taker, finish)

  prove every given: List<Job> {
    every kept: List<Job> {
      if is_split(pair.queue, given, kept) and is_plain(given, kept) {
        finish <= pair_finish(pair.setups, pair.giver, pair.taker, given, kept)
      }
    }
  }
}
