// The runners' loads while jobs are being divided, kept so that the best runner for a job is found
// quickly in a large pool.
//
// The runners are in blocks, and a set of a block's runners is a word with a bit for each. A block
// is passed over if a runner with its earliest finish, and with every setup that any of its runners
// has, still wouldn't be the best. Otherwise the job is priced on the whole block at once.
import ./cost { Load }
import ./suite { Job, Setup }

const block_size = 64

pub type Board {
  setups: [Setup],
  pub readonly finishes: List<Int>,
  earliest: List<Int>,         // the least of each block's finishes
  warm: Map<Size, List<u64>>,  // for each setup, the runners of each block that have it
}

pub fn Board.new(setups: [Setup], loads: [Load]) -> Board {
  from setups

  finishes = loads.map(load => load.finish)
  earliest = finishes.chunks(block_size).map(least)
  var board = Board { setups, finishes, earliest, warm: Map() }
  for runner, load in loads {
    for id in load.warm { board.warm_up(runner, id) }
  }

  board
}

fn least(finishes: [Int]) -> Int { finishes.min() else panic("no block is empty") }

fn bit_of(runner: Size) -> u64 { u64(1) << (runner % block_size) }

fn Board.warm_up(edit self, runner: Size, id: Size) {
  edit words = @warm.get_or_insert_by(id, () => List.filled(@earliest.size, u64(0)))
  words[runner / block_size] |= bit_of(runner)
}

fn Board.is_warm(self, runner: Size, id: Size) -> Bool {
  @warm.get(id) is some(words) and (words[runner / block_size] & bit_of(runner)) != 0
}

// What the runner would have to spend on setups before it could run the job.
pub fn Board.setup_ms_on(self, runner: Size, job: Job) -> Int {
  job.setups.sum(id => if @is_warm(runner, id) { 0 } else { Int(@setups[id].estimate_ms) })
}

pub fn Board.add(edit self, runner: Size, job: Job) {
  @finishes[runner] += @setup_ms_on(runner, job) + job.estimate_ms
  for id in job.setups { @warm_up(runner, id) }

  block = runner / block_size
  @earliest[block] = least(@finishes_in(block))
}

fn Board.finishes_in(self, block: Size) -> [Int] {
  @finishes[block * block_size..].first_items(block_size)
}

// Returns the first of the runners that would finish the job soonest.
pub fn Board.soonest(self, job: Job) -> Size {
  @best_for(job, (finish, setup_ms) => finish + setup_ms) else panic("no runners")
}

// Of the runners that would finish the job by `target`, returns the first with the least to set up.
pub fn Board.cheapest_with_room(self, job: Job, target: Int) -> Size? {
  start_by = target - job.estimate_ms
  @best_for(job, (finish, setup_ms) => if setup_ms <= start_by - finish { setup_ms } else { unfit })
}

const unfit = Int.max_value()

// A setup that the job needs, and the runners of each block that have it.
data Need { ms: Int, warm: [u64] }

// Returns the first runner with the least score, unless all are unfit. `score` is given a runner's
// finish and what it would spend on setups, and mustn't fall as either of them rises.
fn Board.best_for(self, job: Job, score: fn(Int, Int) -> Int) -> Size? {
  all_ms = job.setups.sum(id => Int(@setups[id].estimate_ms))
  needs = job.setups.filter_map(id => Need { ms: @setups[id].estimate_ms, warm: try @warm.get(id) })
  var best: Size? = none, best_score = unfit
  for block, earliest in @earliest {
    most_saved = needs.sum(need => if need.warm[block] == 0 { 0 } else { need.ms })
    if score(earliest, all_ms - most_saved) >= best_score { continue }

    var saved = [0; block_size]
    for need in needs { add_where(edit saved, need.warm[block], need.ms) }
    for at, finish in @finishes_in(block) {
      own = score(finish, all_ms - saved[at])
      if own < best_score { (best, best_score) = (block * block_size + at, own) }
    }
  }

  best
}

// No total exceeds the job's setups, which were added up with a guard. Another would slow this
// down.
fn add_where(edit totals: [Int; block_size], runners: u64, ms: Int) {
  if runners == 0 { return }
  for at in 0..block_size {
    totals[at] +%= if ((runners >> at) & 1) == 1 { ms } else { 0 }
  }
}
