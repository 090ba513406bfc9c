import random
import ./samples { job_of, setup_of }

fn some_of(setups: [Setup], percent: Int, edit rng: random.Rng) -> List<Size> {
  List.filled_by(setups.size, id => Size(id)).filter(_ => rng.below(100) < percent)
}

// Durations are short, so that runners often tie.
test "a board chooses the runner that pricing the job on each of them would" (seed: Int) {
  var rng = random.new(seed)
  setups = List.filled_by(rng.below(8), id => setup_of("s{id}", rng.below(6)))
  percent = [0, 1, 30][rng.below(3)]
  var loads = List.filled_by([1, 5, 63, 64, 65, 128, 200][rng.below(7)], _ => {
    Load { finish: rng.below(4), warm: Set.of(some_of(setups, percent, edit rng)) }
  })

  var board = Board(setups, loads)
  for id in 0..300 {
    job = job_of(id, 1 + rng.below(5), some_of(setups, 30, edit rng))
    finishes = loads.map(load => load.finish_with(setups, job))
    soonest = board.soonest(job)
    expect soonest == finishes.find_min_by(finish => finish)

    target = finishes[soonest] - 1 + rng.below(8)
    with_room = List.filled_by(loads.size, at => Size(at)).filter(at => finishes[at] <= target)
    cheapest = board.cheapest_with_room(job, target)
    expect cheapest == with_room.min_by(at => finishes[at] - loads[at].finish)

    owner = cheapest else soonest
    board.add(owner, job)
    loads[owner].add(setups, job)
    expect board.finishes == loads.map(load => load.finish)
  }
}
