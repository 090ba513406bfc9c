import random
import ./samples { test_of }
import ./suite { SuiteFile }

test "the newest move names the holder, in whatever order the news comes" (seed: Int) {
  suite = Suite(SuiteFile { tests: [test_of("a", 1), test_of("b", 1)] })
  var ledger = Ledger(suite, [[], suite.jobs]), rng = random.new(seed)
  holders: List<Size?> = [0, none, 1, 2]
  moves =
    List.filled_by(4, at => Move { holder: holders[at], jobs: [suite.jobs[0]], since: at + 1 })
  var news = moves + moves
  rng.shuffle(edit news)
  for move in news { ledger.enter(move) }
  expect ledger.holder(suite.jobs[0]) == 2 and ledger.holder(suite.jobs[1]) == 1
}
