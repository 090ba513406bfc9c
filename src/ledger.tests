import random
import ./report { Run }
import ./samples { test_of }
import ./suite { SuiteFile }

test "the newest news names the holder, in whatever order it comes" (seed: Int) {
  suite = Suite(SuiteFile { tests: [test_of("a", 1), test_of("b", 1)] })
  var ledger = Ledger(suite, [[], suite.jobs]), rng = random.new(seed)
  holders: List<Size?> = [0, none, 1, 2]
  in_order = List.filled_by(4, at => Whereabouts {
    holder: holders[at],
    jobs: [suite.jobs[0]],
    since: at + 1,
  })

  var news = in_order + in_order
  rng.shuffle(edit news)
  for item in news { ledger.enter(item) }
  expect ledger.holder(suite.jobs[0]) == 2 and ledger.holder(suite.jobs[1]) == 1
}

test "stranded jobs are listed once each and in order, wherever they've been" (seed: Int) {
  suite = Suite(SuiteFile { tests: List.filled_by(6, id => test_of("t{id}", 1)) })
  var ledger = Ledger(suite, [suite.jobs, [], []]), record = Record(suite), rng = random.new(seed)
  holders: List<Size?> = [none, 0, 1, 2]
  for now in 0..30 {
    for _ in 0..rng.below(4) {
      jobs = suite.jobs.filter(_ => rng.below(2) == 0)
      ledger.enter(Whereabouts { holder: holders[rng.below(4)], jobs, since: now - rng.below(3) })
    }

    if rng.below(6) == 0 {
      record.add(Run {
        runner: 0,
        serial: now,
        step: :test(rng.below(6)),
        start: 0,
        end: 0,
        outcome: :pass,
      })
    }

    is_given_up = List.filled_by(3, _ => rng.below(3) == 0)
    expected = List.filled_by(6, id => Size(id)).filter(id => {
      record.tests[id].is_empty() and is_lost(ledger.holder(suite.jobs[id]), is_given_up)
    })

    expect ledger.find_stranded(suite, record, is_given_up) == expected
  }
}
