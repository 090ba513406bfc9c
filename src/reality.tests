import ./samples { test_of }
import ./suite { SuiteFile, Test }

test "outcomes are taken in turn, and the last repeats" {
  flaky = Test { ..test_of("a", 1), outcomes: [:pass, :fail] }
  suite = Suite(SuiteFile { tests: [flaky, test_of("b", 1)] })
  var reality = Reality(suite, 0, seed: 1)
  expect List.filled_by(3, _ => reality.next_outcome(suite, :test(0))) == [:pass, :fail, :fail]
  expect reality.next_outcome(suite, :test(1)) == :pass
}

test "drift goes both ways, and leaves a stated duration alone" {
  var rng = random.new(1)
  drawn = Set.of(List.filled_by(200, _ => draw(10, none, 20, edit rng)))
  expect drawn.keys().sorted() == [8, 9, 10, 11, 12]
  expect draw(10, 77, 20, edit rng) == 77
}
