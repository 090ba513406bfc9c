import ../samples { test_of }
import ../suite { SuiteFile }
import ../worker { Worker }

test "an offer's tests are listed in the order that its taker would run them" {
  tests = [test_of("a", 1), test_of("b", 1), test_of("c", 1)]
  suite = Suite(SuiteFile { tests, sequences: [["c", "a"]] })
  offer = Offer { jobs: Worker(suite.jobs).queue.jobs(), finish_if_kept: 3, finish_if_given: 0 }
  expect describe_note(suite, :offered(1, Frozen.of(offer))) == "offered runner 2: c, a, b"
}
