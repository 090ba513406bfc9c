fn parse(text: Str) -> Suite { Suite(json.decode_strict<SuiteFile>(text)) }

fn with_sequences(sequences: Str) -> Suite {
  tests = `[{"name": "a", "estimate_ms": 1}, {"name": "b", "estimate_ms": 2}]`
  parse("\{\"tests\": {tests}, \"sequences\": {sequences}}")
}

test "a sequence is one job, in its own order, with each setup once" {
  suite = parse(`
    {
      "setups": [{"name": "db", "estimate_ms": 50}, {"name": "web", "estimate_ms": 70}],
      "tests": [
        {"name": "a", "estimate_ms": 1, "setups": ["db"]},
        {"name": "b", "estimate_ms": 2},
        {"name": "c", "estimate_ms": 4, "setups": ["web", "db"]}
      ],
      "sequences": [["c", "a"], []]
    }
    `)

  expect suite.jobs == [
    Job { tests: [2, 0], setups: [0, 1], estimate_ms: 5 },
    Job { tests: [1], setups: [], estimate_ms: 2 },
  ]
}

test "a sequence is kept whole if any of its tests is chosen, and otherwise skipped whole" {
  var suite = with_sequences(`[["b", "a"]]`)
  suite.keep_only(Set.of([Size(each(0, 1))]))
  expect suite.jobs.map(job => job.tests) == [[1, 0]] and suite.skipped.is_empty()

  suite.keep_only(Set())
  expect suite.jobs.is_empty() and suite.skipped.keys().sorted() == [0, 1]
}

test "a sequence names known tests, and none twice" {
  expect with_sequences(`[["a", "x"]]`) fails Mistake.unknown_test("x")
  expect with_sequences(`[["a", "a"]]`) fails Mistake.sequenced_twice("a")
  expect with_sequences(`[["a", "b"], ["b"]]`) fails Mistake.sequenced_twice("b")
}

test "names are declared once, and aren't blank" {
  expect parse(
    `{"tests": [{"name": "a", "estimate_ms": 1}, {"name": "a", "estimate_ms": 2}]}`
  ) fails Mistake.repeated_name("a")
  expect parse(`{"tests": [{"name": " ", "estimate_ms": 1}]}`) fails Mistake.blank_name
  expect parse(
    `{"tests": [{"name": "a", "estimate_ms": 1, "setups": ["db"]}]}`
  ) fails Mistake.unknown_setup("db")
}

test "a duration is from nothing to a year" {
  duration = each("-1", "31536000001", "1.5")
  expect parse("\{\"tests\": [\{\"name\": \"a\", \"estimate_ms\": {duration}}]}") fails json.Error {
    path: "tests[0].estimate_ms",
    ..,
  }
}

test "a setup that a test names twice is run once, and may share the test's name" {
  suite = parse(`
    {
      "setups": [{"name": "unused", "estimate_ms": 9}, {"name": "db", "estimate_ms": 5}],
      "tests": [{"name": "db", "estimate_ms": 0, "setups": ["db", "db"]}]
    }
    `)

  expect suite.jobs == [Job { tests: [0], setups: [1], estimate_ms: 1 }]
}
