// The suites that the tests of several topics share.

pub const small_suite = `
  {
    "setups": [{"name": "db", "estimate_ms": 1000}],
    "tests": [
      {"name": "read", "estimate_ms": 1000, "setups": ["db"]},
      {"name": "write", "estimate_ms": 1000, "setups": ["db"]},
      {"name": "lint", "estimate_ms": 2000, "actual_ms": 1500, "outcomes": ["fail"]}
    ],
    "sequences": [["write", "read"]]
  }
  `

const shop_bytes: [u8] = embed "../../examples/shop.json"

pub fn shop_suite() -> Text { shop_bytes.utf8_lossy() }

pub const migration_suite = `
  {
    "setups": [{"name": "db", "estimate_ms": 5000}],
    "tests": [
      {"name": "up", "estimate_ms": 10000, "setups": ["db"], "outcomes": ["fail", "pass"]},
      {"name": "fill", "estimate_ms": 10000, "outcomes": ["pass", "fail"]},
      {"name": "down", "estimate_ms": 10000},
      {"name": "lint", "estimate_ms": 1000}
    ],
    "sequences": [["up", "fill", "down"]]
  }
  `

pub const hour_suite = `
  {
    "tests": [
      {"name": "a", "estimate_ms": 7200000, "actual_ms": 1000},
      {"name": "b", "estimate_ms": 7200000, "actual_ms": 60000},
      {"name": "c", "estimate_ms": 3600000},
      {"name": "d", "estimate_ms": 3600000}
    ]
  }
  `

pub fn forty_tests() -> Text {
  tests = List.filled_by(40, at => "\{\"name\": \"t{at + 1}\", \"estimate_ms\": 10000}")
  "\{\"tests\": [{tests.join(", ")}]}"
}

// Runner 1 is idle from 1.000s, and is offered "c" at 1.004s. Runner 2 then expects to finish at
// 86.000s, and learns better only as "a" ends or overruns.
pub fn late_offer_suite(a_ms: Int = 5_000, c_fields: Str = `"setups": ["db"]`) -> Text {
  """
    \{"setups": [\{"name": "db", "estimate_ms": 20000}],
     "tests": [
      \{"name": "a", "estimate_ms": 60000, "actual_ms": {a_ms}, "setups": ["db"]},
      \{"name": "b", "estimate_ms": 5000, "setups": ["db"]},
      \{"name": "c", "estimate_ms": 1000, {c_fields}},
      \{"name": "d", "estimate_ms": 86000, "actual_ms": 1000}],
     "sequences": [["a", "b"]]}
    """
}

// Runner 1 is idle from 200s. Runner 2 has then set up "db" and "web", and has "a" to run before
// "c" and the tests that need only "db".
pub fn short_test_suite(c_ms: Int, db_tests: [(Text, Int)] = [("b", 100_000)]) -> Text {
  lines = db_tests.map(((name, ms)) => {
    "\{\"name\": \"{name}\", \"estimate_ms\": {ms}, \"setups\": [\"db\"]},"
  })

  """
    \{"setups": [\{"name": "db", "estimate_ms": 100000}, \{"name": "web", "estimate_ms": 100000}],
     "tests": [
      \{"name": "a", "estimate_ms": 150000, "setups": ["db", "web"]},
      {lines.join("\n")}
      \{"name": "c", "estimate_ms": {c_ms}, "setups": ["web"]},
      \{"name": "d", "estimate_ms": 450000, "actual_ms": 200000}]}
    """
}
