#!/usr/bin/env python3
# Runs 100,000 tests, which each need up to three of 100 setups, on pools of several sizes. Each has
# to be simulated in half a minute, and to finish within 5% of what a search of every runner gives.
from harness import timed_run

suite = {
    "setups": [{"name": f"s{n}", "estimate_ms": 5_000} for n in range(100)],
    "tests": [
        {
            "name": f"t{n}",
            "estimate_ms": 1_000 + 37 * n % 4_000,
            "setups": [f"s{n % divisor}" for divisor in (100, 99, 97)],
        }
        for n in range(100_000)
    ],
}

for runners, finish in [(100, 3216.624), (1_000, 392.598), (3_000, 161.242), (10_000, 69.134)]:
    actual = timed_run(suite, f"-n {runners}", limit=30).time("actual finish")
    assert actual <= 1.05 * finish, (runners, actual)
