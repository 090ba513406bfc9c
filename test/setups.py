#!/usr/bin/env python3
# README.md promises half a minute for 100,000 tests on 10,000 runners. This draws a suite for each
# way that tests can share their setups.
import random

from harness import timed_run

rng = random.Random(1)
teams = [rng.sample(range(200), 4) for _ in range(500)]
ways = {
    "all need the same ten": lambda n: range(10),
    "each needs a common one and its own": lambda n: [0, 1 + n],
    "each needs up to three of thousands": lambda n: rng.sample(range(5_000), rng.randrange(4)),
    "each team's tests need the same four": lambda n: rng.choice(teams),
}

for way, draw_needs in ways.items():
    print(way, flush=True)
    tests = [
        {
            "name": f"t{n}",
            "estimate_ms": rng.randrange(1_000, 5_000),
            "setups": [f"s{id}" for id in draw_needs(n)],
        }
        for n in range(100_000)
    ]
    names = sorted({name for test in tests for name in test["setups"]})
    setups = [{"name": name, "estimate_ms": rng.randrange(10_000)} for name in names]
    timed_run({"setups": setups, "tests": tests}, "-n 10000", limit=30)
