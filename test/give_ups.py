#!/usr/bin/env python3
# Runs large suites on networks so bad that runners are given up all the time. The time to simulate
# them has to grow about as their messages and their printed lines do.
import random

from harness import timed_run


def equal_tests(size):
    return {"tests": [{"name": f"t{n}", "estimate_ms": 3_000} for n in range(1, size + 1)]}


def drawn_tests(size):
    rng = random.Random(1)
    setups = [{"name": f"s{n}", "estimate_ms": 2_000} for n in range(5)]
    tests = [
        {
            "name": f"t{n}",
            "estimate_ms": rng.randrange(1_000, 5_000),
            "setups": [setup["name"] for setup in rng.sample(setups, rng.randrange(2))],
        }
        for n in range(size)
    ]
    sequences = [[f"t{n}", f"t{n + 1}"] for n in range(0, size, 10)]
    return {"setups": setups, "tests": tests, "sequences": sequences}


# A printed line takes about as long as ten messages.
def time_per_message(suite, options, limit):
    run = timed_run(suite, options, limit)
    return run.seconds / (int(run.summary["messages"].split()[0]) + 10 * run.output.count("\n"))


# A pass over the suite for each give-up would make the ratio 4 or more.
for make_suite, options, limit in [
    (equal_tests, "-n 100 --loss 90 --delay 500 --lost-after 5000", 15),
    (drawn_tests, "-n 300 --loss 85 --delay 500 --lost-after 5000 --drift 50", 30),
    (drawn_tests, "-n 100 --loss 60 --delay 200 --lost-after 2000 --crash 1 9000", 30),
]:
    small, large = (time_per_message(make_suite(size), options, limit) for size in (5_000, 20_000))
    assert large / small < 3, f"{options}: each message took {large / small:.1f} times as long"
