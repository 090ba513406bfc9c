#!/usr/bin/env python3
# Runs a large suite on a network so bad that runners are given up all the time.
from timing import timed_run


def suite_of(size):
    return {"tests": [{"name": f"t{n}", "estimate_ms": 3_000} for n in range(1, size + 1)]}


timed_run(suite_of(20_000), "-n 100 --loss 90 --delay 500 --lost-after 5000", limit=15)
