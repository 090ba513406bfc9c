#!/usr/bin/env python3
# Runs 100,000 tests on 100 runners through the built program, $PROGRAM, with ten crashes, and
# checks the printed report against the printed timelines.
import collections
import random

from harness import Run, check_report

rng = random.Random(1)
tests = [
    {
        "name": f"t{n}",
        "estimate_ms": rng.randrange(1_000, 6_000),
        "outcomes": rng.choice([["pass"], ["fail", "pass"], ["pass", "fail"]]),
    }
    for n in range(100_000)
]
sequences = [[f"t{n + 2}", f"t{n}", f"t{n + 1}"] for n in range(0, len(tests), 5)]
suite = {"tests": tests, "sequences": sequences}

# The crashes come in pairs, the second just as the first one's work is being rescued.
crashes = " ".join(f"--crash {7 * n + 1} {n // 2 * 700_000 + n % 2 * 55_000}" for n in range(10))
for loss in [0, 10]:
    run = Run(suite, f"-n 100 --drift 50 --loss {loss} --lost-after 60000 {crashes}", exit_code=1)
    assert run.summary["runners"] == "10 crashed, 10 given up", run.summary
    check_report(run, tests)

    whole_runs = collections.Counter()
    for reported in run.reported_tests():
        names = [name for _, name in reported]
        whole_runs.update(tuple(names[at : at + 3]) for at in range(len(names)))
    for sequence in sequences:
        times = whole_runs[tuple(sequence)]
        assert times == 1 or (loss > 0 and times > 1), sequence

    # The ninety that are left share the work about evenly.
    assert run.time("actual finish") < run.time("estimated finish") * 100 / 90, run.summary
