#!/usr/bin/env python3
# Chooses among 100,000 tests with the built program, $PROGRAM, and checks the report and the saved
# suite.
from harness import Run, saved_tests

names = [f"t{n}" for n in range(1, 100_001)]
suite = {"tests": [{"name": name, "estimate_ms": 1_000} for name in names]}


def check(patterns, chosen, counts, drift=0):
    only = " ".join(f"--only={pattern}" for pattern in patterns)
    run = Run(suite, f"-n 100 --drift {drift} --save next.json {only}")
    assert run.summary["tests"] == counts
    assert run.verdicts() == [("pass" if name in chosen else "skip", name) for name in names]

    saved = saved_tests("next.json")
    assert [test["name"] for test in saved] == names
    assert all(test["estimate_ms"] == 1_000 for test in saved if test["name"] not in chosen)


sevens = {name for name in names if name.endswith("7")}
check(["*7", "t*7*7*7*7*7"], sevens, "10000 passed, 0 failed, 0 ran more than once, 90000 skipped")

# A script may name each test that failed last time.
check(names[::100], set(names[::100]), "1000 passed, 0 failed, 0 ran more than once, 99000 skipped", drift=50)
