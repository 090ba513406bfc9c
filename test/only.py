#!/usr/bin/env python3
# Chooses among 100,000 tests with the built program, $PROGRAM, and checks the report and the saved
# suite.
import json
import os
import subprocess

names = [f"t{n}" for n in range(1, 100_001)]
with open("suite.json", "w") as file:
    json.dump({"tests": [{"name": name, "estimate_ms": 1_000} for name in names]}, file)


def check(patterns, chosen, counts, drift=0):
    options = f"-n 100 --drift {drift} --save next.json".split() + [f"--only={pattern}" for pattern in patterns]
    run = subprocess.run([os.environ["PROGRAM"], "suite.json", *options], capture_output=True, text=True, timeout=60)
    assert run.returncode == 0, run.stderr
    assert counts in run.stdout

    rows = [line.split()[:2] for line in run.stdout.split("\n\n")[0].splitlines()[1:]]
    assert rows == [["pass" if name in chosen else "skip", name] for name in names]

    with open("next.json") as file:
        saved = json.load(file)["tests"]
    assert [test["name"] for test in saved] == names
    assert all(test["estimate_ms"] == 1_000 for test in saved if test["name"] not in chosen)


sevens = {name for name in names if name.endswith("7")}
check(["*7", "t*7*7*7*7*7"], sevens, "10000 passed, 0 failed, 0 ran more than once, 90000 skipped\n")

# A script may name each test that failed last time.
check(names[::100], set(names[::100]), "1000 passed, 0 failed, 0 ran more than once, 99000 skipped\n", drift=50)
