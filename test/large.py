#!/usr/bin/env python3
# Runs 100,000 tests on 100 runners through the built program, $PROGRAM, on a bad network, and
# checks the printed report against the printed timelines.
import random
import re

from harness import Run, check_report, saved_tests

rng = random.Random(1)
setups = [{"name": f"s{n}", "estimate_ms": rng.randrange(1_000, 60_000)} for n in range(50)]
tests = []
for n in range(100_000):
    estimate = int(rng.lognormvariate(6.5, 1.0))
    test = {
        "name": f"t{n}",
        "estimate_ms": estimate,
        "setups": [setup["name"] for setup in rng.sample(setups, rng.choice([0, 1, 1, 2]))],
        "outcomes": rng.choice([["pass"], ["fail", "pass"], ["pass", "fail"]]),
    }
    if "s0" in test["setups"]:
        test["actual_ms"] = estimate * 10
    tests.append(test)
sequences = [[f"t{n + 2}", f"t{n}", f"t{n + 1}"] for n in range(0, len(tests), 50)]
suite = {"setups": setups, "tests": tests, "sequences": sequences}

options = "-n 100 --drift 50 --loss 60 --duplication 20 --delay 2000 --save next.json"
run = Run(suite, options, exit_code=1)
assert "never reported" not in run.output
outcomes = check_report(run, tests)
assert any(len(set(seen)) == 2 for seen in outcomes.values()), "no test both passed and failed"

sequence_of = {name: sequence for sequence in sequences for name in sequence}
for reported in run.reported_tests():
    names = [name for _, name in reported]
    for at, name in enumerate(names):
        if name in sequence_of:
            first = at - sequence_of[name].index(name)
            assert names[first : first + 3] == sequence_of[name], name

moves = re.findall(r"estimated finish ([\d.]+)s -> ([\d.]+)s", run.timelines)
assert moves and all(float(after) < float(before) for before, after in moves)

# Transfers win back most of the time that the wrong estimates would have cost.
halfway = (run.time("estimated finish") + run.time("without transfers")) / 2
assert run.time("actual finish") < halfway, run.summary

assert len(saved_tests("next.json")) == len(tests)
