#!/usr/bin/env python3
# Runs 100,000 tests on 100 runners through the built program, $PROGRAM, on a bad network, and
# checks the printed report against the printed timelines.
import collections
import json
import os
import random
import re
import subprocess

rng = random.Random(1)
setups = [{"name": f"s{n}", "estimate_ms": rng.randrange(1_000, 60_000)} for n in range(50)]
tests = []
for n in range(100_000):
    estimate = int(rng.lognormvariate(6.5, 1.0))
    test = {
        "name": f"t{n}",
        "estimate_ms": estimate,
        "setups": [setup["name"] for setup in rng.sample(setups, rng.choice([0, 1, 1, 2]))],
        "outcomes": rng.choice([["pass"], ["fail", "pass"], ["pass", "fail"]]),
    }
    if "s0" in test["setups"]:
        test["actual_ms"] = estimate * 10
    tests.append(test)
sequences = [[f"t{n + 2}", f"t{n}", f"t{n + 1}"] for n in range(0, len(tests), 50)]
with open("suite.json", "w") as file:
    json.dump({"setups": setups, "tests": tests, "sequences": sequences}, file)

options = "-n 100 --drift 50 --loss 60 --duplication 20 --delay 2000 --save next.json"
run = subprocess.run([os.environ["PROGRAM"], "suite.json", *options.split()], capture_output=True, text=True)
assert run.returncode == 1, run.stderr
_, report, timelines, _, summary = re.split(r"^(?:REPORT|TIMELINES|ESTIMATES|SUMMARY).*\n", run.stdout, flags=re.M)

outcomes = collections.defaultdict(list)
sequence_of = {name: sequence for sequence in sequences for name in sequence}
for timeline in timelines.split(" was dealt ")[1:]:
    runs = re.findall(r"s  (passed|failed) (\S+) in", timeline)
    for at, (outcome, name) in enumerate(runs):
        outcomes[name].append(outcome)
        if name in sequence_of:
            first = at - sequence_of[name].index(name)
            assert [ran for _, ran in runs[first : first + 3]] == sequence_of[name], name

rows = [line.split()[:2] for line in report.strip().splitlines()]
assert [name for _, name in rows] == [test["name"] for test in tests]
for verdict, name in rows:
    assert outcomes[name] and verdict == ("FAIL" if "failed" in outcomes[name] else "pass"), name
assert any(len(set(seen)) == 2 for seen in outcomes.values()), "no test both passed and failed"

moves = re.findall(r"estimated finish ([\d.]+)s -> ([\d.]+)s", timelines)
assert moves and all(float(after) < float(before) for before, after in moves)

# Transfers win back most of the time that the wrong estimates would have cost.
times = {label: float(time) for label, time in re.findall(r"^(.+?)  +([\d.]+)s$", summary, flags=re.M)}
assert times["actual finish"] < (times["estimated finish"] + times["without transfers"]) / 2, summary

with open("next.json") as file:
    assert len(json.load(file)["tests"]) == len(tests)
