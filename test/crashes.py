#!/usr/bin/env python3
# Runs 100,000 tests on 100 runners through the built program, $PROGRAM, with ten crashes, and
# checks the printed report against the printed timelines.
import collections
import json
import os
import random
import re
import subprocess

rng = random.Random(1)
tests = [
    {
        "name": f"t{n}",
        "estimate_ms": rng.randrange(1_000, 6_000),
        "outcomes": rng.choice([["pass"], ["fail", "pass"], ["pass", "fail"]]),
    }
    for n in range(100_000)
]
sequences = [[f"t{n + 2}", f"t{n}", f"t{n + 1}"] for n in range(0, len(tests), 5)]
with open("suite.json", "w") as file:
    json.dump({"tests": tests, "sequences": sequences}, file)

# The crashes come in pairs, the second just as the first one's work is being rescued.
crashes = " ".join(f"--crash {7 * n + 1} {n // 2 * 700_000 + n % 2 * 55_000}" for n in range(10))
for loss in [0, 10]:
    options = f"-n 100 --drift 50 --loss {loss} --lost-after 60000 {crashes}"
    run = subprocess.run([os.environ["PROGRAM"], "suite.json", *options.split()], capture_output=True, text=True, timeout=60)
    assert run.returncode == 1, run.stderr
    _, report, timelines, _, summary = re.split(r"^(?:REPORT|TIMELINES|ESTIMATES|SUMMARY).*\n", run.stdout, flags=re.M)
    assert "10 crashed, 10 given up" in summary, summary

    outcomes = collections.defaultdict(list)
    whole_runs = collections.Counter()
    for timeline in timelines.split(" was dealt ")[1:]:
        runs = re.findall(r"s  (passed|failed) (\S+) in [\d.]+s$", timeline, flags=re.M)
        names = [name for _, name in runs]
        for at, (outcome, name) in enumerate(runs):
            outcomes[name].append(outcome)
            whole_runs[tuple(names[at : at + 3])] += 1

    rows = [line.split()[:2] for line in report.strip().splitlines()]
    assert [name for _, name in rows] == [test["name"] for test in tests]
    for verdict, name in rows:
        assert outcomes[name] and verdict == ("FAIL" if "failed" in outcomes[name] else "pass"), name
    for sequence in sequences:
        times = whole_runs[tuple(sequence)]
        assert times == 1 or (loss > 0 and times > 1), sequence

    # The ninety that are left share the work about evenly.
    times = {label: float(time) for label, time in re.findall(r"^(.+?)  +([\d.]+)s$", summary, flags=re.M)}
    assert times["actual finish"] < times["estimated finish"] * 100 / 90, summary
