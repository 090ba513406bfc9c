# Reviews

## 2027-01-07, at 8473fda

I found one bug, which is about speed, and no wrong answer, lost data or panic.

### Bug: a large suite takes minutes to simulate when runners are given up often

The input is tests `t1` to `tN`, each estimated at 3000, with no setups or sequences. The network and the wait are those of case 7 in the ticket that added `--lost-after`.

    python3 -c 'import json; print(json.dumps({"tests": [{"name": f"t{n}", "estimate_ms": 3000} for n in range(1, 20001)]}))' > tmp/suite.json
    tmp/main tmp/suite.json -n 100 --loss 90 --delay 500 --lost-after 5000

It should take seconds. README.md warns that too short a wait makes the *simulated* run long, but puts the cost of simulating it down to heartbeats, at a few million a second. These runs have few messages, and yet each doubling of the suite takes five times as long:

| Tests | Messages | Time |
|-|-|-|
| 5,000 | 0.8 million | 3s |
| 10,000 | 1.6 million | 15s |
| 20,000 | 3.9 million | 80s |
| 100,000 | | stopped after 500s, with nothing printed |

A milder network does it too. With `-n 100 --lost-after 500`, 100,000 tests at `--loss 30` took 179s for 48 million messages, and 40,000 at `--loss 50` took 419s for 54 million. Those two, and the table's last row, ran four at a time on four cores.

By comparison, the 20,000 take 0.2s without `--lost-after`. And 100,000 with `-n 100 --loss 0 --delay 10 --lost-after 100`, where nobody is given up, take 8s for 20 million messages.

### For the owner to decide

README.md or NOTES.md gives each of these, so they aren't bugs, but each could hurt a user.

1. **A run can exit with 0 though a test failed, and no runner crashed.** With the example suite and `-n 3 --only ui/login --lost-after 10000 --outage 1 25000 100000`, runner 1 fails `ui/login` while it's cut off, and its rescuer passes it. REPORT has one run, a pass, and SUMMARY has "0 failed". Only the timeline shows the failure. Loss alone can do it: the example with `-n 3 --loss 90 --delay 500 --lost-after 5000` exits with 0 for 44 of the seeds from 1 to 300, such as 14. Should SUMMARY count the results that were never reported?
2. **`--only` can fail on a test that wasn't chosen.** With the sequence `up`, `down`, of which `down` fails, `--only up` runs both and exits with 1. This is the open question in NOTES.md.
3. **Too short a wait can cost more than having no wait.** The 20,000 tests above really finish at 19,119s, against 600s without `--lost-after`, and 19,932 of them run more than once. The least wait that's accepted is already too short on the default network: of 100,000 tests of 1 to 5 seconds, with `-n 100 --lost-after 500`, 11,279 ran more than once.
4. **Without `--lost-after`, an offer to a silent runner can double the run.** Take `a` and `b`, estimated at 7200000 and really taking 1000 and 60000, and `c` and `d`, estimated at 3600000. With `-n 3 --loss 0 --duplication 0 --delay 1 --outage 1 1005 9000000` they take two hours, while runner 2 is idle after the first minute.

### What I tried

- 40,000 random runs of the built program, with sequences, setups, estimates of 0, `--only`, crashes, outages and up to 95% loss. A separate checker compared REPORT, the timelines, the exit code and the saved suite with each other and with the rules on order, setups, skipping, moves and repeats. None failed.
- Names and patterns with backslashes, brackets, commas, dashes, `=`, `@`, newlines, NUL and emoji, and patterns that aren't UTF-8.
- Saving over the suite through a link, to a missing folder and to a folder, and with a full standard output. A suite that's empty, cut short, piped in or has a repeated field. The longest delay, at 99% loss.
- 100,000 tests in one sequence, with a setup each, all estimated at 0, on 10,000 runners, with 999 of 1,000 runners crashing, and with every runner cut off at once. Each took under 30s.
