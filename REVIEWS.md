# Reviews

## 2027-01-07, at 8473fda

I found one bug, which is about speed, and no wrong answer, lost data or panic.

### Bug: a large suite takes minutes to simulate when runners are given up often

The input is tests `t1` to `tN`, each estimated at 3000, with no setups or sequences. The network and the wait are those of case 7 in the ticket that added `--lost-after`.

    python3 -c 'import json; print(json.dumps({"tests": [{"name": f"t{n}", "estimate_ms": 3000} for n in range(1, 20001)]}))' > tmp/suite.json
    tmp/main tmp/suite.json -n 100 --loss 90 --delay 500 --lost-after 5000

It should take seconds. README.md warns that too short a wait makes the *simulated* run long, but puts the cost of simulating it down to heartbeats, at a few million a second. These runs have few messages, and yet each doubling of the suite takes five times as long:

| Tests | Messages | Time |
|-|-|-|
| 5,000 | 0.8 million | 3s |
| 10,000 | 1.6 million | 15s |
| 20,000 | 3.9 million | 80s |
| 100,000 | | stopped after 500s, with nothing printed |

A milder network does it too. With `-n 100 --lost-after 500`, 100,000 tests at `--loss 30` took 179s for 48 million messages, and 40,000 at `--loss 50` took 419s for 54 million. Those two, and the table's last row, ran four at a time on four cores.

By comparison, the 20,000 take 0.2s without `--lost-after`. And 100,000 with `-n 100 --loss 0 --delay 10 --lost-after 100`, where nobody is given up, take 8s for 20 million messages.

### For the owner to decide

README.md or NOTES.md gives each of these, so they aren't bugs, but each could hurt a user.

1. **A run can exit with 0 though a test failed, and no runner crashed.** With the example suite and `-n 3 --only ui/login --lost-after 10000 --outage 1 25000 100000`, runner 1 fails `ui/login` while it's cut off, and its rescuer passes it. REPORT has one run, a pass, and SUMMARY has "0 failed". Only the timeline shows the failure. Loss alone can do it: the example with `-n 3 --loss 90 --delay 500 --lost-after 5000` exits with 0 for 44 of the seeds from 1 to 300, such as 14. Should SUMMARY count the results that were never reported?
2. **`--only` can fail on a test that wasn't chosen.** With the sequence `up`, `down`, of which `down` fails, `--only up` runs both and exits with 1. This is the open question in NOTES.md.
3. **Too short a wait can cost more than having no wait.** The 20,000 tests above really finish at 19,119s, against 600s without `--lost-after`, and 19,932 of them run more than once. The least wait that's accepted is already too short on the default network: of 100,000 tests of 1 to 5 seconds, with `-n 100 --lost-after 500`, 11,279 ran more than once.
4. **Without `--lost-after`, an offer to a silent runner can double the run.** Take `a` and `b`, estimated at 7200000 and really taking 1000 and 60000, and `c` and `d`, estimated at 3600000. With `-n 3 --loss 0 --duplication 0 --delay 1 --outage 1 1005 9000000` they take two hours, while runner 2 is idle after the first minute.

### What I tried

- 40,000 random runs of the built program, with sequences, setups, estimates of 0, `--only`, crashes, outages and up to 95% loss. A separate checker compared REPORT, the timelines, the exit code and the saved suite with each other and with the rules on order, setups, skipping, moves and repeats. None failed.
- Names and patterns with backslashes, brackets, commas, dashes, `=`, `@`, newlines, NUL and emoji, and patterns that aren't UTF-8.
- Saving over the suite through a link, to a missing folder and to a folder, and with a full standard output. A suite that's empty, cut short, piped in or has a repeated field. The longest delay, at 99% loss.
- 100,000 tests in one sequence, with a setup each, all estimated at 0, on 10,000 runners, with 999 of 1,000 runners crashing, and with every runner cut off at once. Each took under 30s.

## 2027-01-07, a second look, at 141e66d

I found one more bug, also about speed, and no wrong answer, lost data or panic. The code hasn't changed since the review above, so its bug is still open.

### Bug: a large suite with setups takes minutes to simulate on a large pool

The input is 100,000 tests of 1 to 5 seconds, each of which needs up to three of 100 setups. There's no option but `-n`.

    python3 -c 'import json; print(json.dumps({"setups": [{"name": f"s{n}", "estimate_ms": 5000} for n in range(100)], "tests": [{"name": f"t{n}", "estimate_ms": 1000 + n * 37 % 4000, "setups": [f"s{n % m}" for m in (100, 99, 97)]} for n in range(100000)]}))' > tmp/suite.json
    tmp/main tmp/suite.json -n 10000

README.md says that 10,000 runners take "up to half a minute with 100,000 tests". This took 200s. Each of these ran alone:

| Runners | Messages | Time |
|-|-|-|
| 100 | 0.3 million | 1.7s |
| 1,000 | 0.6 million | 15s |
| 3,000 | 1.1 million | 66s |
| 10,000 | 2.8 million | 200s |
| 10,000, with the setups left out | 1.0 million | 15s |

Randomly drawn setups do it too. With three of 5,000 for each test, 10,000 runners took 229s, beside other runs.

### For the owner to decide

Each of these follows from a rule in README.md or NOTES.md, so they aren't bugs, but each could hurt a user.

1. **New tests that need a setup can still all land on one runner, and stay there.** Take three tests estimated at 60000, and 500 estimated at 0 that really take 2000 and need a setup of 30000. With the default options, runner 4 is dealt all 500, and nothing moves, since 500 ms of work never pays for the setup. The run takes 1,030s, and three runners are idle after the first minute. With true estimates it takes 326s.
2. **An outage that's shorter than the wait can get a runner given up.** README.md says to "make the wait longer than any outage that you'd sit out", but that isn't enough, since the silence counts from the last heartbeat. With the example suite and `-n 3 --loss 0 --duplication 0 --delay 1 --lost-after 10000 --outage 2 12000 20500`, an outage of 8.5s gets runner 2 given up. Seven tests run twice, and the run takes 94s, against 68s with a wait of 11000. Of 40 starting times, an outage of 9s did it for 20, and one of 8s for none. So the wait has to be at least a quarter longer than the outage.
3. **In a large pool, a lone idle runner may never find work that's waiting.** Take `t1` to `tN` on N runners, each estimated at 3600000, of which `t2` really takes 1000, and one more test estimated at 3000000. Runner 2 is idle after a second, and taking that test would end the run at 3,600s. With `-n 1000` it never does for 31 of the seeds from 1 to 100, such as 1, and the run takes 6,600s. With `-n 2000` that happens even at `--loss 0`. With `-n 100` it never happened. NOTES.md gives the rule for polls and pauses, but not this cost.
4. **A runner can take over a test that it has just passed, and run it again.** With the example suite and `-n 3 --lost-after 10000 --crash 2 25000 --outage 1 20000 40000`, runner 1 passes `ui/basket` at 51.000s, and at 51.288s takes over its rescuer's copy. REPORT has two runs of it, both on runner 1. A runner skips a job that it has begun when it's asked to rescue it, but not when it's offered it.

### What I tried

- 326,000 random runs of the built program with `--lost-after`, on up to 20 runners. Steps, delays, waits and outages were mostly a few milliseconds or tens of them, so that crashes, give-ups and offers often tied. A separate checker compared SUMMARY, the bars and the exit code with the logs, and looked for a whole reported run of each job. With no loss or outage, it also checked that no job was reported whole twice, that just the crashed runners were given up, and on time, and that each rescue came soon after a give-up. None failed or hung.
- In a quarter of those runs, `--only` against a suite cut down by hand, and in another quarter, estimates of 0 against 1. The timelines were the same each time.
- 6,000 small suites with true estimates, against the best possible division. The worst finished 13% later than the best, and no transfer made a run longer.
- `--save` to a named pipe, to standard output, through a dangling link, over a file with its own mode, and with standard output closed. Options before the suite, joined, repeated, short of values, and at the ends of their ranges. JSON with a byte-order mark, exponents, nulls, half a surrogate pair, bad UTF-8 and a second document.
- 100,000 tests with one that hangs for a day, in sequences of 1,000, all new and dealt to one runner, with 50 crashes in turn, and with 1,000 outages. Each took under 30s.
