# shareout

Simulated runners divide a test suite by past durations and shared setups. When the estimates prove wrong, idle runners take over unstarted tests from busy ones, by messages that may be lost, repeated or delayed. It prints one report, a timeline for each runner and updated estimates.

    stet build    # writes tmp/main
    tmp/main examples/shop.json -n 3

Among its output:

    runner 1  |sssssssssssssssssss=============XXXXXXXX=====sssssss========|  68.152s
    runner 2  |sssssss=================================================....|  63.000s
    runner 3  |===========================sssssss=====================.....|  61.626s

    31.173s  took over 2 tests from runner 2: estimated finish 71.294s -> 58.294s

    without transfers  94.000s
    actual finish      68.152s

To try a worse network, and to keep the new estimates for the next run:

    tmp/main examples/shop.json --loss 60 --delay 500 --outage 2 30000 90000 --seed 7
    tmp/main examples/shop.json --drift 30 --save tmp/next.json

`--help` lists the options. The exit code is 0 if every test passed, 1 if any failed (as one does in the example), 2 for a bad suite or option, and 3 if the output or the estimates couldn't be written.

## The suite

    {
      "setups": [{"name": "database", "estimate_ms": 8000}],
      "tests": [
        {"name": "up", "estimate_ms": 4000, "setups": ["database"]},
        {"name": "down", "estimate_ms": 2000, "actual_ms": 9000, "outcomes": ["fail", "pass"]}
      ],
      "sequences": [["up", "down"]]
    }

Only `tests`, and each `name` and `estimate_ms`, are required. Two fields script the simulation, and the runners don't look at them:
- `actual_ms` is how long a test or a setup really takes. Without it, that's the estimate, give or take `--drift`.
- `outcomes` is how a test's first run ends, then its second, and so on. The last repeats, and the default is to pass.

## How work moves

1. An idle runner **polls** its peers, and says which setups it has.
2. A peer with unstarted work that's worth moving **quotes** its estimated finish.
3. The idle runner **requests** work from the one that would finish last.
4. That one sets a share aside, and repeats an **offer** until it's answered. Each copy has the giver's estimated finishes, with the work and without it, as they stand when that copy is sent.
5. The taker checks that the move still helps, and **answers**. Declined work goes back to the giver, and so does unanswered work once the giver is idle, which is how a test can run twice.

So a move is judged by estimates that are at most `--delay` old, and its "took over" line shows those figures. A taker can't know what the giver learned while the offer was on its way, so it may still take work that the giver has just found it could finish sooner.

Runners repeat their results until the collector confirms them. Start reading at src/runner.stet for a runner's rules, and src/simulation.stet for the world around them.

## What's proved, and what's tested

A *job* is a whole sequence, or a test that's in none. These are proved:
- The report's rows are the suite's tests, once each, and each has a recorded run. If a test had no run, the program would stop with a panic instead: that part is checked on every run.
- A recorded run is never forgotten, and a row is a failure exactly when one of its recorded runs failed.
- The initial division deals every job once, and making an offer neither loses nor changes a job.
- A runner starts a job only when the last has ended. The job's steps are the setups that the runner lacks, and then all of its tests in order.
- Each copy of an offer has the giver's estimated finishes, with its jobs and without them, as they stand when that copy is written. The network never picks an arrival more than `--delay` after the sending.
- An offer is accepted exactly when both runners' estimated finishes, with the setups that each still has to run, are earlier than the giver's was with the work. The estimate for the job in progress, which is part of those, is only tested.
- A taker says yes only when it has queued the jobs, and gives a repeated offer the same answer. A giver that hears no puts them back in its queue.
- A new estimate's formula lands halfway between the old one and the measurement.

These are only tested, mostly by random suites on random networks, whose timelines are checked against a slow model:
- That the parts add up: every run ends, no job is lost between runners, and every result reaches the collector.
- That the estimates in an offer are at most `--delay` old when it's judged.
- Reading the suite, grouping its sequences into jobs, measuring durations, and printing.
- That the division and the shares are good ones. Both are heuristics.

The tests include 100,000 tests on 100 runners, which takes about a second. A million take about 6 seconds and 1 GB. Idle runners cost the most to simulate: 10,000 take some seconds, and 100,000 over a minute.
