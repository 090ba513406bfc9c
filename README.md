# shareout

Simulated runners divide a test suite by past durations and shared setups. When the estimates prove wrong, idle runners take over unstarted tests from busy ones, by messages that may be lost, repeated or delayed. It prints one report, a timeline for each runner and updated estimates.

    stet build    # writes tmp/main
    tmp/main examples/shop.json -n 3

Among its output:

    runner 1  |sssssssssssssssssss=============XXXXXXXX=====sssssss========|  68.152s
    runner 2  |sssssss=================================================....|  63.000s
    runner 3  |===========================sssssss=====================.....|  61.626s

    31.173s  took over 2 tests from runner 2: estimated finish 71.294s -> 58.294s

    without transfers  94.000s
    actual finish      68.152s

To try a worse network, and to keep the new estimates for the next run:

    tmp/main examples/shop.json --loss 60 --delay 500 --outage 2 30000 90000 --seed 7
    tmp/main examples/shop.json --drift 30 --save tmp/next.json

`--help` lists the options. `--runners` is at most 10,000. The exit code is 0 if every test passed, 1 if any failed (as one does in the example), 2 for a bad suite or option, and 3 if the output or the estimates couldn't be written.

## The suite

    {
      "setups": [{"name": "database", "estimate_ms": 8000}],
      "tests": [
        {"name": "up", "estimate_ms": 4000, "setups": ["database"]},
        {"name": "down", "estimate_ms": 2000, "actual_ms": 9000, "outcomes": ["fail", "pass"]}
      ],
      "sequences": [["up", "down"]]
    }

Only `tests`, and each `name` and `estimate_ms`, are required. A new test may be estimated at 0. That counts as 1 ms wherever work is divided or moved, and in every estimated finish, for each test of a sequence too. A setup's 0 stays 0. The ESTIMATES table and `--save` start from the estimates as written.

Two fields script the simulation, and the runners don't look at them:
- `actual_ms` is how long a test or a setup really takes. Without it, that's the estimate as written, give or take `--drift`.
- `outcomes` is how a test's first run ends, then its second, and so on. The last repeats, and the default is to pass.

## How work moves

1. An idle runner **polls** its peers, and says which setups it has.
2. A peer with unstarted work that's worth moving **quotes** its estimated finish.
3. The idle runner **requests** work from the one that would finish last.
4. That one sets a share aside, and repeats an **offer** until it's answered. Each copy has the giver's estimated finishes, with the work and without it, as they stand when that copy is sent.
5. The taker checks that the move still helps, and that it has no unanswered offer of its own, and **answers**. Declined work goes back to the giver, and so does unanswered work once the giver is idle, which is how a test can run twice.

A *job* is a whole sequence, or a test that's in none. By the giver's estimates, the two runners finish no later with the share that it chooses than with any *plain* share. That's any one job alone, or the shortest few of the jobs that need exactly the same setups, which may be none. The share needn't be the best of all.

A move is judged by estimates that are at most `--delay` old, and its "took over" line shows those figures. The giver doesn't confirm it. A taker can't know what the giver learned while the offer was on its way, so it may still take work that the giver has just found it could finish sooner.

Work that's on offer to a silent runner waits for its giver, even while others are idle, since nobody can tell whether it was taken. Behind an hour's test, that can turn a run of one hour into two.

Runners repeat their results until the collector confirms them. Start reading at src/runner.stet for a runner's rules, and src/simulation.stet for the world around them. src/accounts.stet has the terms for the proofs about a whole run, and src/proofs/ has the lemmas about plain shares.

## What's proved, and what's tested

A *step* is a setup or a test. Each proof is about calls that return, so none of them says that a run ends or that it doesn't panic.

These are proved of a whole run, whatever the network loses, repeats or delays:
- No test is lost. The report waits until every runner has no work, no open offer and no unconfirmed result, and by then each test has a recorded run. The report's rows are the suite's tests, once each.
- A test that failed in any runner's timeline is a failure in the report, and no other test is.
- Every recorded run is in its runner's timeline, with the same times and outcome, and is never forgotten.

These are proved of each part by itself:
- A suite with no mistake in its names is accepted. Each test is then in exactly one job, and each sequence is a whole job, in its own order. A job has just the setups that its tests name, and the sum of their estimates, with each 0 counted as 1 ms.
- The initial division deals every job once.
- A runner starts a job only when the last has ended. The job's steps are the setups that the runner lacks, and then all of its tests in order. No message or timer cuts into them.
- A runner keeps each run until the collector confirms the batch that it was sent in. Until then, it sends that batch again whenever its timer fires.
- A runner's estimated finish is what's left of its step, or as long again as that has overrun, plus its later steps, its queue and the setups that it lacks. A test's 0 counts as 1 ms there too.
- By a giver's estimates as it makes an offer, no plain share would let the two runners finish sooner than the offered one. If it finds nothing to offer, no plain share would have helped.
- Jobs that leave the queue for an offer stay in that offer, unchanged, until its own taker says yes or they're put back. They're put back on a no, or by an idle giver that has had no answer. Other offers are left alone.
- Each copy of an offer has the giver's estimated finishes, with its jobs and without them, as they stand when that copy is written. The network never picks an arrival more than `--delay` after the sending.
- An offer is accepted exactly when its taker has no open offer of its own, and both runners' estimated finishes, with the setups that each still has to run, are earlier than the giver's was with the work.
- A taker answers every copy of an offer that reaches it, and always the same way. It says yes only when it has queued the jobs, which it does once.
- A new estimate is halfway from the old one to the mean of that step's own recorded runs, and nothing else in the suite changes.

These are only tested, mostly by random suites on random networks, whose timelines are checked against a slow model:
- That every run ends, and that a seed repeats it.
- That the parts add up to the rules about order: over a whole run, sequences stay together, and each setup runs before its tests and at most once on a runner.
- That every repeat of a step is recorded, and that a test is repeated only after an unanswered offer.
- That the estimates in an offer are at most `--delay` old when it's judged.
- That changing a test's estimate from 0 to 1 changes only the ESTIMATES table, if every test has an `actual_ms`.
- That steps take the times and outcomes that the suite scripts for them.
- Reading the options and the JSON, refusing a bad suite, printing, saving and the exit code.
- That an idle runner looks for work, and that a peer offers some whenever any share would help.
- That the division is a good one, and that a share is good beyond matching the plain ones. Both are heuristics.

The tests include 100,000 tests on 100 runners, which takes about a second. A million take about 6 seconds and 1 GB. Idle runners cost the most to simulate: 10,000 take some seconds, or up to half a minute with 100,000 tests.
