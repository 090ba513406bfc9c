# shareout

Simulated runners divide a test suite by past durations and shared setups. When the estimates prove wrong, idle runners take over unstarted tests from busy ones, by messages that may be lost, repeated or delayed. It prints one report, a timeline for each runner and updated estimates.

    stet build    # writes tmp/main
    tmp/main examples/shop.json -n 3

Among its output:

    runner 1  |sssssssssssssssssss=============XXXXXXXX=====sssssss========|  68.152s
    runner 2  |sssssss=================================================....|  63.000s
    runner 3  |===========================sssssss=====================.....|  61.626s

    31.173s  took over 2 tests from runner 2: estimated finish 71.294s -> 58.294s

    without transfers  94.000s
    actual finish      68.152s

To try a worse network, and to keep the new estimates for the next run:

    tmp/main examples/shop.json --loss 60 --delay 500 --outage 2 30000 90000 --seed 7
    tmp/main examples/shop.json --drift 30 --save tmp/next.json

To have a runner die, and the others carry on:

    tmp/main examples/shop.json -n 3 --lost-after 10000 --crash 2 25000

To try just a few tests again:

    tmp/main examples/shop.json --only ui/login --only 'unit/*'

`--help` lists the options. `--runners` is at most 10,000. The exit code is 0 if every test passed or was skipped, 1 if any failed (as one does in the example), 2 for a bad suite or option, and 3 if the output or the estimates couldn't be written.

## The suite

    {
      "setups": [{"name": "database", "estimate_ms": 8000}],
      "tests": [
        {"name": "up", "estimate_ms": 4000, "setups": ["database"]},
        {"name": "down", "estimate_ms": 2000, "actual_ms": 9000, "outcomes": ["fail", "pass"]}
      ],
      "sequences": [["up", "down"]]
    }

Only `tests`, and each `name` and `estimate_ms`, are required. A new test may be estimated at 0. That counts as 1 ms wherever work is divided or moved, and in every estimated finish, for each test of a sequence too. A setup's 0 stays 0. The ESTIMATES table and `--save` start from the estimates as written.

Two fields script the simulation, and the runners don't look at them:
- `actual_ms` is how long a test or a setup really takes. Without it, that's the estimate as written, give or take `--drift`.
- `outcomes` is how a test's first run ends, then its second, and so on. The last repeats, and the default is to pass.

## Running only some tests

`--only PATTERN` can be repeated, and a test is *chosen* if any pattern matches its whole name. A `*` matches any run of characters, even an empty one or one with a `/`. Every other character matches only itself, and case matters. Quote a pattern to keep it from the shell, and write one that begins with a dash as `--only=-x`. A pattern that matches no test is refused, and so is a mistake anywhere in the suite.

**A sequence runs whole if any of its tests is chosen,** and all of its results count. So `--only schema/seed` also runs `schema/up` and `schema/down`.

Every other test is skipped, along with the setups that only those need, and counts in no time and not in the exit code. REPORT still lists it, and SUMMARY counts it:

    skip  ui/checkout    not run
    FAIL  ui/login       failed on runner 4 in 8.000s

    tests              3 passed, 1 failed, 0 ran more than once, 10 skipped

`--save` writes the whole suite, in which whatever was skipped keeps its estimate.

## How work moves

1. An idle runner **polls** its peers, and says which setups it has.
2. A peer with unstarted work that's worth moving **quotes** its estimated finish.
3. The idle runner **requests** work from the one that would finish last.
4. That one sets a share aside, and repeats an **offer** until it's answered. Each copy has the giver's estimated finishes, with the work and without it, as they stand when that copy is sent.
5. The taker checks that the move still helps, and that it has no unanswered offer of its own, and **answers**. Declined work goes back to the giver, and so does unanswered work once the giver is idle, which is how a test can run on two runners.

A *job* is a whole sequence, or a test that's in none. A skipped test is in no job. By the giver's estimates, the two runners finish no later with the share that it chooses than with any *plain* share. That's any one job alone, or the shortest few of the jobs that need exactly the same setups, which may be none. The share needn't be the best of all.

A runner never begins the same job twice. Whether a job is offered to it, rescued or taken back, it leaves out any that it has queued or begun already, and those add nothing to its estimate. The rest of an offer still moves, and on a yes the giver drops all of it. A "took over", "took back" or "rescued" line counts only the tests that the runner really takes on. If there are none, there's no line, and no transfer is counted.

A move is judged by estimates that are at most `--delay` old, and its "took over" line shows those figures. The giver doesn't confirm it. A taker can't know what the giver learned while the offer was on its way, so it may still take work that the giver has just found it could finish sooner.

Work that's on offer to a silent runner waits for its giver, even while others are idle, since nobody can tell whether it was taken. Behind an hour's test, that can turn a run of one hour into two, unless `--lost-after` has the work rescued.

Runners repeat their results until the collector confirms them.

## When a runner dies

`--crash RUNNER AT_MS` stops a runner for good, and nobody is told. A step that hasn't ended before then is cut short: it has no result, uses none of `outcomes` and isn't measured. The option can be repeated for all but one of the runners, and needs `--lost-after`.

With `--lost-after MS`, which is at least ten times `--delay`:

1. Each runner sends the collector a **heartbeat** about five times in that period, busy or idle, and repeats it until it's confirmed. Both sides of a transfer send one at once, to say who has the work now.
2. The collector **gives up** on a runner that it hasn't heard from for that long. A giver with an offer open to that runner leaves the work to the collector.
3. It **calls the roll** of the runners still in touch, for their estimated finishes. If nobody is in touch, it waits until someone is.
4. It deals out each of the lost runner's jobs that has no whole reported run, and the runners **rescue** them. A sequence starts again from its first test, and its earlier results stay in the report. A rescue isn't a transfer, and needn't improve any estimate, but the work may then move as usual.

A runner that was only cut off keeps working, and is in touch as before once it's heard again. The report is final when every job has a whole reported run, and each runner has either finished and delivered its results, or is given up. Timelines stop there, and leave out any step that's still running.

**A result that hasn't reached the collector by then counts for nothing, even if it's a failure.** It's not in REPORT, ESTIMATES, `--save` or the exit code. Its line in the runner's timeline ends in `(never reported)`. If any test's line does, SUMMARY has one more row, straight after `runners`:

    never reported     0 passed, 1 failed

That counts those lines, so a test can count more than once. Setups don't count.

**Too short a wait** gives up on runners that are alive. Their work and its setups are then run again, the report waits for both runs if they come back, and their failures can go unreported if they don't. When it happens often, most tests run several times, and the run can be as slow as one runner alone, or slower.

**To sit out an outage, make the wait twice the outage plus ten times `--delay`.** For an outage of 8500 and the default delay of 50, that's `--lost-after 17500`. It's enough for a single outage with any delay, when nothing else is lost. A wait that's only a little longer than the outage isn't, since the silence counts from the last heartbeat before it until the first one after it arrives. If many messages are lost too, make it far longer. A longer wait only delays each rescue by as much.

## The code

Start reading at src/runner.stet for a runner's rules, src/watch.stet for the collector's with `--lost-after`, and src/simulation.stet for the world around them. src/queue.stet keeps a runner from beginning a job twice, src/accounts.stet has the terms for the proofs about a whole run, and src/proofs/ has the lemmas about plain shares.

## What's proved, and what's tested

A *step* is a setup or a test, and a run of one is *recorded* once its result has reached the collector. No proof says that the simulation ends, or that it doesn't panic. Reading the options and the JSON, refusing a bad suite, printing, saving and the exit code are only tested.

These are proved of a whole run, whatever the network loses, repeats or delays, and whichever runners crash or are given up:
- The report has each of the suite's tests exactly once.
- The report is final as soon as two things hold, and no sooner. Each job has a recorded run that's whole, in order and on one runner. And each runner is either given up, or has no work, no open offer and no unconfirmed result.
- Without `--lost-after`, no test is lost: once the runners have nothing left, each test that isn't skipped has a recorded run. With `--lost-after`, it's only tested that none is lost.
- A test that isn't skipped has a result in the report. That a skipped one has none is checked on every run, before anything is printed or saved.
- The report says that a test failed exactly when one of its recorded runs did. Without `--lost-after`, every failure is recorded. With it, a failure can be missed, but only if its runner is still given up when the report is final.
- No result is made up. A recorded run is in its runner's timeline, with the same times and outcome, and ended before any crash of that runner. It's never forgotten.

These are proved of each part by itself. That the parts are called on when they should be is only tested.
- A suite with no mistake in its names is accepted. Each test is then in exactly one job, and each sequence is a whole job, in its own order. A job has just the setups that its tests name, and the sum of their estimates, with each 0 counted as 1 ms.
- `--only` keeps just the jobs that have a chosen test, whole, and skips the tests of the rest. So a chosen test is never skipped. Which tests a pattern chooses is only tested.
- The initial division deals every job once.
- A runner never begins the same job twice. Of the jobs that it accepts, rescues or takes back, it queues just those that it hasn't queued or begun already.
- A runner starts a job only when the last has ended. The job's steps are the setups that the runner lacks, and then all of its tests in order. No message or timer cuts into them.
- A runner keeps each result until the collector confirms it, and sends it again whenever its resend timer fires.
- In a move or a roll call, a runner's estimated finish counts what's left of its current step, the rest of that job, its queue and the setups that it lacks. A step that has overrun is expected to need as long again as it has overrun, and a test's 0 counts as 1 ms.
- By a giver's estimates as it makes an offer, no plain share would let the two runners finish sooner than the offered one. If it finds nothing to offer, no plain share would have helped.
- Jobs that leave the queue for an offer stay in that offer, unchanged, until its own taker says yes, they're put back, or the collector says that the taker is given up. They're put back on a no, or by an idle giver that has had no answer. Other offers are left alone.
- Each copy of an offer has the giver's estimated finishes, with its jobs and without them, as they stand when that copy is written. The network never picks an arrival more than `--delay` after the sending.
- A taker accepts an offer exactly when it has no open offer of its own, and both runners would finish sooner than the giver would by keeping the work. That's by their estimates, counting the setups that each still has to run, and no job twice on one runner.
- A taker answers every copy of an offer that reaches it, and always the same way. It says yes only when it has queued or begun each of the jobs, and a second copy queues nothing.
- The collector gives a runner up only when it has heard nothing from it for `--lost-after`, and any message puts that runner back in touch. That a silent runner does get given up is only tested.
- A job is *stranded* if it has no whole recorded run, and the collector believes that no runner in touch has it. When a roll call ends with anyone in touch, the collector deals every stranded job to such a runner.
- A new estimate is halfway from the old one to the mean of that step's own recorded runs, and nothing else in the suite changes. A test with no run, such as a skipped one, stays just as it was.

These are only tested, mostly by random suites on random networks, whose timelines are checked against a slow model:
- That every run ends, and that a seed repeats it.
- That the parts add up to the rules about order: over a whole run, sequences stay together, each setup runs before its tests, and no step is begun twice on a runner.
- That every repeat of a step is recorded, unless its runner is given up, and that a test is repeated only after an unanswered offer or in a rescue.
- That the work a given-up runner leaves is really rescued, and promptly. This needs the collector to know well enough who has each job.
- That with no loss or outage, no living runner is given up and no job is reported whole twice.
- That with no other loss, the wait that's advised above sits out an outage.
- That every failure in a timeline shows in SUMMARY, as a failed test or as never reported.
- That without `--lost-after` and `--only`, a sample of 200 runs print what they did when their checksum was last set.
- That no runner begins a skipped test or a setup that only those need, and that they count in no time.
- That the estimates in an offer are at most `--delay` old when it's judged.
- That changing a test's estimate from 0 to 1 changes only the ESTIMATES table, if every test has an `actual_ms`.
- That steps take the times and outcomes that the suite scripts for them, and that one which is cut short uses no outcome.
- That an idle runner looks for work, and that a peer offers some whenever any share would help.
- That the division is a good one, and that a share is good beyond matching the plain ones. Both are heuristics.

The tests include 100,000 tests on 100 runners, which takes about a second, with ten crashes or none. A million take about 6 seconds and 1 GB. Each pattern of `--only` is tried on every name, so a thousand patterns add about 2 seconds to 100,000 tests. Idle runners cost the most to simulate: 10,000 take some seconds, or up to half a minute with 100,000 tests. That's 5 to 10 seconds if each test needs three setups, about 15 with ten, and the full half minute with twenty. More than that take longer still. Every heartbeat is simulated too, at a few million a second, so a short `--lost-after` makes a long run slow to simulate: a year on one runner takes over a second with a wait of a minute, and would take about an hour with one of 10 ms.

When runners are given up often, the time grows about as the messages and the printed lines do: 20,000 tests with `-n 100 --loss 90 --delay 500 --lost-after 5000` take about 5 seconds. The exception is a few runners with very long queues, since each give-up deals all of that runner's work afresh. On 3 runners, those tests take about 7 seconds, and twice as many take about 40.
