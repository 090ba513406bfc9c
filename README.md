# shareout

When a test suite is shared among several machines, developers wait for whichever finishes last. shareout shows how a suite would fare on machines that divide it by past durations and shared setups, and that take over each other's unstarted tests when those estimates prove wrong. You can use it to see what more machines would gain you, or what a bad network or a crash would cost.

**It runs no real tests.** The machines, the network and the clock are all simulated, and you describe the tests in a JSON file. The same file, options and `--seed` always give the same run.

This page uses a few words in a fixed sense:
- A *runner* is one of the simulated machines that run tests.
- The *collector* is one more simulated machine, which runs none. The runners send it their results, and it makes the final report. A result is *reported* once it has reached the collector, and so is the run that gave it.
- A *setup* is costly preparation that several tests share, such as starting a database. Each runner does it once, before the first of its tests that needs it.
- A *step* is a setup or a test.
- A *sequence* is a list of tests that must run on one runner, in order.
- A *job* is a whole sequence, or a test that's in none. Work is dealt out and moved in whole jobs.

## Running a suite

These commands build the program, and share the 14 tests of examples/shop.json among three runners:

    stet build
    tmp/main examples/shop.json -n 3

One test in that example fails, so the command exits with 1. The exit code is 0 if every test passed or was skipped, 1 if any failed, 2 for a bad suite or option, and 3 if the output or the estimates couldn't be written.

By default the network loses 10% of messages, repeats 5% and delays each by up to 50 ms. `--help` lists all of the options, and times in them are milliseconds. The first of these commands tries a worse network, on which runner 2 is cut off for a minute. The second lets durations stray from their estimates, and keeps the new estimates for the next run.

    tmp/main examples/shop.json --loss 60 --delay 500 --outage 2 30000 90000 --seed 7
    tmp/main examples/shop.json --drift 30 --save tmp/next.json

## Reading the output

The output has four sections. These lines are from the run on three runners above, and `...` stands for those that are left out.

**REPORT** lists every test once, with each of its reported runs. A test can run on two runners, and it's marked `FAIL` if any of its reported runs failed.

    REPORT
    pass  orders/import  passed on runner 2 in 55.000s
    ...
    FAIL  ui/login       failed on runner 1 in 8.000s
    ...

**TIMELINES** has a bar for each runner, followed by the time at which its last step ended. Below the bars is each runner's log, whose lines begin with the time of a decision or of a step's start.

    TIMELINES (s setup, = pass, X fail, . idle)
    runner 1  |sssssssssssssssssss=============XXXXXXXX=====sssssss========|  68.152s
    runner 2  |sssssss=================================================....|  63.000s
    runner 3  |===========================sssssss=====================.....|  61.626s
    ...
    runner 3 was dealt 4 tests, estimated at 50.000s
    ...
    26.000s  passed lint in 5.000s
    31.173s  took over 2 tests from runner 2: estimated finish 71.294s -> 58.294s
    31.173s  set up database in 8.000s
    ...

Here runner 2 was held up by `orders/import`, so runner 3 took two of its tests, though it had to repeat a setup for them. The two figures say when runner 2 was expected to finish if it kept those tests, and when both runners were expected to be done if it didn't.

**ESTIMATES** gives each step's old estimate, the mean of its reported runs, and a new estimate that's halfway between them. `--save` writes the suite with the new ones.

    ESTIMATES
                            old  measured      new
    ...
    test orders/import  14.000s   55.000s  34.500s
    ...

**SUMMARY** counts the tests, the times that work was taken over and the messages, and then gives four times.

    SUMMARY
    tests              13 passed, 1 failed, 0 ran more than once
    transfers          3
    messages           155 sent, 13 lost, 6 duplicated
    estimated finish   53.000s
    without transfers  94.000s
    actual finish      68.152s
    report complete    68.193s

- `estimated finish` is when the last runner was expected to finish, by the estimates and the initial division.
- `without transfers` is when the last runner would really have finished, if each had run just what it was dealt and none had crashed.
- `actual finish` is when the last step in the timelines ended. In this run, the transfers saved about 26 seconds.
- `report complete` is when the report was final. That's usually a little after the actual finish, since the last results have to cross the network and be confirmed.

## Writing a suite

A suite is a JSON file like this one:

    {
      "setups": [{"name": "database", "estimate_ms": 8000}],
      "tests": [
        {"name": "up", "estimate_ms": 4000, "setups": ["database"]},
        {"name": "down", "estimate_ms": 2000, "actual_ms": 9000, "outcomes": ["fail", "pass"]}
      ],
      "sequences": [["up", "down"]]
    }

Only `tests`, and each `name` and `estimate_ms`, are required. Two fields script the simulation, and the runners don't look at them:
- `actual_ms` is how long a test or a setup really takes. Without it, that's the estimate as written, give or take `--drift`.
- `outcomes` is how a test's first run ends, then its second, and so on. The last repeats, and the default is to pass.

A new test may be estimated at 0. That counts as 1 ms wherever work is divided or moved, and in every estimated finish, for each test of a sequence too. A setup's 0 stays 0. The ESTIMATES table and `--save` start from the estimates as written.

## Running only some tests

This command runs one test and a family of others:

    tmp/main examples/shop.json --only ui/login --only 'unit/*'

A test is *chosen* if any pattern matches its whole name. A `*` matches any run of characters, even an empty one or one with a `/`. Every other character matches only itself, and case matters. Quote a pattern to keep it from the shell, and write one that begins with a dash as `--only=-x`. A pattern that matches no test is refused, and so is a mistake anywhere in the suite.

**A sequence runs whole if any of its tests is chosen.** So `--only schema/seed` also runs `schema/up` and `schema/down`. They're reported and measured like any other test, and a failure of theirs sets the exit code.

Every other test is skipped, along with the setups that only those need. A skipped test is in no job, and counts in no time and not in the exit code. REPORT still lists it, and SUMMARY counts it:

    skip  ui/checkout    not run
    FAIL  ui/login       failed on runner 4 in 8.000s
    ...
    tests              3 passed, 1 failed, 0 ran more than once, 10 skipped

`--save` writes the whole suite, in which whatever was skipped keeps its estimate.

## How work moves

The jobs are first divided by their estimates. After that, the runners move them by messages:

1. An idle runner **polls** its peers, and says which setups it has.
2. A peer with unstarted work that's worth moving **quotes** its estimated finish.
3. The idle runner, or *taker*, **requests** work from the one that would finish last.
4. That one, the *giver*, sets a share aside, and repeats an **offer** until it's answered. Each copy has the same jobs, and the giver's estimated finishes with them and without them, as they stand when that copy is sent.
5. The taker checks that the move still helps, and that it has no unanswered offer of its own, and **answers**. The first copy to arrive settles the answer.

An offer ends in one of four ways. On a yes, the giver drops the work. On a no, it takes the work back. If there's no answer, it takes the work back once it's idle, which is how a test can run on two runners. And if the taker is given up, as the next section describes, the work is rescued.

By the giver's estimates, the two runners finish no later with the share that it chooses than with any *plain* share. That's any one job alone, or the shortest few of the jobs that need exactly the same setups, which may be none. The share needn't be the best of all.

A move is judged by estimates that are at most `--delay` old, and its "took over" line shows those figures. The giver doesn't confirm it. A taker can't know what the giver learned while the offer was on its way, so it may still take work that the giver has just found it could finish sooner.

A runner never begins the same job twice. Whether a job is offered to it, rescued or taken back, it leaves out any that it has queued or begun already, and those add nothing to its estimate. The rest of an offer still moves, and on a yes the giver drops all of it. A "took over", "took back" or "rescued" line counts only the tests that the runner really takes on. If there are none, there's no line, and no transfer is counted.

Runners repeat their results until the collector confirms them.

## When a runner dies

In this run, runner 2 dies after 25 seconds, and the others carry on:

    tmp/main examples/shop.json -n 3 --lost-after 10000 --crash 2 25000

`--crash RUNNER AT_MS` stops a runner for good, and nobody is told. A step that hasn't ended before then is cut short: it has no result, uses none of `outcomes` and isn't measured. The option can be repeated for all but one of the runners, and needs `--lost-after`.

`--lost-after MS` is *the wait*: how long the collector puts up with a runner's silence. It has to be at least ten times `--delay`, and works like this:

1. Each runner sends the collector a **heartbeat** about five times in that period, busy or idle, and repeats it until it's confirmed. Both sides of a transfer send one at once, to say who has the work now.
2. The collector **gives up** on a runner that it hasn't heard from for that long. A giver with an offer open to that runner leaves the work to the collector.
3. The collector **calls the roll** of the runners still in touch, for their estimated finishes. If nobody is in touch, it waits until someone is.
4. It deals out each of the lost runner's jobs that has no whole reported run, and the runners **rescue** them. A sequence starts again from its first test, and its earlier results stay in the report. A rescue isn't a transfer, and needn't improve any estimate, but the work may then move as usual.

TIMELINES then ends with the collector's log, if it gave anyone up, and SUMMARY has a `runners` row that counts those that crashed and those that were ever given up.

A runner that was only cut off keeps working, and is in touch as before once it's heard again. Nothing is called off, so it and its rescuers both run the work, and the report waits for both. The report is final when every job has a whole reported run, and each runner has either finished and delivered its results, or is given up. Timelines stop there, and leave out any step that's still running.

**A result that hasn't reached the collector by then counts for nothing, even if it's a failure.** It's not in REPORT, ESTIMATES, `--save` or the exit code. Its line in the runner's timeline ends in `(never reported)`. If any test's line does, SUMMARY has one more row, straight after `runners`:

    never reported     0 passed, 1 failed

That counts those lines, so a test can count more than once. Setups don't count.

**To sit out an outage, make the wait twice the outage plus ten times `--delay`.** For an outage of 8500 and the default delay of 50, that's `--lost-after 17500`. It's enough for a single outage with any delay, when nothing else is lost. A wait that's only a little longer than the outage isn't, since the silence counts from the last heartbeat before it until the first one after it arrives. If many messages are lost too, make it far longer. A longer wait only delays each rescue by as much.

## Limits and timings

`--runners` is at most 10,000. `--loss` is at most 99%, or no report could arrive. Durations are whole milliseconds, from 0 to a year, so that their sums can't overflow.

The runners share work badly in these cases:
- **New tests that are estimated at 0 and need a setup can all land on one runner and stay there,** since their estimates never pay for repeating the setup. A rough guess is better than 0.
- **With a thousand runners or more, a lone idle runner may never find work that's waiting.** It polls only a few peers at a time, and less often the longer it has been idle.
- **Work that's on offer to a silent runner waits for its giver,** even while others are idle, since nobody can tell whether it was taken. Behind an hour's test, that can turn a run of one hour into two, unless `--lost-after` has the work rescued.
- **Too short a wait gives up on runners that are alive.** Their work and its setups are then run again, and their failures can go unreported if they don't come back. When it happens often, most tests run several times, and the run can be as slow as one runner alone, or slower.

This is about how long the simulation itself takes:

| Run | Time |
|-|-|
| 100,000 tests on 100 runners, with ten crashes or none | 1 second |
| The same with a thousand patterns of `--only`, each of which is tried on every name | 2 seconds more |
| A million tests | 6 seconds, and 1 GB |
| 100,000 tests on 10,000 runners, if each test needs three setups | 5 to 10 seconds |
| The same with ten setups each | 15 seconds |
| The same with twenty, and longer still with more | half a minute |
| A year on one runner, with a wait of a minute | over a second |
| The same with a wait of 10 ms | an hour, by extrapolation |
| 20,000 tests with `-n 100 --loss 90 --delay 500 --lost-after 5000` | 5 seconds |
| The same on 3 runners | 7 seconds |
| The same on 3 runners with 40,000 tests | 40 seconds |

Idle runners cost the most to simulate, so 10,000 of them can take some seconds even with few tests. Every heartbeat is simulated too, at a few million a second, so a short wait makes a long run slow. When runners are given up often, the time grows about as the messages and the printed lines do. The exception is a few runners with very long queues, since each give-up deals all of that runner's work afresh.

## What's proved, and what's tested

The compiler proves some of the rules for every input, and the rest are only tested. No proof says that the simulation ends, or that it doesn't panic. Reading the options and the JSON, refusing a bad suite, printing, saving and the exit code are only tested.

These are proved of a whole run, whatever the network loses, repeats or delays, and whichever runners crash or are given up:
- The report has each of the suite's tests exactly once.
- The report is final as soon as two things hold, and no sooner. Each job has a reported run that's whole, in order and on one runner. And each runner is either given up, or has no work, no open offer and no unconfirmed result.
- Without `--lost-after`, no test is lost: once the runners have nothing left, each test that isn't skipped has a reported run. With `--lost-after`, it's only tested that none is lost.
- A test that isn't skipped has a result in the report. That a skipped one has none is checked on every run, before anything is printed or saved.
- The report says that a test failed exactly when one of its reported runs did. Without `--lost-after`, every failure is reported. With it, a failure can be missed, but only if its runner is still given up when the report is final.
- No result is made up. A reported run is in its runner's timeline, with the same times and outcome, and ended before any crash of that runner. It's never forgotten.

These are proved of each part by itself. That the parts are called on when they should be is only tested.
- A suite with no mistake in its names is accepted. Each test is then in exactly one job, and each sequence is a whole job, in its own order. A job has just the setups that its tests name, and the sum of their estimates, with each 0 counted as 1 ms.
- `--only` keeps just the jobs that have a chosen test, whole, and skips the tests of the rest. So a chosen test is never skipped. Which tests a pattern chooses is only tested.
- The initial division deals every job once.
- A runner never begins the same job twice. Of the jobs that it accepts, rescues or takes back, it queues just those that it hasn't queued or begun already.
- A runner starts a job only when the last has ended. The job's steps are the setups that the runner lacks, and then all of its tests in order. No message or timer cuts into them.
- A runner keeps each result until the collector confirms it, and sends it again whenever its resend timer fires.
- In a move or a roll call, a runner's estimated finish counts what's left of its current step, the rest of that job, its queue and the setups that it lacks. A step that has overrun is expected to need as long again as it has overrun, and a test's 0 counts as 1 ms.
- By a giver's estimates as it makes an offer, no plain share would let the two runners finish sooner than the offered one. If it finds nothing to offer, no plain share would have helped.
- Jobs that leave the queue for an offer stay in that offer, unchanged, until its own taker says yes, they're put back, or the collector says that the taker is given up. They're put back on a no, or by an idle giver that has had no answer. Other offers are left alone.
- Each copy of an offer has the giver's estimated finishes, with its jobs and without them, as they stand when that copy is written. The network never picks an arrival more than `--delay` after the sending.
- A taker accepts an offer exactly when it has no open offer of its own, and both runners would finish sooner than the giver would by keeping the work. That's by their estimates, counting the setups that each still has to run, and no job twice on one runner.
- A taker answers every copy of an offer that reaches it, and always the same way. It says yes only when it has queued or begun each of the jobs, and a second copy queues nothing.
- The collector gives a runner up only when it has heard nothing from it for `--lost-after`, and any message puts that runner back in touch. That a silent runner does get given up is only tested.
- A job is *stranded* if it has no whole reported run, and the collector believes that no runner in touch has it. When a roll call ends with anyone in touch, the collector deals every stranded job to such a runner.
- A new estimate is halfway from the old one to the mean of that step's own reported runs, and nothing else in the suite changes. A test with no run, such as a skipped one, stays just as it was.

These are only tested, mostly by random suites on random networks, whose timelines are checked against a slow model. The tests check:
- That every run ends, and that a seed repeats it.
- That the parts add up to the rules about order: over a whole run, sequences stay together, each setup runs before its tests, and no step is begun twice on a runner.
- That every repeat of a step is reported, unless its runner is given up, and that a test is repeated only after an unanswered offer or in a rescue.
- That the work a given-up runner leaves is really rescued, and promptly. This needs the collector to know well enough who has each job.
- That with no loss or outage, no living runner is given up and no job is reported whole twice.
- That with no other loss, the wait that's advised above sits out an outage.
- That every failure in a timeline shows in SUMMARY, as a failed test or as never reported.
- That without `--lost-after` and `--only`, a sample of 200 runs print what they did when their checksum was last set.
- That no runner begins a skipped test or a setup that only those need, and that they count in no time.
- That the estimates in an offer are at most `--delay` old when it's judged.
- That changing a test's estimate from 0 to 1 changes only the ESTIMATES table, if every test has an `actual_ms`.
- That steps take the times and outcomes that the suite scripts for them, and that one which is cut short uses no outcome.
- That an idle runner looks for work, and that a peer offers some whenever any share would help.
- That the division is a good one, and that a share is good beyond matching the plain ones. Both are heuristics.

## The code

Start reading at src/runner.stet, which has a runner's rules. src/handover.stet has both sides of an offer, and src/queue.stet keeps a runner from beginning a job twice. src/watch.stet has the collector's rules with `--lost-after`, and src/simulation.stet is the world around them all. src/recap.stet works out what happened in a run, and src/render.stet and src/render/ print it. src/accounts.stet has the terms for the proofs about a whole run, and src/proofs/ has the lemmas about plain shares. NOTES.md lists the rules that must always hold.

A module's tests are beside it. src/end_to_end/ tests the whole command, with a file for each topic, and src/checks/ has the slow model and the checks that random runs are held to. The scripts in test/ run the built program on large suites. `stet prove` proves the claims, and `stet test --scripts` runs all of the tests.
