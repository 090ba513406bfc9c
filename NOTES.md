# Notes

## Open questions
None.

## Rules that must always hold
1. Whatever the network loses, repeats or delays, and whichever runners crash or are given up, the run ends, and the same seed gives the same run.
2. No test is lost. Each is in the final report exactly once, with a result from a real run unless `--only` skips it.
3. The report is final when every job that isn't skipped has a whole reported run, and each runner has either finished and delivered its results, or is given up. If a failure has reached the collector by then, the report says that the test failed, however many passes arrive before or after, even a rescue's. Without `--lost-after`, every failure reaches it. A result that hasn't reached it counts for nothing, even if it's a failure, but every failure in a timeline shows in SUMMARY, as a failed test or in the `never reported` row.
4. A sequence runs on one runner, in the suite's order, with nothing else in between. It's rescued whole, from its first test, and always has a reported run that's whole. `--only` runs all of it if any of its tests is chosen, and otherwise skips all of it.
5. A test starts only after its setups have run on that runner, and no runner runs a setup twice.
6. Work moves only if the later of the two runners' estimated finishes gets earlier, counting the setups that the taker has to run, by estimates that are at most `--delay` old. A tie doesn't move work. No runner sees the whole pool, so work may move while some third runner is later than both. The taker's yes settles a move, and the giver doesn't confirm it, even if its estimates have changed since the offer was sent. A rescue isn't a move, and needn't improve any estimate.
7. The share that a giver chooses is never worse, by its estimates, than any one job alone, or than the shortest few of the jobs that need exactly the same setups.
8. Work that's on offer to a silent runner waits for its giver, even while others are idle, since nobody can tell whether it was taken. The giver runs it once it has nothing else to do, unless it has rescued that work meanwhile. That isn't a move, so no estimate is compared. If the silent runner is given up first, the work is rescued instead. These are the only ways that a job can run twice: after an unanswered offer, or in a rescue.
9. No runner begins the same job twice, whether it's offered, rescued or taken back, though two runners may run the same job. However late or often an offer arrives, its taker queues the work at most once, and the offer's jobs that are new to the taker can still move.
10. From the moment of its crash a runner does nothing, and nobody is told. A step that hasn't ended before then has no result, uses none of `outcomes` and isn't measured.
11. The collector gives a runner up once it has heard nothing from it for `--lost-after`, counting from 0, and one that's heard again is in touch as before. Being idle, or in a long test, doesn't get a runner given up, so with no loss or outage no living runner is. With no other loss, a wait of twice an outage plus ten times `--delay` sits out that outage.
12. The runners in touch promptly rescue each job that a given-up runner leaves without a whole reported run, wherever it was first dealt. If nobody is in touch, the work waits until someone is. With no loss or outage, no job is reported whole twice.
13. A test that `--only` chooses is never skipped. Whatever isn't needed to run the chosen tests, test or setup, is never run, and counts in no time and not in the exit code.
14. `--save` loses nothing from the suite, and never changes a skipped test's estimate.
15. If every test has an `actual_ms`, changing tests' estimates from 0 to 1 changes nothing in the output but the ESTIMATES table.

## Other rules
The suite:
- Names can't be blank or repeated, though a test and a setup may share one. An unknown field in the suite is refused.
- A test can be in only one sequence, once, and an empty sequence is ignored. A sequence carries on after a failure.
- A setup never fails or expires, and a runner can hold any number of them.
- All of a job's setups run before its first test, in the order of the suite's `setups`, and not the order in which a test names them.
- A step takes the same time on every runner, and a seed gives it the same `--drift` with `--only` as without it.
- If the suite has a mistake and a pattern matches no test, the message is about the suite. An empty suite refuses every pattern, even `*`.

Dividing and moving work:
- Runners share one clock. Every runner has the suite and the initial division from the start, so those don't cross the network.
- If jobs times runners is over 100 million, the initial division gives up on grouping jobs by their setups after one try that doesn't beat spreading them.
- An idle runner polls up to 16 peers at a time, and after a fruitless poll it pauses for a tenth of the time that it has been idle. Lost polls count as fruitless, so at 99% loss hardly any work moves.
- A step that has started is never moved or stopped.
- Any improvement is enough to move work, even a millisecond. A real finish can still get worse, since estimates can be wrong.
- A runner's estimates leave out the work that it has on offer to others, which may already have been taken. Since it may also come back, the runner doesn't look for work while one of its own offers is open.
- An offer of nothing but jobs that the taker has had is judged like any other, so it can spare the giver a repeat.
- Work that's taken back stays with the giver even if the taker's yes turns up later.
- Jobs that are taken over, taken back or rescued go at the back of the queue, in their own order. A runner rescues jobs even if it has an offer open.

Output:
- An "offered" or "declined" line counts all of an offer's tests, and "offered" lists them in the order that they'd run.
- A runner that crashes after it has finished and had its results confirmed doesn't hold up the report, so it may count as crashed but not as given up.
- A crash in the very millisecond that the report is final counts, and a step that ends in it is shown.
- "messages" counts all that `--lost-after` adds, such as heartbeats. One that's sent to a runner that has already crashed counts as lost.
- Failed runs count toward a step's new estimate, which is at most a year. A setup that nothing needed keeps its estimate.
- A name is printed in quotes, with JSON's escapes, if it has a control character, a space at either end or quotes at both. It's never cut short, but one of more than about 110 columns sticks out of its table.
- `--save` may name the suite itself, which is then replaced whole or not at all. Nothing is saved if the output couldn't be written, as after `| head`.
