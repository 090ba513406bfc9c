# Notes

## Open questions
- **Whose "estimated finish" has to improve?** No runner sees the whole pool, so we take it to be the later of the two runners in a transfer. That never makes the pool's estimate worse, but it allows a move while some third runner is later than both.
- **What if an offer is never answered?** The giver can't tell a lost offer from a lost answer. Once it has nothing else to do, it runs the work itself. We count that as a transfer that didn't happen, and not as a move, so no estimate is compared. It's how a test, or a whole sequence, can run twice.
- **When is the report final?** We wait until every runner has finished and delivered its results, and not just until each test has one, since a second run may still fail. So runners may be cut off for a while, but they never crash.

## Rules that must always hold
1. Every test of mine is in the final report exactly once, with a result from a real run.
2. If any run of a test failed, the report says that it failed, however many passes arrive before or after.
3. A sequence runs on one runner, in my order, with nothing else in between.
4. Work moves only if the estimated finish gets earlier, counting the setups that the taker has to run.
5. A test starts only after its setups have run on that runner, and no runner runs a setup twice.
6. Whatever the network loses, repeats or delays, the run ends, and the same seed gives the same run.
