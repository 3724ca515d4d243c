# Notes

## Open questions about the spec
- **What makes a runner suspect?** The spec doesn't say. Here a runner gets a strike when it alone
  was surprised: another runner got the expected outcome, and so did the previous build. It's set
  aside for ten strikes within thirty answers in a row. Flags change both numbers.
- **For how long is a runner set aside?** For the rest of that run. Each run judges it afresh.
- **What is a failure, for a test that's expected to fail?** "Failure" and "pass" are taken
  literally. A test that went from failing to crashing isn't a regression, since it didn't pass on
  the previous build, and nor is one that has begun to pass.
- **Does the previous build get a turn if the second runner got the expected outcome?** Yes. The
  test is flaky either way, but that answer decides whether the first runner gets a strike.
- **What if a run can't finish,** as when only one runner is left to confirm its own failure? It
  waits until the team stops it, and the report calls the remaining tests unfinished.

## Rules that must always hold
1. A test is called a regression only if it failed on two different runners and passed on the
   previous build.
2. Every test that we submitted is in the report exactly once.
3. Nothing that a set-aside runner said is in the report, and the tests that it answered are queued
   again.
4. A test is with one runner at a time, and only that runner's answer counts, once. If the machine
   dies, the test goes back in the queue.
5. Whatever the server has confirmed survives a crash.
6. A final report never changes.
7. Only the team can manage runs, and a runner can answer only as itself.
