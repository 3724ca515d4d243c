# Notes

## Open questions about the spec
- **Must nine tenths of a fresh server's suite fit every night with under 128M of memory?** It did in
  every trial at 128M or more. At 64M and below, some suites of short names were refused about a tenth
  short of that, since the runtime keeps a few megabytes after any run. What was taken still finished.
- **What makes a runner suspect?** The spec doesn't say. Here a runner gets a strike when it alone
  was surprised: another runner got the expected outcome, and so did the previous build. It's set
  aside when its strikes within thirty answers in a row add up to ten, where all but the first in a
  folder count a half. Flags change both numbers. The team may also set it aside by hand.
- **For how long is a runner set aside?** For the rest of that run. Each run judges it afresh.
- **What is a failure, for a test that's expected to fail?** "Failure" and "pass" are taken
  literally. A test that went from failing to crashing isn't a regression, since it didn't pass on
  the previous build, and nor is one that has begun to pass.
- **Does the previous build get a turn if the second runner got the expected outcome?** Yes. The
  test is flaky either way, but that answer decides whether the first runner gets a strike.
- **What if a run can't finish,** as when only one runner is left to confirm its own failure? It
  waits until the team stops it, and the report calls the remaining tests unfinished.

## Rules that must always hold
1. A test is called a regression only if it failed on two different runners and passed on the
   previous build.
2. Every test that we submitted is in the report exactly once.
3. Nothing that a set-aside runner said is in the report, and the tests that it answered are queued
   again. It stays set aside, and is dealt nothing more of that run.
4. A test is with one runner at a time, and only that runner's answer counts, once. If the machine
   dies, the test goes back in the queue.
5. Whatever the server has confirmed survives a crash.
6. A final report never changes.
7. Only the team can manage runs, and a runner can answer only as itself.
8. An answer is saved under the build that its runner was told to try.
9. A run that isn't stopped finishes with no unfinished test.
10. A doubted runner is never dealt a check that an active, undoubted and steady runner could take.
11. Doubt never stalls a run that its active runners could otherwise finish.
12. A `lost` answer is credited only to the runner that held the test, for the build that it was
    told to try.
13. No test is labeled `regression`, `already_failing` or `unexpected_pass` if a repeat disagreed,
    or before it has had all of its run's repeats, unless a `lost` answer cut them short.
14. A repeat never goes to another runner while the test's second runner is active and not set aside.
15. Repeats never stall a run that its active runners could otherwise finish.
16. Once an ASIDE has got `OK`, that run's report has nothing that the runner said, even if the server
    is killed at once.
17. ASIDE leaves the runner's batch, answers and standing in every other run as they were.
18. An unsteady runner is never dealt a twice-lost test that an active, steady runner could take.
19. Unsteadiness never stalls a run that its active runners could otherwise finish.
20. A run that the server took has the memory to finish, if its tests go as expected.

## Other rules
- Two kinds of failure, such as a crash and a timeout, confirm each other.
- The previous build may be tried by the second runner, so a pool of two can finish a run.
- Withdrawing an answer also discards that test's later answers, which were asked for because of it.
- A runner stays set aside even if one that contradicted it is set aside later.
- An ASIDE is confirmed once the runner is set aside. Many answers are withdrawn in steps after that,
  so STATUS may count some for a while, and the run can't finish until they're gone.
- A run that's `stopping` still takes an ASIDE. A `finished` one refuses it even if the runner has no
  answer in the report.
- An ASIDE that's stopped for lack of memory while it's already being saved gets no reply.
- Being active belongs to no run. A runner that loses its batch by being set aside is active only until
  a lease after its last FETCH, and its repeats in other runs may then go to others.
- An ASIDE of an unknown name gets `ERR unknown` even if the run has finished.
- Each window is added up by itself, so a strike may count a half in one window and one in the next.
- Judging strikes takes time in proportion to the results, whatever the flags. It may be slower in a
  run that has many strikes from a release that had no folders, or from before `--window` changed.
- A runner with too few strikes to be set aside leaves its tests labeled flaky.
- Runners aren't told a test's expected outcome, or that they're checking another's result: no reply
  says so, and a check on the current build is worded just as a first try is. They may work it out,
  which doesn't matter, since runners are faulty but don't cheat.
- A runner holds a batch, and so is active, until it fetches again, the batch's time runs out or its
  run is dropped. The batch may be of any run, even one that has ended.
- Doubts are judged by the present flags. Only a runner's last `--window` unexpected answers in a run
  are kept, and none from before the release that added doubts.
- The oldest run is dealt first. Within it, a runner gets the repeats that it may take, then checks,
  then first tries, and long tests before short ones.
- A batch of repeats is topped up with first tries only if that passes over no repeat or check that
  its runner could take.
- A repeat neither adds to a runner's doubt nor helps to clear it, even if it's lost.
- A `lost` repeat can disagree, like any other failure. After an unexpected pass it makes a test `flaky`.
- A `lost` answer on the previous build doesn't cut a test's repeats short.
- A batch is for one build, and has at most 500 tests. It's no longer than `--batch-time`, or than
  an equal share of the queued work among all the runners that have tokens, unless it's one test.
- A test is expected to take as long as its longest answer when it was last finished, repeats
  included, or 5 seconds if it's new. A result may say up to a week. A run keeps the estimates that
  it had at each ADD.
- A withdrawal puts that estimate back, unless another run has measured a different time since.
- Durations are remembered after their run is dropped. An ADD that finds memory short first forgets
  those of the tests that are in no run, including any of its own suite that are still to be added.
  After a drop, an ADD of tests that have never been timed does that once while there's still some room.
- An ADD waits up to two seconds for room before it gets `ERR down`, and twice that after a drop.
- A test that was running twice when its batch was lost or given up is dealt last and alone. The
  losses may be any runners', and a withdrawal doesn't clear them.
- A test that a withdrawal called off is no longer in its batch, so leaving it unanswered doesn't make
  a runner unsteady. A `lost` answer doesn't make one steady.
- A batch that ends because its runner is set aside counts as a loss, but never as a `lost` answer.
- A FETCH that makes a test `lost` isn't dealt that test, and is judged with that answer counted.
- A batch outlives its connection, but not its run. Any RESULT for it renews its lease, even a stale
  one, and starts its `--test-time` again. Until the server has been up for a whole lease, no lease
  ends, and nor does a test time that began before the server started.
- If the clock is set back past the start of a lease or a test time, that starts again, though a step
  of up to a minute just delays it. Setting the clock forward may end either early.
- Adding a test again does nothing, unless the expected outcome differs, which rejects the whole ADD.
- A run is `loading`, `running` and then `finished`. After a STOP it's `stopping` while answers are
  still being withdrawn, and after a DROP it's `dropping` until its name is free.
- Runs are kept in memory until they're dropped. An ADD of new tests gets `ERR down` while there's
  still room to run those that are waiting, on runners with the longest names.
- If the memory fills anyway, runners' requests fail or are reset, but STOP and DROP work. A
  withdrawal or the end of a lease may then have to wait until a run is dropped. A run that's dropped
  while it's `stopping` leaves behind the durations that hadn't been withdrawn yet.
- An ASIDE that the memory has no room for gets `ERR down`. It may work once another run is dropped.
- The report is in the order of the tests' names. If its run is dropped while it's being sent, the
  connection is reset.
- A connection that's idle for ten minutes is closed.
