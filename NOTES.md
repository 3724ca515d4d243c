# Notes

## Rules that must always hold
1. A test is called a regression only if it failed on two different runners and passed on the
   previous build.
2. No test is labeled `regression`, `already_failing` or `unexpected_pass` if a repeat disagreed,
   or before it has had all of its run's repeats, unless a `lost` answer cut them short.
3. Every test that was submitted is in the report exactly once.
4. A run finishes with no unfinished test, unless it's stopped. One that can't finish waits for the
   team's STOP, and its report then calls the remaining tests `unfinished`.
5. A final report never changes.
6. Whatever the server has confirmed survives a crash, even one that comes at once.
7. Once a runner is set aside, by strikes or by an ASIDE that got `OK`, nothing that it said is in that
   run's report, and the tests that it answered are queued again. It stays set aside for the rest of
   the run, and is dealt nothing more of it.
8. Each run judges a runner afresh. An ASIDE leaves its batch, answers and standing in every other run
   as they were.
9. A test is with one runner at a time, and goes back in the queue if that machine dies. Only that
   runner's answer counts, once, and for the build that it was told to try. That goes for `lost` too.
10. Only the team can manage runs, and a runner can answer only as itself.
11. A doubted runner is never dealt a check that an active, undoubted and steady runner could take.
12. An unsteady runner is never dealt a twice-lost test that an active, steady runner could take.
13. A repeat never goes to another runner while the test's second runner is active and not set aside.
14. Doubt, unsteadiness and repeats never stall a run that its active runners could otherwise finish.
15. A run that the server took has the memory to finish, if its tests go as expected, even on runners
    with the longest names.

## Other rules

### Labels
- "Failure" and "pass" are taken literally, even for a test that's expected to fail. One that went from
  failing to crashing isn't a regression, and nor is one that has begun to pass.
- Two kinds of failure, such as a crash and a timeout, confirm each other.
- The previous build is tried even if the second runner got the expected outcome. The test is flaky
  either way, but that answer decides whether the first runner gets a strike.
- A `lost` repeat can disagree, like any other failure. After an unexpected pass it makes a test `flaky`.

### Dealing
- The oldest run is dealt first. Within it, a runner gets the repeats that it may take, then checks,
  then first tries, and long tests before short ones. Twice-lost tests come last.
- A batch is for one build, and has at most 500 tests. It's no longer than `--batch-time`, or than
  an equal share of the queued work among all the runners that have tokens, unless it's one test.
- A batch of repeats is topped up with first tries only if that passes over no repeat or check that
  its runner could take.
- The previous build may be tried by the second runner, so a pool of two can finish a run.
- No reply tells a runner a test's expected outcome, or that it's checking another's result. It may
  work that out, which doesn't matter, since runners are faulty but don't cheat.

### Durations
- A test is expected to take as long as its longest answer when it was last finished, repeats
  included, or 5 seconds if it's new. A result may say up to a week. A run keeps the estimates that
  it had at each ADD.
- A withdrawal puts that estimate back, unless another run has measured a different time since. A run
  that's dropped while it's `stopping` leaves behind the durations that hadn't been withdrawn yet.
- Durations are remembered after their run is dropped. An ADD that finds memory short first forgets
  those of the tests that are in no run, including any of its own suite that are still to be added.
  After a drop, an ADD of tests that have never been timed does that once while there's still some room.

### Leases and losses
- A runner holds a batch, and so is active, until it fetches again, the batch's time runs out, or the
  batch's run sets it aside or is dropped. It keeps it if its connection closes or the run finishes.
- Being active belongs to no run. A runner that loses its batch by being set aside is active only until
  a lease after its last FETCH, and its repeats in other runs may then go to others.
- Any RESULT for a batch renews its lease, even a stale one, and starts its `--test-time` again.
- Until the server has been up for a whole lease, no lease ends, and nor does a test time that began
  before the server started.
- If the clock is set back past the start of a lease or a test time, that starts again, though a step
  of up to a minute just delays it. Setting the clock forward may end either early.
- A test's losses may be any runners', and a withdrawal doesn't clear them.
- A batch that ends because its runner is set aside counts as a loss, but never as a `lost` answer.
- A FETCH that makes a test `lost` isn't dealt that test, and is judged with that answer counted.

### Strikes, doubt and unsteadiness
- Each window is added up by itself, so a strike may count a half in one window and one in the next.
- A runner with too few strikes to be set aside leaves its tests labeled flaky.
- Judging strikes takes time in proportion to the results, whatever the flags. It may be slower in a
  run that has many strikes from a release that had no folders, or from before `--window` changed.
- Doubts are judged by the present flags. Only a runner's last `--window` unexpected answers in a run
  are kept, and none from before the release that added doubts.
- A repeat doesn't help to clear a runner's doubt, and doesn't add to it even if it's lost.
- A test that a withdrawal called off is no longer in its batch, so leaving it unanswered doesn't make
  a runner unsteady. A `lost` answer doesn't make one steady.

### Setting aside
- Withdrawing an answer also discards that test's later answers, which were asked for because of it.
- While many answers are being withdrawn, STATUS may still count some of them.
- A run that's `stopping` still takes an ASIDE. A `finished` one refuses it even if the runner has no
  answer in the report, though an unknown name gets `ERR unknown` there too.

### Runs and connections
- Adding a test again does nothing, unless the expected outcome differs, which rejects the whole ADD.
- A run is `loading`, `running` and then `finished`. After a STOP it's `stopping` while answers are
  still being withdrawn, and after a DROP it's `dropping` until its name is free.
- The report is in the order of the bytes of the tests' names. If its run is dropped while it's being
  sent, the connection is reset.
- A connection that's idle for ten minutes is closed.

### Memory
- Below 128M, nine tenths of what a fresh server takes needn't fit every night. Rule 15 still holds
  for what's taken.
- An ADD waits up to two seconds for room, and twice that after a drop. It then gets `ERR down` only
  if it has a test that its run doesn't have yet.
- Runs are kept in memory until they're dropped. If it fills, runners' requests fail or are reset, but
  STOP and DROP work. An ASIDE, a withdrawal or the end of a lease may then not fit until a run is
  dropped.
- An ASIDE that's stopped for lack of memory while it's already being saved gets no reply.
