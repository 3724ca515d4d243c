# Reviews

## 2027-01-07, of ab861f2

### Bugs, worst first

**1. One folder of flaky tests gets healthy runners set aside, and can stall the run.**
- Input: default flags, four identical runners that answer truly, and `CREATE n new old` with 10,000
  tests that are expected to pass. `css/00000` to `css/09599` always pass. `dom/reg000` to `dom/reg099`
  always fail on `new`. `webrtc/0000` to `webrtc/0299` fail half the time on `new`, at random, on any
  machine. All pass on `old`. The runners take turns to FETCH and answer a whole batch, at 5000 ms a test.
- Right answer: the run finishes with the 100 regressions found and nobody set aside. No machine
  differs from another, and SPEC.md says that the server separates flaky tests from faulty runners.
- What it did: over 20 seeds, 14 runs set a healthy runner aside. Seven of those set three aside, one
  after another, and then stayed `running` with no work for the fourth, as in
  `expected=9739 regression=0 flaky=0 ... unfinished=261 set_aside=r2,r1,r3`. That can't be undone, and
  none of the 100 was labeled. With 20 runners, all 20 runs finished, and six set a healthy one aside.
  With ten runners and 1,000 flaky tests, three runs set aside five, eight and nine, and the last stalled.
- Each of these follows README.md's rule on strikes, so the owner has to agree to a change of that
  rule. README.md's limits don't warn of it.

**2. With long runner names, the server takes on a run that it hasn't the memory to finish.**
- Input: `STET_MEMORY=128M`, and a runner whose name has 64 letters, which README.md allows. After
  `CREATE n new old`, ADD tests with 60-byte names, 1,000 at a time, until `ERR down`. It takes 610,000.
  Send START, and have that runner pass every test.
- Right answer: the run finishes. NOTES.md says that an ADD is refused "while there's still room to run
  those that are waiting, if most go as expected", and here they all do.
- What it did: it stuck at `expected=499542 unfinished=110458`, and the runner got `ERR down` on each of
  15 tries. A 56-letter name left 25,742 unfinished, and a 50-letter one left 2,484. Runs with names of
  2, 27 and 36 characters finished.

**3. A wide `--window` makes a run take minutes where seconds would do.**
- Input: `--strikes 1000000 --window 1000000`, as a team would set to leave the judging to ASIDE, or to
  get around bug 1. ann says `crash` to every test, and then bo passes each on both builds.
- Right answer: a time in proportion to the number of results. With default flags, 40,000 tests took 5 s.
- What it did: 10,000 tests took 21 s, 20,000 took 76 s, and 40,000 hadn't finished after 250 s.

### For the owner to decide
Each of these follows README.md or NOTES.md, but could hurt.
- **ASIDE doesn't undo the blame that a faulty machine caused.** ann finds real regressions, and a
  machine that passes everything gives the checks, so ann is set aside. After an ASIDE of that machine
  she stays out. In a pool of three, the run stalled with all 40 regressions `unfinished`.
- **STOP can shut out an ASIDE.** A team that finds a faulty machine may well send STOP first. The run
  finishes at once, `ASIDE n ann` gets `ERR finished`, and the report keeps `expected pass ann:pass a`.
- **A FETCH that's sent again counts as a loss,** though README.md says that any request is safe to send
  again. With one test, a runner that misses three replies that dealt it gets a `lost` for a test that it
  never ran, and a strike. The report was `flaky pass ann:lost,bo:pass,bo:pass a`.

### What else was tried, and held
All of it was on the built server, over TCP. Changes of the clock and data from earlier releases weren't tried.
- 200 random sessions of two runs at once, with repeats, abandoned batches, ASIDEs and kills, against a
  separate model. Every STATUS count, report, and reply to a RESULT or an ASIDE matched.
- 30,000 tests on 21 runners at once, with an ASIDE of one that passes everything, a kill just after it
  and four more restarts. All 300 regressions were found, and none of its answers was left.
- Strangers, the wrong role, requests cut off mid-line, CRLF, test names that look like replies, odd
  Unicode, names and numbers at their limits, repeated tokens and extreme flags.
- Each data file cut short, changed by one bit or removed: the server exited with 4, or gave the same
  report. A second server on the same data, through a link, exited with 3.

## 2027-01-07, a second review, of 5ce3c4c
The code is the same as in the review above, whose findings weren't tried again.

### Bugs, worst first
Both need a run that's near the largest that the memory allows. Neither lost a result.

**4. With long test names, the server takes on a run and then sticks until it's restarted.**
- Input: `STET_MEMORY=512M`, default flags, and runners r0, r1 and r2. After `CREATE n new old`, ADD
  tests with 130-byte names (`0000000/` and so on, padded with `x`), 1,000 at a time, until one is
  refused. It takes 507,000. Send START, and have the three pass every test, each sending a batch's
  results together.
- Right answer: the run finishes. NOTES.md says that an ADD is refused "while there's still room to run
  those that are waiting". Unlike in bug 2, the runners' names are short, which is the case that
  README.md says is tested.
- What it did: runners began to get `ERR down` at `unfinished=119668`, and after ten more tries each,
  two seconds apart, 116,513 were left. After a restart with the same memory, the run finished.
- With 20 runners, 130-byte names left 11,868 of 507,000, 260-byte ones left 78,797 of 273,000, and
  300-byte ones left 51,379 of 228,000. At 1G, 300-byte ones left 161,881 of 467,000. Runs with names
  of 66 and 200 bytes finished at 512M, as did those with 120, 400 and 1,024 at 1G.

**5. A suite that ran on the first night is refused on the later ones, though its run was dropped.**
- Input: `STET_MEMORY=256M`, default flags, and 20 runners. ADD 240,000 tests with 120-byte names to n,
  1,000 at a time, START it and pass them all. DROP it, and wait for `ERR missing`. Then CREATE n again
  and ADD the same tests.
- Right answer: they're all taken. The server has no other run, and has just finished this very suite.
  README.md says that "dropped runs give their memory back", and NOTES.md that remembered durations
  give way to an ADD.
- What it did: `ERR down` after 212,000 tests. Three more tries, each after a STOP and a DROP, got to
  218,000 or 219,000. Neither waiting nor a restart made it fit. If every test has a new name on the
  second night, as in test/many_nights.stet, all 240,000 are taken and the run finishes.
- A fresh server takes 253,000 of these. A suite of 200,000 was refused on later nights too, and one of
  150,000 ran five times. At 128M, 580,000 tests with 60-byte names ran once, and were then refused
  after 492,000, or after 549,000 with new names.

### For the owner to decide
Each of these follows README.md or NOTES.md, but could hurt. The runners' times were simulated.
- **A machine that keeps rebooting hides regressions without ever sending a result.** There were 2,000
  tests of 5 s, 40 of them regressions, four healthy runners, and one that only sent FETCH every 10 s.
  The run finished with `regression=35 flaky=7 already_failing=5` and `set_aside=-`. Over 32 such pools,
  with 3 to 20 healthy runners and one or two rebooting ones, eight hid a regression, as in
  `already_failing pass h0:fail,h1:fail,x0:lost`. Should a test be `lost` on one machine's losses alone?
- **A folder of quick tests that begins to time out holds up the run.** There were 20 runners, and 10,000
  tests that had each taken 100 ms. The next night the first 500 timed out on `new`, at 60 s each. That's
  one batch, and a runner that keeps answering keeps its batch. The run took 501 minutes, where an even
  share of the work was 51. Should a batch that's far past `--batch-time` be shared out?

### What else was tried, and held
All of it was on the built server, over TCP. Backups and a failed sync weren't tried.
- The server's clock set back by 30 s, 62 s, an hour and decades, forward by an hour, and forward by a
  year and back, with and without a restart. A dead runner's and a hung runner's tests always came back.
- Data from five earlier releases, after a kill and after SIGTERM, with loading, running, stopped,
  finished and dropped runs. Reports and STATUS were the same, and the runs finished after an ASIDE.
  Going back worked or was refused, as README.md says.
- Writes that fail for a while, by a limit on file size. RESULT, ASIDE, CREATE and STOP got `ERR down`
  and changed nothing, and the run then finished with no restart.
- A deploy by `STET_TAKE_OVER` while busy, a server paused for two leases, and restarts in the middle of
  the largest runs at 64M, with run names of up to 64 characters.
- 100,000 tests and a REPORT sent at once on a half-closed connection, a bad line inside an ADD, and a
  run dropped and made again under a slow reader of its report. An ADD that takes over a minute to
  arrive is cut off and saves nothing.
- 1,500 runners on a wholly broken build with repeats, and 3,000 runs at once. Over 40 nights of 10,000
  tests, the data stayed under 9 MB. With widely varied durations, a second night took no longer than
  an even share of its work.
