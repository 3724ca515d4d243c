# Reviews

## 2027-01-07, of ab861f2

### Bugs, worst first

**1. One folder of flaky tests gets healthy runners set aside, and can stall the run.**
- Input: default flags, four identical runners that answer truly, and `CREATE n new old` with 10,000
  tests that are expected to pass. `css/00000` to `css/09599` always pass. `dom/reg000` to `dom/reg099`
  always fail on `new`. `webrtc/0000` to `webrtc/0299` fail half the time on `new`, at random, on any
  machine. All pass on `old`. The runners take turns to FETCH and answer a whole batch, at 5000 ms a test.
- Right answer: the run finishes with the 100 regressions found and nobody set aside. No machine
  differs from another, and SPEC.md says that the server separates flaky tests from faulty runners.
- What it did: over 20 seeds, 14 runs set a healthy runner aside. Seven of those set three aside, one
  after another, and then stayed `running` with no work for the fourth, as in
  `expected=9739 regression=0 flaky=0 ... unfinished=261 set_aside=r2,r1,r3`. That can't be undone, and
  none of the 100 was labeled. With 20 runners, all 20 runs finished, and six set a healthy one aside.
  With ten runners and 1,000 flaky tests, three runs set aside five, eight and nine, and the last stalled.
- Each of these follows README.md's rule on strikes, so the owner has to agree to a change of that
  rule. README.md's limits don't warn of it.

**2. With long runner names, the server takes on a run that it hasn't the memory to finish.**
- Input: `STET_MEMORY=128M`, and a runner whose name has 64 letters, which README.md allows. After
  `CREATE n new old`, ADD tests with 60-byte names, 1,000 at a time, until `ERR down`. It takes 610,000.
  Send START, and have that runner pass every test.
- Right answer: the run finishes. NOTES.md says that an ADD is refused "while there's still room to run
  those that are waiting, if most go as expected", and here they all do.
- What it did: it stuck at `expected=499542 unfinished=110458`, and the runner got `ERR down` on each of
  15 tries. A 56-letter name left 25,742 unfinished, and a 50-letter one left 2,484. Runs with names of
  2, 27 and 36 characters finished.

**3. A wide `--window` makes a run take minutes where seconds would do.**
- Input: `--strikes 1000000 --window 1000000`, as a team would set to leave the judging to ASIDE, or to
  get around bug 1. ann says `crash` to every test, and then bo passes each on both builds.
- Right answer: a time in proportion to the number of results. With default flags, 40,000 tests took 5 s.
- What it did: 10,000 tests took 21 s, 20,000 took 76 s, and 40,000 hadn't finished after 250 s.

### For the owner to decide
Each of these follows README.md or NOTES.md, but could hurt.
- **ASIDE doesn't undo the blame that a faulty machine caused.** ann finds real regressions, and a
  machine that passes everything gives the checks, so ann is set aside. After an ASIDE of that machine
  she stays out. In a pool of three, the run stalled with all 40 regressions `unfinished`.
- **STOP can shut out an ASIDE.** A team that finds a faulty machine may well send STOP first. The run
  finishes at once, `ASIDE n ann` gets `ERR finished`, and the report keeps `expected pass ann:pass a`.
- **A FETCH that's sent again counts as a loss,** though README.md says that any request is safe to send
  again. With one test, a runner that misses three replies that dealt it gets a `lost` for a test that it
  never ran, and a strike. The report was `flaky pass ann:lost,bo:pass,bo:pass a`.

### What else was tried, and held
All of it was on the built server, over TCP. Changes of the clock and data from earlier releases weren't tried.
- 200 random sessions of two runs at once, with repeats, abandoned batches, ASIDEs and kills, against a
  separate model. Every STATUS count, report, and reply to a RESULT or an ASIDE matched.
- 30,000 tests on 21 runners at once, with an ASIDE of one that passes everything, a kill just after it
  and four more restarts. All 300 regressions were found, and none of its answers was left.
- Strangers, the wrong role, requests cut off mid-line, CRLF, test names that look like replies, odd
  Unicode, names and numbers at their limits, repeated tokens and extreme flags.
- Each data file cut short, changed by one bit or removed: the server exited with 4, or gave the same
  report. A second server on the same data, through a link, exited with 3.
