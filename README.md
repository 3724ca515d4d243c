# Conformance test work queue
This is a TCP server for a team that runs a huge suite of browser tests on unreliable machines. It
tells real regressions from flaky tests and from faulty machines.

The team submits tests with their expected outcomes. The machines, which are called *runners*, fetch
them in batches that are balanced by how long each test took last time. An unexpected result is tried
again on a different runner, and then on the previous build. From those answers the server labels each
test, sets faulty runners aside and makes a final report. It saves each change to disk before it
confirms it.

- [Running it](#running-it) has the flags and a whole example.
- [The protocol](#the-protocol) lists the requests and the errors.
- [How tests are judged](#how-tests-are-judged) covers checks, labels, losses and repeats.
- [How runners are judged](#how-runners-are-judged) covers strikes, doubt, unsteadiness and ASIDE.
- [Limits](#limits) says what can still go wrong.
- [What's proved, and what's only tested](#whats-proved-and-whats-only-tested) says how sure each rule is.

NOTES.md has the rules that must always hold, and the finer ones.

## Running it
Build the server, give the team and each runner a token, and start it:

    stet build
    export TEAM_TOKENS=lead:secret-token-of-team
    export RUNNER_TOKENS=ann:secret-token-of-ann,bo:secret-token-of-bo
    tmp/main --listen 127.0.0.1:7000

This plays a whole run from another bash. The team submits two tests of the build b2. ann fails one of
them, and then bo fails it too and passes it on the previous build, b1:

    as() { (exec 3<> /dev/tcp/127.0.0.1/7000; printf '%s\n' "AUTH secret-token-of-$1" "${@:2}" >&3; timeout 0.5 cat <&3); }
    as team 'CREATE nightly b2 b1' 'ADD nightly 2' 'pass css/grid.html' 'pass dom/events.html' 'START nightly'
    as ann FETCH 'RESULT 1 fail 120 css/grid.html' FETCH 'RESULT 2 pass 80 dom/events.html'
    as bo FETCH 'RESULT 3 fail 130 css/grid.html' FETCH 'RESULT 4 pass 110 css/grid.html'
    as team 'REPORT nightly'

The last command prints:

    OK team
    OK 2
    regression pass ann:fail,bo:fail,bo:pass css/grid.html
    expected pass ann:pass dom/events.html

### Settings
| Flag | Default | Meaning |
|-|-|-|
| `--data` | `data` | The folder that holds the queue |
| `--batch-time` | `1m` | How long a batch should take |
| `--lease` | `5m` | How long a runner may be silent before it loses its batch |
| `--test-time` | `30m` | How long it may send no result before it loses its batch, even if it sends RENEW. At least `1s` |
| `--strikes`, `--window` | 10, 30 | A runner is set aside when its strikes add up to this many, within this many of its answers in a row. They also decide when it's doubted |

`STET_MEMORY`, as in `512M`, limits the server's [memory](#memory).

Give each machine a random token of its own, since that's how runners are told apart. There's no
TLS, so keep the server on a private network. Guesses aren't throttled there, so a token needs 16
random bytes or more.

Data from an earlier release opens as it is. Going back to one takes a backup.

## The protocol
A request is a line of words, and its reply begins with `OK` or `ERR`. The first request is
`AUTH token`, which gets `OK team` or `OK runner name`.

An outcome is `pass`, `fail`, `crash`, `timeout` or `error`. The name of a run, a build or a runner
is up to 64 letters, digits or any of `-_.+`. A test's name is up to 1,024 bytes of UTF-8, and may
have spaces inside.

| The team sends | And gets |
|-|-|
| `CREATE run build previous-build`, which may end in `repeats=N`, from 0 (the default) to 10 | `OK` |
| `ADD run n`, and then n lines of `expected-outcome test`, up to 1,000 | `OK total` |
| `START run`, once all of its tests are added | `OK` |
| `ASIDE run runner`, to set a runner aside by hand | `OK` |
| `STATUS run` | `OK phase tests=n`, then `label=n` for each label, then `set_aside=cy,di` or `set_aside=-` |
| `REPORT run`, once its phase is `finished` | `OK n`, and then n lines of `label expected-outcome answers test` |
| `STOP run`, to finish without the remaining tests | `OK` |
| `DROP run`, to delete a run that has finished or been stopped | `OK` |

| A runner sends | And gets |
|-|-|
| `FETCH`, which gives up the rest of its last batch | `OK n batch run build`, and then n tests to run in order. `OK 0` means ask again later |
| `RESULT batch outcome milliseconds test`, after each test | `OK` |
| `RENEW batch`, during a test that may outlast the lease. It doesn't extend `--test-time` | `OK` |

### Errors
A runner goes on to its next test after `ERR stale`, and fetches again after `ERR expired`.
src/rejection.stet explains the other errors, and says which of them close the connection.
`ERR down` also closes it, and means that the disk failed, or that it or the memory has no room.
After that, or no reply, the request may or may not have been saved. Any request may be sent
again, though a FETCH then counts as a loss.

## How tests are judged

### Checks and labels
Any runner may give a test its *first try*. If the outcome is unexpected, the test gets two *checks*,
neither of them from that runner. One is a second try on the current build, and the other is a try on
the previous build. A report lists the answers in that order, and then any repeats.

| Label | Meaning |
|-|-|
| `expected` | The first outcome was the expected one |
| `regression` | It failed unexpectedly on two runners, and passed on the previous build |
| `flaky` | The first outcome was unexpected, and the second runner or a repeat *disagreed*: it got the expected one, or only one of the two got a pass |
| `already_failing` | It failed unexpectedly on two runners, and didn't pass on the previous build either |
| `unexpected_pass` | It was expected to fail, and passed on two runners |
| `unfinished` | The run was stopped before it had enough answers |

### Losses
When a runner loses its batch or gives it up, the test that it was running gets a *loss*. A test with
two losses is dealt alone, and if it gets another, `lost` is saved as that runner's answer. No client
can send that answer. It's a failure like any other, and its time is the test's estimate. The next try
starts with no losses.

### Repeats
A test that fails half the time often fails twice in a row. To keep it from being called a regression,
ask for repeats:

    CREATE nightly b2 b1 repeats=5

A test whose three answers would make it `regression`, `already_failing` or `unexpected_pass` then
stays `unfinished`, and is tried up to five more times on the current build, one after another. It's
`flaky` as soon as a repeat disagrees, and has the label that its three answers gave if all five agree.
A test that has a `lost` answer on the current build gets no more repeats, and is labeled by the
answers that it has.

A repeat is kept for the runner that gave the second answer, while that runner is
[active](#active-runners) and not set aside. Otherwise any runner that isn't set aside may take it, even
the first. A runner is dealt its repeats before checks and first tries.

A repeat isn't a check. Doubt doesn't hold it back, it doesn't count toward doubt, and it earns nobody
a strike, though it takes its place in the window for strikes. It's withdrawn like any other answer.

## How runners are judged

### Strikes
A runner gets a strike when its result was unexpected, but both later answers were as expected.
A *window* is any `--window` of its answers in a row.

Within a window, its first strike in each folder counts one, and each further one there counts a half.
It's set aside when they add up to at least `--strikes`. A test's *folder* is its name up to and
including the first `/` that isn't its first character. A test with no such `/` is a folder of its own.

A runner that's *set aside* in a run loses any batch that it has of that run, and is dealt no more of
it. Its answers there are withdrawn, and their tests are queued again.

### Active runners
A runner is *active* while it holds a batch, and for a lease after any FETCH. Doubt, unsteadiness and
repeats only ever keep a test for a runner that's active. A restart keeps doubts and unsteadiness, but
it forgets an idle runner's FETCH.

### Doubt
Doubt is meant to keep two faulty machines from confirming each other.

A runner is *doubted* in a run while at least `--strikes` of its last `--window` answers on that
run's current build weren't the expected outcome, even if they've since been discarded. It keeps its
batch and still gets first tries. But it isn't dealt a check while an active, undoubted and steady
runner could take it. Folders don't affect doubt.

### Unsteadiness
Unsteadiness is meant to keep a machine that reboots over and over from making a test `lost`.

A runner is *unsteady* in a run from when it loses or gives up a batch of it with a test unanswered,
until its next RESULT there gets `OK`. The FETCH that gives up the batch is already judged so. It isn't
dealt a test that has two losses while an active, steady runner could take it under the rules on checks,
doubt and repeats. Otherwise it's dealt work like any other.

### Setting a runner aside by hand
Some faulty machines never earn enough strikes. If you find one, name it before the run finishes:

    ASIDE nightly cy

That sets it aside in that run, just as strikes do, and STATUS adds it at the end of `set_aside`. If it
has many answers, withdrawing them goes on after the `OK`, and the run waits for that. Its batch,
answers, strikes and doubt in other runs stay as they were.

An ASIDE may come before START, to keep a machine out from the beginning. If the runner is already set
aside there, the reply is `OK` and nothing changes. It can't be undone.

| An ASIDE gets | If |
|-|-|
| `ERR missing` | There's no such run, or it's being dropped |
| `ERR unknown` | No runner's token has that name, and it has no answer or batch in the run, and isn't set aside there |
| `ERR finished` | The run has finished without setting that runner aside. A final report never changes |
| `ERR malformed` | It has the wrong form, or came from a runner. This closes the connection |
| `ERR down` | The disk failed, or it or the memory has no room. This closes the connection |

One that's refused changes nothing. After a disk failure it may still have been saved, so send it again.

## Limits

### Faulty machines that aren't caught
No finished test is sampled or run again, so some faults still spoil a report:
- A machine that passes everything isn't caught. It hides regressions, and if it gives both later
  answers, the runner that found them gets the strikes.
- A faulty machine is dealt checks until it's doubted, and keeps the batch that it has then. One that
  fails less often than `--strikes` in `--window`, or only on the previous build, is never doubted.
- Only first tries earn strikes. A machine that crashes everything but is dealt only checks isn't set
  aside, so those answers stay, and can turn a regression into `already_failing`.
- A faulty runner lasts longer, or stays, if its tests share a folder. If every test's name begins
  with the same folder, it takes 2 × `--strikes` − 1 strikes, which a narrower window can't hold.
- Doubted runners do check each other when no other active runner could, as when the healthy ones are
  all silent, unsteady or doubted too, or haven't fetched since a restart.
- A machine that keeps rebooting can still give `lost` when no steady runner could take the test, as
  with a repeat that's kept for it. So can one that sends a result between its reboots.

### Healthy machines that are set aside
- Flaky tests in many folders can still get a healthy runner set aside. So can one folder, if enough
  of its tests fail just their first try: 19 within 30 answers, by default.
- A runner that was set aside on a faulty machine's word stays so, even after an ASIDE of that machine.

### When an ASIDE is too late
If you find a faulty machine before its run finishes, ASIDE takes back all that it said. But a final
report never changes:
- STOP can finish a run at once, so send any ASIDE first.
- A run can finish at any moment, and each run has its own list. So to keep a machine out of the next
  one, send ASIDE before its START.

### What repeats miss and cost
- A test that nearly always fails can still be called a regression. One that fails nine times in ten
  gets through five repeats more often than not.
- The previous build is still tried once, so one lucky or unlucky try there decides between
  `regression` and `already_failing`.
- A badly broken build takes much longer, since each of its failures takes 3 + N tries and not 3. It
  also takes more memory, which an ADD doesn't leave room for.
- A restart forgets an idle runner's FETCH, so another may take its repeats until it fetches again.

### Runs that stall
A run waits until it's stopped in these cases:
- Only one runner is left, and it would have to confirm its own failure.
- Every runner is set aside.
- A runner holds a batch by sending stale results and no others. It's active, so it also holds up the
  repeats that are kept for it, in any run. An ASIDE in the run of its batch ends that batch.

### Batches and requests
- A FETCH that's sent again counts as a loss, even if the runner never got the reply that dealt its batch.
- A runner that keeps answering keeps its batch, however far past its estimate.
- A request has a minute to arrive, with all of an ADD's lines.

### Memory
- An ADD gets `ERR down` while there's still room to finish the tests that were taken, if they go as
  expected. That room is judged from measurements.
- A suite of up to nine tenths of what a fresh server takes is taken every night, once the last run is
  dropped.
- Below 128M, that much may not fit every night. The few megabytes that a used server never gives back
  can cost more than the other tenth.

## What's proved, and what's only tested
The proofs take the store's word for how its tables and indexes behave, and for saving a change
whole or not at all. They're about requests that get a reply, and don't rule out a panic.

### Proved of labels
src/trials.stet proves these of every test's record:
- A test is labeled a regression only if it has failures from two different runners and a pass on
  the previous build. One that's expected to pass, and has those, always is, unless a repeat
  disagreed or is still owed.
- No test is labeled `regression`, `already_failing` or `unexpected_pass` if a repeat disagreed, or
  before it has had all N, unless it has a `lost` answer on the current build. It gets no more than N
  repeats, and none after such a `lost`, or after an answer that disagreed.
- Each label goes to exactly the tests that the table and the rules on repeats describe. After an
  unexpected result, a test stays `unfinished` until the previous build has been tried.
- Neither check comes from the runner that gave the first answer.
- A first answer is a strike exactly when it was unexpected and both checks were as expected. Those
  may both be from one other runner. Deciding whom to set aside from the strikes is only tested.

### Proved of every change
src/state_rules.stet proves these for every command and chore, including any that's added later.
They're also checked as the server runs, and a change that breaks one isn't saved:
- No test is added to a run after it starts, or removed from it until it's dropped.
- A run that's gone leaves no test, batch, strike, doubt or unsteadiness for the next run of its name.
- A run never goes back to an earlier phase, and its builds never change.
- A test's number of repeats, N, is the one that its run was created with.
- A test is with one runner at a time, and only that runner's answer is saved, once, for the build
  that the test was held for. That goes for a `lost` answer too.
- An answer is never edited. It's removed only if it or an earlier one came from a set-aside runner,
  and then its test is queued again. Dropping the run also removes it.
- A runner that's set aside stays so for the run, and can neither get nor answer that run's tests.
- A final report has no answer from a set-aside runner, and never changes.
- A run finishes with no unfinished test, unless it's marked as stopped. That only STOP marks it so
  isn't proved.

It's also proved that ending a runner's batch leaves no test of a running run stranded with that runner.
This proof starts from an empty store, and isn't checked as the server runs. When a lease or a test
time starts and runs out is only tested.

### Proved of requests
- The reply to a FETCH lists exactly the tests that it dealt to that runner, and names the build that
  their answers will be saved under. That a runner gets work whenever there's some for it is only
  tested, as are the order and the balance of batches.
- A doubted runner is dealt no check that an active, undoubted and steady runner could take.
- An unsteady runner is dealt no test with two losses that an active, steady runner could take. That
  neither doubt nor unsteadiness stalls a run is only tested.
- Giving up a batch or running out of time makes a runner unsteady exactly if the batch still held a
  test of a running run. A RESULT that's accepted makes it steady there. Neither affects another runner.
- A repeat is dealt to no other runner while the test's second runner is active and not set aside.
  It's only tested that repeats come first, don't count toward doubt and never stall a run.
- When a runner gives up its batch or runs out of time, the only answer that can be saved is its own
  `lost`, for a test that it held and that already had two losses. That a third loss always gives a
  `lost` is only tested.
- A RESULT is accepted exactly if its sender holds the test in that batch of a running run, and
  hasn't been set aside. It's saved as that runner's answer, with the outcome that was given.
- A runner can fetch and answer only as itself, and only the team can manage runs.
- An ADD that's confirmed has stored each of its tests with its expected outcome, and nothing else.
- An ASIDE that's confirmed has set the runner that it names aside, so by the rules above, the final
  report has no answer from it. It leaves every other run's tests, batches, strikes and doubts as they
  were. It gets `missing`, `unknown` and `finished` exactly as the table says, and then changes nothing.
- A report has one line for each of the run's tests, and its first line says how many. Each line starts
  with the test's label and ends with its name. This relies on the rule that a final report never
  changes. Printing the answers in a line, and the text of STATUS, are only tested.
- STOP and DROP ask the store to let them through when it's full. That they then fit is only tested.
- No change is confirmed until the store says that it's saved.
- The reply to a RESULT or a RENEW depends on who holds which tests, and not on the outcome that's
  expected or given. It's only tested that a FETCH words a check or a repeat just as it does a first
  try. A runner can still work out that it's doing one.

### Only tested
Besides what's named above, these are only tested, even where a proved rule depends on them:
- Parsing a request, and finding whose a token is or whether a name has one.
- Working out who's doubted and who's active, and counting a test's losses.
- Sending the right `ERR`. Where a rule says when a request is refused, it's the decision that's proved.
- Crashes, disk faults and a full memory. A request that a rule accepts may still get `ERR down`.
- That a run does finish, that it has the memory to, and that a withdrawal gets to its end.
- The time that judging strikes takes.

## Running the proofs and the tests
    stet prove --thorough
    stet test --thorough --scripts

These scripts drive the built server:

| Script | What it does |
|-|-|
| test/large_run.stet | It takes 30,000 tests through 100 runners and kills the server on the way, once with no repeats and once with ten. With a million tests and no repeats, that took about two minutes and 200 MB of memory |
| test/full_store.sh, test/overfull.stet | They stop and drop runs with the memory full |
| test/full_withdrawal.stet, test/full_aside.stet | They withdraw answers and send ASIDE with the memory full |
| test/room_to_finish.stet, test/any_names.stet | They finish the largest runs that the server will take, with names of many sizes |
| test/many_nights.stet | It checks that dropped runs give their memory back |
| slow/largest_runs.stet | It finishes the largest runs with more memory |
| slow/same_suite.stet, slow/any_suite.stet | They run nine tenths of what a fresh server takes, night after night |

`stet test --scripts` doesn't run the scripts in slow/. Run them after any change to src/memory.stet or
to what a test's row holds:

    stet build && PROGRAM=tmp/main PORT=7001 stet run slow/largest_runs.stet
