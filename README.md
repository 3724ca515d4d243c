# Conformance test work queue
A TCP server that deals browser tests to runners, in batches that are balanced by how long each test
took last time. An unexpected result is tried again on a different runner, and then on the previous
build. From those answers the server labels regressions and flaky tests, sets faulty runners aside
and makes a final report. It saves each change to disk before it confirms it.

## Running it
    stet build
    export TEAM_TOKENS=lead:secret-token-of-team
    export RUNNER_TOKENS=ann:secret-token-of-ann,bo:secret-token-of-bo
    tmp/main --listen 127.0.0.1:7000

Give each machine a random token of its own, since that's how runners are told apart. There's no
TLS, so keep the server on a private network.

| Flag | Default | Meaning |
|-|-|-|
| `--data` | `data` | The folder that holds the queue |
| `--batch-time` | `1m` | How long a batch should take |
| `--lease` | `5m` | How long a runner may be silent before it loses its batch |
| `--strikes`, `--window` | 10, 30 | A runner is set aside for this many strikes, within this many of its answers in a row |

This plays a whole run from another bash:

    as() { (exec 3<> /dev/tcp/127.0.0.1/7000; printf '%s\n' "AUTH secret-token-of-$1" "${@:2}" >&3; timeout 0.5 cat <&3); }
    as team 'CREATE nightly b2 b1' 'ADD nightly 2' 'pass css/grid.html' 'pass dom/events.html' 'START nightly'
    as ann FETCH 'RESULT 1 fail 120 css/grid.html' FETCH 'RESULT 2 pass 80 dom/events.html'
    as bo FETCH 'RESULT 3 fail 130 css/grid.html' FETCH 'RESULT 4 pass 110 css/grid.html'
    as team 'REPORT nightly'

The last command prints:

    OK team
    OK 2
    regression pass ann:fail,bo:fail,bo:pass css/grid.html
    expected pass ann:pass dom/events.html

## The protocol
A request is a line of words, and its reply begins with `OK` or `ERR`. The first request is
`AUTH token`, which gets `OK team` or `OK runner name`.

An outcome is `pass`, `fail`, `crash`, `timeout` or `error`. The name of a run, a build or a runner
is up to 64 letters, digits or any of `-_.+`. A test's name is up to 1,024 bytes of UTF-8, and may
have spaces inside.

| The team sends | And gets |
|-|-|
| `CREATE run build previous-build` | `OK` |
| `ADD run n`, and then n lines of `expected-outcome test`, up to 1,000 | `OK total` |
| `START run`, once all of its tests are added | `OK` |
| `STATUS run` | `OK phase tests=n`, then `label=n` for each label, then `set_aside=cy,di` or `set_aside=-` |
| `REPORT run`, once its phase is `finished` | `OK n`, and then n lines of `label expected-outcome answers test` |
| `STOP run`, to finish without the remaining tests | `OK` |
| `DROP run`, to delete a run that has finished or been stopped | `OK` |

| A runner sends | And gets |
|-|-|
| `FETCH`, which gives up the rest of its last batch | `OK n batch run build`, and then n tests to run in order. `OK 0` means ask again later |
| `RESULT batch outcome milliseconds test`, after each test | `OK` |
| `RENEW batch`, during a test that may outlast the lease | `OK` |

A runner goes on to its next test after `ERR stale`, and fetches again after `ERR expired`.
src/rejection.stet explains the other errors, and says which of them close the connection.
`ERR down` also closes it, and means that the disk failed, or that it or the memory is full. After
that, or no reply, the request may or may not have been saved. Any request is safe to send again.

In a report, the answers are the first runner's, the second runner's and the previous build's.

| Label | Meaning |
|-|-|
| `expected` | The first outcome was the expected one |
| `regression` | It failed unexpectedly on two runners, and passed on the previous build |
| `flaky` | The second runner got the expected outcome, or only one of the two got a pass |
| `already_failing` | It failed unexpectedly on two runners, and didn't pass on the previous build either |
| `unexpected_pass` | It was expected to fail, and passed on two runners |
| `unfinished` | The run was stopped before it had enough answers |

A runner gets a strike when its result was unexpected, but both later answers were as expected.
NOTES.md has the finer rules.

## What's proved, and what isn't
These are proved, of one test's record in src/trials.stet, which no other module can write:
- A test is labeled a regression only if it has failures from two different runners and a pass on
  the previous build. One that's expected to pass, and has those, always is.
- A test is labeled expected exactly when it has an answer and none was unexpected. It's labeled
  flaky only if two answers on the current build differ.
- Neither later answer comes from the runner that gave the first.
- Withdrawing a runner from a test that it answered removes all that it said, and leaves the test
  unfinished and with no runner.
- A strike takes two expected answers that its runner didn't give, and never comes from a regression.

These are checked on every change, which isn't saved if it breaks one:
- No test is added to a run after it starts, or removed from it until it's dropped.
- A final report has no answer from a set-aside runner, and never changes.

The rest is only tested. That includes telling a runner the right build, crediting a result to the
right runner, balancing batches, leases, deciding whom to set aside, printing each test once in the
report, sign-in, and surviving crashes.

test/large_run.stet takes 30,000 tests through the built server with 100 runners, and kills the
server on the way. With a million tests, that took about two minutes and 200 MB of memory.
