// Keeps checks from the runners that are surprised too often, so that two faulty machines can't
// confirm each other. Doubt isn't blame: it costs a runner none of its answers, and it passes.
import ./names { Name }
import ./policy { Policy }
import ./state { State, Tally, TrialKey }
import ./steadiness
import ./trials { Outcome }

// Takes account of the answer that the test's holder is about to give. Repeats are left out,
// since they're mostly of tests that really are broken.
pub fn weigh(edit state: State, policy: Policy, key: TrialKey, outcome: Outcome) {
  claim identical(state, State { ..old state, tallies: state.tallies, surprises: state.surprises })

  trial = state.trial(key)
  hold = trial.hold else panic("a test that's answered is held")
  if hold.build is :current and not trial.is_repeating() {
    count_answer(edit state, policy, key.0, hold.runner, outcome != trial.expected)
  }
}

fn count_answer(edit state: State, policy: Policy, run: Name, runner: Name, is_surprise: Bool) {
  var tally = state.tallies.get((run, runner)) else Tally {}
  if is_surprise {
    state.surprises.put((run, runner, tally.surprises), tally.answers)
    state.surprises.remove((run, runner, tally.surprises - policy.window))
    tally.surprises += 1
  }

  tally.answers += 1
  state.tallies.put((run, runner), tally)
}

// A window has enough surprises exactly if it reaches back to the one that's `strikes` from last.
fn is_doubted(state: State, policy: Policy, run: Name, runner: Name) -> Bool {
  tally = state.tallies.get((run, runner)) else return false
  state.surprises.get((run, runner, tally.surprises - policy.strikes)) is some(number)
    and tally.answers - number <= policy.window
}

pub fn is_active(state: State, policy: Policy, runner: Name, now: MonotonicTime) -> Bool {
  state.batch_of(runner) is not none
    or (state.fetched_at.get(runner) is some(fetched) and now - fetched <= policy.lease)
}

// Whether a doubted runner has to leave to this one the checks that it could take.
fn is_trusted(state: State, policy: Policy, run: Name, runner: Name, now: MonotonicTime) -> Bool {
  steadiness.is_dependable(state, policy, run, runner, now)
    and not is_doubted(state, policy, run, runner)
}

// Whether the runner is doubted, the test needs a check, and a trusted runner could give it.
pub spec fn must_leave(
  state: State,
  policy: Policy,
  runner: Name,
  key: TrialKey,
  now: MonotonicTime,
) -> Bool {
  is_doubted(state, policy, key.0, runner)
    and state.trials.row(key)?.checked_runner() is some(checked)
    and any other: Name {
      other != checked and is_trusted(state, policy, key.0, other, now)
    }
}

// The runners that come before this one for the run's checks. Some may be listed twice.
pub fn preferred_to(
  state: State,
  policy: Policy,
  run: Name,
  runner: Name,
  now: MonotonicTime,
) -> List<Name> {
  claim every other: Name {
    result.has(other)
      == (is_doubted(state, policy, run, runner) and is_trusted(state, policy, run, other, now))
  }

  if not is_doubted(state, policy, run, runner) { return [] }
  state.known_runners().filter(other => is_trusted(state, policy, run, other, now))
}

// Takes one step in deleting the run's tallies and surprises.
pub fn forget_some(edit state: State, policy: Policy, run: Name) {
  _ = state.tallies.remove_range(:under(run), policy.rows_per_change)
  _ = state.surprises.remove_range(:under(run), policy.rows_per_change)
}
