// Keeps checks from the runners that are surprised too often, so that two faulty machines can't
// confirm each other. Doubt isn't blame: it costs a runner none of its answers, and it passes.
import ./names { Name }
import ./policy { Policy }
import ./state { State, Tally, TrialKey }
import ./trials { Outcome }

// Takes account of the answer that the test's holder is about to give. Repeats are left out,
// since they're mostly of tests that really are broken.
pub fn weigh(edit state: State, policy: Policy, key: TrialKey, outcome: Outcome) {
  claim identical(state, State { ..old state, tallies: state.tallies, surprises: state.surprises })

  trial = state.trial(key)
  hold = trial.hold else panic("a test that's answered is held")
  if hold.build is :current and not trial.is_repeating() {
    count_answer(edit state, policy, key.0, hold.runner, outcome != trial.expected)
  }
}

fn count_answer(edit state: State, policy: Policy, run: Name, runner: Name, is_surprise: Bool) {
  var tally = state.tallies.get((run, runner)) else Tally {}
  if is_surprise {
    state.surprises.put((run, runner, tally.surprises), tally.answers)
    state.surprises.remove((run, runner, tally.surprises - policy.window))
    tally.surprises += 1
  }

  tally.answers += 1
  state.tallies.put((run, runner), tally)
}

// A window has enough surprises exactly if it reaches back to the one that's `strikes` from last.
pub fn is_doubted(state: State, policy: Policy, run: Name, runner: Name) -> Bool {
  tally = state.tallies.get((run, runner)) else return false
  state.surprises.get((run, runner, tally.surprises - policy.strikes)) is some(number)
    and tally.answers - number <= policy.window
}

// Takes one step in deleting the run's tallies and surprises.
pub fn forget_some(edit state: State, policy: Policy, run: Name) {
  _ = state.tallies.remove_range(:under(run), policy.rows_per_change)
  _ = state.surprises.remove_range(:under(run), policy.rows_per_change)
}
