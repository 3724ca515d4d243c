// Keeps checks from the runners that are surprised too often, so that two faulty machines can't
// confirm each other. Doubt isn't blame: it costs a runner none of its answers, and it passes.
part of standing

// Takes account of the answer that the test's holder is about to give. Repeats are left out,
// since they're mostly of tests that really are broken.
fn count_toward_doubt(edit state: State, policy: Policy, key: TrialKey, outcome: Outcome) {
  claim identical(state, State { ..old state, tallies: state.tallies, surprises: state.surprises })

  trial = state.trial(key)
  hold = trial.hold else panic("a test that's answered is held")
  if hold.build is :current and not trial.is_repeating() {
    count_answer(edit state, policy, key.0, hold.runner, outcome != trial.expected)
  }
}

fn count_answer(edit state: State, policy: Policy, run: Name, runner: Name, is_surprise: Bool) {
  var tally = state.tallies.get((run, runner)) else Tally {}
  if is_surprise {
    state.surprises.put((run, runner, tally.surprises), tally.answers)
    state.surprises.remove((run, runner, tally.surprises - policy.window))
    tally.surprises += 1
  }

  tally.answers += 1
  state.tallies.put((run, runner), tally)
}

// A window has enough surprises exactly if it reaches back to the one that's `strikes` from last.
pub fn is_doubted(state: State, policy: Policy, run: Name, runner: Name) -> Bool {
  tally = state.tallies.get((run, runner)) else return false
  state.surprises.get((run, runner, tally.surprises - policy.strikes)) is some(number)
    and tally.answers - number <= policy.window
}
