// Sets aside the runners that are contradicted too often, or that the team names, and withdraws
// what they said.
//
// A runner may have answered more tests than one change can edit. So it's set aside at once, and
// its answers are withdrawn in steps. A run can't finish until the last of those.
import ./losses
import ./names { Name, TestName }
import ./policy { Policy }
import ./rejection { Rejection }
import ./runs
import ./standing
import ./state { Run, State, TrialKey }

// Carries out the team's ASIDE. A runner whose token was taken away is still known to a run in
// which it has a part.
pub fn set_aside_by_hand(
  edit state: State,
  policy: Policy,
  run: Name,
  runner: Name,
  has_token: Bool,
) {
  claim if (old state).phase_of(run) is none | some(:dropping) {
    fails Rejection.missing
  } else if (old state).has_set_aside(run, runner) {
    succeeds
  } else if not has_token and is_stranger(old state, run, runner) {
    fails Rejection.unknown
  } else if (old state).phase_of(run) == :finished {
    fails Rejection.finished
  } else {
    succeeds
  }

  // **By hand.** If it's confirmed, the runner is set aside, and the rules on every change then
  // keep its answers out of the report.
  claim if succeeds { state.has_set_aside(run, runner) }
  claim if fails or (old state).has_set_aside(run, runner) {
    identical(state, old state)
  } else {
    joins_set_aside(old state, state, run, runner) and state.batch_of(runner)?.run != run
  }

  claim spares_other_runs(old state, state, run, runner)
  claim only_takes_back(old state, state, run)
  claim if (old state).holds_are_live() { state.holds_are_live() }

  row = state.run(run)
  if row.phase is :dropping { fail Rejection.missing }
  if row.set_aside.has(runner) { return }

  has_part = state.has_answers_from(run, runner) or state.batch_of(runner)?.run == run
  if not has_token and not has_part { fail Rejection.unknown }
  if row.phase is :finished { fail Rejection.finished }
  set_aside(edit state, policy, run, runner)
}

pub fn set_aside(edit state: State, policy: Policy, run: Name, runner: Name) {
  proved require state.phase_of(run) is some(:loading | :running | :stopping)
  claim succeeds
  claim if (old state).holds_are_live() { state.holds_are_live() }

  claim joins_set_aside(old state, state, run, runner) and state.batch_of(runner)?.run != run
  claim spares_other_runs(old state, state, run, runner)
  claim only_takes_back(old state, state, run)

  if state.batch_of(runner)?.run == run { losses.take_back(edit state, runner) }
  state.update_run(run, row => row.set_aside.push(runner))
  prove if (old state).holds_are_live() { state.holds_are_live() }
  withdraw_some(edit state, policy, run)
}

// Takes one step in withdrawing the answers of the run's set-aside runners.
pub fn withdraw_some(edit state: State, policy: Policy, run: Name) {
  // **Withdrawal.** A test is only edited to take out a set-aside runner's answer, and is then
  // queued again.
  claim every key: TrialKey {
    identical(state.trials.row(key), (old state).trials.row(key))
      or (key.0 == run and is_withdrawn(old state, state, key))
  }

  claim forgets_only_suspect_times(old state, state, run)
  claim standing.relinks_only(old state, state, run)

  claim succeeds and identical(state, State {
    ..old state,
    trials: state.trials,
    durations: state.durations,
    strike_links: state.strike_links,
    runs: state.runs,
  })

  claim if (old state).is_clean(run) {
    identical(state, old state)
  } else {
    runs.is_settled(old state, state, run)
  }

  claim if (old state).holds_are_live() { state.holds_are_live() }

  runner = state.runner_to_withdraw(run) else return
  answered = state.trials.all_with_key(it => it.answered_by, (run, runner))
  rows = answered.limit(policy.rows_per_change).to_list()
  prove every (key, trial) in rows {
    key.0 == run
      and identical(state.trials.row(key), some(trial))
      and trial.answers.any(answer => answer.runner == runner)
  }

  for (key, trial) in rows {
    // Another run may have measured the test since.
    if trial.measured_duration() is some(duration) and state.durations.get(key.1) == duration {
      runs.restore_estimate(edit state, key.1, trial.estimate)
    }

    if trial.strike() is some(strike) { standing.withdraw_strike(edit state, policy, key, strike) }
    state.update_trial(key, answered_trial => answered_trial.withdraw(runner))
  }

  runs.finish_if_done(edit state, run)
}

// Whether the runner has neither an answer nor a batch in the run.
spec fn is_stranger(state: State, run: Name, runner: Name) -> Bool {
  state.batch_of(runner)?.run != run and every key: TrialKey {
    if key.0 == run and state.trials.row(key) is some(trial) {
      every answer in trial.answers { answer.runner != runner }
    }
  }
}

// Whether the runner has joined those that were set aside before. The run may finish, if it's done.
spec fn joins_set_aside(before: State, after: State, run: Name, runner: Name) -> Bool {
  after.runs.differs_only_at(before.runs, run)
    and before.runs.row(run) is some(was)
    and after.runs.row(run) is some(row)
    and row == Run { ..was, set_aside: was.set_aside + [runner], phase: row.phase }
    and (row.phase == was.phase or (row.phase is :finished and runs.is_done(was, after, run)))
}

// Whether every other run is as it was, with its tests, batches and standings. Of this run's
// batches, only the runner's may have changed.
spec fn spares_other_runs(before: State, after: State, run: Name, runner: Name) -> Bool {
  identical(after, State {
    ..before,
    runs: after.runs,
    trials: after.trials,
    runners: after.runners,
    durations: after.durations,
    strike_links: after.strike_links,
  })
    and standing.relinks_only(before, after, run)
    and (every other: Name {
      other == run or after.runs.row(other) == before.runs.row(other)
    })
    and (every key: TrialKey {
      key.0 == run or identical(after.trials.row(key), before.trials.row(key))
    })
    and every name: Name {
      after.runners.row(name) == before.runners.row(name)
        or (name == runner
          and before.batch_of(name)?.run == run
          and after.runners.row(name)?.answers_given == before.runners.row(name)?.answers_given)
    }
}

// Whether each test that has changed is of this run, and has only lost its hold or been withdrawn.
spec fn only_takes_back(before: State, after: State, run: Name) -> Bool {
  every key: TrialKey {
    identical(after.trials.row(key), before.trials.row(key))
      or (key.0 == run and (is_withdrawn(before, after, key) or is_released(before, after, key)))
  }
}

// Whether each duration that has changed was the one measured by a test that's to be withdrawn.
spec fn forgets_only_suspect_times(before: State, after: State, run: Name) -> Bool {
  every test: TestName {
    after.durations.row(test) == before.durations.row(test)
      or (before.trials.row((run, test)) is some(was)
        and was.answers.any(answer => before.has_set_aside(run, answer.runner))
        and was.measured_duration() == before.durations.row(test))
  }
}

pub spec fn is_withdrawn(before: State, after: State, key: TrialKey) -> Bool {
  before.trials.row(key) is some(was)
    and after.trials.row(key) is some(trial)
    and trial.is_cut_from(was)
    and after.has_set_aside(key.0, was.answers[trial.answers.size].runner)
}

pub spec fn is_released(before: State, after: State, key: TrialKey) -> Bool {
  before.trials.row(key) is some(was)
    and after.trials.row(key) is some(trial)
    and trial.has_record_of(was)
    and trial.hold is none
}
