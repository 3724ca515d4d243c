// Takes in the runners' results.
import ./leases
import ./names { Name, TestName }
import ./policy { Policy }
import ./rejection { Rejection }
import ./runs
import ./standing
import ./state { Run, State, TrialKey }
import ./suspects
import ./trials { GivenOutcome, Millis, Trial }

pub data Result { batch: Int, test: TestName, outcome: GivenOutcome, duration: Millis }

// If the test needs another answer, recording this one puts it back in the queue. Returns the
// runner that this result got set aside, if any.
pub fn record(
  edit state: State,
  policy: Policy,
  runner: Name,
  given: Result,
  now: Moment,
) -> Name? {
  // A result is taken exactly if its sender holds the test. So neither that nor the kind of refusal
  // depends on the expected outcome, or on whether the test is being checked.
  claim if awaited(old state, runner, given) is not none {
    succeeds
  } else if leases.has_batch(old state, runner, given.batch) {
    fails Rejection.stale
  } else {
    fails Rejection.expired
  }

  // **Credit.** It's saved as the sender's answer, for the build that the sender was told to try.
  // It's only missing if this same change has withdrawn it.
  claim if succeeds and awaited(old state, runner, given) is some((key, was)) {
    state.trials.row(key) is some(trial)
      and trial.has_terms_of(was)
      and trial.hold is none
      and (is_answered(was, trial, runner, given)
        or (result is not none
          and (suspects.is_withdrawn(old state, state, key)
            or (trial.answers == was.answers and state.has_set_aside(key.0, runner)))))
  }

  // No other test gets an answer.
  claim if succeeds and awaited(old state, runner, given) is some((key, _)) {
    every other: TrialKey {
      other == key
        or identical(state.trials.row(other), (old state).trials.row(other))
        or (result is not none
          and other.0 == key.0
          and (suspects.is_withdrawn(old state, state, other)
            or suspects.is_released(old state, state, other)))
    }
  }

  // Its run may set a runner aside, or finish.
  claim if succeeds and awaited(old state, runner, given) is some(((name, _), _)) {
    (identical(state.runs, (old state).runs) or state.runs.differs_only_at((old state).runs, name))
      and (old state).runs.row(name) is some(was)
      and state.runs.row(name) is some(row)
      and row == Run { ..was, set_aside: row.set_aside, phase: row.phase }
      and row.set_aside
        == (if result is some(suspect) { was.set_aside + [suspect] } else { was.set_aside })
      and (row.phase is :running or (row.phase is :finished and runs.is_done(was, state, name)))
  }

  // Its sender is now steady in that run, and nobody else's steadiness changes.
  claim if succeeds and awaited(old state, runner, given) is some(((name, _), _)) {
    not standing.is_unsteady(state, name, runner)
      and state.unsteady.differs_only_at((old state).unsteady, (name, runner))
  }

  claim if succeeds and (old state).holds_are_live() { state.holds_are_live() }

  run = leases.renew(edit state, runner, given.batch, :progress, now)
  key = (run, given.test)
  hold = state.trials.get(key)?.hold else fail Rejection.stale
  if hold.runner != runner or hold.place.batch != given.batch { fail Rejection.stale }

  standing.weigh_result(edit state, policy, runner, key, given.outcome)
  state.save_answer(key, given.outcome, given.duration)
  if state.trial(key).strike() is some(strike) {
    is_last_straw = standing.add_strike(edit state, policy, key, strike)
    if is_last_straw {
      suspects.set_aside(edit state, policy, run, strike.runner)
      return strike.runner
    }
  }

  runs.finish_if_done(edit state, run)
  none
}

// The test that the result is for, if this runner holds it in the batch that it names.
spec fn awaited(state: State, runner: Name, given: Result) -> (TrialKey, Trial)? {
  batch = try state.batch_of(runner)
  key = (batch.run, given.test)
  trial = try state.trials.row(key)
  hold = try trial.hold
  is_held = hold.place.batch == given.batch and hold.runner == runner
  if is_held and leases.has_batch(state, runner, given.batch) { (key, trial) } else { none }
}

spec fn is_answered(was: Trial, trial: Trial, runner: Name, given: Result) -> Bool {
  trial.answers.last() is some(answer)
    and trial.answers == was.answers + [answer]
    and answer.runner == runner
    and answer.build == was.hold?.build
    and answer.outcome == given.outcome
    and answer.duration == given.duration
}
