// Takes in the runners' results.
import ./dealing
import ./names { Name, TestName }
import ./policy { Policy }
import ./rejection { Rejection }
import ./runs
import ./state { State }
import ./suspects
import ./trials { Millis, Outcome }

pub data Result { batch: Int, test: TestName, outcome: Outcome, duration: Millis }

// If the test needs another answer, recording this one puts it back in the queue. Returns the
// runner that this result got set aside, if any.
pub fn record(
  edit state: State,
  policy: Policy,
  runner: Name,
  given: Result,
  now: Moment,
) -> Name? {
  run = dealing.renew(edit state, runner, given.batch, now)
  key = (run, given.test)
  if state.trials.get(key)?.hold?.place.batch != given.batch { fail Rejection.stale }

  number = state.count_answer(runner)
  state.update_trial(key, held => held.answer(number, given.outcome, given.duration))
  trial = state.trial(key)
  if trial.measured_duration() is some(duration) { state.durations.put(given.test, duration) }

  if trial.strike() is some(strike) and suspects.is_last_straw(state, policy, run, strike) {
    suspects.set_aside(edit state, policy, run, strike.runner)
    return strike.runner
  }

  runs.finish_if_done(edit state, run)
  none
}
