// Takes in the runners' results.
import ./dealing
import ./names { Name, TestName }
import ./rejection { Rejection }
import ./runs
import ./state { State }
import ./trials { Millis, Outcome }

pub data Result { batch: Int, test: TestName, outcome: Outcome, duration: Millis }

// If the test needs another answer, recording this one puts it back in the queue.
pub fn record(edit state: State, runner: Name, given: Result, now: Moment) {
  run = dealing.renew(edit state, runner, given.batch, now)
  key = (run, given.test)
  if state.trials.get(key)?.hold?.place.batch != given.batch { fail Rejection.stale }

  number = state.count_answer(runner)
  state.update_trial(key, trial => trial.answer(number, given.outcome, given.duration))
  if state.trial(key).measured_duration() is some(duration) {
    state.durations.put(given.test, duration)
  }

  runs.finish_if_done(edit state, run)
}
