// Ends a runner's batch, and takes back the tests that it left unanswered.
import ./lanes { Lane }
import ./leases
import ./names { Name }
import ./policy { Policy }
import ./rejection { Rejection }
import ./runs
import ./standing
import ./state { Batch, State, TrialKey }
import ./trials { Trial }

// Ends the batch of a runner that's taken to be dead.
pub fn expire(edit state: State, policy: Policy, runner: Name) {
  claim if (old state).holds_are_live() { state.holds_are_live() }

  // **A dead machine.** It's left with no test of a running run.
  claim if (old state).holds_are_live() {
    every key: TrialKey {
      state.phase_of(key.0) != :running or state.trials.row(key)?.hold?.runner != runner
    }
  }

  claim standing.follows_loss(old state, state, runner)

  // The only answer that a test can gain is this runner's `lost`.
  claim every key: TrialKey {
    if (old state).trials.row(key) is some(was) {
      state.trials.row(key) is some(trial)
        and (trial.has_record_of(was) or is_lost_by(runner, was, trial))
    }
  }

  claim identical(state.runs, (old state).runs)
    or ((old state).batch_of(runner) is some(last) and runs.is_settled(old state, state, last.run))

  loss = begin(edit state, policy, runner)
  complete(edit state, loss, next_batch: none)
}

// A batch that its runner is giving up, or has run out of time for. That takes two steps, `begin`
// and `complete`, so that a FETCH can be dealt its next batch between them.
pub type Loss {
  runner: Name,
  lost_test: TrialKey?,  // the test, if any, that this gives the answer `lost`
}

// Counts the loss against the runner's standing. Its tests stay with it for now.
pub fn begin(edit state: State, policy: Policy, runner: Name) -> Loss {
  lost_test = last_chance(state, runner)
  standing.weigh_loss(edit state, policy, runner, lost_test)
  Loss { runner, lost_test }
}

// Saves any `lost` answer, queues the unanswered tests again, and gives the runner its next batch.
pub fn complete(edit state: State, loss: Loss, next_batch: Batch?) {
  if loss.lost_test is some(key) { save_lost_answer(edit state, key) }
  replace_batch(edit state, loss.runner, next_batch)
  if loss.lost_test is some((run, _)) { finish_after_loss(edit state, run) }
}

// The test that the runner is running, if it has been lost so often that it was dealt alone. To
// lose it again is to answer it.
fn last_chance(state: State, runner: Name) -> TrialKey? {
  claim if result is some(key) {
    state.batch_of(runner) is some(batch)
      and leases.has_batch(state, runner, batch.id)
      and state.trials.row(key) is some(trial)
      and is_in_batch(key, trial, batch)
      and trial.hold?.runner == runner
      and trial.losses >= 2
  }

  batch = try state.batch_of(runner)
  if not (try state.runs.get(batch.run)).is_open_to(runner) { return none }
  var held = state.trials.all_by(it => it.held).under((batch.run, batch.id))
  key = (try held.next()).key()
  trial = state.trial(key)
  if trial.hold?.runner != runner { panic("a batch has one runner") }
  if Lane.of(trial).is_isolated() { key } else { none }
}

// This can't earn anyone a strike, since that takes a last answer that's as expected.
fn save_lost_answer(edit state: State, key: TrialKey) {
  claim (old state).trials.row(key) is some(was)
    and state.trials.row(key) is some(trial)
    and trial.is_lost_from(was)

  claim state.trials.differs_only_at((old state).trials, key)
  claim every runner: Name { state.batch_of(runner) == (old state).batch_of(runner) }
  claim identical(state, State {
    ..old state,
    trials: state.trials,
    runners: state.runners,
    durations: state.durations,
  })

  claim if (old state).holds_are_live() { state.holds_are_live() }

  state.save_answer(key, :lost, state.trial(key).estimate)
}

// A loss on the previous build, or of a repeat, may be the last answer that its run needs.
fn finish_after_loss(edit state: State, run: Name) {
  claim identical(state, State { ..old state, runs: state.runs })
  claim runs.is_settled(old state, state, run)
  claim every key: TrialKey {
    if (old state).phase_of(key.0) == :running and state.trials.row(key)?.hold is not none {
      state.runs.row(key.0) == (old state).runs.row(key.0)
    }
  }

  claim if (old state).holds_are_live() { state.holds_are_live() }

  runs.finish_if_done(edit state, run) catch Rejection(_) { panic("the run exists") }
}

// Ends the runner's batch, and takes no answer from it.
pub fn take_back(edit state: State, runner: Name) {
  claim if (old state).holds_are_live() { state.holds_are_live() }

  // **A dead machine.** All that it had of a running run is back in the queue.
  claim if (old state).holds_are_live() {
    every key: TrialKey {
      state.phase_of(key.0) != :running or state.trials.row(key)?.hold?.runner != runner
    }
  }

  replace_batch(edit state, runner, none)
}

fn replace_batch(edit state: State, runner: Name, next_batch: Batch?) {
  last_batch = state.batch_of(runner)
  if last_batch is some(batch) { abandon(edit state, batch) }

  // Asking for work in vain mustn't write anything.
  if next_batch != last_batch { state.set_batch(runner, next_batch) }
}

// Puts a batch's unanswered tests back in the queue. Runners go through a batch in order, so the
// first of those is the one that was running.
fn abandon(edit state: State, batch: Batch) {
  claim identical(state, State { ..old state, trials: state.trials })
  claim every key: TrialKey {
    if (old state).trials.row(key) is some(was)
        and is_in_batch(key, was, batch)
        and state.phase_of(batch.run) == :running {
      state.trials.row(key) is some(now) and now.has_record_of(was) and now.hold is none
    } else {
      identical(state.trials.row(key), (old state).trials.row(key))
    }
  }

  if state.phase_of(batch.run) != :running { return }
  held = state.trials.all_by(it => it.held).under((batch.run, batch.id)).keys()
  prove every key in held {
    state.trials.row(key) is some(trial) and is_in_batch(key, trial, batch)
  }

  prove every key: TrialKey {
    if state.trials.row(key) is some(trial) and is_in_batch(key, trial, batch) { held.has(key) }
  }

  for index, key in held {
    invariant identical(state, State { ..old state, trials: state.trials })
    invariant every other: TrialKey {
      if held[..index].has(other) {
        (old state).trials.row(other) is some(was)
          and state.trials.row(other) is some(now)
          and now.has_record_of(was)
          and now.hold is none
      } else {
        identical(state.trials.row(other), (old state).trials.row(other))
      }
    }

    state.update_trial(key, trial => {
      trial.release()
      if index == 0 { trial.count_loss() }
    })
  }
}

pub spec fn is_in_batch(key: TrialKey, trial: Trial, batch: Batch) -> Bool {
  key.0 == batch.run and trial.hold?.place.batch == batch.id
}

// Whether the trial is `was`, which this runner held after two losses, and has now lost again.
pub spec fn is_lost_by(runner: Name, was: Trial, trial: Trial) -> Bool {
  was.losses >= 2 and was.hold?.runner == runner and trial.is_lost_from(was)
}
