// The life of a run. Each function edits a draft of the State, which is discarded if it fails.
import ./names { Name, TestName }
import ./policy { Policy }
import ./rejection { Rejection }
import ./standing
import ./state { Phase, Run, State, TrialKey }
import ./trials { GivenOutcome, Millis, Repeats, Trial }

// The estimate for a test that has never been run.
const default_estimate: Millis = 5_000

pub data Submission { test: TestName, expected: GivenOutcome }

pub fn create(
  edit state: State,
  run: Name,
  build: Name,
  previous_build: Name,
  repeats: Repeats = 0,
) {
  claim succeeds == (not (old state).runs.has(run) and build != previous_build)
  claim if succeeds {
    state.runs.row(run) is some(made)
      and made.name_of(:current) == build
      and made.name_of(:previous) == previous_build
      and made.repeats == repeats
  }

  if state.runs.has(run) { fail Rejection.exists }
  if build == previous_build { fail Rejection.same_build }
  state.runs_created += 1
  state.runs.insert(run, Run { number: state.runs_created, build, previous_build, repeats })
}

// Returns how many tests the run now has. Adding a test again changes nothing, so a client that
// lost its reply can repeat the request.
pub fn add(edit state: State, run: Name, submissions: [Submission]) -> Int {
  // **Submission.** All that's confirmed is stored, with its expected outcome.
  claim if succeeds {
    every given in submissions {
      state.trials.row((run, given.test))?.expected == given.expected
    }
  }

  claim if succeeds { result == state.trials.count_under(run) }

  // Nothing else is stored, and a new test starts out in the queue.
  claim every key: TrialKey {
    identical(state.trials.row(key), (old state).trials.row(key))
      or (key.0 == run
        and state.phase_of(run) == :loading
        and (old state).trials.row(key) is none
        and state.trials.row(key) is some(trial)
        and submissions.any(given => given.test == key.1 and given.expected == trial.expected)
        and state.runs.row(run)?.repeats == trial.repeats
        and trial.answers.is_empty()
        and trial.hold is none)
  }

  claim identical(state, State { ..old state, trials: state.trials })

  // It's refused only if it comes too late, or gives a test two expected outcomes.
  claim if fails {
    state.phase_of(run) != :loading or any given in submissions {
      state.trials.row((run, given.test)) is some(trial) and trial.expected != given.expected
    }
  }

  row = state.run(run)
  if row.phase is not :loading { fail Rejection.started }
  for Submission { test, expected } in submissions {
    match state.trials.get((run, test)) {
      some(trial) => if trial.expected != expected { fail Rejection.conflict }
      none => {
        known = state.durations.get(test)
        trial = Trial(expected, known else default_estimate, row.repeats, known is not none)
        state.trials.insert((run, test), trial)
      }
    }
  }

  state.trials.count_under(run)
}

// Goes back to the estimate that a test had before it was finished. If that was the default, its
// row is removed, so that a withdrawal needs no more memory than the run did at its start.
pub fn restore_estimate(edit state: State, test: TestName, estimate: Millis) {
  if estimate == default_estimate {
    state.durations.remove(test)
  } else {
    state.durations.put(test, estimate)
  }
}

pub fn start(edit state: State, run: Name) {
  if state.run(run).phase is not :loading { fail Rejection.started }
  set_phase(edit state, run, :running)
  finish_if_done(edit state, run)
}

// Ends a run without waiting for its remaining tests.
pub fn stop(edit state: State, run: Name) {
  if state.run(run).phase is :loading | :running {
    state.update_run(run, row => {
      row.phase = :stopping
      row.was_stopped = true
    })
  }

  finish_if_done(edit state, run)
}

pub fn finish_if_done(edit state: State, run: Name) {
  claim identical(state, State { ..old state, runs: state.runs })
  claim succeeds == (old state).runs.has(run)
  claim is_settled(old state, state, run)

  needs_no_answers = match state.run(run).phase {
    :running => state.count_labeled(run, :unfinished) == 0
    :stopping => true
    :loading | :finished | :dropping => return
  }

  if needs_no_answers and state.runner_to_withdraw(run) is none {
    set_phase(edit state, run, :finished)
  }
}

// Whether the runs are as they were, except that this one has finished if it's now done.
pub spec fn is_settled(before: State, after: State, name: Name) -> Bool {
  if before.runs.row(name) is some(was) and is_done(was, after, name) {
    after.runs.differs_only_at(before.runs, name)
      and after.runs.row(name) == Run { ..was, phase: :finished }
  } else {
    identical(after.runs, before.runs)
  }
}

pub spec fn is_done(run: Run, state: State, name: Name) -> Bool {
  state.is_clean(name)
    and (run.phase is :stopping
      or (run.phase is :running and state.count_labeled(name, :unfinished) == 0))
}

// Deletes a finished run, or makes a start on a large one, which `drop_some` continues. How long
// its tests took is remembered.
//
// A run that's still stopping may be dropped too. Its withdrawals may be waiting for memory, and
// then this may be the only way to free any.
pub fn drop(edit state: State, policy: Policy, run: Name) {
  if state.run(run).phase is :loading | :running { fail Rejection.unfinished }
  set_phase(edit state, run, :dropping)
  drop_some(edit state, policy, run)
}

pub fn drop_some(edit state: State, policy: Policy, run: Name) {
  proved require state.phase_of(run) == :dropping
  claim identical(state, State {
    ..old state,
    trials: state.trials,
    runs: state.runs,
    runners: state.runners,
    tallies: state.tallies,
    surprises: state.surprises,
    unsteady: state.unsteady,
    strike_links: state.strike_links,
    has_leftovers: state.has_leftovers,
  })

  claim every key: TrialKey {
    identical(state.trials.row(key), (old state).trials.row(key))
      or (key.0 == run and state.trials.row(key) is none)
  }

  claim identical(state.runs, (old state).runs)
    or (state.runs.differs_only_at((old state).runs, run)
      and state.runs.row(run) is none
      and state.trials.count_in(:under(run)) == 0
      and not state.has_batches(run)
      and not state.has_standings(run))

  claim every runner: Name {
    state.batch_of(runner) == (old state).batch_of(runner)
      or ((old state).batch_of(runner)?.run == run and state.batch_of(runner) is none)
  }

  claim if (old state).holds_are_live() { state.holds_are_live() }

  keys = state.trials.all().under(run).limit(policy.rows_per_change).keys()
  for key in keys { state.trials.remove(key) }

  // A batch knows its run only by name, so it would pass for one of the next run's.
  runners = state.runners.all_with_key(it => it.run, run).limit(policy.rows_per_change).keys()
  for runner in runners { state.set_batch(runner, none) }

  standing.forget_some(edit state, policy, run)
  if state.trials.count_under(run) == 0
      and not state.has_batches(run)
      and not state.has_standings(run) {
    state.runs.remove(run)
    state.has_leftovers = true
  }
}

fn set_phase(edit state: State, run: Name, phase: Phase) {
  state.update_run(run, row => { row.phase = phase })
}
