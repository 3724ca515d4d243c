// These tests break each rule in `State.rules` on purpose, which the commands never do.
import ./runs { Submission }

const key: TrialKey = ("nightly", "a")

// A State with one run in this phase, whose one test is expected to pass.
fn in_phase(phase: Phase) -> State {
  var state = State()
  runs.create(edit state, "nightly", "b2", "b1")
  _ = runs.add(edit state, "nightly", [Submission { test: "a", expected: :pass }])
  _ = state.runs.update("nightly", run => { run.phase = phase })
  state
}

// The same, once Ann has been dealt the test.
fn held_by_ann(phase: Phase) -> State {
  var state = in_phase(phase)
  hand_to(edit state, "ann")
  state
}

// Returns the name of the first rule that the edit breaks.
fn broken_by(before: State, make_edit: fn(edit State)) -> Text? {
  var after = copy before, tx = saved_state.fake_tx("", Moment.epoch())
  make_edit(edit after)
  saved_state.run_rules(before, after, edit tx)
  tx.broken_rule.map(rule => Text(rule.text()))
}

fn is_allowed(before: State, make_edit: fn(edit State)) -> Bool {
  broken_by(before, make_edit) is none
}

fn hand_to(edit state: State, runner: Name) {
  state.update_trial(key, trial => trial.hand_to(runner, trials.Place { batch: 1, position: 0 }))
}

fn answer(edit state: State, outcome: trials.Outcome = :pass) {
  state.update_trial(key, trial => trial.answer(0, outcome, 10))
}

fn set_aside(edit state: State, runner: Name) {
  state.update_run("nightly", run => run.set_aside.push(runner))
}

test "a test can be added only while its run is loading" {
  phase = each(Phase.all)
  expect is_allowed(in_phase(phase), state => state.trials.put(("nightly", "b"), Trial(:pass, 10)))
    == (phase is :loading)
}

test "a test can't be removed, or be given another expected outcome" {
  expect not is_allowed(in_phase(:running), state => state.trials.remove(key))
  expect not is_allowed(in_phase(:running), state => state.trials.put(key, Trial(:fail, 10)))
}

test "a finished run can't be answered or restarted" {
  expect is_allowed(held_by_ann(:running), state => answer(edit state))
  expect not is_allowed(held_by_ann(:finished), state => answer(edit state))
  expect not is_allowed(in_phase(:finished), state => {
    _ = state.runs.update("nightly", run => { run.phase = :running })
  })
}

test "a run can't finish with an answer from a set-aside runner" {
  suspect: Name = each("ann", "bo")
  expect is_allowed(held_by_ann(:running), state => {
    answer(edit state)
    state.update_run("nightly", run => {
      run.set_aside.push(suspect)
      run.phase = :finished
    })
  }) == (suspect == "bo")
}

test "a run can't be removed before its tests" {
  expect not is_allowed(in_phase(:dropping), state => state.runs.remove("nightly"))
}

test "a run can't be removed while a runner has a batch of it" {
  var before = in_phase(:dropping)
  run: Name = each("nightly", "other")
  before.set_batch("ann", Batch { id: 0, run, heard_at: Moment.epoch() })
  expect is_allowed(before, state => {
    state.trials.remove(key)
    state.runs.remove("nightly")
  }) == (run == "other")
}

test "a run can't be removed while it has doubts, unsteady runners or links between strikes" {
  var before = in_phase(:dropping)
  run: Name = each("nightly", "other")
  match each(0..4) {
    0 => before.tallies.put((run, "ann"), Tally {})
    1 => before.surprises.put((run, "ann", 0), 0)
    2 => before.strike_links.put((run, "ann", 0), StrikeLink { folder: "a/", earlier: none })
    else => before.unsteady.put((run, "ann"), ())
  }

  expect is_allowed(before, state => {
    state.trials.remove(key)
    state.runs.remove("nightly")
  }) == (run == "other")
}

fn move_to(edit state: State, phase: Phase) {
  state.update_run("nightly", run => { run.phase = phase })
}

test "a run can't go back to an earlier phase, or be dropped before it has ended" {
  (was, now) = (each(Phase.all), each(Phase.all))
  is_in_order =
    was == now or (Int(was) < Int(now) and (now is not :dropping or was is :stopping | :finished))
  expect is_allowed(in_phase(was), state => {
    move_to(edit state, now)
    if was is :loading | :running and now is :stopping | :finished {
      state.update_run("nightly", run => { run.was_stopped = true })
    }
  }) == is_in_order
}

test "a run can't be given another build" {
  is_previous = each(true, false)
  expect broken_by(in_phase(:running), state => state.update_run("nightly", run => {
    if is_previous { run.previous_build = "b0" } else { run.build = "b3" }
  })) == "a run only moves forward, and keeps its builds"
}

test "a run can't be given another number of repeats, and nor can a test of it" {
  rule = "a test has the number of repeats that its run was created with"
  before = in_phase(:loading)
  expect broken_by(before, state => state.update_run("nightly", run => { run.repeats = 1 })) == rule
  test: TestName = each("a", "new")
  expect broken_by(before, state => state.trials.put(("nightly", test), Trial(:pass, 10, 1)))
    == rule
}

test "a run can't end with an unfinished test unless it's stopped" {
  phase: Phase = each(:stopping, :finished)
  before = held_by_ann(each(:loading, :running))
  expect broken_by(before, state => move_to(edit state, phase))
    == "a run that isn't stopped finishes every test"
  expect is_allowed(before, state => runs.stop(edit state, "nightly"))
  expect is_allowed(before, state => {
    answer(edit state)
    move_to(edit state, :finished)
  })
}

test "a run can't be marked as stopped while it goes on" {
  expect broken_by(in_phase(each(:loading, :running)), state => {
    state.update_run("nightly", run => { run.was_stopped = true })
  }) == "a run that isn't stopped finishes every test"
}

test "a run can be marked as stopped only by the change that ends it" {
  (was, now) = (each(Phase.all), each(Phase.all))
  var before = in_phase(was)
  before.trials.remove(key)
  may_move = is_allowed(before, state => move_to(edit state, now))
  expect is_allowed(before, state => {
    move_to(edit state, now)
    state.update_run("nightly", run => { run.was_stopped = true })
  }) == (may_move and was is :loading | :running and now is :stopping | :finished)
}

// ## Runners and their answers

test "a runner can't stop being set aside" {
  var before = in_phase(:running)
  set_aside(edit before, "ann")
  expect is_allowed(before, state => set_aside(edit state, "bo"))
  expect broken_by(before, state => state.update_run("nightly", run => { run.set_aside = ["bo"] }))
    == "a runner that's set aside stays so"
}

test "a set-aside runner can't be dealt a test, or answer one" {
  rule = "a set-aside runner gets and answers no test"
  var queued = in_phase(:running), held = held_by_ann(:running)
  set_aside(edit queued, "ann")
  set_aside(edit held, "ann")
  expect is_allowed(queued, state => hand_to(edit state, "bo"))
  expect broken_by(queued, state => hand_to(edit state, "ann")) == rule
  expect broken_by(held, state => answer(edit state)) == rule
}

test "a test can't be answered by a runner that doesn't hold it, or be taken from one that does" {
  rule = "only a test's holder answers it, once"
  before = if each(true, false) { held_by_ann(:running) } else { in_phase(:running) }
  expect broken_by(before, state => {
    state.update_trial(key, trial => trial.release())
    hand_to(edit state, "bo")
    answer(edit state)
  }) == rule

  expect broken_by(held_by_ann(:running), state => {
    state.update_trial(key, trial => trial.release())
    hand_to(edit state, "bo")
  }) == rule

  expect broken_by(held_by_ann(:running), state => {
    answer(edit state, :fail)
    hand_to(edit state, "bo")
    answer(edit state, :fail)
  }) == rule
}

test "an answer can't be slipped in while a test stays with its holder" {
  expect broken_by(held_by_ann(:running), state => {
    state.update_trial(key, trial => trial.release())
    hand_to(edit state, "bo")
    answer(edit state, :fail)
    hand_to(edit state, "ann")
  }) == "only a test's holder answers it, once"
}

test "whatever a change does to a held test, a new answer is the holder's, and is the only one" {
  runners: [Name] = ["ann", "bo", "cy"]
  before = held_by_ann(:running)
  var trial = Trial(:pass, 10)
  for _ in 0..each(1..=3) {
    runner = each(runners)
    if not trial.may_go_to(runner) { return }
    trial.hand_to(runner, trials.Place { batch: 1, position: 0 })
    trial.answer(0, each(:pass, :fail), 10)
  }

  next_holder = each(runners)
  if each(true, false) and trial.may_go_to(next_holder) {
    trial.hand_to(next_holder, trials.Place { batch: 1, position: 0 })
  }

  expect is_allowed(before, state => state.trials.put(key, trial))
    == (trial.answers.map(given => given.runner) == ["ann"] and trial.hold is none)
}

test "an answer can't be changed, and can be withdrawn only if its runner is set aside" {
  rule = "an answer is kept unless it's withdrawn"
  var before = held_by_ann(:running)
  answer(edit before)
  expect broken_by(before, state => state.update_trial(key, trial => trial.withdraw("ann"))) == rule
  expect broken_by(before, state => {
    state.update_trial(key, trial => trial.withdraw("ann"))
    hand_to(edit state, "ann")
    answer(edit state, :fail)
  }) == rule

  set_aside(edit before, "ann")
  expect is_allowed(before, state => state.update_trial(key, trial => trial.withdraw("ann")))
}
