// These tests break each rule in `State.rules` on purpose, which the commands never do.
import ./runs { Submission }

const key: TrialKey = ("nightly", "a")

// A State with one run in this phase, whose one test is expected to pass.
fn in_phase(phase: Phase) -> State {
  var state = State()
  runs.create(edit state, "nightly", "b2", "b1")
  _ = runs.add(edit state, "nightly", [Submission { test: "a", expected: :pass }])
  _ = state.runs.update("nightly", run => { run.phase = phase })
  state
}

fn is_allowed(before: State, make_edit: fn(edit State)) -> Bool {
  var after = copy before, tx = saved_state.fake_tx("", Moment.epoch())
  make_edit(edit after)
  saved_state.run_rules(before, after, edit tx)
  tx.broken_rule is none
}

fn answer_as_ann(edit state: State) {
  _ = state.trials.update(key, trial => {
    trial.hand_to("ann", trials.Place { batch: 1, position: 0 })
    trial.answer(0, :pass, 10)
  })
}

test "a test can be added only while its run is loading" {
  phase = each(Phase.all)
  expect is_allowed(in_phase(phase), state => state.trials.put(("nightly", "b"), Trial(:pass, 10)))
    == (phase is :loading)
}

test "a test can't be removed, or be given another expected outcome" {
  expect not is_allowed(in_phase(:running), state => state.trials.remove(key))
  expect not is_allowed(in_phase(:running), state => state.trials.put(key, Trial(:fail, 10)))
}

test "a finished run can't be answered or restarted" {
  expect is_allowed(in_phase(:running), answer_as_ann)
  expect not is_allowed(in_phase(:finished), answer_as_ann)
  expect not is_allowed(in_phase(:finished), state => {
    _ = state.runs.update("nightly", run => { run.phase = :running })
  })
}

test "a run can't finish with an answer from a set-aside runner" {
  suspect: Name = each("ann", "bo")
  expect is_allowed(in_phase(:running), state => {
    answer_as_ann(edit state)
    state.update_run("nightly", run => {
      run.set_aside.push(suspect)
      run.phase = :finished
    })
  }) == (suspect == "bo")
}

test "a run can't be removed before its tests" {
  expect not is_allowed(in_phase(:dropping), state => state.runs.remove("nightly"))
}
