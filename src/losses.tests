import ./helpers { answer, fetch, label_of, lose, must_fetch, nightly, roomy, with_history, work }
import ./suspects

test "a test that keeps killing its runner is dealt last and alone" {
  var state = nightly(["killer", "x", "y"])
  for _ in 0..2 {
    expect must_fetch(edit state, "ann").tests == ["killer", "x", "y"]
    expire(edit state, roomy, "ann")
  }

  expect work(edit state, "ann", :pass).tests == ["x", "y"]
  expect must_fetch(edit state, "ann").tests == ["killer"]
}

test "isolated tests take turns, so a killer doesn't hold up one that was unlucky" {
  var state = nightly(["killer", "unlucky"])
  for _ in 0..4 {
    _ = must_fetch(edit state, "ann")
    expire(edit state, roomy, "ann")
  }

  expect must_fetch(edit state, "ann").tests == ["killer"]
  expire(edit state, roomy, "ann")
  expect work(edit state, "ann", :pass).tests == ["unlucky"]
}

test "an isolated check still goes to another runner, and to the right build" {
  var state = nightly(["a"])
  _ = work(edit state, "ann", :fail)
  _ = work(edit state, "bo", :fail)
  for _ in 0..3 {
    expect fetch(edit state, "ann") is none
    expect must_fetch(edit state, "bo").build == "b1"
    expire(edit state, roomy, "bo")
  }

  expect label_of(state, "a") == :already_failing and state.phase_of("nightly") == :finished
}

test "an isolated test that gets an answer is checked as promptly as any other" {
  var state = nightly(["a"])
  lose(edit state, "ann", 2)
  _ = work(edit state, "ann", :fail)
  expect not Lane.of(state.trial(("nightly", "a"))).is_isolated()
}

test "the third loss is the answer of whoever has the test then, and takes its estimate" {
  var state = with_history([700])
  lose(edit state, "ann", 2)
  lose(edit state, "bo", 1)
  trial = state.trial(("nightly", "t0"))
  expect trial.losses == 0
    and trial.answers
      == [trials.Answer { runner: "bo", number: 0, build: :current, outcome: :lost, duration: 700 }]

  for _ in 0..2 { _ = work(edit state, "ann", :pass) }
  expect state.durations.get("t0") == 700
}

test "a FETCH that loses a run's last test finishes the run" {
  var state = nightly(["k"])
  lose(edit state, "ann", 3)
  lose(edit state, "bo", 5)
  expect must_fetch(edit state, "bo").build == "b1" and fetch(edit state, "bo") is none
  expect label_of(state, "k") == :already_failing and state.phase_of("nightly") == :finished
}

test "a FETCH that puts its runner in doubt, by losing a test, isn't dealt a check" {
  var state = nightly(["a", "k"])
  policy = Policy { ..roomy, batch_time: 1ms, strikes: 1 }
  first = must_fetch(edit state, "bo", policy)
  lose(edit state, "di", 2, policy)
  expect must_fetch(edit state, "ann", policy).tests == ["k"]
  is_cy_active = each(true, false)
  if is_cy_active { expect fetch(edit state, "cy", policy) is none }

  answer(edit state, "bo", first, "a", :fail, policy)
  expect (fetch(edit state, "ann", policy) is none) == is_cy_active
}

test "a runner that's set aside, or whose run is stopped, doesn't answer the test that it had" {
  var state = nightly(["k"])
  lose(edit state, "ann", 2)
  _ = must_fetch(edit state, "ann")
  if each(true, false) {
    suspects.set_aside(edit state, roomy, "nightly", "ann")
  } else {
    runs.stop(edit state, "nightly")
  }

  expect fetch(edit state, "ann") is none
  trial = state.trial(("nightly", "k"))
  expect trial.answers.is_empty() and Lane.of(trial).is_isolated()
}
