import ../helpers { answer, fetch, must_fetch, nightly, roomy, start_run, work }
import ../leases
import ../losses
import ../runs

test "a runner is unsteady from when it leaves a test unanswered until a result of its is taken" {
  var state = nightly(["a", "b", "c"])
  answer(edit state, "ann", must_fetch(edit state, "ann"), "a", :pass)
  expect not is_unsteady(state, "nightly", "ann")
  if each(true, false) {
    losses.expire(edit state, roomy, "ann")
  } else {
    _ = fetch(edit state, "ann")
  }

  deal = must_fetch(edit state, "ann")
  _ = leases.renew(edit state, "ann", deal.batch, :heartbeat, Moment.epoch())
  expect answer(edit state, "ann", deal, "a", :pass) fails :stale
  expect is_unsteady(state, "nightly", "ann")
  answer(edit state, "ann", deal, "b", each(:pass, :fail))
  expect not is_unsteady(state, "nightly", "ann")
}

test "a batch that was answered in full leaves its runner steady, however it ends" {
  var state = nightly(["a"])
  _ = work(edit state, "ann", :fail)
  if each(true, false) {
    losses.expire(edit state, roomy, "ann")
  } else {
    _ = fetch(edit state, "ann")
  }

  expect not is_unsteady(state, "nightly", "ann")
}

test "unsteadiness belongs to one run, and is dropped with it" {
  var state = nightly(["a"])
  start_run(edit state, "later", ["a", "b"])
  _ = must_fetch(edit state, "ann")
  deal = must_fetch(edit state, "ann")
  expect deal.run == "later" and not is_unsteady(state, "later", "ann")
  answer(edit state, "ann", deal, "a", :pass)
  expect is_unsteady(state, "nightly", "ann")

  runs.stop(edit state, "nightly")
  runs.drop(edit state, roomy, "nightly")
  expect state.phase_of("nightly") is none and state.unsteady.size() == 0
}

test "an unsteady runner keeps no check from a doubted one" {
  var state = nightly(["a"])
  wary = Policy { ..roomy, strikes: 1, window: 3 }
  _ = work(edit state, "ann", :fail, wary)
  _ = work(edit state, "bo", :fail, wary)
  state.fetched_at.put("cy", helpers.start_time)
  expect fetch(edit state, "bo", wary) is none

  for _ in 0..each(2, 4) { _ = fetch(edit state, "cy", wary) }
  expect must_fetch(edit state, "bo", wary).build == "b1"
}
