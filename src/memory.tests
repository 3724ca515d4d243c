import ./helpers { nightly, roomy, start_run, work }
import ./runs

test "only the durations of tests that are in no run are forgotten" {
  var state = nightly(["a", "b", "c", "d", "e"])
  _ = work(edit state, "ann", :pass)
  runs.drop(edit state, roomy, "nightly")
  start_run(edit state, "one", ["b"])
  start_run(edit state, "other", ["d", "new"])

  policy = Policy { ..roomy, rows_per_change: each(1, 2, 5, 6) }
  var last = forget_some(edit state, policy, none)
  while last is not none { last = forget_some(edit state, policy, last) }

  expect state.durations.all().to_list() == [("b", 10), ("d", 10)]
}

test "a test that has been timed needs less room, even if it took the default time" {
  var state = State()
  state.durations.put("old", each(10, 5_000))
  start_run(edit state, "nightly", ["new", "old"])
  room = state.trials.all().map(row => room_for_name(row.key(), row.value()))
  expect room[0] > room[1]
}

test "a drop's leftovers are looked for again if it comes while they're being forgotten" {
  var state = nightly(["a", "b", "c"])
  _ = work(edit state, "ann", :pass)
  policy = Policy { ..roomy, rows_per_change: 1 }
  var last = forget_some(edit state, policy, none)
  runs.drop(edit state, roomy, "nightly")
  while last is not none { last = forget_some(edit state, policy, last) }
  expect state.has_leftovers and state.durations.size() == 1

  _ = forget_some(edit state, policy, none)
  expect not state.has_leftovers and state.durations.size() == 0
}
