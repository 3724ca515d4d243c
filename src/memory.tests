import ./helpers { nightly, roomy, start_run, work }
import ./runs

test "only the durations of tests that are in no run are forgotten" {
  var state = nightly(["a", "b", "c", "d", "e"])
  _ = work(edit state, "ann", :pass)
  runs.drop(edit state, roomy, "nightly")
  start_run(edit state, "one", ["b"])
  start_run(edit state, "other", ["d", "new"])

  policy = Policy { ..roomy, rows_per_change: each(1, 2, 5, 6) }
  var last = forget_some(edit state, policy, none)
  while last is not none { last = forget_some(edit state, policy, last) }

  expect state.durations.all().to_list() == [("b", 10), ("d", 10)]
}
