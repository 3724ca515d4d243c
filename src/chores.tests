import ./helpers { nightly, roomy, work }

test "a withdrawal that's unfinished is a chore, even once its run is stopped" {
  var state = nightly(["a", "b"])
  _ = work(edit state, "ann", :fail)
  expect next_chore(state, roomy, false, Moment.epoch()) is none

  suspects.set_aside(edit state, Policy { ..roomy, rows_per_change: 1 }, "nightly", "ann")
  if each(true, false) { runs.stop(edit state, "nightly") }
  expect next_chore(state, roomy, false, Moment.epoch()) == :withdraw("nightly")
}
