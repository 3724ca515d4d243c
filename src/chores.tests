import ./helpers { nightly, roomy, work }
import ./leases
import ./state { Batch }

test "a withdrawal that's unfinished is a chore, even once its run is stopped" {
  var state = nightly(["a", "b"])
  _ = work(edit state, "ann", :fail)
  expect next_chore(state, roomy, 0s, Moment.epoch()) is none

  suspects.set_aside(edit state, Policy { ..roomy, rows_per_change: 1 }, "nightly", "ann")
  if each(true, false) { runs.stop(edit state, "nightly") }
  expect next_chore(state, roomy, 0s, Moment.epoch()) == :withdraw("nightly")
}

test "a batch that an older release saved has its test timed from when it was last heard of" {
  var state = nightly(["a"])
  heard_at = Moment.epoch() + 24h
  state.set_batch("ann", Batch { id: 1, run: "nightly", heard_at })
  _ = leases.renew(edit state, "ann", 1, :heartbeat, heard_at + 29m)
  expect next_chore(state, roomy, 1h, heard_at + 30m) is none
  expect next_chore(state, roomy, 1h, heard_at + 31m) == :expire("ann", is_hung: true)
}

test "a RENEW that comes just after the clock is set back starts the test's time again" {
  var state = nightly(["a"])
  _ = helpers.fetch(edit state, "ann", elapsed: 24h)
  for minutes in [0m, 29m] {
    _ = leases.renew(edit state, "ann", 1, :heartbeat, Moment.epoch() + minutes)
  }

  expect next_chore(state, roomy, 1h, Moment.epoch() + 31m) == :expire("ann", is_hung: true)
}
