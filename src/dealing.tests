import ./helpers { answer, label_of, must_fetch, nightly, start_run, work }

test "checks come before new tests, and never go to the runner that's being checked" {
  var state = nightly(List.filled_by(2 * max_batch_size + 1, i => "t{i}").map(name => name[..]))
  failed = work(edit state, "ann", :fail)
  fresh = work(edit state, "ann", :pass)
  expect failed.tests.size == max_batch_size and not fresh.tests.has(failed.tests[0])

  second = work(edit state, "bo", :fail)
  expect second.tests == failed.tests and second.build == "b2"
  third = work(edit state, "bo", :pass)
  expect third.tests == failed.tests and third.build == "b1"
  expect label_of(state, failed.tests[0]) == :regression
}

test "a runner can't confirm its own failure, even if it's the only one" {
  var state = nightly(["a"])
  _ = work(edit state, "ann", :fail)
  expect helpers.fetch(edit state, "ann") is none
  expect state.phase_of("nightly") == :running
}

test "the oldest run is dealt first" {
  var state = nightly(["a"])
  start_run(edit state, "later", ["a"])
  expect must_fetch(edit state, "ann").run == "nightly"
  expect must_fetch(edit state, "bo").run == "later"
}

test "fetching again gives up the rest of the last batch" {
  var state = nightly(["a", "b"])
  deal = must_fetch(edit state, "ann")
  answer(edit state, "ann", deal, "a", :pass)
  expect helpers.fetch(edit state, "ann") is none
  expect answer(edit state, "ann", deal, "b", :pass) fails :expired
  expect must_fetch(edit state, "bo").tests == ["b"]
}
