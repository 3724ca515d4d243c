import ./helpers { answer, label_of, must_fetch, nightly, work }

test "only the runner that holds a test can answer it, and only once" {
  var state = nightly(["a", "b"])
  deal = must_fetch(edit state, "ann")
  expect answer(edit state, "bo", deal, "a", :fail) fails :expired
  expect answer(edit state, "ann", deal, "c", :fail) fails :stale
  answer(edit state, "ann", deal, "a", :pass)
  expect answer(edit state, "ann", deal, "a", :fail) fails :stale
  expect label_of(state, "a") == :expected
}

test "a repeated result isn't taken for the previous build's" {
  var state = nightly(["a"])
  _ = work(edit state, "ann", :fail)
  confirmed = work(edit state, "bo", :fail)
  expect must_fetch(edit state, "bo").build == "b1"
  expect answer(edit state, "bo", confirmed, "a", :fail) fails :expired
}

test "a run that was stopped takes no more results" {
  var state = nightly(["a"])
  deal = must_fetch(edit state, "ann")
  runs.stop(edit state, "nightly")
  expect answer(edit state, "ann", deal, "a", :pass) fails :expired
}

test "a later run expects a test to take as long as its longest answer, which may be a repeat" {
  repeats: trials.Repeats = each(0, 2)
  var state = nightly(["a"], repeats)
  turns: [(Name, GivenOutcome)] = [
    ("ann", :crash),
    ("bo", :crash),
    ("cy", :pass),
    ("bo", :crash),
    ("bo", :crash),
  ]
  slowest = each(0..3 + repeats)
  for turn, (runner, outcome) in turns[..3 + repeats] {
    duration: Millis = if turn == slowest { 900 } else { 1 + turn }
    batch = must_fetch(edit state, runner).batch
    _ = record(
      edit state,
      helpers.roomy,
      runner,
      Result { batch, test: "a", outcome, duration },
      Moment.epoch(),
    )
  }

  helpers.start_run(edit state, "later", ["a"])
  expect must_fetch(edit state, "ann").estimate == 900
}
