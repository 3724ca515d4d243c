import ../helpers { fetch, must_fetch, nightly, roomy, start_run, work }
import ../runs
import ../suspects

const wary = Policy { ..roomy, strikes: 1, window: 3 }

type SmallCount = Int where 1 <= it <= 5

test "a runner is doubted exactly while its last answers have enough surprises" (
  answers: List<Bool>,
  strikes: SmallCount,
  window: SmallCount,
  later_window: SmallCount,
) {
  var state = State()
  policy = Policy { ..roomy, strikes: min(strikes, window), window }

  // A restart may change the flags.
  later = Policy { ..policy, window: later_window }
  for i, is_surprise in answers {
    count_answer(edit state, policy, "nightly", "ann", is_surprise)
    for asked in [policy, later] {
      expect is_doubted(state, asked, "nightly", "ann")
        == (answers[..i + 1].last_items(asked.window).count(was => was) >= asked.strikes)
    }

    expect state.surprises.size() <= window
  }
}

// Ann has failed the run's one test, and Bo has confirmed it, so both are doubted. Cy is idle.
fn with_two_doubted() -> State {
  var state = nightly(["a"])
  _ = work(edit state, "ann", :fail, wary)
  _ = work(edit state, "bo", :fail, wary)
  state.fetched_at.put("cy", helpers.start_time)
  state
}

test "a runner that's doubted in one run is dealt the work of another, even its checks" {
  var state = with_two_doubted()
  start_run(edit state, "later", ["b"])
  expect work(edit state, "ann", :fail, wary).run == "later"
  expect must_fetch(edit state, "bo", wary).run == "later"
}

test "a doubted runner doesn't wait for one that's set aside, though that one isn't doubted" {
  var state = with_two_doubted()
  expect fetch(edit state, "bo", wary) is none
  suspects.set_aside(edit state, wary, "nightly", "cy")
  expect must_fetch(edit state, "bo", wary).build == "b1"
}

test "a dropped run leaves no doubt for the next of its name" {
  var state = with_two_doubted()
  expect fetch(edit state, "bo", wary) is none

  policy = Policy { ..wary, rows_per_change: each(1, 50) }
  runs.stop(edit state, "nightly")
  runs.drop(edit state, policy, "nightly")
  while state.phase_of("nightly") is not none { runs.drop_some(edit state, policy, "nightly") }

  expect state.tallies.size() == 0 and state.surprises.size() == 0
}

test "a repeat counts neither for nor against its runner, even if it's lost" {
  var state = nightly(["a"], repeats: 2)
  _ = work(edit state, "ann", :fail)
  _ = work(edit state, "bo", :fail)
  _ = work(edit state, "bo", :pass)

  before = state.tallies.get(("nightly", "bo"))
  _ = work(edit state, "bo", :fail)
  if each(true, false) {
    _ = work(edit state, "bo", :pass)
  } else {
    for _ in 0..6 { _ = fetch(edit state, "bo") }
  }

  expect state.phase_of("nightly") == :finished and state.tallies.get(("nightly", "bo")) == before
}
