// Helpers for the tests that work on a plain State, with no server.
import ./dealing { Deal }
import ./losses
import ./names { Name, TestName }
import ./policy { Policy }
import ./results { Result }
import ./runs { Submission }
import ./state { State }
import ./trials { Label, Millis, Outcome, Repeats }

// With a pool of one, batches don't shrink at the end of a run.
pub const roomy = Policy {
  pool_size: 1,
  batch_time: 1h,
  lease: 5m,
  test_time: 30m,
  strikes: 1_000,
  window: 1_000,
}

pub const start_time = MonotonicTime.distant_past()

pub fn test_name(text: Str) -> TestName { TestName.of(text) else panic("it's a test's name") }

// Starts a run of build b2 after b1, in which each test is expected to pass.
pub fn start_run(edit state: State, run: Name, tests: [Str], repeats: Repeats = 0) {
  runs.create(edit state, run, "b2", "b1", repeats)
  submissions = tests.map(test => Submission { test: test_name(test), expected: :pass })
  _ = runs.add(edit state, run, submissions)
  runs.start(edit state, run)
}

pub fn nightly(tests: [Str], repeats: Repeats = 0) -> State {
  var state = State()
  start_run(edit state, "nightly", tests, repeats)
  state
}

pub fn fetch(
  edit state: State,
  runner: Name,
  policy: Policy = roomy,
  elapsed: Duration = 0s,
) -> Deal? {
  dealing.fetch(edit state, policy, runner, Moment.epoch() + elapsed, start_time + elapsed)
}

pub fn must_fetch(edit state: State, runner: Name, policy: Policy = roomy) -> Deal {
  fetch(edit state, runner, policy) else panic("there's work for {runner}")
}

pub fn answer(
  edit state: State,
  runner: Name,
  deal: Deal,
  test: TestName,
  outcome: Outcome,
  policy: Policy = roomy,
) {
  _ = results.record(
    edit state,
    policy,
    runner,
    Result { batch: deal.batch, test, outcome, duration: 10 },
    Moment.epoch(),
  )
}

// Has the runner fetch a batch, and give all of its tests this outcome.
pub fn work(edit state: State, runner: Name, outcome: Outcome, policy: Policy = roomy) -> Deal {
  deal = must_fetch(edit state, runner, policy)
  for test in deal.tests { answer(edit state, runner, deal, test, outcome, policy) }
  deal
}

// Starts a run whose tests, t0, t1 and so on, took this long last time.
pub fn with_history(durations: [Millis], repeats: Repeats = 0) -> State {
  var state = State()
  names = List.filled_by(durations.size, i => "t{i}")
  for i, name in names { state.durations.put(test_name(name), durations[i]) }
  start_run(edit state, "nightly", names.map(name => name[..]), repeats)
  state
}

// Has the runner fetch and then fall silent, this many times.
pub fn lose(edit state: State, runner: Name, times: Int, policy: Policy = roomy) {
  for _ in 0..times {
    _ = must_fetch(edit state, runner, policy)
    losses.expire(edit state, policy, runner)
  }
}

pub fn label_of(state: State, test: TestName) -> Label? {
  state.trials.get(("nightly", test))?.label()
}
