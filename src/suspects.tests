import random
import runtime
import system { FakeDisk }
import server/rules
import server/saved_state
import ./eligibility { Candidate }
import ./helpers { answer, fetch, label_of, must_fetch, nightly, roomy, start_run, work }
import ./losses
import ./policy { Count }
import ./report
import ./results
import ./state { database }
import ./trials

const slow_withdrawal = Policy { ..roomy, rows_per_change: 1 }

// Ann passes "fine" and fails "x" and "y", and Bo contradicts both failures. Ann's second strike
// sets her aside.
fn after_two_strikes(policy: Policy) -> State {
  var state = nightly(["fine", "x", "y"])
  deal = must_fetch(edit state, "ann")
  for test in deal.tests {
    answer(edit state, "ann", deal, test, if test == "fine" { :pass } else { :fail })
  }

  for _ in 0..2 {
    _ = work(edit state, "bo", :pass, Policy { ..policy, strikes: 2 })
  }

  state
}

test "all of a set-aside runner's results are withdrawn, and their tests are queued again" {
  var state = after_two_strikes(roomy)
  expect state.run("nightly").set_aside == ["ann"] and state.phase_of("nightly") == :running
  expect fetch(edit state, "ann") is none
  expect work(edit state, "bo", :pass).tests == ["fine", "x", "y"]
  expect state.count_labeled("nightly", :expected) == 3 and state.phase_of("nightly") == :finished
}

test "a run doesn't finish while answers are waiting to be withdrawn" {
  var state = after_two_strikes(slow_withdrawal)
  expect work(edit state, "bo", :pass).tests == ["fine"]
  expect state.count_labeled("nightly", :unfinished) == 0 and state.phase_of("nightly") == :running
  expect state.runner_to_withdraw("nightly") == "ann"
}

test "a run that's stopped finishes its withdrawals first" {
  var state = after_two_strikes(slow_withdrawal)
  runs.stop(edit state, "nightly")
  for _ in 0..2 {
    expect state.phase_of("nightly") == :stopping and fetch(edit state, "bo") is none
    withdraw_some(edit state, slow_withdrawal, "nightly")
  }

  expect state.phase_of("nightly") == :finished and state.count_labeled("nightly", :unfinished) == 3
}

test "a run that's stopped can be dropped without waiting for its withdrawals" {
  var state = after_two_strikes(slow_withdrawal)
  expect runs.drop(edit state, roomy, "nightly") fails :unfinished
  runs.stop(edit state, "nightly")
  expect state.phase_of("nightly") == :stopping

  runs.drop(edit state, roomy, "nightly")
  expect state.phase_of("nightly") is none and state.trials.size() == 0
}

test "a set-aside runner may work on a later run, which doesn't use the times that it gave" {
  var state = after_two_strikes(roomy)
  start_run(edit state, "later", ["fine"])
  deal = must_fetch(edit state, "ann")
  expect deal.run == "later" and deal.estimate == 5_000
}

test "a withdrawal gives a test back the estimate that it had" {
  var state = State()
  state.durations.put("known", 70)
  start_run(edit state, "nightly", ["known", "new", "last"])
  deal = must_fetch(edit state, "ann")
  answer(edit state, "ann", deal, "known", :pass)
  answer(edit state, "ann", deal, "new", :pass)
  set_aside(edit state, roomy, "nightly", "ann")
  expect state.durations.all().to_list() == [("known", 70)]
}

test "a withdrawal keeps a time that another run has measured since" {
  var state = nightly(["a", "last"])
  start_run(edit state, "later", ["a"])
  answer(edit state, "ann", must_fetch(edit state, "ann"), "a", :pass)
  honest = results.Result {
    batch: must_fetch(edit state, "bo").batch,
    test: "a",
    outcome: :pass,
    duration: 900,
  }

  _ = results.record(edit state, roomy, "bo", honest, Moment.epoch())

  set_aside(edit state, roomy, "nightly", "ann")
  expect state.durations.get("a") == 900
}

test "a set-aside runner loses its batch" {
  var state = nightly(["x", "y"])
  deal = must_fetch(edit state, "ann")
  set_aside(edit state, roomy, "nightly", "ann")
  expect answer(edit state, "ann", deal, "x", :pass) fails :expired
  expect must_fetch(edit state, "bo").tests == ["x", "y"]
}

test "a regression is taken back if the runner that confirmed it is set aside" {
  var state = nightly(["a", "b"])
  deal = must_fetch(edit state, "ann")
  answer(edit state, "ann", deal, "a", :fail)
  _ = work(edit state, "bo", :fail)
  _ = work(edit state, "cy", :pass)
  expect label_of(state, "a") == :regression

  set_aside(edit state, roomy, "nightly", "bo")
  expect label_of(state, "a") == :unfinished
  expect work(edit state, "cy", :pass).build == "b2"
}

test "a check of a withdrawn result is called off" {
  var state = nightly(["a"])
  _ = work(edit state, "ann", :fail)
  _ = work(edit state, "bo", :fail)
  deal = must_fetch(edit state, "cy")
  set_aside(edit state, roomy, "nightly", "ann")
  expect answer(edit state, "cy", deal, "a", :pass) fails :stale
}

test "a set-aside runner's answers get nobody else set aside, even before they're withdrawn" {
  var state = nightly(["x", "y"])
  _ = work(edit state, "ann", :fail)
  _ = work(edit state, "bo", :pass)
  set_aside(edit state, slow_withdrawal, "nightly", "bo")
  expect work(edit state, "cy", :pass, Policy { ..slow_withdrawal, strikes: 1 }).tests == ["y"]
  expect state.run("nightly").set_aside == ["bo"]
}

test "only strikes that fall within one window count, in whatever order they're found" {
  var state = nightly(["a", "b", "c", "d"])
  window: Count = each(3, 4)
  policy = Policy { ..roomy, strikes: 2, window }
  deal = must_fetch(edit state, "ann")
  order: [TestName] = if each(true, false) { ["a", "b", "c", "d"] } else { ["d", "c", "b", "a"] }
  for test in order {
    answer(edit state, "ann", deal, test, if test is "a" | "d" { :fail } else { :pass })
  }

  for _ in 0..2 { _ = work(edit state, "bo", :pass, policy) }
  expect state.run("nightly").set_aside.has("ann") == (window == 4)
}

type Mistakes = List<Bool> where 1 <= it.size <= 12
type SmallCount = Int where 1 <= it <= 5

test "a runner is set aside exactly if some window of its answers has enough strikes" (
  is_wrong: Mistakes,
  strikes: SmallCount,
  window: SmallCount,
  seed: u64,
) {
  policy = Policy { ..roomy, strikes, window }
  names = List.filled_by(is_wrong.size, i => "t{i}")
  var state = nightly(names.map(name => name[..])), rng = random.new(seed)

  // Ann answers in any order, so her strikes are found in another than she made them in.
  var deal = must_fetch(edit state, "ann")
  rng.shuffle(edit deal.tests)
  for i, test in deal.tests {
    answer(edit state, "ann", deal, test, if is_wrong[i] { :fail } else { :pass })
  }

  while not state.has_set_aside("nightly", "ann") and fetch(edit state, "bo") is some(check) {
    for test in check.tests {
      if not state.has_set_aside("nightly", "ann") {
        answer(edit state, "bo", check, test, :pass, policy)
      }
    }
  }

  in_each_window =
    List.filled_by(is_wrong.size, i => is_wrong[i..].first_items(window).count(wrong => wrong))
  expect state.has_set_aside("nightly", "ann") == in_each_window.any(count => count >= strikes)
}

test "a build that breaks every test gets nobody set aside" {
  var state = nightly(["x", "y"])
  policy = Policy { ..roomy, strikes: 1 }
  _ = work(edit state, "ann", :crash, policy)
  _ = work(edit state, "bo", :crash, policy)
  _ = work(edit state, "cy", :pass, policy)
  expect state.count_labeled("nightly", :regression) == 2
  expect state.run("nightly").set_aside.is_empty()
}

// ## Folders

// How a test's name may begin, and which folder that puts it in. With none, it has one of its own.
const name_starts: [(Str, Int?)] = [
  ("a/", 0),
  ("a/b/", 0),
  ("b/", 1),
  ("", none),
  ("/a/", 2),
  ("/a/b/", 2),
  ("/", none),
  ("//", 3),
  ("é/", 4),
]

// Ann's answers in the order that she gave them, each with its test's folder.
type Diary = List<(TestName, Int?)>

// Whether the strikes in any window add up to enough, as README.md words it.
fn has_enough(diary: Diary, strikes: [TestName], policy: Policy) -> Bool {
  for start in 0..diary.size {
    var total = 0.0, folders = Set<Int>()
    for (test, folder) in diary[start..].first_items(policy.window) {
      if not strikes.has(test) { continue }
      is_further = folder is some(shared) and not folders.add(shared)
      total += if is_further { 0.5 } else { 1.0 }
    }

    if total >= F64(policy.strikes) { return true }
  }

  false
}

// The tests that are evidence against Ann, once this one has been passed.
fn strikes_after_pass(state: State, diary: Diary, passed: TestName) -> List<TestName> {
  diary.map(((test, _)) => test).filter(test => {
    answers = state.trial(("nightly", test)).answers
    answers.size == (if test == passed { 2 } else { 3 })
      and not answers.any(given => state.has_set_aside("nightly", given.runner))
  })
}

test "whatever the folders, a runner is set aside just when the strikes in a window add up" (
  strikes: SmallCount,
  seed: u64,
) {
  var rng = random.new(seed)
  window = Count.of(strikes + rng.below(12)) else panic("it's small")
  policy = Policy { ..slow_withdrawal, strikes, window }
  variety = 1 + rng.below(name_starts.size)
  diary: Diary = List.filled_by(1 + rng.below(30), i => {
    (start, folder) = name_starts[rng.below(variety)]
    (helpers.test_name("{start}{i}"), folder)
  })

  var state = nightly(diary.map(((test, _)) => test[..]) + ["unanswered"])
  deal = must_fetch(edit state, "ann")
  for (test, _) in diary {
    answer(edit state, "ann", deal, test, if rng.below(4) == 0 { :pass } else { :fail })
  }

  // Her strikes are found in any order. Those that rest on Cy's word may be withdrawn, and then
  // found again.
  checkers: [Name] = ["bo", "cy"]
  for _ in 0..40 {
    if rng.below(8) == 0 {
      set_aside_by_hand(edit state, policy, "nightly", "cy", has_token: true)
    }

    withdraw_some(edit state, policy, "nightly")
    checker = checkers[rng.below(2)]
    var check = fetch(edit state, checker) else continue
    rng.shuffle(edit check.tests)
    for test in check.tests.first_items(1 + rng.below(20)) {
      is_due = has_enough(diary, strikes_after_pass(state, diary, test), policy)
      answer(edit state, checker, check, test, :pass, policy)
      expect state.has_set_aside("nightly", "ann") == is_due
      if is_due { return }
    }
  }
}

test "strikes count the same if they were found with another window, or before links were kept" {
  (size, window, earlier_window) = (each(4, 5), each(4, 5), each(1, 5, 100))
  var state = nightly(List.filled_by(size, i => "w/{i}").map(test => test[..]))
  _ = work(edit state, "ann", :fail)
  _ = work(edit state, "bo", :pass)
  var check = must_fetch(edit state, "bo")
  last = check.tests.remove(each(0..size))
  for test in check.tests {
    answer(edit state, "bo", check, test, :pass, Policy { ..roomy, window: earlier_window })
  }

  if each(true, false) { state.strike_links.clear() }
  answer(edit state, "bo", check, last, :pass, Policy { ..roomy, strikes: 3, window })
  expect state.has_set_aside("nightly", "ann") == (size == 5 and window == 5)

  runs.stop(edit state, "nightly")
  runs.drop(edit state, roomy, "nightly")
  expect state.phase_of("nightly") is none and state.strike_links.size() == 0
}

// ## Wide windows

fn steps_so_far() -> Int {
  runtime.read(:test_steps) else panic("a test counts its steps")
}

// Ann crashes every test, and then Bo passes each on both builds. Returns the steps that it took.
// This needs a store, since a count visits every unsaved edit, and a plain State never saves any.
fn contradict_all(size: Size, policy: Policy) -> Int {
  with saved_state.Store = database.open_in("data-{size}") {
    tests = List.filled_by(size, i => "t{i}")
    database.change(rules.no_caller(), (state, _) => runs.create(edit state, "nightly", "b2", "b1"))
    database.change(rules.no_caller(), (state, _) => {
      _ = runs.add(edit state, "nightly", tests.map(test => runs.Submission {
        test: helpers.test_name(test),
        expected: :pass,
      }))

      runs.start(edit state, "nightly")
    })

    start = steps_so_far()
    turns: [(Name, trials.Outcome)] = [("ann", :crash), ("bo", :pass)]
    for (runner, outcome) in turns {
      while database.change(rules.no_caller(), (state, _) => fetch(edit state, runner, policy))
          is some(deal) {
        database.change(rules.no_caller(), (state, _) => {
          for test in deal.tests { answer(edit state, runner, deal, test, outcome, policy) }
        })
      }
    }

    expect report.status(database.state(), "nightly")
      == "finished tests={size} expected=0 regression=0 flaky={size} already_failing=0 unexpected_pass=0 unfinished=0 set_aside=-"
    steps_so_far() - start
  }
}

test "with the widest window, 40,000 flaky tests take about four times the work of 10,000"
    with Fs, Disk, FileInfo, FileControl = FakeDisk.new() {
  set_time_limit(120s)
  policy = Policy { ..roomy, strikes: 1_000_000, window: 1_000_000 }
  expect contradict_all(40_000, policy) < 5 * contradict_all(10_000, policy)
}

// Ann crashes one test in `spacing`, and those go round `folders` folders. The flags leave her just
// short of being set aside, which is when it's hardest to tell. Returns the steps that Bo's checks
// took.
fn come_close(size: Size, window: Int, spacing: Int, folders: Int, is_shuffled: Bool) -> Int {
  most = window.ceil_div(spacing)
  policy = Policy { ..roomy, strikes: (most + min(most, folders)) / 2 + 1, window }
  tests = List.filled_by(size, i => helpers.test_name("{i / spacing % folders}/{i.zero_pad(3)}"))
  var state = nightly(tests.map(test => test[..])), rng = random.new(1)
  deal = must_fetch(edit state, "ann")
  for i, test in tests {
    answer(edit state, "ann", deal, test, if i % spacing == 0 { :crash } else { :pass }, policy)
  }

  start = steps_so_far()
  for _ in 0..2 {
    var check = must_fetch(edit state, "bo")
    if is_shuffled { rng.shuffle(edit check.tests) }
    for test in check.tests { answer(edit state, "bo", check, test, :pass, policy) }
  }

  expect state.phase_of("nightly") == :finished
  steps_so_far() - start
}

test "whatever the flags and the folders, four times the results take under six times the work" {
  (windows, spacing, is_shuffled) = (each(1, 3), each(1, 2), each(true, false))
  per_folder = each(1, 4, 30, 480)
  steps = [120, 480].map(size => {
    come_close(size, size / windows, spacing, size.ceil_div(per_folder), is_shuffled)
  })

  expect steps[1] < 6 * steps[0]
}

// ## By hand

test "a run that's still stopping takes an ASIDE, and finishes without that runner's answers" {
  var state = nightly(["a", "b", "c", "d", "e"])
  policy = Policy { ..slow_withdrawal, batch_time: 10s }
  _ = work(edit state, "ann", :pass, policy)
  _ = work(edit state, "bo", :pass, policy)
  expect must_fetch(edit state, "bo").tests == ["e"]
  set_aside_by_hand(edit state, policy, "nightly", "ann", has_token: true)
  runs.stop(edit state, "nightly")

  set_aside_by_hand(edit state, policy, "nightly", "bo", has_token: true)
  expect state.batch_of("bo") is none
  for _ in 0..2 {
    expect state.phase_of("nightly") == :stopping
    withdraw_some(edit state, policy, "nightly")
  }

  expect state.phase_of("nightly") == :finished and state.count_labeled("nightly", :unfinished) == 5
  expect state.run("nightly").set_aside == ["ann", "bo"]
}

test "a finished run takes an ASIDE only of a runner that it has set aside already" {
  var state = nightly(["a", "b"])
  set_aside_by_hand(edit state, roomy, "nightly", "ann", has_token: true)
  _ = work(edit state, "bo", :pass)

  has_token = each(true, false)
  set_aside_by_hand(edit state, roomy, "nightly", "ann", has_token)
  expect set_aside_by_hand(edit state, roomy, "nightly", "bo", has_token) fails :finished
  expect set_aside_by_hand(edit state, roomy, "nightly", "cy", has_token: true) fails :finished
  expect set_aside_by_hand(edit state, roomy, "nightly", "cy", has_token: false) fails :unknown
  expect state.run("nightly").set_aside == ["ann"] and label_of(state, "a") == :expected

  runs.drop(edit state, slow_withdrawal, "nightly")
  expect state.phase_of("nightly") == :dropping
  expect set_aside_by_hand(
    edit state,
    roomy,
    "nightly",
    each("ann", "bo"),
    has_token,
  ) fails :missing
}

test "a runner with no token is known only to a run in which it has an answer or a batch" {
  var state = nightly(["a", "b"])
  start_run(edit state, "later", ["a"])
  deal = must_fetch(edit state, "ann")
  (has_answer, has_batch) = (each(true, false), each(true, false))
  if has_answer { answer(edit state, "ann", deal, "a", :pass) }
  if not has_batch { losses.expire(edit state, roomy, "ann") }

  expect set_aside_by_hand(edit state, roomy, "later", "ann", has_token: false) fails :unknown
  if has_answer or has_batch {
    for _ in 0..2 {
      set_aside_by_hand(edit state, roomy, "nightly", "ann", has_token: false)
    }

    expect state.run("nightly").set_aside == ["ann"]
  } else {
    expect set_aside_by_hand(edit state, roomy, "nightly", "ann", has_token: false) fails :unknown
  }
}

test "an ASIDE counts as a loss of the test that was running, but never as a lost answer" {
  var state = nightly(["k"])
  runners: [Name] = ["ann", "bo", "cy"]
  for runner in runners {
    _ = must_fetch(edit state, runner)
    set_aside_by_hand(edit state, roomy, "nightly", runner, has_token: true)
  }

  trial = state.trial(("nightly", "k"))
  expect trial.losses == 3 and trial.answers.is_empty() and trial.is_queued()
}

test "a runner that's set aside by hand keeps its answers, strikes and doubt in another run" {
  var state = nightly(["x", "y"])
  policy = Policy { ..roomy, strikes: 2 }
  deal = must_fetch(edit state, "ann")
  for test in deal.tests { answer(edit state, "ann", deal, test, :fail) }
  _ = work(edit state, "bo", :pass, policy)
  previous = must_fetch(edit state, "bo")
  answer(edit state, "bo", previous, "x", :pass, policy)

  start_run(edit state, "later", ["x"])
  _ = work(edit state, "ann", :fail)
  set_aside_by_hand(edit state, policy, "later", "ann", has_token: true)
  expect label_of(state, "x") == :flaky and not state.has_set_aside("nightly", "ann")
  expect Candidate(state, policy, "nightly", "ann", helpers.start_time).leaves_checks_to.has("bo")

  // Her second strike there adds to her first.
  answer(edit state, "bo", previous, "y", :pass, policy)
  expect state.has_set_aside("nightly", "ann")
}

// ## Repeats

test "a set-aside runner's repeat is withdrawn, whichever of the ten it was" {
  var state = nightly(["a", "last"], repeats: 10)
  answer(edit state, "ann", must_fetch(edit state, "ann"), "a", :fail)
  _ = work(edit state, "bo", :fail)
  _ = work(edit state, "bo", :pass)
  earlier = each(0..10)
  for _ in 0..earlier { _ = work(edit state, "bo", :fail) }

  // Bo falls silent, so Cy gets the next repeat.
  losses.expire(edit state, roomy, "bo")
  deal = fetch(edit state, "cy", roomy, elapsed: 1h) else panic("there's a repeat")
  answer(edit state, "cy", deal, "a", :pass)
  expect label_of(state, "a") == :flaky

  set_aside(edit state, roomy, "nightly", "cy")
  trial = state.trial(("nightly", "a"))
  expect trial.answers.size == 3 + earlier and trial.is_queued() and state.durations.size() == 0
}

test "a repeat takes its place in the window for strikes" {
  var state = nightly(["a", "x", "y"], repeats: 1)
  window: Count = each(2, 3)
  policy = Policy { ..roomy, batch_time: 1ms, strikes: 2, window }
  _ = work(edit state, "ann", :fail, policy)
  _ = work(edit state, "bo", :fail, policy)
  previous = must_fetch(edit state, "cy", policy)

  // Bo's two mistakes have a repeat between them.
  expect work(edit state, "bo", :fail, policy).tests == ["x"]
  answer(edit state, "cy", previous, "a", :pass, policy)
  for test in ["a", "y"] { expect work(edit state, "bo", :fail, policy).tests == [test] }
  for _ in 0..4 { _ = work(edit state, "cy", :pass, policy) }
  expect state.has_set_aside("nightly", "bo") == (window == 3)
}
