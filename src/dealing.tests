import ./helpers {
  answer, label_of, lose, must_fetch, nightly, roomy, start_run, with_history, work,
}
import ./losses
import ./trials { Millis }

test "checks come before new tests, and never go to the runner that's being checked" {
  var state = nightly(List.filled_by(2 * max_batch_size + 1, i => "t{i}").map(name => name[..]))
  failed = work(edit state, "ann", :fail)
  fresh = work(edit state, "ann", :pass)
  expect failed.tests.size == max_batch_size and not fresh.tests.has(failed.tests[0])

  second = work(edit state, "bo", :fail)
  expect second.tests == failed.tests and second.build == "b2"
  third = work(edit state, "bo", :pass)
  expect third.tests == failed.tests and third.build == "b1"
  expect label_of(state, failed.tests[0]) == :regression
}

test "a runner can't confirm its own failure, even if it's the only one" {
  var state = nightly(["a"])
  _ = work(edit state, "ann", :fail)
  expect helpers.fetch(edit state, "ann") is none
  expect state.phase_of("nightly") == :running
}

test "the oldest run is dealt first" {
  var state = nightly(["a"])
  start_run(edit state, "later", ["a"])
  expect must_fetch(edit state, "ann").run == "nightly"
  expect must_fetch(edit state, "bo").run == "later"
}

test "fetching again gives up the rest of the last batch" {
  var state = nightly(["a", "b"])
  deal = must_fetch(edit state, "ann")
  answer(edit state, "ann", deal, "a", :pass)
  expect helpers.fetch(edit state, "ann") is none
  expect answer(edit state, "ann", deal, "b", :pass) fails :expired
  expect must_fetch(edit state, "bo").tests == ["b"]
}

test "dropping a run ends its batches, a step at a time, and no other run's" {
  var state = nightly(["a", "b"])
  start_run(edit state, "later", ["a"])
  policy = Policy { ..roomy, batch_time: 1ms, rows_per_change: 1 }
  runners: [Name] = ["ann", "bo", "cy"]
  for runner in runners { _ = must_fetch(edit state, runner, policy) }

  runs.stop(edit state, "nightly")
  runs.drop(edit state, policy, "nightly")
  runs.drop_some(edit state, policy, "nightly")
  expect state.phase_of("nightly") is none
  expect runners.filter(runner => state.batch_of(runner) is not none) == ["cy"]
}

// ## Balance

test "a batch begins with the longest test, and is topped up with those that fit" {
  var state = with_history([10, 70, 40, 500, 30, 50, 20])
  policy = Policy { ..roomy, batch_time: 100ms }
  for tests in ["t3", "t1 t4", "t5 t2 t0"] {
    deal = must_fetch(edit state, "ann", policy)
    expect deal.tests.join(" ") == tests
    for test in deal.tests { answer(edit state, "ann", deal, test, :pass) }
  }
}

test "a small run is shared among the pool" {
  var state = with_history([10; 9])
  expect must_fetch(edit state, "ann", Policy { ..roomy, pool_size: 3 }).tests.size == 3
}

test "a batch of checks is topped up with new tests for the same build" {
  var state = with_history([20, 10])
  first = must_fetch(edit state, "ann", Policy { ..roomy, batch_time: 20ms })
  answer(edit state, "ann", first, "t0", :fail)
  expect must_fetch(edit state, "bo").tests == ["t0", "t1"]
}

type ShortMillis = Int where 0 <= it <= 200

test "runners that keep to the estimates finish at about the same time" (
  durations: List<ShortMillis>,
  batch_ms: ShortMillis,
) {
  var state = with_history(durations.map(ms => Millis(ms)))
  policy = Policy { ..roomy, pool_size: 3, batch_time: Duration.from_ms(batch_ms) }
  var busy_until = [0, 0, 0]
  loop {
    next = busy_until.find_min_by(ms => ms) else panic("there are runners")
    deal = helpers.fetch(edit state, "ann", policy) else break
    took = deal.tests.sum(test => durations[test[1..].to_int() else panic("it's numbered")])
    expect took <= batch_ms or deal.tests.size == 1
    busy_until[next] += took
    for test in deal.tests { answer(edit state, "ann", deal, test, :pass) }
  }

  expect state.phase_of("nightly") == :finished
  longest = durations.max() else 0
  expect busy_until.all(ms => ms <= durations.sum().ceil_div(3) + longest)
}

// ## Repeats

const one_at_a_time = Policy { ..roomy, batch_time: 1ms }

// Ann fails the next test, the keeper fails it too, and Cy passes it on the previous build.
fn find_regression(edit state: State, keeper: Name = "bo") {
  _ = work(edit state, "ann", :fail, one_at_a_time)
  _ = work(edit state, keeper, :fail, one_at_a_time)
  expect work(edit state, "cy", :pass, one_at_a_time).build == "b1"
}

test "a repeat waits for its second runner while that one has a batch, or fetched within a lease" {
  var state = nightly(["a"], repeats: 1)
  find_regression(edit state)
  has_batch = each(true, false)
  if not has_batch { losses.expire(edit state, roomy, "bo") }
  elapsed = each(roomy.lease, roomy.lease + 1ms)
  expect (helpers.fetch(edit state, each("ann", "cy", "di"), roomy, elapsed) is none)
    == (has_batch or elapsed == roomy.lease)
}

test "a repeat doesn't wait for a second runner that's set aside, even before it's withdrawn" {
  var state = nightly(["a"], repeats: 1)
  find_regression(edit state)
  state.update_run("nightly", run => run.set_aside.push("bo"))
  expect helpers.fetch(edit state, "bo") is none and must_fetch(edit state, "ann").tests == ["a"]
}

test "a batch of repeats is topped up with first tries, unless a check is waiting" {
  var state = nightly(["a", "b", "c"], repeats: 1)
  find_regression(edit state)
  has_check = each(true, false)
  _ = work(edit state, "ann", if has_check { :fail } else { :pass }, one_at_a_time)
  expect must_fetch(edit state, "bo").tests.join(" ") == if has_check { "a" } else { "a c" }
}

test "a first try isn't dealt ahead of a repeat that's in another lane" {
  var state = nightly(["a", "b", "c"], repeats: 1)
  find_regression(edit state, keeper: "bo")
  find_regression(edit state, keeper: "di")
  losses.expire(edit state, roomy, "di")
  for tests in ["a", "b c"] {
    deal = helpers.fetch(edit state, "bo", roomy, elapsed: 1h) else panic("there's work")
    expect deal.tests.join(" ") == tests
    answer(edit state, "bo", deal, deal.tests[0], :fail)
  }
}

test "a first try isn't dealt ahead of a repeat that doesn't fit in the batch" {
  var state = with_history([70, 60, 10], repeats: 1)
  two_at_a_time = Policy { ..roomy, batch_time: 130ms }
  _ = work(edit state, "ann", :fail, two_at_a_time)
  _ = work(edit state, "bo", :fail, two_at_a_time)
  _ = work(edit state, "cy", :pass, two_at_a_time)
  for tests in ["t0", "t1 t2"] {
    expect work(edit state, "bo", :fail, Policy { ..roomy, batch_time: 100ms }).tests.join(" ")
      == tests
  }
}

test "a repeat that keeps killing its runner is dealt last and alone, and is still kept for it" {
  var state = nightly(["killer", "x"], repeats: 3)
  find_regression(edit state)
  lose(edit state, "bo", 2)
  expect work(edit state, "bo", :pass).tests == ["x"] and helpers.fetch(edit state, "cy") is none
  lose(edit state, "bo", 1)
  expect label_of(state, "killer") == :regression and state.phase_of("nightly") == :finished
}
