// What the team does, for the scripts.
import net
import tasks
import ./client { as_client, ask, ask_as, expect_ok }

// The tests of a run, each of which is expected to pass.
pub data Suite {
  run: Text,
  test_name: fn(Size) -> Text,  // from the test's number
  tests_per_add: Size = 1_000,
  repeats: Size = 0,
}

// Creates the run, of the build "new" after "old", with tests that are numbered from `first`.
pub fn load(port: net.Port, suite: Suite, size: Size, first: Size = 0) {
  taken = load_until_refused(port, suite, size, first)
  if taken < size { panic("only {taken} of {size} tests fit") }
}

// Creates the run with as many tests as the server will take, and returns how many that is.
pub fn fill_memory(port: net.Port, suite: Suite) -> Size {
  limit = 1_000_000
  taken = load_until_refused(port, suite, limit, first: 0)
  if taken == limit { panic("the memory never filled") }
  taken
}

fn load_until_refused(port: net.Port, suite: Suite, size: Size, first: Size) -> Size {
  var taken: Size = 0
  as_client(port, "team", team => {
    expect_ok(ask(edit team, "CREATE {suite.run} new old repeats={suite.repeats}"))
    while taken < size {
      count = min(suite.tests_per_add, size - taken)
      lines = List.filled_by(count, i => "pass {suite.test_name(first + taken + i)}")
      reply = ask(edit team, "ADD {suite.run} {count}\n{lines.join("\n")}")
      if reply == "ERR down" { return }
      expect_ok(reply)
      taken += count
    }
  })

  taken
}

pub fn start(port: net.Port, run: Str) { expect_ok(ask_as(port, "team", "START {run}")) }

pub fn status_of(port: net.Port, run: Str) -> Text { ask_as(port, "team", "STATUS {run}") }

pub fn wait_for_status(port: net.Port, run: Str, prefix: Str) {
  for _ in 0..600 {
    if status_of(port, run).starts_with(prefix) { return }
    _ = tasks.sleep(100ms)
  }

  Console.print(status_of(port, run))
  panic("a run is stuck")
}

// Drops a run that has finished, and waits until it's gone.
pub fn drop(port: net.Port, run: Str) {
  expect_ok(ask_as(port, "team", "DROP {run}"))
  wait_for_status(port, run, "ERR missing")
}

pub fn stop_and_drop(port: net.Port, run: Str) {
  expect_ok(ask_as(port, "team", "STOP {run}"))
  drop(port, run)
}
