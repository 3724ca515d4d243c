// Drives a built server that has little memory, for the scripts in test/.
import net
import tasks
import server/listener
import ./client { as_client, ask, expect_ok, read_line }
import ./server { Server, Setup }

const longest_name = 1_024
pub const tests_per_add = 100
const results_per_connection = 50

pub fn small_setup(port: net.Port, memory: Setting, batch_time: Duration = 1m) -> Setup {
  flags = "--strikes 1 --batch-time {batch_time}"
  Setup { port, runners: ["ann", "cy"], memory, flags }
}

// Sends one request on a connection of its own, and returns the first line of the reply.
pub fn ask_as(port: net.Port, name: Str, request: Str) -> Text {
  var reply = ""
  as_client(port, name, connection => { reply = ask(edit connection, request) })
  reply
}

pub fn wait_for_status(port: net.Port, run: Str, start: Str) {
  for _ in 0..600 {
    if ask_as(port, "team", "STATUS {run}").starts_with(start) { return }
    _ = tasks.sleep(100ms)
  }

  Console.print(ask_as(port, "team", "STATUS {run}"))
  panic("a run is stuck")
}

// ## Runs

pub fn test_name(suite: Str, number: Int, name_size: Size = longest_name) -> Text {
  "{number.zero_pad(6)}/{suite}".pad_end(name_size, '_')
}

// Creates a run, and adds tests until it has `size` or the memory is full. Returns how many it has.
pub fn load(
  port: net.Port,
  run: Str,
  suite: Str,
  size: Int,
  name_size: Size = longest_name,
  repeats: Size = 0,
) -> Int {
  expect_ok(ask_as(port, "team", "CREATE {run} b2 b1 repeats={repeats}"))
  for first in 0..size by tests_per_add {
    lines = List.filled_by(tests_per_add, i => "pass {test_name(suite, first + i, name_size)}")
    reply = ask_as(port, "team", "ADD {run} {lines.size}\n{lines.join("\n")}")
    if reply == "ERR down" { return first }
    expect_ok(reply)
  }

  size
}

pub fn fill_memory(port: net.Port, run: Str, name_size: Size = longest_name) -> Int {
  limit = 1_000_000
  size = load(port, run, run, limit, name_size)
  if size == limit { panic("the memory never filled") }
  size
}

pub fn drop(port: net.Port, run: Str) {
  for command in ["STOP", "DROP"] { expect_ok(ask_as(port, "team", "{command} {run}")) }
  wait_for_status(port, run, "ERR missing")
}

// ## Runners

// Returns the batch's id and its tests, or none if there's no work.
pub fn fetch(edit runner: listener.Connection) -> (Text, List<Text>)? {
  header = ask(edit runner, "FETCH")
  if header == "OK 0" { return none }
  ["OK", count, batch, _, _] = header.words().list() else panic("a bad reply: {header}")

  var tests = List<Text>()
  for _ in 0..(count.to_int() else panic("a bad count")) { tests.push(read_line(edit runner)) }
  (batch, tests)
}

// Starts the run, and has Cy pass all of its tests but the one that's named.
pub fn answer_all(port: net.Port, run: Str, failing_test: Str = "") {
  expect_ok(ask_as(port, "team", "START {run}"))
  as_client(port, "cy", cy => {
    while fetch(edit cy) is some((batch, tests)) {
      // Results that arrive at the same time share a sync of the disk.
      _ = tasks.map_index(tests.size.ceil_div(results_per_connection), part => {
        share = tests[part * results_per_connection..].first_items(results_per_connection)
        answer(port, batch, share, failing_test) catch e { panic("Cy lost the server: {e}") }
      })
    }
  })
}

// Starts the run, and has Ann and Cy fail all of its tests, on both builds and in every repeat.
pub fn fail_all(port: net.Port, run: Str) {
  expect_ok(ask_as(port, "team", "START {run}"))
  while not ask_as(port, "team", "STATUS {run}").starts_with("OK finished") {
    for name in ["ann", "cy"] {
      as_client(port, name, runner => {
        (batch, tests) = fetch(edit runner) else return
        for test in tests {
          expect_ok(ask(edit runner, "RESULT {batch} fail 1000 {test}"))
        }
      })
    }
  }
}

fn answer(port: net.Port, batch: Str, tests: [Text], failing_test: Str) {
  as_client(port, "cy", cy => {
    for test in tests {
      outcome = if test == failing_test { "fail" } else { "pass" }
      expect_ok(ask(edit cy, "RESULT {batch} {outcome} 1000 {test}"))
    }
  })
}
