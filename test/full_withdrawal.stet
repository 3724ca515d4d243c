// Withdraws a runner's answers while the server's memory is full. A queued test takes more memory
// than a finished one, so a withdrawal may need room that isn't there.
//
// PROGRAM is the server's path, and PORT is a free port.
import exec
import net
import settings
import tasks
import server/listener
import ./support/client { as_client, ask, expect_ok, read_line }

const longest_name = 1_024
const tests_per_add = 100

fn start_server(port: net.Port, memory: Setting) -> exec.Child {
  environment = [
    exec.EnvVar { name: "TEAM_TOKENS", value: "lead:secret-token-of-team" },
    exec.EnvVar { name: "RUNNER_TOKENS", value: "ann:secret-token-of-ann,cy:secret-token-of-cy" },
    exec.EnvVar { name: "STET_MEMORY", value: memory },
  ]
  program = Env.get("PROGRAM") else panic("PROGRAM isn't set")
  command = exec.any_program(program, ["--listen", "127.0.0.1:{port}", "--strikes", "1"])
  options = exec.Start { output: :pipe, error: :inherit, settings: environment }
  :started(server) = exec.start(command, options) else panic("the server didn't start")
  if Exec.stream(server, :output)?.next() is none { panic("the server didn't start") }
  server
}

// Sends one request on a connection of its own, and returns the first line of the reply.
fn ask_as(port: net.Port, name: Str, request: Str) -> Text {
  var reply = ""
  as_client(port, name, connection => { reply = ask(edit connection, request) })
  reply
}

fn wait_for_status(port: net.Port, run: Str, start: Str) {
  for _ in 0..600 {
    if ask_as(port, "team", "STATUS {run}").starts_with(start) { return }
    _ = tasks.sleep(100ms)
  }

  Console.print(ask_as(port, "team", "STATUS {run}"))
  panic("a run is stuck")
}

// ## Runs

fn test_name(suite: Str, number: Int) -> Text {
  "{number.zero_pad(6)}/{suite}".pad_end(longest_name, '_')
}

// Creates a run, and adds tests until it has `size` or the memory is full. Returns how many it has.
fn load(port: net.Port, run: Str, suite: Str, size: Int) -> Int {
  expect_ok(ask_as(port, "team", "CREATE {run} b2 b1"))
  for first in 0..size by tests_per_add {
    lines = List.filled_by(tests_per_add, i => "pass {test_name(suite, first + i)}")
    reply = ask_as(port, "team", "ADD {run} {lines.size}\n{lines.join("\n")}")
    if reply == "ERR down" { return first }
    expect_ok(reply)
  }

  size
}

fn fill_memory(port: net.Port, run: Str) -> Int {
  limit = 100_000
  size = load(port, run, run, limit)
  if size == limit { panic("the memory never filled") }
  size
}

fn drop(port: net.Port, run: Str) {
  for command in ["STOP", "DROP"] { expect_ok(ask_as(port, "team", "{command} {run}")) }
  wait_for_status(port, run, "ERR missing")
}

// Expects a stopped run to finish, with every test in its report and every answer withdrawn.
fn expect_withdrawn(port: net.Port, run: Str, suite: Str, size: Int) {
  wait_for_status(port, run, "OK finished")
  as_client(port, "team", team => {
    if ask(edit team, "REPORT {run}") != "OK {size}" { panic("the report has the wrong size") }
    for number in 0..size {
      line = read_line(edit team)
      if line != "unfinished pass - {test_name(suite, number)}" { panic("wrong: {line}") }
    }
  })
}

// ## Runners

// Returns the batch's id and its tests, or none if there's no work.
fn fetch(edit runner: listener.Connection) -> (Text, List<Text>)? {
  header = ask(edit runner, "FETCH")
  if header == "OK 0" { return none }
  ["OK", count, batch, _, _] = header.words().list() else panic("a bad reply: {header}")

  var tests = List<Text>()
  for _ in 0..(count.to_int() else panic("a bad count")) { tests.push(read_line(edit runner)) }
  (batch, tests)
}

// Starts the run, and has Cy pass all of its tests but the one that's named.
fn answer_all(port: net.Port, run: Str, failing_test: Str = "") {
  expect_ok(ask_as(port, "team", "START {run}"))
  as_client(port, "cy", cy => {
    while fetch(edit cy) is some((batch, tests)) {
      for test in tests {
        outcome = if test == failing_test { "fail" } else { "pass" }
        expect_ok(ask(edit cy, "RESULT {batch} {outcome} 1000 {test}"))
      }
    }
  })
}

// Has Ann contradict Cy's one failure on both builds, which sets Cy aside.
fn contradict(port: net.Port) {
  as_client(port, "ann", ann => {
    for _ in 0..2 {
      (batch, tests) = fetch(edit ann) else panic("there's a test to check")
      expect_ok(ask(edit ann, "RESULT {batch} pass 1000 {tests[0]}"))
    }
  })
}

// ## The cases

// There's no other run to drop, so the withdrawal has to fit in what the run took at its start.
fn withdraw_from_only_run(port: net.Port) {
  capacity = fill_memory(port, "probe")
  drop(port, "probe")

  size = (capacity * 9 / 10).round_up(tests_per_add)
  if load(port, "only", "only", size) != size { panic("the run didn't fit") }
  answer_all(port, "only", test_name("only", 0))
  contradict(port)
  expect_ok(ask_as(port, "team", "STOP only"))
  expect_withdrawn(port, "only", "only", size)
  drop(port, "only")
}

// The withdrawal can't fit until a later run is dropped, so it mustn't hold that up.
fn withdraw_beside_later_run(port: net.Port, edit server: exec.Child) {
  // The tests have a history, so that withdrawing their answers frees no memory.
  size = 4_000
  for run in ["earlier", "main"] {
    if load(port, run, "known", size) != size { panic("the run didn't fit") }
  }

  answer_all(port, "earlier")
  expect_ok(ask_as(port, "team", "DROP earlier"))
  wait_for_status(port, "earlier", "ERR missing")
  answer_all(port, "main", test_name("known", 0))
  _ = fill_memory(port, "later")

  // A full server refuses results, so Cy is set aside by one that has more memory.
  restart(edit server, port, "256M")
  contradict(port)
  restart(edit server, port, "64M")
  expect_ok(ask_as(port, "team", "STOP main"))
  drop(port, "later")
  expect_withdrawn(port, "main", "known", size)
}

fn restart(edit server: exec.Child, port: net.Port, memory: Setting) {
  _ = exec.stop(server, :kill, 10s)
  server = start_server(port, memory)
}

fn main() {
  port = settings.port("PORT") else panic("PORT isn't set")
  var server = start_server(port, "64M")
  withdraw_from_only_run(port)
  withdraw_beside_later_run(port, edit server)
  if exec.stop(server, :term, 10s) is not :exited(0) { panic("the server didn't stop cleanly") }
}
