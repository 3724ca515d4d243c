// What a runner does, for the scripts.
import server/listener
import ./client { ask, expect_ok, read_line }

pub data Batch { id: Text, run: Text, build: Text, tests: List<Text> }

// Returns none if there's no work.
pub fn fetch(edit runner: listener.Connection) -> Batch? {
  header = ask(edit runner, "FETCH")
  if header == "OK 0" { return none }
  ["OK", count, id, run, build] = header.words().list() else panic("a bad reply: {header}")

  var tests = List<Text>()
  for _ in 0..(count.to_int() else panic("a bad count")) { tests.push(read_line(edit runner)) }
  Batch { id, run, build, tests }
}

// Sends the outcome and the milliseconds that `run_test` gives for each test. It waits for the
// replies after every `at_once` results. Each has to be OK, unless the runner `may_lose_tests`.
pub fn answer(
  edit runner: listener.Connection,
  batch: Batch,
  run_test: fn(Str) -> (Text, Int),
  at_once: Size = 1,
  may_lose_tests: Bool = false,
) {
  for tests in batch.tests.chunks(at_once) {
    for test in tests {
      (outcome, millis) = run_test(test)
      runner.send("RESULT {batch.id} {outcome} {millis} {test}\n")
    }

    for _ in tests {
      reply = read_line(edit runner)
      if not (may_lose_tests and reply is "ERR stale" | "ERR expired") { expect_ok(reply) }
    }
  }
}
