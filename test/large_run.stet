// Takes a large suite through the built server, with a pool of runners on real sockets. One runner
// breaks down, one vanishes with its batch, and the server is killed in the middle of the run.
//
// It's played with no repeats, and then with the most that a run may ask for.
//
// PROGRAM is the server's path, PORT is a free port, and TESTS may set the size of the suite.
import net
import settings
import tasks
import server/listener
import ./support/client { as_client, ask, expect_ok, read_line }
import ./support/runner { answer, fetch }
import ./support/server { numbered_runners, Server, Setup }
import ./support/team { drop, load, start, status_of, Suite }

const healthy_runners = 100

const longest_name = 1_024
const tests_per_add = 1_000

// ## The suite

// Each test's name ends with the label that it should get. The first ADD is the largest allowed.
fn test_name(number: Size) -> Text {
  label = match number % 100 {
    1 => "regression"
    2 => "already_failing"
    else => "expected"
  }

  name = "suite/folder-{number / 100}/test-{number}.html#{label}"
  if number < tests_per_add { name.pad_start(longest_name, '_') } else { name }
}

fn true_outcome(test: Str, build: Str) -> Str {
  is_broken =
    test.ends_with("#already_failing") or (test.ends_with("#regression") and build == "new")
  if is_broken { "fail" } else { "pass" }
}

fn check_report(edit team: listener.Connection, size: Int, repeats: Int) {
  if ask(edit team, "REPORT big") != "OK {size}" { panic("the report has the wrong size") }
  var missing = Set.of(List.filled_by(size, i => test_name(i)))
  for _ in 0..size {
    line = read_line(edit team)
    [label, "pass", answers, test] = line.words().list() else panic("a bad line: {line}")
    if not missing.swap_remove(test) { panic("a repeated or unknown test: {line}") }
    if not test.ends_with("#{label}") or answers.contains("broken") { panic("wrong: {line}") }
    answer_count = if label == "expected" { 1 } else { 3 + repeats }
    if answers.split(',').count() != answer_count { panic("too many or too few answers: {line}") }
  }
}

// ## Runners

// Fetches a batch and answers it. Returns how many tests it had.
fn work(edit runner: listener.Connection, crashes: Bool = false) -> Int {
  batch = fetch(edit runner) else return 0
  if batch.run != "big" { panic("a batch of the wrong run") }

  // A withdrawal may call a test off, or a slow machine may outlast the lease.
  answer(
    edit runner,
    batch,
    test => (if crashes { "crash" } else { true_outcome(test, batch.build) }, 250),
    may_lose_tests: true,
  )
  batch.tests.size
}

// Does more good work than one change can withdraw, and then crashes every test.
fn break_down(edit runner: listener.Connection) {
  for _ in 0..6 { _ = work(edit runner) }
  _ = work(edit runner, crashes: true)
}

fn work_until_finished(port: net.Port, name: Str) {
  var is_finished = false
  while not is_finished {
    as_client(port, name, runner => {
      while work(edit runner) > 0 {}
    })

    _ = tasks.sleep(200ms)
    is_finished = status_of(port, "big").starts_with("OK finished")
  }
}

fn timed<E>(step: Literal, action: fn() fails E) {
  started = Clock.monotonic()
  action()
  Console.print("{step}: {Clock.monotonic() - started}")
}

fn play(port: net.Port, size: Int, repeats: Int) {
  runners = numbered_runners(healthy_runners) + ["broken", "vanishing"]
  var server = Server.start(Setup { port, runners, flags: "--lease 5s --batch-time 1h" })
  timed("submit", () => load(port, Suite { run: "big", test_name, tests_per_add, repeats }, size))
  start(port, "big")
  as_client(port, "broken", runner => break_down(edit runner))
  as_client(port, "vanishing", runner => expect_ok(ask(edit runner, "FETCH")))

  timed("restart", () => server.restart())
  timed("run", () => _ = tasks.map_index(healthy_runners, i => {
    work_until_finished(port, "r{i.zero_pad(2)}") catch e { panic("a runner lost the server: {e}") }
  }))

  timed("report", () => as_client(port, "team", team => {
    status = ask(edit team, "STATUS big")
    if not status.ends_with(" set_aside=broken") { panic("the wrong suspects: {status}") }
    check_report(edit team, size, repeats)
  }))

  timed("drop", () => drop(port, "big"))
  server.stop()
}

fn main() {
  port = settings.port("PORT") else panic("PORT isn't set")
  size = (Env.get("TESTS") else "30000").to_int() else panic("TESTS isn't a number")
  for repeats in [0, 10] { play(port, size, repeats) }
}
