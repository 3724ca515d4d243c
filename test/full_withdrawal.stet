// Withdraws a runner's answers while the server's memory is full. A queued test takes more memory
// than a finished one, so a withdrawal may need room that isn't there.
//
// PROGRAM is the server's path, and PORT is a free port.
import net
import settings
import tasks
import ./support/client { as_client, ask, ask_as, expect_ok, read_line }
import ./support/runner { answer, fetch }
import ./support/server { Server }
import ./support/small_server { answer_all, small_setup, small_suite, test_name, tests_per_add }
import ./support/team { drop, fill_memory, load, status_of, stop_and_drop, wait_for_status }

// An ADD leaves room to spare. So the runs are loaded under the higher limit, where they can grow
// to the size that fills the lower one.
const loading_limit: Setting = "134M"
const tight_limit: Setting = "64M"

// No room is left for a run that has been answered, so beside one, this limit takes as much.
const later_loading_limit: Setting = "96M"

// The same runs leave too little of this one for any step of a withdrawal.
const tightest_limit: Setting = "54M"

// Expects a stopped run to finish, with every test in its report and every answer withdrawn.
fn expect_withdrawn(port: net.Port, run: Str, suite: Str, size: Int) {
  wait_for_status(port, run, "OK finished")
  as_client(port, "team", team => {
    if ask(edit team, "REPORT {run}") != "OK {size}" { panic("the report has the wrong size") }
    for number in 0..size {
      line = read_line(edit team)
      if line != "unfinished pass - {test_name(suite, number)}" { panic("wrong: {line}") }
    }
  })
}

// Expects the run's withdrawal to get nowhere in a few tries, or else the case would show nothing.
fn expect_stuck(port: net.Port, run: Str) {
  _ = tasks.sleep(2s)
  status = status_of(port, run)
  _ = tasks.sleep(3s)
  if not status.starts_with("OK stopping") or status_of(port, run) != status {
    panic("the withdrawal had room")
  }
}

// Has Ann contradict Cy's one failure on both builds, which sets Cy aside.
fn contradict(port: net.Port) {
  as_client(port, "ann", ann => {
    for _ in 0..2 {
      batch = fetch(edit ann) else panic("there's a test to check")
      answer(edit ann, batch, _ => ("pass", 1_000))
    }
  })
}

// ## The cases

// There's no other run to drop, so the withdrawal has to fit in what the run took at its start.
fn withdraw_from_only_run(port: net.Port, edit server: Server) {
  capacity = fill_memory(port, small_suite("probe"))
  stop_and_drop(port, "probe")

  size = (capacity * 9 / 10).round_up(tests_per_add)
  load(port, small_suite("only"), size)
  server.restart(tight_limit)
  answer_all(port, "only", test_name("only", 0))
  contradict(port)
  expect_ok(ask_as(port, "team", "STOP only"))
  expect_withdrawn(port, "only", "only", size)
  stop_and_drop(port, "only")
}

// The withdrawal can't fit until a later run is dropped, so it mustn't hold that up.
fn withdraw_beside_later_run(port: net.Port, edit server: Server) {
  // The tests have a history, so that withdrawing their answers frees no memory.
  size = 4_000
  server.restart(later_loading_limit)
  for run in ["earlier", "main"] { load(port, small_suite(run, "known"), size) }

  answer_all(port, "earlier")
  drop(port, "earlier")
  answer_all(port, "main", test_name("known", 0))
  _ = fill_memory(port, small_suite("later"))

  // A full server refuses results, so Cy is set aside by one that has more memory.
  server.restart("256M")
  contradict(port)
  server.restart(tightest_limit)
  expect_ok(ask_as(port, "team", "STOP main"))
  expect_stuck(port, "main")
  stop_and_drop(port, "later")
  expect_withdrawn(port, "main", "known", size)
}

fn main() {
  port = settings.port("PORT") else panic("PORT isn't set")
  var server = Server.start(small_setup(port, loading_limit))
  withdraw_from_only_run(port, edit server)
  withdraw_beside_later_run(port, edit server)
  server.stop()
}
