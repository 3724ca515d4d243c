// Stops and drops runs of each kind while the memory is past the point where the store refuses
// data. A withdrawal can take it there, and so can a restart with a lower limit.
//
// PROGRAM is the server's path, and PORT is a free port.
import net
import settings
import ./support/client { ask_as, expect_ok }
import ./support/server { Server }
import ./support/small_server { answer_all, fail_all, small_setup, small_suite, test_name }
import ./support/team { fill_memory, load, stop_and_drop, Suite }

const name_sizes = [40, 300, 1_024]
const run_size = 100

// Makes a run in each phase, whose tests' names have this size. Returns the runs' names.
fn make_runs(port: net.Port, name_size: Size) -> List<Text> {
  runs = ["finished", "running", "loading"].map(phase => "{phase}-{name_size}".pad_end(64, '_'))
  for run in runs { load(port, small_suite(run, "suite", name_size), run_size) }

  answer_all(port, runs[0])
  answer_all(port, runs[1], test_name("suite", 0, name_size))
  expect_ok(ask_as(port, "ann", "FETCH"))
  runs
}

// Makes a run of the largest rows, which have the longest names and the most answers.
fn make_repeated_run(port: net.Port) -> Text {
  run = "repeated".pad_end(64, '_')
  load(port, Suite { ..small_suite(run, "suite"), repeats: 10 }, run_size)
  fail_all(port, run)
  run
}

fn main() {
  port = settings.port("PORT") else panic("PORT isn't set")
  var server = Server.start(small_setup(port, "104M", batch_time: 1h))
  var runs: List<Text> = [make_repeated_run(port)]
  for name_size in name_sizes { runs += make_runs(port, name_size) }
  _ = fill_memory(port, small_suite("ballast"))

  server.restart("52M")
  for run in runs + ["ballast"] {
    if ask_as(port, "team", "CREATE other b2 b1") != "ERR down" { panic("the memory isn't full") }
    stop_and_drop(port, run)
  }

  expect_ok(ask_as(port, "team", "CREATE other b2 b1"))
  server.stop()
}
