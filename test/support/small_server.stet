// A server with little memory and two runners, Ann and Cy, either of which one strike sets aside.
import net
import tasks
import ./client { as_client }
import ./runner { answer, Batch, fetch }
import ./server { Setup }
import ./team { start, status_of, Suite }

const longest_name = 1_024
pub const tests_per_add = 100
const results_per_connection = 50

pub fn small_setup(port: net.Port, memory: Setting, batch_time: Duration = 1m) -> Setup {
  flags = "--strikes 1 --batch-time {batch_time}"
  Setup { port, runners: ["ann", "cy"], memory, flags }
}

pub fn test_name(stem: Str, number: Size, name_size: Size = longest_name) -> Text {
  "{number.zero_pad(6)}/{stem}".pad_end(name_size, '_')
}

// Its tests are named after the run, or after `stem`, by which several runs can have the same
// tests.
pub fn small_suite(run: Str, stem: Str? = none, name_size: Size = longest_name) -> Suite {
  Suite { run, test_name: test_name(Text(stem else run), _, name_size), tests_per_add }
}

// Starts the run, and has Cy pass all of its tests but the one that's named.
pub fn answer_all(port: net.Port, run: Str, failing_test: Str = "") {
  start(port, run)
  as_client(port, "cy", cy => {
    while fetch(edit cy) is some(batch) {
      // Results that arrive at the same time share a sync of the disk.
      shares = batch.tests.chunks(results_per_connection).map(tests => Batch { ..batch, tests })
      _ = tasks.map(shares, share => {
        as_client(port, "cy", connection => {
          answer(
            edit connection,
            share,
            test => (if test == failing_test { "fail" } else { "pass" }, 1_000),
          )
        }) catch e {
          panic("Cy lost the server: {e}")
        }
      })
    }
  })
}

// Starts the run, and has Ann and Cy fail all of its tests, on both builds and in every repeat.
pub fn fail_all(port: net.Port, run: Str) {
  start(port, run)
  while not status_of(port, run).starts_with("OK finished") {
    for name in ["ann", "cy"] {
      as_client(port, name, connection => {
        batch = fetch(edit connection) else return
        answer(edit connection, batch, _ => ("fail", 1_000))
      })
    }
  }
}
