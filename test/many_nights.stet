// Runs and drops a small suite night after night. Its tests have new names each time, and all of
// those together are more than the server's memory can hold.
//
// PROGRAM is the server's path, and PORT is a free port.
import net
import settings
import ./support/server { Server }
import ./support/small_server { answer_all, small_setup, small_suite }
import ./support/team { fill_memory, load, stop_and_drop, wait_for_status }

const nights = 20
const suite_size = 1_000

fn play_night(port: net.Port, stem: Str) {
  load(port, small_suite("nightly", stem), suite_size)
  answer_all(port, "nightly")
  wait_for_status(port, "nightly", "OK finished tests={suite_size} expected={suite_size} ")
  stop_and_drop(port, "nightly")
}

// How many tests the server takes.
fn capacity(port: net.Port) -> Int {
  size = fill_memory(port, small_suite("probe"))
  stop_and_drop(port, "probe")
  size
}

fn main() {
  port = settings.port("PORT") else panic("PORT isn't set")
  server = Server.start(small_setup(port, "40M", batch_time: 1h))

  // A server takes less until it has had a run, which would hide a loss of room.
  load(port, small_suite("first"), 100)
  answer_all(port, "first")
  stop_and_drop(port, "first")
  at_first = capacity(port)
  for night in 0..nights { play_night(port, "night-{night}") }

  // Whatever dropped runs leave behind, in any table, it mustn't cost later runs their room.
  at_last = capacity(port)
  if at_last < at_first * 9 / 10 {
    panic("it took {at_first} tests at first, and now {at_last}")
  }

  server.stop()
}
