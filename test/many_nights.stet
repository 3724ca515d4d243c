// Runs and drops a small suite night after night. Its tests have new names each time, and all of
// those together are more than the server's memory can hold.
//
// PROGRAM is the server's path, and PORT is a free port.
import exec
import net
import settings
import tasks
import ./support/small_server { answer_all, ask_as, drop, load, start_server, wait_for_status }

const nights = 20
const suite_size = 1_000

fn play_night(port: net.Port, suite: Str) {
  // The server may need a moment to make room, so a suite that's refused is sent once more.
  if load(port, "nightly", suite, suite_size) != suite_size {
    _ = tasks.sleep(5s)
    drop(port, "nightly")
    if load(port, "nightly", suite, suite_size) != suite_size { panic("{suite} didn't fit") }
  }

  answer_all(port, "nightly")
  wait_for_status(port, "nightly", "OK finished tests={suite_size} expected={suite_size} ")
  drop(port, "nightly")
}

fn main() {
  port = settings.port("PORT") else panic("PORT isn't set")
  var server = start_server(port, "40M", batch_time: "1h")
  for night in 0..nights { play_night(port, "night-{night}") }
  if exec.stop(server, :term, 10s) is not :exited(0) { panic("the server didn't stop cleanly") }
}
