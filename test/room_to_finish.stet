// Submits tests until the server refuses them, and checks that it can finish those that it took.
//
// PROGRAM is the server's path, and PORT is a free port.
import net
import settings
import ./support/server { Server }
import ./support/small_server { answer_all, small_setup, small_suite }
import ./support/team { fill_memory, load, stop_and_drop, wait_for_status }

fn finish(port: net.Port, run: Str, size: Int) {
  answer_all(port, run)
  wait_for_status(port, run, "OK finished tests={size} expected={size} ")
}

// Long names make the largest changes, and short ones make a run grow the most as it's answered.
fn finish_largest_runs(port: net.Port) {
  for name_size in [1_024, 300, 40] {
    finish(port, "largest", fill_memory(port, small_suite("largest", name_size: name_size)))
    stop_and_drop(port, "largest")
  }
}

fn finish_beside_oversized_run(port: net.Port) {
  size = 1_000
  load(port, small_suite("small"), size)
  _ = fill_memory(port, small_suite("oversized"))
  finish(port, "small", size)
  for run in ["small", "oversized"] { stop_and_drop(port, run) }
}

fn main() {
  port = settings.port("PORT") else panic("PORT isn't set")
  server = Server.start(small_setup(port, "32M", batch_time: 1h))
  finish_beside_oversized_run(port)
  finish_largest_runs(port)
  server.stop()
}
