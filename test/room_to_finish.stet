// Submits tests until the server refuses them, and checks that it can finish those that it took.
//
// PROGRAM is the server's path, and PORT is a free port.
import net
import settings
import ./support/server { Server }
import ./support/small_server { answer_all, drop, fill_memory, load, small_setup, wait_for_status }

fn finish(port: net.Port, run: Str, size: Int) {
  answer_all(port, run)
  wait_for_status(port, run, "OK finished tests={size} expected={size} ")
}

// Long names make the largest changes, and short ones make a run grow the most as it's answered.
fn finish_largest_runs(port: net.Port) {
  for name_size in [1_024, 300, 40] {
    finish(port, "largest", fill_memory(port, "largest", name_size))
    drop(port, "largest")
  }
}

fn finish_beside_oversized_run(port: net.Port) {
  size = 1_000
  if load(port, "small", "small", size) != size { panic("the run didn't fit") }
  _ = fill_memory(port, "oversized")
  finish(port, "small", size)
  for run in ["small", "oversized"] { drop(port, run) }
}

fn main() {
  port = settings.port("PORT") else panic("PORT isn't set")
  server = Server.start(small_setup(port, "32M", batch_time: 1h))
  finish_beside_oversized_run(port)
  finish_largest_runs(port)
  server.stop()
}
