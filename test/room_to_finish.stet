// Submits tests until the server refuses them, and checks that it can finish those that it took.
//
// PROGRAM is the server's path, and PORT is a free port.
import exec
import net
import settings
import ./support/small_server { answer_all, drop, fill_memory, start_server, wait_for_status }

fn finish_largest_run(port: net.Port) {
  size = fill_memory(port, "largest")
  answer_all(port, "largest")
  wait_for_status(port, "largest", "OK finished tests={size} expected={size} ")
  drop(port, "largest")
}

fn main() {
  port = settings.port("PORT") else panic("PORT isn't set")
  var server = start_server(port, "64M", batch_time: "1h")
  finish_largest_run(port)
  if exec.stop(server, :term, 10s) is not :exited(0) { panic("the server didn't stop cleanly") }
}
