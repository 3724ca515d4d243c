// Submits tests until a server with much memory refuses them, and finishes those that it took.
//
// PROGRAM is the server's path, and PORT is a free port.
import settings
import /test/support/pool { longest, Pool }

fn main() {
  port = settings.port("PORT") else panic("PORT isn't set")
  Pool { port, memory: "512M", name_size: 260 }.finish_largest(at_least: 137_000)
  Pool { port, memory: "512M", name_size: 130, runners: 3 }.finish_largest(at_least: 253_500)
  Pool { port, memory: "128M", name_size: 60, runners: 1, runner_padding: longest }.finish_largest(
    at_least: 300_000
  )
}
