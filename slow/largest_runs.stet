// Submits tests until a server with much memory refuses them, and finishes those that it took.
//
// PROGRAM is the server's path, and PORT is a free port.
import settings
import /test/support/pool { longest, Pool }

fn finish_largest(pool: Pool, at_least: Int) {
  pool.with_server(() => {
    size = pool.load()
    Console.print("{pool.memory} takes {size} tests with names of {pool.name_size} bytes")
    if size < at_least { panic("that's too few") }
    pool.finish(size)
  })
}

fn main() {
  port = settings.port("PORT") else panic("PORT isn't set")
  finish_largest(Pool { port, memory: "512M", name_size: 260 }, at_least: 137_000)
  finish_largest(Pool { port, memory: "512M", name_size: 130, runners: 3 }, at_least: 253_500)
  finish_largest(
    Pool { port, memory: "128M", name_size: 60, runners: 1, runner_padding: longest },
    at_least: 300_000,
  )
}
