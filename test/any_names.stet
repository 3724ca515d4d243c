// Whatever its names are like, a run that the server took has the memory to finish.
//
// PROGRAM is the server's path, and PORT is a free port.
import settings
import ./support/pool { longest, Pool, Shape }

fn main() {
  port = settings.port("PORT") else panic("PORT isn't set")
  sizes: [(Size, Literal)] = [(12, "24M"), (80, "32M"), (260, "64M"), (1_024, "128M")]
  for (name_size, memory) in sizes {
    for shape in Shape.all {
      pool = Pool {
        port,
        memory,
        name_size,
        shape,
        runner_padding: longest,
        run: "run{longest}",
        batch_time: 1h,
      }

      pool.finish_largest(at_least: 5_000)
    }
  }
}
