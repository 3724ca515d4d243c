// Whatever its names are like, and however many of them change, a suite of nine tenths of what a
// fresh server takes is taken and finishes every night.
//
// PROGRAM is the server's path, and PORT is a free port.
import settings
import /test/support/pool { longest, Pool, Shape }

fn main() {
  port = settings.port("PORT") else panic("PORT isn't set")
  suites: [(Shape, Size, Literal)] = [
    (:unlike, 60, "128M"),
    (:same_start, 300, "128M"),
    (:same_end, 1_024, "128M"),
  ]
  for (shape, name_size, memory) in suites {
    pool = Pool {
      port,
      memory,
      name_size,
      shape,
      runner_padding: longest,
      tests_per_add: 200,
      has_varied_times: true,
    }

    size = pool.nightly_size()

    // After the first night, no test is new, then the last half, then the first half, and then all.
    pool.with_server(() => {
      for first in [0, 0, size / 2, 0, 2 * size] { pool.play_night(size, first) }
    })
  }
}
