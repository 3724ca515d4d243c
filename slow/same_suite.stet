// Runs the same suite on three nights. It's nine tenths of what a fresh server takes.
//
// PROGRAM is the server's path, and PORT is a free port.
import settings
import /test/support/pool { Pool }

fn main() {
  port = settings.port("PORT") else panic("PORT isn't set")
  pool = Pool { port, memory: "256M", name_size: 120 }
  size = pool.nightly_size()
  pool.with_server(() => {
    for _ in 0..3 { pool.play_night(size) }
  })
}
