// Sends ASIDE while the memory is too full to take back the runner's batch, which is the largest
// there can be. The team has to get a reply, and to be able to make room and try again.
//
// PROGRAM is the server's path, and PORT is a free port.
import net
import settings
import ./support/client { as_client, ask_as }
import ./support/runner { answer, fetch }
import ./support/server { Server }
import ./support/small_server { small_setup, small_suite }
import ./support/team { fill_memory, load, status_of, stop_and_drop, wait_for_status }

const largest_batch = 500

fn expect_reply(port: net.Port, request: Str, expected: Str) {
  reply = ask_as(port, "team", request)
  if reply != expected { panic("{request} gave {reply}") }
}

// Has Cy answer one batch of the run "n", and hold another. Ann is kept out of it.
fn prepare(port: net.Port) {
  load(port, small_suite("n", "suite"), 2_000)
  for request in ["ASIDE n ann", "START n"] { expect_reply(port, request, "OK") }
  as_client(port, "cy", cy => {
    batch = fetch(edit cy) else panic("there's work for Cy")
    answer(edit cy, batch, _ => ("pass", 1_000))
    if fetch(edit cy)?.tests.size != largest_batch { panic("the batch is too small") }
  })
}

fn main() {
  port = settings.port("PORT") else panic("PORT isn't set")
  var server = Server.start(small_setup(port, "104M", batch_time: 1h))
  prepare(port)
  _ = fill_memory(port, small_suite("ballast"))

  server.restart("56M")
  status = status_of(port, "n")
  expect_reply(port, "ASIDE n cy", "ERR down")
  expect_reply(port, "ASIDE n ann", "OK")
  expect_reply(port, "ASIDE n zed", "ERR unknown")
  expect_reply(port, "ASIDE x cy", "ERR missing")
  expect_reply(port, "STATUS n", status)

  stop_and_drop(port, "ballast")
  expect_reply(port, "ASIDE n cy", "OK")
  wait_for_status(
    port,
    "n",
    "OK running tests=2000 expected=0 regression=0 flaky=0 already_failing=0 unexpected_pass=0 unfinished=2000 set_aside=ann,cy",
  )
  server.stop()
}
