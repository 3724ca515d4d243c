// These tests run the real main on a simulated network, disk and clock.
import server/scenarios { power_loss, set_disk_fault, start, write_bytes }

with scenarios

fn with_server(scene: fn()) {
  scenarios.run(main, settings: ["--listen", "127.0.0.1:8090"], scene)
}

// Sends a request on the named connection, which stays open. Returns the reply, which is empty if
// there wasn't one.
fn send(connection: Str, request: Str) -> Text {
  write_bytes(connection, "{request}\n", 10s).bytes().utf8_lossy().trim_end()
}

test "a run that was confirmed survives a power failure" {
  with_server(() => {
    expect send("before", "CREATE nightly b2 b1") == "OK"
    power_loss()
    start([])
    expect send("after", "CREATE nightly b3 b2") == "ERR exists"
  })
}

test "a malformed request closes the connection, and the lines after it aren't run" {
  with_server(() => {
    request = each("HELLO", "", "CREATE a b", "CREATE a/b b2 b1", "x".repeat(3_000))
    reply = write_bytes("first", "{request}\nCREATE nightly b2 b1\n", 1s)
    expect reply.bytes() == "ERR malformed\n" and reply.is_closed()
    expect send("second", "CREATE nightly b2 b1") == "OK"
  })
}

test "a write that can't be saved isn't confirmed" {
  with_server(() => {
    set_disk_fault(:full)
    expect send("first", "CREATE nightly b2 b1") == "ERR down"
    set_disk_fault(:ok)
    expect send("second", "CREATE nightly b2 b1") == "OK"
  })
}
