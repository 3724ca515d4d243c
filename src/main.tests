// These tests run the real main on a simulated network, disk and clock.
import server/scenarios { checkpoint, close, power_loss, set_disk_fault, start, write_bytes }

with scenarios

const runners: List<Text> = ["ann", "bo", "cy"]

fn token_of(client: Str) -> Text { "secret-token-of-{client}" }

// Starts the server. The team and each runner get a connection by their name, which is signed in.
fn with_server(scene: fn()) {
  runner_tokens = runners.map(name => "{name}:{token_of(name)}").join(",")
  team_setting = "TEAM_TOKENS=lead:{token_of("team")}"
  runner_setting = "RUNNER_TOKENS={runner_tokens}"
  scenarios.run(
    main,
    settings: ["--listen", "127.0.0.1:8090", team_setting, runner_setting],
    () => {
      for client in clients() { sign_in(client) }
      scene()
    },
  )
}

fn clients() -> List<Text> { runners + ["team"] }

fn sign_in(client: Str) {
  expect send(client, "AUTH {token_of(client)}")
    == if client == "team" { "OK team" } else { "OK runner {client}" }
}

fn reconnect() {
  for client in clients() {
    close(client)
    sign_in(client)
  }
}

// Sends a request on the named connection, which stays open. Returns the reply, which is empty if
// there wasn't one.
fn send(connection: Str, request: Str) -> Text {
  write_bytes(connection, "{request}\n", 10s).bytes().utf8_lossy().trim_end()
}

// Expects the request to get this last reply, and a CREATE that follows it not to be run.
fn expect_closed(connection: Str, request: Str, last_reply: Str) {
  reply = write_bytes(connection, "{request}\nCREATE smuggled b2 b1\n", 1s)
  expect reply.bytes() == "{last_reply}\n" and reply.is_closed()
  reconnect()
  expect send("team", "CREATE smuggled b2 b1") == "OK"
}

// ## Connections

test "a malformed request closes the connection" {
  with_server(() => {
    request = each("HELLO", "", "CREATE a b", "CREATE a/b b2 b1", "x".repeat(3_000))
    expect_closed("team", request, "ERR malformed")
  })
}

test "a client has to sign in first" {
  with_server(() => expect_closed("stranger", "CREATE nightly b2 b1", "ERR malformed"))
}

test "a wrong token is refused" {
  with_server(() => expect_closed("stranger", "AUTH {each("guess", "", "ann")}", "ERR denied"))
}

test "a runner can't use the team's commands, or sign in again" {
  with_server(() => {
    expect_closed("ann", each("CREATE nightly b2 b1", "AUTH {token_of("team")}"), "ERR malformed")
  })
}

test "the server doesn't start with a token that has two roles, or a bad runner's name" {
  scenarios.run(main, autostart: false, () => {
    runner = each("ann:{token_of("team")}", "a/b:{token_of("ann")}")
    since = checkpoint()
    start([
      "--listen",
      "127.0.0.1:8090",
      "TEAM_TOKENS=lead:{token_of("team")}",
      "RUNNER_TOKENS={runner}",
    ])
    expect since.exit_codes() == [2]
  })
}

// ## Saving

test "a run that was confirmed survives a power failure" {
  with_server(() => {
    expect send("team", "CREATE nightly b2 b1") == "OK"
    power_loss()
    start([])
    reconnect()
    expect send("team", "CREATE nightly b3 b2") == "ERR exists"
  })
}

test "a write that can't be saved isn't confirmed" {
  with_server(() => {
    set_disk_fault(:full)
    expect send("team", "CREATE nightly b2 b1") == "ERR down"
    set_disk_fault(:ok)
    reconnect()
    expect send("team", "CREATE nightly b2 b1") == "OK"
  })
}
