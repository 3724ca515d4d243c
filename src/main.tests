// A scene runs the real main on a simulated network, disk and clock. This file has the helpers that
// all scenes share, and those about starting up and connecting. The rest are in scenes/.
import fake_net
import random
import tasks
import server/scenarios { checkpoint, close, start, wait, write_bytes }

with scenarios

pub const runners: List<Text> = ["ann", "bo", "cy", "di"]

pub fn token_of(client: Str) -> Text { "secret-token-of-{client}" }

// Starts the server with these flags. The team and each runner get a connection by their name,
// which is signed in.
pub fn with_server(flags: Str = "", scene: fn()) {
  runner_tokens = runners.map(name => "{name}:{token_of(name)}").join(",")
  team_setting = "TEAM_TOKENS=lead:{token_of("team")}"
  runner_setting = "RUNNER_TOKENS={runner_tokens}"
  var settings: List<Str> = ["--listen", "127.0.0.1:8090", team_setting, runner_setting]
  for word in flags.words() { settings.push(word) }
  scenarios.run(main, settings: settings, () => {
    for client in clients() { sign_in(client) }
    scene()
  })
}

fn clients() -> List<Text> { runners + ["team"] }

pub fn sign_in(client: Str) {
  expect send(client, "AUTH {token_of(client)}")
    == if client == "team" { "OK team" } else { "OK runner {client}" }
}

pub fn reconnect() {
  for client in clients() {
    close(client)
    sign_in(client)
  }
}

// Ends the server by `crash`, starts it again on the same disk, and signs everyone back in.
pub fn restart_after(crash: fn(), downtime: Duration = 0s) {
  crash()
  wait(downtime)
  start([])
  reconnect()
}

// Sends a request on the named connection, which stays open. Returns the reply, which is empty if
// there wasn't one.
pub fn send(connection: Str, request: Str) -> Text {
  write_bytes(connection, "{request}\n", 10s).bytes().utf8_lossy().trim_end()
}

// Expects the request to get this last reply, and a CREATE that follows it not to be run.
pub fn expect_closed(connection: Str, request: Str, last_reply: Str) {
  reply = write_bytes(connection, "{request}\nCREATE smuggled new old\n", 1s)
  expect reply.bytes() == "{last_reply}\n" and reply.is_closed()
  reconnect()
  expect send("team", "CREATE smuggled new old") == "OK"
}

// ## What the team does

// An ADD's lines for the tests that these words name, each of which is expected to pass.
pub fn passing(names: Str) -> List<Text> { names.words().map(name => "pass {name}") }

// The same for this many tests, whose names count up from 0 and are all of one width.
pub fn numbered(size: Size) -> List<Text> {
  width = "{size - 1}".size
  List.filled_by(size, i => "pass {i.zero_pad(width)}")
}

// Creates the run "n", of the build "new" after "old". Each of `tests` is a line of an ADD.
pub fn load_run(tests: [Text], repeats: Size = 0) {
  option = if repeats > 0 { " repeats={repeats}" } else { "" }
  expect send("team", "CREATE n new old{option}") == "OK"
  var total = 0
  for lines in tests.chunks(1_000) {
    total += lines.size
    expect send("team", "ADD n {lines.size}\n{lines.join("\n")}") == "OK {total}"
  }
}

// Loads the run "n" and starts it. The runners in `waiting` ask for work just before it starts.
pub fn start_run(tests: [Text], repeats: Size = 0, waiting: [Str] = []) {
  load_run(tests, repeats)
  for runner in waiting { expect send(runner, "FETCH") == "OK 0" }
  expect send("team", "START n") == "OK"
}

// ## What runners do

// Has the runner fetch a batch, and give up to `limit` of its tests this outcome, except that it
// fails `regressions` on the new build. Returns how many it answered.
pub fn work(
  runner: Str,
  outcome: Str,
  regressions: [Text] = [],
  limit: Int? = none,
  may_be_called_off: Bool = false,
) -> Size {
  reply = send(runner, "FETCH")
  if reply == "OK 0" { return 0 }
  lines = reply.lines()
  ["OK", _, batch, _, build] = lines[0].words().list() else panic("a bad reply: {reply}")
  results = lines[1..].first_items(limit else lines.size).map(test => {
    has_regressed = build == "new" and regressions.has(test)
    "RESULT {batch} {if has_regressed { "fail" } else { outcome }} 20 {test}"
  })

  replies = send(runner, results.join("\n"))
  expect replies.lines().size == results.size
  expect replies.lines().all(line => line == "OK" or (may_be_called_off and line == "ERR stale"))
  results.size
}

// Expects the runner to be dealt just this test on this build, and has it give this outcome.
pub fn give(runner: Str, outcome: Str, test: Str, build: Str = "new") {
  reply = send(runner, "FETCH")
  batch = reply.words().get(2) else panic("there's work for {runner}")
  expect reply == "OK 1 {batch} n {build}\n{test}"
  expect send(runner, "RESULT {batch} {outcome} 20 {test}") == "OK"
}

// The runner is dealt just this test in each of these batches, and gives it up each time.
pub fn lose(runner: Str, test: Str, batches: [Int], build: Str = "new") {
  for batch in batches {
    expect send(runner, "FETCH") == "OK 1 {batch} n {build}\n{test}"
    expect send(runner, "FETCH") == "OK 0"
  }
}

// Returns the reply that each runner gets. The test runs again for each order that they can come
// in.
pub fn fetch_at_once(fetchers: [Text]) -> List<Text> {
  simulate(only: [], () => tasks.map(fetchers, runner => send(runner, "FETCH")))
}

// ## Connections

test "a malformed request closes the connection" {
  with_server(() => {
    request = each("HELLO", "", "CREATE a b", "CREATE a/b new old", "x".repeat(3_000))
    expect_closed("team", request, "ERR malformed")
  })
}

test "a client has to sign in first" {
  with_server(() => expect_closed("stranger", "CREATE n new old", "ERR malformed"))
}

test "a wrong token is refused" {
  with_server(() => expect_closed("stranger", "AUTH {each("guess", "", "ann")}", "ERR denied"))
}

// Starts a server whose tokens are short enough to be throttled, and has a client at a public
// address give each of `tokens`. Returns the replies.
fn sign_in_from_afar(tokens: [Str]) -> List<Text> {
  var replies = List<Text>()
  settings: [Str] = ["--listen", "127.0.0.1:8090", "TEAM_TOKENS=lead:team", "RUNNER_TOKENS=ann:ann"]
  scenarios.run(main, settings: settings, () => {
    fake_net.at("8.0.0.1")
    for token in tokens {
      socket = net.connect("127.0.0.1", 8090)
      var connection = listener.wrap_outgoing(socket.id(), 1m)
      connection.send("AUTH {token}\n")
      replies.push(connection.read_line(100).utf8_lossy())
    }
  })

  replies
}

test "the team can sign in as often as it likes" {
  expect sign_in_from_afar(["team"; 40]) == List.filled(40, Text("OK team"))
}

test "only wrong tokens count against an address, and each counts once" (seed: u64) {
  allowed_mistakes = 30
  choices: [Str] = ["team", "ann", "guess", "guess"]
  var rng = random.new(seed), mistakes = 0
  tokens = List.filled_by(70, _ => choices[rng.below(choices.size)])
  for i, reply in sign_in_from_afar(tokens) {
    expect reply == match tokens[i] {
      _ if mistakes >= allowed_mistakes => "ERR busy"
      "team" => "OK team"
      "ann" => "OK runner ann"
      else => "ERR denied"
    }

    if tokens[i] == "guess" { mistakes += 1 }
  }
}

test "a connection is closed once it has been idle for ten minutes" {
  with_server(() => {
    wait(9m)
    expect send("ann", "FETCH") == "OK 0"
    wait(2m)
    expect write_bytes("bo", "", 1s).is_closed() and send("ann", "FETCH") == "OK 0"
  })
}

test "a runner can't use the team's commands, or sign in again" {
  with_server(() => {
    expect_closed("ann", each("CREATE n new old", "AUTH {token_of("team")}"), "ERR malformed")
  })
}

test "the server doesn't start with a token that has two roles, or a bad runner's name" {
  scenarios.run(main, autostart: false, () => {
    runner = each("ann:{token_of("team")}", "a/b:{token_of("ann")}")
    since = checkpoint()
    start([
      "--listen",
      "127.0.0.1:8090",
      "TEAM_TOKENS=lead:{token_of("team")}",
      "RUNNER_TOKENS={runner}",
    ])
    expect since.exit_codes() == [2]
  })
}

test "the server doesn't start with no lease or test time, or a window too small for the strikes" {
  scenarios.run(main, autostart: false, () => {
    flag = each("--lease=0s", "--test-time=0s", "--test-time=999ms", "--window=9", "--strikes=0")
    since = checkpoint()
    start([
      "--listen",
      "127.0.0.1:8090",
      flag,
      "TEAM_TOKENS=lead:{token_of("team")}",
      "RUNNER_TOKENS=ann:{token_of("ann")}",
    ])
    expect since.exit_codes() == [2] and since.was_logged(flag.cut('=').0)
  })
}
