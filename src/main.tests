// These tests run the real main on a simulated network, disk and clock.
import fake_net
import random
import tasks
import server/scenarios {
  checkpoint, close, kill, move_clock, power_loss, set_disk_fault, start, wait, write_bytes,
}

with scenarios

const runners: List<Text> = ["ann", "bo", "cy", "di"]
const short_lease = 30s

fn token_of(client: Str) -> Text { "secret-token-of-{client}" }

// Starts the server with these flags. The team and each runner get a connection by their name,
// which is signed in.
fn with_server(flags: Str = "", scene: fn()) {
  runner_tokens = runners.map(name => "{name}:{token_of(name)}").join(",")
  team_setting = "TEAM_TOKENS=lead:{token_of("team")}"
  runner_setting = "RUNNER_TOKENS={runner_tokens}"
  var settings: List<Str> = ["--listen", "127.0.0.1:8090", team_setting, runner_setting]
  for word in flags.words() { settings.push(word) }
  scenarios.run(main, settings: settings, () => {
    for client in clients() { sign_in(client) }
    scene()
  })
}

fn clients() -> List<Text> { runners + ["team"] }

fn sign_in(client: Str) {
  expect send(client, "AUTH {token_of(client)}")
    == if client == "team" { "OK team" } else { "OK runner {client}" }
}

fn reconnect() {
  for client in clients() {
    close(client)
    sign_in(client)
  }
}

// Ends the server by `crash`, starts it again on the same disk, and signs everyone back in.
fn restart_after(crash: fn(), downtime: Duration = 0s) {
  crash()
  wait(downtime)
  start([])
  reconnect()
}

// Sends a request on the named connection, which stays open. Returns the reply, which is empty if
// there wasn't one.
fn send(connection: Str, request: Str) -> Text {
  write_bytes(connection, "{request}\n", 10s).bytes().utf8_lossy().trim_end()
}

// Expects the request to get this last reply, and a CREATE that follows it not to be run.
fn expect_closed(connection: Str, request: Str, last_reply: Str) {
  reply = write_bytes(connection, "{request}\nCREATE smuggled new old\n", 1s)
  expect reply.bytes() == "{last_reply}\n" and reply.is_closed()
  reconnect()
  expect send("team", "CREATE smuggled new old") == "OK"
}

// ## What the team does

// An ADD's lines for the tests that these words name, each of which is expected to pass.
fn passing(names: Str) -> List<Text> { names.words().map(name => "pass {name}") }

// The same for this many tests, whose names count up from 0 and are all of one width.
fn numbered(size: Size) -> List<Text> {
  width = "{size - 1}".size
  List.filled_by(size, i => "pass {i.zero_pad(width)}")
}

// Creates the run "n", of the build "new" after "old". Each of `tests` is a line of an ADD.
fn load_run(tests: [Text], repeats: Size = 0) {
  option = if repeats > 0 { " repeats={repeats}" } else { "" }
  expect send("team", "CREATE n new old{option}") == "OK"
  var total = 0
  for lines in tests.chunks(1_000) {
    total += lines.size
    expect send("team", "ADD n {lines.size}\n{lines.join("\n")}") == "OK {total}"
  }
}

// Loads the run "n" and starts it. The runners in `waiting` ask for work just before it starts.
fn start_run(tests: [Text], repeats: Size = 0, waiting: [Str] = []) {
  load_run(tests, repeats)
  for runner in waiting { expect send(runner, "FETCH") == "OK 0" }
  expect send("team", "START n") == "OK"
}

// ## What runners do

// Has the runner fetch a batch, and give up to `limit` of its tests this outcome, except that it
// fails `regressions` on the new build. Returns how many it answered.
fn work(runner: Str, outcome: Str, regressions: [Text] = [], limit: Int? = none) -> Size {
  reply = send(runner, "FETCH")
  if reply == "OK 0" { return 0 }
  lines = reply.lines()
  ["OK", _, batch, _, build] = lines[0].words().list() else panic("a bad reply: {reply}")
  results = lines[1..].first_items(limit else lines.size).map(test => {
    has_regressed = build == "new" and regressions.has(test)
    "RESULT {batch} {if has_regressed { "fail" } else { outcome }} 20 {test}"
  })

  expect send(runner, results.join("\n")) == List.filled(results.size, Text("OK")).join("\n")
  results.size
}

// Expects the runner to be dealt just this test on this build, and has it give this outcome.
fn give(runner: Str, outcome: Str, test: Str, build: Str = "new") {
  reply = send(runner, "FETCH")
  batch = reply.words().get(2) else panic("there's work for {runner}")
  expect reply == "OK 1 {batch} n {build}\n{test}"
  expect send(runner, "RESULT {batch} {outcome} 20 {test}") == "OK"
}

// The runner is dealt k in each of these batches, and gives it up each time.
fn lose_k(runner: Str, batches: [Int], build: Str = "new") {
  for batch in batches {
    expect send(runner, "FETCH") == "OK 1 {batch} n {build}\nk"
    expect send(runner, "FETCH") == "OK 0"
  }
}

// Returns the reply that each runner gets. The test runs again for each order that they can come
// in.
fn fetch_at_once(fetchers: [Text]) -> List<Text> {
  simulate(only: [], () => tasks.map(fetchers, runner => send(runner, "FETCH")))
}

// ## Connections

test "a malformed request closes the connection" {
  with_server(() => {
    request = each("HELLO", "", "CREATE a b", "CREATE a/b new old", "x".repeat(3_000))
    expect_closed("team", request, "ERR malformed")
  })
}

test "a client has to sign in first" {
  with_server(() => expect_closed("stranger", "CREATE n new old", "ERR malformed"))
}

test "a wrong token is refused" {
  with_server(() => expect_closed("stranger", "AUTH {each("guess", "", "ann")}", "ERR denied"))
}

// Starts a server whose tokens are short enough to be throttled, and has a client at a public
// address give each of `tokens`. Returns the replies.
fn sign_in_from_afar(tokens: [Str]) -> List<Text> {
  var replies = List<Text>()
  settings: [Str] = ["--listen", "127.0.0.1:8090", "TEAM_TOKENS=lead:team", "RUNNER_TOKENS=ann:ann"]
  scenarios.run(main, settings: settings, () => {
    fake_net.at("8.0.0.1")
    for token in tokens {
      socket = net.connect("127.0.0.1", 8090)
      var connection = listener.wrap_outgoing(socket.id(), 1m)
      connection.send("AUTH {token}\n")
      replies.push(connection.read_line(100).utf8_lossy())
    }
  })

  replies
}

test "the team can sign in as often as it likes" {
  expect sign_in_from_afar(["team"; 40]) == List.filled(40, Text("OK team"))
}

test "only wrong tokens count against an address, and each counts once" (seed: u64) {
  allowed_mistakes = 30
  choices: [Str] = ["team", "ann", "guess", "guess"]
  var rng = random.new(seed), mistakes = 0
  tokens = List.filled_by(70, _ => choices[rng.below(choices.size)])
  for i, reply in sign_in_from_afar(tokens) {
    expect reply == match tokens[i] {
      _ if mistakes >= allowed_mistakes => "ERR busy"
      "team" => "OK team"
      "ann" => "OK runner ann"
      else => "ERR denied"
    }

    if tokens[i] == "guess" { mistakes += 1 }
  }
}

test "a connection is closed once it has been idle for ten minutes" {
  with_server(() => {
    wait(9m)
    expect send("ann", "FETCH") == "OK 0"
    wait(2m)
    expect write_bytes("bo", "", 1s).is_closed() and send("ann", "FETCH") == "OK 0"
  })
}

test "a runner can't use the team's commands, or sign in again" {
  with_server(() => {
    expect_closed("ann", each("CREATE n new old", "AUTH {token_of("team")}"), "ERR malformed")
  })
}

test "the server doesn't start with a token that has two roles, or a bad runner's name" {
  scenarios.run(main, autostart: false, () => {
    runner = each("ann:{token_of("team")}", "a/b:{token_of("ann")}")
    since = checkpoint()
    start([
      "--listen",
      "127.0.0.1:8090",
      "TEAM_TOKENS=lead:{token_of("team")}",
      "RUNNER_TOKENS={runner}",
    ])
    expect since.exit_codes() == [2]
  })
}

test "the server doesn't start with no lease or test time, or a window too small for the strikes" {
  scenarios.run(main, autostart: false, () => {
    flag = each("--lease=0s", "--test-time=0s", "--test-time=999ms", "--window=9", "--strikes=0")
    since = checkpoint()
    start([
      "--listen",
      "127.0.0.1:8090",
      flag,
      "TEAM_TOKENS=lead:{token_of("team")}",
      "RUNNER_TOKENS=ann:{token_of("ann")}",
    ])
    expect since.exit_codes() == [2] and since.was_logged(flag.cut('=').0)
  })
}

// ## Runs

test "a run that's stopped reports each of its tests as unfinished" {
  with_server(() => {
    start_run(["pass dom/b.html?name=é b", "crash dom/a.html"])
    expect send("team", "REPORT n") == "ERR unfinished"
    expect send("team", "STOP n") == "OK"
    expect send("team", "STATUS n")
      == "OK finished tests=2 expected=0 regression=0 flaky=0 already_failing=0 unexpected_pass=0 unfinished=2 set_aside=-"
    expect send("team", "REPORT n")
      == "OK 2\nunfinished crash - dom/a.html\nunfinished pass - dom/b.html?name=é b"
  })
}

// Creates the run "big" with this many tests, and stops it. Returns the lines of its report.
fn stop_big_run(size: Size, padding: Size = 0) -> List<Text> {
  tests = List.filled_by(size, i => "{"_".repeat(padding)}{i.zero_pad(4)}")
  expect send("team", "CREATE big new old") == "OK"
  submissions = tests.reversed().map(test => "pass {test}").join("\n")
  expect send("team", "ADD big {size}\n{submissions}") == "OK {size}"
  expect send("team", "STOP big") == "OK"
  tests.map(test => "unfinished pass - {test}")
}

test "a report of several pages has each test once" {
  with_server(() => {
    lines = stop_big_run(each(400, 401))
    expect send("team", "REPORT big") == "OK {lines.size}\n{lines.join("\n")}"
  })
}

test "a report whose run is dropped while it's being sent is cut off" {
  with_server(() => {
    lines = stop_big_run(600, padding: 1_000)
    expect send("slow", "AUTH {token_of("team")}") == "OK team"

    // The slow disk holds the replies back until this client has stopped reading.
    set_disk_fault(:slow(2s))
    expect write_bytes("slow", "CREATE other new old\nREPORT big\n", 1s).bytes().is_empty()
    set_disk_fault(:ok)
    wait(5s)
    expect send("team", "DROP big") == "OK"

    rest = write_bytes("slow", "", 10s)
    received = rest.bytes()
    whole = "OK\nOK 600\n{lines.join("\n")}\n"
    expect rest.is_closed() and 0 < received.size < whole.size and whole.bytes.starts_with(received)
  })
}

test "an ADD may be repeated, but one that conflicts or comes late adds nothing" {
  with_server(() => {
    expect send("team", "CREATE n new old") == "OK"
    for _ in 0..2 { expect send("team", "ADD n 2\npass a\npass a") == "OK 1" }

    expect send("team", "ADD n 2\npass b\nfail a") == "ERR conflict"
    expect send("team", "ADD n 0") == "OK 1"
    expect send("team", "START n") == "OK"
    expect send("team", "START n") == "ERR started"
    expect send("team", "ADD n 1\npass c") == "ERR started"
  })
}

test "a malformed ADD closes the connection" {
  with_server(() => {
    rest = each("1001", "-1", "1\nmaybe a", "1\npass", "1\npass  a", "1\npass a\tb", "2\npass a")
    expect_closed("team", "ADD n {rest}", "ERR malformed")
  })
}

test "a finished run can be dropped, and its name used again" {
  with_server(() => {
    start_run(["pass a"])
    expect send("team", "DROP n") == "ERR unfinished"
    for request in ["STOP n", "DROP n"] { expect send("team", request) == "OK" }
    expect send("team", "REPORT n") == "ERR missing"
    start_run(["fail a"])
  })
}

test "dropping a large run goes on after a crash" {
  with_server(() => {
    expect send("team", "CREATE big new old") == "OK"
    for part in 1..=3 {
      tests = List.filled_by(700, i => "pass {part}/{i}").join("\n")
      expect send("team", "ADD big 700\n{tests}") == "OK {700 * part}"
    }

    expect send("team", "STOP big\nDROP big\nREPORT big") == "OK\nOK\nERR missing"
    restart_after(power_loss)
    wait(2s)
    expect send("team", "CREATE big newer new\nADD big 0") == "OK\nOK 0"
  })
}

test "a build can't be compared with itself" {
  with_server(() => { expect send("team", "CREATE n new new") == "ERR same_build" })
}

test "a run with no tests finishes at once" {
  with_server(() => {
    for request in ["CREATE empty new old", "START empty"] { expect send("team", request) == "OK" }
    expect send("team", "REPORT empty") == "OK 0"
  })
}

test "a run that doesn't exist is missing" {
  with_server(() => {
    for request in ["ADD x 1\npass a", "START x", "STOP x", "DROP x", "STATUS x", "REPORT x"] {
      expect send("team", request) == "ERR missing"
    }
  })
}

// ## Runners

test "a failure that's confirmed, and that passes on the previous build, is a regression" {
  with_server(() => {
    start_run(["pass a b"])
    expect send("ann", "FETCH") == "OK 1 1 n new\na b"
    expect send("ann", "RESULT 1 fail 20 a b") == "OK"
    expect send("ann", "FETCH") == "OK 0"
    expect send("bo", "FETCH") == "OK 1 2 n new\na b"
    expect send("bo", "RESULT 2 crash 20 a b") == "OK"
    expect send("cy", "FETCH") == "OK 1 3 n old\na b"
    expect send("team", "REPORT n") == "ERR unfinished"
    expect send("cy", "RESULT 3 pass 20 a b") == "OK"
    expect send("team", "REPORT n") == "OK 1\nregression pass ann:fail,bo:crash,cy:pass a b"
  })
}

test "a malformed result closes the connection" {
  with_server(() => {
    rest =
      each("1 pass 20", "1 pass a", "1 pass -1 a", "1 pass 604800001 a", "x pass 20 a", "1 ok 20 a")
    expect_closed("ann", "RESULT {rest}", "ERR malformed")
  })
}

test "the team can't answer as a runner" {
  with_server(() => expect_closed("team", "FETCH", "ERR malformed"))
}

test "when runners fetch at once, only one gets the test" {
  with_server(() => {
    start_run(["pass a"])
    expect fetch_at_once(runners).sorted() == ["OK 0", "OK 0", "OK 0", "OK 1 1 n new\na"]
  })
}

test "when a result races with a STOP, it's in the report exactly if it was confirmed" {
  with_server(() => {
    start_run(["pass a"])
    expect send("ann", "FETCH") == "OK 1 1 n new\na"
    (reply, _) = simulate(only: [], () => {
      tasks.all(() => send("ann", "RESULT 1 pass 20 a"), () => send("team", "STOP n"))
    })

    expect (reply, send("team", "REPORT n")) is ("OK", "OK 1\nexpected pass ann:pass a")
      | ("ERR expired", "OK 1\nunfinished pass - a")
  })
}

// ## Leases

test "a silent runner's unanswered tests go to another, and its late result doesn't count" {
  with_server("--lease {short_lease}", () => {
    start_run(passing("a b c d e f g h"))
    expect send("ann", "FETCH") == "OK 2 1 n new\na\nb"
    expect send("ann", "RESULT 1 pass 20 a") == "OK"
    wait(short_lease + 2s)
    expect send("ann", "RESULT 1 fail 20 b") == "ERR expired"
    expect send("bo", "FETCH") == "OK 1 2 n new\nb"
  })
}

test "a result or a RENEW keeps a batch for another lease" {
  with_server("--lease {short_lease}", () => {
    start_run(passing("a b c d e f g h"))
    expect send("ann", "FETCH") == "OK 2 1 n new\na\nb"
    for request in ["RENEW 1", "RESULT 1 pass 20 a", "RENEW 1", "RESULT 1 pass 20 b"] {
      wait(short_lease - 2s)
      expect send("ann", request) == "OK"
    }

    expect send("bo", "RENEW 1") == "ERR expired"
  })
}

test "a runner whose result is stale has still been heard from" {
  with_server("--lease {short_lease}", () => {
    start_run(passing("a b c d e f g h"))
    expect send("ann", "FETCH\nRESULT 1 pass 20 a") == "OK 2 1 n new\na\nb\nOK"
    wait(short_lease - 2s)
    expect send("ann", "RESULT 1 pass 20 a") == "ERR stale"
    wait(short_lease - 2s)
    expect send("ann", "RESULT 1 pass 20 b") == "OK"
  })
}

test "a dead runner's test is queued again, even if the clock was set back" {
  with_server("--lease {short_lease}", () => {
    start_run(["pass a"])
    expect send("ann", "FETCH") == "OK 1 1 n new\na"
    step_back = each(24h, 2m, 50s)
    move_clock(-step_back)

    // The store's time stands still through a step of up to a minute.
    wait(short_lease + 3s + if step_back <= 1m { step_back } else { 0s })
    expect send("bo", "FETCH") == "OK 1 2 n new\na"
  })
}

// What happens after a pause. Only the first three are Ann speaking of her batch.
type LeaseStep =
  | renew
  | next_result
  | unknown_result
  | other_batch
  | nothing
  | clock_set_back
  | outage

type LeaseSteps = List<LeaseStep> where it.size <= 8

test "a runner loses its batch exactly when it has been silent, or sent no result, for too long" (
  steps: LeaseSteps,
  is_strict: Bool,
) {
  test_time = if is_strict { 50s } else { 30m }
  with_server("--lease {short_lease} --test-time {test_time}", () => {
    start_run(numbered(40))
    expect send("ann", "FETCH").starts_with("OK 10 1 n new\n00\n")

    pause = 20s  // A lease outlasts one of these, and not two.
    var silence = 0s, since_result = 0s, uptime = 0s, answered = 0, has_ended = false
    for step in steps + [:renew] {
      wait(pause)
      silence += pause
      since_result += pause
      uptime += pause
      if uptime > short_lease and (silence > short_lease or since_result > test_time) {
        has_ended = true
      }

      (request, reply) = match step {
        :nothing => continue
        :clock_set_back => {
          // Nobody can tell how long she has been silent or stuck then, so both times start again.
          move_clock(-1h)
          silence = 0s
          since_result = 0s
          continue
        }
        :outage => {
          restart_after(kill, downtime: pause)
          silence += pause
          since_result += pause
          uptime = 0s
          continue
        }
        :other_batch => {
          expect send("ann", "RENEW 2\nRESULT 2 pass 20 00") == "ERR expired\nERR expired"
          continue
        }
        :renew => ("RENEW 1", "OK")
        :next_result => ("RESULT 1 pass 20 {answered.zero_pad(2)}", "OK")
        :unknown_result => ("RESULT 1 pass 20 unknown", "ERR stale")
      }

      if has_ended {
        expect send("ann", request) == "ERR expired"
        expect send("bo", "FETCH").lines()[1] == answered.zero_pad(2)
        return
      }

      expect send("ann", request) == reply
      silence = 0s
      if step is not :renew { since_result = 0s }
      if step is :next_result { answered += 1 }
    }
  })
}

test "a batch of a dropped run doesn't come back to life in the next run of that name" {
  with_server("--lease {short_lease}", () => {
    start_run(["pass a"])
    expect send("ann", "FETCH") == "OK 1 1 n new\na"
    expect send("team", "STOP n\nDROP n") == "OK\nOK"
    start_run(["pass a"])
    expect send("ann", "RENEW 1\nRESULT 1 pass 20 a") == "ERR expired\nERR expired"
  })
}

test "a runner keeps its batch through a long outage of the server" {
  with_server("--lease {short_lease}", () => {
    start_run(["pass a"])
    expect send("ann", "FETCH") == "OK 1 1 n new\na"
    restart_after(power_loss, downtime: 1h)
    wait(short_lease - 2s)
    expect send("ann", "RESULT 1 pass 20 a") == "OK"
  })
}

// ## Suspects

test "a runner that fails everything is set aside, and the others finish the run" {
  with_server(() => {
    start_run(numbered(12))
    while work("cy", "crash") > 0 {}
    while work("ann", "pass") + work("bo", "pass") > 0 {}

    expect send("team", "STATUS n")
      == "OK finished tests=12 expected=12 regression=0 flaky=0 already_failing=0 unexpected_pass=0 unfinished=0 set_aside=cy"
    expect not send("team", "REPORT n").contains("cy:")
  })
}

test "a runner's strikes needn't come one after another" {
  with_server("--strikes 2", () => {
    start_run(numbered(12))
    expect send("cy", "FETCH") == "OK 3 1 n new\n00\n01\n02"
    expect send("cy", "RESULT 1 fail 20 00\nRESULT 1 pass 20 01\nRESULT 1 fail 20 02")
      == "OK\nOK\nOK"
    while work("ann", "pass") > 0 {}
    expect send("team", "STATUS n").ends_with(" set_aside=cy")
  })
}

test "a runner's further strikes in a folder count a half each" {
  (suite, is_set_aside) = each(
    ("w/1 w/2 w/x/3 w/y/4", false),
    ("/w/1 /w/2 /w/3 /w/4", false),
    ("w/1 w/2 w/3 w/4 w/5", true),
    ("w/1 w/2 x/1 x/2", true),
    ("a b c", true),
    ("/a/1 /b/1 /c/1", true),
  )
  with_server("--strikes 3 --window 10", () => {
    tests = passing(suite)
    start_run(tests)
    while work("ann", "fail") > 0 {}
    while work("bo", "pass") > 0 {}

    (expected, flaky, aside) = if is_set_aside {
      (tests.size, 0, "ann")
    } else {
      (0, tests.size, "-")
    }

    expect send("team", "STATUS n")
      == "OK finished tests={tests.size} expected={expected} regression=0 flaky={flaky} already_failing=0 unexpected_pass=0 unfinished=0 set_aside={aside}"
  })
}

// Cy has answered all 61 tests, which take two steps to withdraw. Returns the result that will
// set Cy aside, for Ann to send.
fn prepare_last_straw() -> Text {
  start_run(numbered(60) + ["pass z"])
  var answered = 0
  while answered < 60 {
    batch_size = work("cy", "pass")
    expect batch_size > 0
    answered += batch_size
  }

  expect work("cy", "crash") == 1 and work("ann", "pass") == 1
  ["OK", "1", batch, "n", "old", "z"] =
    send("ann", "FETCH").words().list() else panic("z is checked")
  "RESULT {batch} pass 20 z"
}

test "whatever fails during a withdrawal, all of the runner's tests are queued again" {
  set_time_limit(120s)
  with_server("--strikes 1", () => {
    last_straw = prepare_last_straw()
    reply = simulate(() => {
      first_reply = send("ann", last_straw)
      wait(2s)
      first_reply
    })

    reconnect()
    repeat_reply = send("ann", last_straw)
    expect repeat_reply == "ERR stale" or (repeat_reply == "OK" and reply != "OK")
    wait(2s)
    expect send("team", "STATUS n")
      == "OK running tests=61 expected=0 regression=0 flaky=0 already_failing=0 unexpected_pass=0 unfinished=61 set_aside=cy"
    expect send("cy", "FETCH") == "OK 0" and work("bo", "pass") == 12
  })
}

// ## Doubt

// Ann is dealt a and Bo is dealt b, and both give this outcome.
fn surprise_ann_and_bo(outcome: Str) {
  expect send("ann", "FETCH") == "OK 1 1 n new\na"
  expect send("bo", "FETCH") == "OK 1 2 n new\nb"
  expect send("ann", "RESULT 1 {outcome} 20 a") == "OK"
  expect send("bo", "RESULT 2 {outcome} 20 b") == "OK"
}

test "two runners that crash everything don't check each other, even after a restart" {
  with_server("--strikes 1 --window 3", () => {
    start_run(["pass a", "pass b"], waiting: ["cy"])
    surprise_ann_and_bo("crash")
    expect send("ann", "FETCH") == "OK 0" and send("bo", "FETCH") == "OK 0"
    expect send("cy", "FETCH") == "OK 1 3 n new\na"

    restart_after(kill)
    expect send("ann", "FETCH") == "OK 0"

    expect send("cy", "RESULT 3 pass 20 a") == "OK"
    while work("cy", "pass") > 0 {}
    expect send("team", "STATUS n")
      == "OK finished tests=2 expected=2 regression=0 flaky=0 already_failing=0 unexpected_pass=0 unfinished=0 set_aside=ann,bo"
    expect send("team", "REPORT n") == "OK 2\nexpected pass cy:pass a\nexpected pass cy:pass b"
  })
}

test "doubted runners wait for a silent one for just a lease, however the clock is set" {
  with_server("--strikes 1 --window 3 --lease 2s", () => {
    has_cy_asked = each(true, false)
    start_run(["pass a", "pass b"], waiting: if has_cy_asked { ["cy"] } else { [] })
    surprise_ann_and_bo("fail")
    if has_cy_asked {
      move_clock(each(0s, -24h, 24h))
      expect send("ann", "FETCH") == "OK 0"
      wait(each(1_500ms, 4s))
    }

    expect send("ann", "FETCH\nRESULT 3 fail 20 b") == "OK 1 3 n new\nb\nOK"
    regressions: [Text] = ["a", "b"]
    while work("ann", "pass", regressions) + work("bo", "pass", regressions) > 0 {}
    expect send("team", "REPORT n")
      == "OK 2\nregression pass ann:fail,bo:fail,bo:pass a\nregression pass bo:fail,ann:fail,ann:pass b"
  })
}

test "a doubted runner still gets first tries, and they can clear it" {
  with_server("--strikes 1 --window 2", () => {
    start_run(passing("a b c d"), waiting: ["cy"])
    surprise_ann_and_bo("fail")
    expect send("ann", "FETCH\nRESULT 3 pass 20 c") == "OK 1 3 n new\nc\nOK"
    expect send("ann", "FETCH\nRESULT 4 pass 20 d") == "OK 1 4 n new\nd\nOK"
    expect send("ann", "FETCH") == "OK 1 5 n new\nb"
  })
}

test "when doubted runners and a trusted one fetch at once, only that one gets a check" {
  with_server("--strikes 1 --window 3", () => {
    start_run(["pass a", "pass b"], waiting: ["cy"])
    surprise_ann_and_bo("crash")
    expect fetch_at_once(["ann", "bo", "cy"]) == ["OK 0", "OK 0", "OK 1 3 n new\na"]
  })
}

test "asking for work in vain needs no disk" {
  with_server(() => {
    // A new store's first change always writes.
    expect send("team", "CREATE n new old") == "OK"
    set_disk_fault(:error, optional: true)
    expect send("ann", "FETCH") == "OK 0"
  })
}

// ## Tests that kill machines

test "a test that kills two machines, and passes on the previous build, is a regression" {
  with_server(() => {
    start_run(["pass k"])
    lose_k("ann", [1, 2, 3])
    expect send("ann", "FETCH") == "OK 0"
    lose_k("bo", [4, 5, 6])
    expect send("bo", "FETCH\nRESULT 7 pass 20 k") == "OK 1 7 n old\nk\nOK"
    expect send("team", "REPORT n") == "OK 1\nregression pass ann:lost,bo:lost,bo:pass k"
  })
}

test "a test that only one machine loses is flaky, and a strike against that machine" {
  (flags, line) =
    each(("", "flaky pass ann:lost,bo:pass,bo:pass k"), ("--strikes 1", "expected pass bo:pass k"))
  with_server(flags, () => {
    start_run(["pass k"])
    lose_k("ann", [1, 2, 3])
    expect send("ann", "FETCH") == "OK 0"
    while work("bo", "pass") > 0 {}
    expect send("team", "REPORT n") == "OK 1\n{line}"
    expect send("team", "STATUS n").ends_with(if flags == "" { "=-" } else { " set_aside=ann" })
  })
}

test "only the server can say that a test was lost" {
  with_server(() => {
    expect send("team", "CREATE n new old") == "OK"
    (client, request) = each(("ann", "RESULT 1 lost 5 k"), ("team", "ADD n 1\nlost k"))
    expect_closed(client, request, "ERR malformed")
  })
}

test "a test is lost when its third lease runs out, whatever restarts come between" {
  with_server("--lease 2s", () => {
    start_run(["pass k"])
    for batch in 1..=3 {
      expect send("ann", "FETCH") == "OK 1 {batch} n new\nk"
      restart_after(power_loss)
      wait(4s)
    }

    expect send("team", "STOP n\nREPORT n") == "OK\nOK 1\nunfinished pass ann:lost k"
  })
}

// ## Machines that keep rebooting

test "an unsteady runner leaves a twice-lost test to a steady one, even across a restart" {
  with_server(() => {
    start_run(["pass k"])
    give("bo", "fail", "k")
    give("cy", "fail", "k")
    lose_k("ann", [3, 4], "old")
    if each(true, false) { restart_after(power_loss) }

    expect send("ann", "FETCH") == "OK 0"
    give("cy", "pass", "k", "old")
    expect send("team", "REPORT n") == "OK 1\nregression pass bo:fail,cy:fail,cy:pass k"
  })
}

test "a test is still lost when no steady runner could take it" {
  with_server(() => {
    start_run(["pass k"])
    lose_k("ann", [1, 2, 3])
    lose_k("bo", [4, 5, 6])
    give("cy", "pass", "k", "old")
    expect send("team", "REPORT n") == "OK 1\nregression pass ann:lost,bo:lost,cy:pass k"
  })
}

test "when runners fetch at once, only the steady one gets a twice-lost test" {
  with_server(() => {
    start_run(["pass k"], waiting: ["cy"])
    lose_k("ann", [1])
    lose_k("bo", [2])
    expect fetch_at_once(["ann", "bo", "cy"]) == ["OK 0", "OK 0", "OK 1 3 n new\nk"]
  })
}

// ## Runners that hang

test "a runner that only sends RENEW loses its batch after half an hour" {
  with_server(() => {
    start_run(["pass a"])
    expect send("ann", "FETCH") == "OK 1 1 n new\na"
    for _ in 0..7 {
      wait(4m + 15s)
      expect send("ann", "RENEW 1") == "OK"
    }

    wait(20s)
    expect send("ann", "RENEW 1") == "ERR expired"
  })
}

test "a runner that hangs loses its batch, and one that sends results keeps its own" {
  with_server("--lease 2s --test-time 4s", () => {
    start_run(passing("a b c d e f g h i j k l"))
    expect send("ann", "FETCH") == "OK 3 1 n new\na\nb\nc"
    expect send("bo", "FETCH") == "OK 2 2 n new\nd\ne"
    for second in 1..=7 {
      wait(750ms)  // Each request takes another tenth of a second.
      reply = send("ann", "RENEW 1")
      if second <= 3 { expect reply == "OK" }
      if second >= 6 { expect reply == "ERR expired" }

      expect send("bo", "RENEW 2") == "OK"
      if second == 3 { expect send("bo", "RESULT 2 pass 20 d") == "OK" }
      if second == 6 { expect send("bo", "RESULT 2 pass 20 e") == "OK" }
    }

    expect send("cy", "FETCH") == "OK 2 3 n new\na\nb"
  })
}

test "a test time that's shorter than the lease holds from the start, except across a restart" {
  with_server("--test-time 2s", () => {
    start_run(["pass a", "pass b"])
    expect send("ann", "FETCH") == "OK 1 1 n new\na"
    restart_after(kill)
    expect send("bo", "FETCH") == "OK 1 2 n new\nb"
    wait(4s)
    expect send("ann", "RENEW 1") == "OK" and send("bo", "RENEW 2") == "ERR expired"
  })
}

test "a test that hangs its runner three times is lost" {
  with_server("--test-time 1s", () => {
    start_run(["pass k"])
    for batch in 1..=3 {
      expect send("ann", "FETCH") == "OK 1 {batch} n new\nk"
      wait(3s)
    }

    expect send("team", "STOP n\nREPORT n") == "OK\nOK 1\nunfinished pass ann:lost k"
  })
}

// ## Repeats

// Ann fails the test, and Bo fails it and then passes it on the previous build.
fn suspect_regression(test: Str) {
  give("ann", "fail", test)
  give("bo", "fail", test)
  give("bo", "pass", test, "old")
}

test "a regression is reported once its second runner has repeated it, even across a restart" {
  with_server(() => {
    start_run(["pass a"], repeats: 2)
    give("ann", "fail", "a")
    give("bo", "fail", "a")
    give("cy", "pass", "a", "old")
    expect send("team", "STATUS n")
      == "OK running tests=1 expected=0 regression=0 flaky=0 already_failing=0 unexpected_pass=0 unfinished=1 set_aside=-"
    for runner in ["ann", "cy", "di"] { expect send(runner, "FETCH") == "OK 0" }
    give("bo", "fail", "a")

    is_stopped = each(true, false)
    if is_stopped {
      expect send("team", "STOP n\nREPORT n")
        == "OK\nOK 1\nunfinished pass ann:fail,bo:fail,cy:pass,bo:fail a"
      return
    }

    restart_after(kill)
    expect send("cy", "FETCH") == "OK 0"
    give("bo", "crash", "a")
    expect send("team", "REPORT n")
      == "OK 1\nregression pass ann:fail,bo:fail,cy:pass,bo:fail,bo:crash a"
  })
}

test "a run that asks for no repeats finishes at the third answer" {
  with_server(() => {
    expect send("team", "CREATE n new old{each("", " repeats=0")}\nADD n 1\npass a\nSTART n")
      == "OK\nOK 1\nOK"
    give("ann", "fail", "a")
    give("bo", "fail", "a")
    give("cy", "pass", "a", "old")
    expect send("team", "REPORT n") == "OK 1\nregression pass ann:fail,bo:fail,cy:pass a"
  })
}

test "a CREATE can end only in a number of repeats from 0 to 10" {
  with_server(() => {
    expect send("team", "CREATE most new old repeats=10") == "OK"
    option = each(
      "repeats=11",
      "repeats=-1",
      "repeats=",
      "2",
      "repeats=+1",
      "tries=1",
      "",
      "repeats=1 repeats=1",
    )
    expect_closed("team", "CREATE n new old {option}", "ERR malformed")
  })
}

test "a run finishes at the first repeat that disagrees, or at the last, and no sooner" {
  line = each(
    "flaky pass ann:fail,bo:fail,bo:pass,bo:fail,bo:pass a",
    "flaky pass ann:fail,bo:pass,bo:pass a",
    "already_failing pass ann:fail,bo:fail,bo:fail,bo:timeout,bo:fail,bo:fail a",
    "unexpected_pass fail ann:pass,bo:pass,bo:fail,bo:pass,bo:pass,bo:pass a",
    "flaky fail ann:pass,bo:pass,bo:fail,bo:crash a",
    "flaky fail ann:crash,bo:crash,bo:fail,bo:fail a",
  )
  with_server(() => {
    [_, expected, answers, _] = line.words().list() else panic("a line has four words")
    start_run(["{expected} a"], repeats: 3)
    for step, answer in answers.split(',').list() {
      expect send("team", "REPORT n") == "ERR unfinished"
      [runner, outcome] = answer.split(':').list() else panic("an answer has two parts")
      give(runner, outcome, "a", if step == 2 { "old" } else { "new" })
    }

    expect send("team", "REPORT n") == "OK 1\n{line}"
  })
}

test "once the second runner has been silent for a lease, even the first may repeat a test" {
  with_server("--lease 2s", () => {
    start_run(["pass a"], repeats: 1)
    suspect_regression("a")
    expect send("ann", "FETCH") == "OK 0"
    wait(4s)
    give("ann", "fail", "a")
    expect send("team", "REPORT n") == "OK 1\nregression pass ann:fail,bo:fail,bo:pass,ann:fail a"
  })
}

test "doubt holds back a check, and not a repeat" {
  with_server("--strikes 1 --window 3", () => {
    expect send("cy", "FETCH") == "OK 0"
    start_run(["pass a"], repeats: 1)
    give("ann", "fail", "a")
    give("bo", "fail", "a")
    expect send("bo", "FETCH") == "OK 0"
    give("cy", "pass", "a", "old")
    expect send("cy", "FETCH") == "OK 0" and send("bo", "FETCH") == "OK 1 4 n new\na"
  })
}

test "repeats come before checks, and don't put their runner in doubt" {
  with_server("--strikes 2 --window 3", () => {
    start_run(["pass a", "pass b"], repeats: 2)
    expect send("ann", "FETCH") == "OK 1 1 n new\na" and send("cy", "FETCH") == "OK 1 2 n new\nb"
    expect send("ann", "RESULT 1 fail 20 a") == "OK"
    give("bo", "fail", "a")
    give("bo", "pass", "a", "old")
    give("bo", "fail", "a")
    expect send("cy", "RESULT 2 fail 20 b") == "OK"
    give("bo", "fail", "a")
    expect send("bo", "FETCH") == "OK 1 7 n new\nb"
  })
}

test "a set-aside runner's repeat is withdrawn, though it had made its test flaky" {
  with_server("--strikes 1 --lease 2s", () => {
    start_run(["pass a", "pass b"], repeats: 1)
    suspect_regression("a")
    wait(4s)
    give("cy", "pass", "a")
    expect send("team", "STATUS n").contains(" flaky=1 ")

    give("cy", "crash", "b")
    give("di", "pass", "b")
    give("di", "pass", "b", "old")
    expect send("team", "STATUS n")
      == "OK running tests=2 expected=0 regression=0 flaky=0 already_failing=0 unexpected_pass=0 unfinished=2 set_aside=cy"

    give("di", "fail", "a")
    give("di", "pass", "b")
    expect send("team", "REPORT n")
      == "OK 2\nregression pass ann:fail,bo:fail,bo:pass,di:fail a\nexpected pass di:pass b"
  })
}

test "a repeat that's lost is the last" {
  with_server(() => {
    start_run(["pass k"], repeats: 3)
    suspect_regression("k")
    lose_k("bo", [4, 5, 6])
    expect send("team", "REPORT n") == "OK 1\nregression pass ann:fail,bo:fail,bo:pass,bo:lost k"
  })
}

test "a test that was lost on the current build isn't repeated" {
  with_server(() => {
    start_run(["pass k"], repeats: 3)
    lose_k("ann", [1, 2, 3])
    give("bo", "fail", "k")
    give("bo", "pass", "k", "old")
    expect send("team", "REPORT n") == "OK 1\nregression pass ann:lost,bo:fail,bo:pass k"
  })
}

test "when runners fetch at once, only the second gets its repeat" {
  with_server(() => {
    start_run(["pass a"], repeats: 1)
    suspect_regression("a")
    expect fetch_at_once(["ann", "bo", "cy"]) == ["OK 0", "OK 1 4 n new\na", "OK 0"]
  })
}

test "whatever fails, a result that's sent twice counts as one repeat" {
  with_server(() => {
    start_run(["pass a"], repeats: 2)
    suspect_regression("a")
    expect send("bo", "FETCH") == "OK 1 4 n new\na"
    reply = simulate(() => send("bo", "RESULT 4 fail 20 a"))

    reconnect()
    second_reply = send("bo", "RESULT 4 fail 20 a")
    expect second_reply == "ERR stale" or (second_reply == "OK" and reply != "OK")
    give("bo", "pass", "a")
    expect send("team", "REPORT n") == "OK 1\nflaky pass ann:fail,bo:fail,bo:pass,bo:fail,bo:pass a"
  })
}

// ## Setting a runner aside by hand

test "an ASIDE takes the runner's batch and withdraws its answers, so a hidden regression is found" {
  with_server(() => {
    start_run(["pass a", "pass b"])
    give("ann", "pass", "a")
    expect send("ann", "FETCH") == "OK 1 2 n new\nb"
    expect send("team", "ASIDE n ann") == "OK"
    expect send("team", "STATUS n")
      == "OK running tests=2 expected=0 regression=0 flaky=0 already_failing=0 unexpected_pass=0 unfinished=2 set_aside=ann"
    expect send("ann", "RESULT 2 pass 20 b\nFETCH") == "ERR expired\nOK 0"

    give("bo", "fail", "a")
    give("cy", "fail", "a")
    give("cy", "pass", "a", "old")
    give("bo", "pass", "b")
    expect send("team", "REPORT n")
      == "OK 2\nregression pass bo:fail,cy:fail,cy:pass a\nexpected pass bo:pass b"
  })
}

test "an ASIDE before the start keeps a runner out, even across a restart" {
  with_server(() => {
    expect send("team", "CREATE n new old\nADD n 1\npass a") == "OK\nOK 1"
    for runner in ["cy", "ann", "cy"] { expect send("team", "ASIDE n {runner}") == "OK" }
    expect send("team", "STATUS n")
      == "OK loading tests=1 expected=0 regression=0 flaky=0 already_failing=0 unexpected_pass=0 unfinished=1 set_aside=cy,ann"

    restart_after(kill)
    expect send("team", "START n") == "OK"
    expect send("ann", "FETCH") == "OK 0" and send("cy", "FETCH") == "OK 0"
    give("bo", "pass", "a")
    expect send("team", "REPORT n") == "OK 1\nexpected pass bo:pass a"
  })
}

test "a test isn't flaky once the runner that disagreed is set aside" {
  with_server(() => {
    start_run(["pass a", "pass b"])
    give("ann", "fail", "a")
    give("bo", "pass", "a")
    give("cy", "pass", "a", "old")
    expect send("team", "STATUS n").contains(" flaky=1 ")
    expect send("team", "ASIDE n bo\nSTATUS n")
      == "OK\nOK running tests=2 expected=0 regression=0 flaky=0 already_failing=0 unexpected_pass=0 unfinished=2 set_aside=bo"

    give("di", "fail", "a")
    give("di", "pass", "a", "old")
    give("di", "pass", "b")
    expect send("team", "REPORT n")
      == "OK 2\nregression pass ann:fail,di:fail,di:pass a\nexpected pass di:pass b"
  })
}

test "a repeat doesn't wait for a second runner that's set aside" {
  with_server(() => {
    start_run(["pass a"], repeats: 1)
    give("ann", "fail", "a")
    give("bo", "fail", "a")
    give("cy", "pass", "a", "old")
    expect send("di", "FETCH") == "OK 0"
    expect send("team", "ASIDE n bo") == "OK"

    give("di", "fail", "a")
    give("di", "pass", "a", "old")
    give("di", "fail", "a")
    expect send("team", "REPORT n") == "OK 1\nregression pass ann:fail,di:fail,di:pass,di:fail a"
  })
}

test "an ASIDE of a missing run or an unknown name is refused, and the connection stays open" {
  with_server(() => {
    start_run(["pass a", "pass b"])
    expect send("team", "ASIDE x ann") == "ERR missing"
      and send("team", "ASIDE x zed") == "ERR missing"
    for name in ["zed", "lead"] { expect send("team", "ASIDE n {name}") == "ERR unknown" }
    expect send("team", "STATUS n").ends_with(" set_aside=-")
  })
}

test "an ASIDE of the wrong form, or from a runner, closes the connection" {
  with_server(() => {
    start_run(["pass a", "pass b"])
    (client, request) = each(
      ("team", "ASIDE n"),
      ("team", "ASIDE n ann bo"),
      ("team", "ASIDE n "),
      ("team", "ASIDE n ann,bo"),
      ("bo", "ASIDE n ann"),
    )
    expect_closed(client, request, "ERR malformed")
    expect send("team", "STATUS n").ends_with(" set_aside=-")
  })
}

test "a runner whose token was taken away can still be set aside, and again" {
  with_server(() => {
    start_run(["pass a", "pass b"])
    give("ann", "pass", "a")
    kill()
    start(["RUNNER_TOKENS=bo:{token_of("bo")},cy:{token_of("cy")},di:{token_of("di")}"])
    for client in ["ann", "team"] { close(client) }
    expect send("ann", "AUTH {token_of("ann")}") == "ERR denied"

    sign_in("team")
    for _ in 0..2 { expect send("team", "ASIDE n ann") == "OK" }
    expect send("team", "STATUS n")
      == "OK running tests=2 expected=0 regression=0 flaky=0 already_failing=0 unexpected_pass=0 unfinished=2 set_aside=ann"
  })
}

test "an ASIDE leaves the runner its batch of another run" {
  with_server(() => {
    start_run(["pass a"])
    expect send("team", "CREATE m new old\nADD m 1\npass c\nSTART m") == "OK\nOK 1\nOK"
    expect send("ann", "FETCH") == "OK 1 1 n new\na"
    expect send("team", "ASIDE m ann") == "OK"
    expect send("ann", "RESULT 1 pass 20 a") == "OK"
    expect send("team", "REPORT n") == "OK 1\nexpected pass ann:pass a"
    expect send("team", "STATUS n").ends_with(" set_aside=-")
    expect send("ann", "FETCH") == "OK 0" and send("bo", "FETCH") == "OK 1 2 m new\nc"
  })
}

test "a run whose runners are all set aside waits until it's stopped" {
  with_server("--lease {short_lease}", () => {
    start_run(["pass a", "pass b"])
    give("ann", "pass", "a")
    for runner in runners { expect send("team", "ASIDE n {runner}") == "OK" }
    wait(short_lease + 2s)
    for runner in runners { expect send(runner, "FETCH") == "OK 0" }
    expect send("team", "REPORT n\nSTOP n\nREPORT n")
      == "ERR unfinished\nOK\nOK 2\nunfinished pass - a\nunfinished pass - b"
  })
}

test "when an ASIDE races with the run's last result, the report is clean exactly if it got OK" {
  with_server(() => {
    start_run(["pass a"])
    expect send("ann", "FETCH") == "OK 1 1 n new\na"
    (result_reply, reply) = simulate(only: [], () => {
      tasks.all(() => send("ann", "RESULT 1 pass 20 a"), () => send("team", "ASIDE n ann"))
    })

    _ = work("bo", "pass")
    expect (result_reply, reply, send("team", "REPORT n")) is (
      "ERR expired",
      "OK",
      "OK 1\nexpected pass bo:pass a",
    ) | ("OK", "ERR finished", "OK 1\nexpected pass ann:pass a")
  })
}

test "an ASIDE that repeats one that's still being saved isn't confirmed any sooner" {
  with_server(() => {
    start_run(["pass a"])
    expect send("deputy", "AUTH {token_of("team")}") == "OK team"
    set_disk_fault(:slow(5s))
    for client in ["team", "deputy"] {
      expect write_bytes(client, "ASIDE n ann\n", 1s).bytes().is_empty()
    }

    expect write_bytes("deputy", "", 20s).bytes() == "OK\n"
    restart_after(() => {
      power_loss()
      set_disk_fault(:ok)
    })

    expect send("team", "STATUS n").ends_with(" set_aside=ann")
  })
}

test "an ASIDE that the disk has no room for is refused, and changes nothing" {
  with_server(() => {
    start_run(["pass a", "pass b"])
    give("ann", "pass", "a")
    expect send("ann", "FETCH") == "OK 1 2 n new\nb"
    set_disk_fault(:full)
    expect send("team", "ASIDE n ann") == "ERR down"
    set_disk_fault(:ok)
    reconnect()
    expect send("ann", "RESULT 2 pass 20 b") == "OK"
    expect send("team", "REPORT n") == "OK 2\nexpected pass ann:pass a\nexpected pass ann:pass b"
  })
}

test "whatever fails, an ASIDE is done whole or not at all, and whole if it was confirmed" {
  set_time_limit(120s)
  with_server(() => {
    // Cy has answered every test, which takes two steps to withdraw.
    _ = prepare_last_straw()
    untouched = send("team", "STATUS n")
    reply = simulate(() => {
      first_reply = send("team", "ASIDE n cy")
      wait(2s)
      first_reply
    })

    reconnect()
    wait(2s)
    status = send("team", "STATUS n")
    if reply.starts_with("ERR") { expect status == untouched }
    if reply != "OK" and status == untouched { return }
    expect status
      == "OK running tests=61 expected=0 regression=0 flaky=0 already_failing=0 unexpected_pass=0 unfinished=61 set_aside=cy"
  })
}

test "5,000 passes are withdrawn though the server is killed at once, and 100 regressions found" {
  set_time_limit(120s)
  with_server(() => {
    size = 10_000
    start_run(numbered(size))
    var passed = 0
    while passed < 5_000 { passed += work("ann", "pass", limit: 5_000 - passed) }

    expect send("team", "ASIDE n ann") == "OK"
    restart_after(kill)
    regressions = List.filled_by(100, i => (100 * i).zero_pad(4))
    while send("team", "STATUS n").starts_with("OK running") {
      for runner in ["bo", "cy", "di"] { _ = work(runner, "pass", regressions) }
    }

    expect send("team", "STATUS n")
      == "OK finished tests=10000 expected=9900 regression=100 flaky=0 already_failing=0 unexpected_pass=0 unfinished=0 set_aside=ann"
    report = send("team", "REPORT n")
    expect report.lines().size == 1 + size and not report.contains("ann:")
  })
}

// ## What a runner is told

const outcomes: List<Text> = ["pass", "fail", "crash", "timeout", "error"]

// Plays a run in which test i is expected to have `outcomes[expected[i]]`, and returns every reply
// to a runner. The seed decides who asks for what, and which results are unexpected.
fn replies_to_runners(expected: [Size], seed: u64) -> List<Text> {
  var replies = List<Text>(), rng = random.new(seed)
  with_server("--strikes 2", () => {
    tests = List.filled_by(expected.size, i => "{outcomes[expected[i]]} {i}")
    start_run(tests)
    for _ in 0..16 {
      runner = ["ann", "bo", "cy"][rng.below(3)]
      deal = send(runner, "FETCH")
      replies.push(deal)
      lines = deal.lines()
      batch = lines[0].words().get(2) else continue

      // Besides its own tests, it answers one that it may not have.
      dealt = lines[1..].map(test => test.to_int() else panic("a test's name is a number"))
      for test in dealt + [rng.below(expected.size)] {
        is_surprise = rng.below(4) < if runner == "cy" { 3 } else { 1 }
        outcome = outcomes[(expected[test] + if is_surprise { 1 } else { 0 }) % outcomes.size]
        replies.push(send(runner, "RESULT {batch} {outcome} 20 {test}\nRENEW {batch}"))
      }
    }
  })

  replies
}

test "the runners are sent the same bytes whichever outcomes are expected" (seed: u64) {
  expect replies_to_runners([0; 12], seed)
    == replies_to_runners([0, 1, 2, 3, 4, 4, 3, 2, 1, 1, 0, 2], seed)
}

test "a check on the current build is sent the same bytes as a first try" {
  with_server(() => {
    start_run(["{each(outcomes[..4])} a"])
    expect send("ann", "FETCH") == "OK 1 1 n new\na"
    is_check = each(true, false)
    if is_check { expect send("ann", "RESULT 1 error 20 a") == "OK" }
    expect send("ann", "FETCH") == "OK 0"

    expect send("bo", "FETCH") == "OK 1 2 n new\na"
    expect send("bo", "RENEW 2\nRESULT 2 pass 20 b\nRESULT 1 pass 20 a")
      == "OK\nERR stale\nERR expired"
    expect send("bo", "RESULT 2 {each("pass", "fail")} 20 a") == "OK"
  })
}

// ## Saving

test "a run that was confirmed survives a power failure" {
  with_server(() => {
    expect send("team", "CREATE n new old") == "OK"
    restart_after(power_loss)
    expect send("team", "CREATE n newer new") == "ERR exists"
  })
}

test "a write that can't be saved isn't confirmed" {
  with_server(() => {
    set_disk_fault(:full)
    expect send("team", "CREATE n new old") == "ERR down"
    set_disk_fault(:ok)
    reconnect()
    expect send("team", "CREATE n new old") == "OK"
  })
}

// This runs many times, each with a different fault inside `simulate`: a crash, a power loss, a
// full disk or a failed sync, at each write and sync in turn.
test "whatever fails, a confirmed result is kept, and a repeated one counts once" {
  // `simulate` gives the server a minute to recover from a fault, which the lease has to outlast.
  with_server(() => {
    start_run(["pass a"])
    expect send("ann", "FETCH") == "OK 1 1 n new\na"
    reply = simulate(() => send("ann", "RESULT 1 fail 20 a"))

    reconnect()
    repeat_reply = send("ann", "RESULT 1 fail 20 a")
    expect repeat_reply == "ERR stale" or (repeat_reply == "OK" and reply != "OK")
    expect send("team", "STOP n\nREPORT n") == "OK\nOK 1\nunfinished pass ann:fail a"
  })
}
