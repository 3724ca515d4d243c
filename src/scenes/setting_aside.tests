// How a runner is set aside, and its answers withdrawn.
import tasks
import server/scenarios { close, kill, power_loss, set_disk_fault, start, wait, write_bytes }
import /src/main {
  expect_closed, give, lose, numbered, passing, reconnect, restart_after, runners, send, sign_in,
  start_run, token_of, with_server, work,
}

with scenarios

// ## By strikes

// Ann fails the test, and Bo passes it on both builds.
fn strike_ann(test: Str) {
  give("ann", "fail", test)
  give("bo", "pass", test)
  give("bo", "pass", test, "old")
}

// The STATUS of a run of this size, once Ann has failed every test and Bo has passed them all.
fn status_after_contradicting_ann(size: Int, is_set_aside: Bool) -> Text {
  (expected, flaky, aside) = if is_set_aside { (size, 0, "ann") } else { (0, size, "-") }
  "OK finished tests={size} expected={expected} regression=0 flaky={flaky} already_failing=0 unexpected_pass=0 unfinished=0 set_aside={aside}"
}

test "a runner that fails everything is set aside, and the others finish the run" {
  with_server(() => {
    start_run(numbered(12))
    while work("cy", "crash") > 0 {}
    while work("ann", "pass") + work("bo", "pass") > 0 {}

    expect send("team", "STATUS n")
      == "OK finished tests=12 expected=12 regression=0 flaky=0 already_failing=0 unexpected_pass=0 unfinished=0 set_aside=cy"
    expect not send("team", "REPORT n").contains("cy:")
  })
}

test "a runner's strikes needn't come one after another" {
  with_server("--strikes 2", () => {
    start_run(numbered(12))
    expect send("cy", "FETCH") == "OK 3 1 n new\n00\n01\n02"
    expect send("cy", "RESULT 1 fail 20 00\nRESULT 1 pass 20 01\nRESULT 1 fail 20 02")
      == "OK\nOK\nOK"
    while work("ann", "pass") > 0 {}
    expect send("team", "STATUS n").ends_with(" set_aside=cy")
  })
}

test "a runner's further strikes in a folder count a half each" {
  (suite, is_set_aside) = each(
    ("w/1 w/2 w/x/3 w/y/4", false),
    ("/w/1 /w/2 /w/3 /w/4", false),
    ("w/1 w/2 w/3 w/4 w/5", true),
    ("w/1 w/2 x/1 x/2", true),
    ("a b c", true),
    ("/a/1 /b/1 /c/1", true),
  )
  with_server("--strikes 3 --window 10", () => {
    tests = passing(suite)
    start_run(tests)
    while work("ann", "fail") > 0 {}
    while work("bo", "pass") > 0 {}
    expect send("team", "STATUS n") == status_after_contradicting_ann(tests.size, is_set_aside)
  })
}

test "by default it takes 19 strikes in one folder, and a window that holds them" {
  (flags, size, is_set_aside) =
    each(("", 18, false), ("", 19, true), ("--window 18", 100, false), ("--window 19", 100, true))
  with_server(flags, () => {
    start_run(List.filled_by(size, i => "pass w/{i.zero_pad(2)}"))
    while work("ann", "fail") > 0 {}
    while work("bo", "pass", may_be_called_off: is_set_aside) > 0 {}
    expect send("team", "STATUS n") == status_after_contradicting_ann(size, is_set_aside)
  })
}

test "strikes and unsteadiness survive a crash" {
  with_server("--strikes 2", () => {
    start_run(passing("w/1 w/2 w/3"))
    for test in ["w/1", "w/2"] { strike_ann(test) }
    lose("cy", "w/3", [7, 8])

    restart_after(kill)
    expect send("team", "STATUS n")
      == "OK running tests=3 expected=0 regression=0 flaky=2 already_failing=0 unexpected_pass=0 unfinished=1 set_aside=-"
    expect send("cy", "FETCH") == "OK 0"

    strike_ann("w/3")
    expect send("team", "STATUS n").ends_with(" unfinished=3 set_aside=ann")
  })
}

// Cy has answered all 61 tests, which take two steps to withdraw. Returns the result that will
// set Cy aside, for Ann to send.
fn prepare_last_straw() -> Text {
  start_run(numbered(60) + ["pass z"])
  var answered = 0
  while answered < 60 {
    batch_size = work("cy", "pass")
    expect batch_size > 0
    answered += batch_size
  }

  expect work("cy", "crash") == 1 and work("ann", "pass") == 1
  ["OK", "1", batch, "n", "old", "z"] =
    send("ann", "FETCH").words().list() else panic("z is checked")
  "RESULT {batch} pass 20 z"
}

test "whatever fails during a withdrawal, all of the runner's tests are queued again" {
  set_time_limit(120s)
  with_server("--strikes 1", () => {
    last_straw = prepare_last_straw()
    reply = simulate(() => {
      first_reply = send("ann", last_straw)
      wait(2s)
      first_reply
    })

    reconnect()
    repeat_reply = send("ann", last_straw)
    expect repeat_reply == "ERR stale" or (repeat_reply == "OK" and reply != "OK")
    wait(2s)
    expect send("team", "STATUS n")
      == "OK running tests=61 expected=0 regression=0 flaky=0 already_failing=0 unexpected_pass=0 unfinished=61 set_aside=cy"
    expect send("cy", "FETCH") == "OK 0" and work("bo", "pass") == 12
  })
}

// ## By hand

test "an ASIDE takes the runner's batch and withdraws its answers, so a hidden regression is found" {
  with_server(() => {
    start_run(["pass a", "pass b"])
    give("ann", "pass", "a")
    expect send("ann", "FETCH") == "OK 1 2 n new\nb"
    expect send("team", "ASIDE n ann") == "OK"
    expect send("team", "STATUS n")
      == "OK running tests=2 expected=0 regression=0 flaky=0 already_failing=0 unexpected_pass=0 unfinished=2 set_aside=ann"
    expect send("ann", "RESULT 2 pass 20 b\nFETCH") == "ERR expired\nOK 0"

    give("bo", "fail", "a")
    give("cy", "fail", "a")
    give("cy", "pass", "a", "old")
    give("bo", "pass", "b")
    expect send("team", "REPORT n")
      == "OK 2\nregression pass bo:fail,cy:fail,cy:pass a\nexpected pass bo:pass b"
  })
}

test "an ASIDE before the start keeps a runner out, even across a restart" {
  with_server(() => {
    expect send("team", "CREATE n new old\nADD n 1\npass a") == "OK\nOK 1"
    for runner in ["cy", "ann", "cy"] { expect send("team", "ASIDE n {runner}") == "OK" }
    expect send("team", "STATUS n")
      == "OK loading tests=1 expected=0 regression=0 flaky=0 already_failing=0 unexpected_pass=0 unfinished=1 set_aside=cy,ann"

    restart_after(kill)
    expect send("team", "START n") == "OK"
    expect send("ann", "FETCH") == "OK 0" and send("cy", "FETCH") == "OK 0"
    give("bo", "pass", "a")
    expect send("team", "REPORT n") == "OK 1\nexpected pass bo:pass a"
  })
}

test "a test isn't flaky once the runner that disagreed is set aside" {
  with_server(() => {
    start_run(["pass a", "pass b"])
    give("ann", "fail", "a")
    give("bo", "pass", "a")
    give("cy", "pass", "a", "old")
    expect send("team", "STATUS n").contains(" flaky=1 ")
    expect send("team", "ASIDE n bo\nSTATUS n")
      == "OK\nOK running tests=2 expected=0 regression=0 flaky=0 already_failing=0 unexpected_pass=0 unfinished=2 set_aside=bo"

    give("di", "fail", "a")
    give("di", "pass", "a", "old")
    give("di", "pass", "b")
    expect send("team", "REPORT n")
      == "OK 2\nregression pass ann:fail,di:fail,di:pass a\nexpected pass di:pass b"
  })
}

test "a runner stays set aside after an ASIDE of the one that contradicted it" {
  with_server("--strikes 1", () => {
    start_run(["pass a"])
    strike_ann("a")
    expect send("team", "ASIDE n bo") == "OK"
    expect send("team", "STATUS n").ends_with(" set_aside=ann,bo")
    expect send("ann", "FETCH") == "OK 0"

    give("cy", "fail", "a")
    give("di", "fail", "a")
    give("di", "pass", "a", "old")
    expect send("team", "REPORT n") == "OK 1\nregression pass cy:fail,di:fail,di:pass a"
  })
}

test "a repeat doesn't wait for a second runner that's set aside" {
  with_server(() => {
    start_run(["pass a"], repeats: 1)
    give("ann", "fail", "a")
    give("bo", "fail", "a")
    give("cy", "pass", "a", "old")
    expect send("di", "FETCH") == "OK 0"
    expect send("team", "ASIDE n bo") == "OK"

    give("di", "fail", "a")
    give("di", "pass", "a", "old")
    give("di", "fail", "a")
    expect send("team", "REPORT n") == "OK 1\nregression pass ann:fail,di:fail,di:pass,di:fail a"
  })
}

test "an ASIDE of a missing run or an unknown name is refused, and the connection stays open" {
  with_server(() => {
    start_run(["pass a", "pass b"])
    expect send("team", "ASIDE x ann") == "ERR missing"
      and send("team", "ASIDE x zed") == "ERR missing"
    for name in ["zed", "lead"] { expect send("team", "ASIDE n {name}") == "ERR unknown" }
    expect send("team", "STATUS n").ends_with(" set_aside=-")
  })
}

test "an ASIDE of the wrong form, or from a runner, closes the connection" {
  with_server(() => {
    start_run(["pass a", "pass b"])
    (client, request) = each(
      ("team", "ASIDE n"),
      ("team", "ASIDE n ann bo"),
      ("team", "ASIDE n "),
      ("team", "ASIDE n ann,bo"),
      ("bo", "ASIDE n ann"),
    )
    expect_closed(client, request, "ERR malformed")
    expect send("team", "STATUS n").ends_with(" set_aside=-")
  })
}

test "a runner whose token was taken away can still be set aside, and again" {
  with_server(() => {
    start_run(["pass a", "pass b"])
    give("ann", "pass", "a")
    kill()
    start(["RUNNER_TOKENS=bo:{token_of("bo")},cy:{token_of("cy")},di:{token_of("di")}"])
    for client in ["ann", "team"] { close(client) }
    expect send("ann", "AUTH {token_of("ann")}") == "ERR denied"

    sign_in("team")
    for _ in 0..2 { expect send("team", "ASIDE n ann") == "OK" }
    expect send("team", "STATUS n")
      == "OK running tests=2 expected=0 regression=0 flaky=0 already_failing=0 unexpected_pass=0 unfinished=2 set_aside=ann"
  })
}

test "an ASIDE leaves the runner its batch of another run" {
  with_server(() => {
    start_run(["pass a"])
    expect send("team", "CREATE m new old\nADD m 1\npass c\nSTART m") == "OK\nOK 1\nOK"
    expect send("ann", "FETCH") == "OK 1 1 n new\na"
    expect send("team", "ASIDE m ann") == "OK"
    expect send("ann", "RESULT 1 pass 20 a") == "OK"
    expect send("team", "REPORT n") == "OK 1\nexpected pass ann:pass a"
    expect send("team", "STATUS n").ends_with(" set_aside=-")
    expect send("ann", "FETCH") == "OK 0" and send("bo", "FETCH") == "OK 1 2 m new\nc"
  })
}

test "a run whose runners are all set aside waits until it's stopped" {
  with_server("--lease 30s", () => {
    start_run(["pass a", "pass b"])
    give("ann", "pass", "a")
    for runner in runners { expect send("team", "ASIDE n {runner}") == "OK" }
    wait(32s)
    for runner in runners { expect send(runner, "FETCH") == "OK 0" }
    expect send("team", "REPORT n\nSTOP n\nREPORT n")
      == "ERR unfinished\nOK\nOK 2\nunfinished pass - a\nunfinished pass - b"
  })
}

test "when an ASIDE races with the run's last result, the report is clean exactly if it got OK" {
  with_server(() => {
    start_run(["pass a"])
    expect send("ann", "FETCH") == "OK 1 1 n new\na"
    (result_reply, reply) = simulate(only: [], () => {
      tasks.all(() => send("ann", "RESULT 1 pass 20 a"), () => send("team", "ASIDE n ann"))
    })

    _ = work("bo", "pass")
    expect (result_reply, reply, send("team", "REPORT n")) is (
      "ERR expired",
      "OK",
      "OK 1\nexpected pass bo:pass a",
    ) | ("OK", "ERR finished", "OK 1\nexpected pass ann:pass a")
  })
}

test "an ASIDE that repeats one that's still being saved isn't confirmed any sooner" {
  with_server(() => {
    start_run(["pass a"])
    expect send("deputy", "AUTH {token_of("team")}") == "OK team"
    set_disk_fault(:slow(5s))
    for client in ["team", "deputy"] {
      expect write_bytes(client, "ASIDE n ann\n", 1s).bytes().is_empty()
    }

    expect write_bytes("deputy", "", 20s).bytes() == "OK\n"
    restart_after(() => {
      power_loss()
      set_disk_fault(:ok)
    })

    expect send("team", "STATUS n").ends_with(" set_aside=ann")
  })
}

test "an ASIDE that the disk has no room for is refused, and changes nothing" {
  with_server(() => {
    start_run(["pass a", "pass b"])
    give("ann", "pass", "a")
    expect send("ann", "FETCH") == "OK 1 2 n new\nb"
    set_disk_fault(:full)
    expect send("team", "ASIDE n ann") == "ERR down"
    set_disk_fault(:ok)
    reconnect()
    expect send("ann", "RESULT 2 pass 20 b") == "OK"
    expect send("team", "REPORT n") == "OK 2\nexpected pass ann:pass a\nexpected pass ann:pass b"
  })
}

test "whatever fails, an ASIDE is done whole or not at all, and whole if it was confirmed" {
  set_time_limit(120s)
  with_server(() => {
    // Cy has answered every test, which takes two steps to withdraw.
    _ = prepare_last_straw()
    untouched = send("team", "STATUS n")
    reply = simulate(() => {
      first_reply = send("team", "ASIDE n cy")
      wait(2s)
      first_reply
    })

    reconnect()
    wait(2s)
    status = send("team", "STATUS n")
    if reply.starts_with("ERR") { expect status == untouched }
    if reply != "OK" and status == untouched { return }
    expect status
      == "OK running tests=61 expected=0 regression=0 flaky=0 already_failing=0 unexpected_pass=0 unfinished=61 set_aside=cy"
  })
}

test "5,000 passes are withdrawn though the server is killed at once, and 100 regressions found" {
  set_time_limit(120s)
  with_server(() => {
    size = 10_000
    start_run(numbered(size))
    var passed = 0
    while passed < 5_000 { passed += work("ann", "pass", limit: 5_000 - passed) }

    expect send("team", "ASIDE n ann") == "OK"
    restart_after(kill)
    regressions = List.filled_by(100, i => (100 * i).zero_pad(4))
    while send("team", "STATUS n").starts_with("OK running") {
      for runner in ["bo", "cy", "di"] { _ = work(runner, "pass", regressions) }
    }

    expect send("team", "STATUS n")
      == "OK finished tests=10000 expected=9900 regression=100 flaky=0 already_failing=0 unexpected_pass=0 unfinished=0 set_aside=ann"
    report = send("team", "REPORT n")
    expect report.lines().size == 1 + size and not report.contains("ann:")
  })
}
