// Runs that repeat their unexpected results.
import server/scenarios { kill, wait }
import /src/main {
  expect_closed, fetch_at_once, give, lose, reconnect, restart_after, send, start_run, with_server,
}

with scenarios

// Ann fails the test, and Bo fails it and then passes it on the previous build.
fn suspect_regression(test: Str) {
  give("ann", "fail", test)
  give("bo", "fail", test)
  give("bo", "pass", test, "old")
}

test "a regression is reported once its second runner has repeated it, even across a restart" {
  with_server(() => {
    start_run(["pass a"], repeats: 2)
    give("ann", "fail", "a")
    give("bo", "fail", "a")
    give("cy", "pass", "a", "old")
    expect send("team", "STATUS n")
      == "OK running tests=1 expected=0 regression=0 flaky=0 already_failing=0 unexpected_pass=0 unfinished=1 set_aside=-"
    for runner in ["ann", "cy", "di"] { expect send(runner, "FETCH") == "OK 0" }
    give("bo", "fail", "a")

    is_stopped = each(true, false)
    if is_stopped {
      expect send("team", "STOP n\nREPORT n")
        == "OK\nOK 1\nunfinished pass ann:fail,bo:fail,cy:pass,bo:fail a"
      return
    }

    restart_after(kill)
    expect send("cy", "FETCH") == "OK 0"
    give("bo", "crash", "a")
    expect send("team", "REPORT n")
      == "OK 1\nregression pass ann:fail,bo:fail,cy:pass,bo:fail,bo:crash a"
  })
}

test "a run that asks for no repeats finishes at the third answer" {
  with_server(() => {
    expect send("team", "CREATE n new old{each("", " repeats=0")}\nADD n 1\npass a\nSTART n")
      == "OK\nOK 1\nOK"
    give("ann", "fail", "a")
    give("bo", "fail", "a")
    give("cy", "pass", "a", "old")
    expect send("team", "REPORT n") == "OK 1\nregression pass ann:fail,bo:fail,cy:pass a"
  })
}

test "a CREATE can end only in a number of repeats from 0 to 10" {
  with_server(() => {
    expect send("team", "CREATE most new old repeats=10") == "OK"
    option = each(
      "repeats=11",
      "repeats=-1",
      "repeats=",
      "2",
      "repeats=+1",
      "tries=1",
      "",
      "repeats=1 repeats=1",
    )
    expect_closed("team", "CREATE n new old {option}", "ERR malformed")
  })
}

test "a run finishes at the first repeat that disagrees, or at the last, and no sooner" {
  line = each(
    "flaky pass ann:fail,bo:fail,bo:pass,bo:fail,bo:pass a",
    "flaky pass ann:fail,bo:pass,bo:pass a",
    "already_failing pass ann:fail,bo:fail,bo:fail,bo:timeout,bo:fail,bo:fail a",
    "unexpected_pass fail ann:pass,bo:pass,bo:fail,bo:pass,bo:pass,bo:pass a",
    "flaky fail ann:pass,bo:pass,bo:fail,bo:crash a",
    "flaky fail ann:crash,bo:crash,bo:fail,bo:fail a",
  )
  with_server(() => {
    [_, expected, answers, _] = line.words().list() else panic("a line has four words")
    start_run(["{expected} a"], repeats: 3)
    for step, answer in answers.split(',').list() {
      expect send("team", "REPORT n") == "ERR unfinished"
      [runner, outcome] = answer.split(':').list() else panic("an answer has two parts")
      give(runner, outcome, "a", if step == 2 { "old" } else { "new" })
    }

    expect send("team", "REPORT n") == "OK 1\n{line}"
  })
}

test "once the second runner has been silent for a lease, even the first may repeat a test" {
  with_server("--lease 2s", () => {
    start_run(["pass a"], repeats: 1)
    suspect_regression("a")
    expect send("ann", "FETCH") == "OK 0"
    wait(4s)
    give("ann", "fail", "a")
    expect send("team", "REPORT n") == "OK 1\nregression pass ann:fail,bo:fail,bo:pass,ann:fail a"
  })
}

test "doubt holds back a check, and not a repeat" {
  with_server("--strikes 1 --window 3", () => {
    expect send("cy", "FETCH") == "OK 0"
    start_run(["pass a"], repeats: 1)
    give("ann", "fail", "a")
    give("bo", "fail", "a")
    expect send("bo", "FETCH") == "OK 0"
    give("cy", "pass", "a", "old")
    expect send("cy", "FETCH") == "OK 0" and send("bo", "FETCH") == "OK 1 4 n new\na"
  })
}

test "repeats come before checks, and don't put their runner in doubt" {
  with_server("--strikes 2 --window 3", () => {
    start_run(["pass a", "pass b"], repeats: 2)
    expect send("ann", "FETCH") == "OK 1 1 n new\na" and send("cy", "FETCH") == "OK 1 2 n new\nb"
    expect send("ann", "RESULT 1 fail 20 a") == "OK"
    give("bo", "fail", "a")
    give("bo", "pass", "a", "old")
    give("bo", "fail", "a")
    expect send("cy", "RESULT 2 fail 20 b") == "OK"
    give("bo", "fail", "a")
    expect send("bo", "FETCH") == "OK 1 7 n new\nb"
  })
}

test "a set-aside runner's repeat is withdrawn, though it had made its test flaky" {
  with_server("--strikes 1 --lease 2s", () => {
    start_run(["pass a", "pass b"], repeats: 1)
    suspect_regression("a")
    wait(4s)
    give("cy", "pass", "a")
    expect send("team", "STATUS n").contains(" flaky=1 ")

    give("cy", "crash", "b")
    give("di", "pass", "b")
    give("di", "pass", "b", "old")
    expect send("team", "STATUS n")
      == "OK running tests=2 expected=0 regression=0 flaky=0 already_failing=0 unexpected_pass=0 unfinished=2 set_aside=cy"

    give("di", "fail", "a")
    give("di", "pass", "b")
    expect send("team", "REPORT n")
      == "OK 2\nregression pass ann:fail,bo:fail,bo:pass,di:fail a\nexpected pass di:pass b"
  })
}

test "a repeat that's lost is the last" {
  with_server(() => {
    start_run(["pass k"], repeats: 3)
    suspect_regression("k")
    lose("bo", "k", [4, 5, 6])
    expect send("team", "REPORT n") == "OK 1\nregression pass ann:fail,bo:fail,bo:pass,bo:lost k"
  })
}

test "a test that was lost on the current build isn't repeated" {
  with_server(() => {
    start_run(["pass k"], repeats: 3)
    lose("ann", "k", [1, 2, 3])
    give("bo", "fail", "k")
    give("bo", "pass", "k", "old")
    expect send("team", "REPORT n") == "OK 1\nregression pass ann:lost,bo:fail,bo:pass k"
  })
}

test "when runners fetch at once, only the second gets its repeat" {
  with_server(() => {
    start_run(["pass a"], repeats: 1)
    suspect_regression("a")
    expect fetch_at_once(["ann", "bo", "cy"]) == ["OK 0", "OK 1 4 n new\na", "OK 0"]
  })
}

test "whatever fails, a result that's sent twice counts as one repeat" {
  with_server(() => {
    start_run(["pass a"], repeats: 2)
    suspect_regression("a")
    expect send("bo", "FETCH") == "OK 1 4 n new\na"
    reply = simulate(() => send("bo", "RESULT 4 fail 20 a"))

    reconnect()
    second_reply = send("bo", "RESULT 4 fail 20 a")
    expect second_reply == "ERR stale" or (second_reply == "OK" and reply != "OK")
    give("bo", "pass", "a")
    expect send("team", "REPORT n") == "OK 1\nflaky pass ann:fail,bo:fail,bo:pass,bo:fail,bo:pass a"
  })
}
