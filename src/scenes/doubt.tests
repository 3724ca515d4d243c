// How checks are kept from runners that are surprised too often.
import server/scenarios { kill, move_clock, set_disk_fault, wait }
import /src/main { fetch_at_once, passing, restart_after, send, start_run, with_server, work }

with scenarios

// Ann is dealt a and Bo is dealt b, and both give this outcome.
fn surprise_ann_and_bo(outcome: Str) {
  expect send("ann", "FETCH") == "OK 1 1 n new\na"
  expect send("bo", "FETCH") == "OK 1 2 n new\nb"
  expect send("ann", "RESULT 1 {outcome} 20 a") == "OK"
  expect send("bo", "RESULT 2 {outcome} 20 b") == "OK"
}

test "two runners that crash everything don't check each other, even after a restart" {
  with_server("--strikes 1 --window 3", () => {
    start_run(["pass a", "pass b"], waiting: ["cy"])
    surprise_ann_and_bo("crash")
    expect send("ann", "FETCH") == "OK 0" and send("bo", "FETCH") == "OK 0"
    expect send("cy", "FETCH") == "OK 1 3 n new\na"

    restart_after(kill)
    expect send("ann", "FETCH") == "OK 0"

    expect send("cy", "RESULT 3 pass 20 a") == "OK"
    while work("cy", "pass") > 0 {}
    expect send("team", "STATUS n")
      == "OK finished tests=2 expected=2 regression=0 flaky=0 already_failing=0 unexpected_pass=0 unfinished=0 set_aside=ann,bo"
    expect send("team", "REPORT n") == "OK 2\nexpected pass cy:pass a\nexpected pass cy:pass b"
  })
}

test "doubted runners wait for a silent one for just a lease, however the clock is set" {
  with_server("--strikes 1 --window 3 --lease 2s", () => {
    has_cy_asked = each(true, false)
    start_run(["pass a", "pass b"], waiting: if has_cy_asked { ["cy"] } else { [] })
    surprise_ann_and_bo("fail")
    if has_cy_asked {
      move_clock(each(0s, -24h, 24h))
      expect send("ann", "FETCH") == "OK 0"
      wait(each(1_500ms, 4s))
    }

    expect send("ann", "FETCH\nRESULT 3 fail 20 b") == "OK 1 3 n new\nb\nOK"
    regressions: [Text] = ["a", "b"]
    while work("ann", "pass", regressions) + work("bo", "pass", regressions) > 0 {}
    expect send("team", "REPORT n")
      == "OK 2\nregression pass ann:fail,bo:fail,bo:pass a\nregression pass bo:fail,ann:fail,ann:pass b"
  })
}

test "a doubted runner still gets first tries, and they can clear it" {
  with_server("--strikes 1 --window 2", () => {
    start_run(passing("a b c d"), waiting: ["cy"])
    surprise_ann_and_bo("fail")
    expect send("ann", "FETCH\nRESULT 3 pass 20 c") == "OK 1 3 n new\nc\nOK"
    expect send("ann", "FETCH\nRESULT 4 pass 20 d") == "OK 1 4 n new\nd\nOK"
    expect send("ann", "FETCH") == "OK 1 5 n new\nb"
  })
}

test "when doubted runners and a trusted one fetch at once, only that one gets a check" {
  with_server("--strikes 1 --window 3", () => {
    start_run(["pass a", "pass b"], waiting: ["cy"])
    surprise_ann_and_bo("crash")
    expect fetch_at_once(["ann", "bo", "cy"]) == ["OK 0", "OK 0", "OK 1 3 n new\na"]
  })
}

test "asking for work in vain needs no disk" {
  with_server(() => {
    // A new store's first change always writes.
    expect send("team", "CREATE n new old") == "OK"
    set_disk_fault(:error, optional: true)
    expect send("ann", "FETCH") == "OK 0"
  })
}
