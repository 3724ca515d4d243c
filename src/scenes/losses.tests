// What becomes of a test whose runner keeps losing it.
import server/scenarios { power_loss, wait }
import /src/main {
  expect_closed, fetch_at_once, give, lose, restart_after, send, start_run, with_server, work,
}

with scenarios

// ## Tests that kill machines

test "a test that kills two machines, and passes on the previous build, is a regression" {
  with_server(() => {
    start_run(["pass k"])
    lose("ann", "k", [1, 2, 3])
    expect send("ann", "FETCH") == "OK 0"
    lose("bo", "k", [4, 5, 6])
    expect send("bo", "FETCH\nRESULT 7 pass 20 k") == "OK 1 7 n old\nk\nOK"
    expect send("team", "REPORT n") == "OK 1\nregression pass ann:lost,bo:lost,bo:pass k"
  })
}

test "a test that only one machine loses is flaky, and a strike against that machine" {
  (flags, line) =
    each(("", "flaky pass ann:lost,bo:pass,bo:pass k"), ("--strikes 1", "expected pass bo:pass k"))
  with_server(flags, () => {
    start_run(["pass k"])
    lose("ann", "k", [1, 2, 3])
    expect send("ann", "FETCH") == "OK 0"
    while work("bo", "pass") > 0 {}
    expect send("team", "REPORT n") == "OK 1\n{line}"
    expect send("team", "STATUS n").ends_with(if flags == "" { "=-" } else { " set_aside=ann" })
  })
}

test "only the server can say that a test was lost" {
  with_server(() => {
    expect send("team", "CREATE n new old") == "OK"
    (client, request) = each(("ann", "RESULT 1 lost 5 k"), ("team", "ADD n 1\nlost k"))
    expect_closed(client, request, "ERR malformed")
  })
}

test "a test is lost when its third lease runs out, whatever restarts come between" {
  with_server("--lease 2s", () => {
    start_run(["pass k"])
    for batch in 1..=3 {
      expect send("ann", "FETCH") == "OK 1 {batch} n new\nk"
      restart_after(power_loss)
      wait(4s)
    }

    expect send("team", "STOP n\nREPORT n") == "OK\nOK 1\nunfinished pass ann:lost k"
  })
}

test "a withdrawal leaves a test its losses" {
  with_server(() => {
    start_run(["pass k"])
    give("ann", "fail", "k")
    lose("bo", "k", [2, 3])
    expect send("team", "ASIDE n ann") == "OK"
    lose("cy", "k", [4])
    expect send("team", "STOP n\nREPORT n") == "OK\nOK 1\nunfinished pass cy:lost k"
  })
}

// ## Machines that keep rebooting

test "a runner stays steady if the test that it left unanswered had been called off" {
  with_server(() => {
    start_run(["pass a", "pass k"])
    give("ann", "fail", "a")
    expect send("cy", "FETCH") == "OK 1 2 n new\na"
    expect send("team", "ASIDE n ann") == "OK"
    give("bo", "pass", "a")
    lose("di", "k", [4, 5])
    give("cy", "pass", "k")
    expect send("team", "REPORT n") == "OK 2\nexpected pass bo:pass a\nexpected pass cy:pass k"
  })
}

test "an unsteady runner leaves a twice-lost test to a steady one, even across a restart" {
  with_server(() => {
    start_run(["pass k"])
    give("bo", "fail", "k")
    give("cy", "fail", "k")
    lose("ann", "k", [3, 4], "old")
    if each(true, false) { restart_after(power_loss) }

    expect send("ann", "FETCH") == "OK 0"
    give("cy", "pass", "k", "old")
    expect send("team", "REPORT n") == "OK 1\nregression pass bo:fail,cy:fail,cy:pass k"
  })
}

test "a test is still lost when no steady runner could take it" {
  with_server(() => {
    start_run(["pass k"])
    lose("ann", "k", [1, 2, 3])
    lose("bo", "k", [4, 5, 6])
    give("cy", "pass", "k", "old")
    expect send("team", "REPORT n") == "OK 1\nregression pass ann:lost,bo:lost,cy:pass k"
  })
}

test "when runners fetch at once, only the steady one gets a twice-lost test" {
  with_server(() => {
    start_run(["pass k"], waiting: ["cy"])
    lose("ann", "k", [1])
    lose("bo", "k", [2])
    expect fetch_at_once(["ann", "bo", "cy"]) == ["OK 0", "OK 0", "OK 1 3 n new\nk"]
  })
}
