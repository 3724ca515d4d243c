// The life of a run, and what survives when the disk fails.
import server/scenarios { power_loss, set_disk_fault, wait, write_bytes }
import /src/main {
  expect_closed, load_run, reconnect, restart_after, send, start_run, token_of, with_server,
}

with scenarios

// ## Runs

test "a run that's stopped reports each of its tests as unfinished" {
  with_server(() => {
    start_run(["pass dom/b.html?name=é b", "crash dom/a.html"])
    expect send("team", "REPORT n") == "ERR unfinished"
    expect send("team", "STOP n") == "OK"
    expect send("team", "STATUS n")
      == "OK finished tests=2 expected=0 regression=0 flaky=0 already_failing=0 unexpected_pass=0 unfinished=2 set_aside=-"
    expect send("team", "REPORT n")
      == "OK 2\nunfinished crash - dom/a.html\nunfinished pass - dom/b.html?name=é b"
  })
}

test "a run that's stopped before it starts can't be started, and reports in the order of bytes" {
  with_server(() => {
    load_run(["pass é", "pass a/9", "pass a/10", "pass a b", "pass Z"])
    expect send("team", "STOP n\nSTOP n\nSTART n") == "OK\nOK\nERR started"
    lines = ["Z", "a b", "a/10", "a/9", "é"].map(test => "unfinished pass - {test}")
    expect send("team", "REPORT n") == "OK 5\n{lines.join("\n")}"
  })
}

// Creates the run "big" with this many tests, and stops it. Returns the lines of its report.
fn stop_big_run(size: Size, padding: Size = 0) -> List<Text> {
  tests = List.filled_by(size, i => "{"_".repeat(padding)}{i.zero_pad(4)}")
  expect send("team", "CREATE big new old") == "OK"
  submissions = tests.reversed().map(test => "pass {test}").join("\n")
  expect send("team", "ADD big {size}\n{submissions}") == "OK {size}"
  expect send("team", "STOP big") == "OK"
  tests.map(test => "unfinished pass - {test}")
}

test "a report of several pages has each test once" {
  with_server(() => {
    lines = stop_big_run(each(400, 401))
    expect send("team", "REPORT big") == "OK {lines.size}\n{lines.join("\n")}"
  })
}

test "a report whose run is dropped while it's being sent is cut off" {
  with_server(() => {
    lines = stop_big_run(600, padding: 1_000)
    expect send("slow", "AUTH {token_of("team")}") == "OK team"

    // The slow disk holds the replies back until this client has stopped reading.
    set_disk_fault(:slow(2s))
    expect write_bytes("slow", "CREATE other new old\nREPORT big\n", 1s).bytes().is_empty()
    set_disk_fault(:ok)
    wait(5s)
    expect send("team", "DROP big") == "OK"

    rest = write_bytes("slow", "", 10s)
    received = rest.bytes()
    whole = "OK\nOK 600\n{lines.join("\n")}\n"
    expect rest.is_closed() and 0 < received.size < whole.size and whole.bytes.starts_with(received)
  })
}

test "an ADD may be repeated, but one that conflicts or comes late adds nothing" {
  with_server(() => {
    expect send("team", "CREATE n new old") == "OK"
    for _ in 0..2 { expect send("team", "ADD n 2\npass a\npass a") == "OK 1" }

    expect send("team", "ADD n 2\npass b\nfail a") == "ERR conflict"
    expect send("team", "ADD n 0") == "OK 1"
    expect send("team", "START n") == "OK"
    expect send("team", "START n") == "ERR started"
    expect send("team", "ADD n 1\npass c") == "ERR started"
  })
}

test "a malformed ADD closes the connection" {
  with_server(() => {
    rest = each("1001", "-1", "1\nmaybe a", "1\npass", "1\npass  a", "1\npass a\tb", "2\npass a")
    expect_closed("team", "ADD n {rest}", "ERR malformed")
  })
}

test "a run's name may have 64 letters, and a test's 1,024 bytes" {
  with_server(() => {
    (run, test) = ("r".repeat(64), "é".repeat(512))
    exchanges: [(Text, Str)] = [
      ("CREATE {run} new old", "OK"),
      ("CREATE {run}r new old", "ERR malformed"),
      ("ADD {run} 1\npass {test}", "OK 1"),
      ("ADD {run} 2\npass b\npass x{test}", "ERR malformed"),
      ("ADD {run} 0", "OK 1"),
    ]
    for (request, reply) in exchanges {
      expect send("team", request) == reply
      reconnect()
    }
  })
}

test "an ADD has a minute for all of its lines to arrive" {
  with_server(() => {
    load_run([])
    expect send("deputy", "AUTH {token_of("team")}") == "OK team"
    expect write_bytes("team", "ADD n 2\npass a\n", 100ms).bytes().is_empty()
    expect write_bytes("deputy", "ADD n 3\npass c\n", 100ms).bytes().is_empty()

    wait(40s)
    expect send("team", "pass b") == "OK 2"
    early = write_bytes("deputy", "pass d\n", 100ms)
    expect early.bytes().is_empty() and not early.is_closed()

    wait(30s)
    late = write_bytes("deputy", "", 100ms)
    expect late.bytes().is_empty() and late.is_closed()
    expect send("team", "ADD n 0") == "OK 2"
  })
}

test "a finished run can be dropped, and its name used again" {
  with_server(() => {
    start_run(["pass a"])
    expect send("team", "DROP n") == "ERR unfinished"
    for request in ["STOP n", "DROP n"] { expect send("team", request) == "OK" }
    expect send("team", "REPORT n") == "ERR missing"
    start_run(["fail a"])
  })
}

test "dropping a large run goes on after a crash" {
  with_server(() => {
    expect send("team", "CREATE big new old") == "OK"
    for part in 1..=3 {
      tests = List.filled_by(700, i => "pass {part}/{i}").join("\n")
      expect send("team", "ADD big 700\n{tests}") == "OK {700 * part}"
    }

    expect send("team", "STOP big\nDROP big\nREPORT big") == "OK\nOK\nERR missing"
    restart_after(power_loss)
    wait(2s)
    expect send("team", "CREATE big newer new\nADD big 0") == "OK\nOK 0"
  })
}

test "a build can't be compared with itself" {
  with_server(() => { expect send("team", "CREATE n new new") == "ERR same_build" })
}

test "a run with no tests finishes at once" {
  with_server(() => {
    for request in ["CREATE empty new old", "START empty"] { expect send("team", request) == "OK" }
    expect send("team", "REPORT empty") == "OK 0"
  })
}

test "a run that doesn't exist is missing" {
  with_server(() => {
    for request in ["ADD x 1\npass a", "START x", "STOP x", "DROP x", "STATUS x", "REPORT x"] {
      expect send("team", request) == "ERR missing"
    }
  })
}

// ## Saving

test "a run that was confirmed survives a power failure" {
  with_server(() => {
    expect send("team", "CREATE n new old") == "OK"
    restart_after(power_loss)
    expect send("team", "CREATE n newer new") == "ERR exists"
  })
}

test "a write that can't be saved isn't confirmed" {
  with_server(() => {
    set_disk_fault(:full)
    expect send("team", "CREATE n new old") == "ERR down"
    set_disk_fault(:ok)
    reconnect()
    expect send("team", "CREATE n new old") == "OK"
  })
}

// This runs many times, each with a different fault inside `simulate`: a crash, a power loss, a
// full disk or a failed sync, at each write and sync in turn.
test "whatever fails, a confirmed result is kept, and a repeated one counts once" {
  // `simulate` gives the server a minute to recover from a fault, which the lease has to outlast.
  with_server(() => {
    start_run(["pass a"])
    expect send("ann", "FETCH") == "OK 1 1 n new\na"
    reply = simulate(() => send("ann", "RESULT 1 fail 20 a"))

    reconnect()
    repeat_reply = send("ann", "RESULT 1 fail 20 a")
    expect repeat_reply == "ERR stale" or (repeat_reply == "OK" and reply != "OK")
    expect send("team", "STOP n\nREPORT n") == "OK\nOK 1\nunfinished pass ann:fail a"
  })
}
