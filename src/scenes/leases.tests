// When a runner that is silent or stuck loses its batch.
import server/scenarios { kill, move_clock, power_loss, wait }
import /src/main { numbered, passing, restart_after, send, start_run, with_server }

with scenarios

const short_lease = 30s

// ## Leases

test "a silent runner's unanswered tests go to another, and its late result doesn't count" {
  with_server("--lease {short_lease}", () => {
    start_run(passing("a b c d e f g h"))
    expect send("ann", "FETCH") == "OK 2 1 n new\na\nb"
    expect send("ann", "RESULT 1 pass 20 a") == "OK"
    wait(short_lease + 2s)
    expect send("ann", "RESULT 1 fail 20 b") == "ERR expired"
    expect send("bo", "FETCH") == "OK 1 2 n new\nb"
  })
}

test "a result or a RENEW keeps a batch for another lease" {
  with_server("--lease {short_lease}", () => {
    start_run(passing("a b c d e f g h"))
    expect send("ann", "FETCH") == "OK 2 1 n new\na\nb"
    for request in ["RENEW 1", "RESULT 1 pass 20 a", "RENEW 1", "RESULT 1 pass 20 b"] {
      wait(short_lease - 2s)
      expect send("ann", request) == "OK"
    }

    expect send("bo", "RENEW 1") == "ERR expired"
  })
}

test "a runner whose result is stale has still been heard from" {
  with_server("--lease {short_lease}", () => {
    start_run(passing("a b c d e f g h"))
    expect send("ann", "FETCH\nRESULT 1 pass 20 a") == "OK 2 1 n new\na\nb\nOK"
    wait(short_lease - 2s)
    expect send("ann", "RESULT 1 pass 20 a") == "ERR stale"
    wait(short_lease - 2s)
    expect send("ann", "RESULT 1 pass 20 b") == "OK"
  })
}

test "a dead runner's test is queued again, even if the clock was set back" {
  with_server("--lease {short_lease}", () => {
    start_run(["pass a"])
    expect send("ann", "FETCH") == "OK 1 1 n new\na"
    step_back = each(24h, 2m, 50s)
    move_clock(-step_back)

    // The store's time stands still through a step of up to a minute.
    wait(short_lease + 3s + if step_back <= 1m { step_back } else { 0s })
    expect send("bo", "FETCH") == "OK 1 2 n new\na"
  })
}

// What happens after a pause. Only the first three are Ann speaking of her batch.
type LeaseStep =
  | renew
  | next_result
  | unknown_result
  | other_batch
  | nothing
  | clock_set_back
  | outage

type LeaseSteps = List<LeaseStep> where it.size <= 8

test "a runner loses its batch exactly when it has been silent, or sent no result, for too long" (
  steps: LeaseSteps,
  is_strict: Bool,
) {
  test_time = if is_strict { 50s } else { 30m }
  with_server("--lease {short_lease} --test-time {test_time}", () => {
    start_run(numbered(40))
    expect send("ann", "FETCH").starts_with("OK 10 1 n new\n00\n")

    pause = 20s  // A lease outlasts one of these, and not two.
    var silence = 0s, since_result = 0s, uptime = 0s, answered = 0, has_ended = false
    for step in steps + [:renew] {
      wait(pause)
      silence += pause
      since_result += pause
      uptime += pause
      if uptime > short_lease and (silence > short_lease or since_result > test_time) {
        has_ended = true
      }

      (request, reply) = match step {
        :nothing => continue
        :clock_set_back => {
          // Nobody can tell how long she has been silent or stuck then, so both times start again.
          move_clock(-1h)
          silence = 0s
          since_result = 0s
          continue
        }
        :outage => {
          restart_after(kill, downtime: pause)
          silence += pause
          since_result += pause
          uptime = 0s
          continue
        }
        :other_batch => {
          expect send("ann", "RENEW 2\nRESULT 2 pass 20 00") == "ERR expired\nERR expired"
          continue
        }
        :renew => ("RENEW 1", "OK")
        :next_result => ("RESULT 1 pass 20 {answered.zero_pad(2)}", "OK")
        :unknown_result => ("RESULT 1 pass 20 unknown", "ERR stale")
      }

      if has_ended {
        expect send("ann", request) == "ERR expired"
        expect send("bo", "FETCH").lines()[1] == answered.zero_pad(2)
        return
      }

      expect send("ann", request) == reply
      silence = 0s
      if step is not :renew { since_result = 0s }
      if step is :next_result { answered += 1 }
    }
  })
}

test "a batch of a dropped run doesn't come back to life in the next run of that name" {
  with_server("--lease {short_lease}", () => {
    start_run(["pass a"])
    expect send("ann", "FETCH") == "OK 1 1 n new\na"
    expect send("team", "STOP n\nDROP n") == "OK\nOK"
    start_run(["pass a"])
    expect send("ann", "RENEW 1\nRESULT 1 pass 20 a") == "ERR expired\nERR expired"
  })
}

test "a runner keeps its batch through a long outage of the server" {
  with_server("--lease {short_lease}", () => {
    start_run(["pass a"])
    expect send("ann", "FETCH") == "OK 1 1 n new\na"
    restart_after(power_loss, downtime: 1h)
    wait(short_lease - 2s)
    expect send("ann", "RESULT 1 pass 20 a") == "OK"
  })
}

// ## Runners that hang

test "a runner that only sends RENEW loses its batch after half an hour" {
  with_server(() => {
    start_run(["pass a"])
    expect send("ann", "FETCH") == "OK 1 1 n new\na"
    for _ in 0..7 {
      wait(4m + 15s)
      expect send("ann", "RENEW 1") == "OK"
    }

    wait(20s)
    expect send("ann", "RENEW 1") == "ERR expired"
  })
}

test "a runner that hangs loses its batch, and one that sends results keeps its own" {
  with_server("--lease 2s --test-time 4s", () => {
    start_run(passing("a b c d e f g h i j k l"))
    expect send("ann", "FETCH") == "OK 3 1 n new\na\nb\nc"
    expect send("bo", "FETCH") == "OK 2 2 n new\nd\ne"
    for second in 1..=7 {
      wait(750ms)  // Each request takes another tenth of a second.
      reply = send("ann", "RENEW 1")
      if second <= 3 { expect reply == "OK" }
      if second >= 6 { expect reply == "ERR expired" }

      expect send("bo", "RENEW 2") == "OK"
      if second == 3 { expect send("bo", "RESULT 2 pass 20 d") == "OK" }
      if second == 6 { expect send("bo", "RESULT 2 pass 20 e") == "OK" }
    }

    expect send("cy", "FETCH") == "OK 2 3 n new\na\nb"
  })
}

test "a test time that's shorter than the lease holds from the start, except across a restart" {
  with_server("--test-time 2s", () => {
    start_run(["pass a", "pass b"])
    expect send("ann", "FETCH") == "OK 1 1 n new\na"
    restart_after(kill)
    expect send("bo", "FETCH") == "OK 1 2 n new\nb"
    wait(4s)
    expect send("ann", "RENEW 1") == "OK" and send("bo", "RENEW 2") == "ERR expired"
  })
}

test "a test that hangs its runner three times is lost" {
  with_server("--test-time 1s", () => {
    start_run(["pass k"])
    for batch in 1..=3 {
      expect send("ann", "FETCH") == "OK 1 {batch} n new\nk"
      wait(3s)
    }

    expect send("team", "STOP n\nREPORT n") == "OK\nOK 1\nunfinished pass ann:lost k"
  })
}
