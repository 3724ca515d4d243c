// What runners may ask, and what they are told.
import random
import tasks
import server/scenarios
import /src/main { expect_closed, fetch_at_once, runners, send, start_run, with_server }

with scenarios

// ## Runners

test "a failure that's confirmed, and that passes on the previous build, is a regression" {
  with_server(() => {
    start_run(["pass a b"])
    expect send("ann", "FETCH") == "OK 1 1 n new\na b"
    expect send("ann", "RESULT 1 fail 20 a b") == "OK"
    expect send("ann", "FETCH") == "OK 0"
    expect send("bo", "FETCH") == "OK 1 2 n new\na b"
    expect send("bo", "RESULT 2 crash 20 a b") == "OK"
    expect send("cy", "FETCH") == "OK 1 3 n old\na b"
    expect send("team", "REPORT n") == "ERR unfinished"
    expect send("cy", "RESULT 3 pass 20 a b") == "OK"
    expect send("team", "REPORT n") == "OK 1\nregression pass ann:fail,bo:crash,cy:pass a b"
  })
}

test "a malformed result closes the connection" {
  with_server(() => {
    rest =
      each("1 pass 20", "1 pass a", "1 pass -1 a", "1 pass 604800001 a", "x pass 20 a", "1 ok 20 a")
    expect_closed("ann", "RESULT {rest}", "ERR malformed")
  })
}

test "the team can't answer as a runner" {
  with_server(() => expect_closed("team", "FETCH", "ERR malformed"))
}

test "when runners fetch at once, only one gets the test" {
  with_server(() => {
    start_run(["pass a"])
    expect fetch_at_once(runners).sorted() == ["OK 0", "OK 0", "OK 0", "OK 1 1 n new\na"]
  })
}

test "when a result races with a STOP, it's in the report exactly if it was confirmed" {
  with_server(() => {
    start_run(["pass a"])
    expect send("ann", "FETCH") == "OK 1 1 n new\na"
    (reply, _) = simulate(only: [], () => {
      tasks.all(() => send("ann", "RESULT 1 pass 20 a"), () => send("team", "STOP n"))
    })

    expect (reply, send("team", "REPORT n")) is ("OK", "OK 1\nexpected pass ann:pass a")
      | ("ERR expired", "OK 1\nunfinished pass - a")
  })
}

// ## What a runner is told

const outcomes: List<Text> = ["pass", "fail", "crash", "timeout", "error"]

// Plays a run in which test i is expected to have `outcomes[expected[i]]`, and returns every reply
// to a runner. The seed decides who asks for what, and which results are unexpected.
fn replies_to_runners(expected: [Size], seed: u64) -> List<Text> {
  var replies = List<Text>(), rng = random.new(seed)
  with_server("--strikes 2", () => {
    tests = List.filled_by(expected.size, i => "{outcomes[expected[i]]} {i}")
    start_run(tests)
    for _ in 0..16 {
      runner = ["ann", "bo", "cy"][rng.below(3)]
      deal = send(runner, "FETCH")
      replies.push(deal)
      lines = deal.lines()
      batch = lines[0].words().get(2) else continue

      // Besides its own tests, it answers one that it may not have.
      dealt = lines[1..].map(test => test.to_int() else panic("a test's name is a number"))
      for test in dealt + [rng.below(expected.size)] {
        is_surprise = rng.below(4) < if runner == "cy" { 3 } else { 1 }
        outcome = outcomes[(expected[test] + if is_surprise { 1 } else { 0 }) % outcomes.size]
        replies.push(send(runner, "RESULT {batch} {outcome} 20 {test}\nRENEW {batch}"))
      }
    }
  })

  replies
}

test "the runners are sent the same bytes whichever outcomes are expected" (seed: u64) {
  expect replies_to_runners([0; 12], seed)
    == replies_to_runners([0, 1, 2, 3, 4, 4, 3, 2, 1, 1, 0, 2], seed)
}

test "a check on the current build is sent the same bytes as a first try" {
  with_server(() => {
    start_run(["{each(outcomes[..4])} a"])
    expect send("ann", "FETCH") == "OK 1 1 n new\na"
    is_check = each(true, false)
    if is_check { expect send("ann", "RESULT 1 error 20 a") == "OK" }
    expect send("ann", "FETCH") == "OK 0"

    expect send("bo", "FETCH") == "OK 1 2 n new\na"
    expect send("bo", "RENEW 2\nRESULT 2 pass 20 b\nRESULT 1 pass 20 a")
      == "OK\nERR stale\nERR expired"
    expect send("bo", "RESULT 2 {each("pass", "fail")} 20 a") == "OK"
  })
}
