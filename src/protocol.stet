// Parses lines into requests. README.md describes the protocol.
import ./names { Name, TestName }
import ./rejection { Rejection }
import ./results { Result }
import ./runs { Submission }
import ./trials { GivenOutcome, Millis, Outcome, Repeats }

// The number of tests in one ADD, each on a line of its own.
pub type AddCount = Int where 0 <= it <= 1_000

pub type TeamRequest =
  | create(run: Name, build: Name, previous_build: Name, repeats: Repeats)
  | add(run: Name, count: AddCount)
  | start(run: Name)
  | aside(run: Name, runner: Name)
  | stop(run: Name)
  | drop(run: Name)
  | status(run: Name)
  | report(run: Name)

pub type RunnerRequest = fetch | record(Result) | renew(batch: Int)

// Returns the token in a connection's first line.
pub fn parse_sign_in(line: [u8]) -> Text {
  parse_text(line).strip_prefix("AUTH ") else fail Rejection.malformed
}

pub fn parse_team_request(line: [u8]) -> TeamRequest {
  match parse_text(line).split(' ').list()[..] {
    ["CREATE", run, build, previous_build] =>
      :create(parse_name(run), parse_name(build), parse_name(previous_build), 0)
    ["CREATE", run, build, previous_build, option] =>
      :create(parse_name(run), parse_name(build), parse_name(previous_build), parse_repeats(option))
    ["ADD", run, count] =>
      :add(parse_name(run), AddCount.of(parse_number(count)) else fail Rejection.malformed)
    ["START", run] => :start(parse_name(run))
    ["ASIDE", run, runner] => :aside(parse_name(run), parse_name(runner))
    ["STOP", run] => :stop(parse_name(run))
    ["DROP", run] => :drop(parse_name(run))
    ["STATUS", run] => :status(parse_name(run))
    ["REPORT", run] => :report(parse_name(run))
    else => fail Rejection.malformed
  }
}

pub fn parse_runner_request(line: [u8]) -> RunnerRequest {
  words = parse_text(line).split(' ').list()
  match words[..] {
    ["FETCH"] => :fetch
    ["RENEW", batch] => :renew(parse_number(batch))
    ["RESULT", batch, outcome, duration, ..] => :record(Result {
      batch: parse_number(batch),
      test: parse_test_name(words[4..].join(" ")),
      outcome: parse_outcome(outcome),
      duration: Millis.of(parse_number(duration)) else fail Rejection.malformed,
    })
    else => fail Rejection.malformed
  }
}

// Parses one of the lines that follow an ADD.
pub fn parse_submission(line: [u8]) -> Submission {
  (expected, test) = split_word(parse_text(line))
  Submission { test: parse_test_name(test), expected: parse_outcome(expected) }
}

// Returns the first word, and all that follows its space.
fn split_word(text: Str) -> (Str, Str) {
  (word, rest) = text.cut(' ')
  (word, rest else fail Rejection.malformed)
}

fn parse_text(line: [u8]) -> Str { line.utf8() else fail Rejection.malformed }

fn parse_name(word: Str) -> Name { Name.of(word) else fail Rejection.malformed }

fn parse_test_name(text: Str) -> TestName { TestName.of(text) else fail Rejection.malformed }

fn parse_number(word: Str) -> Int { word.parse_digits(10) else fail Rejection.malformed }

fn parse_repeats(word: Str) -> Repeats {
  count = word.strip_prefix("repeats=") else fail Rejection.malformed
  Repeats.of(parse_number(count)) else fail Rejection.malformed
}

fn parse_outcome(word: Str) -> GivenOutcome {
  outcome = Outcome.from_name(word) else fail Rejection.malformed
  GivenOutcome.of(outcome) else fail Rejection.malformed
}
