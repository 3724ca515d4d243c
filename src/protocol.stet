// Parses lines into requests. README.md describes the protocol.
import ./names { Name }
import ./rejection { Rejection }

pub type TeamRequest = create(run: Name, build: Name, previous_build: Name)

// Returns the token in a connection's first line.
pub fn parse_sign_in(line: [u8]) -> Text {
  parse_text(line).strip_prefix("AUTH ") else fail Rejection.malformed
}

pub fn parse_team_request(line: [u8]) -> TeamRequest {
  match parse_text(line).split(' ').list()[..] {
    ["CREATE", run, build, previous_build] =>
      :create(parse_name(run), parse_name(build), parse_name(previous_build))
    else => fail Rejection.malformed
  }
}

fn parse_text(line: [u8]) -> Str { line.utf8() else fail Rejection.malformed }

fn parse_name(word: Str) -> Name { Name.of(word) else fail Rejection.malformed }
