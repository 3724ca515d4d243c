// Who may connect. A client's name and role come from its token, so one machine can't pass for two
// runners, and a runner that's set aside can't come back under another name.
import net
import server/auth
import server/auth_throttle
import server/config
import ./names { Name }
import ./rejection { Rejection }

pub type Client = team | runner(Name)

pub type Roster { team: config.Tokens, runners: config.Tokens }

pub fn Roster.from_env() -> Roster {
  team = config.tokens_from_env("TEAM_TOKENS")
  runners = config.tokens_from_env("RUNNER_TOKENS")
  if team.overlaps(runners) {
    fail config.exit_error(2, "TEAM_TOKENS and RUNNER_TOKENS have a token in common")
  }

  if runners.names().any(name => Name.of(name) is none) {
    fail config.exit_error(2, "a runner's name must be 1 to 64 letters, digits or any of - _ . +")
  }

  Roster { team, runners }
}

pub fn Roster.runner_count(self) -> Size { @runners.names().size }

pub fn Roster.has_runner(self, name: Name) -> Bool { @runners.has(name) }

pub fn Roster.identify(self, socket: net.Conn, token: Str) -> Client {
  // Both lists are searched in one attempt, since a miss in just one of them isn't a wrong guess.
  source = auth_throttle.from_conn(socket).unless_long_token_text(token)
  match auth_throttle.attempt(source, () => @owner_of(token)) {
    :valid(client) => client
    :invalid => fail Rejection.denied
    :try_later => fail Rejection.busy
  }
}

fn Roster.owner_of(self, token: Str) -> Client? {
  if auth.verify_token_text(token, @team) is not none { return :team }
  runner = try auth.verify_token_text(token, @runners)
  :runner(Name.of(runner.subject) else panic("the names were checked at startup"))
}
