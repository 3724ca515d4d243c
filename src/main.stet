// testqueue --listen HOST:PORT [--data DIR] [OPTIONS]
//
// A work queue for browser conformance tests. README.md describes the protocol, and the tokens that
// go in TEAM_TOKENS and RUNNER_TOKENS.
import cli
import net
import system
import tasks
import server/config
import server/listener
import server/saved_state
import ./access { Roster }
import ./chores
import ./policy { Count, Policy }
import ./state { database }
import ./talk

data Options is cli.Cli {
  listen: net.Address,        // where clients connect
  data: cli.File?,            // the folder that holds the queue (data by default)
  batch_time: Duration = 1m,  // how long a batch should take
  lease: Duration = 5m,       // how long a runner may be silent and keep its batch
  test_time: Duration = 30m,  // how long a runner may send no result and keep its batch
  strikes: Count = 10,        // the sum of a window's strikes that sets a runner aside
  window: Count = 30,         // how many of a runner's answers in a row make a window
}

fn policy_for(options: Options, roster: Roster) -> Policy {
  pool_size = Count.of(roster.runner_count())
    else fail config.exit_error(2, "RUNNER_TOKENS must name 1 to 1,000,000 runners")
  if options.lease < 1s { fail config.exit_error(2, "--lease must be at least 1s") }
  if options.test_time < 1s { fail config.exit_error(2, "--test-time must be at least 1s") }
  if options.window < options.strikes {
    fail config.exit_error(2, "--window must be at least --strikes")
  }

  Policy {
    pool_size,
    batch_time: options.batch_time,
    lease: options.lease,
    test_time: options.test_time,
    strikes: options.strikes,
    window: options.window,
  }
}

fn run_listener(address: net.Address, roster: Roster, policy: Policy) {
  has_listened = listener.serve(
    address.host,
    address.port,
    talk.options,
    port => Console.line("listening on {address.line_with_port(port)}"),
    connection => talk.handle_connection(edit connection, roster, policy),
    talk.send_goodbye,
    background: () => chores.run(policy),
  )
  if not has_listened { tasks.quit(1) }
}

// The exit code is 2 for a bad setting, 3 if the data is in use, 4 if it's damaged, and 1 for any
// other failure.
fn main() {
  system.private_file_modes()  // so that this machine's other users can't read what it saves
  options = cli.read<Options>("testqueue")
  roster = Roster.from_env()
  policy = policy_for(options, roster)
  folder: Path = options.data?.path() else "data"
  with saved_state.Store = database.open_in(folder) {
    database.upkeep().run(() => run_listener(options.listen, roster, policy))
  }
}
