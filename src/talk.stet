// Handles one connection. A write gets its reply only once it's on disk, and a read sees only
// what's on disk.
import error
import net
import tasks
import server/listener
import server/rules
import server/saved_state
import ./access { Client, Roster }
import ./changes { change, make_room }
import ./dealing
import ./leases
import ./memory
import ./names { Name }
import ./policy { Policy }
import ./protocol
import ./rejection { Rejection }
import ./report
import ./results
import ./runs
import ./state { database, State }
import ./suspects

const max_line_size = 2_048
const report_page_size = 200

pub const options: listener.Options = listener.Options {
  idle_timeout: 10m,
  request_read_timeout: 1m,
  shutdown_timeout: 4s,
  files_per_connection: 0,
}

pub fn handle_connection(edit connection: listener.Connection, roster: Roster, policy: Policy) {
  // **Roles.** A runner acts only as the one whose token it gave, and only the team manages runs.
  claim before dealing.fetch(_, _, runner, _, _) { Roster.identify returned :runner(runner) }
  claim before leases.renew(_, runner, _, _, _) { Roster.identify returned :runner(runner) }
  claim before results.record(_, _, runner, _, _) { Roster.identify returned :runner(runner) }
  claim before serve_team(_, _, _, _) { Roster.identify returned :team }
  claim Roster.identify.calls.size <= 1
  claim never uses runs.create except [serve_team]
  claim never uses runs.add except [serve_team]
  claim never uses runs.start except [serve_team]
  claim never uses suspects.set_aside_by_hand except [serve_team]
  claim never uses runs.stop except [serve_team]
  claim never uses runs.drop except [serve_team]
  claim never uses report.status except [serve_team]
  claim never uses report.Reader.new except [serve_team]

  connection.mark_idle()  // A shutdown doesn't wait for a connection that is between requests.
  client = sign_in(edit connection, roster) catch Rejection(reason) {
    return connection.send("ERR {reason.name}\n")
  }

  loop {
    connection.mark_idle()
    serve_request(edit connection, client, roster, policy) catch e {
      match e {
        Rejection(reason) => {
          connection.send("ERR {reason.name}\n")
          if reason.closes { return }
        }
        listener.EndReason(reason) => fail reason
        error.Error(failure) => {
          Log.line("can't save a change: {failure}")
          return connection.send("ERR down\n")
        }
      }
    }
  }
}

fn sign_in(edit connection: listener.Connection, roster: Roster) -> Client {
  token = protocol.parse_sign_in(connection.read_line(max_line_size))
  client = roster.identify(connection.socket, token)
  connection.send(match client {
    :team => "OK team\n"
    :runner(name) => "OK runner {name}\n"
  })

  client
}

fn serve_request(
  edit connection: listener.Connection,
  client: Client,
  roster: Roster,
  policy: Policy,
) {
  // A runner is sent the reply that was made for it.
  claim after serve_runner(_, _, _) returned reply { listener.Connection.send(_, reply) called }

  line = connection.read_line(max_line_size)
  match client {
    :team => serve_team(edit connection, protocol.parse_team_request(line), roster, policy)
    :runner(name) =>
      connection.send(serve_runner(name, protocol.parse_runner_request(line), policy))
  }
}

fn serve_team(
  edit connection: listener.Connection,
  request: protocol.TeamRequest,
  roster: Roster,
  policy: Policy,
) {
  claim before runs.create(_, run, build, previous_build, repeats) {
    request == :create(run, build, previous_build, repeats)
  }

  // An ADD stores every line that was read for it, and no change is confirmed until it's saved.
  claim before runs.add(_, run, submissions) {
    request is :add(named, count)
      and run == named
      and read_submissions(_, count) returned submissions
  }

  claim before listener.Connection.send(_, _) {
    match request {
      :create(_, _, _, _) | :add(_, _) | :start(_) => last change returned _
      :stop(_) | :drop(_) => last make_room returned _
      :aside(_, _) => set_aside returned _
      :status(_) | :report(_) => true
    }
  }

  claim before listener.Connection.send(_, _) { request is not :add(_, _) or runs.add returned _ }

  // An ASIDE is for the run and the runner that it names.
  claim before suspects.set_aside_by_hand(_, _, run, runner, has_token) {
    request == :aside(run, runner) and has_token == roster.has_runner(runner)
  }

  // The team can always get rid of a run, even if the store is full.
  claim before runs.stop(_, _) { saved_state.Tx.allow_when_full called }
  claim before runs.drop(_, _, _) { saved_state.Tx.allow_when_full called }

  match request {
    :create(run, build, previous_build, repeats) => {
      change((state, _) => runs.create(edit state, run, build, previous_build, repeats))
      connection.send("OK\n")
    }
    :add(run, count) => {
      submissions = read_submissions(edit connection, count)
      total = memory.add_if_room(run, submissions, policy)
      connection.send("OK {total}\n")
    }
    :start(run) => {
      change((state, _) => runs.start(edit state, run))
      connection.send("OK\n")
    }
    :aside(run, runner) => {
      set_aside(run, runner, roster.has_runner(runner), policy)
      connection.send("OK\n")
    }
    :stop(run) => {
      make_room(state => runs.stop(edit state, run))
      connection.send("OK\n")
    }
    :drop(run) => {
      drop_policy = memory.policy_for_drop(policy)
      make_room(state => runs.drop(edit state, drop_policy, run))
      connection.send("OK\n")
    }
    :status(run) => connection.send("OK {report.status(database.state(), run)}\n")
    :report(run) => send_report(edit connection, run) catch report.Dropped(_) {
      fail listener.EndReason.aborted
    }
  }
}

// Taking back a large batch may need more memory than is left. That stops the task that it's in, so
// it has one of its own, and the team still gets a reply.
fn set_aside(run: Name, runner: Name, has_token: Bool, policy: Policy) {
  claim if succeeds {
    suspects.set_aside_by_hand returned _ and saved_state.Database.change returned _
  }

  tasks.isolated(() => database.change(rules.no_caller(), (state, _) => {
    suspects.set_aside_by_hand(edit state, policy, run, runner, has_token)
  })) catch tasks.StopReport(stop) {
    Log.line("the ASIDE of {runner} was stopped: {stop}")

    // One that was already being saved may yet count, so it mustn't be called refused.
    if stop.had_side_effect { fail listener.EndReason.aborted }
    fail Rejection.down
  }
}

fn read_submissions(
  edit connection: listener.Connection,
  count: protocol.AddCount,
) -> List<runs.Submission> {
  claim if succeeds {
    result.size == count and every protocol.parse_submission(_) returned given { result.has(given) }
  }

  var submissions = List<runs.Submission>()
  for _ in 0..count {
    submissions.push(protocol.parse_submission(connection.read_line(max_line_size)))
  }

  submissions
}

fn send_report(edit connection: listener.Connection, run: Name) {
  // It sends every page, to the last.
  claim after report.Reader.next_page(_, _, _) returned some(page) {
    listener.Connection.send(_, page) called
  }

  claim if succeeds { last report.Reader.next_page returned none }

  // It sends nothing else but a first line with the run's size, and sends nothing twice.
  claim before listener.Connection.send(_, bytes) {
    if listener.Connection.send.calls.size == 0 {
      any report.Reader.new(_, name) returned reader {
        name == run and bytes == "OK {reader.size}\n"
      }
    } else {
      last report.Reader.next_page returned some(page) and bytes == page
    }
  }

  claim if succeeds {
    listener.Connection.send.calls.size == report.Reader.next_page.calls.size
  }

  var reader = report.Reader(database.state(), run)
  connection.send("OK {reader.size}\n")
  while reader.next_page(database.state(), report_page_size) is some(page) {
    connection.send(page)
    _ = tasks.yield_now()  // Runners needn't wait for the whole of a large report.
  }
}

// Returns the reply.
fn serve_runner(runner: Name, request: protocol.RunnerRequest, policy: Policy) -> Text {
  // Nothing is confirmed unless the store has saved it.
  claim if succeeds { last saved_state.Database.change returned _ }

  // A result is recorded as it was sent, and its reply is the same whatever the outcome.
  claim before results.record(_, _, sender, given, _) {
    sender == runner and request == :record(given)
  }

  claim if succeeds and request is :record(_) { results.record returned _ and result == "OK\n" }

  claim if succeeds and request is :renew(_) { leases.renew returned _ and result == "OK\n" }

  // A runner is told the batch that it was dealt, and nothing else.
  claim if succeeds and request is :fetch {
    any dealing.fetch(_, _, _, _, _) returned dealt {
      match dealt {
        some(deal) => result
          == "OK {deal.tests.size} {deal.batch} {deal.run} {deal.build}\n{deal.tests.join("\n")}\n"
        none => result == "OK 0\n"
      }
    }
  }

  match request {
    :fetch => {
      monotonic_now = Clock.monotonic()
      deal = change((state, now) => dealing.fetch(edit state, policy, runner, now, monotonic_now))
        else return "OK 0\n"
      "OK {deal.tests.size} {deal.batch} {deal.run} {deal.build}\n{deal.tests.join("\n")}\n"
    }
    :record(given) => {
      suspect = change(
        (state, now) => results.record(edit state, policy, runner, given, now)
      ) catch Rejection.stale {
        // The result is no use, but it shows that the runner is still at work on its batch.
        _ = change((state, now) => leases.renew(edit state, runner, given.batch, :progress, now))
        fail Rejection.stale
      }

      if suspect is some(name) { Log.line("{name} is set aside") }
      "OK\n"
    }
    :renew(batch) => {
      _ = change((state, now) => leases.renew(edit state, runner, batch, :heartbeat, now))
      "OK\n"
    }
  }
}

// The listener calls this whenever a connection ends, unless handle_connection returned normally.
pub fn send_goodbye(socket: net.Conn, reason: listener.EndReason) {
  match reason {
    :full => _ = Net.write(socket, "ERR busy\n")
    :too_long => _ = Net.write(socket, "ERR malformed\n")
    :draining | :idle | :stopped(_) | :closed | :aborted => {}
  }
}
