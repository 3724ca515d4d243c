// Handles one connection. A write gets its reply only once it's on disk, and a read sees only
// what's on disk.
import error
import net
import server/listener
import server/rules
import ./protocol
import ./rejection { Rejection }
import ./runs
import ./state { database }

const max_line_size = 2_048

pub const options: listener.Options = listener.Options {
  idle_timeout: 10m,
  request_read_timeout: 1m,
  shutdown_timeout: 4s,
  files_per_connection: 0,
}

pub fn handle_connection(edit connection: listener.Connection) {
  loop {
    connection.mark_idle()  // A shutdown doesn't wait for a connection that is between requests.
    serve_team_request(edit connection) catch e {
      match e {
        // The client may be speaking another protocol, so its later lines mustn't run as commands.
        Rejection(:malformed) => return connection.send("ERR malformed\n")
        Rejection(reason) => connection.send("ERR {reason.name}\n")
        listener.EndReason(reason) => fail reason
        error.Error(failure) => {
          Log.line("can't save a change: {failure}")
          return connection.send("ERR down\n")
        }
      }
    }
  }
}

fn serve_team_request(edit connection: listener.Connection) {
  match protocol.parse_team_request(connection.read_line(max_line_size)) {
    :create(run, build, previous_build) => {
      database.change(
        rules.no_caller(),
        (state, _) => runs.create(edit state, run, build, previous_build),
      )
      connection.send("OK\n")
    }
  }
}

// The listener calls this whenever a connection ends, unless handle_connection returned normally.
pub fn send_goodbye(socket: net.Conn, reason: listener.EndReason) {
  match reason {
    :full => _ = Net.write(socket, "ERR busy\n")
    :too_long => _ = Net.write(socket, "ERR malformed\n")
    :draining | :idle | :stopped(_) | :closed | :aborted => {}
  }
}
