// Talks to the built server, for the scripts.
import net
import server/listener

const max_line_size = 2_048

pub fn as_client(
  port: net.Port,
  name: Str,
  session: fn(edit listener.Connection) fails listener.EndReason,
) {
  socket = net.connect("127.0.0.1", port)
  var connection = listener.wrap_outgoing(socket.id(), 1m)
  expect_ok(ask(edit connection, "AUTH secret-token-of-{name}"))
  session(edit connection)
}

pub fn read_line(edit connection: listener.Connection) -> Text {
  connection.read_line(max_line_size).utf8_lossy()
}

pub fn ask(edit connection: listener.Connection, request: Str) -> Text {
  connection.send("{request}\n")
  read_line(edit connection)
}

// Sends one request on a connection of its own, and returns the first line of the reply.
pub fn ask_as(port: net.Port, name: Str, request: Str) -> Text {
  var reply = ""
  as_client(port, name, connection => { reply = ask(edit connection, request) })
  reply
}

pub fn expect_ok(reply: Str) {
  if not reply.starts_with("OK") { panic("the server said {reply}") }
}
