// Handles one operator's connection. A change gets its reply only once it's on disk.
import error
import net
import server/auth_throttle
import server/config
import server/listener
import ./catalog { Catalog }
import ./protocol { Request }
import ./refusal { Refusal }
import ./session { Session }

const max_line_size = 1_024

pub const options: listener.Options = listener.Options {
  idle_timeout: 30m,  // A caller may have to go and pull an appliance away from the wall.
  shutdown_timeout: 4s,
  files_per_connection: 0,
}

pub fn handle_connection(
  edit connection: listener.Connection,
  tokens: config.Tokens,
  records: Catalog,
) {
  claim never uses Session.run except [respond]
  claim before Session.run { sign_in returned _ }
  claim before respond(_, _, request) {
    last listener.Connection.read_line returned line and request.is_typed_as(line)
  }

  // A bad first line closes the connection, since the client may be speaking another protocol.
  connection.mark_idle()
  first_line = connection.read_line(max_line_size)
  operator = sign_in(connection.socket, first_line, tokens) catch reason {
    return connection.send(reason.reply())
  }

  connection.send("HELLO {operator}\nOK\n")
  var session = Session(operator)
  loop {
    connection.mark_idle()  // A shutdown doesn't wait for a connection that is between requests.
    line = connection.read_line(max_line_size)
    request = protocol.parse(line) catch reason {
      connection.send(reason.reply())
      continue
    }

    connection.send(respond(edit session, records, request))
    if request is :quit { return }
  }
}

fn respond(edit session: Session, records: Catalog, request: Request) -> Text {
  claim before Session.run(_, _, asked) { asked == request and not Session.run called }

  lines = session.run(records, request) catch e {
    match e {
      Refusal(reason) => return reason.reply()
      error.Error(failure) => {
        Log.line("can't save a change: {failure}")
        reason = if failure.had_no_effect() { Refusal.not_saved } else { Refusal.maybe_saved }
        return reason.reply()
      }
    }
  }

  lines.map(line => "{line}\n").join("") + "OK\n"
}

// Returns the operator's name.
fn sign_in(socket: net.Conn, line: [u8], tokens: config.Tokens) -> Text {
  text = line.utf8() else fail Refusal.sign_in
  [verb, token] = text.words().list() else fail Refusal.sign_in
  if not verb.equals_no_case_ascii("LOGIN") { fail Refusal.sign_in }
  match auth_throttle.verify_token_text(socket, token, tokens) {
    :valid(name) => name
    :invalid => fail Refusal.sign_in
    :try_later => fail Refusal.try_later
  }
}

pub fn send_goodbye(socket: net.Conn, reason: listener.EndReason) {
  farewell = match reason {
    :full => "BYE The hotline is full.\n"
    :idle => "BYE The connection was idle for too long.\n"
    :draining => "BYE The hotline is shutting down.\n"
    :too_long => "BYE The line was too long.\n"
    :stopped(_) | :closed | :aborted => return
  }

  _ = Net.write(socket, farewell)
}
