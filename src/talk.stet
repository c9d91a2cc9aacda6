// Handles one operator's connection. A change gets its reply only once it's on disk.
import net
import server/auth_throttle
import server/config
import server/listener
import server/rules
import ./reading
import ./refusal { Refusal }
import ./state { Case, database }

const max_line_size = 1_024

pub const options: listener.Options = listener.Options {
  idle_timeout: 30m,  // A caller may have to go and pull an appliance away from the wall.
  shutdown_timeout: 4s,
  files_per_connection: 0,
}

pub fn handle_connection(edit connection: listener.Connection, tokens: config.Tokens) {
  // A bad first line closes the connection, since the client may be speaking another protocol.
  connection.mark_idle()
  first_line = connection.read_line(max_line_size)
  operator = sign_in(connection.socket, first_line, tokens) catch reason {
    return connection.send(reason.reply())
  }

  connection.send("HELLO {operator}\nOK\n")
  loop {
    connection.mark_idle()
    line = connection.read_line(max_line_size).utf8_lossy()
    notation = line.strip_prefix("NEW ") else {
      connection.send(Refusal.unknown.reply())
      continue
    }

    label = reading.parse(notation) else {
      connection.send(Refusal.notation.reply())
      continue
    }

    id = database.change(rules.no_caller(), (state, _) => state.add_case(Case { label })) catch e {
      Log.line("can't save a change: {e}")
      return connection.send("ERR down\n")
    }

    connection.send("CASE {id}\nOK\n")
  }
}

// Returns the operator's name.
fn sign_in(socket: net.Conn, line: [u8], tokens: config.Tokens) -> Text {
  text = line.utf8() else fail Refusal.sign_in
  [verb, token] = text.words().list() else fail Refusal.sign_in
  if not verb.equals_no_case_ascii("LOGIN") { fail Refusal.sign_in }
  match auth_throttle.verify_token_text(socket, token, tokens) {
    :valid(name) => name
    :invalid => fail Refusal.sign_in
    :try_later => fail Refusal.try_later
  }
}

pub fn send_goodbye(socket: net.Conn, reason: listener.EndReason) {
  farewell = match reason {
    :full => "BYE The hotline is full.\n"
    :idle => "BYE The connection was idle for too long.\n"
    :draining => "BYE The hotline is shutting down.\n"
    :too_long => "BYE The line was too long.\n"
    :stopped(_) | :closed | :aborted => return
  }

  _ = Net.write(socket, farewell)
}
