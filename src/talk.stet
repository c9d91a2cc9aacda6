// Handles one operator's connection. A change gets its reply only once it's on disk.
import net
import server/listener
import server/rules
import ./state { Case, database }

const max_line_size = 1_024

pub const options: listener.Options = listener.Options {
  idle_timeout: 30m,  // A caller may have to go and pull an appliance away from the wall.
  shutdown_timeout: 4s,
  files_per_connection: 0,
}

pub fn handle_connection(edit connection: listener.Connection) {
  loop {
    connection.mark_idle()
    line = connection.read_line(max_line_size).utf8_lossy()
    label = line.strip_prefix("NEW ") else return connection.send("ERR unknown\n")
    id = database.change(rules.no_caller(), (state, _) => state.add_case(Case { label })) catch e {
      Log.line("can't save a change: {e}")
      return connection.send("ERR down\n")
    }

    connection.send("CASE {id}\nOK\n")
  }
}

pub fn send_goodbye(socket: net.Conn, reason: listener.EndReason) {
  farewell = match reason {
    :full => "BYE The hotline is full.\n"
    :idle => "BYE The connection was idle for too long.\n"
    :draining => "BYE The hotline is shutting down.\n"
    :too_long => "BYE The line was too long.\n"
    :stopped(_) | :closed | :aborted => return
  }

  _ = Net.write(socket, farewell)
}
