// Handles one connection. A write gets its reply only once it's on disk.
import error
import net
import server/listener
import server/rules
import ./commands
import ./protocol
import ./queries
import ./rejection { Rejection }
import ./state { database, State }
import ./stations { ConnectionId }

const max_line_size = 32 << 10

pub const options: listener.Options = listener.Options {
  idle_timeout: 1h,  // A person at a scale can be silent for a long time.
  request_read_timeout: 30s,
  shutdown_timeout: 4s,
  files_per_connection: 0,
  memory_per_connection: 4 * max_line_size,
}

pub fn handle_connection(edit connection: listener.Connection) {
  id = ConnectionId(Random.below(Int.max_value()))
  loop {
    connection.mark_idle()
    line = connection.read_line(max_line_size)
    reply = respond(line, id) catch e {
      match e {
        // The client may be speaking another protocol, so its later lines mustn't run as commands.
        Rejection(:unknown) => return connection.send("{Rejection.unknown.reply()}\n")
        Rejection(rejection) => rejection.reply()
        error.Error(failure) => {
          Log.line("can't save a change: {failure}")
          return connection.send("ERR down\n")
        }
      }
    }

    connection.send("{reply}\n")
  }
}

pub fn send_goodbye(socket: net.Conn, reason: listener.EndReason) {
  match reason {
    :full => _ = Net.write(socket, "ERR full connections\n")
    :too_long => _ = Net.write(socket, "ERR long\n")
    :draining | :idle | :stopped(_) | :closed | :aborted => {}
  }
}

fn respond(line: [u8], id: ConnectionId) -> Text {
  match protocol.parse(line) {
    :query(query) => queries.run(database.state(), query)
    :command(command) => database.change(
      rules.no_caller(),
      (state, tx) => commands.run(edit state, command, id, tx.now),
    )
  }
}
