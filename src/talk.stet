// Handles one connection. A write gets its reply only once it's on disk, so no station is ever told
// of a pour that a crash could make the server forget.
import error
import net
import tasks
import server/listener
import server/rules
import server/saved_state
import ./commands
import ./lookout { Lookout }
import ./protocol
import ./queries
import ./rejection { Rejection }
import ./state { database, State }
import ./stations { ConnectionId }

const max_line_size = 32 << 10

// Work can become due just by time passing, so a waiting station looks for it at intervals.
const poll_interval = 250ms

// The listener reads no further ahead during a wait, and TCP can hold a close back behind the rest.
const max_read_ahead = 64 << 10

pub const options: listener.Options = listener.Options {
  idle_timeout: 1h,  // A person at a scale can be silent for a long time.
  request_read_timeout: 30s,
  shutdown_timeout: 4s,
  files_per_connection: 0,
  memory_per_connection: 4 * max_line_size,
}

// The listener only reports once that a client has closed its sending side, so that's kept here.
type Client { id: ConnectionId, has_hung_up: Bool = false }

pub fn handle_connection(edit connection: listener.Connection) {
  // Whatever is sent is the latest request's reply, or else an error.
  claim before listener.Connection.send(_, bytes) {
    bytes.starts_with("ERR ") or (last respond returned reply and bytes == "{reply}\n".bytes)
  }

  var client = Client { id: ConnectionId(Random.below(Int.max_value())) }
  loop {
    connection.mark_idle()
    line = connection.read_line(max_line_size)
    reply = respond(edit connection, edit client, line) catch e {
      match e {
        // The client may be speaking another protocol, so its later lines mustn't run as commands.
        Rejection(:unknown) => return connection.send("{Rejection.unknown.reply()}\n")
        Rejection(rejection) => rejection.reply()
        error.Error(failure) => {
          Log.line("can't save a change: {failure}")
          return connection.send("ERR down\n")
        }
        listener.EndReason(reason) => fail reason
      }
    }

    connection.send("{reply}\n")
  }
}

pub fn send_goodbye(socket: net.Conn, reason: listener.EndReason) {
  match reason {
    :full => _ = Net.write(socket, "ERR full connections\n")
    :too_long => _ = Net.write(socket, "ERR long\n")
    :draining | :idle | :stopped(_) | :closed | :aborted => {}
  }
}

fn respond(edit connection: listener.Connection, edit client: Client, line: [u8]) -> Text {
  claim if succeeds and protocol.parse(line) returns :next(_) {
    result == commands.no_step_reply
      or any wait_for_step(_, _, _) returned given { given == result }
  }

  // A command only gets its reply once it has been saved.
  claim if succeeds and protocol.parse(line) returns :command(_) {
    any saved_state.Database<State>.change<Text>(_, _) returned saved { saved == result }
  }

  match protocol.parse(line) {
    :query(query) => queries.run(database.state(), query)
    :command(command) => database.change(
      rules.no_caller(),
      (state, tx) => commands.run(edit state, command, client.id, tx.now).reply(),
    )
    :next(wait) => wait_for_step(edit connection, edit client, wait) else commands.no_step_reply
  }
}

// Returns none if the time runs out, the station hangs up or the server is stopping.
fn wait_for_step(
  edit connection: listener.Connection,
  edit client: Client,
  wait: Duration,
) -> Text? {
  // A station is only told of a step once the change that gave it out has been saved.
  claim if succeeds and result is some(line) {
    any saved_state.Database<State>.change<Text?>(_, _) returned saved { saved == line }
  }

  claim if succeeds and result is some(line) {
    any commands.next_step(_, _, _) returned given { given == line }
  }

  deadline = Clock.monotonic() + wait
  var lookout = Lookout()
  loop {
    if take_step(edit lookout, client.id) is some(reply) { return reply }
    remaining = deadline - Clock.monotonic()
    if remaining <= 0s or client.has_hung_up { return none }

    connection.flush()

    // Looking with no pause first saves one for each request of a long backlog.
    is_there = client.stays_for(edit connection, 0s)
      and client.stays_for(edit connection, min(remaining, poll_interval))
    if not is_there or listener.is_draining() { return none }
  }
}

// Waits, and returns false if the client has hung up, or has sent so much that it might have.
fn Client.stays_for(edit self, edit connection: listener.Connection, pause: Duration) -> Bool {
  if connection.wait_for(tasks.Notify.new(), pause, () => false) is :peer_closed {
    @has_hung_up = true
  }

  not @has_hung_up and connection.buffered_size() < max_read_ahead
}

// Looking first keeps idle stations out of the way of other writers. The change looks again.
fn take_step(edit lookout: Lookout, id: ConnectionId) -> Text? {
  saved = database.state()
  if not lookout.sees_work(saved, saved.stations.on_connection(id), Clock.now()) { return none }
  database.change(rules.no_caller(), (state, tx) => commands.next_step(edit state, id, tx.now))
}
