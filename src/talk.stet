// Handles one connection: it passes each line to the hall, and sends what's in the client's outbox.
import net
import rate_limit { Bucket }
import shared_state
import tasks
import server/listener
import ./command
import ./hall { Shared }
import ./mail { ClientId }
import ./pace

const max_line_size = 400

const welcome = """
  GUARANTEED GOOD VALVES
  Sit down with `join WORKSHOP NAME`, and give your friends the workshop's name.
  To play alone, or to fill a seat, add a robot with `robot NAME`.
  Type `rules` to learn the game, and `help` for the commands.
  """

pub const options: listener.Options = listener.Options {
  idle_timeout: 1h,
  shutdown_timeout: 4s,
  files_per_connection: 0,
  memory_per_connection: hall.max_outbox_size,
  limits: tasks.Limits { cpu: :per_slice(10s), memory: 4 << 20 },
}

// However the connection ends, even in a panic, its Session is dropped, and that runs the cleanup.
unique type Session { client: ClientId } cleanup disconnect(client)

fn disconnect(client: ClientId) {
  shared_state.change(Shared, (state, tx) => state.disconnect(edit tx, client))
}

pub fn handle_connection(edit connection: listener.Connection) {
  session = Session { client: shared_state.change(Shared, (state, _) => state.connect()) }
  client = session.client
  connection.send("{welcome}\n")
  var allowance = Bucket.full(pace.per_connection, Clock.monotonic())
  loop {
    output = shared_state.change(Shared, (state, _) => state.take_output(client))
    connection.send(output.text)
    if output.is_last { return }

    connection.mark_idle()
    line = connection.read_line_or(
      max_line_size,
      hall.doorbell(client),
      () => shared_state.read(Shared, state => state.has_output(client)),
    ) catch :too_long {
      connection.skip_line()
      admit_line(edit connection, edit allowance, client)
      complain(client, "That line is too long.")
      continue
    }

    bytes = line else continue
    admit_line(edit connection, edit allowance, client)
    if bytes.trim().is_empty() { continue }
    obey(client, bytes) catch refused { complain(client, refused.reason) }
  }
}

// Every line counts toward the pace, and shows that its sender isn't missing. The hall hears that
// in a change of its own, so that refusing the line doesn't undo it.
fn admit_line(edit connection: listener.Connection, edit allowance: Bucket, client: ClientId) {
  while allowance.try_take(pace.per_connection, Clock.monotonic()) is :wait(delay) {
    connection.flush()
    if tasks.sleep(delay) is not :woke { fail listener.EndReason.aborted }
  }

  shared_state.change(Shared, (state, _) => state.hear_from(client))
}

fn obey(client: ClientId, line: [u8]) {
  order = command.parse(line)
  shared_state.change(Shared, (state, tx) => state.obey(edit tx, client, order))
}

// Players are people, who make typing mistakes, so a bad line doesn't end the connection.
fn complain(client: ClientId, reason: Str) {
  shared_state.change(Shared, (state, tx) => state.tell(edit tx, client, "! {reason}"))
}

// The listener calls this whenever a connection ends, unless handle_connection returned normally.
pub fn send_goodbye(socket: net.Conn, reason: listener.EndReason) {
  match reason {
    :full => _ = Net.write(socket, "The server is full. Try again later.\n")
    :draining => _ = Net.write(socket, "The server is shutting down.\n")
    :idle => _ = Net.write(socket, "You have been quiet for an hour. Goodbye.\n")
    :too_long | :stopped(_) | :closed | :aborted => {}
  }
}
