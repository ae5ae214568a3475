// Ann and bob are both cut off from the built server, and a stranger then starts 3,000 games and
// hangs up on each. Ann still gets her seat back.
import exec
import net
import settings
import tasks
import server/listener
import ./client { ask, sit_down, start_server }

// Starts a game and drops both connections, after a round and two seconds if it's a real one.
// Returns the line that would bring ann back.
fn play_and_desert(port: net.Port, workshop: Str, is_real: Bool) -> Text {
  sockets = List.filled_by(2, _ => net.connect("127.0.0.1", port))
  var ann = sit_down(sockets[0], workshop, "ann"), bob = sit_down(sockets[1], workshop, "bob")
  opening = ask(edit ann, "start", "If you're cut off")
  if is_real {
    _ = ask(edit ann, "rummage", "ann turns up")
    _ = ask(edit bob, "rummage", "bob turns up")
    _ = tasks.sleep(2s)
  }

  Text(opening.cut_text("come back with: ").1 else panic("that line was asked for"))
}

fn main() {
  port = settings.port("PORT") else panic("PORT isn't set")
  server = start_server(port)

  rejoin = play_and_desert(port, "attic", is_real: true)
  began = Clock.monotonic()
  for number in 0..3000 { _ = play_and_desert(port, "junk{number}", is_real: false) }

  socket = net.connect("127.0.0.1", port)
  var ann = listener.wrap_outgoing(socket.id(), 30s)
  _ = ask(edit ann, rejoin, "ann is back.")
  Console.print("ann came back after 3,000 games were deserted in {Clock.monotonic() - began}")

  if exec.stop(server, :term, 10s) is not :exited(0) { panic("the server didn't stop cleanly") }
}
