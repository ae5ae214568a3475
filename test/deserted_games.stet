// Ann and bob are both cut off from the built server, and a stranger then starts 3,000 games and
// hangs up on each. Ann still gets her seat back.
import net
import settings
import tasks
import ./client { ask, read_rejoin, sit_down, start_server, stop_server, talk_on }

// Starts a game and drops both connections, after a round and two seconds if it's a real one.
// Returns the line that would bring ann back.
fn play_and_desert(port: net.Port, workshop: Str, is_real: Bool) -> Text {
  sockets = List.filled_by(2, _ => net.connect("127.0.0.1", port))
  var ann = sit_down(sockets[0], workshop, "ann"), bob = sit_down(sockets[1], workshop, "bob")
  _ = ask(edit ann, "start", "The workshop opens.")
  rejoin = read_rejoin(edit ann)
  if is_real {
    _ = ask(edit ann, "rummage", "ann turns up")
    _ = ask(edit bob, "rummage", "bob turns up")
    _ = tasks.sleep(2s)
  }

  rejoin
}

fn main() {
  port = settings.port("PORT") else panic("PORT isn't set")
  server = start_server(port)

  rejoin = play_and_desert(port, "attic", is_real: true)
  began = Clock.monotonic()
  for number in 0..3000 { _ = play_and_desert(port, "junk{number}", is_real: false) }

  socket = net.connect("127.0.0.1", port)
  var ann = talk_on(socket)
  _ = ask(edit ann, rejoin, "ann is back.")
  Console.print("ann came back after 3,000 games were deserted in {Clock.monotonic() - began}")

  stop_server(server)
}
