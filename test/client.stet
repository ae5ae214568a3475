// What the scripts share: starting the built server, and talking to it as a player.
import exec
import net
import server/listener { Connection }

pub const rounds = 15

// Names of the greatest length make the longest reports.
pub fn name(seat: Int) -> Text { "repairernumber0{seat}" }

pub fn start_server(port: net.Port) -> exec.Child {
  program = Env.get("PROGRAM") else panic("PROGRAM isn't set")
  command = exec.any_program(program, ["--listen", "127.0.0.1:{port}"])
  :started(server) = exec.start(command, exec.Start { output: :pipe, error: :inherit })
    else panic("the server didn't start")
  if Exec.stream(server, :output)?.next() is none { panic("the server didn't start") }
  server
}

pub fn stop_server(take server: exec.Child) {
  if exec.stop(server, :term, 10s) is not :exited(0) { panic("the server didn't stop cleanly") }
}

// The caller keeps the socket, since dropping it hangs up.
pub fn talk_on(socket: net.Conn) -> Connection { listener.wrap_outgoing(socket.id(), 30s) }

// Returns all that arrives, up to the end of the first line that has `marker`.
pub fn read_to(edit client: Connection, marker: Str) -> Text {
  var text = ""
  loop {
    line = client.read_line(1000).utf8_lossy()
    if line.starts_with("! ") { panic("a command was refused: {line}") }
    text.add("{line}\n")
    if line.contains(marker) { return text }
  }
}

// Sends a line, and returns the first line of the reply that has `marker`.
pub fn ask(edit client: Connection, line: Str, marker: Str) -> Text {
  client.send("{line}\n")
  read_to(edit client, marker).lines().last() else panic("a line was read")
}

// Reads on to the next key, and returns the line that would bring its player back.
pub fn read_rejoin(edit client: Connection) -> Text {
  marker = "come back with: "
  Text(read_to(edit client, marker).cut_text(marker).1?.trim() else panic("that line was read"))
}

// Sends `rejoin` once a game has ended, and checks that all of its ending was in `announced`.
pub fn ask_for_ending(edit client: Connection, rejoin: Str, announced: Str) {
  _ = ask(edit client, rejoin, "Your last game is over.")
  ending = read_to(edit client, " win")
  is_whole = ending.starts_with("\n=== The workshop closes ===\n")
    and announced.ends_with("{ending}Type `start` to play again.\n")
  if not is_whole { panic("a key showed the wrong ending") }
}

pub fn sit_down(socket: net.Conn, workshop: Str, player: Str) -> Connection {
  var client = talk_on(socket)
  _ = ask(edit client, "join {workshop} {player}", "{player} sits down")
  client
}

// The seller gives the valve away with the largest guarantee. Each player has their seat's `name`.
pub fn sell(edit players: List<Connection>, valve: Int, seller: Int, buyer: Int) {
  offer = ask(edit players[seller], "sell {valve} for 0 good 99", ": {name(seller)}'s ")
  code = offer.trim_prefix("Offer ").cut(':').0
  _ = ask(edit players[buyer], "buy {code}", "{name(buyer)} buys")
}
