// Plays robots through the built server at both extremes: 1,001 games of one person with five
// robots, whose keys then show the last 1,000 endings, and a game in which the robot's view has as
// many sales as five people can make.
import net
import settings
import server/listener { Connection }
import ./client {
  ask, ask_for_ending, name, read_rejoin, read_to, rounds, sell, sit_down, start_server,
  stop_server, talk_on,
}

// Returns all that was read.
fn expect_six_scores(edit player: Connection) -> Text {
  news = read_to(edit player, "Final scores:")
  scores = read_to(edit player, "to play again")
  if scores.count(" mended") != 6 { panic("a score is missing") }
  news + scores
}

data Played { rejoin: Text, last_news: Text }

fn play_alone(port: net.Port, workshop: Str) -> Played {
  socket = net.connect("127.0.0.1", port)
  var player = sit_down(socket, workshop, name(0))
  rejoin = read_rejoin(edit player)
  for seat in 1..6 { _ = ask(edit player, "robot {name(seat)}", "sits down") }

  _ = ask(edit player, "start", "YOUR TURN")
  for _ in 1..rounds { _ = ask(edit player, "pass", "YOUR TURN") }

  player.send("pass\n")
  Played { rejoin, last_news: expect_six_scores(edit player) }
}

fn come_back(port: net.Port, game: Played, is_kept: Bool) {
  socket = net.connect("127.0.0.1", port)
  var player = talk_on(socket)
  if is_kept {
    return ask_for_ending(edit player, game.rejoin, game.last_news)
  }

  _ = read_to(edit player, "for the commands.")
  player.send("{game.rejoin}\n")
  if not player.read_line(1000).starts_with("! No seat") { panic("too many endings were kept") }
}

// The people pass #1 around as often as they may, and rummage on every turn.
fn play_with_the_most_sales(port: net.Port) {
  sockets = List.filled_by(5, _ => net.connect("127.0.0.1", port))
  var players = List.filled_by(5, seat => sit_down(sockets[seat], "attic", name(seat)))
  _ = ask(edit players[0], "robot {name(5)}", "(robot) sits down")
  _ = ask(edit players[0], "start", "YOUR TURN")
  for _ in 0..rounds {
    for sale in 0..50 { sell(edit players, 1, sale % 5, (sale + 1) % 5) }

    for seat in 0..5 {
      _ = ask(edit players[seat], "rummage", "{name(seat)} turns up")
    }
  }

  for edit player in players { _ = expect_six_scores(edit player) }
}

fn main() {
  port = settings.port("PORT") else panic("PORT isn't set")
  server = start_server(port)

  began = Clock.monotonic()
  games = List.filled_by(1001, number => play_alone(port, "shop{number}"))
  Console.print("1,001 games with five robots each were played in {Clock.monotonic() - began}")
  for number, game in games { come_back(port, game, is_kept: number > 0) }

  play_with_the_most_sales(port)

  stop_server(server)
}
