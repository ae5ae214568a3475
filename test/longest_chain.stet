// Plays the largest game through the built server, while a crowd plays in other workshops. Five
// players pass one bad valve around as often as they may, each time with the largest guarantee. A
// sixth buys it last, and proves it on the last turn, so that the claims, their settlement and the
// final report all arrive at once. Just before that, they trace it many times at once, and
// afterward they ask many times for the ending.
import net
import settings
import server/listener { Connection }
import ./client {
  ask, ask_for_ending, name, read_rejoin, read_to, rounds, sell, sit_down, start_server,
  stop_server, talk_on,
}

const sales_per_round = 50

// Everyone tests and rummages until a bad valve turns up, and then they pass it around. Returns the
// final report.
fn play(edit players: List<Connection>) -> Text {
  var untested = List.filled_by(6, seat => List.filled_by(3, i => 3 * seat + i + 1))
  var valves_found = 18, bad_valve: Int? = none, finder = 0, holder = 0, sales = 0
  _ = ask(edit players[0], "start", "YOUR TURN")
  for round in 1..=rounds {
    for seat in 0..6 {
      if bad_valve is some(valve) {
        if seat == 5 {
          for _ in 0..sales_per_round {
            sell(edit players, valve, holder, (holder + 1) % 5)
            holder = (holder + 1) % 5
            sales += 1
          }

          if round == rounds {
            return finish(edit players, valve, finder, holder, sales + 1)
          }
        }

        _ = ask(edit players[seat], "pass", "{name(seat)} passes")
      } else if untested[seat].pop() is some(valve) {
        if not ask(edit players[seat], "test {valve}", "the meter").contains("GOOD") {
          bad_valve = valve
          finder = seat
          holder = seat
        }
      } else {
        _ = ask(edit players[seat], "rummage", "{name(seat)} turns up")
        untested[seat] = List.filled_by(3, i => valves_found + i + 1)
        valves_found += 3
      }
    }
  }

  panic("no bad valve turned up")
}

// Together the replies are far more than an outbox holds, but each is sent before the next is made.
fn trace_in_a_burst(edit player: Connection, valve: Int, sales: Int) {
  began = Clock.monotonic()
  player.send("trace {valve}\nsay done\n".repeat(50))
  for _ in 0..50 {
    story = read_to(edit player, "> done")
    if not story.contains(", held by {name(5)}.\n") { panic("a trace has the wrong holder") }
    if story.count("  for 0  guaranteed good up to 99\n") != sales { panic("a trace lost a sale") }
  }

  Console.print("{sales} sales were traced 50 times in {Clock.monotonic() - began}")
}

fn finish(
  edit players: List<Connection>,
  valve: Int,
  finder: Int,
  holder: Int,
  sales: Int,
) -> Text {
  // If the last buyer found the valve too, the debts run in a circle and cancel out.
  everyone = List.filled_by(6, seat => name(seat)).join(" and ")
  outcome = if finder == 5 { "{everyone} share the win!" } else { "{name(5)} wins!" }

  sell(edit players, valve, holder, 5)
  trace_in_a_burst(edit players[5], valve, sales)

  began = Clock.monotonic()
  players[5].send("prove {valve}\n")
  players[5].flush()
  var report = ""
  for edit player in players {
    report = read_to(edit player, "to play again")
    if report.count(" claims 99\n") != sales { panic("a guarantee wasn't claimed on") }
    if report.count(" on #{valve}.\n") != sales { panic("a claim wasn't settled") }
    if not report.contains("\n{outcome}\n") { panic("the wrong player won") }
  }

  Console.print("{sales} claims were settled and reported in {Clock.monotonic() - began}")
  report
}

fn main() {
  port = settings.port("PORT") else panic("PORT isn't set")
  server = start_server(port)

  crowd = List.filled_by(300, _ => net.connect("127.0.0.1", port))
  for i, socket in crowd {
    var client = sit_down(socket, "crowd{i / 2}", "p{i}")
    if i % 2 == 1 { _ = ask(edit client, "start", "'s turn") }
  }

  sockets = List.filled_by(6, _ => net.connect("127.0.0.1", port))
  var players = List.filled_by(6, seat => sit_down(sockets[seat], "attic", name(seat)))
  rejoin = read_rejoin(edit players[5])
  report = play(edit players)

  // The seat moves to this connection, which gives it up by closing.
  {
    socket = net.connect("127.0.0.1", port)
    var returning = talk_on(socket)
    ask_for_ending(edit returning, rejoin, report)
  }

  _ = read_to(edit players[0], "{name(5)} has left.")
  socket = net.connect("127.0.0.1", port)
  var unseated = talk_on(socket)
  began = Clock.monotonic()
  for _ in 0..50 { ask_for_ending(edit unseated, rejoin, report) }

  Console.print("its ending was shown 50 times in {Clock.monotonic() - began}")

  stop_server(server)
}
