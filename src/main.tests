// These tests run the real main on a simulated network and clock.
import tasks
import server/scenarios { checkpoint, close, send_sigterm, write_bytes }

fn with_server(scenario: fn()) {
  scenarios.run(main, settings: ["--listen", "127.0.0.1:8090"], scenario)
}

// Sends a line on the named connection, which stays open, and returns all that's waiting for it.
fn send(connection: Str, line: Str) -> Text {
  write_bytes(connection, "{line}\n", 200ms).bytes().utf8_lossy()
}

fn receive(connection: Str) -> Text { write_bytes(connection, "", 200ms).bytes().utf8_lossy() }

// Each player joins on a connection of the same name, and reads all that's been said.
fn seat(workshop: Str, players: [Str]) {
  for player in players { _ = send(player, "join {workshop} {player}") }
  for player in players { _ = receive(player) }
}

test "talk stays in its workshop" with scenarios {
  with_server(() => {
    seat("attic", ["ann", "bob"])
    seat("cellar", ["cy"])
    expect send("ann", "say Any spares?\r") == "<ann> Any spares?\n"
    expect receive("bob") == "<ann> Any spares?\n"
    expect receive("cy") == ""
  })
}

test "a mistake is explained, and the connection stays open" with scenarios {
  with_server(() => {
    expect receive("a").starts_with("GUARANTEED GOOD VALVES\n")
    expect send("a", "dance") == "! That isn't a command. Type `help` for the list.\n"
    expect send("a", "say {"x".repeat(5000)}") == "! That line is too long.\n"
    expect send("a", "  ") == ""
    expect send("a", "say hello") == "! Sit down first, with: join WORKSHOP NAME\n"
    expect send("a", "join attic ann") == "ann sits down. Here now: ann.\n"
    expect send("a", "join cellar ann") == "! You already have a seat.\n"
  })
}

test "a name is free again once its player has gone" with scenarios {
  with_server(() => {
    seat("attic", ["ann", "bob"])
    expect send("new", "join attic ann").ends_with("! That name is taken there.\n")
    match each(0..3) {
      0 => close("ann")
      1 => expect send("ann", "leave") == "You have left the workshop.\n"
      else => expect write_bytes("ann", "quit\n", 1s).is_closed()
    }

    expect receive("bob") == "ann has left.\n"
    expect send("new", "join attic ann") == "ann sits down. Here now: bob, ann.\n"
  })
}

test "of eight who join at once, six get a seat" with scenarios {
  with_server(() => {
    replies = simulate(only: [], () => tasks.map_index(8, i => send("p{i}", "join attic p{i}")))
    expect replies.count(reply => reply.contains("sits down")) == 6
    expect replies.count(reply => reply.ends_with("! That workshop is full.\n")) == 2
  })
}

test "a shutdown tells the players, and doesn't wait for them" with scenarios {
  with_server(() => {
    seat("attic", ["ann"])
    since = checkpoint()
    send_sigterm()
    expect since.exit_codes() == [0]
    expect checkpoint().at - since.at < 3000
    expect receive("ann") == "The server is shutting down.\n"
  })
}
