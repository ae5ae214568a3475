// Connecting, sitting down, falling behind and being disconnected.
import tasks
import server/scenarios { checkpoint, close, send_sigterm, wait, write_bytes }
import ../main { begin_game, long_chat, long_say, receive, seat, send, sit_down, with_server }

test "a mistake is explained, and the connection stays open" with scenarios {
  with_server(() => {
    expect receive("a").starts_with("GUARANTEED GOOD VALVES\n")
    expect send("a", "dance") == "! That isn't a command. Type `help` for the list.\n"
    expect send("a", "say {"x".repeat(5000)}") == "! That line is too long.\n"
    expect send("a", "  ") == ""
    expect send("a", "say hello") == "! Sit down first, with: join WORKSHOP NAME\n"
    _ = sit_down("a", "ann", here: "ann")
    expect send("a", "join cellar ann") == "! You already have a seat.\n"
  })
}

test "the rules and the commands can be read without a seat" with scenarios {
  with_server(() => {
    expect send("a", "rules").contains("12 for 2 valves, 22 for 3 valves, 34 for 4 valves.")
    expect send("a", "rules")
      .contains("Three in four are good, one in eight is weak and one in eight is dead.")
    expect send("a", "help").contains("\n  buy OFFER ")
  })
}

test "a name is free again once its player has gone" with scenarios {
  with_server(() => {
    seat("attic", ["ann", "bob"])
    expect send("new", "join attic ann").ends_with("! That name is taken there.\n")
    match each(0..3) {
      0 => close("ann")
      1 => expect send("ann", "leave") == "You have left the workshop.\n"
      else => expect write_bytes("ann", "quit\n", 1s).is_closed()
    }

    expect receive("bob") == "ann has left.\n"
    _ = sit_down("new", "ann", here: "bob, ann")
  })
}

test "a newcomer is told first of a game under way, then of a taken name, then of a full workshop"
    with scenarios {
  with_server(() => {
    seat("attic", ["ann", "bob", "cy", "di", "ed", "flo"])
    _ = receive("new")
    expect send("new", "join attic ann") == "! That name is taken there.\n"
    expect send("new", "join attic gus") == "! That workshop is full.\n"
    _ = send("ann", "start")
    expect send("new", "join attic ann") == "! A game is under way there.\n"
  })
}

test "of eight who join at once, six get a seat" with scenarios {
  with_server(() => {
    replies = simulate(only: [], () => tasks.map_index(8, i => send("p{i}", "join attic p{i}")))
    expect replies.count(reply => reply.contains("sits down")) == 6
    expect replies.count(reply => reply.ends_with("! That workshop is full.\n")) == 2
  })
}

test "a shutdown tells the players, and doesn't wait for them" with scenarios {
  with_server(() => {
    seat("attic", ["ann"])
    since = checkpoint()
    send_sigterm()
    expect since.exit_codes() == [0]
    expect checkpoint().at - since.at < 3000
    expect receive("ann") == "The server is shutting down.\n"
  })
}

test "a player who stops reading is cut off, and holds nobody up" with scenarios {
  with_server(() => {
    _ = begin_game(["ann", "bob"])
    var heard = ""
    for _ in 0..20 {
      heard += send("bob", long_say.repeat(90))
      wait(5s)
    }

    heard += receive("bob")
    expect heard.count(long_chat("bob")) == 20 * 90
    expect heard.replace(long_chat("bob"), "")
      .starts_with("ann has been cut off.\nann is out of time.\nann passes.\n\nYOUR TURN")
  })
}

test "a player who reads keeps their connection, however far behind the others fall"
    with scenarios {
  with_server(() => {
    _ = begin_game(["ann", "bob", "cy", "di", "ed", "flo"])
    for _ in 0..15 {
      expect send("ann", long_say.repeat(80)) == long_chat("ann").repeat(80)
      wait(4s)
    }

    expect send("ann", "pass").starts_with("ann passes.\n")
  })
}

test "a client is disconnected after an hour's silence, and no sooner" with scenarios {
  with_server(() => {
    seat("attic", ["ann"])
    wait(59m)
    expect receive("ann") == ""
    wait(2m)
    expect receive("ann") == "You have been quiet for an hour. Goodbye.\n"
  })
}
