// Being cut off, and coming back by a key.
import tasks
import server/scenarios { close, wait, write_bytes }
import ../main { begin_game, play_to_the_last_turn, receive, seat, send, sit_down, with_server }
import ../transcript { no_seat }

test "a key is shown on sitting down, and moves the seat before the first game" with scenarios {
  with_server(() => {
    rejoin = sit_down("ann", "ann", here: "ann")
    expect sit_down("bob", "bob", here: "ann, bob") != rejoin
    expect receive("ann") == "bob sits down. Here now: ann, bob.\n"

    _ = receive("new")
    expect send("new", rejoin) == "ann is back.\n"
    expect receive("ann") == "Your seat has moved to a new connection.\n"
    close("ann")
    expect receive("bob") == "ann is back.\n"

    opening = send("new", "start")
    expect opening.starts_with("The workshop opens. The order of play is: ann, bob.\n")
    expect opening.contains("If you're cut off, come back with: {rejoin}\n")
  })
}

test "between games, a connection that closes gives up its seat" with scenarios {
  with_server(() => {
    rejoin = sit_down("ann", "ann", here: "ann")
    _ = sit_down("bob", "bob", here: "ann, bob")
    close("ann")
    expect receive("bob") == "ann has left.\n"
    expect send("new", rejoin).ends_with(no_seat)
  })
}

test "each key leads to its own seat and its own secrets, whoever's turn it is" with scenarios {
  with_server(() => {
    players = ["ann", "bob", "cy"]
    rejoins = begin_game(players)
    for at, player in players { _ = send(player, "test {3 * at + 1}") }

    (returning, turn) = (each(0..3), each(0..3))
    for player in players[..turn] { _ = send(player, "pass") }

    name = players[returning]
    _ = receive(name)
    view = send(name, "look")
    expect view.lines().filter(line => line.contains("tested")) is [line]
      and line.starts_with("  #{3 * returning + 1} ")

    if each(false, true) { close(name) }
    _ = receive("new")
    expect send("new", rejoins[returning]) == "{name} is back.\n{view}"
    expect send("new", "pass")
      .starts_with(if returning == turn { "{name} passes.\n" } else { "! It isn't your turn.\n" })

    for player in players {
      if player != name { expect send(player, "say hi").ends_with("<{player}> hi\n") }
    }
  })
}

test "a key lasts into the next game, while its player stays seated" with scenarios {
  with_server(() => {
    rejoin = play_to_the_last_turn(["ann", "bob"])[0]
    _ = send("bob", "pass")
    expect send("ann", "start").contains("come back with: {rejoin}\n")
    expect send("new", rejoin).contains("ann is back.\nRound 1 of 15")
  })
}

test "the same name at the same table gets a new key" with scenarios {
  with_server(() => {
    earlier = begin_game(["ann", "bob"])[0]
    for player in ["ann", "bob"] { _ = send(player, "leave") }

    expect begin_game(["ann", "bob"])[0] != earlier
    expect send("thief", earlier).ends_with(no_seat)
  })
}

test "a player who's cut off comes back to their turn and their secrets" with scenarios {
  with_server(() => {
    rejoin = begin_game(["ann", "bob"])[0]
    _ = send("ann", "test 1")
    _ = send("bob", "pass")
    close("ann")
    expect receive("bob") == "ann has been cut off.\n"

    wait(25s)
    expect send("new", rejoin).contains("#1  rectifier  tested ")
    wait(60s)
    expect send("new", "pass").starts_with("ann passes.\n")
  })
}

test "a game waits only 30 seconds for a player who's cut off" with scenarios {
  with_server(() => {
    _ = begin_game(["ann", "bob"])
    close("ann")
    wait(32s)
    expect receive("bob").starts_with("ann has been cut off.\nann is out of time.\n")
  })
}

test "a wrong key, or the key of a seat that was given up, ends the connection" with scenarios {
  with_server(() => {
    rejoin = begin_game(["ann", "bob"])[0]
    seat("cellar", ["cy"])
    line = each(
      rejoin,
      "rejoin attic {"0".repeat(32)}",
      rejoin.replace("attic", "cellar"),
      rejoin.replace("attic", "shed"),
      Text(rejoin[..rejoin.size - 1]),
      "{rejoin}0",
    )
    if line == rejoin { _ = send("ann", "quit") }

    reply = write_bytes("thief", "{line}\nlook\n", 1s)
    expect reply.bytes().ends_with(no_seat)
    expect reply.is_closed()
  })
}

test "someone who has a seat can't rejoin by any key, and keeps their connection" with scenarios {
  with_server(() => {
    rejoins = begin_game(["ann", "bob"])
    for line in [rejoins[0], rejoins[1], "rejoin attic 0"] {
      expect send("ann", line) == "! You already have a seat.\n"
    }

    expect receive("bob") == ""
    expect send("ann", "say hi") == "<ann> hi\n"
  })
}

test "when several connections show one key at once, just one keeps the seat" with scenarios {
  with_server(() => {
    rejoin = begin_game(["ann", "bob"])[0]
    replies = simulate(only: [], () => tasks.map_index(3, i => send("new{i}", rejoin)))
    expect replies.count(reply => reply.ends_with("Your seat has moved to a new connection.\n"))
      == 2
    expect receive("ann") == "Your seat has moved to a new connection.\n"
    expect receive("bob") == "ann is back.\n".repeat(3)
  })
}

test "a deserted game plays itself out, and its workshop closes" with scenarios {
  with_server(() => {
    _ = begin_game(["ann", "bob"])
    close("ann")
    close("bob")
    wait(8m)
    expect send("cy", "join attic cy").ends_with("! A game is under way there.\n")
    wait(8m)
    _ = sit_down("cy", "ann", here: "ann")
  })
}
