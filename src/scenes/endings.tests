// What a key shows once its game has ended.
import tasks
import server/scenarios { checkpoint, close, wait, write_bytes }
import ../main { begin_game, play_to_the_last_turn, receive, send, sit_down, with_server }
import ../transcript { no_seat }

// Bob passes on the last turn, while the connection "new" stands by with nothing left to read.
// Returns what a key would be shown of the ending that he's told.
fn end_game() -> Text {
  for connection in ["bob", "new"] { _ = receive(connection) }

  ending = send("bob", "pass").trim_prefix("bob passes.\n").cut_text("Type `start`").0
  expect ending.starts_with("\n=== The workshop closes ===\n")
  expect ending.ends_with("\nann and bob share the win!\n")
  "Your last game is over.\n{ending}"
}

fn expect_to_be_turned_away(connection: Str, rejoin: Str) {
  _ = receive(connection)
  reply = write_bytes(connection, "{rejoin}\n", 1s)
  expect reply.bytes().utf8_lossy() == no_seat and reply.is_closed()
}

test "a player who's cut off as the game ends is shown its ending, and can sit down again"
    with scenarios {
  with_server(() => {
    rejoin = play_to_the_last_turn(["ann", "bob"])[0]
    close("ann")
    ending = end_game()
    for _ in 0..2 { expect send("new", rejoin) == ending }

    expect receive("bob") == ""
    expect sit_down("new", "ann", here: "bob, ann") != rejoin
  })
}

test "an ending is kept for 10 minutes, and holds no workshop" with scenarios {
  with_server(() => {
    rejoin = begin_game(["ann"], robots: ["rex"])[0]
    _ = send("ann", "pass\n".repeat(14))
    close("ann")
    ended = checkpoint().at + 30_000
    wait(32s)
    _ = sit_down("cy", "cy", here: "cy")
    expect_to_be_turned_away("thief", "rejoin attic {"0".repeat(32)}")
    expect_to_be_turned_away("lost", rejoin.replace("attic", "cellar"))

    _ = receive("new")
    wait(595s - Duration.from_ms(checkpoint().at - ended))
    ending = send("new", rejoin)
    expect ending.starts_with("Your last game is over.\n\n=== The workshop closes ===\n")
    expect ending.count(" mended") == 2 and ending.lines().last()?.contains(" win") == true
    expect receive("cy") == ""

    wait(10s)
    expect_to_be_turned_away("late", rejoin)
  })
}

test "a seat moves before its ending is shown, until another game begins or it's given up"
    with scenarios {
  with_server(() => {
    rejoin = play_to_the_last_turn(["ann", "bob"])[0]
    ending = end_game()
    match each("stay", "start", "leave", "quit") {
      "stay" => {
        expect send("new", rejoin) == "ann is back.\n{ending}"
        expect receive("bob") == "ann is back.\n"
        expect receive("ann").ends_with("Your seat has moved to a new connection.\n")
      }
      "start" => {
        _ = send("bob", "start")
        _ = receive("ann")
        view = send("ann", "look")
        expect view.starts_with("Round 1 of 15") and send("new", rejoin) == "ann is back.\n{view}"
      }
      line => {
        _ = send("ann", line)
        expect_to_be_turned_away("new", rejoin)
      }
    }
  })
}

test "a key can be typed in capitals" with scenarios {
  with_server(() => {
    rejoin = play_to_the_last_turn(["ann", "bob"])[0]
    ending = end_game()
    expect send("new", rejoin.upper_ascii()) == "ann is back.\n{ending}"
  })
}

test "a `start` that's refused leaves the last ending to be shown" with scenarios {
  with_server(() => {
    rejoin = play_to_the_last_turn(["ann", "bob"])[0]
    ending = end_game()
    _ = send("bob", "leave")
    _ = receive("ann")
    expect send("ann", "start") == "! It takes at least 2 to trade. Seat a robot with: robot NAME\n"
    expect send("new", rejoin) == "ann is back.\n{ending}"
  })
}

test "leaving on the last turn ends the game, for all but the one who left" with scenarios {
  with_server(() => {
    rejoins = play_to_the_last_turn(["ann", "bob"])
    close("ann")
    for connection in ["bob", "new"] { _ = receive(connection) }

    expect send("bob", "leave") == "You have left the workshop.\n"
    ending = send("new", rejoins[0])
    expect ending.starts_with("Your last game is over.\n\n=== The workshop closes ===\n")
    expect ending.ends_with("\nann and bob share the win!\n")
    expect_to_be_turned_away("late", rejoins[1])
  })
}

test "a player who comes back just as the game ends sees its ending once" with scenarios {
  with_server(() => {
    rejoin = play_to_the_last_turn(["ann", "bob"])[0]
    close("ann")
    moves = [("new", rejoin[..]), ("bob", "pass")]
    replies = simulate(only: [], () => tasks.map(moves, ((player, line)) => send(player, line)))
    expect (replies[0] + receive("new")).count("\nann and bob share the win!\n") == 1
  })
}
