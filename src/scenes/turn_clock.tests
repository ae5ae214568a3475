// How long a turn lasts, for players who go quiet and come back.
import random
import server/scenarios { checkpoint, close, wait, write_bytes, write_bytes_until }
import ../main { begin_game, play_to_the_last_turn, receive, seat, send, with_server }

const warning = "You have only 30 seconds for this turn. Press Enter to get 3 minutes.\n"

// Ann's first turn runs out, and she reads the news.
fn let_ann_run_out_of_time() {
  seat("attic", ["ann", "bob"])
  expect not send("ann", "start").contains(warning)
  wait(181s)
  expect receive("ann").starts_with("ann is out of time.\n")
  _ = receive("bob")
}

// The turn that began then is still ann's just before its time is up, and bob's just after.
fn expect_anns_turn_to_last(time: Duration, began_ms: Int) {
  wait(time - 2s - Duration.from_ms(checkpoint().at - began_ms))
  expect receive("bob") == ""
  wait(3s)
  expect receive("bob").starts_with("ann is out of time.\n")
}

test "a turn ends after three minutes, however much its player talks and trades" with scenarios {
  with_server(() => {
    _ = begin_game(["ann", "bob"])
    wait(170s)
    _ = send("ann", "say One moment\nsell 1 for 9")
    expect not receive("bob").contains("out of time")
    wait(11s)
    expect receive("bob").starts_with("ann is out of time.\nann passes.\n\nYOUR TURN")
  })
}

test "someone who ran out of time is warned of each turn of 30 seconds" with scenarios {
  with_server(() => {
    let_ann_run_out_of_time()
    for _ in 0..2 {
      began = checkpoint().at
      expect send("bob", "pass").ends_with("It's ann's turn.\n")
      expect receive("ann").ends_with("\n{warning}")
      expect_anns_turn_to_last(30s, began)
    }
  })
}

test "any line shows that a player is back, and none restarts the clock" with scenarios {
  (line, reply) = each(
    ("rumage", "! That isn't a command. Type `help` for the list.\n"),
    ("switch 1", "! Your radio needs one of each: "),
    ("buy Z", "! Offer Z isn't open.\n"),
    ("x".repeat(401), "! That line is too long.\n"),
    ("", ""),
    ("look", "Round 2 of 15"),
    ("trace 1", "#1, a rectifier"),
    ("rules", "You mend radios"),
    ("help", "  join WORKSHOP NAME"),
  )
  with_server(() => {
    let_ann_run_out_of_time()
    began = checkpoint().at
    _ = send("bob", "pass")
    _ = receive("ann")

    wait(10s)
    heard = send("ann", line)
    expect heard.starts_with(reply) and heard.is_empty() == line.is_empty()
    expect_anns_turn_to_last(3m, began)
  })
}

test "a line that comes just before a player's turn gives them all of it" with scenarios {
  line = each("rumage", "switch 1", "x".repeat(401), "")
  with_server(() => {
    let_ann_run_out_of_time()
    _ = send("ann", line)
    began = checkpoint().at
    _ = send("bob", "pass")
    prompt = receive("ann")
    expect prompt.contains("YOUR TURN") and not prompt.contains(warning)
    expect_anns_turn_to_last(3m, began)
  })
}

// A line that doesn't end a turn. Each stops at a different point on its way to the game.
fn random_idle_line(edit rng: random.Rng) -> List<u8> {
  lines: List<Text> = [
    "",
    " \t\r",
    "x".repeat(rng.between(401, 5000)),
    "\t.\t",
    "rumage",
    "sell 1",
    "join cellar cy",
    "rejoin attic 0",
    "start",
    "dismiss bob",
    "switch 1",
    "buy Z",
    "say hi",
    "look",
    "help",
  ]
  if rng.chance(0.1) { [0xff, '\n'] } else { concat([lines[rng.below(lines.size)], "\n"]) }
}

test "a connected player's turn is cut short just if they were warned, and have sent nothing since" (
  seed: Int,
) with scenarios {
  with_server(() => {
    var rng = random.new(seed), is_silent = [false, false]  // since they last ran out of time
    players = ["ann", "bob"]
    seat("attic", players)
    var began = checkpoint().at
    _ = send("bob", "start")
    for turn in 0..10 {
      (mover, other) = (turn % 2, 1 - turn % 2)
      prompt = receive(players[mover])
      expect prompt.contains("YOUR TURN") and prompt.ends_with(warning) == is_silent[mover]
      expect not receive(players[other]).contains(warning)

      for sender in 0..2 {
        wait(Duration.from_seconds(rng.below(14)))
        if rng.chance(0.4) {
          _ = write_bytes(players[sender], random_idle_line(edit rng), 200ms)
          is_silent[sender] = false
        }
      }

      // The server looks at its clocks once a second.
      _ = write_bytes_until(players[mover], "", 4m, news => news.bytes().contains("out of time"))
      lasted = checkpoint().at - replace(edit began, checkpoint().at)
      expect (lasted - if is_silent[mover] { 30_000 } else { 180_000 }).abs() <= 1100
      is_silent[mover] = true
    }
  })
}

test "someone who ran out of time in the last game begins the next with three minutes"
    with scenarios {
  with_server(() => {
    _ = play_to_the_last_turn(["ann", "bob"])
    wait(181s)
    ending = receive("ann")
    expect ending.starts_with("bob is out of time.\n") and ending.ends_with("to play again.\n")
    expect send("ann", "start").contains("You have 3 minutes for a turn.")

    expect send("ann", "pass").ends_with("It's bob's turn.\n")
    wait(175s)
    expect receive("ann") == ""
    wait(6s)
    expect receive("ann").starts_with("bob is out of time.\n")

    _ = send("ann", "pass")
    wait(28s)
    expect receive("ann") == ""
    wait(3s)
    expect receive("ann").starts_with("bob is out of time.\n")
  })
}

test "a turn ends after three minutes, whoever comes and goes during it" with scenarios {
  with_server(() => {
    rejoins = begin_game(["ann", "bob", "cy"])
    wait(160s)
    match each(0..3) {
      0 => {
        close("ann")
        _ = send("new", rejoins[0])
      }
      1 => close("cy")
      else => _ = send("cy", "leave")
    }

    wait(15s)
    expect not receive("bob").contains("out of time")
    wait(6s)
    expect receive("bob").starts_with("ann is out of time.\n")
  })
}

test "hanging up doesn't give a missing player more time" with scenarios {
  with_server(() => {
    _ = begin_game(["ann", "bob"])
    wait(181s)
    _ = send("bob", "pass")
    wait(20s)
    close("ann")
    wait(11s)
    expect receive("bob").starts_with("ann has been cut off.\nann is out of time.\n")
  })
}
