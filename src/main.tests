// These tests run the real main on a simulated network and clock.
import random
import tasks
import server/scenarios { checkpoint, close, send_sigterm, wait, write_bytes, write_bytes_until }
import ./transcript { no_seat, rejoin_in }

fn with_server(scenario: fn()) {
  scenarios.run(main, settings: ["--listen", "127.0.0.1:8090"], scenario)
}

// Sends a line on the named connection, which stays open, and returns all that's waiting for it.
fn send(connection: Str, line: Str) -> Text {
  write_bytes(connection, "{line}\n", 200ms).bytes().utf8_lossy()
}

fn receive(connection: Str) -> Text { write_bytes(connection, "", 200ms).bytes().utf8_lossy() }

// Each person joins on a connection of the same name, the first of them seats the robots, and they
// all read what has been said.
fn seat(workshop: Str, people: [Str], robots: [Str] = []) {
  for person in people { _ = send(person, "join {workshop} {person}") }
  for name in robots { _ = send(people[0], "robot {name}") }
  for person in people { _ = receive(person) }
}

// The player joins the attic, and is told just who's there and how to come back. Returns that line.
fn sit_down(connection: Str, player: Str, here: Str) -> Text {
  _ = receive(connection)
  (news, key) = send(connection, "join attic {player}")
    .cut_text("If your connection freezes, come back with: rejoin attic ")
  expect news == "{player} sits down. Here now: {here}.\n"
  expect key?.size == 33 and key?.ends_with("\n") == true
  "rejoin attic {(key else "").trim()}"
}

// Seats them in the attic and starts a game. The first has the rectifiers #1 to #3, and the second
// has the mixers #4 to #6. Returns the line that would bring each person back, which only they get.
fn begin_game(people: [Str], robots: [Str] = []) -> List<Text> {
  seat("attic", people, robots)
  openings = [send(people[0], "start")] + people[1..].map(person => receive(person))
  expect openings.all(opening => opening.count("come back with: ") == 1)

  rejoins = openings.map(opening => rejoin_in(opening))
  for rejoin in rejoins {
    key = rejoin.trim_prefix("rejoin attic ")
    expect key.size == 32 and openings.count(opening => opening.contains(key)) == 1
  }

  rejoins
}

// As begin_game, and the two then pass until only the second one's last turn is left.
fn play_to_the_last_turn(people: [Str; 2]) -> List<Text> {
  rejoins = begin_game(people)
  for turn in 0..29 { _ = send(people[turn % 2], "pass") }

  rejoins
}

const long_say = "say {"x".repeat(390)}\n"

// The six lines that it's sent as, from a speaker whose name has three letters.
fn long_chat(speaker: Str) -> Text {
  "<{speaker}> {"x".repeat(73)}\n".repeat(5) + "<{speaker}> {"x".repeat(25)}\n"
}

// ## Connecting and sitting down

test "talk stays in its workshop" with scenarios {
  with_server(() => {
    seat("attic", ["ann", "bob"])
    seat("cellar", ["cy"])
    expect send("ann", "say Any spares?\r") == "<ann> Any spares?\n"
    expect receive("bob") == "<ann> Any spares?\n"
    expect receive("cy") == ""
  })
}

test "a mistake is explained, and the connection stays open" with scenarios {
  with_server(() => {
    expect receive("a").starts_with("GUARANTEED GOOD VALVES\n")
    expect send("a", "dance") == "! That isn't a command. Type `help` for the list.\n"
    expect send("a", "say {"x".repeat(5000)}") == "! That line is too long.\n"
    expect send("a", "  ") == ""
    expect send("a", "say hello") == "! Sit down first, with: join WORKSHOP NAME\n"
    _ = sit_down("a", "ann", here: "ann")
    expect send("a", "join cellar ann") == "! You already have a seat.\n"
  })
}

test "the rules and the commands can be read without a seat" with scenarios {
  with_server(() => {
    expect send("a", "rules").contains("12 for 2 valves, 22 for 3 valves, 34 for 4 valves.")
    expect send("a", "rules")
      .contains("Three in four are good, one in eight is weak and one in eight is dead.")
    expect send("a", "help").contains("\n  buy OFFER ")
  })
}

test "a name is free again once its player has gone" with scenarios {
  with_server(() => {
    seat("attic", ["ann", "bob"])
    expect send("new", "join attic ann").ends_with("! That name is taken there.\n")
    match each(0..3) {
      0 => close("ann")
      1 => expect send("ann", "leave") == "You have left the workshop.\n"
      else => expect write_bytes("ann", "quit\n", 1s).is_closed()
    }

    expect receive("bob") == "ann has left.\n"
    _ = sit_down("new", "ann", here: "bob, ann")
  })
}

test "a newcomer is told first of a game under way, then of a taken name, then of a full workshop"
    with scenarios {
  with_server(() => {
    seat("attic", ["ann", "bob", "cy", "di", "ed", "flo"])
    _ = receive("new")
    expect send("new", "join attic ann") == "! That name is taken there.\n"
    expect send("new", "join attic gus") == "! That workshop is full.\n"
    _ = send("ann", "start")
    expect send("new", "join attic ann") == "! A game is under way there.\n"
  })
}

test "of eight who join at once, six get a seat" with scenarios {
  with_server(() => {
    replies = simulate(only: [], () => tasks.map_index(8, i => send("p{i}", "join attic p{i}")))
    expect replies.count(reply => reply.contains("sits down")) == 6
    expect replies.count(reply => reply.ends_with("! That workshop is full.\n")) == 2
  })
}

test "a flood of lines is slowed down, and none is lost" with scenarios {
  with_server(() => {
    seat("attic", ["ann", "bob"])
    _ = write_bytes("ann", "say hi\n".repeat(200), 10ms)
    early = write_bytes_until("bob", "", 1s, _ => false).bytes().utf8_lossy().count("<ann> hi\n")
    expect 100 <= early <= 125
    wait(5s)
    expect early + receive("bob").count("<ann> hi\n") == 200
  })
}

test "a shutdown tells the players, and doesn't wait for them" with scenarios {
  with_server(() => {
    seat("attic", ["ann"])
    since = checkpoint()
    send_sigterm()
    expect since.exit_codes() == [0]
    expect checkpoint().at - since.at < 3000
    expect receive("ann") == "The server is shutting down.\n"
  })
}

// ## Chat

// Bob says the words, and both he and ann get just these lines.
fn expect_chat(words: Str, lines: [Text]) {
  with_server(() => {
    seat("attic", ["ann", "bob"])
    expected = "{lines.join("\n")}\n"
    expect send("bob", "say {words}") == expected
    expect receive("ann") == expected
  })
}

test "padded chat can't pass for an offer" with scenarios {
  excuse = "sorry, I forgot the guarantee"
  offer = "Offer A: bob's mixer #4 for 5, guaranteed good up to 20."
  expect_chat("{excuse}{" ".repeat(45)}{offer}", ["<bob> {excuse}", "<bob> {offer}"])
}

test "a word that's too long for any line starts a new one, and is cut" with scenarios {
  full = "x".repeat(73)
  match each(0..3) {
    0 => expect_chat(full, ["<bob> {full}"])
    1 => expect_chat("{full}x", ["<bob> {full}", "<bob> x"])
    else => expect_chat("hi {full}x", ["<bob> hi", "<bob> {full}", "<bob> x"])
  }
}

test "a word is never cut inside a character" with scenarios {
  expect_chat("é".repeat(40), ["<bob> {"é".repeat(36)}", "<bob> éééé"])
}

test "long chat is broken at the last space that fits" with scenarios {
  expect_chat("valve{" valve".repeat(12)}", ["<bob>{" valve".repeat(12)}", "<bob> valve"])
}

test "chat that fits keeps its spaces" with scenarios { expect_chat("a  b", ["<bob> a  b"]) }

test "a line may have 400 bytes, counting the spaces that are dropped" with scenarios {
  with_server(() => {
    seat("attic", ["ann", "bob"])
    expect send("ann", "say{" ".repeat(395)}hi") == "<ann> hi\n"
    expect receive("bob") == "<ann> hi\n"
    expect send("ann", "say{" ".repeat(396)}hi") == "! That line is too long.\n"
    expect receive("bob") == ""
  })
}

test "a remark counts once toward the pace, however many lines it takes" with scenarios {
  with_server(() => {
    seat("attic", ["ann", "bob"])
    _ = write_bytes("bob", long_say.repeat(100), 1ms)
    expect receive("ann") == long_chat("bob").repeat(100)
  })
}

test "the lines of remarks that are made at once aren't mixed" with scenarios {
  with_server(() => {
    speakers = ["bob", "cyd", "dot"]
    seat("attic", ["ann", "bob", "cyd", "dot"])
    _ = simulate(only: [], () => tasks.map(speakers, speaker => send(speaker, long_say)))
    heard = receive("ann")
    expect heard.lines().size == 18
    for speaker in speakers { expect heard.count(long_chat(speaker)) == 1 }
  })
}

// ## Playing

test "a game needs two players, and takes no latecomers" with scenarios {
  with_server(() => {
    seat("attic", ["ann"])
    expect send("ann", "start") == "! It takes at least 2 to trade. Seat a robot with: robot NAME\n"
    expect send("ann", "look") == "! No game is under way. Begin one with: start\n"

    seat("attic", ["bob"])
    expect send("bob", "start").ends_with("It's ann's turn.\n")
    expect receive("ann").contains("YOUR TURN")
    expect send("ann", "start") == "! The game has already begun.\n"
    expect send("cy", "join attic cy").ends_with("! A game is under way there.\n")
  })
}

test "a test's result goes only to the tester" with scenarios {
  with_server(() => {
    _ = begin_game(["ann", "bob"])
    expect send("bob", "test 4") == "! It isn't your turn.\n"
    expect send("ann", "test 2").contains("Only you see the meter: #2 is ")
    expect send("ann", "look").contains("#2  rectifier  tested ")

    expect receive("bob")
      .starts_with("ann takes a valve behind the curtain to test it.\n\nYOUR TURN")
    expect send("bob", "look").contains("#2  rectifier  ?")
  })
}

test "a refusal goes only to its sender, since it may name their secret" with scenarios {
  with_server(() => {
    _ = begin_game(["ann", "bob"])
    _ = send("ann", "test 2")
    _ = send("bob", "pass")
    _ = receive("ann")
    expect send("ann", "test 2").starts_with("! You already know that #2 is ")
    expect receive("bob") == ""
  })
}

test "only its seller can withdraw an offer, whoever's turn it is" with scenarios {
  with_server(() => {
    _ = begin_game(["ann", "bob"])
    _ = send("ann", "sell 1 for 4")
    _ = send("bob", "sell 4 for 4")
    expect send("bob", "withdraw 1") == "! You aren't offering #1.\n"
    expect send("bob", "withdraw 4") == "bob withdraws offer B.\n"
  })
}

test "a game goes on without someone who leaves, and can be played again" with scenarios {
  with_server(() => {
    _ = begin_game(["ann", "bob"])
    _ = send("ann", "leave")
    expect receive("bob").starts_with("ann has left.\nann passes.\n\nYOUR TURN")
    for _ in 1..15 { expect send("bob", "pass").contains("ann passes.") }

    expect send("bob", "pass").ends_with("Type `start` to play again.\n")
    _ = sit_down("ann", "ann", here: "bob, ann")
    expect send("ann", "start").ends_with("It's bob's turn.\n")
  })
}

test "someone who leaves can still sell a valve, and win" with scenarios {
  with_server(() => {
    _ = begin_game(["ann", "bob"])
    _ = send("bob", "sell 4 for 6 alive 9\nleave")
    _ = receive("ann")
    expect send("ann", "buy A") == "ann buys bob's mixer #4 for 6, guaranteed alive up to 9.\n"
    expect send("ann", "pass\n".repeat(15)).ends_with("""
      Final scores:
        bob  21  0 radios mended
        ann  9   0 radios mended
      bob wins!
      Type `start` to play again.\n
      """)
  })
}

test "every game has its own luck, so the last one's end gives nothing away" with scenarios {
  with_server(() => {
    var endings = Set<Text>(), boxes = Set<List<Text>>()
    for _ in 0..3 {
      _ = begin_game(["ann", "bob"])
      _ = send("bob", "leave")
      (play, ending) = send("ann", "rummage\n".repeat(15)).cut_text("The bad valves")
      boxes.add(play.lines().filter(line => line.contains("turns up")).map(line => Text(line)))

      // Only the numbers and conditions, since the kinds could differ by themselves.
      words = (ending else "").words()
      endings.add(words.filter(word => word.starts_with("#") or word is "weak" | "dead").join(" "))
      _ = send("ann", "leave")
    }

    expect endings.size == 3 and boxes.size == 3
  })
}

test "a workshop closes when everyone has left" with scenarios {
  with_server(() => {
    _ = begin_game(["ann", "bob"])
    _ = send("bob", "leave")
    _ = send("ann", "leave")
    _ = sit_down("ann", "ann", here: "ann")
  })
}

test "of those who accept an offer at once, one gets the valve and only they pay" with scenarios {
  with_server(() => {
    players = ["ann", "bob", "cy", "di"]
    _ = begin_game(players)
    expect send("ann", "sell 1 for 4 good 9")
      == "Offer A: ann's rectifier #1 for 4, guaranteed good up to 9.\n"

    replies = simulate(only: [], () => tasks.map(players[1..], player => send(player, "buy a")))
    expect replies.count(reply => reply.contains("! Offer A isn't open.")) == 2

    view = send("ann", "look")
    expect view.contains("You have 19 coins") and view.count("has 11 coins") == 1
    expect view.count("from ann, guaranteed good up to 9") == 1
  })
}

// ## Tracing

test "a trace needs a seat and a game" with scenarios {
  with_server(() => {
    no_game = "! No game is under way. Begin one with: start\n"
    expect send("ann", "help").contains("\n  trace VALVE ")
    expect send("ann", "trace 1") == "! Sit down first, with: join WORKSHOP NAME\n"
    seat("attic", ["ann", "bob"])
    expect send("ann", "trace 1") == no_game

    _ = send("ann", "start")
    expect send("ann", "trace 1") == "#1, a rectifier: found by ann, held by ann.\n"
    for line in ["trace", "trace x", "trace 0", "trace 1 2"] {
      expect send("ann", line) == "! Write it as: trace VALVE\n"
    }

    _ = send("bob", "leave")
    expect send("ann", "pass\n".repeat(15)).ends_with("Type `start` to play again.\n")
    expect send("ann", "trace 1") == no_game
  })
}

test "a trace that's made as its valve is sold agrees with what its sender has heard"
    with scenarios {
  with_server(() => {
    _ = begin_game(["ann", "bob", "cy"])
    _ = send("ann", "sell 1 for 4")
    _ = receive("cy")
    moves = [("bob", "buy A"), ("cy", "trace 1")]
    replies = simulate(only: [], () => tasks.map(moves, ((player, line)) => send(player, line)))

    news = "bob buys ann's rectifier #1 for 4, as is.\n"
    unsold = "#1, a rectifier: found by ann, held by ann.\n"
    sold = "#1, a rectifier: found by ann, held by bob.\n  ann -> bob  for 4  as is\n"
    heard = replies[1] + receive("cy")
    expect heard == unsold + news or heard == news + sold
    expect receive("ann") == news
  })
}

// ## Going quiet

test "a turn ends after three minutes, however much its player talks and trades" with scenarios {
  with_server(() => {
    _ = begin_game(["ann", "bob"])
    wait(170s)
    _ = send("ann", "say One moment\nsell 1 for 9")
    expect not receive("bob").contains("out of time")
    wait(11s)
    expect receive("bob").starts_with("ann is out of time.\nann passes.\n\nYOUR TURN")
  })
}

const warning = "You have only 30 seconds for this turn. Press Enter to get 3 minutes.\n"

// Ann's first turn runs out, and she reads the news.
fn let_ann_run_out_of_time() {
  seat("attic", ["ann", "bob"])
  expect not send("ann", "start").contains(warning)
  wait(181s)
  expect receive("ann").starts_with("ann is out of time.\n")
  _ = receive("bob")
}

// The turn that began then is still ann's just before its time is up, and bob's just after.
fn expect_anns_turn_to_last(time: Duration, began_ms: Int) {
  wait(time - 2s - Duration.from_ms(checkpoint().at - began_ms))
  expect receive("bob") == ""
  wait(3s)
  expect receive("bob").starts_with("ann is out of time.\n")
}

test "someone who ran out of time is warned of each turn of 30 seconds" with scenarios {
  with_server(() => {
    let_ann_run_out_of_time()
    for _ in 0..2 {
      began = checkpoint().at
      expect send("bob", "pass").ends_with("It's ann's turn.\n")
      expect receive("ann").ends_with("\n{warning}")
      expect_anns_turn_to_last(30s, began)
    }
  })
}

test "any line shows that a player is back, and none restarts the clock" with scenarios {
  (line, reply) = each(
    ("rumage", "! That isn't a command. Type `help` for the list.\n"),
    ("switch 1", "! Your radio needs one of each: "),
    ("buy Z", "! Offer Z isn't open.\n"),
    ("x".repeat(401), "! That line is too long.\n"),
    ("", ""),
    ("look", "Round 2 of 15"),
    ("trace 1", "#1, a rectifier"),
    ("rules", "You mend radios"),
    ("help", "  join WORKSHOP NAME"),
  )
  with_server(() => {
    let_ann_run_out_of_time()
    began = checkpoint().at
    _ = send("bob", "pass")
    _ = receive("ann")

    wait(10s)
    heard = send("ann", line)
    expect heard.starts_with(reply) and heard.is_empty() == line.is_empty()
    expect_anns_turn_to_last(3m, began)
  })
}

test "a line that comes just before a player's turn gives them all of it" with scenarios {
  line = each("rumage", "switch 1", "x".repeat(401), "")
  with_server(() => {
    let_ann_run_out_of_time()
    _ = send("ann", line)
    began = checkpoint().at
    _ = send("bob", "pass")
    prompt = receive("ann")
    expect prompt.contains("YOUR TURN") and not prompt.contains(warning)
    expect_anns_turn_to_last(3m, began)
  })
}

// A line that doesn't end a turn. Each stops at a different point on its way to the game.
fn random_idle_line(edit rng: random.Rng) -> List<u8> {
  lines: List<Text> = [
    "",
    " \t\r",
    "x".repeat(rng.between(401, 5000)),
    "\t.\t",
    "rumage",
    "sell 1",
    "join cellar cy",
    "rejoin attic 0",
    "start",
    "dismiss bob",
    "switch 1",
    "buy Z",
    "say hi",
    "look",
    "help",
  ]
  if rng.chance(0.1) { [0xff, '\n'] } else { concat([lines[rng.below(lines.size)], "\n"]) }
}

test "a connected player's turn is cut short just if they were warned, and have sent nothing since" (
  seed: Int,
) with scenarios {
  with_server(() => {
    var rng = random.new(seed), is_silent = [false, false]  // since they last ran out of time
    players = ["ann", "bob"]
    seat("attic", players)
    var began = checkpoint().at
    _ = send("bob", "start")
    for turn in 0..10 {
      (mover, other) = (turn % 2, 1 - turn % 2)
      prompt = receive(players[mover])
      expect prompt.contains("YOUR TURN") and prompt.ends_with(warning) == is_silent[mover]
      expect not receive(players[other]).contains(warning)

      for sender in 0..2 {
        wait(Duration.from_seconds(rng.below(14)))
        if rng.chance(0.4) {
          _ = write_bytes(players[sender], random_idle_line(edit rng), 200ms)
          is_silent[sender] = false
        }
      }

      // The server looks at its clocks once a second.
      _ = write_bytes_until(players[mover], "", 4m, news => news.bytes().contains("out of time"))
      lasted = checkpoint().at - replace(edit began, checkpoint().at)
      expect (lasted - if is_silent[mover] { 30_000 } else { 180_000 }).abs() <= 1100
      is_silent[mover] = true
    }
  })
}

test "someone who ran out of time in the last game begins the next with three minutes"
    with scenarios {
  with_server(() => {
    _ = play_to_the_last_turn(["ann", "bob"])
    wait(181s)
    ending = receive("ann")
    expect ending.starts_with("bob is out of time.\n") and ending.ends_with("to play again.\n")
    expect send("ann", "start").contains("You have 3 minutes for a turn.")

    expect send("ann", "pass").ends_with("It's bob's turn.\n")
    wait(175s)
    expect receive("ann") == ""
    wait(6s)
    expect receive("ann").starts_with("bob is out of time.\n")

    _ = send("ann", "pass")
    wait(28s)
    expect receive("ann") == ""
    wait(3s)
    expect receive("ann").starts_with("bob is out of time.\n")
  })
}

test "a turn ends after three minutes, whoever comes and goes during it" with scenarios {
  with_server(() => {
    rejoins = begin_game(["ann", "bob", "cy"])
    wait(160s)
    match each(0..3) {
      0 => {
        close("ann")
        _ = send("new", rejoins[0])
      }
      1 => close("cy")
      else => _ = send("cy", "leave")
    }

    wait(15s)
    expect not receive("bob").contains("out of time")
    wait(6s)
    expect receive("bob").starts_with("ann is out of time.\n")
  })
}

test "hanging up doesn't give a missing player more time" with scenarios {
  with_server(() => {
    _ = begin_game(["ann", "bob"])
    wait(181s)
    _ = send("bob", "pass")
    wait(20s)
    close("ann")
    wait(11s)
    expect receive("bob").starts_with("ann has been cut off.\nann is out of time.\n")
  })
}

test "a player who stops reading is cut off, and holds nobody up" with scenarios {
  with_server(() => {
    _ = begin_game(["ann", "bob"])
    var heard = ""
    for _ in 0..20 {
      heard += send("bob", long_say.repeat(90))
      wait(5s)
    }

    heard += receive("bob")
    expect heard.count(long_chat("bob")) == 20 * 90
    expect heard.replace(long_chat("bob"), "")
      .starts_with("ann has been cut off.\nann is out of time.\nann passes.\n\nYOUR TURN")
  })
}

test "a player who reads keeps their connection, however far behind the others fall"
    with scenarios {
  with_server(() => {
    _ = begin_game(["ann", "bob", "cy", "di", "ed", "flo"])
    for _ in 0..15 {
      expect send("ann", long_say.repeat(80)) == long_chat("ann").repeat(80)
      wait(4s)
    }

    expect send("ann", "pass").starts_with("ann passes.\n")
  })
}

test "a client is disconnected after an hour's silence, and no sooner" with scenarios {
  with_server(() => {
    seat("attic", ["ann"])
    wait(59m)
    expect receive("ann") == ""
    wait(2m)
    expect receive("ann") == "You have been quiet for an hour. Goodbye.\n"
  })
}

// ## Being cut off

test "a key is shown on sitting down, and moves the seat before the first game" with scenarios {
  with_server(() => {
    rejoin = sit_down("ann", "ann", here: "ann")
    expect sit_down("bob", "bob", here: "ann, bob") != rejoin
    expect receive("ann") == "bob sits down. Here now: ann, bob.\n"

    _ = receive("new")
    expect send("new", rejoin) == "ann is back.\n"
    expect receive("ann") == "Your seat has moved to a new connection.\n"
    close("ann")
    expect receive("bob") == "ann is back.\n"

    opening = send("new", "start")
    expect opening.starts_with("The workshop opens. The order of play is: ann, bob.\n")
    expect opening.contains("If you're cut off, come back with: {rejoin}\n")
  })
}

test "between games, a connection that closes gives up its seat" with scenarios {
  with_server(() => {
    rejoin = sit_down("ann", "ann", here: "ann")
    _ = sit_down("bob", "bob", here: "ann, bob")
    close("ann")
    expect receive("bob") == "ann has left.\n"
    expect send("new", rejoin).ends_with(no_seat)
  })
}

test "each key leads to its own seat and its own secrets, whoever's turn it is" with scenarios {
  with_server(() => {
    players = ["ann", "bob", "cy"]
    rejoins = begin_game(players)
    for at, player in players { _ = send(player, "test {3 * at + 1}") }

    (returning, turn) = (each(0..3), each(0..3))
    for player in players[..turn] { _ = send(player, "pass") }

    name = players[returning]
    _ = receive(name)
    view = send(name, "look")
    expect view.lines().filter(line => line.contains("tested")) is [line]
      and line.starts_with("  #{3 * returning + 1} ")

    if each(false, true) { close(name) }
    _ = receive("new")
    expect send("new", rejoins[returning]) == "{name} is back.\n{view}"
    expect send("new", "pass")
      .starts_with(if returning == turn { "{name} passes.\n" } else { "! It isn't your turn.\n" })

    for player in players {
      if player != name { expect send(player, "say hi").ends_with("<{player}> hi\n") }
    }
  })
}

test "a key lasts into the next game, while its player stays seated" with scenarios {
  with_server(() => {
    rejoin = play_to_the_last_turn(["ann", "bob"])[0]
    _ = send("bob", "pass")
    expect send("ann", "start").contains("come back with: {rejoin}\n")
    expect send("new", rejoin).contains("ann is back.\nRound 1 of 15")
  })
}

test "the same name at the same table gets a new key" with scenarios {
  with_server(() => {
    earlier = begin_game(["ann", "bob"])[0]
    for player in ["ann", "bob"] { _ = send(player, "leave") }

    expect begin_game(["ann", "bob"])[0] != earlier
    expect send("thief", earlier).ends_with(no_seat)
  })
}

test "a player who's cut off comes back to their turn and their secrets" with scenarios {
  with_server(() => {
    rejoin = begin_game(["ann", "bob"])[0]
    _ = send("ann", "test 1")
    _ = send("bob", "pass")
    close("ann")
    expect receive("bob") == "ann has been cut off.\n"

    wait(25s)
    expect send("new", rejoin).contains("#1  rectifier  tested ")
    wait(60s)
    expect send("new", "pass").starts_with("ann passes.\n")
  })
}

test "a game waits only 30 seconds for a player who's cut off" with scenarios {
  with_server(() => {
    _ = begin_game(["ann", "bob"])
    close("ann")
    wait(32s)
    expect receive("bob").starts_with("ann has been cut off.\nann is out of time.\n")
  })
}

test "a wrong key, or the key of a seat that was given up, ends the connection" with scenarios {
  with_server(() => {
    rejoin = begin_game(["ann", "bob"])[0]
    seat("cellar", ["cy"])
    line = each(
      rejoin,
      "rejoin attic {"0".repeat(32)}",
      rejoin.replace("attic", "cellar"),
      rejoin.replace("attic", "shed"),
      Text(rejoin[..rejoin.size - 1]),
      "{rejoin}0",
    )
    if line == rejoin { _ = send("ann", "quit") }

    reply = write_bytes("thief", "{line}\nlook\n", 1s)
    expect reply.bytes().ends_with(no_seat)
    expect reply.is_closed()
  })
}

test "someone who has a seat can't rejoin by any key, and keeps their connection" with scenarios {
  with_server(() => {
    rejoins = begin_game(["ann", "bob"])
    for line in [rejoins[0], rejoins[1], "rejoin attic 0"] {
      expect send("ann", line) == "! You already have a seat.\n"
    }

    expect receive("bob") == ""
    expect send("ann", "say hi") == "<ann> hi\n"
  })
}

test "when several connections show one key at once, just one keeps the seat" with scenarios {
  with_server(() => {
    rejoin = begin_game(["ann", "bob"])[0]
    replies = simulate(only: [], () => tasks.map_index(3, i => send("new{i}", rejoin)))
    expect replies.count(reply => reply.ends_with("Your seat has moved to a new connection.\n"))
      == 2
    expect receive("ann") == "Your seat has moved to a new connection.\n"
    expect receive("bob") == "ann is back.\n".repeat(3)
  })
}

test "a deserted game plays itself out, and its workshop closes" with scenarios {
  with_server(() => {
    _ = begin_game(["ann", "bob"])
    close("ann")
    close("bob")
    wait(8m)
    expect send("cy", "join attic cy").ends_with("! A game is under way there.\n")
    wait(8m)
    _ = sit_down("cy", "ann", here: "ann")
  })
}

// ## Endings

// Bob passes on the last turn, while the connection "new" stands by with nothing left to read.
// Returns what a key would be shown of the ending that he's told.
fn end_game() -> Text {
  for connection in ["bob", "new"] { _ = receive(connection) }

  ending = send("bob", "pass").trim_prefix("bob passes.\n").cut_text("Type `start`").0
  expect ending.starts_with("\n=== The workshop closes ===\n")
  expect ending.ends_with("\nann and bob share the win!\n")
  "Your last game is over.\n{ending}"
}

fn expect_to_be_turned_away(connection: Str, rejoin: Str) {
  _ = receive(connection)
  reply = write_bytes(connection, "{rejoin}\n", 1s)
  expect reply.bytes().utf8_lossy() == no_seat and reply.is_closed()
}

test "a player who's cut off as the game ends is shown its ending, and can sit down again"
    with scenarios {
  with_server(() => {
    rejoin = play_to_the_last_turn(["ann", "bob"])[0]
    close("ann")
    ending = end_game()
    for _ in 0..2 { expect send("new", rejoin) == ending }

    expect receive("bob") == ""
    expect sit_down("new", "ann", here: "bob, ann") != rejoin
  })
}

test "an ending is kept for 10 minutes, and holds no workshop" with scenarios {
  with_server(() => {
    rejoin = begin_game(["ann"], robots: ["rex"])[0]
    _ = send("ann", "pass\n".repeat(14))
    close("ann")
    ended = checkpoint().at + 30_000
    wait(32s)
    _ = sit_down("cy", "cy", here: "cy")
    expect_to_be_turned_away("thief", "rejoin attic {"0".repeat(32)}")
    expect_to_be_turned_away("lost", rejoin.replace("attic", "cellar"))

    _ = receive("new")
    wait(595s - Duration.from_ms(checkpoint().at - ended))
    ending = send("new", rejoin)
    expect ending.starts_with("Your last game is over.\n\n=== The workshop closes ===\n")
    expect ending.count(" mended") == 2 and ending.lines().last()?.contains(" win") == true
    expect receive("cy") == ""

    wait(10s)
    expect_to_be_turned_away("late", rejoin)
  })
}

test "a seat moves before its ending is shown, until another game begins or it's given up"
    with scenarios {
  with_server(() => {
    rejoin = play_to_the_last_turn(["ann", "bob"])[0]
    ending = end_game()
    match each("stay", "start", "leave", "quit") {
      "stay" => {
        expect send("new", rejoin) == "ann is back.\n{ending}"
        expect receive("bob") == "ann is back.\n"
        expect receive("ann").ends_with("Your seat has moved to a new connection.\n")
      }
      "start" => {
        _ = send("bob", "start")
        _ = receive("ann")
        view = send("ann", "look")
        expect view.starts_with("Round 1 of 15") and send("new", rejoin) == "ann is back.\n{view}"
      }
      line => {
        _ = send("ann", line)
        expect_to_be_turned_away("new", rejoin)
      }
    }
  })
}

test "a key can be typed in capitals" with scenarios {
  with_server(() => {
    rejoin = play_to_the_last_turn(["ann", "bob"])[0]
    ending = end_game()
    expect send("new", rejoin.upper_ascii()) == "ann is back.\n{ending}"
  })
}

test "a `start` that's refused leaves the last ending to be shown" with scenarios {
  with_server(() => {
    rejoin = play_to_the_last_turn(["ann", "bob"])[0]
    ending = end_game()
    _ = send("bob", "leave")
    _ = receive("ann")
    expect send("ann", "start") == "! It takes at least 2 to trade. Seat a robot with: robot NAME\n"
    expect send("new", rejoin) == "ann is back.\n{ending}"
  })
}

test "leaving on the last turn ends the game, for all but the one who left" with scenarios {
  with_server(() => {
    rejoins = play_to_the_last_turn(["ann", "bob"])
    close("ann")
    for connection in ["bob", "new"] { _ = receive(connection) }

    expect send("bob", "leave") == "You have left the workshop.\n"
    ending = send("new", rejoins[0])
    expect ending.starts_with("Your last game is over.\n\n=== The workshop closes ===\n")
    expect ending.ends_with("\nann and bob share the win!\n")
    expect_to_be_turned_away("late", rejoins[1])
  })
}

test "a player who comes back just as the game ends sees its ending once" with scenarios {
  with_server(() => {
    rejoin = play_to_the_last_turn(["ann", "bob"])[0]
    close("ann")
    moves = [("new", rejoin[..]), ("bob", "pass")]
    replies = simulate(only: [], () => tasks.map(moves, ((player, line)) => send(player, line)))
    expect (replies[0] + receive("new")).count("\nann and bob share the win!\n") == 1
  })
}

// ## Flooding

test "a player can't flood a rival off the server by reconnecting" with scenarios {
  with_server(() => {
    rejoin = begin_game(["ann", "bob"])[1]
    chat = long_say.repeat(99)
    for i in 0..20 { _ = write_bytes("again{i}", "{rejoin}\n{chat}", 1ms) }

    expect not receive("ann").contains("You fell too far behind.")
    expect send("ann", "pass").starts_with("ann passes.\n")
  })
}

test "however they come and go, five rivals can't outdo the pace of five seats" (seed: Int)
    with scenarios {
  set_time_limit(120s)
  is_playing = each(false, true)
  with_server(() => {
    var rng = random.new(seed), heard = 0
    ways_in = if is_playing {
      copy begin_game(["ann", "bob", "cy", "di", "ed", "flo"])[1..]
    } else {
      seat("attic", ["ann"])
      List.filled_by(5, rival => "join attic p{rival}")
    }

    began = checkpoint().at
    for visit in 0..30 {
      rival = rng.below(5)
      noises = [
        "say hi\n",
        if is_playing { "sell {3 * rival + 4} for 1\n" } else { "leave\n{ways_in[rival]}\n" },
      ]
      burst = noises[rng.below(2)].repeat(rng.between(50, 99))
      _ = write_bytes("visit{visit}", "{ways_in[rival]}\n{burst}", 1ms)
      if rng.chance(0.9) { close("visit{visit}") }

      // Each departure follows an arrival, so only the arrivals are counted.
      news = write_bytes("ann", "", 1ms).bytes().utf8_lossy().lines()
      heard += news.count(line => not line.ends_with("left.") and not line.ends_with("cut off."))
      expect heard <= 5 * (120 + (checkpoint().at - began) * 20 / 1000)
    }

    expect heard >= 100
  })
}

test "a seat that was flooded works again in a moment, and the others never stop" with scenarios {
  with_server(() => {
    rejoin = begin_game(["ann", "bob"])[0]
    _ = write_bytes("ann", "say hi\n".repeat(90), 1ms)
    expect send("new", "{rejoin}\n{"say hi\n".repeat(90)}").contains("! Too much has come from")

    _ = receive("bob")
    expect send("bob", "say hi\n".repeat(90)) == "<bob> hi\n".repeat(90)
    expect send("new", "pass").contains("ann passes.\n")
  })
}

test "a flooder who leaves doesn't pass their pace on to the next in line" with scenarios {
  is_playing = each(false, true)
  with_server(() => {
    if is_playing {
      _ = play_to_the_last_turn(["mal", "ann"])
    } else {
      seat("attic", ["mal", "ann"])
    }

    wait(2s)
    _ = write_bytes("mal", "{"say hi\n".repeat(98)}leave\n", 1ms)
    heard = send("ann", "{if is_playing { "pass\n" } else { "" }}{"say hi\n".repeat(40)}")
    expect heard.contains("mal has left.\n") and heard.contains("to play again") == is_playing
    expect heard.ends_with("<ann> hi\n".repeat(40)) and not heard.contains("\n! ")
  })
}

test "a line counts toward a client's pace, even if it's refused" with scenarios {
  line = each("dance", "look", "x".repeat(401))
  with_server(() => {
    replies = write_bytes_until("a", "{line}\n".repeat(200), 1s, _ => false)
    expect 100 <= replies.bytes().utf8_lossy().count("\n! ") <= 125
  })
}

// ## Robots

test "the welcome, the help and the rules tell of robots" with scenarios {
  with_server(() => {
    expect receive("a").contains("`robot NAME`")
    help = send("a", "help")
    expect help.contains("\n  robot NAME ") and help.contains("\n  dismiss NAME ")

    rules = send("a", "rules")
    expect rules.contains("It buys for 4 coins or less, guaranteed good up to 10 or more")
    expect rules.contains("in rounds 1 to 12")
      and rules.contains("for 4, guaranteed good up to 10.")
  })
}

test "a robot is seated by the rules of `join`" with scenarios {
  with_server(() => {
    expect send("ann", "robot rex").ends_with("! Sit down first, with: join WORKSHOP NAME\n")
    seat("attic", ["ann"])
    expect send("ann", "robot rex") == "rex (robot) sits down. Here now: ann, rex (robot).\n"
    for name in ["rex", "ann"] {
      expect send("ann", "robot {name}") == "! That name is taken there.\n"
    }

    expect send("bob", "join attic rex").ends_with("! That name is taken there.\n")
    for number in 2..=5 { _ = send("ann", "robot r{number}") }

    expect send("ann", "robot r6") == "! That workshop is full.\n"
    expect send("bob", "join attic bob") == "! That workshop is full.\n"
    _ = send("ann", "start")
    expect send("ann", "robot r6") == "! A game is under way there.\n"
  })
}

test "anyone seated can dismiss a robot between games, and nobody can dismiss a person"
    with scenarios {
  with_server(() => {
    seat("attic", ["ann"], robots: ["rex", "r2", "r3", "r4", "r5"])
    expect send("bob", "dismiss rex").ends_with("! Sit down first, with: join WORKSHOP NAME\n")
    expect send("ann", "dismiss ann") == "! Only a robot can be dismissed.\n"
    expect send("ann", "dismiss zed") == "! Nobody here is called zed.\n"
    expect send("ann", "dismiss rex") == "rex (robot) has left.\n"

    everyone = "ann, r2 (robot), r3 (robot), r4 (robot), r5 (robot), bob"
    _ = sit_down("bob", "bob", here: everyone)
    expect send("ann", "dismiss bob").ends_with("! Only a robot can be dismissed.\n")
    if each(false, true) {
      expect send("bob", "dismiss r2") == "r2 (robot) has left.\n"
      expect receive("ann") == "r2 (robot) has left.\n"
    } else {
      expect send("ann", "start").contains("The order of play is: {everyone}.\n")
      expect send("ann", "robot r6") == "! A game is under way there.\n"
      expect send("ann", "dismiss r2") == "! Nobody can be dismissed during a game.\n"
    }
  })
}

test "when several seat and dismiss robots at once, each seat is filled or freed once"
    with scenarios {
  with_server(() => {
    people = ["ann", "bob", "cy", "di"]
    seat("attic", people, robots: ["rex"])
    seated = simulate(only: [], () => tasks.map(people, person => send(person, "robot {person}2")))
    expect seated.count(reply => reply.contains("! That workshop is full.\n")) == 3

    freed = simulate(only: [], () => tasks.map(people, person => send(person, "dismiss rex")))
    expect freed.count(reply => reply.contains("! Nobody here is called rex.\n")) == 3
    expect freed.all(reply => reply.count("rex (robot) has left.\n") == 1)
  })
}

test "one person plays a whole game with five robots, who stay for the next" with scenarios {
  with_server(() => {
    robots = ["r1", "r2", "r3", "r4", "r5"]
    order = "The order of play is: ann, {robots.map(name => "{name} (robot)").join(", ")}.\n"
    seat("attic", ["ann"], robots)
    expect send("ann", "start").contains(order)

    play = List.filled_by(15, _ => send("ann", "pass")).join("")
    expect play.count("YOUR TURN") == 14 and play.ends_with("Type `start` to play again.\n")
    expect not play.contains("out of time") and not play.contains("(robot)")
    for name in robots { expect play.count("It's {name}'s turn.\n") == 15 }

    scores = play.cut_text("Final scores:").1 else ""
    expect scores.count(" mended") == 6
    expect send("ann", "start").contains(order)
  })
}

test "a game with robots waits 30 seconds a turn for a person who's cut off" with scenarios {
  with_server(() => {
    rejoin = begin_game(["ann"], robots: ["r1", "r2", "r3", "r4", "r5"])[0]
    close("ann")
    (away, round) = each((28s, 1), (32s, 2), (64s, 3))
    wait(away)
    expect send("new", rejoin).contains("ann is back.\nRound {round} of 15, ann's turn.\n")
  })
}

test "robots don't keep a workshop open" with scenarios {
  with_server(() => {
    seat("attic", ["ann"], robots: ["r1", "r2", "r3", "r4", "r5"])
    is_playing = each(false, true)
    if is_playing { _ = send("ann", "start") }

    line = each("leave", "quit", "")
    if line != "" { _ = send("ann", line) } else { close("ann") }

    if is_playing and line == "" {
      wait(7m)
      expect send("bob", "join attic bob").ends_with("! A game is under way there.\n")
      wait(1m)
    }

    _ = sit_down("bob", "bob", here: "bob")
  })
}

test "a robot in the first seat moves as soon as the keys have been shown" with scenarios {
  with_server(() => {
    seat("attic", ["ann"], robots: ["rex"])
    seat("attic", ["bob"])
    _ = send("ann", "leave")
    opening = send("bob", "start")
    expect opening.contains("The order of play is: rex (robot), bob.\n")
    after_key = (opening.cut_text("come back with: ").1 else "").lines()[1..]
    expect after_key[0] == "It's rex's turn." and after_key[1].starts_with("rex turns up a box")
    expect opening.contains("YOUR TURN")

    _ = send("bob", "leave")
    _ = sit_down("ann", "ann", here: "ann")
  })
}
