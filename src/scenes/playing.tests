// Starting a game, working, trading and tracing.
import tasks
import server/scenarios
import ../main { begin_game, receive, seat, send, sit_down, with_server }

test "README.md's first game runs as shown" with scenarios {
  with_server(() => {
    for (player, line, reply) in [
      ("ann", "join attic ann", "ann sits down. Here now: ann."),
      ("bob", "join attic bob", "bob sits down. Here now: ann, bob."),
      ("ann", "start", "The workshop opens. The order of play is: ann, bob."),
      ("bob", "sell 4 for 5 good 8", "Offer A: bob's mixer #4 for 5, guaranteed good up to 8."),
      ("ann", "buy A", "ann buys bob's mixer #4 for 5, guaranteed good up to 8."),
    ] {
      _ = receive(player)
      expect send(player, line).starts_with("{reply}\n")
    }

    expect send("ann", "trace 4") == """
      #4, a mixer: found by bob, held by ann.
        bob -> ann  for 5  guaranteed good up to 8\n
      """
    expect send("ann", "prove 4").starts_with("ann hands #4 to the inspector... it's ")
  })
}

test "a game needs two players, and takes no latecomers" with scenarios {
  with_server(() => {
    seat("attic", ["ann"])
    expect send("ann", "start") == "! It takes at least 2 to trade. Seat a robot with: robot NAME\n"
    expect send("ann", "look") == "! No game is under way. Begin one with: start\n"

    seat("attic", ["bob"])
    expect send("bob", "start").ends_with("It's ann's turn.\n")
    expect receive("ann").contains("YOUR TURN")
    expect send("ann", "start") == "! The game has already begun.\n"
    expect send("cy", "join attic cy").ends_with("! A game is under way there.\n")
  })
}

test "a test's result goes only to the tester" with scenarios {
  with_server(() => {
    _ = begin_game(["ann", "bob"])
    expect send("bob", "test 4") == "! It isn't your turn.\n"
    expect send("ann", "test 2").contains("Only you see the meter: #2 is ")
    expect send("ann", "look").contains("#2  rectifier  tested ")

    expect receive("bob")
      .starts_with("ann takes a valve behind the curtain to test it.\n\nYOUR TURN")
    expect send("bob", "look").contains("#2  rectifier  ?")
  })
}

test "a refusal goes only to its sender, since it may name their secret" with scenarios {
  with_server(() => {
    _ = begin_game(["ann", "bob"])
    _ = send("ann", "test 2")
    _ = send("bob", "pass")
    _ = receive("ann")
    expect send("ann", "test 2").starts_with("! You already know that #2 is ")
    expect receive("bob") == ""
  })
}

test "only its seller can withdraw an offer, whoever's turn it is" with scenarios {
  with_server(() => {
    _ = begin_game(["ann", "bob"])
    _ = send("ann", "sell 1 for 4")
    _ = send("bob", "sell 4 for 4")
    expect send("bob", "withdraw 1") == "! You aren't offering #1.\n"
    expect send("bob", "withdraw 4") == "bob withdraws offer B.\n"
  })
}

test "a game goes on without someone who leaves, and can be played again" with scenarios {
  with_server(() => {
    _ = begin_game(["ann", "bob"])
    _ = send("ann", "leave")
    expect receive("bob").starts_with("ann has left.\nann passes.\n\nYOUR TURN")
    for _ in 1..15 { expect send("bob", "pass").contains("ann passes.") }

    expect send("bob", "pass").ends_with("Type `start` to play again.\n")
    _ = sit_down("ann", "ann", here: "bob, ann")
    expect send("ann", "start").ends_with("It's bob's turn.\n")
  })
}

test "someone who leaves can still sell a valve, and win" with scenarios {
  with_server(() => {
    _ = begin_game(["ann", "bob"])
    _ = send("bob", "sell 4 for 6 alive 9\nleave")
    _ = receive("ann")
    expect send("ann", "buy A") == "ann buys bob's mixer #4 for 6, guaranteed alive up to 9.\n"
    expect send("ann", "pass\n".repeat(15)).ends_with("""
      Final scores:
        bob  21  0 radios mended
        ann  9   0 radios mended
      bob wins!
      Type `start` to play again.\n
      """)
  })
}

test "every game has its own luck, so the last one's end gives nothing away" with scenarios {
  with_server(() => {
    var endings = Set<Text>(), boxes = Set<List<Text>>()
    for _ in 0..3 {
      _ = begin_game(["ann", "bob"])
      _ = send("bob", "leave")
      (play, ending) = send("ann", "rummage\n".repeat(15)).cut_text("The bad valves")
      boxes.add(play.lines().filter(line => line.contains("turns up")).map(line => Text(line)))

      // Only the numbers and conditions, since the kinds could differ by themselves.
      words = (ending else "").words()
      endings.add(words.filter(word => word.starts_with("#") or word is "weak" | "dead").join(" "))
      _ = send("ann", "leave")
    }

    expect endings.size == 3 and boxes.size == 3
  })
}

test "a workshop closes when everyone has left" with scenarios {
  with_server(() => {
    _ = begin_game(["ann", "bob"])
    _ = send("bob", "leave")
    _ = send("ann", "leave")
    _ = sit_down("ann", "ann", here: "ann")
  })
}

test "of those who accept an offer at once, one gets the valve and only they pay" with scenarios {
  with_server(() => {
    players = ["ann", "bob", "cy", "di"]
    _ = begin_game(players)
    expect send("ann", "sell 1 for 4 good 9")
      == "Offer A: ann's rectifier #1 for 4, guaranteed good up to 9.\n"

    replies = simulate(only: [], () => tasks.map(players[1..], player => send(player, "buy a")))
    expect replies.count(reply => reply.contains("! Offer A isn't open.")) == 2

    view = send("ann", "look")
    expect view.contains("You have 19 coins") and view.count("has 11 coins") == 1
    expect view.count("from ann, guaranteed good up to 9") == 1
  })
}

// ## Tracing

test "a trace needs a seat and a game" with scenarios {
  with_server(() => {
    no_game = "! No game is under way. Begin one with: start\n"
    expect send("ann", "help").contains("\n  trace VALVE ")
    expect send("ann", "trace 1") == "! Sit down first, with: join WORKSHOP NAME\n"
    seat("attic", ["ann", "bob"])
    expect send("ann", "trace 1") == no_game

    _ = send("ann", "start")
    expect send("ann", "trace 1") == "#1, a rectifier: found by ann, held by ann.\n"
    for line in ["trace", "trace x", "trace 0", "trace 1 2"] {
      expect send("ann", line) == "! Write it as: trace VALVE\n"
    }

    _ = send("bob", "leave")
    expect send("ann", "pass\n".repeat(15)).ends_with("Type `start` to play again.\n")
    expect send("ann", "trace 1") == no_game
  })
}

test "a trace that's made as its valve is sold agrees with what its sender has heard"
    with scenarios {
  with_server(() => {
    _ = begin_game(["ann", "bob", "cy"])
    _ = send("ann", "sell 1 for 4")
    _ = receive("cy")
    moves = [("bob", "buy A"), ("cy", "trace 1")]
    replies = simulate(only: [], () => tasks.map(moves, ((player, line)) => send(player, line)))

    news = "bob buys ann's rectifier #1 for 4, as is.\n"
    unsold = "#1, a rectifier: found by ann, held by ann.\n"
    sold = "#1, a rectifier: found by ann, held by bob.\n  ann -> bob  for 4  as is\n"
    heard = replies[1] + receive("cy")
    expect heard == unsold + news or heard == news + sold
    expect receive("ann") == news
  })
}
