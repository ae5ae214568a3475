// Seating and dismissing robots, and playing with them.
import tasks
import server/scenarios { close, wait }
import ../main { begin_game, receive, seat, send, sit_down, with_server }

test "the welcome, the help and the rules tell of robots" with scenarios {
  with_server(() => {
    expect receive("a").contains("`robot NAME`")
    help = send("a", "help")
    expect help.contains("\n  robot NAME ") and help.contains("\n  dismiss NAME ")

    rules = send("a", "rules")
    expect rules.contains("It buys for 4 coins or less, guaranteed good up to 10 or more")
    expect rules.contains("in rounds 1 to 12")
      and rules.contains("for 4, guaranteed good up to 10.")
  })
}

test "a robot is seated by the rules of `join`" with scenarios {
  with_server(() => {
    expect send("ann", "robot rex").ends_with("! Sit down first, with: join WORKSHOP NAME\n")
    seat("attic", ["ann"])
    expect send("ann", "robot rex") == "rex (robot) sits down. Here now: ann, rex (robot).\n"
    for name in ["rex", "ann"] {
      expect send("ann", "robot {name}") == "! That name is taken there.\n"
    }

    expect send("bob", "join attic rex").ends_with("! That name is taken there.\n")
    for number in 2..=5 { _ = send("ann", "robot r{number}") }

    expect send("ann", "robot r6") == "! That workshop is full.\n"
    expect send("bob", "join attic bob") == "! That workshop is full.\n"
    _ = send("ann", "start")
    expect send("ann", "robot r6") == "! A game is under way there.\n"
  })
}

test "anyone seated can dismiss a robot between games, and nobody can dismiss a person"
    with scenarios {
  with_server(() => {
    seat("attic", ["ann"], robots: ["rex", "r2", "r3", "r4", "r5"])
    expect send("bob", "dismiss rex").ends_with("! Sit down first, with: join WORKSHOP NAME\n")
    expect send("ann", "dismiss ann") == "! Only a robot can be dismissed.\n"
    expect send("ann", "dismiss zed") == "! Nobody here is called zed.\n"
    expect send("ann", "dismiss rex") == "rex (robot) has left.\n"

    everyone = "ann, r2 (robot), r3 (robot), r4 (robot), r5 (robot), bob"
    _ = sit_down("bob", "bob", here: everyone)
    expect send("ann", "dismiss bob").ends_with("! Only a robot can be dismissed.\n")
    if each(false, true) {
      expect send("bob", "dismiss r2") == "r2 (robot) has left.\n"
      expect receive("ann") == "r2 (robot) has left.\n"
    } else {
      expect send("ann", "start").contains("The order of play is: {everyone}.\n")
      expect send("ann", "robot r6") == "! A game is under way there.\n"
      expect send("ann", "dismiss r2") == "! Nobody can be dismissed during a game.\n"
    }
  })
}

test "when several seat and dismiss robots at once, each seat is filled or freed once"
    with scenarios {
  with_server(() => {
    people = ["ann", "bob", "cy", "di"]
    seat("attic", people, robots: ["rex"])
    seated = simulate(only: [], () => tasks.map(people, person => send(person, "robot {person}2")))
    expect seated.count(reply => reply.contains("! That workshop is full.\n")) == 3

    freed = simulate(only: [], () => tasks.map(people, person => send(person, "dismiss rex")))
    expect freed.count(reply => reply.contains("! Nobody here is called rex.\n")) == 3
    expect freed.all(reply => reply.count("rex (robot) has left.\n") == 1)
  })
}

test "one person plays a whole game with five robots, who stay for the next" with scenarios {
  with_server(() => {
    robots = ["r1", "r2", "r3", "r4", "r5"]
    order = "The order of play is: ann, {robots.map(name => "{name} (robot)").join(", ")}.\n"
    seat("attic", ["ann"], robots)
    expect send("ann", "start").contains(order)

    play = List.filled_by(15, _ => send("ann", "pass")).join("")
    expect play.count("YOUR TURN") == 14 and play.ends_with("Type `start` to play again.\n")
    expect not play.contains("out of time") and not play.contains("(robot)")
    for name in robots { expect play.count("It's {name}'s turn.\n") == 15 }

    scores = play.cut_text("Final scores:").1 else ""
    expect scores.count(" mended") == 6
    expect send("ann", "start").contains(order)
  })
}

test "a game with robots waits 30 seconds a turn for a person who's cut off" with scenarios {
  with_server(() => {
    rejoin = begin_game(["ann"], robots: ["r1", "r2", "r3", "r4", "r5"])[0]
    close("ann")
    (away, round) = each((28s, 1), (32s, 2), (64s, 3))
    wait(away)
    expect send("new", rejoin).contains("ann is back.\nRound {round} of 15, ann's turn.\n")
  })
}

test "robots don't keep a workshop open" with scenarios {
  with_server(() => {
    seat("attic", ["ann"], robots: ["r1", "r2", "r3", "r4", "r5"])
    is_playing = each(false, true)
    if is_playing { _ = send("ann", "start") }

    line = each("leave", "quit", "")
    if line != "" { _ = send("ann", line) } else { close("ann") }

    if is_playing and line == "" {
      wait(7m)
      expect send("bob", "join attic bob").ends_with("! A game is under way there.\n")
      wait(1m)
    }

    _ = sit_down("bob", "bob", here: "bob")
  })
}

test "a robot in the first seat moves as soon as the keys have been shown" with scenarios {
  with_server(() => {
    seat("attic", ["ann"], robots: ["rex"])
    seat("attic", ["bob"])
    _ = send("ann", "leave")
    opening = send("bob", "start")
    expect opening.contains("The order of play is: rex (robot), bob.\n")
    after_key = (opening.cut_text("come back with: ").1 else "").lines()[1..]
    expect after_key[0] == "It's rex's turn." and after_key[1].starts_with("rex turns up a box")
    expect opening.contains("YOUR TURN")

    _ = send("bob", "leave")
    _ = sit_down("ann", "ann", here: "ann")
  })
}
