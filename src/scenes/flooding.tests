// The pace, of a connection and of a person.
import random
import server/scenarios { checkpoint, close, wait, write_bytes, write_bytes_until }
import ../main { begin_game, long_say, play_to_the_last_turn, receive, seat, send, with_server }

test "a player can't flood a rival off the server by reconnecting" with scenarios {
  with_server(() => {
    rejoin = begin_game(["ann", "bob"])[1]
    chat = long_say.repeat(99)
    for i in 0..20 { _ = write_bytes("again{i}", "{rejoin}\n{chat}", 1ms) }

    expect not receive("ann").contains("You fell too far behind.")
    expect send("ann", "pass").starts_with("ann passes.\n")
  })
}

test "however they come and go, five rivals can't outdo the pace of five seats" (seed: Int)
    with scenarios {
  set_time_limit(120s)
  is_playing = each(false, true)
  with_server(() => {
    var rng = random.new(seed), heard = 0
    ways_in = if is_playing {
      copy begin_game(["ann", "bob", "cy", "di", "ed", "flo"])[1..]
    } else {
      seat("attic", ["ann"])
      List.filled_by(5, rival => "join attic p{rival}")
    }

    began = checkpoint().at
    for visit in 0..30 {
      rival = rng.below(5)
      noises = [
        "say hi\n",
        if is_playing { "sell {3 * rival + 4} for 1\n" } else { "leave\n{ways_in[rival]}\n" },
      ]
      burst = noises[rng.below(2)].repeat(rng.between(50, 99))
      _ = write_bytes("visit{visit}", "{ways_in[rival]}\n{burst}", 1ms)
      if rng.chance(0.9) { close("visit{visit}") }

      // Each departure follows an arrival, so only the arrivals are counted.
      news = write_bytes("ann", "", 1ms).bytes().utf8_lossy().lines()
      heard += news.count(line => not line.ends_with("left.") and not line.ends_with("cut off."))
      expect heard <= 5 * (120 + (checkpoint().at - began) * 20 / 1000)
    }

    expect heard >= 100
  })
}

test "a seat that was flooded works again in a moment, and the others never stop" with scenarios {
  with_server(() => {
    rejoin = begin_game(["ann", "bob"])[0]
    _ = write_bytes("ann", "say hi\n".repeat(90), 1ms)
    expect send("new", "{rejoin}\n{"say hi\n".repeat(90)}").contains("! Too much has come from")

    _ = receive("bob")
    expect send("bob", "say hi\n".repeat(90)) == "<bob> hi\n".repeat(90)
    expect send("new", "pass").contains("ann passes.\n")
  })
}

test "a flooder who leaves doesn't pass their pace on to the next in line" with scenarios {
  is_playing = each(false, true)
  with_server(() => {
    if is_playing {
      _ = play_to_the_last_turn(["mal", "ann"])
    } else {
      seat("attic", ["mal", "ann"])
    }

    wait(2s)
    _ = write_bytes("mal", "{"say hi\n".repeat(98)}leave\n", 1ms)
    heard = send("ann", "{if is_playing { "pass\n" } else { "" }}{"say hi\n".repeat(40)}")
    expect heard.contains("mal has left.\n") and heard.contains("to play again") == is_playing
    expect heard.ends_with("<ann> hi\n".repeat(40)) and not heard.contains("\n! ")
  })
}

test "a line counts toward a client's pace, even if it's refused" with scenarios {
  line = each("dance", "look", "x".repeat(401))
  with_server(() => {
    replies = write_bytes_until("a", "{line}\n".repeat(200), 1s, _ => false)
    expect 100 <= replies.bytes().utf8_lossy().count("\n! ") <= 125
  })
}

test "a flood of lines is slowed down, and none is lost" with scenarios {
  with_server(() => {
    seat("attic", ["ann", "bob"])
    _ = write_bytes("ann", "say hi\n".repeat(200), 10ms)
    early = write_bytes_until("bob", "", 1s, _ => false).bytes().utf8_lossy().count("<ann> hi\n")
    expect 100 <= early <= 125
    wait(5s)
    expect early + receive("bob").count("<ann> hi\n") == 200
  })
}
