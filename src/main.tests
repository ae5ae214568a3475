// What the tests in scenes/ share. Each of those runs the real main on a simulated network and
// clock, and talks to it as players would.
import server/scenarios { write_bytes }
import ./transcript { rejoin_in }

pub fn with_server(scenario: fn()) {
  scenarios.run(main, settings: ["--listen", "127.0.0.1:8090"], scenario)
}

// Sends a line on the named connection, which stays open, and returns all that's waiting for it.
pub fn send(connection: Str, line: Str) -> Text {
  write_bytes(connection, "{line}\n", 200ms).bytes().utf8_lossy()
}

pub fn receive(connection: Str) -> Text { write_bytes(connection, "", 200ms).bytes().utf8_lossy() }

// Each person joins on a connection of the same name, the first of them seats the robots, and they
// all read what has been said.
pub fn seat(workshop: Str, people: [Str], robots: [Str] = []) {
  for person in people { _ = send(person, "join {workshop} {person}") }
  for name in robots { _ = send(people[0], "robot {name}") }
  for person in people { _ = receive(person) }
}

// The player joins the attic, and is told just who's there and how to come back. Returns that line.
pub fn sit_down(connection: Str, player: Str, here: Str) -> Text {
  _ = receive(connection)
  (news, key) = send(connection, "join attic {player}")
    .cut_text("If your connection freezes, come back with: rejoin attic ")
  expect news == "{player} sits down. Here now: {here}.\n"
  expect key?.size == 33 and key?.ends_with("\n") == true
  "rejoin attic {(key else "").trim()}"
}

// Seats them in the attic and starts a game. The first has the rectifiers #1 to #3, and the second
// has the mixers #4 to #6. Returns the line that would bring each person back, which only they get.
pub fn begin_game(people: [Str], robots: [Str] = []) -> List<Text> {
  seat("attic", people, robots)
  openings = [send(people[0], "start")] + people[1..].map(person => receive(person))
  expect openings.all(opening => opening.count("come back with: ") == 1)

  rejoins = openings.map(opening => rejoin_in(opening))
  for rejoin in rejoins {
    key = rejoin.trim_prefix("rejoin attic ")
    expect key.size == 32 and openings.count(opening => opening.contains(key)) == 1
  }

  rejoins
}

// As begin_game, and the two then pass until only the second one's last turn is left.
pub fn play_to_the_last_turn(people: [Str; 2]) -> List<Text> {
  rejoins = begin_game(people)
  for turn in 0..29 { _ = send(people[turn % 2], "pass") }

  rejoins
}

pub const long_say = "say {"x".repeat(390)}\n"

// The six lines that it's sent as, from a speaker whose name has three letters.
pub fn long_chat(speaker: Str) -> Text {
  "<{speaker}> {"x".repeat(73)}\n".repeat(5) + "<{speaker}> {"x".repeat(25)}\n"
}
