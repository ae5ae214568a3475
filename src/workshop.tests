// The tests of the workshop's parts use these helpers too.
import tasks
import ./deal { Deal, rounds }
import ./fixtures { Players, rigged_deal }
import ./random_player { Act }

// ## Setting up

// These people's connections, in a workshop that's made by workshop_playing.
const ann = ClientId(0)
const bob = ClientId(1)
const cy = ClientId(2)

// The robots have the last seats, and people have the rest.
fn workshop_playing(luck: Deal, robots: [Str] = []) -> Workshop {
  var shop = Workshop("attic"), mail = Mail {}
  names: List<Name> = ["ann", "bob", "cy", "di", "ed", "flo"]
  for number, name in names[..luck.radios.size - robots.size] {
    shop.join(edit mail, ClientId(number), name)
  }

  for name in robots { shop.carry_out([(ann, "robot {name}")]) }

  shop.game = Game(luck)
  shop
}

fn Workshop.person_at(self, seat: Seat) -> ClientId {
  @seats.client_in(seat) else panic("nobody is connected to seat {seat}")
}

// #1 is weak. Rex has no use for it, and sal has.
fn deal_for_selling_on() -> Deal {
  var luck = rigged_deal(3, [:weak])
  luck.boxes[2] = :detector
  luck.boxes[3] = :detector
  luck.boxes[4] = :output
  luck.radios[1][0].sockets = [:mixer, :output]
  luck.radios[2][0].sockets = [:rectifier, :detector]
  luck
}

// ## Driving a workshop

// Returns what each client is sent. As in the hall, a refused command changes nothing.
fn Workshop.act(edit self, client: ClientId, act: Act) -> List<Letter> {
  var draft = copy self, mail = Mail {}
  match act {
    :send(line) => {
      :seated(request) = command.parse(line) else panic("{line} isn't for a workshop")
      draft.obey(edit mail, client, request) catch refused {
        return [Letter { to: client, text: "! {refused.reason}" }]
      }
    }
    :drop_and_rejoin => {
      seat = @seats.seat_of(client)
      draft.lose_connection(edit mail, client)
      draft.rejoin(edit mail, client, seat)
    }
    :keep_quiet => {
      draft.turn_began -= turn_time
      draft.check_clock(edit mail)
    }
  }

  self = draft
  mail.letters
}

// Returns all that the sender is told.
fn Workshop.send(edit self, client: ClientId, line: Str) -> Text {
  letters = @act(client, :send(line)).filter(letter => letter.to == client)
  letters.map(letter => letter.text).join("\n")
}

// None of the lines is refused.
fn Workshop.carry_out(edit self, lines: [(ClientId, Str)]) {
  for (client, line) in lines { expect not @send(client, line).starts_with("! ") }
}

// How many more commands the client could send at this moment.
fn Workshop.allowance_of(self, client: ClientId) -> Int {
  var draft = copy self, count = 0
  while not draft.send(client, "say hi").starts_with("! Too much") { count += 1 }

  count
}

// ## Chat

// Words of any length, with characters of every size, and with any padding between them.
fn random_remark(edit rng: random.Rng) -> Text {
  var remark = ""
  for _ in 0..rng.between(1, 12) {
    remark += " ".repeat(if rng.chance(0.8) { 1 } else { rng.between(2, 90) })
    for _ in 0..rng.between(1, if rng.chance(0.8) { 12 } else { 90 }) {
      remark += if rng.chance(0.7) { "x" } else { ["é", "語", "📻"][rng.below(3)] }
    }
  }

  Text(remark.first_bytes(396).trim())
}

// Fills each line a word at a time, or a character at a time if the word doesn't fit.
fn model_chat(name: Str, remark: Str) -> Text {
  empty = "<{name}> "
  var lines: List<Text> = [empty], gap = ""
  for word in remark.split(' ') {
    if not word.is_empty() {
      if "{lines[lines.size - 1]}{gap}{word}".size <= 79 {
        lines[lines.size - 1] += gap
      } else if lines != [empty] {
        lines.push(empty)
      }

      for char in word.chars {
        if "{lines[lines.size - 1]}{char}".size > 79 { lines.push(empty) }
        lines[lines.size - 1].push_char(char)
      }

      gap = ""
    }

    gap += " "
  }

  lines.join("\n")
}

test "a remark arrives whole and in one piece, with its speaker's name on every row" (seed: Int) {
  var rng = random.new(seed), shop = Workshop("attic"), mail = Mail {}
  name = Name("b".repeat(rng.between(1, 16)))
  shop.join(edit mail, ann, "ann")
  shop.join(edit mail, bob, name)
  for _ in 0..20 {
    remark = random_remark(edit rng)
    letters = shop.act(bob, :send("say {remark}"))
    rows = letters[0].text.lines()
    expect rows.all(row => row.size < 80 and row.starts_with("<{name}> "))
    expect rows.map(row => row.cut(' ').1 else "").join("").replace(" ", "")
      == remark.replace(" ", "")

    text = model_chat(name, remark)
    expect letters == [Letter { to: ann, text }, Letter { to: bob, text }]
  }
}

// ## The pace

test "seating and dismissing count toward the sender's pace, and a robot's moves toward nobody's" {
  var shop = Workshop("attic"), mail = Mail {}
  shop.join(edit mail, ann, "ann")
  for name in ["rex", "sal"] { _ = shop.send(ann, "robot {name}") }

  shop.join(edit mail, bob, "bob")
  expect shop.allowance_of(ann) == 117 and shop.allowance_of(bob) == 119

  for _ in 0..10 { _ = shop.send(bob, "say hi") }

  _ = shop.send(bob, "dismiss rex")
  expect shop.allowance_of(ann) == 117 and shop.allowance_of(bob) == 108

  _ = shop.send(ann, "start")
  for _ in 0..rounds {
    for client in [ann, bob] { _ = shop.send(client, "pass") }
  }

  expect shop.game is none and shop.allowance_of(ann) == 101 and shop.allowance_of(bob) == 93
}

test "a trace counts toward its sender's pace" {
  var shop = workshop_playing(rigged_deal(3, []))
  shop.carry_out([(bob, "trace 1")])
  expect shop.allowance_of(ann) == 119 and shop.allowance_of(bob) == 118
}

// Returns whether they got a seat. Each client has a name of its own.
fn Workshop.try_to_join(edit self, client: ClientId) -> Bool {
  var draft = copy self, mail = Mail {}
  draft.join(edit mail, client, Name("p{Int(client)}")) catch _ { return false }

  self = draft
  true
}

fn Workshop.depart(edit self, edit rng: random.Rng, client: ClientId) {
  var mail = Mail {}
  if rng.chance(0.5) { @leave(edit mail, client) } else { @lose_connection(edit mail, client) }
}

// Ends any game by the clock, which takes no command.
fn Workshop.run_out(edit self) {
  while @game is not none { _ = @act(ann, :keep_quiet) }
}

// A flood, or a command that changes who sits where.
fn random_burst(edit rng: random.Rng) -> List<Text> {
  if rng.chance(0.4) { return List.filled(rng.between(20, 100), "say hi") }
  name = "r{rng.below(2)}"
  lines: List<Text> = ["robot {name}", "dismiss {name}", "start"]
  [lines[rng.below(lines.size)]]
}

test "once I'm seated, only my own commands use up my pace" (seed: Int) {
  var rng = random.new(seed), shop = Workshop("attic"), allowances = Map<ClientId, Int>()
  for step in 0..60 {
    match (rng.below(10), rng.choice(allowances.keys())) {
      (0..=2, _) | (_, none) => {
        shop.run_out()
        client = ClientId(step)
        if shop.try_to_join(client) { allowances[client] = shop.allowance_of(client) }
      }
      (3, _) => {
        _ = tasks.sleep(1s)
        for client in allowances.keys() { allowances[client] = min(allowances[client] + 20, 120) }
      }
      (4..=5, some(client)) => {
        shop.depart(edit rng, client)
        _ = allowances.swap_remove(client)
      }
      (_, some(client)) => for line in random_burst(edit rng) {
        reply = shop.send(client, line)
        expect reply.starts_with("! Too much") == (allowances[client] == 0)
        if not reply.starts_with("! ") { allowances[client] -= 1 }
      }
    }
  }

  for client, allowance in allowances { expect shop.allowance_of(client) == allowance }
}

// They come back each time under a new name, while robots come and go and other people leave.
test "a flooder is held to one seat's pace, however they come and go" (
  seed: Int,
  players: Players,
) {
  var rng = random.new(seed), shop = Workshop("attic")
  var others = List.filled_by(players, number => ClientId(number))
  for client in others { expect shop.try_to_join(client) }

  var flooder: ClientId? = others.remove(rng.below(players)), carried_out = 1, seconds = 0
  for step in players..60 {
    match (rng.below(10), flooder) {
      (0, _) => if others.size > 1 { shop.depart(edit rng, others.remove(rng.below(others.size))) }
      (1, _) => {
        _ = tasks.sleep(1s)
        seconds += 1
      }
      (2, _) => _ = shop.send(others[0], "{if rng.chance(0.7) { "robot" } else { "dismiss" }} r0")
      (_, none) => {
        shop.run_out()
        if shop.try_to_join(ClientId(step)) {
          flooder = ClientId(step)
          carried_out += 1
        }
      }
      (3..=5, some(client)) => {
        shop.depart(edit rng, client)
        flooder = none
      }
      (_, some(client)) => for line in random_burst(edit rng) {
        if not shop.send(client, line).starts_with("! ") { carried_out += 1 }
      }
    }

    expect carried_out <= 120 + 20 * seconds
  }
}
