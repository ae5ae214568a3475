import tasks
import ./deal { Deal, rounds }
import ./fixtures { Players, rigged_deal }
import ./model_robot { ModelRobot }
import ./pace { wait_as_a_connection_would }
import ./radio { Radio }
import ./valve { Condition }

// These people's connections, in a workshop that's made by workshop_playing.
const ann = ClientId(0)
const bob = ClientId(1)
const cy = ClientId(2)

// The robots have the last seats, and people have the rest.
fn workshop_playing(luck: Deal, robots: [Str] = []) -> Workshop {
  var shop = Workshop("attic"), mail = Mail {}
  names: List<Name> = ["ann", "bob", "cy", "di", "ed", "flo"]
  for number, name in names[..luck.radios.size - robots.size] {
    shop.join(edit mail, ClientId(number), name)
  }

  for name in robots { shop.carry_out([(ann, "robot {name}")]) }

  shop.game = Game(luck)
  shop
}

fn Workshop.person_at(self, seat: Seat) -> ClientId {
  @seats.client_in(seat) else panic("nobody is connected to seat {seat}")
}

// ## Secrets

type Act = send(Text) | drop_and_rejoin | keep_quiet

// Returns what each client is sent. As in the hall, a refused command changes nothing.
fn Workshop.act(edit self, client: ClientId, act: Act) -> List<Letter> {
  var draft = copy self, mail = Mail {}
  match act {
    :send(line) => {
      :seated(request) = command.parse(line) else panic("{line} isn't for a workshop")
      draft.obey(edit mail, client, request) catch refused {
        return [Letter { to: client, text: "! {refused.reason}" }]
      }
    }
    :drop_and_rejoin => {
      seat = @seats.seat_of(client)
      draft.lose_connection(edit mail, client)
      draft.rejoin(edit mail, client, seat)
    }
    :keep_quiet => {
      draft.turn_began -= turn_time
      draft.check_clock(edit mail)
    }
  }

  self = draft
  mail.letters
}

// What a player does in each of two games, and the valves that it names in each.
data Twin { acts: [Act; 2], valves: [List<ValveId>; 2] }

fn in_both(act: Act) -> Twin { Twin { acts: [act, act], valves: [[], []] } }

fn naming(verb: Str, valves: [List<ValveId>; 2], rest: Str = "") -> Twin {
  acts = valves.map(ids => Act.send("{verb} {ids.map(id => "{id + 1}").join(" ")} {rest}"))
  Twin { acts: [acts[0], acts[1]], valves }
}

// It's usually one of the viewer's own, and otherwise anybody's, or one that hasn't been found.
fn random_valve(edit rng: random.Rng, view: View) -> ValveId {
  own = rng.choice(view.benches[view.viewer].valves.map(label => label.id))
  if own is some(id) and rng.chance(0.7) { id } else { ValveId(rng.below(40)) }
}

fn random_set(edit rng: random.Rng, view: View) -> List<ValveId> {
  bench = view.benches[view.viewer]
  bench.radio.sockets.map(kind => {
    fitting = bench.valves.filter(label => label.kind == kind).map(label => label.id)
    rng.choice(fitting) else random_valve(edit rng, view)
  })
}

// If `may_differ` is set, a test or a radio may have different valves in the two games.
fn random_twin(edit rng: random.Rng, view: View, may_differ: Bool) -> Twin {
  id = random_valve(edit rng, view)
  match rng.below(20) {
    0..=2 => naming("test", [[id], [if may_differ { random_valve(edit rng, view) } else { id }]])
    3..=6 => {
      set = random_set(edit rng, view)
      naming("switch", [set, if may_differ { random_set(edit rng, view) } else { set }])
    }
    7..=8 => naming("prove", [[id], [id]])
    9..=11 => naming("sell", [[id], [id]], "for {rng.below(9)} {rng.choice(terms) else ""}")
    12 => naming("withdraw", [[id], [id]])
    13..=15 => in_both(:send("buy {rng.choice(view.offers)?.code else "A"}"))
    16 => in_both(:send("rummage"))
    17 => in_both(:send("look"))
    18 => in_both(:drop_and_rejoin)
    else => in_both(if rng.chance(0.5) { :send("pass") } else { :keep_quiet })
  }
}

const terms: List<Text> = ["", "alive 9", "good 9", "good 60"]

// Whether the rules let the viewer tell the two apart, if both are carried out.
fn may_tell_apart(twin: Twin, lucks: [Deal; 2], is_viewers_own: Bool) -> Bool {
  :send(line) = twin.acts[0] else return false
  worst =
    [0, 1].map(world => twin.valves[world].map(id => Int(lucks[world].conditions[id])).max() else 0)
  match line.cut(' ').0 {
    "test" => is_viewers_own and worst[0] != worst[1]
    "prove" => worst[0] != worst[1]
    "switch" =>
      worst[0] != worst[1] or (worst[0] == Int(Condition.good) and twin.valves[0] != twin.valves[1])
    else => false
  }
}

test "all that a player is sent is the same, whatever is being kept from them" (
  seed: Int,
  players: Players,
) {
  var rng = random.new(seed)
  luck = deal.draw(edit rng, players)
  var other_luck = copy luck
  for edit condition in other_luck.conditions {
    if rng.chance(0.4) { condition = Condition.all[rng.below(3)] }
  }

  lucks = [luck, other_luck]
  viewer = Seat(rng.below(players))
  var shops = [workshop_playing(luck), workshop_playing(other_luck)]
  watcher = shops[0].person_at(viewer)

  // The last round is left out, because its end reveals every bad valve.
  while shops[0].game is some(game) and game.round < rounds {
    wait_as_a_connection_would()
    seat = if rng.chance(0.5) { game.turn } else { Seat(rng.below(players)) }
    twin = random_twin(edit rng, game.view(seat), seat != viewer and rng.chance(0.5))
    var next = copy shops
    mover = shops[0].person_at(seat)
    mails = [next[0].act(mover, twin.acts[0]), next[1].act(mover, twin.acts[1])]
    refusals = mails.count(mail => mail.any(letter => letter.text.starts_with("! ")))

    // These moves are taken back, so that the two games can go on being compared.
    if refusals == 1 and seat != viewer { continue }
    if refusals == 0 and may_tell_apart(twin, lucks, seat == viewer) { continue }

    seen = mails.map(mail => mail.filter(letter => letter.to == watcher))
    expect seen[0] == seen[1]

    // Nor does a trace tell them apart. It's of a valve that the move named, if there is one.
    wait_as_a_connection_would()
    tracing = Act.send("trace {(rng.choice(twin.valves[0]) else rng.below(40)) + 1}")
    expect next[0].act(watcher, tracing) == next[1].act(watcher, tracing)
    shops = next
  }
}

// ## Chat

// Words of any length, with characters of every size, and with any padding between them.
fn random_remark(edit rng: random.Rng) -> Text {
  var remark = ""
  for _ in 0..rng.between(1, 12) {
    remark += " ".repeat(if rng.chance(0.8) { 1 } else { rng.between(2, 90) })
    for _ in 0..rng.between(1, if rng.chance(0.8) { 12 } else { 90 }) {
      remark += if rng.chance(0.7) { "x" } else { ["é", "語", "📻"][rng.below(3)] }
    }
  }

  Text(remark.first_bytes(396).trim())
}

// Fills each line a word at a time, or a character at a time if the word doesn't fit.
fn model_chat(name: Str, remark: Str) -> Text {
  empty = "<{name}> "
  var lines: List<Text> = [empty], gap = ""
  for word in remark.split(' ') {
    if not word.is_empty() {
      if "{lines[lines.size - 1]}{gap}{word}".size <= 79 {
        lines[lines.size - 1] += gap
      } else if lines != [empty] {
        lines.push(empty)
      }

      for char in word.chars {
        if "{lines[lines.size - 1]}{char}".size > 79 { lines.push(empty) }
        lines[lines.size - 1].push_char(char)
      }

      gap = ""
    }

    gap += " "
  }

  lines.join("\n")
}

test "a remark arrives whole and in one piece, with its speaker's name on every row" (seed: Int) {
  var rng = random.new(seed), shop = Workshop("attic"), mail = Mail {}
  name = Name("b".repeat(rng.between(1, 16)))
  shop.join(edit mail, ann, "ann")
  shop.join(edit mail, bob, name)
  for _ in 0..20 {
    remark = random_remark(edit rng)
    letters = shop.act(bob, :send("say {remark}"))
    rows = letters[0].text.lines()
    expect rows.all(row => row.size < 80 and row.starts_with("<{name}> "))
    expect rows.map(row => row.cut(' ').1 else "").join("").replace(" ", "")
      == remark.replace(" ", "")

    text = model_chat(name, remark)
    expect letters == [Letter { to: ann, text }, Letter { to: bob, text }]
  }
}

// ## Robots

// Returns all that the sender is told.
fn Workshop.send(edit self, client: ClientId, line: Str) -> Text {
  letters = @act(client, :send(line)).filter(letter => letter.to == client)
  letters.map(letter => letter.text).join("\n")
}

// How many more commands the client could send at this moment.
fn Workshop.allowance_of(self, client: ClientId) -> Int {
  var draft = copy self, count = 0
  while not draft.send(client, "say hi").starts_with("! Too much") { count += 1 }

  count
}

test "seating and dismissing count toward the sender's pace, and a robot's moves toward nobody's" {
  var shop = Workshop("attic"), mail = Mail {}
  shop.join(edit mail, ann, "ann")
  for name in ["rex", "sal"] { _ = shop.send(ann, "robot {name}") }

  shop.join(edit mail, bob, "bob")
  expect shop.allowance_of(ann) == 117 and shop.allowance_of(bob) == 119

  for _ in 0..10 { _ = shop.send(bob, "say hi") }

  _ = shop.send(bob, "dismiss rex")
  expect shop.allowance_of(ann) == 117 and shop.allowance_of(bob) == 108

  _ = shop.send(ann, "start")
  for _ in 0..rounds {
    for client in [ann, bob] { _ = shop.send(client, "pass") }
  }

  expect shop.game is none and shop.allowance_of(ann) == 101 and shop.allowance_of(bob) == 93
}

// Ann sends the lines and passes. Returns what she sees from then until her next turn.
fn Workshop.pass_after(edit self, lines: [Str]) -> Text {
  @carry_out(lines.map(line => (ann, line)))
  Text(@send(ann, "pass").cut_text("\n\nYOUR TURN").0)
}

test "a robot's offer stays open between its turns, and is replaced once it's taken" {
  var shop = workshop_playing(rigged_deal(2, []), robots: ["rex"])
  expect shop.pass_after([]) == """
    ann passes.
    It's rex's turn.
    rex turns up a box of mixer valves: #7 #8 #9.

    === Round 2 of 15 ===
    Offer A: rex's mixer #5 for 4, guaranteed good up to 10.
    """
  expect shop.pass_after([]).ends_with("=== Round 3 of 15 ===")
  expect shop.pass_after(["buy A"])
    .ends_with("===\nOffer B: rex's mixer #6 for 4, guaranteed good up to 10.")
}

test "a robot doesn't sell once its job has ended the game" {
  var shop = workshop_playing(rigged_deal(2, []), robots: ["rex"])
  for _ in 1..rounds { _ = shop.pass_after([]) }

  expect shop.pass_after(["buy A"]).ends_with("\nrex wins!\nType `start` to play again.")
}

const three_offers: [Str; 3] = [
  "sell 1 for 4 good 10",
  "sell 2 for 3 good 9",
  "sell 3 for 4 good 20",
]

const two_purchases = """
  ann passes.
  It's rex's turn.
  rex buys ann's rectifier #1 for 4, guaranteed good up to 10.
  rex buys ann's rectifier #3 for 4, guaranteed good up to 20.
  """

test "a robot buys what its radio lacks and one more, mends the radio and offers its spares" {
  var luck = rigged_deal(2, [])
  luck.radios[1][1] = Radio { model: :fireside, sockets: [:mixer, :detector, :output] }
  var shop = workshop_playing(luck, robots: ["rex"])
  expect shop.pass_after(three_offers) == """
    {two_purchases}
    rex switches on the Bijou Two... it PLAYS! The customer pays 12 coins.

    === Round 2 of 15 ===
    Offer D: rex's rectifier #3 for 4, guaranteed good up to 10.
    Offer E: rex's mixer #6 for 4, guaranteed good up to 10.
    """
}

const first_silence = """
  rex switches on the Bijou Two... SILENCE.

  === Round 2 of 15 ===
  Offer D: rex's rectifier #3 for 4, guaranteed good up to 10.
  Offer E: rex's mixer #5 for 4, guaranteed good up to 10.
  """

test "a robot claims on a dead valve that it bought, and takes its replacement off sale" {
  var shop = workshop_playing(rigged_deal(2, [:dead]), robots: ["rex"])
  expect shop.pass_after(three_offers) == "{two_purchases}\n{first_silence}"

  second_turn = shop.pass_after([])
  expect second_turn.contains("turn.\nrex hands #1 to the inspector... it's DEAD!\n")
  expect second_turn.ends_with("""
      ann pays rex 10 on #1.
    Coins now: ann 13, rex 17.

    === Round 3 of 15 ===
    rex withdraws offer D.
    """)
  expect shop.send(ann, "buy E").starts_with("ann buys rex's mixer #5 ")
}

test "a robot proves a valve that it bought before one that it found" {
  var shop = workshop_playing(rigged_deal(2, [:good, :good, :good, :dead]), robots: ["rex"])
  expect shop.pass_after(three_offers) == "{two_purchases}\n{first_silence}"
  expect shop.pass_after([]).contains("turn.\nrex hands #1 to the inspector... it's GOOD.\n")
  expect shop.pass_after([]).contains("turn.\nrex hands #4 to the inspector... it's DEAD!\n")
}

// #1 is weak. Rex has no use for it, and sal has.
fn deal_for_selling_on() -> Deal {
  var luck = rigged_deal(3, [:weak])
  luck.boxes[2] = :detector
  luck.boxes[3] = :detector
  luck.boxes[4] = :output
  luck.radios[1][0].sockets = [:mixer, :output]
  luck.radios[2][0].sockets = [:rectifier, :detector]
  luck
}

test "robots sell a valve on, and the claim comes back along the chain" {
  var shop = workshop_playing(deal_for_selling_on(), robots: ["rex", "sal"])
  expect shop.pass_after(["sell 1 for 2 good 12"]) == """
    ann passes.
    It's rex's turn.
    rex buys ann's rectifier #1 for 2, guaranteed good up to 12.
    rex turns up a box of detector valves: #10 #11 #12.
    Offer B: rex's rectifier #1 for 4, guaranteed good up to 10.
    Offer C: rex's mixer #5 for 4, guaranteed good up to 10.
    Offer D: rex's detector #10 for 4, guaranteed good up to 10.
    It's sal's turn.
    sal buys rex's rectifier #1 for 4, guaranteed good up to 10.
    sal buys rex's mixer #5 for 4, guaranteed good up to 10.
    sal switches on the Bijou Two... a FAINT voice, lost in the hum.

    === Round 2 of 15 ===
    Offer E: sal's mixer #5 for 4, guaranteed good up to 10.
    Offer F: sal's detector #8 for 4, guaranteed good up to 10.
    """
  expect shop.pass_after([]) == """
    ann passes.
    It's rex's turn.
    rex turns up a box of output valves: #13 #14 #15.
    Offer G: rex's mixer #6 for 4, guaranteed good up to 10.
    Offer H: rex's output #14 for 4, guaranteed good up to 10.
    It's sal's turn.
    sal buys rex's output #14 for 4, guaranteed good up to 10.
    sal hands #1 to the inspector... it's WEAK!
    #1, a weak rectifier: found by ann, proved by sal.
      ann -> rex  for 2  guaranteed good up to 12  rex claims 10
      rex -> sal  for 4  guaranteed good up to 10  sal claims 10
    Claims are settled when the round ends.

    The round's claims are settled together:
      ann pays rex 10 on #1.
      rex pays sal 10 on #1.
    Coins now: ann 7, rex 25, sal 13.

    === Round 3 of 15 ===
    Offer I: sal's output #14 for 4, guaranteed good up to 10.
    """
}

test "a robot doesn't buy on worse terms than it sells on" {
  var shop = workshop_playing(rigged_deal(2, []), robots: ["rex"])
  expect shop.pass_after(["sell 1 for 5 good 99", "sell 2 for 0 alive 99", "sell 3 for 0"])
    .starts_with("ann passes.\nIt's rex's turn.\nrex turns up a box")
}

test "a robot buys the cheapest first, and keeps the lowest numbered" {
  var shop = workshop_playing(rigged_deal(2, [:weak]), robots: ["rex"])
  expect shop.pass_after(["sell 1 for 4 good 10", "sell 2 for 3 good 10"]).starts_with("""
    ann passes.
    It's rex's turn.
    rex buys ann's rectifier #2 for 3, guaranteed good up to 10.
    rex buys ann's rectifier #1 for 4, guaranteed good up to 10.
    rex switches on the Bijou Two... a FAINT voice
    """)
  expect shop.game?.view(1).trials.map(trial => trial.valves) == [[0, 3]]
}

// A person's random command, with many offers on or near the terms that robots buy on.
fn random_line(edit rng: random.Rng, view: View) -> Text {
  if rng.chance(0.4) {
    id = random_valve(edit rng, view)
    return "sell {id + 1} for {rng.below(6)} good {[9, 10, 10, 40][rng.below(4)]}"
  }

  if random_twin(edit rng, view, false).acts[0] is :send(line) { line } else { "pass" }
}

// A refused move of a robot's would panic. Bad valves are common in some of these games, so that
// robots fall into debt.
test "robots play whole games as a plain model does, and never keep a person waiting" (
  seed: Int,
  players: Players,
) {
  var rng = random.new(seed), shop = Workshop("attic"), mail = Mail {}
  var luck = deal.draw(edit rng, players)
  spoiled = rng.float() / 2
  for edit condition in luck.conditions {
    if rng.chance(spoiled) { condition = Condition.all[1 + rng.below(2)] }
  }

  var people: List<Seat> = [0], models = Map<Seat, ModelRobot>()
  shop.join(edit mail, ClientId(0), "p0")
  for seat in 1..players {
    if rng.chance(0.25) {
      shop.join(edit mail, ClientId(seat), Name("p{seat}"))
      people.push(Seat(seat))
    } else {
      _ = shop.send(ClientId(0), "robot p{seat}")
      models[Seat(seat)] = ModelRobot { seat: Seat(seat) }
    }
  }

  names = shop.seats.names()
  var game = Game(luck)
  shop.game = game
  while not game.is_over() {
    wait_as_a_connection_would()
    seat = if rng.chance(0.7) { game.turn } else { people[rng.below(people.size)] }
    line = random_line(edit rng, game.view(seat))
    told = shop.send(shop.person_at(seat), line)
    own_events: List<Event> = match command.parse(line) {
      :seated(:work(job)) => game.work(seat, job) catch _ { continue }
      :seated(:trade(trade)) => [game.trade(seat, trade) catch _ { continue }]
      else => continue
    }

    var expected = own_events.map(event => wording.event(names, event))
    while not game.is_over() and edit models.get(game.turn) is some(model) {
      expected.push("It's p{game.turn}'s turn.")
      expected += model.take_turn(edit game).map(event => wording.event(names, event))
    }

    if game.is_over() { expected.push(wording.ending(names, game.reckoning())) }
    expect told.starts_with(expected.join("\n"))
    expect if game.is_over() { shop.game is none } else { shop.game?.view(seat) == game.view(seat) }
  }
}

// ## The pace

// Returns whether they got a seat. Each client has a name of its own.
fn Workshop.try_to_join(edit self, client: ClientId) -> Bool {
  var draft = copy self, mail = Mail {}
  draft.join(edit mail, client, Name("p{Int(client)}")) catch _ { return false }

  self = draft
  true
}

fn Workshop.depart(edit self, edit rng: random.Rng, client: ClientId) {
  var mail = Mail {}
  if rng.chance(0.5) { @leave(edit mail, client) } else { @lose_connection(edit mail, client) }
}

// Ends any game by the clock, which takes no command.
fn Workshop.run_out(edit self) {
  while @game is not none { _ = @act(ann, :keep_quiet) }
}

// A flood, or a command that changes who sits where.
fn random_burst(edit rng: random.Rng) -> List<Text> {
  if rng.chance(0.4) { return List.filled(rng.between(20, 100), "say hi") }
  name = "r{rng.below(2)}"
  lines: List<Text> = ["robot {name}", "dismiss {name}", "start"]
  [lines[rng.below(lines.size)]]
}

test "once I'm seated, only my own commands use up my pace" (seed: Int) {
  var rng = random.new(seed), shop = Workshop("attic"), allowances = Map<ClientId, Int>()
  for step in 0..60 {
    match (rng.below(10), rng.choice(allowances.keys())) {
      (0..=2, _) | (_, none) => {
        shop.run_out()
        client = ClientId(step)
        if shop.try_to_join(client) { allowances[client] = shop.allowance_of(client) }
      }
      (3, _) => {
        _ = tasks.sleep(1s)
        for client in allowances.keys() { allowances[client] = min(allowances[client] + 20, 120) }
      }
      (4..=5, some(client)) => {
        shop.depart(edit rng, client)
        _ = allowances.swap_remove(client)
      }
      (_, some(client)) => for line in random_burst(edit rng) {
        reply = shop.send(client, line)
        expect reply.starts_with("! Too much") == (allowances[client] == 0)
        if not reply.starts_with("! ") { allowances[client] -= 1 }
      }
    }
  }

  for client, allowance in allowances { expect shop.allowance_of(client) == allowance }
}

// They come back each time under a new name, while robots come and go and other people leave.
test "a flooder is held to one seat's pace, however they come and go" (
  seed: Int,
  players: Players,
) {
  var rng = random.new(seed), shop = Workshop("attic")
  var others = List.filled_by(players, number => ClientId(number))
  for client in others { expect shop.try_to_join(client) }

  var flooder: ClientId? = others.remove(rng.below(players)), carried_out = 1, seconds = 0
  for step in players..60 {
    match (rng.below(10), flooder) {
      (0, _) => if others.size > 1 { shop.depart(edit rng, others.remove(rng.below(others.size))) }
      (1, _) => {
        _ = tasks.sleep(1s)
        seconds += 1
      }
      (2, _) => _ = shop.send(others[0], "{if rng.chance(0.7) { "robot" } else { "dismiss" }} r0")
      (_, none) => {
        shop.run_out()
        if shop.try_to_join(ClientId(step)) {
          flooder = ClientId(step)
          carried_out += 1
        }
      }
      (3..=5, some(client)) => {
        shop.depart(edit rng, client)
        flooder = none
      }
      (_, some(client)) => for line in random_burst(edit rng) {
        if not shop.send(client, line).starts_with("! ") { carried_out += 1 }
      }
    }

    expect carried_out <= 120 + 20 * seconds
  }
}

// ## Tracing

// The seats have rectifiers, mixers and detectors, in that order, and the next box has outputs.
fn deal_for_three(first: [Condition]) -> Deal {
  var luck = rigged_deal(3, first)
  luck.boxes[2] = :detector
  luck.boxes[3] = :output
  luck
}

// None of the lines is refused.
fn Workshop.carry_out(edit self, lines: [(ClientId, Str)]) {
  for (client, line) in lines { expect not @send(client, line).starts_with("! ") }
}

// The sender is told just this, nobody else is told anything, and the game is as it was.
fn Workshop.expect_reply(edit self, client: ClientId, line: Str, text: Str) {
  before = copy self
  expect @act(client, :send(line)) == [Letter { to: client, text }]
  expect @game == before.game and @turn_began == before.turn_began
}

test "a trace shows the claims that are waiting, and then what was paid" {
  var shop = workshop_playing(deal_for_three([:weak]))
  shop.carry_out([(ann, "sell 1 for 2 good 4"), (cy, "buy A")])
  shop.carry_out([(cy, "sell 1 for 5 good 30"), (bob, "buy B"), (ann, "pass"), (bob, "prove 1")])
  shop.expect_reply(
    ann,
    "trace 1",
    """
      #1, a weak rectifier: found by ann, proved by bob.
        ann -> cy  for 2  guaranteed good up to 4   cy claims 4
        cy -> bob  for 5  guaranteed good up to 30  bob claims 30
      """,
  )

  shop.carry_out([(cy, "pass")])
  shop.expect_reply(
    bob,
    "trace #1",
    """
      #1, a weak rectifier: found by ann, proved by bob.
        ann -> cy  for 2  guaranteed good up to 4   ann paid 4
        cy -> bob  for 5  guaranteed good up to 30  cy paid only 22 of 30
      """,
  )
}

test "a trace has every sale, even back to the finder, and no open offer" {
  var shop = workshop_playing(deal_for_three([]))
  shop.carry_out([(bob, "sell 4 for 3 alive 6"), (ann, "buy A")])
  shop.carry_out([(ann, "prove 4"), (ann, "sell 4 for 6")])
  shop.expect_reply(
    cy,
    "trace 4",
    """
      #4, a good mixer: found by bob, held by ann.
        bob -> ann  for 3  guaranteed alive up to 6
      """,
  )

  shop.carry_out([(cy, "buy B"), (cy, "sell 4 for 0 good 9"), (bob, "buy C")])
  shop.expect_reply(
    cy,
    "trace 4",
    """
      #4, a good mixer: found by bob, held by bob.
        bob -> ann  for 3  guaranteed alive up to 6
        ann -> cy   for 6  as is
        cy -> bob   for 0  guaranteed good up to 9
      """,
  )
}

test "a valve can be traced once it has gone in a radio that played" {
  var shop = workshop_playing(deal_for_three([]))
  shop.carry_out([(bob, "sell 4 for 3"), (ann, "buy A"), (ann, "switch 1 4")])
  shop.expect_reply(cy, "trace 1", "#1, a good rectifier: found by ann, fitted by ann.")
  shop.expect_reply(
    cy,
    "trace 4",
    """
      #4, a good mixer: found by bob, fitted by ann.
        bob -> ann  for 3  as is
      """,
  )
}

test "a valve can't be traced until it has been found" {
  var shop = workshop_playing(deal_for_three(List.filled(9, Condition.good) + [Condition.dead]))
  shop.expect_reply(ann, "trace 10", "! There's no valve #10.")
  shop.carry_out([(ann, "rummage"), (bob, "pass"), (cy, "pass")])
  shop.expect_reply(bob, "trace 10", "#10, an output: found by ann, held by ann.")

  shop.carry_out([(ann, "prove 10")])
  shop.expect_reply(bob, "trace 10", "#10, a dead output: found by ann, proved by ann.")
  for number in [13, (1 << 56) + 1] {
    shop.expect_reply(bob, "trace {number}", "! There's no valve #{number}.")
  }
}

test "a trace isn't a free test, and doesn't pass on another's" {
  condition = each(Condition.all)
  var shop = workshop_playing(deal_for_three([condition]))
  unknown = "#1, a rectifier: found by ann, held by ann."
  for client in [ann, bob] { shop.expect_reply(client, "trace 1", unknown) }

  shop.carry_out([(ann, "test 1")])
  shop.expect_reply(ann, "trace 1", "#1, a {condition} rectifier: found by ann, held by ann.")
  shop.expect_reply(bob, "trace 1", unknown)
}

test "a trace follows a valve through robots' hands" {
  var shop = workshop_playing(deal_for_selling_on(), robots: ["rex", "sal"])
  shop.carry_out([(ann, "sell 1 for 2 good 12"), (ann, "pass"), (ann, "pass")])
  shop.expect_reply(
    ann,
    "trace 1",
    """
      #1, a weak rectifier: found by ann, proved by sal.
        ann -> rex  for 2  guaranteed good up to 12  ann paid 10
        rex -> sal  for 4  guaranteed good up to 10  rex paid 10
      """,
  )
}

test "a trace counts toward its sender's pace" {
  var shop = workshop_playing(deal_for_three([]))
  shop.carry_out([(bob, "trace 1")])
  expect shop.allowance_of(ann) == 119 and shop.allowance_of(bob) == 118
}
