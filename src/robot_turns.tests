import ./deal { rounds }
import ./fixtures { Players, rigged_deal }
import ./model_robot { ModelRobot }
import ./pace { wait_as_a_connection_would }
import ./radio { Radio }
import ./random_player { random_line }
import ./valve { Condition }

// Ann sends the lines and passes. Returns what she sees from then until her next turn.
fn Workshop.pass_after(edit self, lines: [Str]) -> Text {
  @carry_out(lines.map(line => (ann, line)))
  Text(@send(ann, "pass").cut_text("\n\nYOUR TURN").0)
}

test "a robot's offer stays open between its turns, and is replaced once it's taken" {
  var shop = workshop_playing(rigged_deal(2, []), robots: ["rex"])
  expect shop.pass_after([]) == """
    ann passes.
    It's rex's turn.
    rex turns up a box of mixer valves: #7 #8 #9.

    === Round 2 of 15 ===
    Offer A: rex's mixer #5 for 4, guaranteed good up to 10.
    """
  expect shop.pass_after([]).ends_with("=== Round 3 of 15 ===")
  expect shop.pass_after(["buy A"])
    .ends_with("===\nOffer B: rex's mixer #6 for 4, guaranteed good up to 10.")
}

test "a robot doesn't sell once its job has ended the game" {
  var shop = workshop_playing(rigged_deal(2, []), robots: ["rex"])
  for _ in 1..rounds { _ = shop.pass_after([]) }

  expect shop.pass_after(["buy A"]).ends_with("\nrex wins!\nType `start` to play again.")
}

const three_offers: [Str; 3] = [
  "sell 1 for 4 good 10",
  "sell 2 for 3 good 9",
  "sell 3 for 4 good 20",
]

const two_purchases = """
  ann passes.
  It's rex's turn.
  rex buys ann's rectifier #1 for 4, guaranteed good up to 10.
  rex buys ann's rectifier #3 for 4, guaranteed good up to 20.
  """

test "a robot buys what its radio lacks and one more, mends the radio and offers its spares" {
  var luck = rigged_deal(2, [])
  luck.radios[1][1] = Radio { model: :fireside, sockets: [:mixer, :detector, :output] }
  var shop = workshop_playing(luck, robots: ["rex"])
  expect shop.pass_after(three_offers) == """
    {two_purchases}
    rex switches on the Bijou Two... it PLAYS! The customer pays 12 coins.

    === Round 2 of 15 ===
    Offer D: rex's rectifier #3 for 4, guaranteed good up to 10.
    Offer E: rex's mixer #6 for 4, guaranteed good up to 10.
    """
}

const first_silence = """
  rex switches on the Bijou Two... SILENCE.

  === Round 2 of 15 ===
  Offer D: rex's rectifier #3 for 4, guaranteed good up to 10.
  Offer E: rex's mixer #5 for 4, guaranteed good up to 10.
  """

test "a robot claims on a dead valve that it bought, and takes its replacement off sale" {
  var shop = workshop_playing(rigged_deal(2, [:dead]), robots: ["rex"])
  expect shop.pass_after(three_offers) == "{two_purchases}\n{first_silence}"

  second_turn = shop.pass_after([])
  expect second_turn.contains("turn.\nrex hands #1 to the inspector... it's DEAD!\n")
  expect second_turn.ends_with("""
      ann pays rex 10 on #1.
    Coins now: ann 13, rex 17.

    === Round 3 of 15 ===
    rex withdraws offer D.
    """)
  expect shop.send(ann, "buy E").starts_with("ann buys rex's mixer #5 ")
}

test "a robot proves a valve that it bought before one that it found" {
  var shop = workshop_playing(rigged_deal(2, [:good, :good, :good, :dead]), robots: ["rex"])
  expect shop.pass_after(three_offers) == "{two_purchases}\n{first_silence}"
  expect shop.pass_after([]).contains("turn.\nrex hands #1 to the inspector... it's GOOD.\n")
  expect shop.pass_after([]).contains("turn.\nrex hands #4 to the inspector... it's DEAD!\n")
}

test "robots sell a valve on, and the claim comes back along the chain" {
  var shop = workshop_playing(deal_for_selling_on(), robots: ["rex", "sal"])
  expect shop.pass_after(["sell 1 for 2 good 12"]) == """
    ann passes.
    It's rex's turn.
    rex buys ann's rectifier #1 for 2, guaranteed good up to 12.
    rex turns up a box of detector valves: #10 #11 #12.
    Offer B: rex's rectifier #1 for 4, guaranteed good up to 10.
    Offer C: rex's mixer #5 for 4, guaranteed good up to 10.
    Offer D: rex's detector #10 for 4, guaranteed good up to 10.
    It's sal's turn.
    sal buys rex's rectifier #1 for 4, guaranteed good up to 10.
    sal buys rex's mixer #5 for 4, guaranteed good up to 10.
    sal switches on the Bijou Two... a FAINT voice, lost in the hum.

    === Round 2 of 15 ===
    Offer E: sal's mixer #5 for 4, guaranteed good up to 10.
    Offer F: sal's detector #8 for 4, guaranteed good up to 10.
    """
  expect shop.pass_after([]) == """
    ann passes.
    It's rex's turn.
    rex turns up a box of output valves: #13 #14 #15.
    Offer G: rex's mixer #6 for 4, guaranteed good up to 10.
    Offer H: rex's output #14 for 4, guaranteed good up to 10.
    It's sal's turn.
    sal buys rex's output #14 for 4, guaranteed good up to 10.
    sal hands #1 to the inspector... it's WEAK!
    #1, a weak rectifier: found by ann, proved by sal.
      ann -> rex  for 2  guaranteed good up to 12  rex claims 10
      rex -> sal  for 4  guaranteed good up to 10  sal claims 10
    Claims are settled when the round ends.

    The round's claims are settled together:
      ann pays rex 10 on #1.
      rex pays sal 10 on #1.
    Coins now: ann 7, rex 25, sal 13.

    === Round 3 of 15 ===
    Offer I: sal's output #14 for 4, guaranteed good up to 10.
    """
}

test "a robot doesn't buy on worse terms than it sells on" {
  var shop = workshop_playing(rigged_deal(2, []), robots: ["rex"])
  expect shop.pass_after(["sell 1 for 5 good 99", "sell 2 for 0 alive 99", "sell 3 for 0"])
    .starts_with("ann passes.\nIt's rex's turn.\nrex turns up a box")
}

test "a robot buys the cheapest first, and keeps the lowest numbered" {
  var shop = workshop_playing(rigged_deal(2, [:weak]), robots: ["rex"])
  expect shop.pass_after(["sell 1 for 4 good 10", "sell 2 for 3 good 10"]).starts_with("""
    ann passes.
    It's rex's turn.
    rex buys ann's rectifier #2 for 3, guaranteed good up to 10.
    rex buys ann's rectifier #1 for 4, guaranteed good up to 10.
    rex switches on the Bijou Two... a FAINT voice
    """)
  expect shop.game?.view(1).trials.map(trial => trial.valves) == [[0, 3]]
}

// A refused move of a robot's would panic. Bad valves are common in some of these games, so that
// robots fall into debt.
test "robots play whole games as a plain model does, and never keep a person waiting" (
  seed: Int,
  players: Players,
) {
  var rng = random.new(seed), shop = Workshop("attic"), mail = Mail {}
  var luck = deal.draw(edit rng, players)
  spoiled = rng.float() / 2
  for edit condition in luck.conditions {
    if rng.chance(spoiled) { condition = Condition.all[1 + rng.below(2)] }
  }

  var people: List<Seat> = [0], models = Map<Seat, ModelRobot>()
  shop.join(edit mail, ClientId(0), "p0")
  for seat in 1..players {
    if rng.chance(0.25) {
      shop.join(edit mail, ClientId(seat), Name("p{seat}"))
      people.push(Seat(seat))
    } else {
      _ = shop.send(ClientId(0), "robot p{seat}")
      models[Seat(seat)] = ModelRobot { seat: Seat(seat) }
    }
  }

  names = shop.seats.names()
  var game = Game(luck)
  shop.game = game
  while not game.is_over() {
    wait_as_a_connection_would()
    seat = if rng.chance(0.7) { game.turn } else { people[rng.below(people.size)] }
    line = random_line(edit rng, game.view(seat))
    told = shop.send(shop.person_at(seat), line)
    own_events: List<Event> = match command.parse(line) {
      :seated(:work(job)) => game.work(seat, job) catch _ { continue }
      :seated(:trade(trade)) => [game.trade(seat, trade) catch _ { continue }]
      else => continue
    }

    var expected = own_events.map(event => wording.event(names, event))
    while not game.is_over() and edit models.get(game.turn) is some(model) {
      expected.push("It's p{game.turn}'s turn.")
      expected += model.take_turn(edit game).map(event => wording.event(names, event))
    }

    if game.is_over() { expected.push(wording.ending(names, game.reckoning())) }
    expect told.starts_with(expected.join("\n"))
    expect if game.is_over() { shop.game is none } else { shop.game?.view(seat) == game.view(seat) }
  }
}
