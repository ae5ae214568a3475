import ./deal { Deal, rounds }
import ./fixtures { Players, rigged_deal }
import ./pace { wait_as_a_connection_would }
import ./random_player { Act, Twin, random_twin }
import ./valve { Condition }

// ## Secrets

// Whether the rules let the viewer tell the two apart, if both are carried out.
fn may_tell_apart(twin: Twin, lucks: [Deal; 2], is_viewers_own: Bool) -> Bool {
  :send(line) = twin.acts[0] else return false
  worst =
    [0, 1].map(world => twin.valves[world].map(id => Int(lucks[world].conditions[id])).max() else 0)
  match line.cut(' ').0 {
    "test" => is_viewers_own and worst[0] != worst[1]
    "prove" => worst[0] != worst[1]
    "switch" =>
      worst[0] != worst[1] or (worst[0] == Int(Condition.good) and twin.valves[0] != twin.valves[1])
    else => false
  }
}

test "all that a player is sent is the same, whatever is being kept from them" (
  seed: Int,
  players: Players,
) {
  var rng = random.new(seed)
  luck = deal.draw(edit rng, players)
  var other_luck = copy luck
  for edit condition in other_luck.conditions {
    if rng.chance(0.4) { condition = Condition.all[rng.below(3)] }
  }

  lucks = [luck, other_luck]
  viewer = Seat(rng.below(players))
  var shops = [workshop_playing(luck), workshop_playing(other_luck)]
  watcher = shops[0].person_at(viewer)

  // The last round is left out, because its end reveals every bad valve.
  while shops[0].game is some(game) and game.round < rounds {
    wait_as_a_connection_would()
    seat = if rng.chance(0.5) { game.turn } else { Seat(rng.below(players)) }
    twin = random_twin(edit rng, game.view(seat), seat != viewer and rng.chance(0.5))
    var next = copy shops
    mover = shops[0].person_at(seat)
    mails = [next[0].act(mover, twin.acts[0]), next[1].act(mover, twin.acts[1])]
    refusals = mails.count(mail => mail.any(letter => letter.text.starts_with("! ")))

    // These moves are taken back, so that the two games can go on being compared.
    if refusals == 1 and seat != viewer { continue }
    if refusals == 0 and may_tell_apart(twin, lucks, seat == viewer) { continue }

    seen = mails.map(mail => mail.filter(letter => letter.to == watcher))
    expect seen[0] == seen[1]

    // Nor does a trace tell them apart. It's of a valve that the move named, if there is one.
    wait_as_a_connection_would()
    tracing = Act.send("trace {(rng.choice(twin.valves[0]) else rng.below(40)) + 1}")
    expect next[0].act(watcher, tracing) == next[1].act(watcher, tracing)
    shops = next
  }
}

// ## Tracing

// The seats have rectifiers, mixers and detectors, in that order, and the next box has outputs.
fn deal_for_three(first: [Condition]) -> Deal {
  var luck = rigged_deal(3, first)
  luck.boxes[2] = :detector
  luck.boxes[3] = :output
  luck
}

// The sender is told just this, nobody else is told anything, and the game is as it was.
fn Workshop.expect_reply(edit self, client: ClientId, line: Str, text: Str) {
  before = copy self
  expect @act(client, :send(line)) == [Letter { to: client, text }]
  expect @game == before.game and @turn_began == before.turn_began
}

test "a trace shows the claims that are waiting, and then what was paid" {
  var shop = workshop_playing(deal_for_three([:weak]))
  shop.carry_out([(ann, "sell 1 for 2 good 4"), (cy, "buy A")])
  shop.carry_out([(cy, "sell 1 for 5 good 30"), (bob, "buy B"), (ann, "pass"), (bob, "prove 1")])
  shop.expect_reply(
    ann,
    "trace 1",
    """
      #1, a weak rectifier: found by ann, proved by bob.
        ann -> cy  for 2  guaranteed good up to 4   cy claims 4
        cy -> bob  for 5  guaranteed good up to 30  bob claims 30
      """,
  )

  shop.carry_out([(cy, "pass")])
  shop.expect_reply(
    bob,
    "trace #1",
    """
      #1, a weak rectifier: found by ann, proved by bob.
        ann -> cy  for 2  guaranteed good up to 4   ann paid 4
        cy -> bob  for 5  guaranteed good up to 30  cy paid only 22 of 30
      """,
  )
}

test "a trace has every sale, even back to the finder, and no open offer" {
  var shop = workshop_playing(deal_for_three([]))
  shop.carry_out([(bob, "sell 4 for 3 alive 6"), (ann, "buy A")])
  shop.carry_out([(ann, "prove 4"), (ann, "sell 4 for 6")])
  shop.expect_reply(
    cy,
    "trace 4",
    """
      #4, a good mixer: found by bob, held by ann.
        bob -> ann  for 3  guaranteed alive up to 6
      """,
  )

  shop.carry_out([(cy, "buy B"), (cy, "sell 4 for 0 good 9"), (bob, "buy C")])
  shop.expect_reply(
    cy,
    "trace 4",
    """
      #4, a good mixer: found by bob, held by bob.
        bob -> ann  for 3  guaranteed alive up to 6
        ann -> cy   for 6  as is
        cy -> bob   for 0  guaranteed good up to 9
      """,
  )
}

test "a valve can be traced once it has gone in a radio that played" {
  var shop = workshop_playing(deal_for_three([]))
  shop.carry_out([(bob, "sell 4 for 3"), (ann, "buy A"), (ann, "switch 1 4")])
  shop.expect_reply(cy, "trace 1", "#1, a good rectifier: found by ann, fitted by ann.")
  shop.expect_reply(
    cy,
    "trace 4",
    """
      #4, a good mixer: found by bob, fitted by ann.
        bob -> ann  for 3  as is
      """,
  )
}

test "a valve can't be traced until it has been found" {
  var shop = workshop_playing(deal_for_three(List.filled(9, Condition.good) + [Condition.dead]))
  shop.expect_reply(ann, "trace 10", "! There's no valve #10.")
  shop.carry_out([(ann, "rummage"), (bob, "pass"), (cy, "pass")])
  shop.expect_reply(bob, "trace 10", "#10, an output: found by ann, held by ann.")

  shop.carry_out([(ann, "prove 10")])
  shop.expect_reply(bob, "trace 10", "#10, a dead output: found by ann, proved by ann.")
  for number in [13, (1 << 56) + 1] {
    shop.expect_reply(bob, "trace {number}", "! There's no valve #{number}.")
  }
}

test "a trace isn't a free test, and doesn't pass on another's" {
  condition = each(Condition.all)
  var shop = workshop_playing(deal_for_three([condition]))
  unknown = "#1, a rectifier: found by ann, held by ann."
  for client in [ann, bob] { shop.expect_reply(client, "trace 1", unknown) }

  shop.carry_out([(ann, "test 1")])
  shop.expect_reply(ann, "trace 1", "#1, a {condition} rectifier: found by ann, held by ann.")
  shop.expect_reply(bob, "trace 1", unknown)
}

test "a trace follows a valve through robots' hands" {
  var shop = workshop_playing(deal_for_selling_on(), robots: ["rex", "sal"])
  shop.carry_out([(ann, "sell 1 for 2 good 12"), (ann, "pass"), (ann, "pass")])
  shop.expect_reply(
    ann,
    "trace 1",
    """
      #1, a weak rectifier: found by ann, proved by sal.
        ann -> rex  for 2  guaranteed good up to 12  ann paid 10
        rex -> sal  for 4  guaranteed good up to 10  rex paid 10
      """,
  )
}
