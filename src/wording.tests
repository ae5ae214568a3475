import ./fixtures { alive, good, pass_on, rigged_deal }
import ./game { Game, Job }
import ./valve { Condition }

const names: List<Name> = ["ann", "bob", "cy"]

fn told(events: [Event]) -> Text { events.map(what => event(names, what)).join("\n") }

// Ann's weak rectifier goes to bob, and then to cy, whose turn it is.
fn after_two_sales() -> Game {
  var game = Game(rigged_deal(3, [:weak, :dead, :good, :dead]))
  pass_on(edit game, 0, 1, 2, good(4))
  pass_on(edit game, 0, 2, 5, good(30))
  for seat in 0..2 { _ = game.work(seat, :pass) }

  game
}

test "a proof prints the valve's travels, and the round's end prints the payments" {
  var game = after_two_sales()
  expect told(game.work(2, :prove(0))) == """
    cy hands #1 to the inspector... it's WEAK!
    #1, a weak rectifier: found by ann, proved by cy.
      ann -> bob  for 2  guaranteed good up to 4   bob claims 4
      bob -> cy   for 5  guaranteed good up to 30  cy claims 30
    Claims are settled when the round ends.

    The round's claims are settled together:
      ann pays bob 4 on #1.
      bob pays cy only 22 of 30 on #1.
    Coins now: ann 13, bob 0, cy 32.

    === Round 2 of 15 ===
    """
  expect whole_view(names, game.view(0)).contains("bob has 0 coins, 8 in bad debts.")
}

fn ending_after_passes(take game: Game) -> Text {
  while not game.is_over() { _ = game.work(game.turn, :pass) }

  ending(names, game.reckoning()).trim()
}

test "the end reveals every bad valve, even one that nobody suspected" {
  var game = after_two_sales()
  _ = game.work(2, :prove(0))
  pass_on(edit game, 1, 2, 9, alive(20))
  expect ending_after_passes(game) == """
    === The workshop closes ===
    The bad valves, and where they went:
    #4, a dead mixer: found by bob, left with bob.
    #2, a dead rectifier: found by ann, left with cy.
      ann -> cy  for 9  guaranteed alive up to 20
    #1, a weak rectifier: found by ann, proved by cy.
      ann -> bob  for 2  guaranteed good up to 4   ann paid 4
      bob -> cy   for 5  guaranteed good up to 30  bob paid only 22 of 30

    Final scores:
      cy   23  0 radios mended
      ann  22  0 radios mended
      bob  -8  0 radios mended  0 coins, less 8 in bad debts
    cy wins!
    """
}

expect ending_after_passes(Game(rigged_deal(2, []))).ends_with("ann and bob share the win!")

test "a turn's prompt has the bench, what's been learned and what's for sale" {
  var game = Game(rigged_deal(2, [:weak]))
  pass_on(edit game, 3, 0, 5, good(8))
  _ = game.trade(1, :offer(4, 3, alive(20)))
  for job in [Job.switch_on([0, 3]), :pass, :test(0), :pass] { _ = game.work(game.turn, job) }

  expect own_turn(names, game.view(0)).trim() == """
    YOUR TURN: rummage, test, switch, prove or pass.
    You have 10 coins. The Bijou Two pays 12, and needs: rectifier, mixer.
      #1  rectifier  tested weak
      #2  rectifier  ?
      #3  rectifier  ?
      #4  mixer      ?            from bob, guaranteed good up to 8
      You tried #1 #4 together: faint.
    For sale:
      B  bob's  mixer #5 for 3, guaranteed alive up to 20
    """
}

test "a radio is described by its symptom alone" {
  (condition, sound) = each(
    (Condition.good, "it PLAYS! The customer pays 12 coins."),
    (:weak, "a FAINT voice, lost in the hum."),
    (:dead, "SILENCE."),
  )
  var game = Game(rigged_deal(2, [condition]))
  expect told(game.work(0, :rummage)) == "ann turns up a box of mixer valves: #7 #8 #9."
  _ = game.work(1, :pass)
  expect told(game.work(0, :switch_on([0, 6]))) == "ann switches on the Bijou Two... {sound}"
}

test "a valve that's proved good is labeled so on everyone's view" {
  var game = Game(rigged_deal(2, []))
  expect told(game.work(0, :prove(1))) == "ann hands #2 to the inspector... it's GOOD."
  expect whole_view(names, game.view(each(0, 1))).contains("#2  rectifier  proved good")
}

test "a claim is shown on its debtor's bench until it's settled" {
  var game = Game(rigged_deal(3, [:good, :good, :good, :dead, :dead]))
  pass_on(edit game, 3, 0, 0, alive(9))
  _ = game.work(0, :prove(3))
  expect whole_view(names, game.view(0)).contains("bob has 15 coins, 9 to pay this round.")
  expect told(game.work(1, :prove(4))).contains("proved by bob.\nThere's nothing to claim.")
  _ = game.work(2, :pass)
  expect whole_view(names, game.view(0)).contains("bob has 6 coins.")
}

test "the rules and the help fit a terminal" {
  expect "{rules()}\n{command.help()}".lines().filter(line => line.size > 80) == []
}
