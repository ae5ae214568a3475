import ./game { Game, Job }
import ./rigged { rigged_deal }

const names: List<Name> = ["ann", "bob", "cy"]

// Ann's weak rectifier goes to bob, and then to cy, whose turn it is.
fn after_two_sales() -> Game {
  var game = Game(rigged_deal(3, [:weak, :dead, :good, :dead]))
  _ = game.trade(0, :offer(0, 2, Guarantee { promise: :good, limit: 4 }))
  _ = game.trade(1, :buy("A"))
  _ = game.trade(1, :offer(0, 5, Guarantee { promise: :good, limit: 30 }))
  _ = game.trade(2, :buy("B"))
  for seat in 0..2 { _ = game.work(seat, :pass) }

  game
}

test "a proof prints the valve's travels, and the round's end prints the payments" {
  var game = after_two_sales()
  expect game.work(2, :prove(0)).map(what => event(names, what)).join("\n") == """
    cy hands #1 to the inspector... it's WEAK!
    #1, a weak rectifier: found by ann, proved by cy.
      ann -> bob  for 2  guaranteed good up to 4   bob claims 4
      bob -> cy   for 5  guaranteed good up to 30  cy claims 30
    Claims are settled when the round ends.

    The round's claims are settled together:
      ann pays bob 4 on #1.
      bob pays cy only 22 of 30 on #1.
    Coins now: ann 13, bob 0, cy 32.

    === Round 2 of 15 ===
    """
  expect whole_view(names, game.view(0)).contains("bob has 0 coins, 8 in bad debts.")
}

fn ending(take unfinished: Game) -> Text {
  var game = unfinished, events = List<Event>()
  while not game.is_over() { events = game.work(game.turn, :pass) }

  event(names, events[events.size - 1]).trim()
}

test "the end reveals every bad valve, even one that nobody suspected" {
  var game = after_two_sales()
  _ = game.work(2, :prove(0))
  _ = game.trade(0, :offer(1, 9, Guarantee { promise: :alive, limit: 20 }))
  _ = game.trade(2, :buy("C"))
  expect ending(game) == """
    === The workshop closes ===
    The bad valves, and where they went:
    #4, a dead mixer: found by bob, left with bob.
    #2, a dead rectifier: found by ann, left with cy.
      ann -> cy  for 9  guaranteed alive up to 20
    #1, a weak rectifier: found by ann, proved by cy.
      ann -> bob  for 2  guaranteed good up to 4   ann paid 4
      bob -> cy   for 5  guaranteed good up to 30  bob paid only 22 of 30

    Final scores:
      cy   23  0 radios mended
      ann  22  0 radios mended
      bob  -8  0 radios mended  0 coins, less 8 in bad debts
    cy wins!
    """
}

expect ending(Game(rigged_deal(2, []))).ends_with("ann and bob share the win!")

test "a turn's prompt has the bench, what's been learned and what's for sale" {
  var game = Game(rigged_deal(2, [:weak]))
  _ = game.trade(1, :offer(3, 5, Guarantee { promise: :good, limit: 8 }))
  _ = game.trade(0, :buy("A"))
  _ = game.trade(1, :offer(4, 3, Guarantee { promise: :alive, limit: 20 }))
  for job in [Job.switch_on([0, 3]), :pass, :test(0), :pass] { _ = game.work(game.turn, job) }

  expect own_turn(names, game.view(0)).trim() == """
    YOUR TURN: rummage, test, switch, prove or pass.
    You have 10 coins. The Bijou Two pays 12, and needs: rectifier, mixer.
      #1  rectifier  tested weak
      #2  rectifier  ?
      #3  rectifier  ?
      #4  mixer      ?            from bob, guaranteed good up to 8
      You tried #1 #4 together: faint.
    For sale:
      B  bob's  mixer #5 for 3, guaranteed alive up to 20
    """
}

test "the rules and the help fit a terminal" {
  expect "{rules()}\n{command.help()}".lines().filter(line => line.size > 80) == []
}
