import ./fixtures { good, pass_on, rigged_deal }
import ./game { Game }
import ./valve { Condition, no_guarantee }

// The robot is in seat 0, and starts with rectifiers. Returns its first jobs.
fn first_jobs(conditions: [Condition], count: Size) -> List<Job> {
  var game = Game(rigged_deal(2, conditions)), jobs = List<Job>()
  for _ in 0..count {
    chosen = job(game.view(0))
    _ = game.work(0, chosen)
    _ = game.work(1, :pass)
    jobs.push(chosen)
  }

  jobs
}

test "a robot rummages until it has every kind, and then tries its lowest numbered valves" {
  expect first_jobs([], 5)
    == [:rummage, :switch_on([0, 6]), :switch_on([1, 7]), :switch_on([2, 8]), :rummage]
}

test "after a failure, a robot proves its valves until it finds a bad one" {
  expect first_jobs([:dead], 4) == [:rummage, :switch_on([0, 6]), :prove(0), :switch_on([1, 6])]
  expect first_jobs([:good, :good, :good, :good, :good, :good, :weak], 5)
    == [:rummage, :switch_on([0, 6]), :prove(0), :prove(6), :switch_on([0, 7])]
}

test "a robot withdraws its wrong offers before it makes the missing ones" {
  var game = Game(rigged_deal(2, []))
  _ = game.work(0, :rummage)
  for id in [ValveId(8), 2] { _ = game.trade(0, :offer(id, price, guarantee)) }

  expect sales(game.view(0))
    == [:withdraw(2), :withdraw(8), :offer(1, price, guarantee), :offer(7, price, guarantee)]
}

test "a robot buys to sell on until round 12, with coins that aren't claimed from it" {
  (round, owed, asked, is_bought): (Int, Coins, Coins, Bool) = each(
    (12, 0, 4, true),
    (13, 0, 4, false),
    (12, 12, 4, false),
    (12, 12, 3, true),
    (12, 99, 1, false),
    (12, 99, 0, true),
  )

  // The robot is in seat 1, with one rectifier and two mixers. It sold its dead mixer to seat 0.
  var game = Game(rigged_deal(2, [:good, :good, :good, :dead]))
  pass_on(edit game, 0, 1, 0, no_guarantee)
  pass_on(edit game, 3, 0, 0, good(owed))
  while game.round < round { _ = game.work(game.turn, :pass) }

  _ = game.trade(0, :offer(1, asked, guarantee))
  _ = game.work(0, :prove(3))
  view = game.view(1)
  expect view.benches[1].coins == 15 and view.benches[1].owed == owed
  expect purchases(view) == if is_bought { view.offers } else { [] }
}
