import ./game { Game }
import ./rigged { rigged_deal }
import ./valve { Condition }

// The robot is in seat 0, and starts with rectifiers. Returns its first jobs.
fn first_jobs(conditions: [Condition], count: Size) -> List<Job> {
  var game = Game(rigged_deal(2, conditions)), jobs = List<Job>()
  for _ in 0..count {
    chosen = job(game.view(0))
    _ = game.work(0, chosen)
    _ = game.work(1, :pass)
    jobs.push(chosen)
  }

  jobs
}

test "a robot rummages until it has every kind, and then tries its lowest numbered valves" {
  expect first_jobs([], 5)
    == [:rummage, :switch_on([0, 6]), :switch_on([1, 7]), :switch_on([2, 8]), :rummage]
}

test "after a failure, a robot proves its valves until it finds a bad one" {
  expect first_jobs([:dead], 4) == [:rummage, :switch_on([0, 6]), :prove(0), :switch_on([1, 6])]
  expect first_jobs([:good, :good, :good, :good, :good, :good, :weak], 5)
    == [:rummage, :switch_on([0, 6]), :prove(0), :prove(6), :switch_on([0, 7])]
}

test "a robot withdraws its wrong offers before it makes the missing ones" {
  var game = Game(rigged_deal(2, []))
  _ = game.work(0, :rummage)
  for id in [ValveId(8), 2] { _ = game.trade(0, :offer(id, price, guarantee)) }

  expect sales(game.view(0))
    == [:withdraw(2), :withdraw(8), :offer(1, price, guarantee), :offer(7, price, guarantee)]
}
