import random
import ./market { starting_coins }
import ./refusal { Refusal }
import ./rigged { rigged_deal }

fn Game.pass_until(edit self, seat: Seat) {
  while @turn != seat { _ = @work(@turn, :pass) }
}

test "turns go round the table, for twelve rounds" {
  var game = Game(rigged_deal(2, []))
  expect game.work(1, :pass) fails Refusal { reason: "It isn't your turn." }
  for round in 1..=12 {
    expect game.work(0, :pass) == [:passed(0)]
    expect game.work(1, :pass)
      == [:passed(1), if round < 12 { :round_began(round + 1) } else { :ended }]
  }

  expect game.is_over()
}

test "only the tester sees what a test shows" {
  var game = Game(rigged_deal(2, [:good, :weak]))
  expect game.work(0, :test(3)) fails Refusal { reason: "You don't have #4." }
  events = game.work(0, :test(1))
  expect events.filter(event => event.is_seen_by(0)) == [:tested(0), :read_meter(0, 1, :weak)]
  expect events.filter(event => event.is_seen_by(1)) == [:tested(0)]

  game.pass_until(0)
  expect game.work(0, :test(1)) fails Refusal { reason: "You already know that #2 is weak." }
}

test "a radio shows its worst valve, and only one that plays is paid for" {
  (rectifier, mixer, symptom) = each(
    (Condition.good, Condition.good, Symptom.plays),
    (:good, :weak, :faint),
    (:weak, :weak, :faint),
    (:dead, :good, :silent),
    (:weak, :dead, :silent),
  )
  var game = Game(rigged_deal(2, [rectifier, :good, :good, :good, :good, :good, mixer]))
  expect game.work(0, :rummage(:mixer)) == [:rummaged(0, :mixer, [6, 7, 8])]
  game.pass_until(0)
  expect game.work(0, :switch_on([6, 0])) == [:switched_on(0, :bijou, symptom)]

  plays = symptom is :plays
  expect game.market.purses[0] == starting_coins + if plays { Model.bijou.fee } else { 0 }
  expect game.market.hand(0).size == if plays { 4 } else { 6 }
}

test "a radio takes exactly one valve for each socket" {
  var game = Game(rigged_deal(2, []))
  _ = game.work(0, :rummage(:mixer))
  game.pass_until(0)
  sets: List<List<ValveId>> = [[], [0], [0, 0], [0, 1], [0, 6, 6], [0, 6, 7]]
  expect game.work(0, :switch_on(each(sets))) fails Refusal {
    reason: "Your radio needs one of each: rectifier, mixer.",
  }
}

test "a deal has enough valves for everyone to rummage in every round" (seed: Int) {
  var rng = random.new(seed)
  var game = Game(deal.draw(edit rng, 6))
  while not game.is_over() { _ = game.work(game.turn, :rummage(:output)) }

  expect game.market.valves.size == game.luck.conditions.size
  expect game.luck.radios.all(sets => sets.all(set => Set.of(set.sockets).size == set.model.valves))
}
