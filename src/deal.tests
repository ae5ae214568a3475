import clock { FakeRandom }

// The seeds are fixed, so these tests of odds can't fail by chance.
with Random = FakeRandom.new()

fn many_deals() -> List<Deal> {
  List.filled_by(300, seed => {
    var rng = random.new(seed)
    draw(edit rng, 6)
  })
}

// Each count has to be within four standard deviations of what the rules say.
fn expect_fair_odds(conditions: [Condition]) {
  expect conditions.size >= 1000
  for (condition, odds) in [(Condition.good, 0.75), (:weak, 0.125), (:dead, 0.125)] {
    mean = F64(conditions.size) * odds
    count = F64(conditions.count(each => each == condition))
    expect (count - mean).abs() < 4.0 * (mean * (1.0 - odds)).sqrt()
  }
}

// The conditions of the valves that `is_chosen` picks, by their deal and their position in it.
fn sample(deals: [Deal], is_chosen: fn(Deal, Int) -> Bool) -> List<Condition> {
  var conditions = List<Condition>()
  for luck in deals {
    for id, condition in luck.conditions {
      if is_chosen(luck, id) { conditions.push(condition) }
    }
  }

  conditions
}

test "three valves in four are good, one in eight is weak and one in eight is dead" {
  expect_fair_odds(many_deals().flat_map(luck => luck.conditions))
}

test "a valve's kind, its number and the valve before it don't change its odds" {
  deals = many_deals()
  for kind in Kind.all {
    expect_fair_odds(sample(deals, (luck, id) => luck.boxes[id / box_size] == kind))
  }

  for place in 0..box_size {
    expect_fair_odds(sample(deals, (_, id) => id % box_size == place))
  }

  expect_fair_odds(sample(deals, (_, id) => id < 6 * box_size))
  for condition in Condition.all {
    expect_fair_odds(sample(deals, (luck, id) => luck.conditions.get(id - 1) == condition))
  }
}

test "someone who works out the seed from the boxes and radios still doesn't know the conditions" {
  var dealers = random.new(7), onlookers = random.new(7)
  (luck, guess) = (draw(edit dealers, 6), draw(edit onlookers, 6))
  expect guess.boxes == luck.boxes and guess.radios == luck.radios
  expect guess.conditions != luck.conditions
}
