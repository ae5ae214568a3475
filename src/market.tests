import ./valve { no_guarantee }

test "a sale swaps a valve for coins, and leaves its condition alone" {
  var market = Market.new(2)
  condition = each(Condition.all)
  id = market.add_valve(0, :mixer, condition)
  market.sell(id, 1, 6, no_guarantee)
  expect market.purses == [starting_coins + 6, starting_coins - 6]
  expect market.hand(0) == [] and market.hand(1) == [id]
  expect market.valves[id].condition == condition
}

test "a delivered radio takes its valves away, and earns its fee" {
  var market = Market.new(2)
  for kind in Kind.all { _ = market.add_valve(1, kind, :good) }

  market.deliver(1, [0, 2], 12)
  expect market.hand(1) == [1, 3]
  expect market.purses == [starting_coins, starting_coins + 12]
}
