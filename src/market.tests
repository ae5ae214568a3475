import ./fixtures { alive, good }
import ./valve { no_guarantee }

test "a sale swaps a valve for coins, and leaves its condition alone" {
  var market = Market.new(2)
  condition = each(Condition.all)
  id = market.add_valve(0, :mixer, condition)
  market.sell(id, 1, 6, no_guarantee)
  expect market.purses == [starting_coins + 6, starting_coins - 6]
  expect market.hand(0) == [] and market.hand(1) == [id]
  expect market.valves[id].condition == condition
}

test "a delivered radio takes its valves away, and earns its fee" {
  var market = Market.new(2)
  for kind in Kind.all { _ = market.add_valve(1, kind, :good) }

  market.deliver(1, [0, 2], 12)
  expect market.hand(1) == [1, 3]
  expect market.purses == [starting_coins, starting_coins + 12]
}

// Seat 0 gives a valve to seat 1, who gives it to seat 2 and so on. The last proves it faulty.
fn after_chain(fault: Condition, guarantees: [Guarantee]) -> Market {
  var market = Market.new(guarantees.size + 1)
  id = market.add_valve(0, :mixer, fault)
  for seller, guarantee in guarantees { market.sell(id, seller + 1, 0, guarantee) }

  market.condemn(id)
  market
}

fn claims(fault: Condition, guarantees: [Guarantee]) -> List<u8> {
  after_chain(fault, guarantees).sales.map(sale => sale.claimed)
}

expect claims(:dead, []) == []
expect claims(:dead, [good(3), alive(20), good(8)]) == [3, 8, 8]
expect claims(:weak, [good(3), alive(20), good(8)]) == [0, 0, 8]
expect claims(:dead, [good(9), good(9), no_guarantee]) == [0, 0, 0]

test "a middleman with a good guarantee loses nothing, and a claim is paid once" {
  var market = after_chain(:weak, [good(10), good(7)])
  expect market.owed_by(0) == 7 and market.owed_by(1) == 7 and market.hand(2) == []
  expect market.settle().map(sale => sale.paid) == [7, 7]
  expect market.settle() == []
  expect market.purses == [starting_coins - 7, starting_coins, starting_coins + 7]
}

test "a shortfall travels down the chain, and isn't collected later" {
  var market = after_chain(:dead, [good(99), good(99)])
  _ = market.settle()
  expect market.purses == [0, 0, 3 * starting_coins]
  expect market.unpaid_by(0) == 99 - starting_coins
  expect market.unpaid_by(1) == 99 - 2 * starting_coins

  market.deliver(0, [], 30)
  expect market.settle() == [] and market.purses[0] == 30
}

test "a valve that comes home makes its first seller claim against themselves, in a circle" {
  var market = Market.new(2)
  id = market.add_valve(0, :output, :dead)
  market.sell(id, 1, 0, good(50))
  market.sell(id, 0, 0, good(50))
  market.condemn(id)
  expect market.settle().map(sale => sale.paid) == [50, 50]
  expect market.purses == [starting_coins, starting_coins]
}

test "a guarantee doesn't come back to someone who sold the valve as is and bought it back" {
  var market = Market.new(3)
  id = market.add_valve(0, :output, :dead)
  market.sell(id, 1, 0, good(9))
  market.sell(id, 2, 0, no_guarantee)
  market.sell(id, 1, 0, no_guarantee)
  market.condemn(id)
  expect market.settle() == []
}

test "claims over different valves share one short purse" {
  var market = Market.new(3)
  for (buyer, limit) in [(1, good(20)), (2, good(40))] {
    id = market.add_valve(0, :output, :weak)
    market.sell(id, buyer, 0, limit)
    market.condemn(id)
  }

  expect market.settle().map(sale => Int(sale.paid)) == [starting_coins / 3, starting_coins * 2 / 3]
}

test "a creditor's share doesn't shrink for being spread over several claims" {
  var market = Market.new(3)
  for (buyer, limit) in [(1, good(20)), (2, good(5)), (2, good(5))] {
    id = market.add_valve(0, :output, :weak)
    market.sell(id, buyer, 0, limit)
    market.condemn(id)
  }

  // They're owed 20 and 10, so 15 coins divide exactly.
  _ = market.settle()
  expect market.purses == [0, starting_coins + 10, starting_coins + 5]
}
