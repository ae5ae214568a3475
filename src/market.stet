// Who holds each valve and each coin, and every sale that has been made. Other modules can only
// change these through the methods here, so the rules below hold whatever the rest of the game
// does.
import ./settlement { Debt }
import ./valve { Coins, Condition, Guarantee, Kind, ValveId, covers, max_coins }

pub const starting_coins = 15

// A repairer's position in the order of play.
pub type Seat = Size

pub type Fate = in_hand | fitted | condemned

pub data Valve {
  kind: Kind,
  condition: Condition,
  finder: Seat,
  holder: Seat,
  fate: Fate = :in_hand,
}

// How far a claim on a sale's guarantee has got.
pub type Stage = unclaimed | due | settled

pub data Sale {
  valve: ValveId,
  seller: Seat,
  buyer: Seat,
  price: Coins,
  guarantee: Guarantee,
  stage: Stage = :unclaimed,
  claimed: u8 = 0,
  paid: u8 = 0,  // all that its guarantee has ever paid
}

pub type Market {
  pub readonly purses: List<Int>,
  pub readonly fees_earned: List<Int>,
  pub readonly valves: List<Valve> = [],
  pub readonly sales: List<Sale> = [],  // oldest first
}
  claim @fees_earned.size == @purses.size
  claim every valve in @valves { valve.holder < @purses.size }
  claim every sale in @sales {
    sale.valve < @valves.size and sale.seller < @purses.size and sale.buyer < @purses.size
  }

  // A valve's condition never changes.
  claim every method {
    @valves.size >= (old @valves).size
      and every id, valve in old @valves { @valves[id].condition == valve.condition }
  }

  // Nor does its kind or its finder, and one that has left the game never comes back.
  claim every method {
    @valves.size >= (old @valves).size and every id, valve in old @valves {
      @valves[id].kind == valve.kind
        and @valves[id].finder == valve.finder
        and (valve.fate is :in_hand or @valves[id] == valve)
    }
  }

  // Customers only take good valves, and only bad ones are scrapped.
  claim every valve in @valves {
    valve.fate is :in_hand or (valve.fate is :fitted) == (valve.condition is :good)
  }

  // A valve's travels are unbroken: its finder made its first sale, each buyer made the next, and
  // the last buyer holds it.
  claim every i, sale in @sales {
    sale.seller == holder_after(@sales, i, sale.valve, @valves[sale.valve].finder)
  }
  claim every id, valve in @valves {
    valve.holder == holder_after(@sales, @sales.size, id, valve.finder)
  }

  // A guarantee pays only for a proved fault that it covered, and never above its limit.
  claim every sale in @sales { sale.paid <= sale.claimed <= sale.guarantee.limit }
  claim every sale in @sales { sale.stage is :settled or sale.paid == 0 }
  claim every sale in @sales {
    if sale.stage is :unclaimed {
      sale.claimed == 0
    } else {
      @valves[sale.valve].fate is :condemned
        and covers(sale.guarantee.promise, @valves[sale.valve].condition)
    }
  }

  // A guarantee pays at most once, and its terms never change.
  claim every method {
    @sales.size >= (old @sales).size and every i, sale in old @sales {
      has_same_terms(@sales[i], sale) and (sale.stage is not :settled or @sales[i] == sale)
    }
  }

  // Only customers bring coins in, every coin in a purse is accounted for, and none is overdrawn.
  claim @purses.sum() == starting_coins * @purses.size + @fees_earned.sum()
  claim every seat, purse in @purses {
    purse == starting_coins + @fees_earned[seat] + @sales.sum(sale => takings(sale, seat))
  }
  claim every purse in @purses { purse >= 0 }

// Who has a valve once the first `count` sales have been made.
spec fn holder_after(sales: [Sale], count: Int, id: Int, finder: Int) -> Int {
  decreases count

  sale = sales.get(count - 1) else return finder
  if sale.valve == id { sale.buyer } else { holder_after(sales, count - 1, id, finder) }
}

// What a sale has added to a purse.
spec fn takings(sale: Sale, seat: Int) -> Int {
  spec net = Int(sale.price) - Int(sale.paid)
  (if sale.seller == seat { net } else { 0 }) - (if sale.buyer == seat { net } else { 0 })
}

spec fn has_same_terms(a: Sale, b: Sale) -> Bool {
  a == Sale { ..b, stage: a.stage, claimed: a.claimed, paid: a.paid }
}

pub fn Market.new(repairers: Size) -> Market {
  Market { purses: List.filled(repairers, starting_coins), fees_earned: List.filled(repairers, 0) }
}

pub fn Market.holds(self, seat: Seat, id: ValveId) -> Bool {
  @valves.get(id) is some(valve) and valve.holder == seat and valve.fate is :in_hand
}

pub fn Market.hand(self, seat: Seat) -> List<ValveId> {
  claim result == range_list(0, @valves.size)
    .filter(id => @valves[id].holder == seat and @valves[id].fate is :in_hand)

  List.filled_by(@valves.size, id => ValveId(id)).filter(id => @holds(seat, id))
}

pub fn Market.add_valve(edit self, finder: Seat, kind: Kind, condition: Condition) -> ValveId {
  require finder < @purses.size

  @valves.push(Valve { kind, condition, finder, holder: finder })
  @valves.size - 1
}

pub fn Market.sell(edit self, id: ValveId, buyer: Seat, price: Coins, guarantee: Guarantee) {
  require id < @valves.size, @valves[id].fate is :in_hand
  require buyer < @purses.size, buyer != @valves[id].holder, price <= @purses[buyer]

  claim @holds(buyer, id)
  claim @sales
    == old @sales + [Sale { valve: id, seller: old @valves[id].holder, buyer, price, guarantee }]

  seller = @valves[id].holder
  @purses[buyer] -= price
  @purses[seller] += price
  @valves[id].holder = buyer
  @sales.push(Sale { valve: id, seller, buyer, price, guarantee })
}

// The valves leave with a customer's radio, and the customer pays the fee.
pub fn Market.deliver(edit self, seat: Seat, ids: [ValveId], fee: Size) {
  require seat < @purses.size, every id in ids { @holds(seat, id) }

  proved require every id in ids { @valves[id].condition is :good }

  claim @valves.size == (old @valves).size
  claim every id, valve in old @valves {
    @valves[id]
      == if any named in ids { named == id } { Valve { ..valve, fate: :fitted } } else { valve }
  }

  for id in ids { @valves[id].fate = :fitted }

  @purses[seat] += fee
  @fees_earned[seat] += fee
}

// ## Claims

// What's claimed through a valve's sales from `first` on. Each guarantee cuts the claim down to its
// limit, or stops it if it didn't cover the fault.
pub spec fn passed_back(sales: [Sale], id: Int, fault: Condition, first: Int) -> Int {
  decreases sales.size - first

  sale = sales.get(first) else return max_coins
  later = passed_back(sales, id, fault, first + 1)
  if sale.valve != id { return later }
  if covers(sale.guarantee.promise, fault) { min(later, Int(sale.guarantee.limit)) } else { 0 }
}

// Takes a faulty valve out of the game, and starts the claims against its sellers.
pub fn Market.condemn(edit self, id: ValveId) {
  require id < @valves.size, @valves[id].fate is :in_hand, @valves[id].condition is not :good

  claim @valves[id].fate is :condemned

  // Every seller that the claim reaches is claimed against, and nobody else is.
  claim @sales.size == (old @sales).size
  claim every i, sale in @sales {
    if sale.valve == id {
      sale.claimed == passed_back(old @sales, id, @valves[id].condition, i)
        and sale.stage == if sale.claimed > 0 { :due } else { :unclaimed }
    } else {
      sale == (old @sales)[i]
    }
  }

  @valves[id].fate = :condemned
  start_claims(edit @sales, id, @valves[id].condition)
}

fn start_claims(edit sales: List<Sale>, id: ValveId, fault: Condition) {
  var amount: u8 = max_coins
  for i in reverse 0..sales.size {
    invariant amount == passed_back(old sales, id, fault, i)

    if sales[i].valve != id { continue }
    guarantee = sales[i].guarantee
    amount = if covers(guarantee.promise, fault) { min(amount, guarantee.limit) } else { 0 }
    if amount > 0 { sales[i] = Sale { ..sales[i], stage: :due, claimed: amount } }
  }
}

// What a sale's seller owes its buyer now, which is nothing unless a claim is due.
fn Sale.debt(self) -> Debt {
  Debt { debtor: @seller, creditor: @buyer, owed: if @stage is :due { @claimed } else { 0 } }
}

// The claims against a repairer that will be settled when the round ends.
pub fn Market.owed_by(self, seat: Seat) -> Int {
  @sales.sum(sale => if sale.seller == seat { Int(sale.debt().owed) } else { 0 })
}

// The part of the settled claims against a repairer that they couldn't pay.
pub fn Market.unpaid_by(self, seat: Seat) -> Int {
  @sales
    .filter(sale => sale.seller == seat and sale.stage is :settled)
    .sum(sale => Int(sale.claimed) - sale.paid)
}

// All that a repairer has paid on their guarantees.
pub spec fn Market.paid_by(self, seat: Int) -> Int {
  @sales.sum(sale => if sale.seller == seat { Int(sale.paid) } else { 0 })
}

// The payments that took the sales from `before` to `after`.
spec fn payments(before: [Sale], after: [Sale]) -> [Debt] {
  range_list(0, min(before.size, after.size)).map(i => Debt {
    debtor: before[i].seller,
    creditor: before[i].buyer,
    owed: if before[i].stage is :due { before[i].claimed } else { 0 },
    paid: if before[i].stage is :due { after[i].paid } else { 0 },
  })
}

// Settles every claim that's due, and returns those sales.
pub fn Market.settle(edit self) -> List<Sale> {
  claim @valves == old @valves
  claim @sales.size == (old @sales).size
  claim every i, sale in old @sales {
    if sale.stage is :due {
      @sales[i].stage is :settled and @sales[i].claimed == sale.claimed
    } else {
      @sales[i] == sale
    }
  }

  // Nobody loses more than they pay on their own guarantees.
  claim @purses.size == (old @purses).size
  claim every seat, purse in old @purses {
    @purses[seat] >= purse - (@paid_by(seat) - (old self).paid_by(seat))
  }

  // A claim is paid in full, unless its seller is left with nothing.
  claim every i, sale in old @sales {
    if sale.stage is :due { @sales[i].paid == sale.claimed or @purses[sale.seller] == 0 }
  }

  // A seller who's short splits what they have among their creditors, by settlement's rule.
  claim settlement.is_split_by_the_rule(payments(old @sales, @sales))
  claim settlement.gives_everyone_their_share(payments(old @sales, @sales))

  pay_claims(edit @purses, edit @sales)
}

// This isn't given the valves, so a settlement can't give a condition away.
fn pay_claims(edit purses: List<Int>, edit sales: List<Sale>) -> List<Sale> {
  proved require every purse in purses { purse >= 0 }
  proved require every sale in sales { sale.seller < purses.size and sale.buyer < purses.size }

  var debts = sales.map(sale => sale.debt())
  settlement.settle(edit purses, edit debts)

  var settled = List<Sale>()
  for i, debt in debts {
    if sales[i].stage is not :due { continue }
    sales[i] = Sale { ..sales[i], stage: :settled, paid: u8(debt.paid) }
    settled.push(sales[i])
  }

  settled
}
