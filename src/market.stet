// Who holds each valve and each coin, and every sale that has been made. Other modules can only
// change these through the methods here, so the rules below hold whatever the rest of the game
// does.
import ./valve { Coins, Condition, Guarantee, Kind, ValveId }

pub const starting_coins = 15

// A repairer's position in the order of play.
pub type Seat = Size

pub type Fate = in_hand | fitted

pub data Valve {
  kind: Kind,
  condition: Condition,
  finder: Seat,
  holder: Seat,
  fate: Fate = :in_hand,
}

pub data Sale { valve: ValveId, seller: Seat, buyer: Seat, price: Coins, guarantee: Guarantee }

pub type Market {
  pub readonly purses: List<Int>,
  pub readonly fees_earned: List<Int>,
  pub readonly valves: List<Valve> = [],
  pub readonly sales: List<Sale> = [],  // oldest first
}
  claim @fees_earned.size == @purses.size
  claim every valve in @valves { valve.holder < @purses.size }
  claim every sale in @sales {
    sale.valve < @valves.size and sale.seller < @purses.size and sale.buyer < @purses.size
  }

  // A valve's condition never changes.
  claim every method {
    @valves.size >= (old @valves).size
      and every id, valve in old @valves { @valves[id].condition == valve.condition }
  }

  // Only customers bring coins in, every coin in a purse is accounted for, and none is overdrawn.
  claim @purses.sum() == starting_coins * @purses.size + @fees_earned.sum()
  claim every seat, purse in @purses {
    purse == starting_coins + @fees_earned[seat] + @sales.sum(sale => takings(sale, seat))
  }
  claim every purse in @purses { purse >= 0 }

// What a sale has added to a purse.
spec fn takings(sale: Sale, seat: Int) -> Int {
  spec net = Int(sale.price)
  (if sale.seller == seat { net } else { 0 }) - (if sale.buyer == seat { net } else { 0 })
}

pub fn Market.new(repairers: Size) -> Market {
  Market { purses: List.filled(repairers, starting_coins), fees_earned: List.filled(repairers, 0) }
}

pub fn Market.holds(self, seat: Seat, id: ValveId) -> Bool {
  @valves.get(id) is some(valve) and valve.holder == seat and valve.fate is :in_hand
}

pub fn Market.hand(self, seat: Seat) -> List<ValveId> {
  List.filled_by(@valves.size, id => ValveId(id)).filter(id => @holds(seat, id))
}

pub fn Market.add_valve(edit self, finder: Seat, kind: Kind, condition: Condition) -> ValveId {
  require finder < @purses.size

  @valves.push(Valve { kind, condition, finder, holder: finder })
  @valves.size - 1
}

pub fn Market.sell(edit self, id: ValveId, buyer: Seat, price: Coins, guarantee: Guarantee) {
  require id < @valves.size, @valves[id].fate is :in_hand
  require buyer < @purses.size, buyer != @valves[id].holder, price <= @purses[buyer]

  claim @holds(buyer, id)
  claim @sales
    == old @sales + [Sale { valve: id, seller: old @valves[id].holder, buyer, price, guarantee }]

  seller = @valves[id].holder
  @purses[buyer] -= price
  @purses[seller] += price
  @valves[id].holder = buyer
  @sales.push(Sale { valve: id, seller, buyer, price, guarantee })
}

// The valves leave with a customer's radio, and the customer pays the fee.
pub fn Market.deliver(edit self, seat: Seat, ids: [ValveId], fee: Size) {
  require seat < @purses.size, every id in ids { @holds(seat, id) }

  for id in ids { @valves[id].fate = :fitted }

  @purses[seat] += fee
  @fees_earned[seat] += fee
}
