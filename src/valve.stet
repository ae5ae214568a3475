// What a valve can be, and what a seller can promise about one.

pub type Kind = rectifier | mixer | detector | output
pub type Condition = good | weak | dead

// A valve's position in the market's list. Players see it as a number from 1.
pub type ValveId = Size

pub const max_coins = 99

// A price, or a guarantee's limit.
pub type Coins = u8 where it <= max_coins

// What the seller says that the valve is: nothing, at least alive, or good.
pub type Promise = as_is | alive | good

pub data Guarantee { promise: Promise, limit: Coins }

pub const no_guarantee: Guarantee = Guarantee { promise: :as_is, limit: 0 }

pub table covers(promise: Promise, condition: Condition) -> Bool {
  :good  | :weak or :dead => true
  :alive | :dead          => true
  _      | _              => false
}

// Nobody is claimed against for keeping their word.
claim every promise: Promise { not covers(promise, :good) }
claim every condition: Condition { not covers(:as_is, condition) }
claim not covers(:alive, :weak)

// And nobody gets away with breaking it.
claim covers(:good, :weak) and covers(:good, :dead) and covers(:alive, :dead)

// How players refer to a valve.
pub fn tag(id: ValveId) -> Text { "#{id + 1}" }

pub fn list_kinds(kinds: [Kind]) -> Text { kinds.map(kind => kind.name).join(", ") }
