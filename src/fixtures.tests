// What several modules' tests use to set up a game.
import ./deal { Deal, box_size, rounds }
import ./game { Game }
import ./market { Seat }
import ./radio { Radio }
import ./valve { Coins, Condition, Guarantee, Kind, ValveId }

// How many sit at a generated game.
pub type Players = Int where 2 <= it <= 6

pub fn good(limit: Coins) -> Guarantee { Guarantee { promise: :good, limit } }

pub fn alive(limit: Coins) -> Guarantee { Guarantee { promise: :alive, limit } }

// The first valves are in these conditions, and the rest are good. Every radio needs a rectifier
// and a mixer. Seat 0 starts with the rectifiers 0 to 2, and seat 1 with the mixers 3 to 5. Every
// later box holds mixers too.
pub fn rigged_deal(seats: Size, first: [Condition]) -> Deal {
  boxes = List.filled_by(seats * (rounds + 1), n => if n == 0 { Kind.rectifier } else { :mixer })
  var conditions = copy first
  conditions.grow_to(boxes.size * box_size, :good)
  set = Radio { model: :bijou, sockets: [:rectifier, :mixer] }
  Deal { boxes, conditions, radios: List.filled(seats, List.filled(rounds + 1, set)) }
}

// The valve's holder offers it, and the buyer accepts.
pub fn pass_on(edit game: Game, id: ValveId, buyer: Seat, price: Coins, guarantee: Guarantee) {
  holder = game.trace(buyer, id).holder
  :offered(offer) =
    game.trade(holder, :offer(id, price, guarantee)) else panic("an offer is announced")
  _ = game.trade(buyer, :buy(offer.code))
}
