// A deal for tests, whose luck is known.
import ./deal { Deal, box_size, rounds }
import ./radio { Radio }
import ./valve { Condition, Kind }

// The first valves are in these conditions, and the rest are good. Every radio needs a rectifier
// and a mixer. Seat 0 starts with the rectifiers 0 to 2, and seat 1 with the mixers 3 to 5. Every
// later box holds mixers too.
pub fn rigged_deal(seats: Size, first: [Condition]) -> Deal {
  boxes = List.filled_by(seats * (rounds + 1), n => if n == 0 { Kind.rectifier } else { :mixer })
  var conditions = copy first
  conditions.grow_to(boxes.size * box_size, :good)
  set = Radio { model: :bijou, sockets: [:rectifier, :mixer] }
  Deal { boxes, conditions, radios: List.filled(seats, List.filled(rounds + 1, set)) }
}
