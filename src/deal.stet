// All of a game's luck, which is drawn before it starts.
import random
import ./radio { Radio }
import ./valve { Condition, Kind }

pub const rounds = 15
pub const box_size = 3

// A valve's condition is a throw of this die.
const die: [Condition; 8] = [:good, :good, :good, :good, :good, :good, :weak, :dead]

// Players are told that three in four are good, one in eight is weak and one in eight is dead.
claim die.count_of(:good) * 4 == die.size * 3
claim die.count_of(:weak) * 8 == die.size and die.count_of(:dead) * 8 == die.size

pub data Deal {
  boxes: List<Kind>,            // in the order that they're found
  conditions: List<Condition>,  // of the valves, in the order that they're found
  radios: List<List<Radio>>,    // for each seat, in the order that they're brought in
}

// Draws enough for every repairer to open a box, or to mend a radio, in every round. The
// conditions don't come from `rng`, since players see enough of its output to tell its seed.
pub fn draw(edit rng: random.Rng, repairers: Size) -> Deal {
  // Everyone's radios need 2 valves, then 3, 3, and 4 from then on.
  claim result.radios.size == repairers
  claim every radios in result.radios {
    radios.size > rounds and every n, set in radios {
      set.sockets.size == set.model.valves
        and set.model.valves == if n == 0 { 2 } else if n < 3 { 3 } else { 4 }
    }
  }

  boxes = List.filled_by(repairers * (rounds + 1), n => draw_box(edit rng, n, repairers))
  Deal {
    boxes,
    conditions: List.filled_by(boxes.size * box_size, _ => die[Random.below(die.size)]),
    radios: List.filled_by(
      repairers,
      _ => List.filled_by(rounds + 1, n => draw_radio(edit rng, n)),
    ),
  }
}

// Each repairer starts with a different kind from their neighbor's, to get trade going. After that
// nobody chooses what they find, or they could do as well without trading.
fn draw_box(edit rng: random.Rng, boxes_found: Size, repairers: Size) -> Kind {
  kinds = Kind.all
  kinds[if boxes_found < repairers { boxes_found % kinds.size } else { rng.below(kinds.size) }]
}

fn draw_radio(edit rng: random.Rng, radios_mended: Size) -> Radio {
  model = radio.model_after(radios_mended)
  Radio { model, sockets: rng.sample(Kind.all, model.valves).sorted_by(kind => Int(kind)) }
}
