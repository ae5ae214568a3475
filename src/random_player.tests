// Makes up moves for generated games, going by what one seat sees.
import random
import ./game { View }
import ./valve { ValveId }

pub type Act = send(Text) | drop_and_rejoin | keep_quiet

// What a player does in each of two games, and the valves that it names in each.
pub data Twin { acts: [Act; 2], valves: [List<ValveId>; 2] }

const terms: List<Text> = ["", "alive 9", "good 9", "good 60"]

fn in_both(act: Act) -> Twin { Twin { acts: [act, act], valves: [[], []] } }

fn naming(verb: Str, valves: [List<ValveId>; 2], rest: Str = "") -> Twin {
  acts = valves.map(ids => Act.send("{verb} {ids.map(id => "{id + 1}").join(" ")} {rest}"))
  Twin { acts: [acts[0], acts[1]], valves }
}

// It's usually one of the viewer's own, and otherwise anybody's, or one that hasn't been found.
fn random_valve(edit rng: random.Rng, view: View) -> ValveId {
  own = rng.choice(view.benches[view.viewer].valves.map(label => label.id))
  if own is some(id) and rng.chance(0.7) { id } else { ValveId(rng.below(40)) }
}

fn random_set(edit rng: random.Rng, view: View) -> List<ValveId> {
  bench = view.benches[view.viewer]
  bench.radio.sockets.map(kind => {
    fitting = bench.valves.filter(label => label.kind == kind).map(label => label.id)
    rng.choice(fitting) else random_valve(edit rng, view)
  })
}

// If `may_differ` is set, a test or a radio may have different valves in the two games.
pub fn random_twin(edit rng: random.Rng, view: View, may_differ: Bool) -> Twin {
  id = random_valve(edit rng, view)
  match rng.below(20) {
    0..=2 => naming("test", [[id], [if may_differ { random_valve(edit rng, view) } else { id }]])
    3..=6 => {
      set = random_set(edit rng, view)
      naming("switch", [set, if may_differ { random_set(edit rng, view) } else { set }])
    }
    7..=8 => naming("prove", [[id], [id]])
    9..=11 => naming("sell", [[id], [id]], "for {rng.below(9)} {rng.choice(terms) else ""}")
    12 => naming("withdraw", [[id], [id]])
    13..=15 => in_both(:send("buy {rng.choice(view.offers)?.code else "A"}"))
    16 => in_both(:send("rummage"))
    17 => in_both(:send("look"))
    18 => in_both(:drop_and_rejoin)
    else => in_both(if rng.chance(0.5) { :send("pass") } else { :keep_quiet })
  }
}

// A person's random command, with many offers on or near the terms that robots buy on.
pub fn random_line(edit rng: random.Rng, view: View) -> Text {
  if rng.chance(0.4) {
    id = random_valve(edit rng, view)
    return "sell {id + 1} for {rng.below(6)} good {[9, 10, 10, 40][rng.below(4)]}"
  }

  if random_twin(edit rng, view, false).acts[0] is :send(line) { line } else { "pass" }
}
