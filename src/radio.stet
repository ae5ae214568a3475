// The radios that customers bring in, and how they sound.
import ./valve { Condition, Kind }

pub table Model | title: Str       | valves: Size | fee: Size {
  bijou         | "Bijou Two"      | 2            | 12
  fireside      | "Fireside Three" | 3            | 22
  empire        | "Empire Four"    | 4            | 34
}

// It needs one valve of each kind in `sockets`.
pub data Radio { model: Model, sockets: List<Kind> }

pub type Symptom = plays | faint | silent

// Every repairer is brought the same models in the same order, so only the sockets are luck.
pub table model_after(radios_mended: Size) -> Model {
  0     => :bijou
  1..=2 => :fireside
  else  => :empire
}

pub fn Radio.fits(self, kinds: [Kind]) -> Bool {
  kinds.size == @sockets.size and @sockets.all(socket => kinds.has(socket))
}

// The worst valve decides the symptom, which doesn't say which one it is or how many are bad.
pub fn symptom(conditions: [Condition]) -> Symptom {
  claim (result is :plays) == every condition in conditions { condition is :good }
  claim (result is :silent) == any condition in conditions { condition is :dead }

  if conditions.has(:dead) { :silent } else if conditions.has(:weak) { :faint } else { :plays }
}
