// One game, from the deal to the last round. Its secrets are private, and only get out as views
// and as events, each of which says who may see it.
import ./deal { Deal, box_size, rounds }
import ./market { Market, Seat }
import ./radio { Model, Radio, Symptom }
import ./refusal { refusal }
import ./valve { Condition, Kind, ValveId, tag }

// Work at the bench, which takes a turn.
pub type Job = rummage(Kind) | test(ValveId) | switch_on(List<ValveId>) | pass

pub type Event =
  | round_began(Int)
  | rummaged(seat: Seat, kind: Kind, valves: List<ValveId>)
  | tested(seat: Seat)
  | read_meter(seat: Seat, valve: ValveId, condition: Condition)
  | switched_on(seat: Seat, model: Model, symptom: Symptom)
  | passed(seat: Seat)
  | ended

pub fn Event.is_seen_by(self, viewer: Seat) -> Bool {
  if self is :read_meter(seat, _, _) { seat == viewer } else { true }
}

// A set of valves that didn't work together.
pub data Trial { valves: List<ValveId>, symptom: Symptom }

// A valve as one viewer knows it.
pub data Label { id: ValveId, kind: Kind, condition: Condition? }

pub data Bench { coins: Int, radio: Radio, valves: List<Label> }

// All that one repairer may see. `trials` has those of theirs that involve a valve they still hold.
pub data View { viewer: Seat, round: Int, turn: Seat, benches: List<Bench>, trials: List<Trial> }

data Repairer { radios_mended: Size = 0, tested: Set<ValveId> = Set(), trials: List<Trial> = [] }

pub type Game {
  luck: Deal,
  market: Market,
  repairers: List<Repairer>,
  pub readonly round: Int = 1,
  pub readonly turn: Seat = 0,
}

// Each repairer starts with a box of a different kind from their neighbor's, to get trade going.
pub fn Game.new(take luck: Deal) -> Game {
  seats = luck.radios.size
  var game = Game { luck, market: Market.new(seats), repairers: List.filled(seats, Repairer {}) }
  for seat in 0..seats { _ = game.open_box(seat, Kind.all[seat % Kind.all.size]) }

  game
}

pub fn Game.is_over(self) -> Bool { @round > rounds }

// ## Turns

pub fn Game.work(edit self, seat: Seat, job: Job) -> List<Event> {
  require not @is_over()

  // Nobody can take another's turn.
  claim if seat != old @turn { fails }

  if seat != @turn { fail refusal("It isn't your turn.") }
  events: List<Event> = match job {
    :rummage(kind) => [:rummaged(seat, kind, @open_box(seat, kind))]
    :test(id) => @test(seat, id)
    :switch_on(ids) => [@switch_on(seat, ids)]
    :pass => [:passed(seat)]
  }

  events + @end_turn()
}

fn Game.end_turn(edit self) -> List<Event> {
  @turn = (@turn + 1) % @repairers.size
  if @turn != 0 { return [] }

  @round += 1
  [if @is_over() { :ended } else { :round_began(@round) }]
}

fn Game.check_holds(self, seat: Seat, id: ValveId) {
  if not @market.holds(seat, id) { fail refusal("You don't have {tag(id)}.") }
}

fn Game.open_box(edit self, seat: Seat, kind: Kind) -> List<ValveId> {
  List.filled_by(
    box_size,
    _ => @market.add_valve(seat, kind, @luck.conditions[@market.valves.size]),
  )
}

// What a repairer has seen for certain of a valve's condition.
fn Game.known_condition(self, seat: Seat, id: ValveId) -> Condition? {
  if @repairers[seat].tested.has(id) { @market.valves[id].condition } else { none }
}

fn Game.test(edit self, seat: Seat, id: ValveId) -> List<Event> {
  @check_holds(seat, id)
  if @known_condition(seat, id) is some(known) {
    fail refusal("You already know that {tag(id)} is {known}.")
  }

  @repairers[seat].tested.add(id)
  [:tested(seat), :read_meter(seat, id, @market.valves[id].condition)]
}

fn Game.radio_of(self, seat: Seat) -> Radio { @luck.radios[seat][@repairers[seat].radios_mended] }

fn Game.switch_on(edit self, seat: Seat, ids: [ValveId]) -> Event {
  for id in ids { @check_holds(seat, id) }

  set = @radio_of(seat)
  if not set.fits(ids.map(id => @market.valves[id].kind)) {
    fail refusal("Your radio needs one of each: {valve.list_kinds(set.sockets)}.")
  }

  symptom = radio.symptom(ids.map(id => @market.valves[id].condition))
  if symptom is :plays {
    @market.deliver(seat, ids, set.model.fee)
    @repairers[seat].radios_mended += 1
  } else {
    @repairers[seat].trials.push(Trial { valves: ids.sorted(), symptom })
  }

  :switched_on(seat, set.model, symptom)
}

// ## Looking

pub fn Game.view(self, viewer: Seat) -> View {
  View {
    viewer,
    round: @round,
    turn: @turn,
    benches: List.filled_by(@repairers.size, seat => @bench(viewer, seat)),
    trials: @repairers[viewer].trials.filter(
      trial => trial.valves.any(id => @market.holds(viewer, id))
    ),
  }
}

fn Game.bench(self, viewer: Seat, seat: Seat) -> Bench {
  Bench {
    coins: @market.purses[seat],
    radio: @radio_of(seat),
    valves: @market.hand(seat).map(id => @label(viewer, id)),
  }
}

fn Game.label(self, viewer: Seat, id: ValveId) -> Label {
  Label { id, kind: @market.valves[id].kind, condition: @known_condition(viewer, id) }
}
