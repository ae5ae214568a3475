// A plain robot, written from the rules alone. It remembers what it has done, looks again after
// each move, and asks the game what it's allowed to buy.
import ./game { Event, Game, Label }
import ./market { Seat }
import ./valve { Guarantee, Kind, ValveId }

pub data ModelRobot {
  seat: Seat,
  failed_sets: List<List<ValveId>> = [],
  bought: Set<ValveId> = Set(),
}

fn ModelRobot.needs(self, game: Game) -> List<Kind> {
  game.view(@seat).benches[@seat].radio.sockets
}

fn ModelRobot.hand(self, game: Game) -> List<Label> {
  game.view(@seat).benches[@seat].valves.sorted_by(label => label.id)
}

fn ModelRobot.kept(self, game: Game, kind: Kind) -> ValveId? {
  if not @needs(game).has(kind) { return none }
  ids = @hand(game).filter(label => label.kind == kind).map(label => label.id)
  ids.first_where(id => @failed_sets.any(set => set.has(id))) else ids.first()
}

fn ModelRobot.spares(self, game: Game, kind: Kind) -> List<ValveId> {
  kept = @kept(game, kind)
  @hand(game).filter(label => label.kind == kind and kept != label.id).map(label => label.id)
}

fn ModelRobot.buy_one(edit self, edit game: Game, kinds: [Kind]) -> List<Event> {
  offers = game.view(@seat).offers.sorted_by(offer => (offer.code.size, offer.code[..]))
  for price in 0..=4 {
    for offer in offers {
      if offer.price != price or not kinds.has(offer.kind) { continue }
      if offer.guarantee.promise is not :good or offer.guarantee.limit < 10 { continue }
      sold = game.trade(@seat, :buy(offer.code)) catch _ { continue }
      @bought.add(offer.valve)
      return [sold]
    }
  }

  []
}

fn ModelRobot.work(edit self, edit game: Game) -> List<Event> {
  kept = Kind.all.filter_map(kind => @kept(game, kind)).sorted()
  if @failed_sets.has(kept) {
    suspects = kept.filter(id => @bought.has(id)) + kept.filter(id => not @bought.has(id))
    for id in suspects {
      return game.work(@seat, :prove(id)) catch _ { continue }
    }

    panic("a set that failed has a bad valve")
  }

  if kept.size < @needs(game).size { return game.work(@seat, :rummage) }
  events = game.work(@seat, :switch_on(kept))
  if events[0] is not :switched_on(_, _, :plays) { @failed_sets.push(kept) }
  events
}

fn ModelRobot.sell(self, edit game: Game) -> List<Event> {
  var events = List<Event>()
  hand = @hand(game)
  for label in hand {
    if @spares(game, label.kind).first() == label.id { continue }
    events.push(game.trade(@seat, :withdraw(label.id)) catch _ { continue })
  }

  for label in hand {
    if @spares(game, label.kind).first() != label.id { continue }
    if game.view(@seat).offers.any(offer => offer.valve == label.id) { continue }
    events.push(game.trade(@seat, :offer(label.id, 4, Guarantee { promise: :good, limit: 10 })))
  }

  events
}

pub fn ModelRobot.take_turn(edit self, edit game: Game) -> List<Event> {
  var events = List<Event>()
  for kind in @needs(game) {
    if @kept(game, kind) is none { events += @buy_one(edit game, [kind]) }
  }

  if game.round <= 12 {
    kinds = Kind.all.filter(kind => @spares(game, kind).is_empty())
    events += @buy_one(edit game, kinds)
  }

  events += @work(edit game)
  if not game.is_over() { events += @sell(edit game) }
  events
}
