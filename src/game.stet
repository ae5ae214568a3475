// One game, from the deal to the last round. Its secrets are private, and only get out as views,
// traces and events, each of which says who may see it, and in the reckoning once it's over.
part secrecy

import ./deal { Deal, box_size, rounds }
import ./market { Fate, Market, Sale, Seat, Valve }
import ./radio { Model, Radio, Symptom }
import ./refusal { Refusal, refusal }
import ./valve { Coins, Condition, Guarantee, Kind, ValveId, tag }

// This keeps a valve's travels, and the work of settling them, to a bounded size.
const max_purchases_per_round = 10

// Work at the bench, which takes a turn.
pub type Job = rummage | test(ValveId) | switch_on(List<ValveId>) | prove(ValveId) | pass

// Dealing, which anyone may do at any time.
pub type Trade = offer(ValveId, Coins, Guarantee) | withdraw(ValveId) | buy(code: Text)

// New terms get a new code, so a buyer never gets terms that they haven't seen.
pub data Offer {
  code: Text,
  seller: Seat,
  valve: ValveId,
  kind: Kind,
  price: Coins,
  guarantee: Guarantee,
}

// A valve's history so far, with its sales from first to last. It has the valve's condition only if
// whoever it's made for may know that.
pub data Travels {
  id: ValveId,
  kind: Kind,
  condition: Condition?,
  finder: Seat,
  holder: Seat,
  fate: Fate,
  sales: List<Sale>,
}

pub data Standing { seat: Seat, coins: Int, unpaid: Int, radios_mended: Int }

pub fn Standing.score(self) -> Int { @coins - @unpaid }

// What everyone is shown once the game is over. The standings have the best first.
pub data Reckoning { bad_valves: List<Travels>, standings: List<Standing> }

pub type Event =
  | round_began(Int)
  | rummaged(seat: Seat, kind: Kind, valves: List<ValveId>)
  | tested(seat: Seat)
  | read_meter(seat: Seat, valve: ValveId, condition: Condition)
  | switched_on(seat: Seat, model: Model, symptom: Symptom)
  | proved_good(seat: Seat, valve: ValveId)
  | proved_faulty(fault: Condition, travels: Travels)
  | settled(claims: List<Sale>, purses: List<Int>)
  | passed(seat: Seat)
  | offered(Offer)
  | withdrew(Offer)
  | sold(Offer, buyer: Seat)

pub fn Event.is_seen_by(self, viewer: Seat) -> Bool {
  if self is :read_meter(seat, _, _) { seat == viewer } else { true }
}

// A set of valves that didn't work together.
pub data Trial { valves: List<ValveId>, symptom: Symptom }

// A valve as one viewer knows it, with the sale that its holder got it by.
pub data Label {
  id: ValveId,
  kind: Kind,
  condition: Condition?,
  is_proved_good: Bool,
  last_sale: Sale?,
}

pub data Bench { coins: Int, owed: Int, unpaid: Int, radio: Radio, valves: List<Label> }

// All that one repairer may see. `trials` has those of theirs that involve a valve they still hold.
pub data View {
  viewer: Seat,
  round: Int,
  turn: Seat,
  benches: List<Bench>,
  trials: List<Trial>,
  offers: List<Offer>,
}

data Repairer {
  radios_mended: Size = 0,
  purchases_this_round: Size = 0,
  tested: Set<ValveId> = Set(),
  trials: List<Trial> = [],
}

pub type Game {
  luck: Deal,
  market: Market,
  repairers: List<Repairer>,
  proved_good: Set<ValveId> = Set(),
  offers: List<Offer> = [],
  offers_ever: Size = 0,
  pub readonly round: Int = 1,
  pub readonly turn: Seat = 0,
}
  claim @repairers.size == @market.purses.size
  claim @turn == 0 or @turn < @repairers.size

  // Each valve is in the condition that was drawn for it.
  claim every id, valve in @market.valves { @luck.conditions.get(id) == valve.condition }

  // No move changes a valve's condition, or touches a guarantee that has been settled.
  claim every method {
    @market.valves.size >= (old @market.valves).size
      and every id, valve in old @market.valves { @market.valves[id].condition == valve.condition }
  }
  claim every method {
    @market.sales.size >= (old @market.sales).size and every i, sale in old @market.sales {
      sale.stage is not :settled or @market.sales[i] == sale
    }
  }

  // An open offer is one that the valve's holder made, so accepting it can't sell another's valve.
  claim every offer in @offers { @market.holds(offer.seller, offer.valve) }

// Each repairer starts with one box of valves.
pub fn Game.new(take luck: Deal) -> Game {
  claim is_dealt(result, old luck, (old luck).radios.size)

  seats = luck.radios.size
  var game = Game { luck, market: Market.new(seats), repairers: List.filled(seats, Repairer {}) }
  for seat in 0..seats {
    invariant is_dealt(game, old luck, seat)

    _ = game.rummage(seat)
  }

  game
}

// Nothing has happened, except that the first repairers have each opened a box.
spec fn is_dealt(game: Game, luck: Deal, boxes: Int) -> Bool {
  spec seats = luck.radios.size
  game.luck == luck
    and game.round == 1
    and game.turn == 0
    and game.offers == []
    and game.offers_ever == 0
    and identical(game.proved_good, Set())
    and game.repairers.size == seats
    and every repairer in game.repairers { identical(repairer, Repairer {}) }
    and game.market.sales == []
    and every purse in game.market.purses { purse == market.starting_coins }
    and game.market.valves.size == boxes * box_size
    and every id, valve in game.market.valves {
      luck.boxes.get(id / box_size) == valve.kind
        and valve.finder == id / box_size
        and valve.holder == valve.finder
        and valve.fate is :in_hand
    }
}

pub fn Game.is_over(self) -> Bool { @round > rounds }

// ## Turns

pub fn Game.work(edit self, seat: Seat, job: Job) -> List<Event> {
  require not @is_over()

  // Nobody can take another's turn, or be stuck in their own.
  claim if seat != old @turn { fails } else if job is :pass { succeeds }
  claim if fails { identical(self, old self) }
  claim if succeeds {
    @turn == (seat + 1) % @repairers.size and @round == old @round + if @turn == 0 { 1 } else { 0 }
  }

  // I can always prove a fault in a valve of mine, and that claims on each guarantee it reaches.
  claim if seat == old @turn and job is :prove(id) and (old @market).holds(seat, id) {
    spec fault = old @market.valves[id].condition
    if fault is not :good {
      succeeds and @market.valves[id].fate is :condemned and every i, sale in @market.sales {
        if sale.valve == id {
          sale.claimed == market.passed_back(old @market.sales, id, fault, i)
        }
      }
    }
  }

  // Claims wait for the round's end, and none waits longer.
  claim @market.sales.size == (old @market.sales).size
  claim every i, sale in @market.sales {
    if @round > old @round {
      sale.stage is not :due
    } else {
      (sale.stage is :settled) == ((old @market.sales)[i].stage is :settled)
    }
  }

  // Only a radio that plays earns a fee.
  claim @market.fees_earned.size == (old @market.fees_earned).size
  claim every owner, fees in old @market.fees_earned {
    @market.fees_earned[owner]
      == fees + if succeeds and owner == seat { fee_for(old self, job) } else { 0 }
  }

  // A job makes no offer and no sale, and only uses up valves of the worker's that it names.
  claim every offer in @offers { (old @offers).has(offer) }
  claim every id, valve in old @market.valves {
    @market.valves[id] == valve
      or (valve.holder == seat and uses_up(job, id) and @market.valves[id].holder == seat)
  }

  // It costs nobody a coin, except what they pay on their guarantees if it ends the round.
  claim @market.purses.size == (old @market.purses).size
  claim every owner, purse in old @market.purses {
    @market.purses[owner] >= purse - (@market.paid_by(owner) - (old @market).paid_by(owner))
  }

  if seat != @turn { fail refusal("It isn't your turn.") }
  events: List<Event> = match job {
    :rummage => [@rummage(seat)]
    :test(id) => @test(seat, id)
    :switch_on(ids) => [@switch_on(seat, ids)]
    :prove(id) => [@prove(seat, id)]
    :pass => [:passed(seat)]
  }

  // The job itself costs nothing and pays no claim. Saying so keeps the search short.
  prove every owner, purse in old @market.purses {
    @market.purses[owner] >= purse and @market.paid_by(owner) == (old @market).paid_by(owner)
  }

  events + @end_turn()
}

// What a job that's carried out earns for the repairer whose turn it is.
spec fn fee_for(game: Game, job: Job) -> Int {
  :switch_on(ids) = job else return 0
  plays = every id in ids { game.market.valves[id].condition is :good }
  mended = game.repairers[game.turn].radios_mended
  if plays { game.luck.radios[game.turn][mended].model.fee } else { 0 }
}

spec fn uses_up(job: Job, id: Int) -> Bool {
  match job {
    :switch_on(ids) => any named in ids { named == id }
    :prove(named) => named == id
    :rummage | :test(_) | :pass => false
  }
}

fn Game.end_turn(edit self) -> List<Event> {
  claim @market.fees_earned == old @market.fees_earned

  @turn = (@turn + 1) % @repairers.size
  if @turn == 0 { @end_round() } else { [] }
}

fn Game.end_round(edit self) -> List<Event> {
  var events = List<Event>()
  claims = @market.settle()
  if not claims.is_empty() { events.push(:settled(claims, @market.purses)) }

  for edit repairer in @repairers { repairer.purchases_this_round = 0 }

  @round += 1
  if not @is_over() { events.push(:round_began(@round)) }
  events
}

fn Game.check_holds(self, seat: Seat, id: ValveId) {
  if not @market.holds(seat, id) { fail not_held(id) }
}

fn not_held(id: ValveId) -> Refusal { refusal("You don't have {tag(id)}.") }

fn Game.rummage(edit self, seat: Seat) -> Event {
  first = @market.valves.size
  kind = @luck.boxes[first / box_size]
  conditions = @luck.conditions[first..first + box_size]
  :rummaged(seat, kind, conditions.map(condition => @market.add_valve(seat, kind, condition)))
}

// What a repairer has seen for certain of a valve's condition. A valve only leaves the game, fitted
// or scrapped, in a way that shows it to everyone.
fn Game.known_condition(self, seat: Seat, id: ValveId) -> Condition? {
  Valve { condition, fate, .. } = @market.valves[id]
  is_known = fate is not :in_hand or @proved_good.has(id) or @repairers[seat].tested.has(id)
  if is_known { condition } else { none }
}

fn Game.test(edit self, seat: Seat, id: ValveId) -> List<Event> {
  @check_holds(seat, id)
  if @known_condition(seat, id) is some(known) {
    fail refusal("You already know that {tag(id)} is {known}.")
  }

  @repairers[seat].tested.add(id)
  [:tested(seat), :read_meter(seat, id, @market.valves[id].condition)]
}

fn Game.radio_of(self, seat: Seat) -> Radio { @luck.radios[seat][@repairers[seat].radios_mended] }

// Why these valves can't go in the repairer's radio, if they can't.
fn Game.misfit(self, seat: Seat, ids: [ValveId]) -> Refusal? {
  if ids.first_where(id => not @market.holds(seat, id)) is some(id) { return not_held(id) }

  set = @radio_of(seat)
  if set.fits(ids.map(id => @market.valves[id].kind)) { return none }
  refusal("Your radio needs one of each: {valve.list_kinds(set.sockets)}.")
}

fn Game.switch_on(edit self, seat: Seat, ids: [ValveId]) -> Event {
  // Only a radio whose valves are all good earns its fee, and brings the next one in.
  spec plays = succeeds and every id in ids { old @market.valves[id].condition is :good }
  claim if plays {
    @repairers[seat].radios_mended == old @repairers[seat].radios_mended + 1
      and @market.fees_earned == (old @market.fees_earned).with_item_at(
        seat,
        old @market.fees_earned[seat] + (old self).radio_of(seat).model.fee,
      )
  } else {
    @market == old @market
  }

  if @misfit(seat, ids) is some(refused) { fail refused }

  set = @radio_of(seat)
  symptom = radio.symptom(ids.map(id => @market.valves[id].condition))
  if symptom is :plays {
    @market.deliver(seat, ids, set.model.fee)
    drop_offers(edit @offers, ids)
    @repairers[seat].radios_mended += 1
  } else {
    @repairers[seat].trials.push(Trial { valves: ids.sorted(), symptom })
  }

  :switched_on(seat, set.model, symptom)
}

fn Game.prove(edit self, seat: Seat, id: ValveId) -> Event {
  claim if (old @market).holds(seat, id) and old @market.valves[id].condition is not :good {
    succeeds and @market.valves[id].fate is :condemned
  }

  // It scraps no valve but that one, and only for its holder.
  claim @market.valves.size == (old @market.valves).size
  claim every other, valve in old @market.valves {
    @market.valves[other] == valve or (other == id and valve.holder == seat)
  }

  @check_holds(seat, id)
  condition = @market.valves[id].condition
  if condition is not :good {
    @market.condemn(id)
    drop_offers(edit @offers, [id])
    return :proved_faulty(condition, @travels(id, condition))
  }

  if not @proved_good.add(id) { fail refusal("{tag(id)} has already been proved good.") }
  :proved_good(seat, id)
}

// ## Trading

pub fn Game.trade(edit self, seat: Seat, request: Trade) -> Event {
  require not @is_over()

  claim if fails { identical(self, old self) }
  claim @turn == old @turn and @round == old @round

  // Nobody can make or withdraw an offer for another.
  claim every offer in @offers {
    (old @offers).has(offer)
      or (offer.seller == seat and request == :offer(offer.valve, offer.price, offer.guarantee))
  }

  claim every offer in old @offers {
    @offers.has(offer) or offer.seller == seat or not @market.holds(offer.seller, offer.valve)
  }

  // Only a purchase moves a valve or a coin, and it has the terms of the open offer that it names.
  claim if succeeds and request is :buy(code) {
    any offer in old @offers {
      offer.code == code and is_sale(old @market, @market, offer, seat)
    }
  } else {
    @market == old @market
  }

  match request {
    :offer(id, price, guarantee) => @offer(seat, id, price, guarantee)
    :withdraw(id) => {
      at = @offers.find_where(offer => offer.valve == id and offer.seller == seat)
        else fail refusal("You aren't offering {tag(id)}.")
      :withdrew(@offers.remove(at))
    }
    :buy(code) => @buy(seat, code)
  }
}

// The offer's valve and its price have changed hands, and nothing else has.
spec fn is_sale(before: Market, after: Market, offer: Offer, buyer: Seat) -> Bool {
  Offer { seller, valve: sold, price, guarantee, .. } = offer
  after.sales == before.sales + [Sale { valve: sold, seller, buyer, price, guarantee }]
    and after.valves.size == before.valves.size
    and after.purses.size == before.purses.size
    and every id, valve in before.valves {
      after.valves[id] == if id == sold { Valve { ..valve, holder: buyer } } else { valve }
    }
    and every seat, purse in before.purses {
      after.purses[seat]
        == if seat == buyer {
          purse - price
        } else if seat == seller {
          purse + price
        } else {
          purse
        }
    }
}

fn Game.offer(edit self, seller: Seat, id: ValveId, price: Coins, guarantee: Guarantee) -> Event {
  @check_holds(seller, id)
  kind = @market.valves[id].kind
  offer = Offer { code: offer_code(@offers_ever), seller, valve: id, kind, price, guarantee }
  @offers_ever += 1
  drop_offers(edit @offers, [id])
  @offers.push(offer)
  :offered(offer)
}

// A to Z, then AA and so on. They're letters so that nobody takes one for a valve's number.
fn offer_code(number: Size) -> Text {
  var code = "", rest: Int = number
  while rest >= 0 {
    code = "{Char('A' + u8(rest % 26))}{code}"
    rest = rest / 26 - 1
  }

  code
}

fn Game.buy(edit self, buyer: Seat, code: Str) -> Event {
  offer =
    @offers.first_where(open => open.code == code) else fail refusal("Offer {code} isn't open.")
  if offer.seller == buyer { fail refusal("That's your own offer.") }
  if offer.price > @market.purses[buyer] { fail refusal("You can't afford that.") }

  // Otherwise a debtor could empty their purse before the round's claims are settled.
  if offer.price > 0 and offer.price > @market.purses[buyer] - @market.owed_by(buyer) {
    fail refusal("You can't spend coins that are claimed from you.")
  }

  if @repairers[buyer].purchases_this_round >= max_purchases_per_round {
    fail refusal("You can buy only {max_purchases_per_round} valves in a round.")
  }

  @market.sell(offer.valve, buyer, offer.price, offer.guarantee)
  @repairers[buyer].purchases_this_round += 1
  drop_offers(edit @offers, [offer.valve])
  :sold(offer, buyer)
}

// An offer ends when it's replaced, or its valve leaves the seller's hands.
fn drop_offers(edit offers: List<Offer>, ids: [ValveId]) {
  offers.retain(offer => not ids.has(offer.valve))
}

// ## Looking

pub fn Game.view(self, viewer: Seat) -> View {
  View {
    viewer,
    round: @round,
    turn: @turn,
    offers: @offers,
    benches: List.filled_by(@repairers.size, seat => @bench(viewer, seat)),
    trials: @repairers[viewer].trials.filter(
      trial => trial.valves.any(id => @market.holds(viewer, id))
    ),
  }
}

fn Game.bench(self, viewer: Seat, seat: Seat) -> Bench {
  Bench {
    coins: @market.purses[seat],
    owed: @market.owed_by(seat),
    unpaid: @market.unpaid_by(seat),
    radio: @radio_of(seat),
    valves: @market.hand(seat).map(id => @label(viewer, id)),
  }
}

fn Game.label(self, viewer: Seat, id: ValveId) -> Label {
  require viewer < @repairers.size

  // A condition is shown only to someone who tested the valve, unless everyone has seen it. A bench
  // only lists valves that are in hand, where that takes a public proof.
  spec is_public = @proved_good.has(id) or @market.valves[id].fate is not :in_hand
  claim (result.condition is not none) == (@repairers[viewer].tested.has(id) or is_public)

  // The meter never lies.
  claim if result.condition is some(shown) { shown == @market.valves[id].condition }

  Label {
    id,
    kind: @market.valves[id].kind,
    condition: @known_condition(viewer, id),
    is_proved_good: @proved_good.has(id),
    last_sale: @market.sales.last_where(sale => sale.valve == id),
  }
}

pub fn Game.trace(self, viewer: Seat, id: ValveId) -> Travels {
  require viewer < @repairers.size

  // Any valve that has been found can be traced, and all its sales are shown, in order.
  claim succeeds == (id < @market.valves.size)
  claim if succeeds {
    result.sales == @market.sales.filter(sale => sale.valve == id)
  }

  claim if succeeds {
    spec valve = @market.valves[id]
    result.id == id
      and result.kind == valve.kind
      and result.finder == valve.finder
      and result.holder == valve.holder
      and result.fate == valve.fate
  }

  // Its condition is shown, and truly, just if the viewer tested it or everyone has seen it.
  claim if succeeds {
    spec valve = @market.valves[id]
    if @repairers[viewer].tested.has(id) or @proved_good.has(id) or valve.fate is not :in_hand {
      result.condition == valve.condition
    } else {
      result.condition is none
    }
  }

  if id >= @market.valves.size { fail refusal("There's no valve {tag(id)}.") }
  @travels(id, @known_condition(viewer, id))
}

pub fn Game.reckoning(self) -> Reckoning {
  // It reveals every bad valve, so nobody gets it while the game lasts.
  proved require @is_over()

  bad_valves = List
    .filled_by(@market.valves.size, id => ValveId(id))
    .filter(id => @market.valves[id].condition is not :good)
    .map(id => @travels(id, @market.valves[id].condition))
  standings = List.filled_by(@repairers.size, seat => Standing {
    seat,
    coins: @market.purses[seat],
    unpaid: @market.unpaid_by(seat),
    radios_mended: @repairers[seat].radios_mended,
  })

  Reckoning { bad_valves, standings: standings.sorted_by(standing => -standing.score()) }
}

// The caller says what may be shown of the condition, since the valve's own is a secret.
fn Game.travels(self, id: ValveId, condition: Condition?) -> Travels {
  Valve { kind, finder, holder, fate, .. } = @market.valves[id]
  sales = @market.sales.filter(sale => sale.valve == id)
  Travels { id, kind, condition, finder, holder, fate, sales }
}
