import random
import ./fixtures { Players, good, pass_on, rigged_deal }
import ./market { starting_coins }
import ./refusal { Refusal }
import ./valve { Promise, no_guarantee }

fn Game.pass_until(edit self, seat: Seat) {
  while @turn != seat { _ = @work(@turn, :pass) }
}

// ## Turns and jobs

test "turns go round the table, for fifteen rounds" {
  var game = Game(rigged_deal(2, []))
  expect game.work(1, :pass) fails Refusal { reason: "It isn't your turn." }
  for round in 1..=15 {
    expect game.work(0, :pass) == [:passed(0)]
    events = game.work(1, :pass)
    if round < 15 {
      expect events == [:passed(1), :round_began(round + 1)]
    } else {
      expect events == [:passed(1)]
    }
  }

  expect game.is_over() and game.reckoning() is Reckoning { bad_valves: [], standings: [_, _] }
}

test "only the tester sees what a test shows" {
  var game = Game(rigged_deal(2, [:good, :weak]))
  expect game.work(0, :test(3)) fails Refusal { reason: "You don't have #4." }
  events = game.work(0, :test(1))
  expect events.filter(event => event.is_seen_by(0)) == [:tested(0), :read_meter(0, 1, :weak)]
  expect events.filter(event => event.is_seen_by(1)) == [:tested(0)]

  game.pass_until(0)
  expect game.work(0, :test(1)) fails Refusal { reason: "You already know that #2 is weak." }
}

test "a radio shows its worst valve, and only one that plays is paid for" {
  (rectifier, mixer, symptom) = each(
    (Condition.good, Condition.good, Symptom.plays),
    (:good, :weak, :faint),
    (:weak, :weak, :faint),
    (:dead, :good, :silent),
    (:weak, :dead, :silent),
  )
  var game = Game(rigged_deal(2, [rectifier, :good, :good, :good, :good, :good, mixer]))
  expect game.work(0, :rummage) == [:rummaged(0, :mixer, [6, 7, 8])]
  game.pass_until(0)
  expect game.work(0, :switch_on([6, 0])) == [:switched_on(0, :bijou, symptom)]

  plays = symptom is :plays
  expect game.market.purses[0] == starting_coins + if plays { Model.bijou.fee } else { 0 }
  expect game.market.hand(0).size == if plays { 4 } else { 6 }
}

test "a radio takes exactly one valve for each socket" {
  var game = Game(rigged_deal(2, []))
  _ = game.work(0, :rummage)
  game.pass_until(0)
  sets: List<List<ValveId>> = [[], [0], [0, 0], [0, 1], [0, 6, 6], [0, 6, 7]]
  expect game.work(0, :switch_on(each(sets))) fails Refusal {
    reason: "Your radio needs one of each: rectifier, mixer.",
  }
}

test "a deal has enough valves for everyone to rummage in every round" (seed: Int) {
  var rng = random.new(seed)
  var game = Game(deal.draw(edit rng, 6))
  while not game.is_over() { _ = game.work(game.turn, :rummage) }

  expect game.market.valves.size == game.luck.conditions.size
  expect game.luck.radios.all(sets => sets.all(set => Set.of(set.sockets).size == set.model.valves))
}

test "a repairer's radios need 2, 3, 3 and then 4 valves, and pay more for more" {
  var rng = random.new(1)
  var luck = deal.draw(edit rng, 2)
  for edit condition in luck.conditions { condition = :good }
  for n, edit kind in luck.boxes { kind = Kind.all[n % 4] }

  // Seat 1 finds valves of every kind, and gives them to seat 0 as they're needed.
  var game = Game(luck), mended = List<(Int, Int)>()
  while not game.is_over() {
    before = game.market.purses[0]
    sockets = game.view(0).benches[0].radio.sockets
    ids = sockets
      .filter_map(
        kind => game.market.valves.find_where(
          valve => valve.kind == kind and valve.fate is :in_hand
        )
      )
      .map(id => ValveId(id))
    if ids.size == sockets.size {
      for id in ids {
        if game.market.holds(1, id) { pass_on(edit game, id, 0, 0, no_guarantee) }
      }

      _ = game.work(0, :switch_on(ids))
      mended.push((ids.size, game.market.purses[0] - before))
    } else {
      _ = game.work(0, :rummage)
    }

    _ = game.work(1, :rummage)
  }

  expect mended[..6] == [(2, 12), (3, 22), (3, 22), (4, 34), (4, 34), (4, 34)]
  expect game.view(1).benches[1].radio.sockets.size == 2
}

// ## Trading

expect [0, 25, 26, 27, 701, 702].map(n => offer_code(Size(n)))
  == ["A", "Z", "AA", "AB", "ZZ", "AAA"]

test "a sale takes no turn, and doesn't pass on what the seller knew" {
  var game = Game(rigged_deal(2, [:dead]))
  _ = game.work(0, :test(0))
  pass_on(edit game, 0, 1, starting_coins, no_guarantee)
  expect game.turn == 1 and game.market.purses == [2 * starting_coins, 0]
  expect game.label(0, 0).condition == :dead and game.label(1, 0).condition is none
  expect pass_on(edit game, 1, 1, 1, no_guarantee) fails Refusal {
    reason: "You can't afford that.",
  }
}

test "an offer ends when it's replaced, withdrawn or taken, or its valve is used" {
  var game = Game(rigged_deal(3, []))
  pass_on(edit game, 3, 0, 0, no_guarantee)
  _ = game.trade(0, :offer(0, 1, no_guarantee))
  match each(0..4) {
    0 => _ = game.trade(0, :offer(0, 9, no_guarantee))
    1 => _ = game.trade(0, :withdraw(0))
    2 => _ = game.work(0, :switch_on([0, 3]))
    else => {
      _ = game.trade(2, :buy("B"))
      pass_on(edit game, 0, 0, 0, no_guarantee)
    }
  }

  expect game.trade(1, :buy("B")) fails Refusal { reason: "Offer B isn't open." }
}

test "only a valve's holder can offer or withdraw it, and only another can buy it" {
  var game = Game(rigged_deal(2, []))
  _ = game.trade(0, :offer(0, 1, no_guarantee))
  expect game.trade(1, :offer(0, 0, no_guarantee)) fails Refusal { reason: "You don't have #1." }
  expect game.trade(1, :withdraw(0)) fails Refusal { reason: "You aren't offering #1." }
  expect game.trade(0, :buy("A")) fails Refusal { reason: "That's your own offer." }
}

test "withdrawing one offer leaves the seller's others open" {
  var game = Game(rigged_deal(2, []))
  for id in 0..3 { _ = game.trade(0, :offer(id, 1, no_guarantee)) }

  _ = game.trade(0, :withdraw(1))
  expect game.offers.map(offer => offer.code) == ["A", "C"]
}

test "a repairer can buy ten valves in each round" {
  var game = Game(rigged_deal(2, []))
  for sale in 1..=20 { pass_on(edit game, 0, sale % 2, 0, no_guarantee) }

  expect pass_on(edit game, 0, 1, 0, no_guarantee) fails Refusal {
    reason: "You can buy only 10 valves in a round.",
  }

  for seat in 0..2 { _ = game.work(seat, :pass) }

  pass_on(edit game, 0, 1, 0, no_guarantee)
}

// ## Proving

test "a valve that's proved good is known to all, and claims nothing" {
  var game = Game(rigged_deal(2, []))
  pass_on(edit game, 3, 0, 2, good(9))
  expect game.work(0, :prove(3)) == [:proved_good(0, 3)]
  expect game.label(1, 3).condition == :good
  expect game.work(1, :pass) == [:passed(1), :round_began(2)]
  expect game.work(0, :prove(3)) fails Refusal { reason: "#4 has already been proved good." }
}

test "a proved fault is paid for when the round ends, and the valve is gone" {
  var game = Game(rigged_deal(3, [:weak]))
  pass_on(edit game, 0, 2, 0, good(5))
  pass_on(edit game, 0, 1, 0, good(8))
  game.pass_until(1)
  _ = game.trade(1, :offer(0, 1, no_guarantee))
  _ = game.work(1, :prove(0))
  expect game.offers == [] and game.market.purses == [15, 15, 15]

  expect game.work(2, :pass) is [:passed(2), :settled(_, purses), :round_began(2)]
    and purses == [10, 23, 12]
  game.pass_until(1)
  expect game.work(1, :prove(0)) fails Refusal { reason: "You don't have #1." }
}

test "a fault that's proved on the very last turn is still paid for" {
  var game = Game(rigged_deal(2, [:dead]))
  pass_on(edit game, 0, 1, 0, good(5))
  while game.round < rounds or game.turn == 0 { _ = game.work(game.turn, :pass) }

  _ = game.work(1, :prove(0))
  expect game.is_over() and game.market.purses == [10, 20]
}

test "a debtor can't spend what's claimed from them" {
  var game = Game(rigged_deal(2, [:good, :good, :good, :dead]))
  pass_on(edit game, 3, 0, 0, good(12))
  _ = game.work(0, :prove(3))
  expect pass_on(edit game, 0, 1, 4, no_guarantee) fails Refusal {
    reason: "You can't spend coins that are claimed from you.",
  }

  pass_on(edit game, 0, 1, 3, no_guarantee)
}

test "a debtor who owes more than they have can still take a gift" {
  var game = Game(rigged_deal(2, [:good, :good, :good, :dead]))
  pass_on(edit game, 3, 0, 0, good(99))
  _ = game.work(0, :prove(3))
  pass_on(edit game, 0, 1, 0, no_guarantee)
  expect game.market.holds(1, 0)
}

// ## Tracing

test "a trace shows a tested condition only to its tester, even once it's sold" {
  condition = each(Condition.all)
  var game = Game(rigged_deal(3, [condition]))
  expect game.trace(0, 0).condition is none

  _ = game.work(0, :test(0))
  pass_on(edit game, 0, 1, 2, good(9))
  expect List.filled_by(3, viewer => game.trace(viewer, 0).condition) == [condition, none, none]
}

test "a trace doesn't show which valves were in a radio that failed" {
  var game = Game(rigged_deal(2, [:dead]))
  pass_on(edit game, 3, 0, 0, no_guarantee)
  before = copy game
  _ = game.work(0, :switch_on([0, 3]))
  (viewer, id) = (each(0..2), each(0..6))
  expect game.trace(viewer, id) == before.trace(viewer, id)
}

// ## Whole games

type Move = job(Job) | sale(ValveId, Seat, Coins, Guarantee)

// A move by the player whose turn it is. It's often allowed, and doesn't depend on any secret.
fn random_move(edit rng: random.Rng, game: Game) -> Move {
  hand = game.market.hand(game.turn)
  id = rng.choice(hand) else return :job(:rummage)
  match rng.below(12) {
    0 => :job(:rummage)
    1 => :job(:test(id))
    2 => {
      sockets = game.radio_of(game.turn).sockets
      :job(
        :switch_on(
          sockets.filter_map(
            kind => hand.first_where(held => game.market.valves[held].kind == kind)
          )
        )
      )
    }
    3 | 4 => :job(:prove(id))
    else => {
      guarantee = Guarantee {
        promise: Promise.all[min(rng.below(6), 2)],
        limit: Coins(rng.below(40)),
      }

      :sale(id, Seat(rng.below(game.repairers.size)), Coins(rng.below(8)), guarantee)
    }
  }
}

// A move that's refused has no events.
fn Game.play(edit self, move: Move) -> List<Event> {
  match move {
    :job(job) => @work(@turn, job) catch _ { [] }
    :sale(id, buyer, price, guarantee) => {
      offered = @trade(@turn, :offer(id, price, guarantee)) catch _ { return [] }
      :offered(offer) = offered else panic("an offer is announced")
      [offered, @trade(buyer, :buy(offer.code)) catch _ { return [offered] }]
    }
  }
}

test "an onlooker's own books agree with the game's" (seed: Int, players: Players) {
  var rng = random.new(seed)
  luck = deal.draw(edit rng, players)
  var game = Game(luck)
  var purses = List.filled(players, starting_coins), bad_debts = List.filled(players, 0)
  var sales = List<(Offer, Seat)>(), due = List<(Seat, Seat, Int)>()
  while not game.is_over() {
    for event in game.play(random_move(edit rng, game)) {
      match event {
        :sold(offer, buyer) => {
          purses[buyer] -= offer.price
          purses[offer.seller] += offer.price
          sales.push((offer, buyer))
        }
        :switched_on(seat, model, :plays) => purses[seat] += model.fee
        :proved_faulty(_, travels) => {
          expect_every_sale(travels, sales)
          fault = luck.conditions[travels.id]
          var amount = 99, claimant = travels.holder
          for (offer, buyer) in reverse sales.filter(sale => sale.0.valve == travels.id) {
            promise = offer.guarantee.promise
            amount = min(amount, Int(offer.guarantee.limit))
            if amount == 0 or promise is :as_is or (promise is :alive and fault is :weak) { break }
            expect buyer == claimant
            due.push((offer.seller, buyer, amount))
            claimant = offer.seller
          }
        }
        :settled(claims, after) => {
          expect claims.map(sale => (sale.seller, sale.buyer, Int(sale.claimed))).sorted()
            == due.sorted()
          due.clear()
          for sale in claims {
            purses[sale.seller] -= sale.paid
            purses[sale.buyer] += sale.paid
            bad_debts[sale.seller] += sale.claimed - sale.paid
          }

          expect purses == after
        }
        :round_began(_) => expect due.is_empty()
        else => {}
      }
    }

    for seat, bench in game.view(0).benches {
      expect bench.coins == purses[seat] and bench.unpaid == bad_debts[seat]
      expect bench.owed == due.filter(debt => debt.0 == seat).sum(debt => debt.2)
      for label in bench.valves {
        latest = sales.last_where(sale => sale.0.valve == label.id)
        expect label.last_sale.map(sale => (sale.seller, sale.guarantee))
          == latest.map(((offer, _)) => (offer.seller, offer.guarantee))
      }
    }
  }

  Reckoning { bad_valves, standings } = game.reckoning()
  expect due.is_empty()
  expect standings.all(each => each.score() == purses[each.seat] - bad_debts[each.seat])
  expect standings.map(each => -each.score()).is_sorted()
  for travels in bad_valves { expect_every_sale(travels, sales) }

  found = luck.conditions[..game.market.valves.size]
  expect bad_valves.map(travels => travels.condition)
    == found.filter(condition => condition is not :good).map(condition => some(condition))
}

// Its travels list every sale of the valve that was announced, in order.
fn expect_every_sale(travels: Travels, announced: [(Offer, Seat)]) {
  expect travels.sales.map(sale => (sale.seller, sale.buyer, sale.price, sale.guarantee))
    == announced
      .filter(sale => sale.0.valve == travels.id)
      .map(((offer, buyer)) => (offer.seller, buyer, offer.price, offer.guarantee))
}

// Brings an onlooker's own traces up to date with one of a move's events.
fn take_notes(edit notes: List<Travels>, move: Move, what: Event) {
  match what {
    :rummaged(seat, kind, ids) => {
      for id in ids {
        notes.push(Travels {
          id,
          kind,
          condition: none,
          finder: seat,
          holder: seat,
          fate: :in_hand,
          sales: [],
        })
      }
    }
    :sold(Offer { seller, valve: id, price, guarantee, .. }, buyer) => {
      notes[id].holder = buyer
      notes[id].sales.push(Sale { valve: id, seller, buyer, price, guarantee })
    }
    :read_meter(_, id, condition) => notes[id].condition = condition
    :proved_good(_, id) => notes[id].condition = :good
    :switched_on(_, _, :plays) => {
      :job(:switch_on(ids)) = move else panic("only switching on plays a radio")
      for id in ids {
        notes[id] = Travels { ..notes[id], condition: :good, fate: :fitted }
      }
    }
    :proved_faulty(fault, Travels { id, condition, sales, .. }) => {
      expect condition == fault
      notes[id] = Travels { ..notes[id], condition: fault, fate: :condemned }
      for i, edit sale in notes[id].sales {
        sale = Sale { ..sale, stage: sales[i].stage, claimed: sales[i].claimed }
      }
    }
    :settled(claims, _) => {
      for payment in claims {
        edit sale = notes[payment.valve].sales.first_where(sale => sale.stage is :due)
          else panic("a payment follows a claim")
        sale = Sale { ..sale, stage: :settled, paid: payment.paid }
      }
    }
    else => {}
  }
}

test "a trace has all that its viewer was told of the valve, and no more" (
  seed: Int,
  players: Players,
) {
  var rng = random.new(seed)
  luck = deal.draw(edit rng, players)
  viewer = Seat(rng.below(players))
  var game = Game(luck), notes = List<Travels>()
  for seat in 0..players {
    ids = List.filled_by(box_size, i => ValveId(seat * box_size + i))
    take_notes(edit notes, :job(:rummage), :rummaged(seat, luck.boxes[seat], ids))
  }

  while not game.is_over() {
    for note in notes { expect game.trace(viewer, note.id) == note }

    expect game.trace(viewer, notes.size) fails Refusal {
      reason: "There's no valve #{notes.size + 1}.",
    }

    move = random_move(edit rng, game)
    for event in game.play(move) {
      if event.is_seen_by(viewer) { take_notes(edit notes, move, event) }
    }
  }
}

// What an event is meant to give away about a condition.
fn finding(event: Event) -> Text {
  match event {
    :read_meter(_, _, condition) => condition.name
    :switched_on(_, _, symptom) => symptom.name
    :proved_good(_, _) => "good"
    :proved_faulty(fault, _) => fault.name
    else => ""
  }
}

test "two games that differ in one valve look the same until it's found out" (
  seed: Int,
  players: Players,
) {
  var rng = random.new(seed)
  luck = deal.draw(edit rng, players)
  var other_luck = copy luck
  changed = rng.below(players * box_size * 2)
  other_luck.conditions[changed] =
    Condition.all[(Int(luck.conditions[changed]) + 1 + rng.below(2)) % 3]
  viewer = Seat(rng.below(players))

  var game = Game(luck), other = Game(other_luck)
  while not game.is_over() {
    expect game.view(viewer) == other.view(viewer)
    move = random_move(edit rng, game)
    is_own_move = game.turn == viewer
    seen = game.play(move).filter(event => event.is_seen_by(viewer))
    other_seen = other.play(move).filter(event => event.is_seen_by(viewer))
    may_find_out = match move {
      :job(:test(id)) => id == changed and is_own_move
      :job(:prove(id)) => id == changed
      :job(:switch_on(ids)) => ids.has(changed)
      else => false
    }

    if may_find_out and seen.map(finding) != other_seen.map(finding) { return }
    expect seen == other_seen
  }

  // The reckoning then tells them apart, unless that valve was never found.
  expect (game.reckoning() == other.reckoning()) == (changed >= game.market.valves.size)
}
