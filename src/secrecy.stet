// Proves that a game keeps its secrets, by playing two games that differ only in what one viewer
// mustn't know. They look alike when they're dealt, no view, trace or refusal tells them apart, and
// they still look alike after each move. Nothing calls this code.
part of game

// All else may differ: the other valves' conditions, those of valves that are yet to be found, and
// what the other repairers have tested or tried.
spec fn look_alike(a: Game, b: Game, viewer: Seat) -> Bool {
  a.round == b.round
    and a.turn == b.turn
    and a.offers == b.offers
    and a.offers_ever == b.offers_ever
    and identical(a.proved_good, b.proved_good)
    and a.luck.boxes == b.luck.boxes
    and a.luck.radios == b.luck.radios
    and a.market.purses == b.market.purses
    and a.market.sales == b.market.sales
    and viewer < a.repairers.size
    and a.repairers.size == b.repairers.size
    and identical(a.repairers[viewer], b.repairers[viewer])
    and every seat, repairer in a.repairers {
      repairer.radios_mended == b.repairers[seat].radios_mended
        and repairer.purchases_this_round == b.repairers[seat].purchases_this_round
    }
    and differ_only_in_condition(a.market.valves, b.market.valves)
    and every id in a.repairers[viewer].tested { has_same_condition(a, b, id) }
    and every id in a.proved_good { has_same_condition(a, b, id) }
    and every id, valve in a.market.valves {
      if valve.fate is :condemned { has_same_condition(a, b, id) }
    }
}

spec fn differ_only_in_condition(a: [Valve], b: [Valve]) -> Bool {
  a.size == b.size
    and every id, valve in a { b[id] == Valve { ..valve, condition: b[id].condition } }
}

spec fn has_same_condition(a: Game, b: Game, id: Int) -> Bool {
  a.market.valves.get(id) is some(one)
    and b.market.valves.get(id) is some(other)
    and one.condition == other.condition
}

pub proof fn a_deal_shows_no_secret(a: Deal, b: Deal, viewer: Seat) {
  require a.boxes == b.boxes, a.radios == b.radios, viewer < a.radios.size

  claim if Game(a) returns one and Game(b) returns other { look_alike(one, other, viewer) }
}

// ## Views

pub proof fn a_view_shows_no_secret(a: Game, b: Game, viewer: Seat) {
  require look_alike(a, b, viewer)

  claim if a.view(viewer) returns one and b.view(viewer) returns other { one == other }

  prove every seat in 0..a.repairers.size {
    if a.bench(viewer, seat) returns one and b.bench(viewer, seat) returns other { one == other }
  } by {
    same_bench(a, b, viewer, seat)
  }

  filter_same(
    a.repairers[viewer].trials,
    trial => trial.valves.any(id => a.market.holds(viewer, id)),
    trial => trial.valves.any(id => b.market.holds(viewer, id)),
  )
}

proof fn same_bench(a: Game, b: Game, viewer: Seat, seat: Seat) {
  require look_alike(a, b, viewer), seat < a.repairers.size

  claim if a.bench(viewer, seat) returns one and b.bench(viewer, seat) returns other {
    one == other
  }

  same_hand(a.market, b.market, seat)
  prove every id in 0..a.market.valves.size { a.label(viewer, id) == b.label(viewer, id) }
}

proof fn same_hand(a: Market, b: Market, seat: Seat) {
  require differ_only_in_condition(a.valves, b.valves)

  claim a.hand(seat) == b.hand(seat)

  filter_same(
    range_list(0, a.valves.size),
    id => a.valves[id].holder == seat and a.valves[id].fate is :in_hand,
    id => b.valves[id].holder == seat and b.valves[id].fate is :in_hand,
  )
}

// ## Traces, trades and refusals

type Outcome<T> = done(T) | refused(Refusal)

fn Game.try_trade(edit self, seat: Seat, request: Trade) -> Outcome<Event> {
  :done(@trade(seat, request) catch refused { return :refused(refused) })
}

fn Game.try_trace(self, viewer: Seat, id: ValveId) -> Outcome<Travels> {
  :done(@trace(viewer, id) catch refused { return :refused(refused) })
}

fn Game.try_work(edit self, seat: Seat, job: Job) -> Outcome<List<Event>> {
  :done(@work(seat, job) catch refused { return :refused(refused) })
}

// The viewer gets the same trace of any valve, or the same refusal.
pub proof fn a_trace_shows_no_secret(a: Game, b: Game, viewer: Seat, id: ValveId) {
  require look_alike(a, b, viewer)

  claim if a.try_trace(viewer, id) returns one and b.try_trace(viewer, id) returns other {
    one == other
  }
}

// Anybody's trade has the same event, or the same refusal.
pub fn a_trade_shows_no_secret(
  edit a: Game,
  edit b: Game,
  viewer: Seat,
  seat: Seat,
  request: Trade,
) -> ProofOnly<Bool> fails nothing {
  proved require look_alike(a, b, viewer)

  claim result

  in_a = a.try_trade(seat, request)
  in_b = b.try_trade(seat, request)
  prove in_a == in_b
  prove if request is :withdraw(_) { look_alike(a, b, viewer) }
  prove if request is :offer(_, _, _) { look_alike(a, b, viewer) }
  prove a.offers == b.offers
  prove a.market.purses == b.market.purses
  prove a.market.sales == b.market.sales
  prove identical(a.repairers[viewer], b.repairers[viewer])
  proof_only(in_a == in_b and look_alike(a, b, viewer))
}

// The viewer's job is refused in both games, in the same words, or in neither. Another's refusal
// may differ, but only they are told of it, and it changes nothing.
pub fn a_refusal_shows_no_secret(
  edit a: Game,
  edit b: Game,
  viewer: Seat,
  job: Job,
) -> ProofOnly<Bool> fails nothing {
  proved require look_alike(a, b, viewer)

  claim result

  proof if job is :switch_on(ids) { same_misfit(a, b, viewer, ids) }
  in_a = a.try_work(viewer, job)
  in_b = b.try_work(viewer, job)
  spec same = if in_a is :refused(_) { in_a == in_b } else { in_b is :done(_) }
  prove if job is :rummage { same }
  prove if job is :test(_) { same }
  prove if job is :prove(_) { same }
  prove if job is :switch_on(_) { same }
  proof_only(same)
}

proof fn same_misfit(a: Game, b: Game, viewer: Seat, ids: [ValveId]) {
  require look_alike(a, b, viewer)

  claim if a.misfit(viewer, ids) returns one and b.misfit(viewer, ids) returns other {
    one == other
  }
}

// ## Jobs

// The jobs agree in all that the viewer is meant to learn from them. That's the result of their own
// test or of anybody's proof, and a radio's symptom. It isn't which valve another repairer tested,
// or which were in their radio unless it played.
spec fn have_same_finding(a: Game, b: Game, viewer: Seat, job_a: Job, job_b: Job) -> Bool {
  match (job_a, job_b) {
    (:test(one), :test(other)) =>
      a.turn != viewer or (one == other and has_same_condition(a, b, one))
    (:prove(one), :prove(other)) => one == other and has_same_condition(a, b, one)
    (:switch_on(ones), :switch_on(others)) => has_any(a, ones, :dead) == has_any(b, others, :dead)
      and is_all_good(a, ones) == is_all_good(b, others)
      and (ones == others or (a.turn != viewer and not is_all_good(a, ones)))
    else => job_a == job_b
  }
}

spec fn has_any(game: Game, ids: [ValveId], condition: Condition) -> Bool {
  any id in ids { game.market.valves.get(id)?.condition == condition }
}

spec fn is_all_good(game: Game, ids: [ValveId]) -> Bool {
  not has_any(game, ids, :dead) and not has_any(game, ids, :weak)
}

spec fn seen_by(events: [Event], viewer: Seat) -> [Event] {
  events.filter(event => event.is_seen_by(viewer))
}

// The viewer sees the same events.
pub fn a_job_shows_only_its_finding(
  edit a: Game,
  edit b: Game,
  viewer: Seat,
  job_a: Job,
  job_b: Job,
) -> ProofOnly<Bool> fails nothing {
  proved require look_alike(a, b, viewer), have_same_finding(a, b, viewer, job_a, job_b)

  claim result

  var replay_a = copy a, replay_b = copy b
  in_a = a.work(a.turn, job_a) catch _ { return proof_only(true) }
  in_b = b.work(b.turn, job_b) catch _ { return proof_only(true) }

  // Two whole turns are too much for one proof, so they're replayed in parts that each have a
  // claim.
  jobs = both_do_job(edit replay_a, edit replay_b, viewer, job_a, job_b) catch _ {
    return proof_only(false)
  }

  endings = both_end_turn(edit replay_a, edit replay_b, viewer)
  prove identical(a, replay_a) and identical(b, replay_b)
  prove in_a == jobs.0 + endings.0 and in_b == jobs.1 + endings.1
  proof_only(look_alike(a, b, viewer) and seen_by(in_a, viewer) == seen_by(in_b, viewer))
}

fn both_do_job(
  edit a: Game,
  edit b: Game,
  viewer: Seat,
  job_a: Job,
  job_b: Job,
) -> (List<Event>, List<Event>) {
  proved require look_alike(a, b, viewer), have_same_finding(a, b, viewer, job_a, job_b)

  claim if succeeds { look_alike(a, b, viewer) }
  claim if succeeds { seen_by(result.0, viewer) == seen_by(result.1, viewer) }

  (in_a, in_b): (Event, Event) = match (job_a, job_b) {
    (:rummage, _) => both_rummage(edit a, edit b, viewer)
    (:test(one), :test(other)) => return both_test(edit a, edit b, viewer, one, other)
    (:prove(id), _) => both_prove(edit a, edit b, viewer, id)
    (:switch_on(ones), :switch_on(others)) => both_switch_on(edit a, edit b, viewer, ones, others)
    else => (:passed(a.turn), :passed(b.turn))
  }

  ([in_a], [in_b])
}

fn both_rummage(edit a: Game, edit b: Game, viewer: Seat) -> (Event, Event) {
  proved require look_alike(a, b, viewer)

  claim look_alike(a, b, viewer) and result.0 == result.1

  (a.rummage(a.turn), b.rummage(b.turn))
}

fn both_test(
  edit a: Game,
  edit b: Game,
  viewer: Seat,
  one: ValveId,
  other: ValveId,
) -> (List<Event>, List<Event>) {
  proved require look_alike(a, b, viewer), have_same_finding(a, b, viewer, :test(one), :test(other))

  claim if succeeds {
    look_alike(a, b, viewer) and seen_by(result.0, viewer) == seen_by(result.1, viewer)
  }

  (a.test(a.turn, one), b.test(b.turn, other))
}

fn both_prove(edit a: Game, edit b: Game, viewer: Seat, id: ValveId) -> (Event, Event) {
  proved require look_alike(a, b, viewer), has_same_condition(a, b, id)

  claim if succeeds { look_alike(a, b, viewer) and result.0 == result.1 }

  events = (a.prove(a.turn, id), b.prove(b.turn, id))
  prove a.market.sales == b.market.sales
  prove a.offers == b.offers
  prove a.market.valves.size == (old a).market.valves.size
    and b.market.valves.size == a.market.valves.size
  prove differ_only_in_condition(a.market.valves, b.market.valves)
  events
}

fn both_switch_on(
  edit a: Game,
  edit b: Game,
  viewer: Seat,
  ones: [ValveId],
  others: [ValveId],
) -> (Event, Event) {
  proved require look_alike(a, b, viewer),
    have_same_finding(a, b, viewer, :switch_on(ones), :switch_on(others))

  claim if succeeds { look_alike(a, b, viewer) and result.0 == result.1 }

  events = (a.switch_on(a.turn, ones), b.switch_on(b.turn, others))
  prove events.0 == events.1
  prove a.offers == b.offers
  prove differ_only_in_condition(a.market.valves, b.market.valves)
  events
}

fn both_end_turn(edit a: Game, edit b: Game, viewer: Seat) -> (List<Event>, List<Event>) {
  proved require look_alike(a, b, viewer)

  claim look_alike(a, b, viewer)
  claim result.0 == result.1

  (a.end_turn(), b.end_turn())
}
