// How a robot plays. It's given only its seat's view, and remembers nothing, so it knows no more
// than a person in that seat would.
import ./game { Job, Label, Offer, Trade, View }
import ./valve { Coins, Guarantee, Kind, ValveId }

// The terms that it sells on, which are also the worst that it buys on.
pub const price: Coins = 4
pub const guarantee: Guarantee = Guarantee { promise: :good, limit: 10 }

// After this round, it only buys what its radio lacks.
pub const last_dealing_round = 12

// One valve of each kind that its radio needs, if it has any. One that it has tried comes first, so
// that it finds a fault and doesn't sell it on.
fn kept_valves(view: View) -> List<Label> {
  bench = view.benches[view.viewer]
  bench.radio.sockets.filter_map(
    kind => bench.valves
      .filter(label => label.kind == kind)
      .min_by(label => (not has_tried(view, label), label.id))
  )
}

fn has_tried(view: View, label: Label) -> Bool {
  view.trials.any(trial => trial.valves.has(label.id))
}

// Of the valves of this kind that it doesn't keep, the lowest numbered.
fn first_spare(view: View, kind: Kind) -> ValveId? {
  claim if result is some(id) {
    any label in view.benches[view.viewer].valves { label.id == id and label.kind == kind }
  }

  kept = kept_valves(view).map(label => label.id)
  view.benches[view.viewer].valves
    .filter(label => label.kind == kind and not kept.has(label.id))
    .map(label => label.id)
    .min()
}

// The offers that it accepts, in order. There are at most five, so the round's limit is never met.
pub fn purchases(view: View) -> List<Offer> uses nothing {
  // It only takes others' open offers on its terms, and none of them twice.
  claim every offer in result {
    view.offers.has(offer)
      and offer.seller != view.viewer
      and offer.price <= 4
      and offer.guarantee.promise is :good
      and offer.guarantee.limit >= 10
  }

  claim every i, offer in result { not result[..i].has(offer) }

  // It never spends coins that it hasn't got, or that are claimed from it.
  claim result.sum(offer => Int(offer.price))
    <= max(view.benches[view.viewer].coins - view.benches[view.viewer].owed, 0)

  bench = view.benches[view.viewer]
  var chosen = List<Offer>()
  for kind in bench.radio.sockets {
    if bench.valves.any(label => label.kind == kind) { continue }
    if best_offer(view, chosen, [kind]) is some(offer) { chosen.push(offer) }
  }

  // It keeps all of those, so they don't change its spares.
  if view.round <= last_dealing_round {
    kinds = Kind.all.filter(kind => first_spare(view, kind) is none)
    if best_offer(view, chosen, kinds) is some(offer) { chosen.push(offer) }
  }

  chosen
}

// The cheapest that suits, once it has bought those in `chosen`. A tie goes to the oldest, since
// offers are listed in the order that they were made.
fn best_offer(view: View, chosen: [Offer], kinds: [Kind]) -> Offer? {
  bench = view.benches[view.viewer]
  spendable = bench.coins - bench.owed - chosen.sum(offer => Int(offer.price))
  view.offers
    .filter(
      offer => offer.seller != view.viewer
        and not chosen.has(offer)
        and kinds.has(offer.kind)
        and has_fair_terms(offer)
        and (offer.price == 0 or offer.price <= spendable)
    )
    .min_by(offer => offer.price)
}

fn has_fair_terms(offer: Offer) -> Bool {
  offer.price <= price
    and offer.guarantee.promise == guarantee.promise
    and offer.guarantee.limit >= guarantee.limit
}

pub fn job(view: View) -> Job uses nothing {
  // It only proves a valve of its own that isn't proved good, and fills each socket from its hand.
  spec bench = view.benches[view.viewer]
  claim match result {
    :prove(id) => any label in bench.valves { label.id == id and not label.is_proved_good }
    :switch_on(ids) => ids.size == bench.radio.sockets.size and every i, id in ids {
      any label in bench.valves { label.id == id and label.kind == bench.radio.sockets[i] }
    }
    :rummage => true
    :test(_) | :pass => false
  }

  kept = kept_valves(view)
  ids = kept.map(label => label.id)
  if view.trials.any(trial => trial.valves.all(id => ids.has(id))) {
    // A fault in a valve that it bought can be claimed for.
    suspect = kept
        .filter(label => not label.is_proved_good)
        .min_by(label => (label.last_sale is none, label.id))
      else panic("valves that failed together can't all be proved good")
    return :prove(suspect.id)
  }

  if ids.size == view.benches[view.viewer].radio.sockets.size { :switch_on(ids) } else { :rummage }
}

// The trades that leave it offering just its first spare of each kind.
pub fn sales(view: View) -> List<Trade> uses nothing {
  // It only withdraws its own offers, and offers its own valves on its terms.
  claim every trade in result {
    match trade {
      :withdraw(id) => any offer in view.offers {
        offer.valve == id and offer.seller == view.viewer
      }
      :offer(id, asked, terms) => asked == 4
        and terms == Guarantee { promise: :good, limit: 10 }
        and any label in view.benches[view.viewer].valves { label.id == id }
      :buy(_) => false
    }
  }

  wanted = Kind.all.filter_map(kind => first_spare(view, kind)).sorted()
  open = view.offers.filter(offer => offer.seller == view.viewer).map(offer => offer.valve).sorted()
  open.filter(id => not wanted.has(id)).map(id => Trade.withdraw(id))
    + wanted.filter(id => not open.has(id)).map(id => Trade.offer(id, price, guarantee))
}
