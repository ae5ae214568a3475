// Puts what players are shown into words. It's never given a game, so it can't let a secret slip.
import unicode
import ./command { Name }
import ./deal { box_size, rounds }
import ./game { Bench, Event, Label, Offer, Reckoning, Standing, Travels, View }
import ./market { Sale, starting_coins }
import ./radio { Model }
import ./robot
import ./valve { Condition, Guarantee, ValveId, list_kinds, tag }

fn tags(ids: [ValveId]) -> Text { ids.map(id => tag(id)).join(" ") }

fn coins(count: Int) -> Text { count.with_noun("coin", "coins") }

fn terms(guarantee: Guarantee) -> Text {
  if guarantee.promise is :as_is { return "as is" }
  "guaranteed {guarantee.promise} up to {guarantee.limit}"
}

fn goods(offer: Offer) -> Text {
  "{offer.kind} {tag(offer.valve)} for {offer.price}, {terms(offer.guarantee)}"
}

// Lines up the columns, and indents each row.
fn columns(rows: [List<Text>]) -> List<Text> {
  unicode.format_table(rows, []).lines().map(line => "  {line.trim_end()}")
}

pub fn rules() -> Text {
  fees = Model.all.map(model => "{model.fee} for {model.valves} valves").join(", ")
  """
    You mend radios for {rounds} rounds, starting with {starting_coins} coins. The richest wins.

    VALVES  Three in four are good, one in eight is weak and one in eight is dead.
            They all look alike, and a valve's condition never changes.
    RADIOS  Yours needs one valve of each kind that it lists. With a dead one it's
            silent, and with a weak one it's faint. If all are good it plays, and
            the customer takes it away, pays you and brings another.
            The fees are {fees}.
    TURNS   On your turn, do one job: rummage, test, switch, prove or pass.
            Rummaging finds {box_size} valves of one kind, maybe not the kind you need.
    TRADE   Sell and buy at any time, without using a turn. Choose your terms:
              sell 4 for 3             as is, with no comeback
              sell 4 for 5 alive 10    pays up to 10 if it's proved dead
              sell 4 for 7 good 10     pays up to 10 if it's proved weak or dead
    CLAIMS  A test is your secret, and claims nothing. A proof is public. If it
            finds a fault, the valve is scrapped and you claim the limit of your
            guarantee. Your seller passes the claim to their seller, up to that
            guarantee's limit, and so on back, until it meets a sale that didn't
            cover the fault.
    DEBTS   A round's claims are settled together at its end, so what you're paid
            helps you pay. If you're short, your creditors share all you have in
            proportion to what each is owed, rounded down. Each leftover coin
            goes to the one who would be least fully paid with it, or in a tie
            to the earlier sale. What you couldn't pay comes off your score.
    ROBOTS  A robot knows no more than you would, and only moves on its own turn.
            It buys for {robot.price} coins or less, {terms(robot.guarantee)} or more:
            one of each kind that its radio lacks, and in rounds 1 to {robot.last_dealing_round} one
            more, of a kind that it has no spare of. It offers one spare of each
            kind for {robot.price}, {terms(robot.guarantee)}.
    """
}

// ## Chat

const max_chat_line_size = 79

// Breaks the words at spaces, and only cuts one that's too long for a line of its own. Sizes are in
// bytes, since no character takes more columns than that.
pub fn chat(speaker: Name, words: Str) -> List<Text> {
  // No line is long enough for a terminal of 80 columns to wrap, and each says who is speaking.
  claim every line in result { line.size < 80 and line.starts_with("<{speaker}> ") }
  claim if "<{speaker}> {words}".size < 80 { result == ["<{speaker}> {words}"] }
  claim terminates

  prefix = "<{speaker}> "
  room = max_chat_line_size - prefix.size
  var lines = List<Text>(), rest = words
  while rest.size > room {
    decreases rest.size

    end = rest.bytes[..room + 1].find_last(' ') else rest.first_bytes(room).size
    lines.push("{prefix}{rest[..end].trim_end()}")
    rest = rest[end..].trim_start()
  }

  lines.push("{prefix}{rest}")
  lines
}

// ## Events

// `names` has a name for each seat.
pub fn event(names: [Name], what: Event) -> Text {
  match what {
    :round_began(round) => "\n=== Round {round} of {rounds} ==="
    :rummaged(seat, kind, ids) => "{names[seat]} turns up a box of {kind} valves: {tags(ids)}."
    :tested(seat) => "{names[seat]} takes a valve behind the curtain to test it."
    :read_meter(_, id, condition) =>
      "Only you see the meter: {tag(id)} is {condition.name.upper_ascii()}."
    :switched_on(seat, model, symptom) => {
      sound = match symptom {
        :plays => "it PLAYS! The customer pays {coins(model.fee)}."
        :faint => "a FAINT voice, lost in the hum."
        :silent => "SILENCE."
      }

      "{names[seat]} switches on the {model.title}... {sound}"
    }
    :proved_good(seat, id) => "{names[seat]} hands {tag(id)} to the inspector... it's GOOD."
    :proved_faulty(fault, travels) => verdict(names, fault, travels)
    :settled(claims, purses) => settlement(names, claims, purses)
    :passed(seat) => "{names[seat]} passes."
    :offered(offer) => "Offer {offer.code}: {names[offer.seller]}'s {goods(offer)}."
    :withdrew(offer) => "{names[offer.seller]} withdraws offer {offer.code}."
    :sold(offer, buyer) => "{names[buyer]} buys {names[offer.seller]}'s {goods(offer)}."
  }
}

fn verdict(names: [Name], fault: Condition, travels: Travels) -> Text {
  finding = "{names[travels.holder]} hands {tag(travels.id)} to the inspector... "
    + "it's {fault.name.upper_ascii()}!"
  has_claims = travels.sales.any(sale => sale.stage is :due)
  outcome = if has_claims {
    "Claims are settled when the round ends."
  } else {
    "There's nothing to claim."
  }

  ([finding] + travel_lines(names, travels) + [outcome]).join("\n")
}

fn settlement(names: [Name], claims: [Sale], purses: [Int]) -> Text {
  var lines: List<Text> = ["\nThe round's claims are settled together:"]
  for sale in claims {
    lines.push(
      "  {names[sale.seller]} pays {names[sale.buyer]} {payment(sale)} on {tag(sale.valve)}."
    )
  }

  balances = List.filled_by(names.size, seat => "{names[seat]} {purses[seat]}")
  (lines + ["Coins now: {balances.join(", ")}."]).join("\n")
}

// ## The ending

pub fn ending(names: [Name], reckoning: Reckoning) -> Text {
  lines = revelations(names, reckoning.bad_valves) + results(names, reckoning.standings)
  (["\n=== The workshop closes ==="] + lines).join("\n")
}

// Those that were sold come last, since they have the stories.
fn revelations(names: [Name], bad_valves: [Travels]) -> List<Text> {
  if bad_valves.is_empty() { return ["Every valve was good after all."] }
  in_order = bad_valves.sorted_by(travels => travels.sales.size)
  ["The bad valves, and where they went:"]
    + in_order.flat_map(travels => travel_lines(names, travels, in_hand: "left with"))
}

fn results(names: [Name], standings: [Standing]) -> List<Text> {
  rows = standings.map(standing => standing_row(names, standing))
  winners = standings
    .filter(standing => standing.score() == standings[0].score())
    .map(standing => names[standing.seat])
  ["\nFinal scores:"] + columns(rows) + [
    if winners is [winner] { "{winner} wins!" } else { "{winners.join(" and ")} share the win!" },
  ]
}

fn standing_row(names: [Name], standing: Standing) -> List<Text> {
  [
    names[standing.seat],
    "{standing.score()}",
    "{standing.radios_mended.with_noun("radio", "radios")} mended",
    if standing.unpaid > 0 {
      "{coins(standing.coins)}, less {standing.unpaid} in bad debts"
    } else {
      ""
    },
  ]
}

// ## Views

// What a repairer is shown when their turn comes.
pub fn own_turn(names: [Name], view: View) -> Text {
  (["\nYOUR TURN: rummage, test, switch, prove or pass."] + own_bench(names, view)).join("\n")
}

pub fn whole_view(names: [Name], view: View) -> Text {
  var lines: List<Text> = ["Round {view.round} of {rounds}, {names[view.turn]}'s turn."]
  for seat, bench in view.benches {
    if seat != view.viewer { lines += bench_lines(names, "{names[seat]} has", bench) }
  }

  (lines + own_bench(names, view)).join("\n")
}

fn own_bench(names: [Name], view: View) -> List<Text> {
  bench_lines(names, "You have", view.benches[view.viewer])
    + view.trials.map(trial => "  You tried {tags(trial.valves)} together: {trial.symptom}.")
    + offer_lines(names, view.offers)
}

fn offer_lines(names: [Name], offers: [Offer]) -> List<Text> {
  if offers.is_empty() { return [] }
  ["For sale:"]
    + columns(offers.map(offer => [offer.code, "{names[offer.seller]}'s", goods(offer)]))
}

fn bench_lines(names: [Name], owner_has: Str, bench: Bench) -> List<Text> {
  model = bench.radio.model
  var purse = coins(bench.coins)
  if bench.owed > 0 { purse += ", {bench.owed} to pay this round" }
  if bench.unpaid > 0 { purse += ", {bench.unpaid} in bad debts" }

  heading = "{owner_has} {purse}. The {model.title} pays {model.fee}, and needs: "
    + "{list_kinds(bench.radio.sockets)}."
  by_kind = bench.valves.sorted_by(label => Int(label.kind))
  [heading] + columns(by_kind.map(label => label_row(names, label)))
}

fn label_row(names: [Name], label: Label) -> List<Text> {
  how = if label.is_proved_good { "proved" } else { "tested" }
  known = if label.condition is some(condition) { "{how} {condition}" } else { "?" }
  source = label.last_sale.map(sale => "from {names[sale.seller]}, {terms(sale.guarantee)}")
  [tag(label.id), label.kind.name, known, source else ""]
}

// ## Travels

pub fn trace(names: [Name], travels: Travels) -> Text { travel_lines(names, travels).join("\n") }

// `in_hand` comes before the holder's name, if the valve has been neither fitted nor scrapped.
fn travel_lines(names: [Name], travels: Travels, in_hand: Str = "held by") -> List<Text> {
  Travels { id, kind, condition, finder, holder, fate, sales } = travels
  what = match condition {
    some(known) => "a {known} {kind}"
    none => if kind is :output { "an {kind}" } else { "a {kind}" }
  }

  how = match fate {
    :in_hand => in_hand
    :fitted => "fitted by"
    :condemned => "proved by"
  }

  heading = "{tag(id)}, {what}: found by {names[finder]}, {how} {names[holder]}."
  [heading] + columns(sales.map(sale => sale_row(names, sale)))
}

fn sale_row(names: [Name], sale: Sale) -> List<Text> {
  outcome = match sale.stage {
    :unclaimed => ""
    :due => "{names[sale.buyer]} claims {sale.claimed}"
    :settled => "{names[sale.seller]} paid {payment(sale)}"
  }

  [
    "{names[sale.seller]} -> {names[sale.buyer]}",
    "for {sale.price}",
    terms(sale.guarantee),
    outcome,
  ]
}

fn payment(sale: Sale) -> Text {
  if sale.paid == sale.claimed { "{sale.paid}" } else { "only {sale.paid} of {sale.claimed}" }
}
