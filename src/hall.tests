// These tests drive the hall in two ways. Calling a Hall's methods with Tx.for_test() is quicker,
// so it suits a crowd of games. But there's no draft, so what a refused command has changed isn't
// undone. A test that needs it undone, or that measures a command's memory, goes through Shared, as
// a connection does.
import clock { FakeRandom }
import random
import ./deal { rounds }
import ./pace { wait_as_a_connection_would }
import ./refusal { Refusal }
import ./talk
import ./transcript { ending_in, no_seat, rejoin_in, text_after }

// ## Calling a Hall directly

fn Hall.sit_down(edit self, edit tx: Tx, name: Str, player: Name) -> ClientId {
  client = @connect()
  @obey(edit tx, client, :join(Name(name), player))
  client
}

// Returns what a new connection is told when it sends the line.
fn Hall.reply_to(edit self, edit tx: Tx, line: Str) -> Text {
  client = @connect()
  @obey(edit tx, client, command.parse(line))
  @take_output(client).text
}

// ## Going through Shared

fn connect() -> ClientId { shared_state.change(Shared, (hall, _) => hall.connect()) }

fn disconnect(client: ClientId) {
  shared_state.change(Shared, (hall, tx) => hall.disconnect(edit tx, client))
}

fn obey(client: ClientId, line: Str) {
  wait_as_a_connection_would()
  order = command.parse(line)
  shared_state.change(Shared, (hall, tx) => hall.obey(edit tx, client, order))
}

fn receive(client: ClientId) -> Text {
  shared_state.change(Shared, (hall, _) => hall.take_output(client)).text
}

// ## Outboxes

test "a client that doesn't read is let go, and its outbox stops growing" {
  var hall = Hall {}, tx = Tx.for_test()
  client = hall.connect()
  for _ in 0..2000 { hall.tell(edit tx, client, "x".repeat(400)) }

  outbox = hall.take_output(client)
  expect outbox.is_last and outbox.text.ends_with("x\nYou fell too far behind.\n")
  expect outbox.text.size < max_outbox_size + 100
}

// ## Making room

test "deserted games make way for new workshops, and a game with a player in it doesn't" {
  var hall = Hall {}, tx = Tx.for_test()
  for number in 0..deserted_game_limit + 20 {
    ann = hall.sit_down(edit tx, "shop{number}", "ann")
    bob = hall.sit_down(edit tx, "shop{number}", "bob")
    hall.obey(edit tx, ann, :seated(:start))
    hall.disconnect(edit tx, ann)
    if number > 0 { hall.disconnect(edit tx, bob) }
  }

  expect hall.workshops.size() == deserted_game_limit + 1 and hall.workshops.has("shop0")
}

// A game between ann and bob, with their connections and the line that would bring each back.
data Pair { players: List<ClientId>, rejoins: List<Text> }

fn Hall.begin_game(edit self, edit tx: Tx, name: Str) -> Pair {
  players = [@sit_down(edit tx, name, "ann"), @sit_down(edit tx, name, "bob")]
  @obey(edit tx, players[0], :seated(:start))
  rejoins = players.map(player => rejoin_in(@take_output(player).text))
  Pair { players, rejoins }
}

fn Hall.desert(edit self, edit tx: Tx, pair: Pair) {
  for player in pair.players { @disconnect(edit tx, player) }
}

fn Hall.count_working_keys(edit self, edit tx: Tx, pair: Pair) -> Int {
  pair.rejoins.count(line => @reply_to(edit tx, line).contains(" is back.\n"))
}

test "a stranger who deserts 3,000 games doesn't end one whose players were cut off" {
  var hall = Hall {}, tx = Tx.for_test()
  attic = hall.begin_game(edit tx, "attic")
  for player in attic.players { hall.obey(edit tx, player, :seated(:work(:rummage))) }

  _ = tasks.sleep(2s)
  hall.desert(edit tx, attic)
  for number in 0..3000 {
    junk = hall.begin_game(edit tx, "junk{number}")
    _ = tasks.sleep(1ms)
    hall.desert(edit tx, junk)
  }

  reply = hall.reply_to(edit tx, attic.rejoins[0])
  expect reply.starts_with("ann is back.\nRound 2 of 15, ann's turn.\n")
  expect reply.cut_text("You have 15 coins.").1?.count("#") == 6
}

test "workshops with someone connected don't count toward the 1,000" {
  var hall = Hall {}, tx = Tx.for_test()
  _ = hall.begin_game(edit tx, "attic")
  for number in 1..50 { _ = hall.sit_down(edit tx, "busy{number}", "cy") }

  pairs = List.filled_by(999, number => hall.begin_game(edit tx, "shop{number}"))
  for pair in pairs { hall.desert(edit tx, pair) }

  expect hall.reply_to(edit tx, "join cellar di").starts_with("di sits down. Here now: di.\n")
  expect pairs.all(pair => hall.count_working_keys(edit tx, pair) == 2)
}

test "of 1,000 deserted games, just the one that was played for the least time makes way" {
  var hall = Hall {}, tx = Tx.for_test()
  for player in [Name("ann"), "bob"] { _ = hall.sit_down(edit tx, "attic", player) }

  others = List.filled_by(999, number => hall.begin_game(edit tx, "shop{number}"))
  _ = tasks.sleep(2s)
  shortest = hall.begin_game(edit tx, "shed")
  for pair in others[..500] { hall.desert(edit tx, pair) }

  _ = tasks.sleep(1s)
  hall.desert(edit tx, shortest)
  for pair in others[500..] { hall.desert(edit tx, pair) }

  expect hall.reply_to(edit tx, "join cellar di").starts_with("di sits down. Here now: di.\n")
  expect hall.count_working_keys(edit tx, shortest) == 0
  expect others.all(pair => hall.count_working_keys(edit tx, pair) == 2)
}

test "a game whose people are all cut off is deserted, whatever robots are in it" {
  var hall = Hall {}, tx = Tx.for_test()
  for number in 0..deserted_game_limit + 20 {
    ann = hall.sit_down(edit tx, "shop{number}", "ann")
    for line in ["robot rex", "start"] { hall.obey(edit tx, ann, command.parse(line)) }

    if number > 0 { hall.disconnect(edit tx, ann) }
  }

  expect hall.workshops.size() == deserted_game_limit + 1 and hall.workshops.has("shop0")
}

// A game as its players would time it. A seat's `rejoin` is none once it has been given up.
data ModelGame { name: Text, players: List<ModelPlayer>, began: MonotonicTime, played: Duration }
data ModelPlayer { client: ClientId?, rejoin: Text? }

fn ModelGame.is_deserted(self) -> Bool { @players.all(player => player.client is none) }

fn Hall.begin_model_game(edit self, edit tx: Tx, name: Str) -> ModelGame {
  pair = @begin_game(edit tx, name)
  players = [0, 1].map(at => ModelPlayer { client: pair.players[at], rejoin: pair.rejoins[at] })
  ModelGame { name, players, began: Clock.monotonic(), played: 0s }
}

// One of the game's players is cut off, leaves, comes back, or finishes it and starts another.
fn Hall.come_or_go(edit self, edit tx: Tx, edit game: ModelGame, edit rng: random.Rng) {
  clients = game.players.filter_map(player => player.client)
  edit player = game.players[rng.below(2)]
  client = player.client else {
    if player.rejoin is some(line) and rng.chance(0.4) {
      returning = @connect()
      @obey(edit tx, returning, command.parse(line))
      player.client = returning
    }

    return
  }

  if clients.size == 2 and rng.chance(0.2) {
    _ = @take_output(client)  // It may hold the end of an earlier game.
    while not @take_output(client).text.contains("to play again") {
      _ = tasks.sleep(100ms)
      for passer in clients {
        @obey(edit tx, passer, :seated(:work(:pass))) catch _ {}
      }
    }

    @obey(edit tx, client, :seated(:start))
    game.began = Clock.monotonic()
    return
  }

  if rng.chance(0.2) {
    @obey(edit tx, client, :leave)
    player.rejoin = none
  } else {
    @disconnect(edit tx, client)
  }

  player.client = none
  if game.is_deserted() { game.played = Clock.monotonic() - game.began }
}

// The steps take too little time for a game to run out by the clock. The deals don't matter here,
// and generating a thousand of them would be slow.
test "a new workshop ends just the least played of 1,000 or more deserted games" (seed: Int)
    with Random = FakeRandom.new() {
  var rng = random.new(seed), hall = Hall {}, tx = Tx.for_test()
  crowd = rng.between(994, 1002)
  var games = List.filled_by(crowd, number => hall.begin_model_game(edit tx, "old{number}"))
  _ = tasks.sleep(Duration.from_seconds(rng.below(120)))
  for edit game in games {
    _ = tasks.sleep(Duration.from_ms(rng.below(2)))
    for edit player in game.players {
      if player.client.take() is some(client) { hall.disconnect(edit tx, client) }
    }

    game.played = Clock.monotonic() - game.began
  }

  for step in 0..80 {
    _ = tasks.sleep(Duration.from_seconds(rng.below(3)))
    for game in games.last_items(6) { hall.check_clock(edit tx, Name(game.name)) }

    if rng.chance(0.85) {
      at = games.size - 1 - rng.below(6)
      hall.come_or_go(edit tx, edit games[at], edit rng)
      if games[at].players.all(player => player.rejoin is none) { _ = games.remove(at) }
      expect hall.workshops.size() == games.size
      continue
    }

    times = games.filter(game => game.is_deserted()).map(game => game.played)
    newest = hall.begin_model_game(edit tx, "new{step}")
    ended = games.filter(game => not hall.workshops.has(Name(game.name)))
    if times.size < 1000 {
      expect ended == []
    } else {
      expect ended is [game] and game.is_deserted() and game.played == times.min()
    }

    games.retain(game => not ended.has(game))
    games.push(newest)
  }
}

// ## Seats

// A seat that hasn't been given up.
data ModelSeat {
  workshop: Text,
  player: Text,
  client: ClientId?,
  key: Text,
  is_playing: Bool = false,
}

// Nobody takes a turn here, so a game lasts until all of its players have left. A connection stays
// open after the hall hangs up on it, since its next line may already have been read.
test "a connection speaks for the seat that it took or has the key of, and for no other" (seed: Int)
    with Shared = new() {
  var rng = random.new(seed), seats = List<ModelSeat>(), keys_ever = List<Text>()
  var clients = List.filled_by(5, _ => connect())
  for step in 0..80 {
    slot = rng.below(clients.size)
    client = clients[slot]
    own = seats.find_where(seat => seat.client == client)
    shop = if rng.chance(0.7) { "attic" } else { "cellar" }
    match (rng.below(8), own) {
      (0..=3, none) => {
        if seats.any(seat => seat.workshop == shop and seat.is_playing) {
          expect obey(client, "join {shop} p{step}") fails Refusal { .. }
        } else {
          obey(client, "join {shop} p{step}")
          key = text_after(receive(client), "come back with: rejoin {shop} ")
          expect not keys_ever.has(key)
          keys_ever.push(key)
          seats.push(ModelSeat { workshop: shop, player: "p{step}", client, key })
        }
      }
      (_, none) => if rng.choice(keys_ever) is some(key) {
        obey(client, "rejoin {shop} {key}")
        if seats.find_where(seat => seat.workshop == shop and seat.key == key) is some(at) {
          seats[at].client = client
        }
      }
      (0, some(at)) => {
        obey(client, "leave")
        _ = seats.remove(at)
      }
      (1..=2, some(at)) => {
        disconnect(client)
        clients[slot] = connect()
        if seats[at].is_playing { seats[at].client = none } else { _ = seats.remove(at) }
      }
      (_, some(_)) => obey(client, "start") catch _ {}
    }

    for listener in clients {
      news = receive(listener)
      keys_shown = keys_ever.filter(key => news.contains(key))
      if news.contains("The workshop opens.") {
        at = seats.find_where(seat => seat.client == listener) else panic("only players are told")
        seats[at].is_playing = true
        expect keys_shown == [seats[at].key]
      } else {
        expect keys_shown == []
      }
    }

    for speaker in clients { expect_to_be_heard(speaker, clients, seats) }
  }
}

fn expect_to_be_heard(speaker: ClientId, clients: [ClientId], seats: [ModelSeat]) {
  own = seats.first_where(seat => seat.client == speaker) else {
    expect obey(speaker, "say hi") fails Refusal { .. }
    return
  }

  obey(speaker, "say hi")
  for listener in clients {
    is_there = seats.any(seat => seat.client == listener and seat.workshop == own.workshop)
    expect receive(listener) == if is_there { "<{own.player}> hi\n" } else { "" }
  }
}

// ## Endings

test "only the 1,000 latest endings are kept" {
  var hall = Hall {}, tx = Tx.for_test(), games = List<(Text, Text?)>()
  for number in 0..1001 {
    player = hall.sit_down(edit tx, "shop{number}", Name("p{number}"))
    for line in ["robot rex", "start"] { hall.obey(edit tx, player, command.parse(line)) }

    for _ in 0..rounds { hall.obey(edit tx, player, :seated(:work(:pass))) }

    news = hall.take_output(player).text
    games.push((rejoin_in(news), ending_in(news)))
    hall.disconnect(edit tx, player)
  }

  expect hall.workshops.is_empty()
  for number, (rejoin, ending) in games {
    expect hall.reply_to(edit tx, rejoin) == if number == 0 { Text(no_seat) } else { ending }
  }
}

// Someone who was once given a key. `ending` is that of their latest game, and when it came.
data ModelGuest {
  name: Text,
  workshop: Text,
  key: Text,
  client: ClientId?,
  is_playing: Bool = false,
  ending: (Text, MonotonicTime)? = none,
}

// The host never leaves, so she hears each of the workshop's games begin and end.
data ModelHost { workshop: Text, client: ClientId, is_playing: Bool = false }

fn ModelHost.listen(edit self, edit guests: List<ModelGuest>) {
  news = receive(@client)
  has_begun = news.contains("The workshop opens.")
  ending = ending_in(news)
  @is_playing = has_begun or (@is_playing and ending is none)
  for edit guest in guests {
    if guest.workshop != @workshop { continue }
    if has_begun and guest.client is not none {
      guest.is_playing = true
      guest.ending = none
    } else if guest.is_playing and ending is some(text) {
      guest.is_playing = false
      guest.ending = (text, Clock.monotonic())
    }
  }
}

// Makes one pass, for someone who's connected or else by the clock.
fn ModelHost.play_a_turn(self, guests: [ModelGuest]) {
  here = guests.filter(guest => guest.workshop == @workshop).filter_map(guest => guest.client)
  for client in [@client] + here {
    obey(client, "pass") catch _ { continue }
    return
  }

  _ = tasks.sleep(30s)
  shared_state.change(Shared, (hall, tx) => hall.check_clock(edit tx, Name(@workshop)))
}

// Sends the guest's key from a new connection, which gets just what's due to it.
fn ModelGuest.come_back(edit self, workshop: Str) {
  client = connect()
  obey(client, "rejoin {workshop} {@key}")
  reply = shared_state.change(Shared, (hall, _) => hall.take_output(client))
  ending = if @ending is some((text, at)) and Clock.monotonic() - at < 10m { text } else { "" }
  if workshop != @workshop or (@client is none and not @is_playing and ending == "") {
    expect reply == Output { text: no_seat, is_last: true }
  } else if @is_playing {
    expect reply.text.starts_with("{@name} is back.\nRound ") and not reply.text.contains("===")
    @client = client
  } else if @client is not none {
    expect reply == Output { text: "{@name} is back.\n{ending}", is_last: false }
    @client = client
  } else {
    expect reply == Output { text: ending, is_last: false }
    expect obey(client, "say hi") fails Refusal { .. }
  }
}

test "a key shows the ending of its own player's latest game for 10 minutes, and no other" (
  seed: Int,
) with Shared = new(), Random = FakeRandom.new() {
  var rng = random.new(seed), guests = List<ModelGuest>()
  var hosts = ["attic", "cellar"].map(workshop => ModelHost { workshop, client: connect() })
  for host in hosts { obey(host.client, "join {host.workshop} host") }

  obey(hosts[0].client, "robot rex")
  for step in 0..80 {
    edit host = hosts[rng.below(2)]
    recent = if guests.is_empty() {
      none
    } else {
      some(guests.size - 1 - rng.below(min(guests.size, 5)))
    }

    match (rng.below(14), recent) {
      (0..=1, _) | (_, none) => {
        client = connect()
        obey(client, "join {host.workshop} p{step}") catch _ { continue }
        key = text_after(receive(client), "rejoin {host.workshop} ")
        guests.push(ModelGuest { name: "p{step}", workshop: host.workshop, key, client })
      }
      (2..=3, _) => obey(host.client, "start") catch _ {}
      (4..=6, _) => for _ in 0..rng.below(80) {
        if not host.is_playing { break }
        host.play_a_turn(guests)
        host.listen(edit guests)
      }
      (7, _) => _ = tasks.sleep(Duration.from_seconds(rng.below(400)))
      (8, some(at)) => if guests[at].client.take() is some(client) {
        obey(client, if rng.chance(0.5) { "leave" } else { "quit" })
        guests[at].is_playing = false
        guests[at].ending = none
      }
      (9, some(at)) => if guests[at].client.take() is some(client) { disconnect(client) }
      (10, some(at)) => guests[at].come_back(host.workshop)
      (_, some(at)) => guests[at].come_back(guests[at].workshop)
    }

    for edit listener in hosts { listener.listen(edit guests) }
  }
}

// ## Limits

// Seats six players with the longest names, and deals until the first one finds that #1 is bad.
// Returns them, and the line that would bring the last one back.
fn begin_with_a_bad_valve() -> (List<ClientId>, Text) {
  loop {
    players = List.filled_by(6, _ => connect())
    for seat, player in players { obey(player, "join attic repairernumber0{seat}") }

    obey(players[0], "start")
    obey(players[0], "test 1")
    if not receive(players[0]).contains("#1 is GOOD") {
      return (players, rejoin_in(receive(players[5])))
    }

    for player in players { obey(player, "leave") }
  }
}

// Passes #1 around as often as the rules allow. It ends with the last player, on the last turn.
fn play_the_largest_game(players: [ClientId]) {
  for round in 1..=rounds {
    is_last = round == rounds
    for sale in 0..if is_last { 59 } else { 60 } {
      obey(players[sale % 6], "sell 1 for 0 good 99")
      offers = players.map(player => receive(player))
      obey(players[(sale + 1) % 6], "buy {text_after(offers[0], "Offer ").cut(':').0}")
    }

    for seat in (if round == 1 { 1 } else { 0 })..if is_last { 5 } else { 6 } {
      obey(players[seat], "rummage")
    }
  }

  for player in players { _ = receive(player) }
}

test "a connection's limits leave room for any command, whatever the others have yet to read"
    with Shared = new() {
  (players, rejoin) = begin_with_a_bad_valve()
  play_the_largest_game(players)

  backlog = each(0, max_outbox_size / 2, max_outbox_size - 1000)
  shared_state.change(Shared, (hall, tx) => {
    for other in players[..5] {
      for _ in 0..backlog / 400 { hall.tell(edit tx, other, "x".repeat(399)) }
    }
  })

  (line, answer) = each(
    ("prove 1", "to play again"),
    ("leave", "You have left"),
    ("sell 1 for 9", "Offer "),
    ("say hi", "> hi"),
    (rejoin[..], "is back"),
  )
  sender = if line == rejoin { connect() } else { players[5] }
  reply = tasks.isolated(limits: talk.options.limits, () => {
    obey(sender, line)
    receive(sender)
  })

  expect reply.contains(answer)

  for other in players[..5] {
    expect tasks.isolated(limits: talk.options.limits, () => receive(other)).size >= backlog - 400
  }
}

test "a connection's limits leave room to be shown the longest ending" with Shared = new() {
  (players, rejoin) = begin_with_a_bad_valve()
  play_the_largest_game(players)
  obey(players[5], "prove 1")
  ending = ending_in(receive(players[5])) else panic("that was the last turn")

  returning = connect()
  reply = tasks.isolated(limits: talk.options.limits, () => {
    obey(returning, rejoin)
    receive(returning)
  })

  expect reply == "repairernumber05 is back.\n{ending}"
}
