// One workshop, where a group of players sits and plays. Nothing here waits or touches a
// connection: each method adds what has to be passed on to the mail.
import random
import ./command { Name, Request }
import ./deal
import ./endings { Ending }
import ./game { Event, Game, Job, Trade, View }
import ./mail { ClientId, Letter, Mail }
import ./market { Seat }
import ./refusal { Refusal, refusal }
import ./robot
import ./seats { Seats, keeps_the_connected, spares_the_others }
import ./valve { ValveId }
import ./wording

const min_players = 2
const turn_time = 3m
const missing_turn_time = 30s  // for a player who's cut off or ran out of time, until they're back

const short_turn_warning: Text =
  "You have only {missing_turn_time.seconds()} seconds for this turn. "
    + "Press Enter to get {turn_time.seconds() / 60} minutes."

pub type Workshop {
  name: Name,
  pub readonly seats: Seats = Seats(),
  game: Game? = none,
  game_began: MonotonicTime,
  turn_began: MonotonicTime,
  last_departure: MonotonicTime,  // when someone last left or was cut off
}
  // Nothing that anyone does restarts the clock of a turn that's under way.
  claim every pub method {
    if old @game is some(before) and @game is some(after) {
      @turn_began == old @turn_began or is_later(after, before)
    }
  }

  // Whatever happened in an earlier game, nobody begins a new one as missing.
  claim every pub method {
    if old @game is none and @game is not none {
      every member in @seats.members { member.person?.missing_since is none }
    }
  }

  // Nobody who's connected becomes missing in the middle of a turn, when no prompt would warn them.
  claim every pub method {
    if old @game is some(before) and @game is some(after) and not is_later(after, before) {
      every seat in 0..@seats.members.size {
        if @seats.may_be_cut_short(seat) { (old @seats).may_be_cut_short(seat) }
      }
    }
  }

  // While a game lasts, no robot's seat becomes a person's, and no person's a robot's.
  claim every pub method {
    if old @game is not none and @game is not none {
      @seats.members.size == (old @seats.members).size
        and every seat, member in old @seats.members {
          (@seats.members[seat].person is none) == (member.person is none)
        }
    }
  }

  // The turn is never left with a robot.
  claim every pub method {
    if not waits_for_robot(old self) { not waits_for_robot(self) }
  }

spec fn waits_for_robot(shop: Workshop) -> Bool {
  shop.game is some(game) and shop.seats.has_robot_in(game.turn)
}

spec fn is_later(a: Game, b: Game) -> Bool {
  a.round > b.round or (a.round == b.round and a.turn > b.turn)
}

pub fn Workshop.new(name: Name) -> Workshop {
  now = Clock.monotonic()
  Workshop { name, game_began: now, turn_began: now, last_departure: now }
}

// How long a deserted game was played, from its start until it was last deserted.
pub fn Workshop.time_played(self) -> Duration { @last_departure - @game_began }

// ## Coming and going

pub fn Workshop.join(edit self, edit mail: Mail, client: ClientId, name: Name) {
  claim spares_the_others(old @seats, @seats, client)

  @check_seating_is_open()
  key = @seats.add_person(edit mail, client, name)
  @seats.tell(
    edit mail,
    @seats.seat_of(client),
    "If your connection freezes, come back with: rejoin {@name} {key}",
  )
}

fn Workshop.seat_robot(edit self, edit mail: Mail, name: Name) {
  @check_seating_is_open()
  @seats.add_robot(edit mail, name)
}

fn Workshop.check_seating_is_open(self) {
  if @game is not none { fail refusal("A game is under way there.") }
}

pub fn Workshop.leave(edit self, edit mail: Mail, client: ClientId) {
  claim spares_the_others(old @seats, @seats, client)

  mail.for_endings.push(:key_given_up(@seats.key_of(client)))
  @give_up_seat(edit mail, client)
}

// During a game, the seat stays in the order of play until it ends.
fn Workshop.give_up_seat(edit self, edit mail: Mail, client: ClientId) {
  seat = @seats.seat_of(client)
  @seats.give_up(edit mail, seat)
  @last_departure = Clock.monotonic()
  if @game is none { @seats.free_unused() } else if @game?.turn == seat { @play_on(edit mail) }
}

fn Workshop.dismiss(edit self, edit mail: Mail, name: Name) {
  // It removes just a robot of that name, and only between games.
  claim if succeeds {
    old @game is none and any seat, member in old @seats.members {
      member.name == name
        and member.person is none
        and @seats.members == (old @seats.members)[..seat] + (old @seats.members)[seat + 1..]
    }
  } else {
    @seats.members == old @seats.members
  }

  claim keeps_the_connected(old @seats, @seats)

  if @game is not none { fail refusal("Nobody can be dismissed during a game.") }
  @seats.remove_robot(edit mail, name)
}

// During a game, the seat is kept for `rejoin`.
pub fn Workshop.lose_connection(edit self, edit mail: Mail, client: ClientId) {
  claim spares_the_others(old @seats, @seats, client)

  if @game is none { return @give_up_seat(edit mail, client) }

  @seats.cut_off(edit mail, @seats.seat_of(client))
  @last_departure = Clock.monotonic()
}

pub fn Workshop.rejoin(edit self, edit mail: Mail, client: ClientId, seat: Seat) {
  proved require not @seats.has_robot_in(seat)

  // The client gets that seat, and nobody else's changes.
  claim @seats.members.size == (old @seats.members).size
  claim if succeeds {
    @seats.presence_in(seat) == :here(client)
  } else {
    @seats.members == old @seats.members
  }

  claim every other, member in old @seats.members {
    other == seat or @seats.members[other] == member
  }

  @seats.reconnect(edit mail, seat, client)
  if @game is some(game) { @show(edit mail, game, seat, wording.whole_view) }
}

// ## Playing

// The seat comes from the connection, and never from the request, so nobody can act for another.
pub fn Workshop.obey(edit self, edit mail: Mail, client: ClientId, request: Request) {
  claim before Game.trade(_, seat, trade) {
    spec presence = (old @seats).presence_in(seat)
    (request == :trade(trade) and presence == :here(client))
      or ((old @seats).has_robot_in(seat) and is_robots_trade(seat, trade))
  }

  claim before Game.work(_, seat, job) {
    spec presence = (old @seats).presence_in(seat)
    (request == :work(job) and presence == :here(client))
      or (job is :pass and presence == :gone)
      or ((old @seats).has_robot_in(seat) and is_robots_job(seat, job))
  }

  // Tracing changes nothing in the game or its clock, and nobody else is told of it.
  claim if request is :trace(_) {
    identical(@game, old @game)
      and @turn_began == old @turn_began
      and every i, letter in mail.letters {
        (old mail.letters).get(i) == letter or letter.to == client
      }
  }

  // No command takes a seat from someone who's connected.
  claim keeps_the_connected(old @seats, @seats)
  claim spares_the_others(old @seats, @seats, client)

  seat = @seats.seat_of(client)
  @seats.count_command(seat)
  match request {
    :say(words) =>
      @seats.announce(edit mail, wording.chat(@seats.members[seat].name, words).join("\n"))
    :seat_robot(name) => @seat_robot(edit mail, name)
    :dismiss(name) => @dismiss(edit mail, name)
    :start => @start(edit mail)
    :look => @show(edit mail, @playing(), seat, wording.whole_view)
    :trace(id) => @show_trace(edit mail, @playing(), seat, id)
    :work(job) => {
      @report(edit mail, @playing().work(seat, job))
      @play_on(edit mail)
    }
    :trade(trade) => @report(edit mail, [@playing().trade(seat, trade)])
  }
}

fn Workshop.playing(self) -> edit Game fails Refusal {
  @game else fail refusal("No game is under way. Begin one with: start")
}

fn Workshop.start(edit self, edit mail: Mail) {
  if @game is not none { fail refusal("The game has already begun.") }
  if @seats.members.size < min_players {
    fail refusal("It takes at least {min_players} to trade. Seat a robot with: robot NAME")
  }

  var rng = random.new(Random.below(Int.max_value()))
  @game = Game(deal.draw(edit rng, @seats.members.size))
  @game_began = Clock.monotonic()
  @seats.clear_missing()
  mail.for_endings.push(:game_began(@seats.keys()))

  @seats.announce(edit mail, "The workshop opens. The order of play is: {@seats.roll_call()}.")
  @seats.announce(edit mail, "You have {turn_time.seconds() / 60} minutes for a turn.")
  @seats.announce(edit mail, "Type `look` to see what everyone has and needs.")
  for seat, member in @seats.members {
    key = member.person?.key else continue
    @seats.tell(edit mail, seat, "If you're cut off, come back with: rejoin {@name} {key}")
  }

  @play_on(edit mail)
}

// Plays for robots and passes for those who have gone, until a person can be prompted or the game
// is finished.
fn Workshop.play_on(edit self, edit mail: Mail) {
  // No turn waits for a robot, or for someone who has gone.
  claim if @game is some(after) {
    not after.is_over()
      and @seats.presence_in(after.turn) != :gone
      and not @seats.has_robot_in(after.turn)
      and old @game is some(before)
      and not is_later(before, after)
      and (is_later(after, before) or (old @seats).presence_in(before.turn) != :gone)
  }

  // If the player is connected but missing, they've been warned.
  claim if @game is some(after) and @seats.members.get(after.turn)?.person is some(player) {
    if player.presence is :here(client) and player.missing_since is not none {
      mail.letters.has(Letter { to: client, text: short_turn_warning })
    }
  }

  claim keeps_the_connected(old @seats, @seats)
  claim spares_the_others(old @seats, @seats, none)

  while @game is some(game) and not game.is_over() and not @seats.is_empty() {
    turn = game.turn
    @turn_began = Clock.monotonic()
    match @seats.members[turn].person?.presence {
      some(:here(_) | :cut_off) => return @prompt(edit mail, game)
      some(:gone) => @pass_for_player(edit mail)
      none => {
        @prompt(edit mail, game)
        @play_for_robot(edit mail, turn) catch refused {
          panic("a robot's move was refused: {refused.reason}")
        }
      }
    }
  }

  @finish_game(edit mail)
}

// A game that all its people have left is abandoned before it's over, and has no ending.
fn Workshop.finish_game(edit self, edit mail: Mail) {
  if @game is some(game) and game.is_over() {
    text = wording.ending(@seats.names(), game.reckoning())
    @seats.announce(edit mail, text)
    ending = Ending { workshop: @name, keys: @seats.keys(), text, at: Clock.monotonic() }
    mail.for_endings.push(:game_ended(ending))
  }

  @game = none
  @seats.free_unused()
  @seats.announce(edit mail, "Type `start` to play again.")
}

fn Workshop.pass_for_player(edit self, edit mail: Mail) {
  claim before Game.work(_, _, job) { job is :pass }

  events = @playing().work(@playing().turn, :pass) catch _ {
    panic("a game is under way, and the player whose turn it is can always pass")
  }

  @report(edit mail, events)
}

// The robot chose this move, from a view that was made for that seat.
spec fn is_robots_job(seat: Seat, job: Job) -> Bool {
  any robot.job(view) returned chosen { view.viewer == seat and chosen == job }
}

spec fn is_robots_trade(seat: Seat, trade: Trade) -> Bool {
  any robot.sales(view) returned chosen { view.viewer == seat and chosen.has(trade) }
    or any robot.purchases(view) returned chosen {
      view.viewer == seat and any offer in chosen { trade == :buy(offer.code) }
    }
}

fn Workshop.play_for_robot(edit self, edit mail: Mail, seat: Seat) {
  proved require @seats.has_robot_in(seat)

  // It sees only its own seat's view, and the only moves that are made are those that it chooses.
  claim before Game.view(_, viewer) { viewer == seat }
  claim before robot.purchases(view) { last Game.view returned view }
  claim before robot.job(view) { last Game.view returned view }
  claim before robot.sales(view) { last Game.view returned view }
  claim before Game.work(_, mover, job) { mover == seat and is_robots_job(seat, job) }
  claim before Game.trade(_, mover, trade) { mover == seat and is_robots_trade(seat, trade) }

  purchases = robot.purchases(@playing().view(seat))
  for offer in purchases {
    @report(edit mail, [@playing().trade(seat, :buy(offer.code))])
  }

  job = robot.job(@playing().view(seat))
  @report(edit mail, @playing().work(seat, job))
  if @playing().is_over() { return }

  sales = robot.sales(@playing().view(seat))
  for trade in sales { @report(edit mail, [@playing().trade(seat, trade)]) }
}

// ## The clock

pub fn Workshop.is_missing(self, client: ClientId) -> Bool {
  @seats.missing_since(@seats.seat_of(client)) is not none
}

pub fn Workshop.hear_from(edit self, client: ClientId) { @seats.hear_from(@seats.seat_of(client)) }

pub fn Workshop.is_overdue(self, now: MonotonicTime) -> Bool {
  claim if @game is not none and now - @turn_began >= 3m { result }
  claim if now - @turn_began < 30s { not result }

  // A player who isn't missing has the full time.
  claim if @game is some(game) and @seats.members.get(game.turn)?.person?.missing_since is none {
    result == (now - @turn_began >= 3m)
  }

  game = @game else return false
  if now - @turn_began >= turn_time { return true }
  @seats.missing_since(game.turn) is some(since)
    and now - max(since, @turn_began) >= missing_turn_time
}

// Passes for the player whose turn it is, if their time has run out.
pub fn Workshop.check_clock(edit self, edit mail: Mail) {
  claim spares_the_others(old @seats, @seats, none)

  now = Clock.monotonic()
  turn = @game?.turn else return
  if not @is_overdue(now) { return }

  @seats.mark_missing(turn, now)
  @seats.announce(edit mail, "{@seats.members[turn].name} is out of time.")
  @pass_for_player(edit mail)
  @play_on(edit mail)
}

// ## Telling

fn Workshop.prompt(self, edit mail: Mail, game: Game) {
  for seat in 0..@seats.members.size {
    if seat == game.turn {
      @show(edit mail, game, seat, wording.own_turn)
      if @seats.missing_since(seat) is not none { @seats.tell(edit mail, seat, short_turn_warning) }
    } else {
      @seats.tell(edit mail, seat, "It's {@seats.members[game.turn].name}'s turn.")
    }
  }
}

fn Workshop.show(self, edit mail: Mail, game: Game, seat: Seat, layout: fn([Name], View) -> Text) {
  // A view is only sent to the seat that it was made for.
  claim before Game.view(_, viewer) { viewer == seat }
  claim mail.letters.size >= (old mail.letters).size and every i, letter in mail.letters {
    (old mail.letters).get(i) == letter or @seats.presence_in(seat) == :here(letter.to)
  }

  @seats.tell(edit mail, seat, layout(@seats.names(), game.view(seat)))
}

fn Workshop.show_trace(self, edit mail: Mail, game: Game, seat: Seat, id: ValveId) {
  // A trace is only sent to the seat that it was made for.
  claim before Game.trace(_, viewer, traced) { viewer == seat and traced == id }
  claim mail.letters.size >= (old mail.letters).size and every i, letter in mail.letters {
    (old mail.letters).get(i) == letter or @seats.presence_in(seat) == :here(letter.to)
  }

  @seats.tell(edit mail, seat, wording.trace(@seats.names(), game.trace(seat, id)))
}

fn Workshop.report(self, edit mail: Mail, events: [Event]) {
  // An event is only sent to the seats that may see it.
  claim before Seats.tell(_, _, seat, text) {
    any event in events {
      event.is_seen_by(seat) and text == wording.event(@seats.names(), event)
    }
  }

  claim never uses Seats.announce

  for event in events {
    text = wording.event(@seats.names(), event)
    for seat in 0..@seats.members.size {
      if event.is_seen_by(seat) { @seats.tell(edit mail, seat, text) }
    }
  }
}
