// One workshop, where a group of players sits and plays. Nothing here waits or touches a
// connection: each method puts what has to be passed on in the mail.
part robot_turns, telling, turn_clock

import random
import ./command { Name, Request }
import ./deal
import ./endings { Ending }
import ./game { Event, Game, Job, Trade, View }
import ./mail { ClientId, Letter, Mail }
import ./market { Seat }
import ./refusal { Refusal, refusal }
import ./robot
import ./seats { Seats, keeps_the_connected, spares_the_others }
import ./valve { ValveId }
import ./wording

const min_players = 2

pub type Workshop {
  name: Name,
  pub readonly seats: Seats = Seats(),
  game: Game? = none,
  game_began: MonotonicTime,
  turn_began: MonotonicTime,
  last_departure: MonotonicTime,  // when someone last left or was cut off
}
  // Nothing that anyone does restarts the clock of a turn that's under way.
  claim every pub method {
    if old @game is some(before) and @game is some(after) {
      @turn_began == old @turn_began or is_later(after, before)
    }
  }

  // Whatever happened in an earlier game, nobody begins a new one as missing.
  claim every pub method {
    if old @game is none and @game is not none {
      every member in @seats.members { member.person?.missing_since is none }
    }
  }

  // Nobody who's connected becomes missing in the middle of a turn, when no prompt would warn them.
  claim every pub method {
    if old @game is some(before) and @game is some(after) and not is_later(after, before) {
      every seat in 0..@seats.members.size {
        if @seats.may_be_cut_short(seat) { (old @seats).may_be_cut_short(seat) }
      }
    }
  }

  // While a game lasts, no robot's seat becomes a person's, and no person's a robot's.
  claim every pub method {
    if old @game is not none and @game is not none {
      @seats.members.size == (old @seats.members).size
        and every seat, member in old @seats.members {
          (@seats.members[seat].person is none) == (member.person is none)
        }
    }
  }

  // The turn is never left with a robot.
  claim every pub method {
    if not waits_for_robot(old self) { not waits_for_robot(self) }
  }

spec fn waits_for_robot(shop: Workshop) -> Bool {
  shop.game is some(game) and shop.seats.has_robot_in(game.turn)
}

spec fn is_later(a: Game, b: Game) -> Bool {
  a.round > b.round or (a.round == b.round and a.turn > b.turn)
}

pub fn Workshop.new(name: Name) -> Workshop {
  now = Clock.monotonic()
  Workshop { name, game_began: now, turn_began: now, last_departure: now }
}

// How long a deserted game was played, from its start until it was last deserted.
pub fn Workshop.time_played(self) -> Duration { @last_departure - @game_began }

// ## Coming and going

pub fn Workshop.join(edit self, edit mail: Mail, client: ClientId, name: Name) {
  claim spares_the_others(old @seats, @seats, client)

  @check_seating_is_open()
  key = @seats.add_person(edit mail, client, name)
  seat = @seats.seat_of(client)
  @seats.tell(edit mail, seat, "If your connection freezes, come back with: rejoin {@name} {key}")
}

pub fn Workshop.leave(edit self, edit mail: Mail, client: ClientId) {
  claim spares_the_others(old @seats, @seats, client)

  mail.for_endings.push(:key_given_up(@seats.key_of(client)))
  @give_up_seat(edit mail, client)
}

// During a game, the seat stays in the order of play until it ends.
fn Workshop.give_up_seat(edit self, edit mail: Mail, client: ClientId) {
  seat = @seats.seat_of(client)
  @seats.give_up(edit mail, seat)
  @last_departure = Clock.monotonic()
  if @game is none { @seats.free_unused() } else if @game?.turn == seat { @play_on(edit mail) }
}

// During a game, the seat is kept for `rejoin`.
pub fn Workshop.lose_connection(edit self, edit mail: Mail, client: ClientId) {
  claim spares_the_others(old @seats, @seats, client)

  if @game is none { return @give_up_seat(edit mail, client) }

  @seats.cut_off(edit mail, @seats.seat_of(client))
  @last_departure = Clock.monotonic()
}

pub fn Workshop.rejoin(edit self, edit mail: Mail, client: ClientId, seat: Seat) {
  proved require not @seats.has_robot_in(seat)

  // The client gets that seat, and nobody else's changes.
  claim @seats.members.size == (old @seats.members).size
  claim if succeeds {
    @seats.presence_in(seat) == :here(client)
  } else {
    @seats.members == old @seats.members
  }

  claim every other, member in old @seats.members {
    other == seat or @seats.members[other] == member
  }

  @seats.reconnect(edit mail, seat, client)
  if @game is some(game) { @show(edit mail, game, seat, wording.whole_view) }
}

fn Workshop.seat_robot(edit self, edit mail: Mail, name: Name) {
  @check_seating_is_open()
  @seats.add_robot(edit mail, name)
}

fn Workshop.dismiss(edit self, edit mail: Mail, name: Name) {
  // It removes just a robot of that name, and only between games.
  claim if succeeds {
    old @game is none and any seat, member in old @seats.members {
      member.name == name
        and member.person is none
        and @seats.members == (old @seats.members)[..seat] + (old @seats.members)[seat + 1..]
    }
  } else {
    @seats.members == old @seats.members
  }

  claim keeps_the_connected(old @seats, @seats)

  if @game is not none { fail refusal("Nobody can be dismissed during a game.") }
  @seats.remove_robot(edit mail, name)
}

fn Workshop.check_seating_is_open(self) {
  if @game is not none { fail refusal("A game is under way there.") }
}

// ## Commands

// The seat comes from the connection, and never from the request, so nobody can act for another.
pub fn Workshop.obey(edit self, edit mail: Mail, client: ClientId, request: Request) {
  claim before Game.trade(_, seat, trade) {
    spec presence = (old @seats).presence_in(seat)
    (request == :trade(trade) and presence == :here(client))
      or ((old @seats).has_robot_in(seat) and is_robots_trade(seat, trade))
  }

  claim before Game.work(_, seat, job) {
    spec presence = (old @seats).presence_in(seat)
    (request == :work(job) and presence == :here(client))
      or (job is :pass and presence == :gone)
      or ((old @seats).has_robot_in(seat) and is_robots_job(seat, job))
  }

  // Tracing changes nothing in the game or its clock, and nobody else is told of it.
  claim if request is :trace(_) {
    identical(@game, old @game)
      and @turn_began == old @turn_began
      and every i, letter in mail.letters {
        (old mail.letters).get(i) == letter or letter.to == client
      }
  }

  // No command takes a seat from someone who's connected.
  claim keeps_the_connected(old @seats, @seats)
  claim spares_the_others(old @seats, @seats, client)

  seat = @seats.seat_of(client)
  @seats.count_command(seat)
  match request {
    :say(words) => @seats.announce(edit mail, wording.chat(@seats.name_in(seat), words).join("\n"))
    :seat_robot(name) => @seat_robot(edit mail, name)
    :dismiss(name) => @dismiss(edit mail, name)
    :start => @start(edit mail)
    :look => @show(edit mail, @playing(), seat, wording.whole_view)
    :trace(id) => @show_trace(edit mail, @playing(), seat, id)
    :work(job) => {
      @report(edit mail, @playing().work(seat, job))
      @play_on(edit mail)
    }
    :trade(trade) => @report(edit mail, [@playing().trade(seat, trade)])
  }
}

fn Workshop.playing(self) -> edit Game fails Refusal {
  @game else fail refusal("No game is under way. Begin one with: start")
}

// ## A game, from start to finish

fn Workshop.start(edit self, edit mail: Mail) {
  if @game is not none { fail refusal("The game has already begun.") }
  if @seats.members.size < min_players {
    fail refusal("It takes at least {min_players} to trade. Seat a robot with: robot NAME")
  }

  var rng = random.new(Random.below(Int.max_value()))
  @game = Game(deal.draw(edit rng, @seats.members.size))
  @game_began = Clock.monotonic()
  @seats.clear_missing()
  mail.for_endings.push(:game_began(@seats.keys()))

  @seats.announce(edit mail, "The workshop opens. The order of play is: {@seats.roll_call()}.")
  @seats.announce(edit mail, "You have {turn_time.seconds() / 60} minutes for a turn.")
  @seats.announce(edit mail, "Type `look` to see what everyone has and needs.")
  for seat, member in @seats.members {
    key = member.person?.key else continue
    @seats.tell(edit mail, seat, "If you're cut off, come back with: rejoin {@name} {key}")
  }

  @play_on(edit mail)
}

// Plays for robots and passes for those who have gone, until a person can be prompted or the game
// is finished.
fn Workshop.play_on(edit self, edit mail: Mail) {
  // No turn waits for a robot, or for someone who has gone.
  claim if @game is some(after) {
    not after.is_over()
      and @seats.presence_in(after.turn) != :gone
      and not @seats.has_robot_in(after.turn)
      and old @game is some(before)
      and not is_later(before, after)
      and (is_later(after, before) or (old @seats).presence_in(before.turn) != :gone)
  }

  // If the player is connected but missing, they've been warned.
  claim if @game is some(after) and @seats.members.get(after.turn)?.person is some(player) {
    if player.presence is :here(client) and player.missing_since is not none {
      mail.letters.has(Letter { to: client, text: short_turn_warning })
    }
  }

  // Seats only change hands once the game is finished.
  claim if @game is not none { identical(@seats, old @seats) }
  claim keeps_the_connected(old @seats, @seats)
  claim spares_the_others(old @seats, @seats, none)

  while @game is some(game) and not game.is_over() and not @seats.is_empty() {
    invariant if @game is some(now) { old @game is some(before) and not is_later(before, now) }

    turn = game.turn
    @turn_began = Clock.monotonic()
    match @seats.members[turn].person?.presence {
      some(:here(_) | :cut_off) => return @prompt(edit mail, game)
      some(:gone) => @pass_for_player(edit mail)
      none => {
        @prompt(edit mail, game)
        @play_for_robot(edit mail, turn) catch refused {
          panic("a robot's move was refused: {refused.reason}")
        }
      }
    }
  }

  @finish_game(edit mail)
}

fn Workshop.pass_for_player(edit self, edit mail: Mail) {
  claim before Game.work(_, _, job) { job is :pass }

  events = @playing().work(@playing().turn, :pass) catch _ {
    panic("a game is under way, and the player whose turn it is can always pass")
  }

  @report(edit mail, events)
}

// A game that all its people have left is abandoned before it's over, and has no ending.
fn Workshop.finish_game(edit self, edit mail: Mail) {
  if @game is some(game) and game.is_over() {
    text = wording.ending(@seats.names(), game.reckoning())
    @seats.announce(edit mail, text)
    ending = Ending { workshop: @name, keys: @seats.keys(), text, at: Clock.monotonic() }
    mail.for_endings.push(:game_ended(ending))
  }

  @game = none
  @seats.free_unused()
  @seats.announce(edit mail, "Type `start` to play again.")
}
