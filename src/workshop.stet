// One workshop, where a group of players sits and plays. Nothing here waits or touches a
// connection: each method adds what the players should be told to a list of letters.
import codec
import random
import sha256
import ./command { Name, Request }
import ./deal
import ./endings { Ending }
import ./game { Event, Game, Job, Trade, View }
import ./market { Seat }
import ./pace { Allowance, SpareAllowances }
import ./refusal { Refusal, refusal }
import ./robot
import ./valve { ValveId }
import ./wording

const min_players = 2
const max_players = 6
const turn_time = 3m
const missing_turn_time = 30s  // for a player who's cut off or ran out of time, until they're back

const short_turn_warning: Text =
  "You have only {missing_turn_time.seconds()} seconds for this turn. "
    + "Press Enter to get {turn_time.seconds() / 60} minutes."

// Stands for one connection, and is never used again.
pub type ClientId = distinct Int

pub data Letter { to: ClientId, text: Text }

type Presence = here(ClientId) | cut_off | gone

type Person {
  key: Text,  // Whoever shows it can take over their seat.
  presence: Presence,
  allowance: Allowance,
  missing_since: MonotonicTime? = none,
}

// They're seated, or able to rejoin.
fn Person.is_attending(self) -> Bool { @presence is :here(_) | :cut_off }

// A member with no `person` is a robot.
type Member { name: Name, person: Person? }

fn Member.title(self) -> Text {
  if @person is none { "{@name} (robot)" } else { @name }
}

spec fn Member.may_be_cut_short(self) -> Bool {
  @person is some(person) and person.presence is :here(_) and person.missing_since is not none
}

spec fn has_robot(members: [Member], seat: Int) -> Bool {
  members.get(seat) is some(member) and member.person is none
}

spec fn has_person(members: [Member], seat: Int) -> Bool {
  members.get(seat) is some(member) and member.person is not none
}

// It's none unless a person has that seat.
spec fn presence_in(members: [Member], seat: Int) -> Presence? {
  members.get(seat)?.person?.presence
}

// During a game, a member's position is their seat, so one who leaves stays listed until it ends.
pub type Workshop {
  name: Name,
  members: List<Member> = [],
  game: Game? = none,
  game_began: MonotonicTime,
  turn_began: MonotonicTime,
  last_departure: MonotonicTime,  // when someone last left or was cut off
  spare_allowances: SpareAllowances = SpareAllowances(),
  ending: Ending? = none,  // of a game that has just ended, until the hall takes it
}
  // Nothing that anyone does restarts the clock of a turn that's under way.
  claim every pub method {
    if old @game is some(before) and @game is some(after) {
      @turn_began == old @turn_began or is_later(after, before)
    }
  }

  // Whatever happened in an earlier game, nobody begins a new one as missing.
  claim every pub method {
    if old @game is none and @game is not none {
      every member in @members { member.person?.missing_since is none }
    }
  }

  // Nobody who's connected becomes missing in the middle of a turn, when no prompt would warn them.
  claim every pub method {
    if old @game is some(before) and @game is some(after) and not is_later(after, before) {
      every seat, member in @members {
        if member.may_be_cut_short() { (old @members).get(seat)?.may_be_cut_short() == true }
      }
    }
  }

  // While a game lasts, no robot's seat becomes a person's, and no person's a robot's.
  claim every pub method {
    if old @game is not none and @game is not none {
      @members.size == (old @members).size and every seat, member in old @members {
        (@members[seat].person is none) == (member.person is none)
      }
    }
  }

  // The turn is never left with a robot.
  claim every pub method {
    if not waits_for_robot(old self) { not waits_for_robot(self) }
  }

spec fn waits_for_robot(shop: Workshop) -> Bool {
  shop.game is some(game) and has_robot(shop.members, game.turn)
}

spec fn is_later(a: Game, b: Game) -> Bool {
  a.round > b.round or (a.round == b.round and a.turn > b.turn)
}

pub fn Workshop.new(name: Name) -> Workshop {
  now = Clock.monotonic()
  Workshop { name, game_began: now, turn_began: now, last_departure: now }
}

// Robots don't count.
pub fn Workshop.is_empty(self) -> Bool {
  claim result == every member in @members { member.person?.presence is none | some(:gone) }

  not @members.any(member => member.person is some(person) and person.is_attending())
}

// Nobody is connected, though someone may yet come back.
pub fn Workshop.is_deserted(self) -> Bool {
  @members.all(member => member.person?.presence is not some(:here(_)))
}

// How long a deserted game was played, from its start until it was last deserted.
pub fn Workshop.time_played(self) -> Duration { @last_departure - @game_began }

// ## Coming and going

pub fn Workshop.join(edit self, edit mail: List<Letter>, client: ClientId, name: Name) {
  claim spares_the_others(old @members, @members, client)

  @check_may_sit(name)
  seat = @members.size
  key = codec.hex(Random.bytes(16))
  allowance = @spare_allowances.take_for_newcomer().after_command()
  @sit_down(edit mail, Member { name, person: Person { key, presence: :here(client), allowance } })
  @tell(edit mail, seat, "If your connection freezes, come back with: rejoin {@name} {key}")
}

fn Workshop.seat_robot(edit self, edit mail: List<Letter>, name: Name) {
  @check_may_sit(name)
  @sit_down(edit mail, Member { name, person: none })
}

fn Workshop.check_may_sit(self, name: Name) {
  if @game is not none { fail refusal("A game is under way there.") }
  if @members.any(member => member.name == name) { fail refusal("That name is taken there.") }
  if @members.size >= max_players { fail refusal("That workshop is full.") }
}

fn Workshop.sit_down(edit self, edit mail: List<Letter>, member: Member) {
  @members.push(member)
  @announce(edit mail, "{member.title()} sits down. Here now: {@roll_call()}.")
}

pub fn Workshop.leave(edit self, edit mail: List<Letter>, client: ClientId) {
  claim spares_the_others(old @members, @members, client)

  seat = @seat_of(client)
  @person_in(seat).presence = :gone
  @last_departure = Clock.monotonic()
  @announce(edit mail, "{@members[seat].name} has left.")
  if @game is none { @free_seats() } else if @game?.turn == seat { @begin_turn(edit mail) }
}

// Between games, only robots and those who are connected have seats.
fn Workshop.free_seats(edit self) {
  for member in @members {
    person = member.person else continue
    if person.presence is not :here(_) { @spare_allowances.keep(person.allowance) }
  }

  @members.retain(member => member.person?.presence is none | some(:here(_)))
}

fn Workshop.dismiss(edit self, edit mail: List<Letter>, name: Name) {
  // It removes just a robot of that name, and only between games.
  claim if succeeds {
    old @game is none and any seat, member in old @members {
      member.name == name
        and member.person is none
        and @members == (old @members)[..seat] + (old @members)[seat + 1..]
    }
  } else {
    @members == old @members
  }

  claim keeps_the_connected(old @members, @members)

  if @game is not none { fail refusal("Nobody can be dismissed during a game.") }
  seat = @members.find_where(member => member.name == name)
    else fail refusal("Nobody here is called {name}.")
  if @members[seat].person is not none { fail refusal("Only a robot can be dismissed.") }

  @announce(edit mail, "{@members[seat].title()} has left.")
  _ = @members.remove(seat)
}

// During a game, the seat is kept for `rejoin`.
pub fn Workshop.lose_connection(edit self, edit mail: List<Letter>, client: ClientId) {
  claim spares_the_others(old @members, @members, client)

  if @game is none { return @leave(edit mail, client) }

  now = Clock.monotonic()
  @last_departure = now
  seat = @seat_of(client)
  edit person = @person_in(seat)
  person.presence = :cut_off
  person.missing_since = person.missing_since else now
  @announce(edit mail, "{@members[seat].name} has been cut off.")
}

// A key opens the person's seat that it was made for, unless that has been given up.
pub spec fn Workshop.opens(self, key: Str, seat: Int) -> Bool {
  @members.get(seat)?.person is some(person)
    and person.key == key
    and person.presence is :here(_) | :cut_off
}

pub fn Workshop.seat_with_key(self, key: Str) -> Seat? {
  claim if result is some(seat) {
    @opens(key, seat)
  } else {
    every seat in 0..@members.size { not @opens(key, seat) }
  }

  @members.find_where(
    member => member.person is some(person)
      and person.is_attending()
      and sha256.constant_time_eq(person.key, key)
  )
}

pub fn Workshop.key_of(self, client: ClientId) -> Text { @person_in(@seat_of(client)).key }

// The keys that open a seat here.
pub fn Workshop.keys(self) -> List<Text> {
  @members
    .filter_map(member => member.person)
    .filter(person => person.is_attending())
    .map(person => person.key)
}

pub fn Workshop.client_in(self, seat: Seat) -> ClientId? {
  if @members[seat].person?.presence is some(:here(client)) { client } else { none }
}

pub fn Workshop.rejoin(edit self, edit mail: List<Letter>, client: ClientId, seat: Seat) {
  proved require has_person(@members, seat)

  // The client gets that seat, and nobody else's changes.
  claim @members.size == (old @members).size
  claim if succeeds {
    presence_in(@members, seat) == :here(client)
  } else {
    @members == old @members
  }

  claim every other, member in old @members { other == seat or @members[other] == member }

  @keep_pace(seat)
  edit person = @person_in(seat)
  person.presence = :here(client)
  person.missing_since = none
  @announce(edit mail, "{@members[seat].name} is back.")
  if @game is some(game) { @show(edit mail, game, seat, wording.whole_view) }
}

fn Workshop.seat_of(self, client: ClientId) -> Seat {
  @members.find_where(member => member.person?.presence == :here(client))
    else panic("the hall only passes on the commands of a workshop's own members")
}

fn Workshop.person_in(self, seat: Seat) -> edit Person {
  @members[seat].person else panic("a seat that's found by a connection or a key is a person's")
}

fn Workshop.keep_pace(edit self, seat: Seat) {
  edit person = @person_in(seat)
  person.allowance = person.allowance.after_command()
}

fn Workshop.names(self) -> List<Name> { @members.map(member => member.name) }

fn Workshop.roll_call(self) -> Text { @members.map(member => member.title()).join(", ") }

// ## Playing

// The seat comes from the connection, and never from the request, so nobody can act for another.
pub fn Workshop.obey(edit self, edit mail: List<Letter>, client: ClientId, request: Request) {
  claim before Game.trade(_, seat, trade) {
    spec presence = presence_in(old @members, seat)
    (request == :trade(trade) and presence == :here(client))
      or (has_robot(old @members, seat) and is_robots_trade(seat, trade))
  }

  claim before Game.work(_, seat, job) {
    spec presence = presence_in(old @members, seat)
    (request == :work(job) and presence == :here(client))
      or (job is :pass and presence == :gone)
      or (has_robot(old @members, seat) and is_robots_job(seat, job))
  }

  // Tracing changes nothing in the game or its clock, and nobody else is told of it.
  claim if request is :trace(_) {
    identical(@game, old @game)
      and @turn_began == old @turn_began
      and every i, letter in mail { (old mail).get(i) == letter or letter.to == client }
  }

  // No command takes a seat from someone who's connected.
  claim keeps_the_connected(old @members, @members)
  claim spares_the_others(old @members, @members, client)

  seat = @seat_of(client)
  @keep_pace(seat)
  match request {
    :say(words) => @announce(edit mail, wording.chat(@members[seat].name, words).join("\n"))
    :seat_robot(name) => @seat_robot(edit mail, name)
    :dismiss(name) => @dismiss(edit mail, name)
    :start => @start(edit mail)
    :look => @show(edit mail, @playing(), seat, wording.whole_view)
    :trace(id) => @show_trace(edit mail, @playing(), seat, id)
    :work(job) => {
      @report(edit mail, @playing().work(seat, job))
      @begin_turn(edit mail)
    }
    :trade(trade) => @report(edit mail, [@playing().trade(seat, trade)])
  }
}

spec fn keeps_the_connected(before: [Member], after: [Member]) -> Bool {
  every earlier in before {
    if earlier.person is some(person) and person.presence is :here(_) {
      any member in after {
        member.name == earlier.name and member.person?.presence == person.presence
      }
    }
  }
}

// Everyone else who's connected has just the allowance that they had, wherever they now sit.
spec fn spares_the_others(before: [Member], after: [Member], actor: ClientId?) -> Bool {
  every earlier in before {
    if earlier.person is some(person) and person.presence is :here(client) and client != actor {
      any member in after {
        member.person is some(same)
          and same.presence == person.presence
          and identical(same.allowance, person.allowance)
      }
    }
  }
}

fn Workshop.playing(self) -> edit Game fails Refusal {
  @game else fail refusal("No game is under way. Begin one with: start")
}

fn Workshop.start(edit self, edit mail: List<Letter>) {
  if @game is not none { fail refusal("The game has already begun.") }
  if @members.size < min_players {
    fail refusal("It takes at least {min_players} to trade. Seat a robot with: robot NAME")
  }

  var rng = random.new(Random.below(Int.max_value()))
  @game = Game(deal.draw(edit rng, @members.size))
  @game_began = Clock.monotonic()
  for edit member in @members {
    if edit member.person is some(person) { person.missing_since = none }
  }

  @announce(edit mail, "The workshop opens. The order of play is: {@roll_call()}.")
  @announce(edit mail, "You have {turn_time.seconds() / 60} minutes for a turn.")
  @announce(edit mail, "Type `look` to see what everyone has and needs.")
  for seat, member in @members {
    key = member.person?.key else continue
    @tell(edit mail, seat, "If you're cut off, come back with: rejoin {@name} {key}")
  }

  @begin_turn(edit mail)
}

// Plays for robots and passes for those who have gone, and then either prompts the next person or
// clears up the game.
fn Workshop.begin_turn(edit self, edit mail: List<Letter>) {
  // No turn waits for a robot, or for someone who has gone.
  claim if @game is some(after) {
    not after.is_over()
      and presence_in(@members, after.turn) != :gone
      and not has_robot(@members, after.turn)
      and old @game is some(before)
      and not is_later(before, after)
      and (is_later(after, before) or presence_in(old @members, before.turn) != :gone)
  }

  // If the player is connected but missing, they've been warned.
  claim if @game is some(after) and @members.get(after.turn)?.person is some(player) {
    if player.presence is :here(client) and player.missing_since is not none {
      mail.has(Letter { to: client, text: short_turn_warning })
    }
  }

  claim keeps_the_connected(old @members, @members)
  claim spares_the_others(old @members, @members, none)

  while @game is some(game) and not game.is_over() and not @is_empty() {
    turn = game.turn
    @turn_began = Clock.monotonic()
    match @members[turn].person?.presence {
      some(:here(_) | :cut_off) => return @prompt(edit mail, game)
      some(:gone) => @pass_for_player(edit mail)
      none => {
        @prompt(edit mail, game)
        @play_for_robot(edit mail, turn) catch refused {
          panic("a robot's move was refused: {refused.reason}")
        }
      }
    }
  }

  @game = none
  @free_seats()
  @announce(edit mail, "Type `start` to play again.")
}

pub fn Workshop.take_ending(edit self) -> Ending? { @ending.take() }

fn Workshop.pass_for_player(edit self, edit mail: List<Letter>) {
  claim before Game.work(_, _, job) { job is :pass }

  events = @playing().work(@playing().turn, :pass) catch _ {
    panic("a game is under way, and the player whose turn it is can always pass")
  }

  @report(edit mail, events)
}

// The robot chose this move, from a view that was made for that seat.
spec fn is_robots_job(seat: Seat, job: Job) -> Bool {
  any robot.job(view) returned chosen { view.viewer == seat and chosen == job }
}

spec fn is_robots_trade(seat: Seat, trade: Trade) -> Bool {
  any robot.sales(view) returned chosen { view.viewer == seat and chosen.has(trade) }
    or any robot.purchases(view) returned chosen {
      view.viewer == seat and any offer in chosen { trade == :buy(offer.code) }
    }
}

fn Workshop.play_for_robot(edit self, edit mail: List<Letter>, seat: Seat) {
  proved require has_robot(@members, seat)

  // It sees only its own seat's view, and the only moves that are made are those that it chooses.
  claim before Game.view(_, viewer) { viewer == seat }
  claim before robot.purchases(view) { last Game.view returned view }
  claim before robot.job(view) { last Game.view returned view }
  claim before robot.sales(view) { last Game.view returned view }
  claim before Game.work(_, mover, job) { mover == seat and is_robots_job(seat, job) }
  claim before Game.trade(_, mover, trade) { mover == seat and is_robots_trade(seat, trade) }

  purchases = robot.purchases(@playing().view(seat))
  for offer in purchases {
    @report(edit mail, [@playing().trade(seat, :buy(offer.code))])
  }

  job = robot.job(@playing().view(seat))
  @report(edit mail, @playing().work(seat, job))
  if @playing().is_over() { return }

  sales = robot.sales(@playing().view(seat))
  for trade in sales { @report(edit mail, [@playing().trade(seat, trade)]) }
}

// ## The clock

pub fn Workshop.is_missing(self, client: ClientId) -> Bool {
  @person_in(@seat_of(client)).missing_since is not none
}

pub fn Workshop.hear_from(edit self, client: ClientId) {
  seat = @seat_of(client)
  @person_in(seat).missing_since = none
}

pub fn Workshop.is_overdue(self, now: MonotonicTime) -> Bool {
  claim if @game is not none and now - @turn_began >= 3m { result }
  claim if now - @turn_began < 30s { not result }

  // A player who isn't missing has the full time.
  claim if @game is some(game) and @members.get(game.turn)?.person?.missing_since is none {
    result == (now - @turn_began >= 3m)
  }

  game = @game else return false
  if now - @turn_began >= turn_time { return true }
  @members[game.turn].person?.missing_since is some(since)
    and now - max(since, @turn_began) >= missing_turn_time
}

// Passes for the player whose turn it is, if their time has run out.
pub fn Workshop.check_clock(edit self, edit mail: List<Letter>) {
  claim spares_the_others(old @members, @members, none)

  now = Clock.monotonic()
  turn = @game?.turn else return
  if not @is_overdue(now) { return }

  if edit @members[turn].person is some(person) { person.missing_since = now }
  @announce(edit mail, "{@members[turn].name} is out of time.")
  @pass_for_player(edit mail)
  @begin_turn(edit mail)
}

// ## Telling

fn Workshop.prompt(self, edit mail: List<Letter>, game: Game) {
  for seat in 0..@members.size {
    if seat == game.turn {
      @show(edit mail, game, seat, wording.own_turn)
      if @members[seat].person?.missing_since is not none {
        @tell(edit mail, seat, short_turn_warning)
      }
    } else {
      @tell(edit mail, seat, "It's {@members[game.turn].name}'s turn.")
    }
  }
}

fn Workshop.show(
  self,
  edit mail: List<Letter>,
  game: Game,
  seat: Seat,
  layout: fn([Name], View) -> Text,
) {
  // A view is only sent to the seat that it was made for.
  claim before Game.view(_, viewer) { viewer == seat }
  claim mail.size >= (old mail).size and every i, letter in mail {
    (old mail).get(i) == letter or presence_in(@members, seat) == :here(letter.to)
  }

  @tell(edit mail, seat, layout(@names(), game.view(seat)))
}

fn Workshop.show_trace(self, edit mail: List<Letter>, game: Game, seat: Seat, id: ValveId) {
  // A trace is only sent to the seat that it was made for.
  claim before Game.trace(_, viewer, traced) { viewer == seat and traced == id }
  claim mail.size >= (old mail).size and every i, letter in mail {
    (old mail).get(i) == letter or presence_in(@members, seat) == :here(letter.to)
  }

  @tell(edit mail, seat, wording.trace(@names(), game.trace(seat, id)))
}

fn Workshop.report(edit self, edit mail: List<Letter>, events: [Event]) {
  // An event is only sent to the seats that may see it.
  claim before Workshop.tell(_, _, seat, text) {
    any event in events {
      event.is_seen_by(seat) and text == wording.event((old self).names(), event)
    }
  }

  claim never uses Workshop.announce

  for event in events {
    text = wording.event(@names(), event)
    for seat in 0..@members.size {
      if event.is_seen_by(seat) { @tell(edit mail, seat, text) }
    }

    if event is :ended(_, _) {
      @ending = Ending { workshop: @name, keys: @keys(), text, at: Clock.monotonic() }
    }
  }
}

fn Workshop.announce(self, edit mail: List<Letter>, text: Str) {
  for seat in 0..@members.size { @tell(edit mail, seat, text) }
}

fn Workshop.tell(self, edit mail: List<Letter>, seat: Seat, text: Str) {
  claim if presence_in(@members, seat) is some(:here(client)) {
    mail == old mail + [Letter { to: client, text }]
  } else {
    mail == old mail
  }

  if @client_in(seat) is some(client) { mail.push(Letter { to: client, text }) }
}
