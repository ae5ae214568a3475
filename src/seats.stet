// Who sits at a workshop, in order of play: its robots, and its people with their connections, keys
// and allowances. It knows nothing of the game, so the workshop says when each change may be made.
import codec
import sha256
import ./command { Name }
import ./mail { ClientId, Letter, Mail }
import ./market { Seat }
import ./pace { Allowance, SpareAllowances }
import ./refusal { refusal }

const max_players = 6

pub type Presence = here(ClientId) | cut_off | gone

pub data Person {
  key: Text,  // Whoever shows it can take over their seat.
  presence: Presence,
  allowance: Allowance,
  missing_since: MonotonicTime? = none,  // when they were cut off or ran out of time
}

// They're seated, or able to rejoin.
fn Person.is_attending(self) -> Bool { @presence is :here(_) | :cut_off }

// A member with no `person` is a robot.
pub data Member { name: Name, person: Person? }

fn Member.title(self) -> Text {
  if @person is none { "{@name} (robot)" } else { @name }
}

// A member's position is their seat, so one who leaves stays listed until `free_unused` is called.
pub type Seats {
  pub readonly members: List<Member> = [],
  spare_allowances: SpareAllowances = SpareAllowances(),
}

pub fn Seats.new() -> Seats { Seats {} }

// ## Who's there

pub fn Seats.name_in(self, seat: Seat) -> read Name { @members[seat].name }

pub fn Seats.names(self) -> List<Name> { @members.map(member => member.name) }

pub fn Seats.roll_call(self) -> Text { @members.map(member => member.title()).join(", ") }

// Robots don't count.
pub fn Seats.is_empty(self) -> Bool {
  claim result == every member in @members { member.person?.presence is none | some(:gone) }

  not @members.any(member => member.person is some(person) and person.is_attending())
}

// Nobody is connected, though someone may yet come back.
pub fn Seats.is_deserted(self) -> Bool {
  @members.all(member => member.person?.presence is not some(:here(_)))
}

pub fn Seats.seat_of(self, client: ClientId) -> Seat {
  @members.find_where(member => member.person?.presence == :here(client))
    else panic("the hall only passes on the commands of a workshop's own members")
}

pub fn Seats.client_in(self, seat: Seat) -> ClientId? {
  if @members[seat].person?.presence is some(:here(client)) { client } else { none }
}

fn Seats.person_in(self, seat: Seat) -> edit Person {
  @members[seat].person else panic("a seat that's found by a connection or a key is a person's")
}

// ## Coming and going

// Returns their new key. Joining counts as a command.
pub fn Seats.add_person(edit self, edit mail: Mail, client: ClientId, name: Name) -> Text {
  @check_may_sit(name)
  key = codec.hex(Random.bytes(16))
  allowance = @spare_allowances.take_for_newcomer().after_command()
  @sit_down(edit mail, Member { name, person: Person { key, presence: :here(client), allowance } })
  key
}

pub fn Seats.add_robot(edit self, edit mail: Mail, name: Name) {
  @check_may_sit(name)
  @sit_down(edit mail, Member { name, person: none })
}

fn Seats.check_may_sit(self, name: Name) {
  if @members.any(member => member.name == name) { fail refusal("That name is taken there.") }
  if @members.size >= max_players { fail refusal("That workshop is full.") }
}

fn Seats.sit_down(edit self, edit mail: Mail, member: Member) {
  @members.push(member)
  @announce(edit mail, "{member.title()} sits down. Here now: {@roll_call()}.")
}

pub fn Seats.remove_robot(edit self, edit mail: Mail, name: Name) {
  seat = @members.find_where(member => member.name == name)
    else fail refusal("Nobody here is called {name}.")
  if @members[seat].person is not none { fail refusal("Only a robot can be dismissed.") }

  @announce(edit mail, "{@members[seat].title()} has left.")
  _ = @members.remove(seat)
}

pub fn Seats.give_up(edit self, edit mail: Mail, seat: Seat) {
  @person_in(seat).presence = :gone
  @announce(edit mail, "{@name_in(seat)} has left.")
}

pub fn Seats.cut_off(edit self, edit mail: Mail, seat: Seat) {
  edit person = @person_in(seat)
  person.presence = :cut_off
  person.missing_since = person.missing_since else Clock.monotonic()
  @announce(edit mail, "{@name_in(seat)} has been cut off.")
}

// Coming back counts as a command.
pub fn Seats.reconnect(edit self, edit mail: Mail, seat: Seat, client: ClientId) {
  @count_command(seat)
  @person_in(seat).presence = :here(client)
  @hear_from(seat)
  @announce(edit mail, "{@name_in(seat)} is back.")
}

// Keeps just the robots and those who are connected, who move up to fill the gaps.
pub fn Seats.free_unused(edit self) {
  for member in @members {
    person = member.person else continue
    if person.presence is not :here(_) { @spare_allowances.keep(person.allowance) }
  }

  @members.retain(member => member.person?.presence is none | some(:here(_)))
}

// Refuses the command if it's beyond the person's pace.
pub fn Seats.count_command(edit self, seat: Seat) {
  edit person = @person_in(seat)
  person.allowance = person.allowance.after_command()
}

// ## Keys

// A key opens the person's seat that it was made for, unless that has been given up.
pub spec fn Seats.opens(self, key: Str, seat: Int) -> Bool {
  @members.get(seat)?.person is some(person)
    and person.key == key
    and person.presence is :here(_) | :cut_off
}

pub fn Seats.seat_with_key(self, key: Str) -> Seat? {
  claim if result is some(seat) {
    @opens(key, seat)
  } else {
    every seat in 0..@members.size { not @opens(key, seat) }
  }

  @members.find_where(
    member => member.person is some(person)
      and person.is_attending()
      and sha256.constant_time_eq(person.key, key)
  )
}

pub fn Seats.key_of(self, client: ClientId) -> Text { @person_in(@seat_of(client)).key }

// The keys that open a seat here.
pub fn Seats.keys(self) -> List<Text> {
  @members
    .filter_map(member => member.person)
    .filter(person => person.is_attending())
    .map(person => person.key)
}

// ## Who's missing

pub fn Seats.missing_since(self, seat: Seat) -> MonotonicTime? {
  @members[seat].person?.missing_since
}

pub fn Seats.mark_missing(edit self, seat: Seat, now: MonotonicTime) {
  if edit @members[seat].person is some(person) { person.missing_since = now }
}

pub fn Seats.hear_from(edit self, seat: Seat) { @person_in(seat).missing_since = none }

pub fn Seats.clear_missing(edit self) {
  for edit member in @members {
    if edit member.person is some(person) { person.missing_since = none }
  }
}

// ## Letters

pub fn Seats.announce(self, edit mail: Mail, text: Str) {
  for seat in 0..@members.size { @tell(edit mail, seat, text) }
}

pub fn Seats.tell(self, edit mail: Mail, seat: Seat, text: Str) {
  claim if @presence_in(seat) is some(:here(client)) {
    mail.letters == old mail.letters + [Letter { to: client, text }]
  } else {
    mail.letters == old mail.letters
  }

  if @client_in(seat) is some(client) { mail.letters.push(Letter { to: client, text }) }
}

// ## Terms for claims

pub spec fn Seats.has_robot_in(self, seat: Int) -> Bool {
  @members.get(seat) is some(member) and member.person is none
}

// It's none unless a person has that seat.
pub spec fn Seats.presence_in(self, seat: Int) -> Presence? { @members.get(seat)?.person?.presence }

pub spec fn Seats.may_be_cut_short(self, seat: Int) -> Bool {
  @members.get(seat)?.person is some(person)
    and person.presence is :here(_)
    and person.missing_since is not none
}

pub spec fn keeps_the_connected(before: Seats, after: Seats) -> Bool {
  every earlier in before.members {
    if earlier.person is some(person) and person.presence is :here(_) {
      any member in after.members {
        member.name == earlier.name and member.person?.presence == person.presence
      }
    }
  }
}

// Everyone else who's connected has just the allowance that they had, wherever they now sit.
pub spec fn spares_the_others(before: Seats, after: Seats, actor: ClientId?) -> Bool {
  every earlier in before.members {
    if earlier.person is some(person) and person.presence is :here(client) and client != actor {
      any member in after.members {
        member.person is some(same)
          and same.presence == person.presence
          and identical(same.allowance, person.allowance)
      }
    }
  }
}
