// One workshop, where a group of players sits. Nothing here waits or touches a connection: each
// method adds what the players should be told to a list of letters.
import ./command { Name }
import ./refusal { refusal }

pub const max_players = 6

// Stands for one connection, and is never used again.
pub type ClientId = distinct Int

pub data Letter { to: ClientId, text: Text }

data Member { name: Name, client: ClientId }

pub type Workshop { members: List<Member> = [] }

pub fn Workshop.new() -> Workshop { Workshop {} }

pub fn Workshop.is_empty(self) -> Bool { @members.is_empty() }

pub fn Workshop.join(edit self, edit mail: List<Letter>, client: ClientId, name: Name) {
  if @members.any(member => member.name == name) { fail refusal("That name is taken there.") }
  if @members.size >= max_players { fail refusal("That workshop is full.") }

  @members.push(Member { name, client })
  @announce(
    edit mail,
    "{name} sits down. Here now: {@members.map(member => member.name).join(", ")}.",
  )
}

pub fn Workshop.leave(edit self, edit mail: List<Letter>, client: ClientId) {
  member = @members.remove(@seat_of(client))
  @announce(edit mail, "{member.name} has left.")
}

pub fn Workshop.say(self, edit mail: List<Letter>, client: ClientId, words: Str) {
  @announce(edit mail, "<{@members[@seat_of(client)].name}> {words}")
}

fn Workshop.seat_of(self, client: ClientId) -> Int {
  @members.find_where(member => member.client == client)
    else panic("the hall only passes on the commands of a workshop's own members")
}

fn Workshop.announce(self, edit mail: List<Letter>, text: Str) {
  for member in @members { mail.push(Letter { to: member.client, text }) }
}
