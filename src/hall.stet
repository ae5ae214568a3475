// The state that all connections share: the workshops, recent endings, and what each client has yet
// to be sent. A change runs on a draft, so a command that's refused or panics leaves the state as
// it was.
import shared_state { Queue, SharedState, Table, Tx, Visitor }
import tasks
import ./command { Command, Name }
import ./endings { Endings }
import ./mail { ClientId, Mail }
import ./refusal { refusal }
import ./wording
import ./workshop { Workshop }

const deserted_game_limit = 1000

// A client that falls further behind than this is disconnected. The most that one turn can print
// is about 300 KB, when 900 sales are claimed on, settled and listed at the end of a game.
pub const max_outbox_size = 512 << 10

const output_added = tasks.Notify.new()

// What a client has yet to be sent. If `is_last` is set, its connection ends after that. A change
// copies each row that it edits, but not a Queue's items, so one client's backlog doesn't count
// against the memory of another who sends them something.
data Outbox { messages: Queue<Text> = Queue(), bytes: Int = 0, is_last: Bool = false }

// All that was in an outbox, ready to send.
pub data Output { text: Text, is_last: Bool }

data Client { outbox: Outbox = Outbox {}, workshop: Name? = none }

pub type Hall {
  clients: Table<ClientId, Client> = Table(),
  workshops: Table<Name, Workshop> = Table(),
  endings: Endings = Endings(),
  clients_ever: Int = 0,
}

pub shared port Shared = SharedState<Hall>

fn Hall.visit_tables(edit self, edit visitor: Visitor) {
  @clients.visit_with_rows(edit visitor, Client.visit_tables)
  @workshops.visit(edit visitor)
  @endings.visit_tables(edit visitor)
}

fn Client.visit_tables(edit self, edit visitor: Visitor) { @outbox.messages.visit(edit visitor) }

pub fn new() -> SharedState<Hall> { shared_state.new(Hall {}, Hall.visit_tables) }

// ## Connections

pub fn Hall.connect(edit self) -> ClientId {
  @clients_ever += 1
  client = ClientId(@clients_ever)
  @clients.put(client, Client {})
  client
}

pub fn Hall.disconnect(edit self, edit tx: Tx, client: ClientId) {
  if @clients.at(client).workshop is some(name) {
    @in_workshop(edit tx, name, (shop, mail) => shop.lose_connection(edit mail, client))
  }

  @clients.remove(client)
}

// Woken whenever the client's outbox is added to.
pub fn doorbell(client: ClientId) -> tasks.Notify { output_added.derive(Int(client)) }

pub fn Hall.has_output(self, client: ClientId) -> Bool { @clients.at(client).outbox.bytes > 0 }

pub fn Hall.take_output(edit self, client: ClientId) -> Output {
  outbox = replace(edit @clients.at_to_edit(client).outbox, Outbox {})
  var text = ""
  outbox.messages.each(message => text.add(message))
  Output { text, is_last: outbox.is_last }
}

// Sends one or more lines. The last one's line ending is added here.
pub fn Hall.tell(edit self, edit tx: Tx, client: ClientId, text: Str) {
  edit outbox = @clients.at_to_edit(client).outbox
  if outbox.is_last { return }
  outbox.is_last = outbox.bytes + text.size > max_outbox_size
  message: Text = if outbox.is_last { "You fell too far behind.\n" } else { "{text}\n" }
  outbox.bytes += message.size
  outbox.messages.push_back(message)
  tx.wake_all(doorbell(client))
}

fn Hall.hang_up(edit self, edit tx: Tx, client: ClientId, last_words: Str) {
  @tell(edit tx, client, last_words)
  @clients.at_to_edit(client).outbox.is_last = true
}

// ## The clock

// Drops old endings, and passes for each player whose time has run out, until the server stops.
pub fn keep_time() {
  while tasks.sleep(1s) is :woke {
    now = Clock.monotonic()
    shared_state.change(Shared, (hall, _) => hall.endings.drop_expired(now))
    overdue = shared_state.read(
      Shared,
      hall => hall.workshops.keys_where((_, shop) => shop.is_overdue(now)),
    )
    for name in overdue {
      tasks.isolated(
        () => shared_state.change(Shared, (hall, tx) => hall.check_clock(edit tx, name))
      ) catch why {
        Log.line("couldn't end a turn in {name}: {why}")
      }
    }
  }
}

// This runs for every line, and editing a workshop copies it, so it looks first.
pub fn Hall.hear_from(edit self, client: ClientId) {
  name = @clients.at(client).workshop else return
  if @workshops.at(name).is_missing(client) { @workshops.at_to_edit(name).hear_from(client) }
}

// The workshop may have closed since it was found to be overdue.
fn Hall.check_clock(edit self, edit tx: Tx, name: Name) {
  if @workshops.has(name) {
    @in_workshop(edit tx, name, (shop, mail) => shop.check_clock(edit mail))
  }
}

// ## Commands

pub fn Hall.obey(edit self, edit tx: Tx, client: ClientId, order: Command) {
  claim before Workshop.obey(_, _, sender, request) {
    sender == client and order == :seated(request)
  }

  match order {
    :join(name, player) => @join(edit tx, client, name, player)
    :rejoin(name, key) => @rejoin(edit tx, client, name, key)
    :seated(request) => {
      name = @workshop_of(client)
      @in_workshop(edit tx, name, (shop, mail) => shop.obey(edit mail, client, request))
    }
    :leave => {
      @leave(edit tx, client, @workshop_of(client))
      @tell(edit tx, client, "You have left the workshop.")
    }
    :rules => @tell(edit tx, client, wording.rules())
    :help => @tell(edit tx, client, command.help())
    :quit => {
      if @clients.at(client).workshop is some(name) { @leave(edit tx, client, name) }
      @hang_up(edit tx, client, "Goodbye.")
    }
  }
}

fn Hall.workshop_of(self, client: ClientId) -> Name {
  @clients.at(client).workshop else fail refusal("Sit down first, with: join WORKSHOP NAME")
}

fn Hall.check_has_no_seat(self, client: ClientId) {
  if @clients.at(client).workshop is not none { fail refusal("You already have a seat.") }
}

fn Hall.join(edit self, edit tx: Tx, client: ClientId, name: Name, player: Name) {
  @check_has_no_seat(client)
  if not @workshops.has(name) { @open_workshop(name) }
  @in_workshop(edit tx, name, (shop, mail) => shop.join(edit mail, client, player))
  @clients.at_to_edit(client).workshop = name
}

fn Hall.open_workshop(edit self, name: Name) {
  if @game_to_end() is some(unwanted) { @workshops.remove(unwanted) }
  @workshops.put(name, Workshop(name))
}

// The listener limits the workshops that have someone in them, by limiting connections. Deserted
// ones make way in a crowd, so that starting games and hanging up can't fill the server. The least
// played goes first, so such games push each other out before they reach a real one.
fn Hall.game_to_end(self) -> Name? {
  if @workshops.size() < deserted_game_limit { return none }  // This only saves the search.

  deserted = @workshops.keys_where((_, shop) => shop.seats.is_deserted())
  if deserted.size < deserted_game_limit { return none }
  deserted.min_by(name => @workshops.at(name).time_played())
}

fn Hall.rejoin(edit self, edit tx: Tx, client: ClientId, name: Name, key: Str) {
  // Only a seat's own key opens it.
  claim before Workshop.rejoin(shop, _, returning, seat) {
    returning == client and shop.seats.opens(key, seat)
  }

  @check_has_no_seat(client)
  has_seat = @move_seat(edit tx, client, name, key)
  has_ending = @show_ending(edit tx, client, name, key)
  if not has_seat and not has_ending {
    @hang_up(edit tx, client, "! No seat there has that key. Its game may be over.")
  }
}

// Returns whether the key opens a seat, which is then the client's.
fn Hall.move_seat(edit self, edit tx: Tx, client: ClientId, name: Name, key: Str) -> Bool {
  seat = @workshops.get(name)?.seats.seat_with_key(key) else return false

  // The old connection may be dead without the server knowing it yet.
  if @workshops.at(name).seats.client_in(seat) is some(earlier) {
    @clients.at_to_edit(earlier).workshop = none
    @hang_up(edit tx, earlier, "Your seat has moved to a new connection.")
  }

  @in_workshop(edit tx, name, (shop, mail) => shop.rejoin(edit mail, client, seat))
  @clients.at_to_edit(client).workshop = name
  true
}

// Returns whether the key has an ending to show.
fn Hall.show_ending(edit self, edit tx: Tx, client: ClientId, name: Name, key: Str) -> Bool {
  ending = @endings.find(name, key, Clock.monotonic()) else return false
  @tell(edit tx, client, "Your last game is over.\n{ending.text}")
  true
}

fn Hall.leave(edit self, edit tx: Tx, client: ClientId, name: Name) {
  @in_workshop(edit tx, name, (shop, mail) => shop.leave(edit mail, client))
  @clients.at_to_edit(client).workshop = none
}

// Changes a workshop, delivers its mail, and closes it if it's left empty.
fn Hall.in_workshop<E>(
  edit self,
  edit tx: Tx,
  name: Name,
  change: fn(edit Workshop, edit Mail) fails E,
) {
  var mail = Mail {}
  change(edit @workshops.at_to_edit(name), edit mail)
  for letter in take mail.letters { @tell(edit tx, letter.to, letter.text) }
  for news in take mail.for_endings { @endings.record(news) }
  if @workshops.at(name).seats.is_empty() { @workshops.remove(name) }
}
