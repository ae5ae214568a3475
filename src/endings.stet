// The endings of recent games, which `rejoin` shows to their players. They outlast their workshops.
import shared_state { Queue, Table, Visitor }
import ./command { Name }

const max_endings = 1000
const time_kept = 10m

// `text` is as it was announced, and `keys` are those of the people who hadn't left by then.
pub data Ending { workshop: Name, keys: List<Text>, text: Text, at: MonotonicTime }

fn Ending.has_expired(self, now: MonotonicTime) -> Bool { now - @at >= time_kept }

// All that decides which keys show an ending, apart from its age. Workshops send it in their mail.
pub type News =
  | game_began(keys: List<Text>)
  | game_ended(Ending)
  | key_given_up(Text)  // by `leave` or `quit`, and not by a connection that closes

// Each ending's number is how many came before it, including those that have been dropped.
pub type Endings {
  kept: Queue<Ending> = Queue(),  // oldest first
  dropped: Int = 0,
  number_by_key: Table<Text, Int> = Table(),
}

pub fn Endings.new() -> Endings { Endings {} }

pub fn Endings.visit_tables(edit self, edit visitor: Visitor) {
  @kept.visit(edit visitor)
  @number_by_key.visit(edit visitor)
}

pub fn Endings.record(edit self, take news: News) {
  match take news {
    // The new game is now its players' latest, even if it never reaches an ending.
    :game_began(keys) => for key in keys { @revoke(key) }
    :game_ended(ending) => @keep(ending)
    :key_given_up(key) => @revoke(key)
  }
}

fn Endings.keep(edit self, take ending: Ending) {
  for key in ending.keys { @number_by_key.put(key, @dropped + @kept.size()) }

  @kept.push_back(ending)
  if @kept.size() > max_endings { @drop_oldest() }
}

// The key shows nothing more, until another game of its player's ends.
fn Endings.revoke(edit self, key: Str) { @number_by_key.remove(key) }

pub fn Endings.find(self, workshop: Name, key: Str, now: MonotonicTime) -> read Ending? {
  number = try @number_by_key.get(key)
  ending = @kept.get(number - @dropped) else panic("a key is dropped with its ending")
  if ending.workshop == workshop and not ending.has_expired(now) { ending } else { none }
}

pub fn Endings.drop_expired(edit self, now: MonotonicTime) {
  while @kept.first() is some(oldest) and oldest.has_expired(now) { @drop_oldest() }
}

fn Endings.drop_oldest(edit self) {
  oldest = @kept.pop_front() else return
  for key in oldest.keys {
    // By now the key may lead to a later ending.
    if @number_by_key.get(key) == @dropped { @revoke(key) }
  }

  @dropped += 1
}
