// How long a turn lasts, and what happens when its time runs out.
part of workshop

const turn_time = 3m
const missing_turn_time = 30s  // for a player who's cut off or ran out of time, until they're back

const short_turn_warning: Text =
  "You have only {missing_turn_time.seconds()} seconds for this turn. "
    + "Press Enter to get {turn_time.seconds() / 60} minutes."

pub fn Workshop.is_missing(self, client: ClientId) -> Bool {
  @seats.missing_since(@seats.seat_of(client)) is not none
}

pub fn Workshop.hear_from(edit self, client: ClientId) { @seats.hear_from(@seats.seat_of(client)) }

pub fn Workshop.is_overdue(self, now: MonotonicTime) -> Bool {
  claim if @game is not none and now - @turn_began >= 3m { result }
  claim if now - @turn_began < 30s { not result }

  // A player who isn't missing has the full time.
  claim if @game is some(game) and @seats.members.get(game.turn)?.person?.missing_since is none {
    result == (now - @turn_began >= 3m)
  }

  game = @game else return false
  if now - @turn_began >= turn_time { return true }
  @seats.missing_since(game.turn) is some(since)
    and now - max(since, @turn_began) >= missing_turn_time
}

// Passes for the player whose turn it is, if their time has run out.
pub fn Workshop.check_clock(edit self, edit mail: Mail) {
  claim spares_the_others(old @seats, @seats, none)

  now = Clock.monotonic()
  turn = @game?.turn else return
  if not @is_overdue(now) { return }

  @seats.mark_missing(turn, now)
  @seats.announce(edit mail, "{@seats.name_in(turn)} is out of time.")
  @pass_for_player(edit mail)
  prove old @game is some(before) and @game is some(after) and is_later(after, before)
  @play_on(edit mail)
}
