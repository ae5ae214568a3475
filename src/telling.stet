// Tells each seat of the game: its own views and traces, and the events that it may see.
part of workshop

fn Workshop.prompt(self, edit mail: Mail, game: Game) {
  for seat in 0..@seats.members.size {
    if seat == game.turn {
      @show(edit mail, game, seat, wording.own_turn)
      if @seats.missing_since(seat) is not none { @seats.tell(edit mail, seat, short_turn_warning) }
    } else {
      @seats.tell(edit mail, seat, "It's {@seats.name_in(game.turn)}'s turn.")
    }
  }
}

fn Workshop.show(self, edit mail: Mail, game: Game, seat: Seat, layout: fn([Name], View) -> Text) {
  // A view is only sent to the seat that it was made for.
  claim before Game.view(_, viewer) { viewer == seat }
  claim mail.letters.size >= (old mail.letters).size and every i, letter in mail.letters {
    (old mail.letters).get(i) == letter or @seats.presence_in(seat) == :here(letter.to)
  }

  @seats.tell(edit mail, seat, layout(@seats.names(), game.view(seat)))
}

fn Workshop.show_trace(self, edit mail: Mail, game: Game, seat: Seat, id: ValveId) {
  // A trace is only sent to the seat that it was made for.
  claim before Game.trace(_, viewer, traced) { viewer == seat and traced == id }
  claim mail.letters.size >= (old mail.letters).size and every i, letter in mail.letters {
    (old mail.letters).get(i) == letter or @seats.presence_in(seat) == :here(letter.to)
  }

  @seats.tell(edit mail, seat, wording.trace(@seats.names(), game.trace(seat, id)))
}

fn Workshop.report(self, edit mail: Mail, events: [Event]) {
  // An event is only sent to the seats that may see it.
  claim before Seats.tell(_, _, seat, text) {
    any event in events {
      event.is_seen_by(seat) and text == wording.event(@seats.names(), event)
    }
  }

  claim never uses Seats.announce

  for event in events {
    text = wording.event(@seats.names(), event)
    for seat in 0..@seats.members.size {
      if event.is_seen_by(seat) { @seats.tell(edit mail, seat, text) }
    }
  }
}
