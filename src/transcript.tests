// What the tests of the hall and of the whole server look for in the text that a player is sent.

pub const no_seat = "! No seat there has that key. Its game may be over.\n"

// Returns the rest of the line that follows `marker`.
pub fn text_after(text: Str, marker: Str) -> Text {
  Text((text.cut_text(marker).1 else panic("{marker} wasn't sent")).cut('\n').0)
}

// The line that would bring the player back.
pub fn rejoin_in(news: Str) -> Text { text_after(news, "come back with: ") }

// The ending in what a player was told, as `rejoin` would show it.
pub fn ending_in(news: Str) -> Text? {
  rest = try news.cut_text("=== The workshop closes ===").1
  "Your last game is over.\n\n=== The workshop closes ==={rest.cut_text("Type `start`").0}"
}
