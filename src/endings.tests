import tasks

fn Endings.end_game(edit self, keys: List<Text>, text: Str) {
  @record(:game_ended(Ending { workshop: "attic", keys, text, at: Clock.monotonic() }))
}

fn Endings.shown_to(self, key: Str) -> Text? { @find("attic", key, Clock.monotonic())?.text }

test "an ending counts once toward the 1,000, and takes just its own keys with it" {
  var endings = Endings()
  endings.end_game(["ann", "bob"], "first")
  endings.end_game(["bob", "cy"], "second")
  for number in 2..1000 { endings.end_game(["a{number}", "b{number}"], "later") }

  expect endings.shown_to("ann") == "first"
  endings.end_game(["di"], "last")
  expect endings.shown_to("ann") is none and endings.shown_to("bob") == "second"
}

test "nothing is left of an ending after 10 minutes" {
  var endings = Endings()
  endings.end_game(["ann", "bob"], "first")
  _ = tasks.sleep(1s)
  endings.end_game(["bob"], "second")

  _ = tasks.sleep(599s)
  expect endings.shown_to("ann") is none
  endings.drop_expired(Clock.monotonic())
  expect endings.kept.size() == 1 and endings.shown_to("bob") == "second"

  endings.drop_expired(Clock.monotonic() + 1s)
  expect endings.kept.is_empty() and endings.number_by_key.is_empty()
}
