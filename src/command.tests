import ./refusal { Refusal }

expect parse("  JOIN Attic   Ann ") == :join("attic", "ann")
expect parse("say  Mind the GAP, señor") == :say("Mind the GAP, señor")
expect parse("join attic") fails Refusal { reason: "Write it as: join WORKSHOP NAME" }
expect parse("say") fails Refusal { reason: "Write it as: say WORDS" }

test "a name can't pass for other text" {
  expect parse("join attic {each("ann:", "añn", "abcdefghijklmnopq")}") fails Refusal {
    reason: "A name is 1 to 16 letters (a to z) or digits.",
  }
}

test "chat can't hold a control character" {
  expect parse("say a{each("\r", "\u{1b}", "\u{9b}", "\u{202e}")}b") fails Refusal {
    reason: "That line has a control character in it.",
  }
}

test "any line is read or refused" (verb: Verb, rest: List<u8>) {
  _ = parse(concat([verb.name, " ", rest])) catch _ { return }
}
