import ./refusal { Refusal }

expect parse("  JOIN Attic   Ann ") == :join("attic", "ann")
expect parse("say  Mind the GAP, señor") == :seated(:say("Mind the GAP, señor"))
expect parse("join attic") fails Refusal { reason: "Write it as: join WORKSHOP NAME" }
expect parse("say") fails Refusal { reason: "Write it as: say WORDS" }

expect parse("Robot REX") == :seated(:seat_robot("rex"))
expect parse("dismiss Rex") == :seated(:dismiss("rex"))
expect parse("robot") fails Refusal { reason: "Write it as: robot NAME" }

expect parse("test 7") == :seated(:work(:test(6)))
expect parse("prove 7") == :seated(:work(:prove(6)))
expect parse("Trace #7") == :seated(:trace(6))
expect parse("withdraw 7") == :seated(:trade(:withdraw(6)))

expect parse("switch #3 1") == :seated(:work(:switch_on([2, 0])))
expect parse("switch 3 x") fails Refusal { reason: "Write it as: switch VALVE VALVE ..." }

expect parse("rummage mixer") fails Refusal { reason: "Write it as: rummage" }

expect parse("sell 4 for 0") == :seated(:trade(:offer(3, 0, no_guarantee)))

expect parse("sell #4 for 6 Alive 99")
  == :seated(:trade(:offer(3, 6, Guarantee { promise: :alive, limit: 99 })))

expect parse("buy ab") == :seated(:trade(:buy("AB")))
expect parse("buy 4") fails Refusal { reason: "Give the offer's letter, as in: buy A" }

test "a sale with unclear terms is refused" {
  terms = each("-1", "100", "5 good", "5 good 0", "5 good 100", "5 dead 9", "5 good 9 9")
  expect parse("sell 4 for {terms}") fails Refusal { .. }
}

test "a valve is a number from 1" {
  expect parse(
    "test {each("0", "-1", "#", "1.5", "9223372036854775807", "99999999999999999999")}"
  ) fails Refusal { reason: "Write it as: test VALVE" }
}

test "a name can't pass for other text" {
  expect parse(
    "{each("join attic", "robot", "dismiss")} {each("ann:", "añn", "abcdefghijklmnopq")}"
  ) fails Refusal { reason: "A name is 1 to 16 letters (a to z) or digits." }
}

test "chat can't hold a control character" {
  expect parse("say a{each("\r", "\u{1b}", "\u{9b}", "\u{202e}")}b") fails Refusal {
    reason: "That line has a control character in it.",
  }
}

test "any line is read or refused" (verb: Verb, rest: List<u8>) {
  _ = parse(concat([verb.name, " ", rest])) catch _ { return }
}
