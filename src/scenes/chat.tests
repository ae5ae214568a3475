// Who hears a remark, and how it's broken into lines.
import tasks
import server/scenarios { write_bytes }
import ../main { long_chat, long_say, receive, seat, send, with_server }

// Bob says the words, and both he and ann get just these lines.
fn expect_chat(words: Str, lines: [Text]) {
  with_server(() => {
    seat("attic", ["ann", "bob"])
    expected = "{lines.join("\n")}\n"
    expect send("bob", "say {words}") == expected
    expect receive("ann") == expected
  })
}

test "padded chat can't pass for an offer" with scenarios {
  excuse = "sorry, I forgot the guarantee"
  offer = "Offer A: bob's mixer #4 for 5, guaranteed good up to 20."
  expect_chat("{excuse}{" ".repeat(45)}{offer}", ["<bob> {excuse}", "<bob> {offer}"])
}

test "a word that's too long for any line starts a new one, and is cut" with scenarios {
  full = "x".repeat(73)
  match each(0..3) {
    0 => expect_chat(full, ["<bob> {full}"])
    1 => expect_chat("{full}x", ["<bob> {full}", "<bob> x"])
    else => expect_chat("hi {full}x", ["<bob> hi", "<bob> {full}", "<bob> x"])
  }
}

test "a word is never cut inside a character" with scenarios {
  expect_chat("é".repeat(40), ["<bob> {"é".repeat(36)}", "<bob> éééé"])
}

test "long chat is broken at the last space that fits" with scenarios {
  expect_chat("valve{" valve".repeat(12)}", ["<bob>{" valve".repeat(12)}", "<bob> valve"])
}

test "chat that fits keeps its spaces" with scenarios { expect_chat("a  b", ["<bob> a  b"]) }

test "a line may have 400 bytes, counting the spaces that are dropped" with scenarios {
  with_server(() => {
    seat("attic", ["ann", "bob"])
    expect send("ann", "say{" ".repeat(395)}hi") == "<ann> hi\n"
    expect receive("bob") == "<ann> hi\n"
    expect send("ann", "say{" ".repeat(396)}hi") == "! That line is too long.\n"
    expect receive("bob") == ""
  })
}

test "a remark counts once toward the pace, however many lines it takes" with scenarios {
  with_server(() => {
    seat("attic", ["ann", "bob"])
    _ = write_bytes("bob", long_say.repeat(100), 1ms)
    expect receive("ann") == long_chat("bob").repeat(100)
  })
}

test "the lines of remarks that are made at once aren't mixed" with scenarios {
  with_server(() => {
    speakers = ["bob", "cyd", "dot"]
    seat("attic", ["ann", "bob", "cyd", "dot"])
    _ = simulate(only: [], () => tasks.map(speakers, speaker => send(speaker, long_say)))
    heard = receive("ann")
    expect heard.lines().size == 18
    for speaker in speakers { expect heard.count(long_chat(speaker)) == 1 }
  })
}

test "talk stays in its workshop" with scenarios {
  with_server(() => {
    seat("attic", ["ann", "bob"])
    seat("cellar", ["cy"])
    expect send("ann", "say Any spares?\r") == "<ann> Any spares?\n"
    expect receive("bob") == "<ann> Any spares?\n"
    expect receive("cy") == ""
  })
}
