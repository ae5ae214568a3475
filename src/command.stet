// Reads the lines that players send.
import ./refusal { refusal }

// A player's or a workshop's name. It begins many lines, so it can't hold anything that would let
// it pass for other text.
pub type Name = Text
  where 1 <= it.size <= 16 and it.bytes.all(byte => byte is 'a'..='z' | '0'..='9')

pub type Command = join(workshop: Name, player: Name) | say(Text) | leave | help | quit

table Verb | usage: Str           | purpose: Str {
  join     | "join WORKSHOP NAME" | "sit down in a workshop, opening it if it's new"
  say      | "say WORDS"          | "talk to the workshop"
  leave    | "leave"              | "give up your seat"
  help     | "help"               | "list these commands"
  quit     | "quit"               | "give up your seat and hang up"
}

pub fn help() -> Text {
  Verb.all.map(verb => "  {verb.usage.pad_end(26)}{verb.purpose}").join("\n")
}

pub fn parse(line: [u8]) -> Command {
  text = line.utf8() else fail refusal("That line isn't UTF-8 text.")

  // With a control character, such as CR or an escape, chat could pass for the server's own words.
  if text.char_list().any(char => char.is_unsafe_to_print()) {
    fail refusal("That line has a control character in it.")
  }

  (first, after) = text.trim().cut(' ')
  verb = Verb.from_name(first.lower_ascii())
    else fail refusal("That isn't a command. Type `help` for the list.")
  rest = (after else "").trim()
  if verb is :say and not rest.is_empty() { return :say(rest) }

  lowered = rest.lower_ascii()
  parse_arguments(verb, lowered.words().list()) else fail refusal("Write it as: {verb.usage}")
}

fn parse_arguments(verb: Verb, words: [Str]) -> Command? {
  match (verb, words) {
    (:join, [workshop, player]) => :join(parse_name(workshop), parse_name(player))
    (:leave, []) => :leave
    (:help, []) => :help
    (:quit, []) => :quit
    else => none
  }
}

fn parse_name(word: Str) -> Name {
  Name.of(word) else fail refusal("A name is 1 to 16 letters (a to z) or digits.")
}
