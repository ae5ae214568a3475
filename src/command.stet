// Reads the lines that players send.
import ./game { Job }
import ./refusal { refusal }
import ./valve { Kind, ValveId }

// A player's or a workshop's name. It begins many lines, so it can't hold anything that would let
// it pass for other text.
pub type Name = Text
  where 1 <= it.size <= 16 and it.bytes.all(byte => byte is 'a'..='z' | '0'..='9')

// A command that needs a seat, and is carried out by its workshop.
pub type Request = say(Text) | start | look | work(Job)

pub type Command = join(workshop: Name, player: Name) | seated(Request) | leave | help | quit

table Verb | usage: Str               | purpose: Str {
  join     | "join WORKSHOP NAME"     | "sit down in a workshop, opening it if it's new"
  start    | "start"                  | "begin a game, once 2 to 6 have sat down"
  look     | "look"                   | "see every bench"
  rummage  | "rummage KIND"           | "(a turn) find 3 untested valves of one kind"
  test     | "test VALVE"             | "(a turn) learn its condition in private"
  switch   | "switch VALVE VALVE ..." | "(a turn) try those valves in your radio"
  pass     | "pass"                   | "(a turn) do nothing"
  say      | "say WORDS"              | "talk to the workshop"
  leave    | "leave"                  | "give up your seat"
  help     | "help"                   | "list these commands"
  quit     | "quit"                   | "give up your seat and hang up"
}

pub fn help() -> Text {
  Verb.all.map(verb => "  {verb.usage.pad_end(26)}{verb.purpose}").join("\n")
}

pub fn parse(line: [u8]) -> Command {
  text = line.utf8() else fail refusal("That line isn't UTF-8 text.")

  // With a control character, such as CR or an escape, chat could pass for the server's own words.
  if text.char_list().any(char => char.is_unsafe_to_print()) {
    fail refusal("That line has a control character in it.")
  }

  (first, after) = text.trim().cut(' ')
  verb = Verb.from_name(first.lower_ascii())
    else fail refusal("That isn't a command. Type `help` for the list.")
  rest = (after else "").trim()
  if verb is :say and not rest.is_empty() { return :seated(:say(rest)) }

  lowered = rest.lower_ascii()
  parse_arguments(verb, lowered.words().list()) else fail refusal("Write it as: {verb.usage}")
}

fn parse_arguments(verb: Verb, words: [Str]) -> Command? {
  match (verb, words) {
    (:join, [workshop, player]) => :join(parse_name(workshop), parse_name(player))
    (:leave, []) => :leave
    (:help, []) => :help
    (:quit, []) => :quit
    else => :seated(try parse_request(verb, words))
  }
}

fn parse_request(verb: Verb, words: [Str]) -> Request? {
  match (verb, words) {
    (:start, []) => :start
    (:look, []) => :look
    (:rummage, [kind]) => :work(:rummage(parse_kind(kind)))
    (:test, [id]) => :work(:test(try parse_valve(id)))
    (:switch, [_, ..]) => {
      ids = words.filter_map(word => parse_valve(word))
      if ids.size == words.size { :work(:switch_on(ids)) } else { none }
    }
    (:pass, []) => :work(:pass)
    else => none
  }
}

fn parse_kind(word: Str) -> Kind {
  Kind.from_name(word) else fail refusal("The kinds are: {valve.list_kinds(Kind.all)}.")
}

// Reads "7" or "#7".
fn parse_valve(word: Str) -> ValveId? { ValveId.of(try word.trim_prefix("#").parse_digits(10) - 1) }

fn parse_name(word: Str) -> Name {
  Name.of(word) else fail refusal("A name is 1 to 16 letters (a to z) or digits.")
}
