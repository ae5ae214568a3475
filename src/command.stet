// Reads the lines that players send.
import unicode
import ./game { Job, Trade }
import ./refusal { refusal }
import ./valve { Coins, Guarantee, Promise, ValveId, max_coins, no_guarantee }

// A player's or a workshop's name. It begins many lines, so it can't hold anything that would let
// it pass for other text.
pub type Name = Text
  where 1 <= it.size <= 16 and it.bytes.all(byte => byte is 'a'..='z' | '0'..='9')

// A command that needs a seat, and is carried out by its workshop.
pub type Request =
  | say(Text)
  | seat_robot(Name)
  | dismiss(Name)
  | start
  | look
  | trace(ValveId)
  | work(Job)
  | trade(Trade)

pub type Command =
  | join(workshop: Name, player: Name)
  | rejoin(workshop: Name, key: Text)
  | seated(Request)
  | leave
  | rules
  | help
  | quit

table Verb | usage: Str                                | purpose: Str {
  join     | "join WORKSHOP NAME"                      | "sit down, in a new or old workshop"
  rejoin   | "rejoin WORKSHOP KEY"                     | "come back after being cut off"
  robot    | "robot NAME"                              | "seat a robot, between games"
  dismiss  | "dismiss NAME"                            | "remove a robot, between games"
  start    | "start"                                   | "begin a game for 2 to 6 players"
  look     | "look"                                    | "see every bench"
  trace    | "trace VALVE"                             | "see its sales and claims so far"
  rummage  | "rummage"                                 | "(a turn) find 3 untested valves"
  test     | "test VALVE"                              | "(a turn) test it in private"
  switch   | "switch VALVE VALVE ..."                  | "(a turn) try them in your radio"
  prove    | "prove VALVE"                             | "(a turn) test it in public, and claim"
  pass     | "pass"                                    | "(a turn) do nothing"
  sell     | "sell VALVE for PRICE [alive|good LIMIT]" | "offer it, as is or guaranteed"
  withdraw | "withdraw VALVE"                          | "take your offer back"
  buy      | "buy OFFER"                               | "accept an offer, by its letter"
  say      | "say WORDS"                               | "talk to the workshop"
  leave    | "leave"                                   | "give up your seat"
  rules    | "rules"                                   | "explain the game"
  help     | "help"                                    | "list these commands"
  quit     | "quit"                                    | "give up your seat and hang up"
}

pub fn help() -> Text {
  unicode.format_table(Verb.all.map(verb => ["  {verb.usage}", verb.purpose]), []).trim_end()
}

pub fn parse(line: [u8]) -> Command {
  text = line.utf8() else fail refusal("That line isn't UTF-8 text.")

  // With a control character, such as CR or an escape, chat could pass for the server's own words.
  if text.char_list().any(char => char.is_unsafe_to_print()) {
    fail refusal("That line has a control character in it.")
  }

  (first, after) = text.trim().cut(' ')
  verb = Verb.from_name(first.lower_ascii())
    else fail refusal("That isn't a command. Type `help` for the list.")
  rest = (after else "").trim()
  if verb is :say and not rest.is_empty() { return :seated(:say(rest)) }

  lowered = rest.lower_ascii()
  parse_arguments(verb, lowered.words().list()) else fail refusal("Write it as: {verb.usage}")
}

fn parse_arguments(verb: Verb, words: [Str]) -> Command? {
  match (verb, words) {
    (:join, [workshop, player]) => :join(parse_name(workshop), parse_name(player))
    (:rejoin, [workshop, key]) => :rejoin(parse_name(workshop), key)
    (:leave, []) => :leave
    (:rules, []) => :rules
    (:help, []) => :help
    (:quit, []) => :quit
    else => :seated(try parse_request(verb, words))
  }
}

fn parse_request(verb: Verb, words: [Str]) -> Request? {
  match (verb, words) {
    (:robot, [name]) => :seat_robot(parse_name(name))
    (:dismiss, [name]) => :dismiss(parse_name(name))
    (:start, []) => :start
    (:look, []) => :look
    (:trace, [id]) => :trace(try parse_valve(id))
    (:rummage, []) => :work(:rummage)
    (:test, [id]) => :work(:test(try parse_valve(id)))
    (:switch, [_, ..]) => {
      ids = words.filter_map(word => parse_valve(word))
      if ids.size == words.size { :work(:switch_on(ids)) } else { none }
    }
    (:prove, [id]) => :work(:prove(try parse_valve(id)))
    (:pass, []) => :work(:pass)
    (:sell, [id, "for", price, ..]) =>
      :trade(:offer(try parse_valve(id), parse_coins(price), try parse_guarantee(words[3..])))
    (:withdraw, [id]) => :trade(:withdraw(try parse_valve(id)))
    (:buy, [code]) => :trade(:buy(parse_offer_code(code)))
    else => none
  }
}

fn parse_coins(word: Str) -> Coins {
  if word.parse_digits(10) is some(count) and Coins.of(count) is some(coins) { return coins }
  fail refusal("A price or a limit is a whole number of coins, up to {max_coins}.")
}

fn parse_guarantee(words: [Str]) -> Guarantee? {
  (promise, limit): (Promise, Str) = match words {
    [] => return no_guarantee
    ["alive", count] => (:alive, count)
    ["good", count] => (:good, count)
    else => return none
  }

  guarantee = Guarantee { promise, limit: parse_coins(limit) }
  if guarantee.limit == 0 { fail refusal("A guarantee has to be worth at least 1 coin.") }
  guarantee
}

fn parse_offer_code(word: Str) -> Text {
  if not word.bytes.all(byte => byte.is_letter()) {
    fail refusal("Give the offer's letter, as in: buy A")
  }

  word.upper_ascii()
}

// Reads "7" or "#7".
fn parse_valve(word: Str) -> ValveId? { ValveId.of(try word.trim_prefix("#").parse_digits(10) - 1) }

fn parse_name(word: Str) -> Name {
  Name.of(word) else fail refusal("A name is 1 to 16 letters (a to z) or digits.")
}
