// Reads one line from the player.
import ./cards { parse_cards }
import ./decks { Edit }
import ./records { Rack, parse_rack }
import ./requests { Request }
import ./solutions { Measure }

pub table Verb | usage: Str                | purpose: Str {
  run          | "run"                     | "try your cards on all the test racks"
  watch        | "watch [RACK]"            | "see each step on the last example, or on a rack such as 3 1w 2"
  more         | "more"                    | "see the next page of steps"
  cards        | "cards"                   | "show your cards"
  insert       | "insert N CARD"           | "put a card before card N"
  replace      | "replace N CARD"          | "put a card in place of card N"
  move         | "move N M"                | "make card N card M"
  remove       | "remove N"                | "take card N away"
  clear        | "clear"                   | "take all the cards away"
  undo         | "undo"                    | "take back the last change"
  recall       | "recall shortest|fastest" | "bring back one of your best solutions"
  requests     | "requests"                | "list the requests"
  request      | "request N"               | "work on request N"
  seed         | "seed [N]"                | "show the seed, or deal the racks of seed N"
  hint         | "hint"                    | "ask the bartender"
  help         | "help"                    | "show this"
  quit         | "quit"                    | "go home"
}

pub type Command =
  | nothing
  | change(Edit)
  | undo
  | recall(Measure)
  | run
  | watch(Rack?)
  | more
  | show_cards
  | show_requests
  | choose(Request)
  | seed(Int?)
  | hint
  | help
  | quit

pub type BadCommand = wrong_usage(Verb) | no_such_request(Int)

// Capitals and small letters are the same, and a # begins a comment.
pub fn plain_text(line: Str) -> Text { line.cut('#').0.lower_ascii() }

pub fn first_word(text: Str) -> (Str, Str) {
  trimmed = text.trim()
  word = trimmed.words().first() else ""
  (word, trimmed[word.size..].trim())
}

fn number_for(verb: Verb, word: Str) -> Int { word.to_int() else fail BadCommand.wrong_usage(verb) }

fn alone(verb: Verb, rest: Str, take command: Command) -> Command {
  if not rest.is_empty() { fail BadCommand.wrong_usage(verb) }
  command
}

pub fn request_numbered(number: Int) -> Request {
  found = Request.all.first_where(request => request.number() == number)
  found else fail BadCommand.no_such_request(number)
}

// A line that doesn't begin with a verb holds cards to add.
pub fn parse_command(line: Str) -> Command {
  text = plain_text(line)
  if text.is_blank() { return :nothing }
  (word, rest) = first_word(text)

  // A word before a colon is a label, even if it's also a verb.
  if rest.starts_with(":") { return :change(:add(parse_cards(text))) }
  verb = Verb.from_name(word) else return :change(:add(parse_cards(text)))
  (second, tail) = first_word(rest)
  match verb {
    :run => alone(verb, rest, :run)
    :watch => :watch(if rest.is_empty() { none } else { parse_rack(rest) })
    :more => alone(verb, rest, :more)
    :cards => alone(verb, rest, :show_cards)
    :insert => :change(:insert(number_for(verb, second), parse_cards(tail)))
    :replace => :change(:replace(number_for(verb, second), parse_cards(tail)))
    :move => :change(:move(number_for(verb, second), number_for(verb, tail)))
    :remove => :change(:remove(number_for(verb, rest)))
    :clear => alone(verb, rest, :change(:clear))
    :undo => alone(verb, rest, :undo)
    :recall => :recall(Measure.from_name(rest) else fail BadCommand.wrong_usage(verb))
    :requests => alone(verb, rest, :show_requests)
    :request => :choose(request_numbered(number_for(verb, rest)))
    :seed => :seed(if rest.is_empty() { none } else { number_for(verb, rest) })
    :hint => alone(verb, rest, :hint)
    :help => alone(verb, rest, :help)
    :quit => alone(verb, rest, :quit)
  }
}
