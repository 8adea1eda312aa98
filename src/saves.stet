// A saved game as text, which the player may edit. So reading one trusts none of it.
import ./cards { Card, parse_cards }
import ./commands { first_word, plain_text, request_numbered }
import ./comments { Comments }
import ./entries { Entry, Kind, entry_text }
import ./game { Game }
import ./judging
import ./progress { Progress }
import ./requests { Request }

pub table Flaw    | message: LogLine {
  no_seed         | "expected the seed, as in `seed 1959`"
  no_request      | "expected the current request, as in `request 1`"
  unreadable      | "expected a request's number, then `cards` or `solution`, and then some cards"
  no_such_request | "there's no such request"
  bad_card        | "one of the cards can't be read"
  second_cards    | "that request already has a `cards` line"
  not_a_solution  | "those cards don't solve that request"
}

pub type BadSave = other_seed(saved: Int) | bad_line(number: Int, flaw: Flaw)

// A line may be very long, so it isn't copied just to give it an ending.
fn add_line(edit text: Text, line: Str) {
  text.add(line)
  text.add("\n")
}

pub fn save_text(game: Game) -> Text {
  claim every comment in game.progress.comments.lines { result.contains(comment) }

  var text = "seed {game.progress.seed}\nrequest {game.request.number()}\n"
  for request in Request.all {
    cards = game.cards(request)
    if not cards.is_empty() { add_line(edit text, entry_text(request, :cards, cards)) }
    if game.progress.kept(request) is some(kept) {
      for solution in kept.solutions() {
        add_line(edit text, entry_text(request, :solution, solution.cards))
      }
    }
  }

  for comment in game.progress.comments.lines { add_line(edit text, comment) }
  text
}

// A line that says something, in small letters and without its comment. Numbers count from 1.
type Line { number: Int, text: Text }

fn Line.refusal(self, flaw: Flaw) -> BadSave { :bad_line(@number, flaw) }

fn Line.number_after(self, name: Str) -> Int? {
  (word, rest) = first_word(@text)
  if word == name { rest.to_int() } else { none }
}

fn Line.request(self, number: Int) -> Request {
  request_numbered(number) catch _ { fail @refusal(:no_such_request) }
}

// Reads a `cards` or `solution` line. `decks` has the `cards` lines that came before it.
fn Line.entry(self, decks: Map<Request, List<Card>>) -> Entry {
  (number, rest) = first_word(@text)
  request = @request(number.to_int() else fail @refusal(:unreadable))
  (word, listed) = first_word(rest)
  kind = Kind.from_name(word) else fail @refusal(:unreadable)
  if kind is :cards and decks.has(request) { fail @refusal(:second_cards) }
  cards = parse_cards(listed) catch _ { fail @refusal(:bad_card) }
  Entry { request, kind, cards }
}

// `asked_seed` is the one that the player gave, if any.
pub fn resume(text: Str, asked_seed: Int?) -> Game {
  claim if succeeds {
    result.progress.comments.continues(Comments.of(text.lines()))
  }

  claim judging.judge never called  // Only `run` waits for a count of failures.

  typed = text.lines()
  var lines = List<Line>()
  for at, line in typed {
    plain = plain_text(line)
    if not plain.is_blank() { lines.push(Line { number: at + 1, text: plain }) }
  }

  first = lines.get(0) else fail BadSave.bad_line(typed.size + 1, :no_seed)
  seed = first.number_after("seed") else fail first.refusal(:no_seed)
  if asked_seed is some(asked) and asked != seed { fail BadSave.other_seed(seed) }

  second = lines.get(1) else fail BadSave.bad_line(typed.size + 1, :no_request)
  current = second.request(second.number_after("request") else fail second.refusal(:no_request))
  var progress = Progress.new(seed, Comments.of(typed)), decks = Map<Request, List<Card>>()
  var solutions = List<Entry>()
  for line in lines[2..] {
    entry = line.entry(decks)
    match entry.kind {
      :cards => decks[entry.request] = entry.cards
      :solution => {
        if not progress.restore(entry.request, entry.cards) { fail line.refusal(:not_a_solution) }
        solutions.push(entry)
      }
    }
  }

  // A later line may beat an earlier one, so it's only now known which are kept.
  progress.comment_out_unkept(solutions)
  Game.resumed(progress, current, decks)
}
