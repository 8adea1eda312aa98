// One sitting at the jukebox: takes the player's lines, and answers each.
import ./cards { BadCard }
import ./commands { BadCommand, Command, parse_command }
import ./decks { BadEdit, Deck, Edit }
import ./house
import ./requests { Request }
import ./wording

// The player's work on one request.
type Puzzle { deck: Deck }

pub type Game {
  request: Request = :last_record,
  puzzles: List<Puzzle>,
  pub readonly is_over: Bool = false,
}

pub fn Game.new() -> Game {
  Game { puzzles: Request.all.map(_ => Puzzle { deck: Deck.new() }) }
}

fn Game.puzzle(self) -> edit Puzzle { @puzzles[Int(@request)] }

pub fn Game.opening(self) -> Text { "{wording.welcome}\n\n{wording.request_card(@request)}" }

// A line that's refused changes nothing, and a blank one gets no answer.
pub fn Game.answer(edit self, line: Str) -> Text? {
  @obey(parse_command(line)) catch e {
    match e {
      BadCard(problem) => wording.bad_card(problem)
      BadCommand(problem) => wording.bad_command(problem)
      BadEdit(problem) => wording.bad_edit(problem)
    }
  }
}

fn Game.obey(edit self, command: Command) -> Text? {
  match command {
    :nothing => none
    :change(change) => @change_cards(change)
    :undo => {
      @puzzle().deck.undo()
      @card_list()
    }
    :show_cards => "{wording.request_card(@request)}\n{@card_list()}"
    :show_requests => wording.request_list()
    :choose(request) => {
      @request = request
      "{wording.request_card(request)}\n{@card_list()}"
    }
    :hint => "The bartender says: {house.hint(@request)}"
    :help => wording.help()
    :quit => {
      @is_over = true
      "The lights come up. Get home safe."
    }
  }
}

fn Game.card_list(self) -> Text { wording.card_list(@puzzle().deck.cards) }

fn Game.change_cards(edit self, change: Edit) -> Text {
  edit deck = @puzzle().deck

  // Adding cards leaves the others' numbers alone, so only the new ones are shown.
  show_from = if change is :add(_) { deck.cards.size } else { 0 }
  deck.apply(change)
  wording.card_list(deck.cards, show_from)
}
