// The row of cards that the player is arranging for one request.
import ./cards { Card }

// Card numbers count from 1, as the player sees them.
pub type Edit =
  | add(List<Card>)
  | insert(before: Int, added: List<Card>)
  | replace(number: Int, added: List<Card>)
  | move(from: Int, to: Int)
  | remove(Int)
  | clear

pub type BadEdit = no_such_card(Int) | nothing_to_undo

pub type Deck { pub readonly cards: List<Card>, history: List<List<Card>> }

pub fn Deck.new() -> Deck { Deck { cards: [], history: [] } }

fn position(number: Int, count: Size) -> Size {
  if not (1 <= number <= count) { fail BadEdit.no_such_card(number) }
  number - 1
}

fn edited(cards: [Card], change: Edit) -> List<Card> {
  match change {
    :add(added) => cards + added
    :insert(before, added) => {
      at = position(before, cards.size + 1)
      cards[..at] + added + cards[at..]
    }
    :replace(number, added) => {
      at = position(number, cards.size)
      cards[..at] + added + cards[at + 1..]
    }
    :move(from, to) => {
      var moved = copy cards
      card = moved.remove(position(from, cards.size))
      moved.insert(position(to, cards.size), card)
      moved
    }
    :remove(number) => {
      at = position(number, cards.size)
      cards[..at] + cards[at + 1..]
    }
    :clear => []
  }
}

pub fn Deck.apply(edit self, change: Edit) {
  claim if fails { self == old self }

  cards = edited(@cards, change)
  if cards != @cards { @history.push(replace(edit @cards, cards)) }
}

pub fn Deck.undo(edit self) { @cards = @history.pop() else fail BadEdit.nothing_to_undo }
