// The row of cards that the player is arranging for one request.
import ./cards { Card }

// Card numbers count from 1, as the player sees them.
pub type Edit =
  | add(List<Card>)
  | insert(before: Int, added: List<Card>)
  | replace(number: Int, added: List<Card>)
  | move(from: Int, to: Int)
  | remove(Int)
  | clear
  | replace_all(List<Card>)

pub type BadEdit = no_such_card(Int) | nothing_to_undo

// Puts `cards` in place of the `count` cards that begin at the position `at`.
type Splice { at: Size, count: Size, cards: List<Card> }

// Only the changes are kept for undo. A copy for each would take gigabytes for a long piped deck.
pub type Deck { pub readonly cards: List<Card>, undo_steps: List<Splice> }

pub fn Deck.new(take cards: List<Card> = []) -> Deck { Deck { cards, undo_steps: [] } }

fn position(number: Int, count: Size) -> Size {
  if not (1 <= number <= count) { fail BadEdit.no_such_card(number) }
  number - 1
}

fn splice_for(change: Edit, cards: [Card]) -> Splice {
  match change {
    :add(added) => Splice { at: cards.size, count: 0, cards: added }
    :insert(before, added) => Splice {
      at: position(before, cards.size + 1),
      count: 0,
      cards: added,
    }
    :replace(number, added) => Splice { at: position(number, cards.size), count: 1, cards: added }
    :move(from, to) => {
      source = position(from, cards.size)
      target = position(to, cards.size)
      at = min(source, target)
      var span = copy cards[at..max(source, target) + 1]
      card = span.remove(source - at)
      span.insert(target - at, card)
      Splice { at, count: span.size, cards: span }
    }
    :remove(number) => Splice { at: position(number, cards.size), count: 1, cards: [] }
    :clear => Splice { at: 0, count: cards.size, cards: [] }
    :replace_all(added) => Splice { at: 0, count: cards.size, cards: added }
  }
}

// Returns the splice that undoes this one.
fn Splice.apply_to(self, edit cards: List<Card>) -> Splice {
  later = cards.split_off(@at + @count)
  removed = cards.split_off(@at)
  cards.extend(@cards)
  cards.append(later)
  Splice { at: @at, count: @cards.size, cards: removed }
}

pub fn Deck.apply(edit self, change: Edit) {
  claim if fails { self == old self }

  splice = splice_for(change, @cards)
  reverse_splice = splice.apply_to(edit @cards)
  if reverse_splice != splice { @undo_steps.push(reverse_splice) }
}

pub fn Deck.undo(edit self) {
  splice = @undo_steps.pop() else fail BadEdit.nothing_to_undo
  _ = splice.apply_to(edit @cards)
}
