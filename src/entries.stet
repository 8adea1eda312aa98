// A line of a saved game that holds cards, such as `3 cards top: swap; jump top`.
import ./cards { Card, cards_text }
import ./requests { Request }

// The cards are either those that the player is working on, or a solution.
pub type Kind = cards | solution

pub data Entry { request: Request, kind: Kind, cards: List<Card> }

// This takes an Entry's parts, so that a long deck isn't copied just to be written.
pub fn entry_text(request: Request, kind: Kind, cards: [Card]) -> Text {
  "{request.number()} {kind.name} {cards_text(cards)}"
}
