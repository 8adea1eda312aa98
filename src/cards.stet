// The instruction cards: how the player writes them, and how jumps find their labels.

// All that the arm can sense.
pub table Sensor | meaning: Str {
  sadder         | "the record in front is sadder than the one held, or than an empty hand"
  waltz          | "the record in front is a waltz"
  gap            | "the slot in front is empty"
  first          | "the arm is at the first slot"
  last           | "the arm is at the last slot"
}

pub type Condition = always | when(Sensor) | unless(Sensor)

// A jump's target is a label on the player's cards, and a position in a Program.
pub type Action<Target> = left | right | swap | play | jump(Target, Condition)

pub data Card { label: Text?, action: Action<Text> }
pub type Program = List<Action<Size>>

pub type BadCard = no_card | not_a_card(Text) | not_a_label(Text) | not_a_sensor(Text)
pub type BadLabel = missing(Text) | repeated(Text)

fn parse_label(word: Str) -> Text {
  starts_with_letter = word.get(0) is some(first) and first.is_letter()
  if not starts_with_letter or not word.bytes.all(c => c.is_letter() or c.is_digit() or c == '_') {
    fail BadCard.not_a_label(word)
  }

  word
}

fn parse_sensor(word: Str) -> Sensor { Sensor.from_name(word) else fail BadCard.not_a_sensor(word) }

fn parse_action(text: Str) -> Action<Text> {
  match text.words().list() {
    [] => fail BadCard.no_card
    ["left"] => :left
    ["right"] => :right
    ["swap"] => :swap
    ["play"] => :play
    ["jump", label] => :jump(parse_label(label), :always)
    ["jump", label, "if", sensor] => :jump(parse_label(label), :when(parse_sensor(sensor)))
    ["jump", label, "unless", sensor] => :jump(parse_label(label), :unless(parse_sensor(sensor)))
    else => fail BadCard.not_a_card(text.trim())
  }
}

fn parse_card(text: Str) -> Card {
  (label, some(action)) = text.cut(':') else return Card { label: none, action: parse_action(text) }
  Card { label: parse_label(label.trim()), action: parse_action(action) }
}

// Reads one or more cards, such as "top: right; jump top unless last".
pub fn parse_cards(text: Str) -> List<Card> {
  var cards = List<Card>()
  for part in text.split(';') {
    if not part.is_blank() { cards.push(parse_card(part)) }
  }

  if cards.is_empty() { fail BadCard.no_card }
  cards
}

pub fn Card.label_text(self) -> Text {
  if @label is some(label) { "{label}:" } else { "" }
}

pub fn Card.action_text(self) -> Text {
  match @action {
    :left => "left"
    :right => "right"
    :swap => "swap"
    :play => "play"
    :jump(label, :always) => "jump {label}"
    :jump(label, :when(sensor)) => "jump {label} if {sensor.name}"
    :jump(label, :unless(sensor)) => "jump {label} unless {sensor.name}"
  }
}

fn card_text(card: Card) -> Text {
  if card.label is some(label) { "{label}: {card.action_text()}" } else { card.action_text() }
}

// Writes the cards on one line, as `parse_cards` reads them.
pub fn cards_text(cards: [Card]) -> Text { cards.map(card_text).join("; ") }

// The action does what the card says, and a jump goes to the card that has its label.
spec fn is_linked(action: Action<Size>, card: Card, cards: [Card]) -> Bool {
  match card.action {
    :left => action is :left
    :right => action is :right
    :swap => action is :swap
    :play => action is :play
    :jump(label, condition) => action is :jump(target, same)
      and same == condition
      and target < cards.size
      and cards[target].label == label
  }
}

// Two cards have this label.
spec fn is_repeated(label: Str, cards: [Card]) -> Bool {
  any i in 0..cards.size {
    cards[i].label == label and any j in 0..i { cards[j].label == label }
  }
}

// A card jumps to this label, and no card has it.
spec fn is_missing(label: Str, cards: [Card]) -> Bool {
  every card in cards { card.label != label }
    and any card in cards { card.action is :jump(target, _) and target == label }
}

// No two cards share a label, and every jump has a card to go to.
pub spec fn has_good_labels(cards: [Card]) -> Bool {
  every i, card in cards {
    (card.label is none or every j in 0..i { cards[j].label != card.label })
      and (card.action is not :jump(label, _) or any other in cards { other.label == label })
  }
}

// The map has every label of these cards and no other, each with its card's position.
spec fn maps_labels(positions: Map<Text, Size>, cards: [Card]) -> Bool {
  every label: Text {
    match positions.get(label) {
      some(at) => at < cards.size and cards[at].label == label
      none => every card in cards { card.label != label }
    }
  }
}

fn label_positions(cards: [Card]) -> Map<Text, Size> {
  claim if succeeds { maps_labels(result, cards) }
  claim succeeds == every i, card in cards {
    card.label is none or every j in 0..i { cards[j].label != card.label }
  }

  claim if fails { fails BadLabel.repeated(label) and is_repeated(label, cards) }

  var positions = Map<Text, Size>()
  for at, card in cards {
    invariant maps_labels(positions, cards[..at])

    if card.label is some(label) {
      if positions.has(label) { fail BadLabel.repeated(label) }
      positions[label] = at
    }
  }

  positions
}

fn link_card(card: Card, positions: Map<Text, Size>) -> Action<Size> {
  match card.action {
    :left => :left
    :right => :right
    :swap => :swap
    :play => :play
    :jump(label, condition) => {
      target = positions.get(label) else fail BadLabel.missing(label)
      :jump(target, condition)
    }
  }
}

// Turns each jump's label into a position.
pub fn link(cards: [Card]) -> Program {
  claim succeeds == has_good_labels(cards)
  claim if fails BadLabel.repeated(label) { is_repeated(label, cards) }
  claim if fails BadLabel.missing(label) { is_missing(label, cards) }
  claim if succeeds {
    result.size == cards.size and every i, card in cards { is_linked(result[i], card, cards) }
  }

  positions = label_positions(cards)
  var program = List<Action<Size>>()
  for card in cards { program.push(link_card(card, positions)) }
  program
}
