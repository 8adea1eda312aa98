// The sentences that the game answers with, apart from how the cards did, which is in reports.stet.
// Each function returns whole lines, with no newline after the last.
//
// Titles, hints and the help for each command and sensor are in the tables of what they describe.
// Messages for standard error aren't answers, and are in main.stet and the table of saves.Flaw.
import printf
import unicode
import ./cards { BadCard, BadLabel, Card, Sensor, cards_text }
import ./commands { BadCommand, Verb }
import ./decks { BadEdit }
import ./progress { Dropped }
import ./records { BadRack }
import ./requests { Request }
import ./solutions { Score }

pub const welcome = """
  THE JUKEBOX PICKS HEARTBREAK

  It's late, and everyone left in the bar wants a sad song. The jukebox's arm is
  nearly blind, and does only what its instruction cards say. Arrange the cards
  so that it plays the right record from any rack.

  Type a card, such as `swap` or `play`, to add it, and `run` to try your cards.
  `help` lists all the cards and commands.
  """

pub const goodbye = "The lights come up. Get home safe."
pub const not_saved = "Couldn't save your game."
pub const not_solved = "You haven't solved this request yet."
pub const no_more_steps = "There's no more to see. Type `watch` to start again."

const card_help = """
  A rack has 1 to 9 records, each with its own sadness: 9 is the saddest, and 4w
  is a waltz. The arm starts at the first slot, on the left, with an empty hand.

  Cards. Type one to add it, or several with ; between them.
    left, right               step one slot along the rack, but not off its end
    swap                      exchange what's in the hand with what's in the slot
    play                      play the record in the hand, and stop
    jump LABEL                go on from the card with that label
    jump LABEL if SENSOR      the same, but only if the sensor is on
    jump LABEL unless SENSOR  the same, but only if it's off
  Any card can have a label, as in `top: right; jump top unless last`.
  """

pub fn indented_table(rows: [List<Text>], alignments: [unicode.Align] = []) -> Text {
  unicode.format_table(rows, alignments).lines().map(line => "  {line}").join("\n")
}

pub fn help() -> Text {
  var sensors = List<List<Text>>()
  for sensor in Sensor.all { sensors.push([sensor.name, sensor.meaning]) }

  // A column that was wide enough for `recall` would push other lines past 80 characters.
  verbs = Verb.all.map(verb => "  {verb.usage.pad_end(14)}  {verb.purpose}").join("\n")
  "{card_help}\n\nSensors\n{indented_table(sensors)}\n\nCommands\n{verbs}"
}

pub fn welcome_back(solved: Int) -> Text {
  "Welcome back. You've solved {solved} of {Request.all.size} requests."
}

pub fn request_card(request: Request) -> Text {
  "Request {request.number()}: {request.title}\nPlay {request.wish}."
}

pub fn whats_next(unsolved: Request?) -> Text {
  request = unsolved else return "That's every request. There isn't a dry eye in the place."
  "Someone at the bar is waiting for {request.title}: type `request {request.number()}`."
}

// Lists each request, with the player's best score if they've solved it.
pub fn request_list(bests: [(Request, Score?)]) -> Text {
  var rows = List<List<Text>>()
  for (request, best) in bests {
    rows.push(["{request.number()}", request.title, request.wish])
    if best is some(score) {
      rows.push(["", "", "* solved. Best: {score.cards} cards, {score.steps.with_commas()} steps"])
    }
  }

  indented_table(rows)
}

pub fn from_bartender(hint: Str) -> Text { "The bartender leans over.\n  {hint}" }

pub fn not_in_rack(request: Request) -> Text { "That rack doesn't have {request.wish}." }

pub fn more_steps(shown: Int, total: Int) -> Text {
  "That's {shown.with_commas()} of {total.with_commas()} steps. Type `more` to go on."
}

pub fn seed_in_use(seed: Int) -> Text { "The seed is {seed}." }

// The cards are on one line, so that the player can type them again.
fn no_longer_kept(dropped: Dropped) -> Text {
  reason = match dropped.reason {
    :failed => "it fails on these racks"
    :overtaken => "it isn't the fastest now"
  }

  """
    A solution to request {dropped.entry.request.number()} is no longer kept, since {reason}:
      {cards_text(dropped.entry.cards)}
    """
}

pub fn fresh_racks(seed: Int, dropped: [Dropped]) -> Text {
  var text = "Fresh racks! The seed is now {seed}."
  for solution in dropped { text.add("\n{no_longer_kept(solution)}") }
  text
}

// Lists the cards from the position `from` on.
pub fn card_list(cards: [Card], from: Size = 0) -> Text {
  if cards.is_empty() { return "You have no cards." }
  var lines = List<Text>()
  for at, card in cards[from..] {
    number = "{from + at + 1}"
    lines.push("{number.pad_start(3)}  {card.label_text().pad_end(7)} {card.action_text()}")
  }

  lines.join("\n")
}

fn quoted(typed: Str) -> Text { "\"{printf.replace_control_chars(typed)}\"" }

fn unknown_card(text: Str) -> Text {
  if text.words().first() is some(word) and Verb.from_name(word) is some(verb) {
    return "`{verb.name}` is a command and not a card, so it needs a line to itself."
  }

  "The jukebox doesn't know {quoted(text)}. `help` lists what it knows."
}

pub fn bad_card(problem: BadCard) -> Text {
  match problem {
    :no_card => "A card is missing there. `help` lists the cards."
    :not_a_card(text) => unknown_card(text)
    :not_a_label(word) =>
      "{quoted(word)} can't be a label. Begin with a to z, and go on with a to z, 0 to 9 or _."
    :not_a_sensor(word) => {
      names = Sensor.all.map(sensor => sensor.name).join(", ")
      "The arm can't sense {quoted(word)}. Its sensors are: {names}."
    }
  }
}

pub fn bad_command(problem: BadCommand) -> Text {
  match problem {
    :wrong_usage(verb) => "Type `{verb.usage}` to {verb.purpose}."
    :no_such_request(number) => "There's no request {number}. They go from 1 to {Request.all.size}."
  }
}

pub fn bad_edit(problem: BadEdit) -> Text {
  match problem {
    :no_such_card(number) => "There's no card {number}."
    :nothing_to_undo => "There's nothing to undo."
  }
}

pub fn bad_label(problem: BadLabel) -> Text {
  match problem {
    :missing(label) => "A card jumps to {label}, but no card has that label."
    :repeated(label) => "More than one card has the label {label}."
  }
}

pub fn bad_rack(problem: BadRack) -> Text {
  match problem {
    :not_a_record(word) =>
      "{quoted(word)} isn't a record. Write 1 to 9, with a w after it for a waltz."
    :empty => "A rack needs at least one record."
    :equally_sad => "No two records in a rack can be equally sad."
  }
}
