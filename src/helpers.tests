// What the other modules' tests share: decks, games, racks, programs and a plain model of a run.
import ./cards { Action, Program, link, parse_cards }
import ./game { Game }
import ./records { Rack, Record }
import ./runs { Run }

// Three solutions to the first request. `look` is as short as `walk` and takes fewer steps, and
// `unrolled` is the longest and the fastest.
pub const walk = "top: jump done if last; right; jump top; done: swap; play"
pub const look = "jump look; on: right; look: jump on unless last; swap; play"

pub const unrolled =
  "jump done if last; on: right; jump done if last; right; jump on unless last; done: swap; play"

// This is `look` with other labels, so the two have the same score.
pub const tie = "jump b; a: right; b: jump a unless last; swap; play"

// This isn't a solution. It steps before it looks, so it runs off a rack of one record.
pub const overshoot = "top: right; jump top unless last; swap; play"

// Three solutions to the second request. `padded` is `waltz` with a card that's never reached, so
// it's longer than `steady`, but faster on nearly every seed.
pub const steady = "jump look; on: right; look: jump on unless waltz; swap; play"
pub const waltz = "top: jump done if waltz; right; jump top; done: swap; play"
pub const padded = "{waltz}; play"

// `hasty` looks for the first waltz in only eight slots, so it passes seed 0's racks, where it's
// the fastest, and fails seed 7's. `thorough` looks in all nine.
pub const hasty = "{"jump done if waltz; right; ".repeat(7)}done: swap; play"
pub const thorough = "jump done if waltz; right; {hasty}"

// These pass and fail just where `hasty` does, so a request can keep both and then lose both.
pub const lucky_short = "jump on; on: {hasty}"
pub const lucky_fast = "{hasty}; play; play"

// On these seeds, `steady` takes fewer steps than `padded`, and just as many.
pub const overtaking_seed = 6577
pub const tying_seed = 48148

// Returns the answer to the last line.
pub fn type_lines(edit game: Game, lines: [Str]) -> ignorable Text {
  var answer = ""
  for line in lines { answer = game.answer(line) else "" }
  answer
}

pub fn played(seed: Int, lines: [Str]) -> Game {
  var game = Game.new(seed)
  type_lines(edit game, lines)
  game
}

pub fn answer_to(lines: [Str]) -> Text {
  var game = Game.new(1959)
  type_lines(edit game, lines)
}

// Leaves out each record that's as sad as an earlier one.
pub fn rack_from(first: Record, others: [Record]) -> Rack {
  var rack: List<Record> = [first]
  for record in others {
    if rack.all(kept => kept.sadness != record.sadness) { rack.push(record) }
  }

  rack
}

pub fn program_of(text: Str) -> Program { link(parse_cards(text)) }

// Points each jump at one of the cards.
pub fn program_from(drawn: [Action<u8>]) -> Program {
  var program = List<Action<Size>>()
  for action in drawn {
    program.push(match action {
      :left => :left
      :right => :right
      :swap => :swap
      :play => :play
      :jump(target, condition) => :jump(Int(target) % drawn.size, condition)
    })
  }

  program
}

// Works the cards from the rules alone, and remembers every state. Sadness 0 stands for no record.
pub fn model_run(program: Program, rack: [Record]) -> Run {
  nothing = (0, false)
  var slots = rack.map(record => (Int(record.sadness), record.is_waltz))
  var hand = nothing, arm = 0, card = 0
  var seen = List<Text>()
  loop {
    state = "{slots} {hand} {arm} {card}"
    if seen.find(state) is some(since) { return Run { steps: seen.size, ending: :endless(since) } }
    seen.push(state)
    steps = seen.size
    if card >= program.size { return Run { steps, ending: :stopped(:out_of_cards) } }
    card += 1
    match program[card - 1] {
      :left => arm -= 1
      :right => arm += 1
      :swap => {
        held = hand
        hand = slots[arm]
        slots[arm] = held
      }
      :play => {
        if hand == nothing { return Run { steps, ending: :stopped(:played_nothing) } }
        return Run {
          steps,
          ending: :stopped(:played(Record { sadness: hand.0, is_waltz: hand.1 })),
        }
      }
      :jump(target, :always) => card = target
      :jump(target, :when(sensor)) | :jump(target, :unless(sensor)) => {
        is_on = match sensor {
          :sadder => slots[arm].0 > hand.0
          :waltz => slots[arm].1
          :gap => slots[arm] == nothing
          :first => arm == 0
          :last => arm + 1 == slots.size
        }

        if is_on == (program[card - 1] is :jump(_, :when(_))) { card = target }
      }
    }

    if arm < 0 { return Run { steps, ending: :stopped(:off_left) } }
    if arm == slots.size { return Run { steps, ending: :stopped(:off_right) } }
  }
}
