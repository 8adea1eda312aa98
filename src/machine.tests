import ./helpers { program_of }
import ./records { parse_rack }

fn stepped(cards: Str, rack: Str, steps: Int) -> Machine {
  program = program_of(cards)
  var machine = Machine.new(parse_rack(rack))
  for _ in 0..steps { machine = machine.step(program) }
  machine
}

fn song(sadness: Int) -> Record { Record { sadness, is_waltz: false } }

test "swap picks a record up, exchanges it or puts it down" {
  cards = "swap; right; swap; left; swap"
  expect stepped(cards, "1 2", 1) == Machine { slots: [none, song(2)], hand: song(1), next_card: 1 }
  expect stepped(cards, "1 2", 3)
    == Machine { slots: [none, song(1)], arm: 1, hand: song(2), next_card: 3 }
  expect stepped(cards, "1 2", 5) == Machine { slots: [song(2), song(1)], next_card: 5 }
}

test "each way to stop" {
  expect stepped("right; swap; play", "1 2", 2).stop is none
  expect stepped("right; swap; play", "1 2", 3).stop == :played(song(2))
  expect stepped("play", "1 2", 1).stop == :played_nothing
  expect stepped("left", "1 2", 1).stop == :off_left
  expect stepped("right; right", "1 2", 2).stop == :off_right
  expect stepped("swap", "1 2", 2).stop == :out_of_cards
}

// Lists the sensors that are on after these cards.
fn sensed(cards: Str, rack: Str) -> Text {
  machine = stepped(cards, rack, program_of(cards).size)
  Sensor.all.filter(sensor => machine.senses(sensor)).map(sensor => sensor.name).join(" ")
}

expect sensed("right", "3 1 2") == "sadder"
expect sensed("swap; right", "1 2w") == "sadder waltz last"
expect sensed("swap; right", "2w 1") == "last"
expect sensed("swap", "1w") == "gap first last"
expect sensed("swap; right; swap; left; swap; swap", "1 2") == "gap first"

test "a jump is taken only when its condition is met" {
  expect stepped("jump end; left; end: play", "1", 1).next_card == 2
  expect stepped("jump end if waltz; left; end: play", "1w", 1).next_card == 2
  expect stepped("jump end if waltz; left; end: play", "1", 1).next_card == 1
  expect stepped("jump end unless waltz; left; end: play", "1w", 1).next_card == 1
  expect stepped("jump end unless waltz; left; end: play", "1", 1).next_card == 2
}
