import ./cards { Action, Card, Program, Sensor }
import ./commands { Verb }
import ./helpers {
  answer_to, hasty, look, lucky_fast, lucky_short, model_run, overshoot, overtaking_seed, padded,
  played, program_from, program_of, steady, thorough, tie, tying_seed, type_lines, unrolled, walk,
  waltz,
}
import ./records { parse_rack, rack_text }
import ./solutions { Score }

expect answer_to(["swap", "top: right; jump top"]) == "  2  top:    right\n  3          jump top"
expect answer_to(["play; swap", "move 2 1"]) == "  1          swap\n  2          play"
expect answer_to(["play", "clear"]) == "You have no cards."
expect answer_to(["play", "clear", "undo"]) == "  1          play"

test "each request keeps its own cards" {
  expect answer_to(["swap", "request 3"])
    == "Request 3: Heartbreak\nPlay the saddest record.\nYou have no cards."
  expect answer_to(["swap", "request 3", "play", "request 1"]).ends_with("rack.\n  1          swap")
}

test "a mistake is explained, and changes nothing" {
  (line, expected) = each(
    ("left; dance", "The jukebox doesn't know \"dance\". `help` lists what it knows."),
    ("jump 2", "\"2\" can't be a label. Begin with a to z, and go on with a to z, 0 to 9 or _."),
    ("swap; play; run", "`run` is a command and not a card, so it needs a line to itself."),
    ("top:", "A card is missing there. `help` lists the cards."),
    (
      "jump a if blue",
      "The arm can't sense \"blue\". Its sensors are: sadder, waltz, gap, first, last.",
    ),
    ("move 1", "Type `move N M` to make card N card M."),
    ("watch 1 x", "\"x\" isn't a record. Write 1 to 9, with a w after it for a waltz."),
    ("watch 1 1w", "No two records in a rack can be equally sad."),
    ("recall shortest", "You haven't solved this request yet."),
    ("recall", "Type `recall shortest|fastest` to bring back one of your best solutions."),
    ("recall best", "Type `recall shortest|fastest` to bring back one of your best solutions."),
    ("move 1 2", "There's no card 2."),
    ("request 9", "There's no request 9. They go from 1 to 8."),
  )

  var game = played(1959, ["swap"])
  before = game
  expect game.answer(line) == expected
  expect game == before
}

expect answer_to(["my-loop: swap"])
  == "\"my-loop\" can't be a label. Begin with a to z, and go on with a to z, 0 to 9 or _."

test "a label is refused exactly when it goes against the advice that comes with the refusal" {
  advice = "Begin with a to z, and go on with a to z, 0 to 9 or _."
  character = Char(u8(each(33..=255)))

  // These end a label, so they can't be in one.
  if character is '#' | ':' | ';' { return }

  is_letter = character is 'a'..='z' | 'A'..='Z'
  (label, follows_advice) =
    each(("{character}a", is_letter), ("a{character}", is_letter or character is '0'..='9' | '_'))

  answer = answer_to([each("{label}: swap", "jump {label}")])
  expect if follows_advice { answer.starts_with("  1  ") } else { answer.ends_with(advice) }
}

test "any command that stands where a card should is named as a command" {
  verb = each(Verb.all)
  command = each(verb.name, verb.usage)
  line = each("swap; {command}", "top: {command}; play", "insert 1 {command}", "{verb.name}; swap")
  expect answer_to([line])
    == "`{verb.name}` is a command and not a card, so it needs a line to itself."
}

expect answer_to(["undo"]) == "There's nothing to undo."

test "help lists every command and sensor" {
  help = answer_to(["help"])
  expect Verb.all.all(
    verb => line_after(verb.usage, help) is not none and help.contains(verb.purpose)
  )
  expect Sensor.all.all(sensor => help.contains(sensor.meaning))
  expect help.lines().all(line => line.size <= 80)
}

expect answer_to(["request 8", "hint"]).contains("a gap is a bookmark")

expect not answer_to(["\u{1b}[2J"]).contains("\u{1b}")

test "a solution's cards and steps are reported beside the house's" {
  // `walk` takes three steps for each record. The house takes two, and two more for each rack.
  records = deal(:last_record, 1959).sum(rack => rack.size)
  lines = answer_to([walk, "run"]).lines()
  expect lines[0] == "Solved! The right record played on all 500 racks."
  expect lines[2].words().list()
    == ["You", "5", (3 * records).with_commas(), (F64(3 * records) / 500.0).to_fixed(1)]
  expect lines[3].words().list()[..4] == ["The", "house", "5", (2 * records + 1000).with_commas()]
  expect lines[5] == "Someone at the bar is waiting for First Dance: type `request 2`."
}

test "the list of requests keeps the best score, and only a solution's" {
  steps = (3 * deal(:last_record, 1959).sum(rack => rack.size)).with_commas()
  list = answer_to([walk, "run", "insert 1 swap; swap", "run", "clear", "run", "requests"])
  expect list.lines()[1].trim() == "* solved. Best: 5 cards, {steps} steps"
  expect list.count("solved") == 1
}

test "recall brings back the best solutions, with their labels, and undo takes it back" {
  var game = played(1959, [walk, "run", "clear", unrolled, "run"])
  expect game.answer("recall shortest") == answer_to([walk])

  type_lines(edit game, ["clear", look, "run", "clear", tie, "run"])
  expect game.answer("RECALL Shortest") == answer_to([look])
  expect game.answer("recall fastest") == answer_to([unrolled])
  expect game.answer("undo") == answer_to([look])
  expect game.answer("undo") == answer_to([tie])

  type_lines(edit game, ["request 2"])
  expect game.answer("recall fastest") == "You haven't solved this request yet."
  expect game.answer("recall : swap") == "  1  recall: swap"
}

test "recall ends a replay, as any edit does" {
  lines: List<Str> = [
    walk,
    "run",
    "insert 1 {"swap;".repeat(50)}",
    "watch",
    "recall fastest",
    "more",
  ]
  expect answer_to(lines).starts_with("There's no more to see.")
}

test "a failure is counted, and shown on a shrunken rack" {
  failing = deal(:last_record, 1959).filter(rack => rack.size > 1)
  expect rack_text(failing[0]) == "2 4 9 1"
  expect answer_to(["swap; play", "run"]) == """
    Not yet. Your 2 cards failed on {failing.size} of 500 racks.
      Failed on:  2 4 9 1
      Shrunk to:  1 2
      Wanted:     2, "You Took the Good Skillet"
    At step 2 the jukebox played 1, "Rain on My Hat".
    Type `watch` to see it happen.
    """
}

test "each way to fail has its own words" {
  (line, expected) = each(
    ("", "At step 1 there was no card left"),
    ("play", "At step 1 the arm played an empty hand."),
    ("swap; left", "At step 2 the arm ran off the left end"),
    ("top: right; jump top", "At step 1 the arm ran off the right end"),
    (
      "top: swap; jump top",
      "Endless loop: after step 4, everything is exactly as it was at the start.",
    ),
    (
      "swap; top: jump top",
      "Endless loop: after step 2, everything is exactly as it was after step 1.",
    ),
    ("jump away", "A card jumps to away, but no card has that label."),
    ("a: swap; a: play", "More than one card has the label a."),
  )

  expect answer_to([line, "run"]).contains(expected)
}

test "a loop is still a loop after shrinking" {
  // On a single record, these cards would run off the end instead.
  expect answer_to(["top: right; left; jump top", "run"]) == """
    Not yet. Your 3 cards failed on 500 of 500 racks.
      Failed on:  2 4 9 1
      Shrunk to:  1 2
      Wanted:     2, "You Took the Good Skillet"
    Endless loop: after step 3, everything is exactly as it was at the start.
    Type `watch` to see it happen.
    """
}

test "a loop on a later rack is reported too, and shrinking doesn't make one" {
  // These loop only on a single record.
  cards = "top: jump top if last; swap; play"
  expect answer_to([cards, "run"]) == """
    Not yet. Your 3 cards failed on 500 of 500 racks.
      Failed on:  2 4 9 1
      Shrunk to:  1 2
      Wanted:     2, "You Took the Good Skillet"
    At step 3 the jukebox played 1, "Rain on My Hat".
    Type `watch` to see it happen.
    Another rack gives an endless loop: type `watch 3w`.
    """

  expect answer_to([cards, "watch 3w"]).contains("Endless loop: after step 1,")
}

// Types each card with a label of its own.
fn typed(program: Program) -> Text {
  var line = ""
  for at, action in program {
    card = Card {
      label: "c{at}",
      action: match action {
        :left => :left
        :right => :right
        :swap => :swap
        :play => :play
        :jump(target, condition) => :jump("c{target}", condition)
      },
    }

    line.add("{card.label_text()} {card.action_text()};")
  }

  line
}

// Returns the rest of the line that begins with these words.
fn line_after(start: Str, report: Str) -> Text? {
  found = try report.lines().first_where(line => line.trim().starts_with(start))
  found.trim().trim_prefix(start).trim()
}

fn is_model_failure(request: Request, program: Program, rack: Rack) -> Bool {
  slot = request.wanted_slot(rack) else return false
  model_run(program, rack).ending != :stopped(:played(rack[slot]))
}

fn is_model_loop(program: Program, rack: Rack) -> Bool {
  model_run(program, rack).ending is :endless(_)
}

fn expect_true_report(request: Request, seed: Int, program: Program) {
  var game = played(seed, ["request {request.number()}", typed(program)])
  report = game.answer("run") else ""
  racks = deal(request, seed)
  failing = racks.filter(rack => is_model_failure(request, program, rack))
  expect (game.progress.best(request) is not none) == failing.is_empty()
  if failing.is_empty() {
    steps = racks.sum(rack => model_run(program, rack).steps)
    expect line_after("You", report) is some(row)
      and row.words().list()[..2] == ["{program.size}", steps.with_commas()]
    return
  }

  cards = program.size.with_noun("card", "cards")
  expect report.starts_with("Not yet. Your {cards} failed on {failing.size} of 500 racks.")
  expect line_after("Failed on:", report) == rack_text(failing[0])

  small = parse_rack(line_after("Shrunk to:", report) else rack_text(failing[0]))
  expect is_model_failure(request, program, small)
  expect request.wanted_slot(small) is some(slot)
    and line_after("Wanted:", report) == "{small[slot].code()}, \"{small[slot].title()}\""

  expect report.contains(" step {model_run(program, small).steps}")
  expect report.contains("Endless loop") == is_model_loop(program, small)
  loops = failing.filter(rack => is_model_loop(program, rack))
  expect report.lower_ascii().contains("endless loop") == not loops.is_empty()
  if line_after("Another rack gives an endless loop:", report) is some(advice) {
    expect advice == "type `watch {rack_text(loops[0])}`."
  }

  expect report.lines().all(line => line.size <= 80)
}

type FewCards = List<Action<u8>> where it.size <= 6

test "what run prints agrees with the model" (request: Request, seed: Int, drawn: FewCards) {
  expect_true_report(request, seed, program_from(drawn))
}

// Random cards seldom solve anything, or loop on only some racks.
test "what run prints for solutions and near misses agrees with the model" {
  request = each(Request.last_record, :saddest_waltz)
  cards = each(
    walk,
    "top: right; left; jump top",
    "top: jump top if last; swap; play",
    "top: jump top if waltz; on: jump done if last; right; jump on; done: swap; play",
    "top: jump on unless waltz; jump on unless sadder; swap; on: right; jump top unless last; play",
  )

  expect_true_report(request, 7, program_of(cards))
}

test "watch shows the last example, with the cards as they are now" {
  expect answer_to(["swap; play", "run", "watch"]) == answer_to(["swap; play", "watch 1 2"])
  expect answer_to(["swap; play", "run", "insert 1 right", "watch"]).ends_with("That's the one!")
  expect answer_to(["watch 4w 9", "watch"]) == answer_to(["watch 4w 9"])
}

test "each request has its own example, and a sample to begin with" {
  expect answer_to(["watch 7", "request {each(2..=8)}", "watch"]).contains("[2]  3w  5   1w  4")
}

expect answer_to(["request 2", "watch 1 2"]) == "That rack doesn't have the first waltz."

test "more goes on with a replay, unless it's over or out of date" {
  long = "swap;".repeat(50)
  expect answer_to([long, "watch", "cards", "more"]).contains("At step 51")
  line = each("more", "play", "undo", "request 2")
  expect answer_to([long, "watch", line, "more"]).starts_with("There's no more to see.")
}

test "seed changes nothing unless it names another" {
  usage = "Type `seed [N]` to show the seed, or deal the racks of seed N."
  (line, expected) = each(
    ("seed", "The seed is 1959."),
    ("SEED 1959  # the same", "The seed is 1959."),
    ("seed +01959", "The seed is 1959."),
    ("seed blue", usage),
    ("seed 7 8", usage),
    ("seed 7; swap", usage),
    ("seed 9223372036854775808", usage),
    ("swap; seed 7", "`seed` is a command and not a card, so it needs a line to itself."),
  )

  var game = played(1959, [look, "run", "watch"])
  before = game
  expect game.answer(line) == expected
  expect game == before
}

expect answer_to(["seed : jump seed"]) == "  1  seed:   jump seed"
expect answer_to(["seed 20270107"]) == "Fresh racks! The seed is now 20270107."
expect answer_to(["seed 20270107", "seed"]) == "The seed is 20270107."

test "a new seed leaves the request, the cards, undo and watch as they were" {
  var game = played(1959, ["swap", "play", "run", "request 3", "swap;".repeat(50), "watch 4w 9"])

  var unchanged = copy game
  expect game.answer("seed 7") == "Fresh racks! The seed is now 7."
  for line in ["more", "cards", "watch", "undo", "undo", "request 1", "watch", "undo"] {
    expect game.answer(line) == unchanged.answer(line)
  }

  expect game.answer("seed") == "The seed is 7."
}

test "run fails cards on the new seed's racks" {
  expect answer_to([overshoot, "run", "seed 7", "run"])
    .starts_with("Not yet. Your 4 cards failed on 50 of 500 racks.\n  Failed on:  8w\n")
}

test "kept solutions come along to a new seed, with their steps on its racks" {
  var game = played(1959, [look, "run", "clear", unrolled, "run", "request 2", waltz])

  expect game.answer("seed -3") == "Fresh racks! The seed is now -3."
  expect game.answer("requests") is some(list)
    and list.contains("Best: 5 cards, 5,366 steps")
    and list.count("solved") == 1
  expect game.answer("run") is some(report)
    and report.contains("You            5  2,637")
    and report.contains("The house      5  2,758")

  expect game.answer("seed 7") == "Fresh racks! The seed is now 7."
  expect game.progress.best(:last_record) == Score { cards: 5, steps: 5352 }
  expect game.progress.best(:first_waltz) == Score { cards: 5, steps: 2847 }
  type_lines(edit game, ["request 1"])
  expect game.answer("recall shortest") == answer_to([look])
  expect game.answer("run") is some(report) and report.count("5  5,852") == 2
  expect game.answer("recall fastest") == answer_to([unrolled])
}

test "a request is no longer solved if its only solution fails the new racks" {
  var game = played(0, ["request 2", hasty, "run"])
  expect game.progress.best(:first_waltz) == Score { cards: 16, steps: 2251 }

  expect game.answer("seed 7") == """
    Fresh racks! The seed is now 7.
    A solution to request 2 is no longer kept, since it fails on these racks:
      {hasty}
    """

  expect game.answer("requests") == answer_to(["requests"])
  expect game.answer("recall shortest") == "You haven't solved this request yet."
  expect game.answer("cards") == answer_to(["request 2", hasty, "cards"])
}

test "a solution that passes the new racks takes the place of one that fails them" {
  // The one that fails is the fastest in the first pair, and the shortest in the second.
  (sound, failing): (Text, Text) = each((steady, hasty), (thorough, lucky_short))
  var game = played(0, ["request 2", sound, "run", "clear", failing, "run"])
  expect game.progress.kept(:first_waltz) is some(kept) and kept.shortest != kept.fastest

  expect game.answer("seed 7") is some(answer) and answer.lines()[2..] == ["  {failing}"]
  expect game.answer("recall {each(Measure.all).name}") == answer_to([sound])
}

test "the shortest solution becomes the fastest too, if it's as fast on the new racks" {
  (seed, steps) = each((overtaking_seed, 3008), (tying_seed, 3000))
  var game = played(1959, ["request 2", steady, "run", "clear", padded, "run"])
  expect game.answer("recall fastest") == answer_to([padded])

  expect game.answer("seed {seed}") == """
    Fresh racks! The seed is now {seed}.
    A solution to request 2 is no longer kept, since it isn't the fastest now:
      {padded}
    """

  expect game.progress.best(:first_waltz) == Score { cards: 5, steps }
  expect game.answer("recall fastest") == answer_to([steady])
}

test "each solution that's dropped is shown, whatever the current request, and can be typed again" {
  var game = played(0, ["request 2", lucky_short, "run", "clear", lucky_fast, "run", "request 1"])

  before = game

  lines = (game.answer("seed 7") else "").lines()
  expect lines.size == 5 and game.progress.kept(:first_waltz) is none

  type_lines(edit game, ["seed 0", "request 2", "clear", lines[2], "run", "clear", lines[4], "run"])

  expect game.progress.kept(:first_waltz) == before.progress.kept(:first_waltz)
}
