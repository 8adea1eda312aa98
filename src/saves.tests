import ./helpers {
  hasty, look, lucky_fast, lucky_short, overtaking_seed, padded, played, steady, thorough, tie,
  tying_seed, type_lines, unrolled, walk, waltz,
}

expect save_text(Game.new(-7)) == "seed -7\nrequest 1\n"

test "a request has a line for its cards, and one for each different solution" {
  expect save_text(played(1959, [look, "run", "clear", "request 3", "Top : swap;jump nowhere"]))
    == "seed 1959\nrequest 3\n1 solution {look}\n3 cards top: swap; jump nowhere\n"
  expect save_text(played(7, [
    "request 8",
    "a: left; a: play",
    "request 1",
    unrolled,
    "run",
    "clear",
    walk,
    "run",
  ]))
    == "seed 7\nrequest 1\n1 cards {walk}\n1 solution {walk}\n1 solution {unrolled}\n8 cards a: left; a: play\n"
}

test "an edited save is read in any order, and its solutions are judged in the file's order" {
  lines: List<Str> = [
    "# Friday night",
    "SEED 1959",
    "",
    " request\t1 ",
    "8 cards left",
    "1 solution {unrolled}",
    "1 Solution {walk}  # my first",
    "1 cards   RIGHT;play",
    "1 solution {tie}",
    "1 solution {look}",
  ]

  var game = resume(lines.join(each("\n", "\r\n")), none)
  expect save_text(game) == """
    seed 1959
    request 1
    1 cards right; play
    1 solution {tie}
    1 solution {unrolled}
    8 cards left
    # Friday night
    # my first
    # 1 solution {walk}
    # 1 solution {look}\n
    """

  expect game.answer("undo") == "There's nothing to undo."
  expect game.answer("requests") is some(list) and list.contains("Best: 5 cards, 5,424 steps")
}

test "the file's comments come first, then its unkept solutions, and then those that seed drops" {
  lines: List<Text> = [
    "seed 0",
    "request 1",
    "2 solution {lucky_fast}; play",
    "2 solution {lucky_fast}",
    "2 solution {lucky_short}",
    "1 solution {walk}",
    "1 solution {look}  # mine",
  ]

  var game = resume(lines.join("\n"), none)
  type_lines(edit game, ["seed 7"])
  expect save_text(game) == """
    seed 7
    request 1
    1 solution {look}
    # mine
    # 2 solution {lucky_fast}; play
    # 1 solution {walk}
    # 2 solution {lucky_short}
    # 2 solution {lucky_fast}\n
    """
}

test "a saved solution that run beats gets no comment" {
  var game = resume("seed 7\nrequest 1\n1 solution {walk}\n", none)
  type_lines(edit game, ["{look}  # not from the file", "run", "clear"])
  expect save_text(game) == "seed 7\nrequest 1\n1 solution {look}\n"
}

test "without its #, a dropped solution is judged like any other" {
  var game = played(0, ["request 2", hasty, "run", "clear"])
  before = save_text(game)
  type_lines(edit game, ["seed 7"])
  expect resume(save_text(game).replace("#", ""), none) fails BadSave.bad_line(3, :not_a_solution)
  type_lines(edit game, ["seed 0"])
  expect save_text(resume(save_text(game).replace("#", ""), none)) == before
}

test "the first two lines are the seed and the request" {
  (text, number, flaw) = each(
    ("# seed 1959\n", 2, Flaw.no_seed),
    ("request 1\nseed 1959\n", 1, :no_seed),
    ("\nseed\nrequest 1\n", 2, :no_seed),
    ("seed 1 2\nrequest 1\n", 1, :no_seed),
    ("seed 9223372036854775808\nrequest 1\n", 1, :no_seed),
    ("seed 1959", 2, :no_request),
    ("seed 1959\n", 2, :no_request),
    ("seed 1959\n\n1 cards play\nrequest 1\n", 3, :no_request),
    ("seed 1959\nrequest 9\n", 2, :no_such_request),
  )

  expect resume(text, none) fails BadSave.bad_line(number, flaw)
}

test "the first bad line is named, counting blank ones" {
  (line, flaw) = each(
    ("seed 1959", Flaw.unreadable),
    ("request 2", :unreadable),
    ("1", :unreadable),
    ("1 best 5 cards", :unreadable),
    ("0 cards play", :no_such_request),
    ("9 solution {look}", :no_such_request),
    ("1 cards", :bad_card),
    ("1 solution swap; dance", :bad_card),
    ("2 cards swap", :second_cards),
    ("2 cards dance", :second_cards),
    ("3 solution {look}", :not_a_solution),
    ("1 solution top: jump top", :not_a_solution),
    ("1 solution {look}; jump nowhere", :not_a_solution),
    ("1 solution {look}; on: play", :not_a_solution),
  )

  expect resume(
    "seed 1959\nrequest 1\n\n2 cards swap\n{line}\n9 cards play\n",
    none,
  ) fails BadSave.bad_line(5, flaw)
}

test "a seed that's asked for has to be the saved one" {
  expect resume("seed 7\nrequest 1\n", each(none, some(7))).progress.seed == 7
  expect resume("seed 7\nrequest 1\n", 1959) fails BadSave.other_seed(7)
}

type Move = add(Card) | solve(TrialAt) | choose(Request) | type_line(Typed) | change_seed(Int)

// A deck, and the request that it's tried on.
data Trial { request: Request, cards: Text, passes: Bool = true }

const trials: List<Trial> = [
  Trial { request: :last_record, cards: walk },
  Trial { request: :last_record, cards: look },
  Trial { request: :last_record, cards: tie },
  Trial { request: :last_record, cards: unrolled },
  Trial { request: :saddest, cards: look, passes: false },
  Trial { request: :first_waltz, cards: waltz },
]

type TrialAt = Int where 0 <= it < trials.size

table Typed  | line: Str {
  undo       | "undo"
  clear      | "clear"
  remove     | "remove 1"
  shortest   | "recall shortest"
  fastest    | "recall fastest"
  odd_labels | "cards: jump seed if gap; solution : jump if unless first; cards: left"
}

type FewMoves = List<Move> where it.size <= 12

fn Move.lines(self) -> List<Text> {
  match self {
    :add(card) => ["{card.label_text()} {card.action_text()}"]
    :solve(at) => ["request {trials[at].request.number()}", "clear", trials[at].cards, "run"]
    :choose(request) => ["request {request.number()}"]
    :type_line(typed) => [typed.line]
    :change_seed(seed) => ["seed {seed}"]
  }
}

fn expect_to_come_back(take left: Game, seed: Int) {
  var back = resume(save_text(left), none)
  expect back.progress.seed == seed and back.request == left.request
  expect Request.all.all(
    request => back.cards(request) == left.cards(request)
      and back.progress.kept(request) == left.progress.kept(request)
  )
  expect back.answer("requests") == left.answer("requests")
}

test "any game comes back as it was left" (first_seed: Int, moves: FewMoves) {
  var left = Game.new(first_seed), seed = first_seed
  for move in moves {
    type_lines(edit left, move.lines())
    if move is :change_seed(named) { seed = named }
  }

  expect_to_come_back(left, seed)
}

// Random seeds and cards would hardly ever drop one.
test "a game comes back as it was left, whichever solutions a new seed drops" {
  first = each(steady, padded, hasty)
  second = each(padded, hasty)
  seed = each(2, 7, overtaking_seed, tying_seed)
  left = played(0, ["request 2", first, "run", "clear", second, "run", "seed {seed}"])
  expect_to_come_back(left, seed)
}

fn solutions_in(text: Str) -> List<Str> {
  text.lines().filter(line => line.words().get(1) == "solution")
}

fn comments_in(text: Str) -> List<Text> {
  text.lines().filter(line => line.starts_with("#")).map(line => copy line)
}

// Each of these solves the second request on seed 0, and on some or all of the seeds below.
const waltzes: List<Text> = [steady, padded, hasty, lucky_short, lucky_fast, thorough]

const telling_seeds: List<Int> = [0, 2, 7, overtaking_seed, tying_seed]

type WaltzAt = Int where 0 <= it < waltzes.size
type SeedAt = Int where 0 <= it < telling_seeds.size
data Round { first: WaltzAt, second: WaltzAt, seed: SeedAt }
type FewRounds = List<Round> where it.size <= 5

test "a solution leaves the file's own lines at a new seed only to be a comment" (
  rounds: FewRounds,
) {
  var game = played(0, ["request 2"]), comments = List<Text>()
  for round in rounds {
    for at in [round.first, round.second] {
      type_lines(edit game, ["clear", waltzes[at], "run", "clear"])
    }

    before = save_text(game)
    type_lines(edit game, ["seed {telling_seeds[round.seed]}"])
    after = save_text(game)
    for line in solutions_in(before) {
      if not solutions_in(after).has(line) { comments.push_unique("# {line}") }
    }

    expect comments_in(after) == comments
  }
}

// A line that a player adds to the file. With neither part, it's blank.
data Added { solution: TrialAt?, in_capitals: Bool, remark: Remark? }
type Remark = words(Text) | commented_out(TrialAt)
type FewAdded = List<Added> where it.size <= 12

fn Trial.line(self) -> Text { "{@request.number()} solution {@cards}" }

// The comment, on one line and with no white space at its end.
fn Remark.comment(self) -> Text {
  match self {
    :words(words) => "#{words.replace("\n", "")}."
    :commented_out(at) => "# {trials[at].line()}"
  }
}

test "every comment and solution of an edited file outlasts any play" (
  added: FewAdded,
  moves: FewMoves,
) {
  var text = "seed 1959\nrequest 1\n", comments = List<Text>(), solutions = List<Text>()
  for line in added {
    if line.solution is some(at) and trials[at].passes {
      solution = trials[at].line()
      text.add(if line.in_capitals { solution.upper_ascii() } else { solution })
      solutions.push(solution)
    }

    if line.remark is some(remark) {
      text.add(" {remark.comment()} \t")
      comments.push(remark.comment())
    }

    text.add("\n")
  }

  var game = resume(text, none)
  opened = save_text(game)
  for line in solutions {
    if not solutions_in(opened).has(line) { comments.push_unique("# {line}") }
  }

  ending = comments.map(comment => "{comment}\n").join("")
  expect comments_in(opened) == comments and opened.ends_with(ending)
  expect not opened.contains("\n\n") and save_text(resume(opened, none)) == opened

  for move in moves {
    type_lines(edit game, move.lines())
    later = comments_in(save_text(game))
    expect later.first_items(comments.size) == comments
    expect later.size == comments.size or move is :change_seed(_)
    comments = later
  }
}

test "no text crashes the reader" (text: Text) {
  start = each("", "seed 1\n", "seed 1\nrequest 1\n", "seed 1\nrequest 1\n1 solution ")
  _ = resume("{start}{text}", none) catch _ { Game.new(0) }
}
