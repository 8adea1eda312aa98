// The game at the jukebox: takes the player's lines, and answers each.
import ./batches { deal, sample_rack }
import ./cards { BadCard, BadLabel, Card, has_good_labels, link }
import ./commands { BadCommand, Command, parse_command }
import ./comments { Comments }
import ./decks { BadEdit, Deck, Edit }
import ./house
import ./judging {
  are_true_failures, attempt, is_true_attempt, is_true_failure, judge, solves, steps_if_solved,
  steps_over,
}
import ./records { BadRack, Rack }
import ./replays { Replay }
import ./reports { Score }
import ./requests { Request }
import ./shrinking { shrink }
import ./solutions { Dropped, Kept, Measure, Solution, solution_comment }
import ./wording

// The player's work on one request. `example` is the rack that they last failed on or watched.
type Puzzle { deck: Deck, kept: Kept? = none, example: Rack? = none }

pub type Game {
  pub readonly seed: Int,
  pub readonly request: Request,
  puzzles: List<Puzzle>,
  pub readonly comments: Comments,
  replay: Replay? = none,  // It's dropped when the cards or the request change.
  pub readonly is_over: Bool = false,
}
  claim @puzzles.size == Request.all.size

  // However a solution came to be kept, it solves its request on this game's racks.
  claim every request: Request {
    if @puzzles[Int(request)].kept is some(kept) {
      is_true_solution(kept.shortest, request, @seed)
        and is_true_solution(kept.fastest, request, @seed)
    }
  }

spec fn passes(cards: [Card], request: Request, seed: Int) -> Bool {
  link(cards) returns program and solves(request, program, deal(request, seed))
}

spec fn is_true_solution(solution: Solution, request: Request, seed: Int) -> Bool {
  passes(solution.cards, request, seed)
    and link(solution.cards) returns program
    and solution.steps == steps_over(program, deal(request, seed))
}

// The games differ in nothing but their seeds, kept solutions and comments.
spec fn is_same_work(a: Game, b: Game) -> Bool {
  a.request == b.request
    and a.replay == b.replay
    and a.is_over == b.is_over
    and every request: Request {
      a.puzzles[Int(request)].deck == b.puzzles[Int(request)].deck
        and a.puzzles[Int(request)].example == b.puzzles[Int(request)].example
    }
}

spec fn is_kept(cards: [Card], kept: Kept?) -> Bool {
  kept is some(both) and (both.shortest.cards == cards or both.fastest.cards == cards)
}

spec fn is_kept_or_listed(
  cards: [Card],
  request: Request,
  kept: Kept?,
  dropped: [Dropped],
) -> Bool {
  is_kept(cards, kept) or any one in dropped { one.request == request and one.cards == cards }
}

// Each solution that passes this seed's racks is still kept, unless a shorter one is as fast.
spec fn came_along(before: Kept?, after: Kept?, request: Request, seed: Int) -> Bool {
  before is not some(earlier) or every measure: Measure {
    cards = earlier.by(measure).cards
    if passes(cards, request, seed) and not is_kept(cards, after) {
      after is some(kept)
        and kept.fastest.cards.size < cards.size
        and link(cards) returns program
        and kept.fastest.steps <= steps_over(program, deal(request, seed))
    }
  }
}

// Judges the cards as `run` would, and returns none if they don't pass.
fn as_solution(take cards: List<Card>, request: Request, seed: Int) -> Solution? {
  claim (result is not none) == passes(old cards, request, seed)
  claim if result is some(found) {
    found.cards == old cards and is_true_solution(found, request, seed)
  }

  // No rack is tried after one that fails.
  claim before attempt(_, _, _) {
    every attempt(_, _, _) returned earlier { earlier is some(made) and made.is_right() }
  }

  program = link(cards) catch _ { return none }
  steps = try steps_if_solved(request, program, deal(request, seed))
  Solution { cards, steps }
}

pub fn Game.new(
  seed: Int,
  request: Request = :last_record,
  take comments: Comments = Comments.new(),
) -> Game {
  puzzles = Request.all.map(_ => Puzzle { deck: Deck.new() })
  Game { seed, request, puzzles, comments }
}

fn Game.puzzle(self) -> edit Puzzle { @puzzles[Int(@request)] }

pub fn Game.cards(self, request: Request) -> [Card] { @puzzles[Int(request)].deck.cards }

pub fn Game.kept(self, request: Request) -> read Kept? { @puzzles[Int(request)].kept }

fn Game.best(self, request: Request) -> Score? { @kept(request)?.best() }

fn Puzzle.keep(edit self, found: Solution) {
  if edit @kept is some(kept) { kept.offer(found) } else { @kept = Kept.new(found) }
}

// Chooses again among the kept solutions that pass this seed's racks, as reading a save would.
fn Puzzle.rejudge(edit self, request: Request, seed: Int) -> List<Dropped> {
  claim @deck == old @deck and @example == old @example
  claim if @kept is some(kept) {
    is_true_solution(kept.shortest, request, seed) and is_true_solution(kept.fastest, request, seed)
  }

  claim came_along(old @kept, @kept, request, seed)
  claim if old @kept is some(had) {
    every measure: Measure {
      is_kept_or_listed(had.by(measure).cards, request, @kept, result)
    }
  }

  earlier = @kept.take() else return []
  var dropped = List<Dropped>()
  for solution in earlier.solutions() {
    cards = solution.cards
    if as_solution(cards, request, seed) is some(found) {
      @keep(found)
      if @kept?.fastest != found { dropped.push(Dropped { request, cards, reason: :overtaken }) }
    } else {
      dropped.push(Dropped { request, cards, reason: :failed })
    }
  }

  dropped
}

// Gives a request its saved cards, with nothing to undo.
pub fn Game.restore_cards(edit self, request: Request, take cards: List<Card>) {
  @puzzles[Int(request)].deck = Deck.new(cards)
}

// Judges a saved solution as `run` would, and returns whether it passed.
pub fn Game.restore_solution(edit self, request: Request, take cards: List<Card>) -> Bool {
  claim result == passes(old cards, request, old @seed)
  claim @seed == old @seed and @request == old @request
  claim every other: Request { @cards(other) == (old self).cards(other) }

  found = as_solution(cards, request, @seed) else return false
  @puzzles[Int(request)].keep(found)
  true
}

// Makes a comment of a saved solution, unless it's one that the request keeps.
pub fn Game.comment_out_if_unkept(edit self, request: Request, cards: [Card]) {
  if @kept(request) is some(kept) and kept.has(cards) { return }
  @comments.add_if_new(solution_comment(request, cards))
}

pub fn Game.opening(self) -> Text { "{wording.welcome}\n\n{wording.request_card(@request)}" }

pub fn Game.reopening(self) -> Text {
  solved = Request.all.count(request => @kept(request) is not none)
  "{wording.welcome}\n\n{wording.welcome_back(solved)}\n{@request_and_cards()}"
}

// A line that's refused changes nothing, and a blank one gets no answer.
pub fn Game.answer(edit self, line: Str) -> Text? {
  claim if parse_command(line) returns :seed(some(seed)) {
    @seed == seed
  } else {
    @seed == old @seed
  }

  claim if parse_command(line) returns :seed(_) {
    is_same_work(self, old self)
      and result is some(text)
      and if @seed == old @seed {
        self == old self and text == "The seed is {@seed}."
      } else {
        text.starts_with("Fresh racks! The seed is now {@seed}.")
      }
  }

  // No line loses a comment, and only a new seed adds any.
  claim @comments.continues(old @comments)
  claim if @seed == old @seed { @comments.lines == old @comments.lines }

  claim before Game.run(game) { game == old self }
  claim if parse_command(line) returns :run and has_good_labels(old @puzzle().deck.cards) {
    last Game.run returned report and result == report
  }

  claim if not (parse_command(line) returns :run) and @seed == old @seed {
    every request: Request { @best(request) == (old self).best(request) }
  }

  @obey(parse_command(line)) catch e {
    match e {
      BadCard(problem) => wording.bad_card(problem)
      BadCommand(problem) => wording.bad_command(problem)
      BadLabel(problem) => wording.bad_label(problem)
      BadRack(problem) => wording.bad_rack(problem)
      BadEdit(problem) => wording.bad_edit(problem)
    }
  }
}

fn Game.obey(edit self, command: Command) -> Text? {
  claim if fails { self == old self }

  match command {
    :nothing => none
    :change(change) => @change_cards(change)
    :undo => {
      @puzzle().deck.undo()
      @replay = none
      @card_list()
    }
    :recall(measure) => @recall(measure)
    :run => @run()
    :watch(rack) => @watch(rack else @puzzle().example else sample_rack())
    :more => @next_page()
    :show_cards => @request_and_cards()
    :show_requests => reports.request_list(Request.all.map(request => (request, @best(request))))
    :choose(request) => {
      @request = request
      @replay = none
      @request_and_cards()
    }
    :seed(some(seed)) if seed != @seed => wording.fresh_racks(seed, @change_seed(seed))
    :seed(_) => "The seed is {@seed}."
    :hint => "The bartender leans over.\n  {house.hint(@request)}"
    :help => wording.help()
    :quit => {
      @is_over = true
      "The lights come up. Get home safe."
    }
  }
}

fn Game.card_list(self) -> Text { wording.card_list(@puzzle().deck.cards) }

fn Game.request_and_cards(self) -> Text { "{wording.request_card(@request)}\n{@card_list()}" }

fn Game.change_cards(edit self, change: Edit) -> Text {
  edit deck = @puzzle().deck

  // Adding cards leaves the others' numbers alone, so only the new ones are shown.
  show_from = if change is :add(_) { deck.cards.size } else { 0 }
  deck.apply(change)
  @replay = none
  wording.card_list(@puzzle().deck.cards, show_from)
}

fn Game.recall(edit self, measure: Measure) -> Text {
  // The cards solve the request, and earn their half of the best score that's listed.
  claim if (old self).best(old @request) is some(best) {
    cards = @puzzle().deck.cards
    succeeds and passes(cards, @request, @seed) and match measure {
      :shortest => cards.size == best.cards
      :fastest => steps_over(link(cards), deal(@request, @seed)) == best.steps
    }
  } else {
    self == old self
  }

  kept = @puzzle().kept else return "You haven't solved this request yet."
  @change_cards(:replace_all(kept.by(measure).cards))
}

fn comment_out(dropped: [Dropped], edit comments: Comments) {
  claim every one in dropped { comments.lines.has(solution_comment(one.request, one.cards)) }
  claim comments.continues(old comments)

  for one in dropped {
    comments.add_if_new(solution_comment(one.request, one.cards))
  }
}

fn Game.change_seed(edit self, seed: Int) -> List<Dropped> {
  claim @seed == seed and is_same_work(self, old self)
  claim judge never called  // Only `run` waits for a count of failures.
  claim every request: Request {
    came_along((old self).kept(request), @kept(request), request, seed)
  }

  // No solution is lost without a word.
  claim every request: Request {
    if (old self).kept(request) is some(earlier) {
      every measure: Measure {
        is_kept_or_listed(earlier.by(measure).cards, request, @kept(request), result)
      }
    }
  }

  // Nor are its cards lost, or any comment.
  claim every request: Request {
    if (old self).kept(request) is some(earlier) {
      every measure: Measure {
        cards = earlier.by(measure).cards
        is_kept(cards, @kept(request)) or @comments.lines.has(solution_comment(request, cards))
      }
    }
  }

  claim @comments.continues(old @comments)

  var dropped = List<Dropped>()
  for request in Request.all {
    dropped.append(@puzzles[Int(request)].rejudge(request, seed))
  }

  comment_out(dropped, edit @comments)
  @seed = seed
  dropped
}

fn Game.run(edit self) -> Text {
  spec asked = old @request
  spec cards = old @puzzle().deck.cards
  spec batch = deal(asked, old @seed)
  claim terminates
  claim succeeds == has_good_labels(cards)

  // The answer is a report on the current request's cards and its whole batch.
  claim if succeeds {
    if solves(asked, link(cards), batch) {
      last reports.success returned report and result.starts_with(report)
    } else {
      last reports.failure returned report and result == report
    }
  }

  // A best score changes only for a solution, and only on the current request.
  claim every other: Request {
    earlier = (old self).best(other)
    if succeeds and other == asked and solves(asked, link(cards), batch) {
      steps = steps_over(link(cards), batch)
      @best(other) is some(best) and match earlier {
        some(had) =>
          best.cards == min(cards.size, had.cards) and best.steps == min(steps, had.steps)
        none => best.cards == cards.size and best.steps == steps
      }
    } else {
      @best(other) == earlier
    }
  }

  claim before reports.success(yours, _) {
    yours.cards == cards.size and yours.steps == steps_over(link(cards), batch)
  }

  // The house is judged on the same racks.
  claim before house.score(judged, dealt) { judged == asked and dealt == batch }
  claim before reports.success(_, theirs) { last house.score returned scored and theirs == scored }

  claim before reports.failure(card_count, failures, smallest) {
    card_count == cards.size
      and are_true_failures(failures, asked, link(cards), batch)
      and is_true_failure(smallest, asked, link(cards))
      and smallest.rack.size <= failures.first.rack.size
      and smallest.is_endless() == failures.first.is_endless()
  }

  request = @request
  program = link(@puzzle().deck.cards)
  racks = deal(request, @seed)
  match judge(request, program, racks) {
    :failed(failures) => {
      smallest = shrink(request, program, failures.first)
      @puzzle().example = smallest.rack
      reports.failure(program.size, failures, smallest)
    }
    :solved(steps) => {
      found = Solution { cards: @puzzle().deck.cards, steps }
      @puzzle().keep(found)
      score = found.score()
      unsolved = Request.all.first_where(other => @best(other) is none)
      "{reports.success(score, house.score(request, racks))}\n{reports.whats_next(unsolved)}"
    }
  }
}

fn Game.watch(edit self, rack: Rack) -> Text {
  claim before Replay.new(shown, linked, shown_attempt) {
    shown == old @puzzle().deck.cards
      and linked == link(shown)
      and shown_attempt.rack == rack
      and is_true_attempt(shown_attempt, old @request, linked)
  }

  cards = @puzzle().deck.cards
  program = link(cards)
  made = attempt(@request, program, rack) else return "That rack doesn't have {@request.wish}."
  @replay = Replay.new(cards, program, made)
  @puzzle().example = rack
  @next_page()
}

fn Game.next_page(edit self) -> Text {
  if edit @replay is some(replay) and not replay.is_finished() { return replay.next_page() }
  "There's no more to see. Type `watch` to start again."
}
