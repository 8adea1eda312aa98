// The game at the jukebox: takes the player's lines, and answers each.
import ./batches { deal, sample_rack }
import ./cards { BadCard, BadLabel, Card, has_good_labels, link }
import ./commands { BadCommand, Command, parse_command }
import ./decks { BadEdit, Deck, Edit }
import ./house
import ./judging {
  are_true_failures, attempt, is_true_attempt, is_true_failure, judge, solves, steps_over,
}
import ./progress { Progress, passes }
import ./records { BadRack, Rack }
import ./replays { Replay }
import ./reports
import ./requests { Request }
import ./shrinking { shrink }
import ./solutions { Measure, Solution }
import ./wording

// The player's work on one request. `example` is the rack that they last failed on or watched.
type Puzzle { deck: Deck, example: Rack? = none }

pub type Game {
  pub readonly progress: Progress,
  pub readonly request: Request,
  puzzles: List<Puzzle>,
  replay: Replay? = none,  // It's dropped when the cards or the request change.
  pub readonly is_over: Bool = false,
}
  claim @puzzles.size == Request.all.size

// The games differ in nothing but their progress.
spec fn is_same_work(a: Game, b: Game) -> Bool {
  a.request == b.request
    and a.puzzles == b.puzzles
    and a.replay == b.replay
    and a.is_over == b.is_over
}

pub fn Game.new(seed: Int) -> Game { Game.resumed(Progress.new(seed), :last_record, Map()) }

// Each request has the cards that are given for it, if any, and nothing to undo.
pub fn Game.resumed(
  take progress: Progress,
  current: Request,
  take cards: Map<Request, List<Card>>,
) -> Game {
  puzzles =
    Request.all.map(request => Puzzle { deck: Deck.new(cards.swap_remove(request) else []) })
  Game { progress, request: current, puzzles }
}

fn Game.puzzle(self) -> edit Puzzle { @puzzles[Int(@request)] }

pub fn Game.cards(self, request: Request) -> [Card] { @puzzles[Int(request)].deck.cards }

pub fn Game.opening(self) -> Text { "{wording.welcome}\n\n{wording.request_card(@request)}" }

pub fn Game.reopening(self) -> Text {
  solved = Request.all.count(request => @progress.kept(request) is not none)
  "{wording.welcome}\n\n{wording.welcome_back(solved)}\n{@request_and_cards()}"
}

// A line that's refused changes nothing, and a blank one gets no answer.
pub fn Game.answer(edit self, line: Str) -> Text? {
  claim if parse_command(line) returns :seed(some(seed)) {
    @progress.seed == seed
  } else {
    @progress.seed == old @progress.seed
  }

  // The player is told the true seed. The sentences are spelled out here, since a claim that called
  // `wording` for them would hold even if they named the wrong one.
  claim if parse_command(line) returns :seed(_) {
    is_same_work(self, old self)
      and result is some(text)
      and if @progress.seed == old @progress.seed {
        self == old self and text == "The seed is {@progress.seed}."
      } else {
        text.starts_with("Fresh racks! The seed is now {@progress.seed}.")
      }
  }

  // No line loses a comment, and only a new seed adds any.
  claim @progress.comments.continues(old @progress.comments)
  claim if @progress.seed == old @progress.seed {
    @progress.comments.lines == old @progress.comments.lines
  }

  claim before Game.run(game) { game == old self }
  claim if parse_command(line) returns :run and has_good_labels(old @puzzle().deck.cards) {
    last Game.run returned report and result == report
  }

  claim if not (parse_command(line) returns :run) and @progress.seed == old @progress.seed {
    every request: Request { @progress.best(request) == (old @progress).best(request) }
  }

  @obey(parse_command(line)) catch e {
    match e {
      BadCard(problem) => wording.bad_card(problem)
      BadCommand(problem) => wording.bad_command(problem)
      BadLabel(problem) => wording.bad_label(problem)
      BadRack(problem) => wording.bad_rack(problem)
      BadEdit(problem) => wording.bad_edit(problem)
    }
  }
}

fn Game.obey(edit self, command: Command) -> Text? {
  claim if fails { self == old self }

  match command {
    :nothing => none
    :change(change) => @change_cards(change)
    :undo => {
      @puzzle().deck.undo()
      @replay = none
      @card_list()
    }
    :recall(measure) => @recall(measure)
    :run => @run()
    :watch(rack) => @watch(rack else @puzzle().example else sample_rack())
    :more => @next_page()
    :show_cards => @request_and_cards()
    :show_requests =>
      wording.request_list(Request.all.map(request => (request, @progress.best(request))))
    :choose(request) => {
      @request = request
      @replay = none
      @request_and_cards()
    }
    :seed(some(seed)) if seed != @progress.seed =>
      wording.fresh_racks(seed, @progress.change_seed(seed))
    :seed(_) => wording.seed_in_use(@progress.seed)
    :hint => wording.from_bartender(house.hint(@request))
    :help => wording.help()
    :quit => {
      @is_over = true
      wording.goodbye
    }
  }
}

fn Game.card_list(self) -> Text { wording.card_list(@puzzle().deck.cards) }

fn Game.request_and_cards(self) -> Text { "{wording.request_card(@request)}\n{@card_list()}" }

fn Game.change_cards(edit self, change: Edit) -> Text {
  edit deck = @puzzle().deck

  // Adding cards leaves the others' numbers alone, so only the new ones are shown.
  show_from = if change is :add(_) { deck.cards.size } else { 0 }
  deck.apply(change)
  @replay = none
  wording.card_list(@puzzle().deck.cards, show_from)
}

fn Game.recall(edit self, measure: Measure) -> Text {
  // The cards solve the request, and earn their half of the best score that's listed.
  claim if (old @progress).best(old @request) is some(best) {
    cards = @puzzle().deck.cards
    succeeds and passes(cards, @request, @progress.seed) and match measure {
      :shortest => cards.size == best.cards
      :fastest => steps_over(link(cards), deal(@request, @progress.seed)) == best.steps
    }
  } else {
    self == old self
  }

  kept = @progress.kept(@request) else return wording.not_solved
  @change_cards(:replace_all(kept.by(measure).cards))
}

fn Game.run(edit self) -> Text {
  spec asked = old @request
  spec cards = old @puzzle().deck.cards
  spec batch = deal(asked, old @progress.seed)
  claim terminates
  claim succeeds == has_good_labels(cards)

  // The answer is a report on the current request's cards and its whole batch.
  claim if succeeds {
    if solves(asked, link(cards), batch) {
      last reports.success returned report and result.starts_with(report)
    } else {
      last reports.failure returned report and result == report
    }
  }

  // A best score changes only for a solution, and only on the current request.
  claim every other: Request {
    earlier = (old @progress).best(other)
    if succeeds and other == asked and solves(asked, link(cards), batch) {
      steps = steps_over(link(cards), batch)
      @progress.best(other) is some(best) and match earlier {
        some(had) =>
          best.cards == min(cards.size, had.cards) and best.steps == min(steps, had.steps)
        none => best.cards == cards.size and best.steps == steps
      }
    } else {
      @progress.best(other) == earlier
    }
  }

  claim before reports.success(yours, _) {
    yours.cards == cards.size and yours.steps == steps_over(link(cards), batch)
  }

  // The house is judged on the same racks.
  claim before house.score(judged, dealt) { judged == asked and dealt == batch }
  claim before reports.success(_, theirs) { last house.score returned scored and theirs == scored }

  claim before reports.failure(card_count, failures, smallest) {
    card_count == cards.size
      and are_true_failures(failures, asked, link(cards), batch)
      and is_true_failure(smallest, asked, link(cards))
      and smallest.rack.size <= failures.first.rack.size
      and smallest.is_endless() == failures.first.is_endless()
  }

  request = @request
  program = link(@puzzle().deck.cards)
  racks = deal(request, @progress.seed)
  match judge(request, program, racks) {
    :failed(failures) => {
      smallest = shrink(request, program, failures.first)
      @puzzle().example = smallest.rack
      reports.failure(program.size, failures, smallest)
    }
    :solved(steps) => {
      found = Solution { cards: @puzzle().deck.cards, steps }
      @progress.keep(request, found)
      score = found.score()
      unsolved = Request.all.first_where(other => @progress.best(other) is none)
      "{reports.success(score, house.score(request, racks))}\n{wording.whats_next(unsolved)}"
    }
  }
}

fn Game.watch(edit self, rack: Rack) -> Text {
  claim before Replay.new(shown, linked, shown_attempt) {
    shown == old @puzzle().deck.cards
      and linked == link(shown)
      and shown_attempt.rack == rack
      and is_true_attempt(shown_attempt, old @request, linked)
  }

  cards = @puzzle().deck.cards
  program = link(cards)
  made = attempt(@request, program, rack) else return wording.not_in_rack(@request)
  @replay = Replay.new(cards, program, made)
  @puzzle().example = rack
  @next_page()
}

fn Game.next_page(edit self) -> Text {
  if edit @replay is some(replay) and not replay.is_finished() { return replay.next_page() }
  wording.no_more_steps
}
