// What the player has solved, and on which seed's racks. It decides which solutions are kept, and
// which become comments in the save file.
import ./batches { deal }
import ./cards { Card, link }
import ./comments { Comments }
import ./entries { Entry, entry_text }
import ./judging { attempt, judge, solves, steps_if_solved, steps_over }
import ./requests { Request }
import ./solutions { Kept, Measure, Score, Solution }

pub type Progress {
  pub readonly seed: Int,
  solutions: List<Kept?>,  // for each request
  pub readonly comments: Comments,
}
  claim @solutions.size == Request.all.size

  // However a solution came to be kept, it solves its request on this seed's racks.
  claim every request: Request {
    if @solutions[Int(request)] is some(kept) {
      is_true_solution(kept.shortest, request, @seed)
        and is_true_solution(kept.fastest, request, @seed)
    }
  }

pub spec fn passes(cards: [Card], request: Request, seed: Int) -> Bool {
  link(cards) returns program and solves(request, program, deal(request, seed))
}

pub spec fn is_true_solution(solution: Solution, request: Request, seed: Int) -> Bool {
  passes(solution.cards, request, seed)
    and link(solution.cards) returns program
    and solution.steps == steps_over(program, deal(request, seed))
}

pub fn Progress.new(seed: Int, take comments: Comments = Comments.new()) -> Progress {
  Progress { seed, solutions: List.filled(Request.all.size, none), comments }
}

pub fn Progress.kept(self, request: Request) -> read Kept? { @solutions[Int(request)] }

pub fn Progress.best(self, request: Request) -> Score? { @kept(request)?.best() }

fn offer(edit kept: Kept?, found: Solution) {
  if edit kept is some(earlier) { earlier.offer(found) } else { kept = Kept.new(found) }
}

// Keeps the solution if it's the request's shortest or fastest so far.
pub fn Progress.keep(edit self, request: Request, found: Solution) {
  proved require is_true_solution(found, request, @seed)

  offer(edit @solutions[Int(request)], found)
}

// Judges the cards as `run` would, and returns none if they don't pass.
fn as_solution(take cards: List<Card>, request: Request, seed: Int) -> Solution? {
  claim (result is not none) == passes(old cards, request, seed)
  claim if result is some(found) {
    found.cards == old cards and is_true_solution(found, request, seed)
  }

  // No rack is tried after one that fails.
  claim before attempt(_, _, _) {
    every attempt(_, _, _) returned earlier { earlier is some(made) and made.is_right() }
  }

  program = link(cards) catch _ { return none }
  steps = try steps_if_solved(request, program, deal(request, seed))
  Solution { cards, steps }
}

// Judges a saved solution as `run` would, and returns whether it passed.
pub fn Progress.restore(edit self, request: Request, take cards: List<Card>) -> Bool {
  claim result == passes(old cards, request, old @seed)
  claim @seed == old @seed

  found = as_solution(cards, request, @seed) else return false
  @keep(request, found)
  true
}

spec fn is_kept(cards: [Card], kept: Kept?) -> Bool {
  kept is some(both) and (both.shortest.cards == cards or both.fastest.cards == cards)
}

fn solution_comment(request: Request, cards: [Card]) -> Text {
  "# {entry_text(request, :solution, cards)}"
}

// Each of these solutions, from the save file or from an earlier seed, becomes a comment unless
// it's kept. So it solves nothing, but its cards aren't lost.
pub fn Progress.comment_out_unkept(edit self, entries: [Entry]) {
  claim every entry in entries {
    is_kept(entry.cards, @kept(entry.request))
      or @comments.lines.has(solution_comment(entry.request, entry.cards))
  }

  claim @comments.continues(old @comments)

  for entry in entries {
    if @kept(entry.request) is some(kept) and kept.has(entry.cards) { continue }
    @comments.add_if_new(solution_comment(entry.request, entry.cards))
  }
}

// A solution that was kept until the seed changed.
pub data Dropped { entry: Entry, reason: DropReason }
pub type DropReason = failed | overtaken

spec fn is_kept_or_listed(
  cards: [Card],
  request: Request,
  kept: Kept?,
  dropped: [Dropped],
) -> Bool {
  is_kept(cards, kept)
    or any one in dropped { one.entry.request == request and one.entry.cards == cards }
}

// Each solution that passes this seed's racks is still kept, unless a shorter one is as fast.
spec fn came_along(before: Kept?, after: Kept?, request: Request, seed: Int) -> Bool {
  before is not some(earlier) or every measure: Measure {
    cards = earlier.by(measure).cards
    if passes(cards, request, seed) and not is_kept(cards, after) {
      after is some(kept)
        and kept.fastest.cards.size < cards.size
        and link(cards) returns program
        and kept.fastest.steps <= steps_over(program, deal(request, seed))
    }
  }
}

// Chooses again among the kept solutions that pass this seed's racks, as reading a save would.
fn rejudge(edit kept: Kept?, request: Request, seed: Int) -> List<Dropped> {
  claim if kept is some(both) {
    is_true_solution(both.shortest, request, seed) and is_true_solution(both.fastest, request, seed)
  }

  claim came_along(old kept, kept, request, seed)
  claim if old kept is some(had) {
    every measure: Measure {
      is_kept_or_listed(had.by(measure).cards, request, kept, result)
    }
  }

  earlier = kept.take() else return []
  var dropped = List<Dropped>()
  for solution in earlier.solutions() {
    reason: DropReason = if as_solution(solution.cards, request, seed) is some(found) {
      offer(edit kept, found)
      if kept?.fastest == found { continue }
      :overtaken
    } else {
      :failed
    }

    entry = Entry { request, kind: :solution, cards: solution.cards }
    dropped.push(Dropped { entry, reason })
  }

  dropped
}

pub fn Progress.change_seed(edit self, seed: Int) -> List<Dropped> {
  claim @seed == seed
  claim judge never called  // Only `run` waits for a count of failures.
  claim every request: Request {
    came_along((old self).kept(request), @kept(request), request, seed)
  }

  // No solution is lost without a word.
  claim every request: Request {
    if (old self).kept(request) is some(earlier) {
      every measure: Measure {
        is_kept_or_listed(earlier.by(measure).cards, request, @kept(request), result)
      }
    }
  }

  // Nor are its cards lost, or any comment.
  claim every request: Request {
    if (old self).kept(request) is some(earlier) {
      every measure: Measure {
        cards = earlier.by(measure).cards
        is_kept(cards, @kept(request)) or @comments.lines.has(solution_comment(request, cards))
      }
    }
  }

  claim @comments.continues(old @comments)

  var dropped = List<Dropped>()
  for request in Request.all {
    dropped.append(rejudge(edit @solutions[Int(request)], request, seed))
  }

  @seed = seed
  @comment_out_unkept(dropped.map(one => one.entry))
  dropped
}
