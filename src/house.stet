// The house's own solutions, which give the player a score to beat, and a hint for each request.
import ./cards { Program, link, parse_cards }
import ./judging { fills, judge, steps_over }
import ./machine { Machine, after }
import ./records { Rack, Record }
import ./requests { Request, is_wanted }
import ./runs
import ./solutions { Score }

part proofs/house

pub table hint(request: Request) -> Str {
  :last_record       => "A rack may have just one record, so check for the end before you step."
  :first_waltz       => "Look before you step: the very first record may be the waltz."
  :saddest           => "Hold the saddest so far, and trade up whenever you meet a sadder one."
  :saddest_waltz     => "Any record is sadder than an empty hand, so you needn't pick one up first."
  :after_first_waltz => "Use two loops, one after the other. The first keeps its hand empty."
  :second_saddest    => "Carry the saddest to the far end and leave it there. Then walk back."
  :right_after_waltz => "A swap changes what's in the slot. Try working from right to left."
  :before_saddest    => "Lifting a record leaves a gap, and a gap is a bookmark you can find again."
}

fn solution(request: Request) -> Str {
  match request {
    :last_record => "jump look; on: right; look: jump on unless last; swap; play"
    :first_waltz => "jump look; on: right; look: jump on unless waltz; swap; play"
    :saddest => "take: swap; on: jump done if last; right; jump take if sadder; jump on; done: play"
    :saddest_waltz => """
      look: jump on unless waltz; jump on unless sadder; swap;
      on: jump done if last; right; jump look;
      done: play
      """
    :after_first_waltz => """
      seek: jump on if waltz; right; jump seek;
      take: swap; on: jump done if last; right; jump take if sadder; jump on;
      done: play
      """
    :second_saddest => """
      take: swap; on: jump turn if last; right; jump take if sadder; jump on;
      turn: swap; back: left; jump turn if sadder; jump back unless first;
      play
      """
    :right_after_waltz => """
      on: right; jump on unless last;
      back: left; jump next unless waltz;
      right; jump return unless sadder; swap; return: left;
      next: jump back unless first;
      play
      """
    :before_saddest => """
      lift: swap; on: jump found if last; right; jump on unless sadder;
      back: left; jump back unless gap; swap; right; jump lift;
      home: left; found: jump home unless gap;
      left; swap; play
      """
  }
}

// These are read when the game is built, which lets the prover see their cards.
const programs: List<Program> = Request.all.map(request => {
  link(parse_cards(solution(request))) catch _ { panic("the house's cards are well formed") }
})

fn program(request: Request) -> Program { programs[Int(request)] }

pub fn score(request: Request, racks: [Rack]) -> Score {
  proved require every rack in racks { request.wanted_slot(rack) is not none }
  claim result.cards == program(request).size
    and result.steps == steps_over(program(request), racks)

  // Those two count steps, and the prover can't rule out an overflow there.
  claim never panics except [judge, runs.run]

  cards = program(request)
  prove every rack in racks { fills(request, cards, rack) } by { works_on_any_rack(request, rack) }
  :solved(steps) = judge(request, cards, racks) else panic("the house's cards work on any rack")
  Score { cards: cards.size, steps }
}
