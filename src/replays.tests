import ./cards { link, parse_cards }
import ./judging { attempt }
import ./records { parse_rack }

fn replay_of(text: Str, rack: Str) -> Replay {
  cards = parse_cards(text)
  program = link(cards)
  made = attempt(:saddest, program, parse_rack(rack)) else panic("every rack has a saddest record")
  Replay.new(cards, program, made)
}

test "each row shows a card, and the machine after it" {
  var replay = replay_of("top: swap; right; jump top if sadder; play", "1 3w 2")
  expect "Replay\n" + replay.next_page() == """
    Replay
      Step  Card                      Hand   Rack
         0                            _     [1]  3w  2
         1     1  swap                1     [_]  3w  2
         2     2  right               1      _  [3w] 2
         3     3  jump top if sadder  1      _  [3w] 2
         4     1  swap                3w     _  [1]  2
         5     2  right               3w     _   1  [2]
         6     3  jump top if sadder  3w     _   1  [2]
         7     4  play                3w     _   1  [2]
    At step 7 the jukebox played 3w, "The Last Bus Waltz".
    That's the one!
    """
}

test "running out of cards has a row of its own" {
  var replay = replay_of("swap", "1")
  lines = replay.next_page().lines()
  expect lines[3].words().list() == ["2", "(no", "card)", "1", "[_]"]
  expect lines[5] == "The request was for 1, \"Rain on My Hat\"."
}

test "pages show each step once" {
  swaps = each(38, 39, 40, 79, 80)
  var replay = replay_of("swap;".repeat(swaps) + "play", "1"), steps = List<Int>()
  while not replay.is_finished() {
    page = replay.next_page()
    expect page.contains("`more`") == not replay.is_finished()
    steps.append(page.lines().filter_map(line => try (try line.words().first()).to_int()))
  }

  expect steps == List.filled_by(swaps + 2, step => step)
}
