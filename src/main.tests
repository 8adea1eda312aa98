// These tests run the real main on a simulated machine.
import server/scenarios {
  CommandResult, HostProcess, becomes_true, main_host, read_file, read_file_bytes, run_command,
  set_disk_fault, start_command, write_file,
}
import tasks
import ./helpers { hasty, look, overtaking_seed, padded, steady, walk, waltz }
import ./wording { welcome }

fn with_tool(scene: fn()) { scenarios.run(main, autostart: false, scene) }

test "the game ends at quit, or when the input does" with scenarios {
  with_tool(() => {
    quit = run_command("", input: "swap\r\n\nquit\nplay\n")
    expect quit.exit_code == 0 and quit.stderr == ""
    expect quit.stdout.starts_with("THE JUKEBOX PICKS HEARTBREAK\n")
    expect quit.stdout.ends_with("rack.\n  1          swap\nThe lights come up. Get home safe.\n")

    cut_off = run_command("", input: "swap")
    expect cut_off.exit_code == 0 and cut_off.stdout.ends_with("rack.\n  1          swap\n")
  })
}

test "the command line" with scenarios {
  with_tool(() => {
    expect run_command("--help").stdout.contains("usage")
    expect run_command("--loud").exit_code == 2
  })
}

test "the seed decides the test racks" with scenarios {
  with_tool(() => {
    input = "swap; play\nrun\n"
    usual = run_command("", input: input)
    expect run_command("--seed 1959", input: input) == usual
    other = run_command("--seed 7", input: input)
    expect other.exit_code == 0 and other.stdout != usual.stdout
  })
}

test "seed takes the numbers that --seed takes, and deals the same racks" with scenarios {
  with_tool(() => {
    number = each(
      "7",
      "+7",
      "007",
      "-3",
      "-0",
      "9223372036854775807",
      "-9223372036854775808",
      "-9223372036854775809",
      "1,000",
      "1_000",
      "0x10",
      "1e3",
      "7.0",
      "-",
    )

    runs = "{walk}\nrun\nrequest 6\nswap; play\nrun\n"
    by_option = run_command("--seed {number}", input: "seed\n{runs}")
    by_command = run_command("", input: "seed {number}\nseed\n{runs}")
    if by_option.exit_code == 0 {
      expect by_command.stdout.ends_with(by_option.stdout.trim_prefix(run_command("").stdout))
    } else {
      expect by_command.stdout.contains("the racks of seed N.\nThe seed is 1959.\n")
    }
  })
}

test "without --save, no file is touched" with scenarios {
  with_tool(() => {
    expect run_command("", input: "{walk}\nrun\n").exit_code == 0
    expect main_host().edit_disk(disk => disk.changes_tried) == 0
  })
}

test "a missing or empty file starts a new game, and is written at once" with scenarios {
  with_tool(() => {
    if each(none, some(""), some(" \n")) is some(text) { write_file("bar.txt", text) }
    (option, seed) = each(("", 1959), (" --seed -7", -7))
    expect run_command("--save bar.txt{option}") == run_command("")
    expect read_file("bar.txt") == "seed {seed}\nrequest 1\n"
  })
}

test "a file of white space starts a new game on the seed that's asked for" with scenarios {
  with_tool(() => {
    write_file("bar.txt", " \n\t\n")
    ended = run_command("--save bar.txt --seed -7", input: "seed\n")
    expect ended.exit_code == 0 and ended.stdout == "{run_command("").stdout}The seed is -7.\n"
    expect read_file("bar.txt") == "seed -7\nrequest 1\n"
  })
}

test "a game goes on where it was left, with its own seed" with scenarios {
  with_tool(() => {
    first = "{walk}\nrun\nclear\nrequest 3\ntop: swap; top: jump nowhere if sadder\n"
    expect run_command("--save bar.txt --seed 7", input: first)
      == run_command("--seed 7", input: first)

    second = run_command(
      "--save bar.txt",
      input: "undo\nrequest 1\nrecall fastest\nrequest 2\n{waltz}\nrun\nquit\n",
    )
    expect second.exit_code == 0 and second.stdout.starts_with("""
      {welcome}

      Welcome back. You've solved 1 of 8 requests.
      Request 3: Heartbreak
      Play the saddest record.
        1  top:    swap
        2  top:    jump nowhere if sadder
      There's nothing to undo.
      """)

    third = run_command("--save bar.txt --seed 7", input: "requests\nrequest 1\n").stdout
    expect third.contains("You've solved 2 of 8 requests.\nRequest 2: First Dance\n")
    expect third.contains("Best: 5 cards, 7,278 steps")
      and third.contains("Best: 5 cards, 2,847 steps")
    expect third.ends_with("  4  done:   swap\n  5          play\n")
  })
}

test "solving the last request of a saved game ends the night" with scenarios {
  with_tool(() => {
    cards = "take: swap; on: jump turn if last; right; jump take if sadder; jump on; "
      + "turn: swap; back: left; jump turn if sadder; jump back unless first; play"
    first_five = """
      1 solution {look}
      2 solution {steady}
      3 solution take: swap; on: jump done if last; right; jump take if sadder; jump on; done: play
      4 solution look: jump on unless waltz; jump on unless sadder; swap; on: jump done if last; right; jump look; done: play
      5 solution seek: jump on if waltz; right; jump seek; take: swap; on: jump done if last; right; jump take if sadder; jump on; done: play
      """

    last_two = """
      7 solution on: right; jump on unless last; back: left; jump next unless waltz; right; jump return unless sadder; swap; return: left; next: jump back unless first; play
      8 solution lift: swap; on: jump found if last; right; jump on unless sadder; back: left; jump back unless gap; swap; right; jump lift; home: left; found: jump home unless gap; left; swap; play
      """

    write_file("bar.txt", "seed 1959\nrequest 6\n6 cards {cards}\n{first_five}\n{last_two}\n")
    ended = run_command("--save bar.txt", input: "watch\nrun\n")
    expect ended.exit_code == 0 and ended.stdout == """
      {welcome}

      Welcome back. You've solved 7 of 8 requests.
      Request 6: Not Quite Rock Bottom
      Play the second saddest record.
        1  take:   swap
        2  on:     jump turn if last
        3          right
        4          jump take if sadder
        5          jump on
        6  turn:   swap
        7  back:   left
        8          jump turn if sadder
        9          jump back unless first
       10          play
        Step  Card                          Hand   Rack
           0                                _     [2]  3w  5   1w  4
           1     1  swap                    2     [_]  3w  5   1w  4
           2     2  jump turn if last       2     [_]  3w  5   1w  4
           3     3  right                   2      _  [3w] 5   1w  4
           4     4  jump take if sadder     2      _  [3w] 5   1w  4
           5     1  swap                    3w     _  [2]  5   1w  4
           6     2  jump turn if last       3w     _  [2]  5   1w  4
           7     3  right                   3w     _   2  [5]  1w  4
           8     4  jump take if sadder     3w     _   2  [5]  1w  4
           9     1  swap                    5      _   2  [3w] 1w  4
          10     2  jump turn if last       5      _   2  [3w] 1w  4
          11     3  right                   5      _   2   3w [1w] 4
          12     4  jump take if sadder     5      _   2   3w [1w] 4
          13     5  jump on                 5      _   2   3w [1w] 4
          14     2  jump turn if last       5      _   2   3w [1w] 4
          15     3  right                   5      _   2   3w  1w [4]
          16     4  jump take if sadder     5      _   2   3w  1w [4]
          17     5  jump on                 5      _   2   3w  1w [4]
          18     2  jump turn if last       5      _   2   3w  1w [4]
          19     6  swap                    4      _   2   3w  1w [5]
          20     7  left                    4      _   2   3w [1w] 5
          21     8  jump turn if sadder     4      _   2   3w [1w] 5
          22     9  jump back unless first  4      _   2   3w [1w] 5
          23     7  left                    4      _   2  [3w] 1w  5
          24     8  jump turn if sadder     4      _   2  [3w] 1w  5
          25     9  jump back unless first  4      _   2  [3w] 1w  5
          26     7  left                    4      _  [2]  3w  1w  5
          27     8  jump turn if sadder     4      _  [2]  3w  1w  5
          28     9  jump back unless first  4      _  [2]  3w  1w  5
          29     7  left                    4     [_]  2   3w  1w  5
          30     8  jump turn if sadder     4     [_]  2   3w  1w  5
          31     9  jump back unless first  4     [_]  2   3w  1w  5
          32    10  play                    4     [_]  2   3w  1w  5
      At step 32 the jukebox played 4, "Your Side of the Porch".
      That's the one!
      Solved! The right record played on all 500 racks.
                   Cards   Steps  Steps a rack
        You           10  17,939          35.9
        The house     10  17,939          35.9
      You've matched the house. The bartender gives you a slow nod.
      That's every request. There isn't a dry eye in the place.\n
      """

    expect read_file("bar.txt")
      == "seed 1959\nrequest 6\n{first_five}\n6 cards {cards}\n6 solution {cards}\n{last_two}\n"
  })
}

test "an edited file is left as it was typed until something changes" with scenarios {
  with_tool(() => {
    typed = concat(["\u{feff}SEED 1959  # caf", [0xe9], "\r\nrequest 1\r\n"])
    write_file("bar.txt", typed)
    looked = run_command("--save bar.txt", input: "cards\nrun\ndance\nseed\nseed 1959\nquit\n")
    expect looked.exit_code == 0 and looked.stdout.contains("You've solved 0 of 8 requests.")
    expect read_file_bytes("bar.txt") == typed
    expect run_command("--save bar.txt", input: "play\n").exit_code == 0
    expect read_file("bar.txt") == "seed 1959\nrequest 1\n1 cards play\n# caf\u{fffd}\n"
  })
}

fn refused(file: Str, reason: Str) -> CommandResult {
  CommandResult { exit_code: 2, stderr: "jukebox: {file}: {reason}\n" }
}

test "a new seed is saved, and is then the one that --seed has to match" with scenarios {
  with_tool(() => {
    rest = "request 3\n1 solution {look}\n3 cards top: swap; top: jump nowhere if sadder\n"
    write_file("bar.txt", "seed 1959\n{rest}")
    changed = run_command("--save bar.txt --seed 1959", input: "seed\nseed 7\n")
    expect changed.exit_code == 0
      and changed.stdout.ends_with("The seed is 1959.\nFresh racks! The seed is now 7.\n")
    expect read_file("bar.txt") == "seed 7\n{rest}"

    expect run_command("--save bar.txt --seed 1959", input: "cards\n")
      == refused("bar.txt", "it was saved with seed 7")

    back = run_command("--save bar.txt", input: "seed\nrequests\nseed 1959\nrequests\n")
    (before, after) = back.stdout.cut_text("Fresh racks! The seed is now 1959.\n")
    expect before.contains("The seed is 7.\n") and before.contains("Best: 5 cards, 5,852 steps")
    expect after is some(list) and list.contains("Best: 5 cards, 5,924 steps")
    expect back.exit_code == 0 and read_file("bar.txt") == "seed 1959\n{rest}"
  })
}

test "a solution that a new seed drops stays in the file as a comment, which solves nothing"
    with scenarios {
  with_tool(() => {
    dropping = "{hasty}\nrun\nclear\nseed 7\n"
    dropped = """
      Fresh racks! The seed is now 7.
      A solution to request 2 is no longer kept, since it fails on these racks:
        {hasty}
      """

    input = "request 2\n{dropping}seed 0\nrecall shortest\n"
    first = run_command("--save bar.txt --seed 0", input: input)
    expect first.exit_code == 0
      and first.stdout.ends_with(
        "{dropped}\nFresh racks! The seed is now 0.\nYou haven't solved this request yet.\n"
      )
    expect read_file("bar.txt") == "seed 0\nrequest 2\n# 2 solution {hasty}\n"

    // Dropping it again adds no second comment.
    second = run_command("--save bar.txt", input: "requests\n{dropping}")
    expect second.stdout.contains("You've solved 0 of 8") and not second.stdout.contains("Best:")
    expect second.exit_code == 0 and second.stdout.ends_with("{dropped}\n")
    expect read_file("bar.txt") == "seed 7\nrequest 2\n# 2 solution {hasty}\n"
  })
}

test "a solution that's overtaken follows the file's own comments" with scenarios {
  with_tool(() => {
    rest = "request 2\n2 solution {steady}\n2 solution {padded}\n"
    write_file("bar.txt", "seed 1959  # The usual\n{rest}")
    ended = run_command("--save bar.txt", input: "seed {overtaking_seed}\nrecall fastest\n")
    expect ended.exit_code == 0
      and ended.stdout.contains("it isn't the fastest now:\n  {padded}\n  1          jump look\n")
    expect read_file("bar.txt") == """
      seed 6577
      request 2
      2 cards {steady}
      2 solution {steady}
      # The usual
      # 2 solution {padded}\n
      """
  })
}

test "a change keeps the file's comments, and a solution that isn't among the best" with scenarios {
  with_tool(() => {
    lines: List<Text> = [
      "# Friday Night",
      "seed 1959",
      "",
      "request 1",
      "1 Solution {walk.upper_ascii()}  # Try #1 ",
      "  #3 cards swap;play",
      "1 solution {look}",
      "1 solution {look}",
      "# Friday Night",
    ]

    write_file("bar.txt", lines.join("\r\n"))
    expect run_command("--save bar.txt", input: "requests\nrequest 1\nquit\n").exit_code == 0
    expect read_file("bar.txt") == lines.join("\r\n")

    for input in ["request 2\n", "requests\nrequest 3\nrequest 2\n"] {
      ended = run_command("--save bar.txt", input: input)
      expect ended.exit_code == 0 and ended.stdout.contains("You've solved 1 of 8 requests.")
      expect read_file("bar.txt") == """
        seed 1959
        request 2
        1 solution {look}
        # Friday Night
        # Try #1
        #3 cards swap;play
        # Friday Night
        # 1 solution {walk}\n
        """
    }
  })
}

test "a file that can't be resumed is refused, and left as it was" with scenarios {
  with_tool(() => {
    (text, reason): (Text, Str) = each(
      ("seed 7\nrequest 1\n", "it was saved with seed 7"),
      ("# my notes\n", "line 2: expected the seed, as in `seed 1959`"),
      (
        "seed 1959\nrequest 1\n\n1 solution {look}\n3 solution {look}\n9 cards play\n",
        "line 5: those cards don't solve that request",
      ),
      (
        "seed 1959\nrequest 2\n2 cards swap\n2 cards play\n",
        "line 4: that request already has a `cards` line",
      ),
    )

    write_file("bar.txt", text)
    expect run_command("--save bar.txt --seed 1959", input: "play\n") == refused("bar.txt", reason)
    expect read_file("bar.txt") == text
  })
}

test "a file with only comments is refused at the line after its last" with scenarios {
  with_tool(() => {
    text = "# seed 1959\n# request 1\n"
    write_file("bar.txt", text)
    expect run_command("--save bar.txt", input: "cards\n")
      == refused("bar.txt", "line 3: expected the seed, as in `seed 1959`")
    expect read_file("bar.txt") == text
  })
}

test "a file that can't be read or created is refused" with scenarios {
  with_tool(() => {
    write_file("folder/other.txt", "")
    expect run_command("--save folder") == refused("folder", "it's a folder")
    expect run_command("--save nowhere/bar.txt")
      == refused("nowhere/bar.txt", "no such file or folder")

    set_disk_fault(:full)
    full = run_command("--save bar.txt")
    expect full.exit_code == 2 and full.stdout == "" and full.stderr.contains("jukebox: bar.txt: ")
    expect read_file("bar.txt") is none
  })
}

// Types a line, and waits for the output to end with this.
fn tell(sitting: HostProcess, line: Str, ending: Str) {
  sitting.type_text("{line}\n")
  expect becomes_true(1s, () => sitting.stdout().ends_with("{ending}\n"))
}

test "a second sitting is refused, until the first is killed" with scenarios {
  with_tool(() => {
    first = start_command("--save bar.txt")
    for (line, answer) in [("swap", "1          swap"), ("play", "2          play")] {
      tell(first, line, answer)
      expect run_command("--save bar.txt", input: "clear\n")
        == refused("bar.txt", "another sitting is using it")
    }

    first.signal(:kill)
    _ = first.wait_for_exit(1s)
    expect run_command("--save bar.txt").stdout.ends_with("  1          swap\n  2          play\n")
  })
}

test "a second sitting is refused after a save that failed once its file was in place"
    with scenarios {
  with_tool(() => {
    first = start_command("--save bar.txt")
    tell(first, "swap", "1          swap")

    // Each save meets a fault one call later than the last, until one fails with the file replaced.
    var calls = 0
    loop {
      before = read_file("bar.txt")
      main_host().edit_disk(disk => { disk.failing_calls = [calls] })
      first.type_text("play\n")
      expect becomes_true(1s, () => first.stdout().count("  play\n") > calls)
      has_failed = first.stdout().ends_with("Couldn't save your game.\n")
      if has_failed and read_file("bar.txt") != before { break }
      calls += 1
      expect calls < 100
    }

    expect run_command("--save bar.txt", input: "request 2\n{steady}\nrun\n")
      == refused("bar.txt", "another sitting is using it")

    tell(first, "quit", "Get home safe.")
    expect first.wait_for_exit(1s) == 0
  })
}

test "each answer warns until a save works, and a game that ends unsaved exits with 2"
    with scenarios {
  with_tool(() => {
    sitting = start_command("--save bar.txt")
    tell(sitting, "swap", "1          swap")
    set_disk_fault(:full)
    tell(sitting, "hint", "before you step.")
    tell(sitting, "play", "2          play\nCouldn't save your game.")
    tell(
      sitting,
      "\nmove 1 9",
      "Couldn't save your game.\nThere's no card 9.\nCouldn't save your game.",
    )
    expect read_file("bar.txt") == "seed 1959\nrequest 1\n1 cards swap\n"

    is_mended = each(true, false)
    if is_mended { set_disk_fault(:ok) }
    warning = if is_mended { "" } else { "\nCouldn't save your game." }
    if each(true, false) {
      tell(sitting, "quit", "Get home safe.{warning}")
    } else {
      sitting.close_input()
    }

    expect sitting.wait_for_exit(1s) == if is_mended { 0 } else { 2 }
    expect sitting.stderr().contains("jukebox: couldn't save bar.txt: ") == not is_mended
    expect read_file("bar.txt")
      == "seed 1959\nrequest 1\n1 cards {if is_mended { "swap; play" } else { "swap" }}\n"
  })
}

// Each of these changes the game, and ends its answer with the words beside it.
const changes: List<(Text, Text)> = [
  (look, "5          play"),
  ("run", "type `request 2`."),
  ("request 3", "the saddest record.\nYou have no cards."),
  ("seed 7", "The seed is now 7."),
]

// The file before those changes, and after each.
const stages: List<Text> = [
  "seed 1959\nrequest 1\n",
  "seed 1959\nrequest 1\n1 cards {look}\n",
  "seed 1959\nrequest 1\n1 cards {look}\n1 solution {look}\n",
  "seed 1959\nrequest 3\n1 cards {look}\n1 solution {look}\n",
  "seed 7\nrequest 3\n1 cards {look}\n1 solution {look}\n",
]

fn was_answered_without_warning(ending: Str, output: Str) -> Bool {
  output.contains("{ending}\n") and not output.contains("{ending}\nCouldn't save")
}

test "whatever fails, the file opens with every change that had no warning" with scenarios {
  set_time_limit(120s)
  with_tool(() => {
    if each(true, false) { write_file("bar.txt", stages[0]) }
    input = changes.map(change => change.0).join("\n")
    ended = simulate(() => run_command("--save bar.txt", input: input))

    expect run_command("--save bar.txt").exit_code == 0

    // A power cut may take back a new game that was never shown, and leave no file or an empty one.
    saved = read_file("bar.txt") else ""
    stage = stages.find(if saved.is_empty() { stages[0] } else { saved })
      else panic("the file isn't whole")
    if ended.stdout != "" { expect not saved.is_empty() }
    for at, (_, ending) in changes {
      if was_answered_without_warning(ending, ended.stdout) { expect stage > at }
    }

    if ended.exit_code == 0 { expect stage == changes.size }
  })
}

test "sittings that start together never lose each other's cards" with scenarios {
  set_time_limit(120s)
  with_tool(() => {
    if each(true, false) { write_file("bar.txt", stages[0]) }
    ended = simulate(only: [], () => tasks.map_index(3, at => {
      run_command("--save bar.txt", input: "a{at}: swap\nb{at}: play\n")
    }))

    saved = read_file("bar.txt") else ""
    for at, result in ended {
      if saved.contains("a{at}: swap; b{at}: play") {
        expect result.exit_code == 0 and not result.stdout.contains("Couldn't save")
      } else {
        expect result == refused("bar.txt", "another sitting is using it")
      }
    }

    expect ended.any(result => result.exit_code == 0)
  })
}
