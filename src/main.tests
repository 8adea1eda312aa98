// These tests run the real main on a simulated machine.
import server/scenarios { run_command }

fn with_tool(scene: fn()) { scenarios.run(main, autostart: false, scene) }

test "the game ends at quit, or when the input does" with scenarios {
  with_tool(() => {
    quit = run_command("", input: "swap\r\n\nquit\nplay\n")
    expect quit.exit_code == 0 and quit.stderr == ""
    expect quit.stdout.starts_with("THE JUKEBOX PICKS HEARTBREAK\n")
    expect quit.stdout.ends_with("rack.\n  1          swap\nThe lights come up. Get home safe.\n")

    cut_off = run_command("", input: "swap")
    expect cut_off.exit_code == 0 and cut_off.stdout.ends_with("rack.\n  1          swap\n")
  })
}

test "the command line" with scenarios {
  with_tool(() => {
    expect run_command("--help").stdout.contains("usage")
    expect run_command("--loud").exit_code == 2
  })
}

test "the seed decides the test racks" with scenarios {
  with_tool(() => {
    input = "swap; play\nrun\n"
    usual = run_command("", input: input)
    expect run_command("--seed 1959", input: input) == usual
    other = run_command("--seed 7", input: input)
    expect other.exit_code == 0 and other.stdout != usual.stdout
  })
}
