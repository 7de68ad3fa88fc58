// These tests run the real main on a simulated machine.
import server/scenarios { becomes_true, run_command, start_command }

fn with_game(scene: fn()) { scenarios.run(main, autostart: false, scene) }

test "the game ends at quit, or when its input does" with scenarios {
  with_game(() => {
    played = run_command("--seed 1", input: "help\nquit\nmap\n")
    expect played.exit_code == 0 and played.stderr == ""
    expect played.stdout.starts_with("BRIDGES MADE OF ANTS, forest 1\n")
    expect played.stdout.ends_with("You leave the colony to the forest.\n\n")
    expect run_command("", input: "").exit_code == 0
  })
}

test "each line is answered before the next is typed" with scenarios {
  with_game(() => {
    process = start_command("--seed 1", has_terminal: true)
    process.type_text("help\n")
    expect becomes_true(1s, () => process.terminal_output().contains("ORDERS"))
    process.type_text("quit\n")
    expect process.wait_for_exit(1s) == 0
  })
}

test "a seed that isn't a number is refused" with scenarios {
  with_game(() => { expect run_command("--seed many").exit_code == 2 })
}
