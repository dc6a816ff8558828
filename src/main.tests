// These tests run the real main on a simulated machine.
import server/scenarios { run_command, start_command }

fn with_tool(scene: fn()) { scenarios.run(main, autostart: false, scene) }

test "a game where nobody moves is a draw" with scenarios {
  with_tool(() => {
    run = run_command("--seed 1 human human", input: "done\n".repeat(14))
    expect run.exit_code == 0 and run.stderr == ""
    expect run.stdout.ends_with("Rose and Slate share the win.\n")
  })
}

test "the end of the input is the same as quit" with scenarios {
  with_tool(() => {
    run = run_command("--seed 1", input: "")
    expect run.exit_code == 0 and run.stdout.ends_with("The game is left unfinished.\n")
    expect run_command("--seed 1", input: "quit\ndone\n") == run
  })
}

test "a wrong option is refused" with scenarios {
  with_tool(() => {
    expect run_command(
      each(
        "--seed x",
        "--seed -1",
        "--size 3",
        "human",
        "human robot",
        "human human human human human",
      )
    ).exit_code == 2
  })
}

test "the computer beats a person who never moves" with scenarios {
  with_tool(() => {
    // A yes that follows no warning is harmless.
    run = run_command("--seed 1", input: "done\nyes\n".repeat(8))
    expect run.stdout.contains("Rose: human, Slate: computer.\n")
    expect run.exit_code == 0 and run.stdout.ends_with("Slate wins.\n")
  })
}

test "computers play a whole game with no input, and a seed repeats it" with scenarios {
  with_tool(() => {
    run = run_command("--seed 2 computer computer computer")
    expect run.exit_code == 0 and run.stdout.contains("=== Only the river is left. ===")
    expect run.stdout.count("=== Round") == 8
    expect run_command("--seed 2 computer computer computer") == run
  })
}

test "only a terminal gets color" with scenarios {
  with_tool(() => {
    expect not run_command("--seed 1", input: "quit\n").stdout.contains("\u{1b}")
    process = start_command("--seed 1", has_terminal: true)
    process.type_text("quit\n")
    expect process.wait_for_exit(1m) == 0
    expect process.terminal_output().contains("\u{1b}[38;5;")
  })
}
