// These tests run the real main on a simulated machine.
import server/scenarios { run_command }

fn with_tool(scene: fn()) { scenarios.run(main, autostart: false, scene) }

test "a game where nobody moves is a draw" with scenarios {
  with_tool(() => {
    run = run_command("--seed 1", input: "done\n".repeat(16))
    expect run.exit_code == 0 and run.stderr == ""
    expect run.stdout.ends_with("Rose and Slate share the win.\n")
  })
}

test "the end of the input is the same as quit" with scenarios {
  with_tool(() => {
    run = run_command("--seed 1", input: "")
    expect run.exit_code == 0 and run.stdout.ends_with("The game is left unfinished.\n")
    expect run_command("--seed 1", input: "quit\ndone\n") == run
  })
}

test "a wrong option is refused" with scenarios {
  with_tool(() => {
    expect run_command(each("--seed x", "--seed -1", "--size 3")).exit_code == 2
  })
}
