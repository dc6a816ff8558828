// The command line, and the terminal.
import server/scenarios { CommandResult, run_command, start_command, write_file }
import ../main { with_tool }
import ../positions { mid_round_two, one_move_into_round_three }

test "a wrong option is refused" with scenarios {
  with_tool(() => {
    expect run_command(
      each(
        "--seed x",
        "--seed -1",
        "--size 3",
        "human",
        "human robot",
        "human human human human human",
      )
    ).exit_code == 2
  })
}

test "--replay takes no other argument" with scenarios {
  with_tool(() => {
    write_file("game", one_move_into_round_three)
    other = each(
      "--seed 3",
      "human computer",
      "--replay game",
      "--resume game",
      "--round 1",
      "--save new",
    )
    run = run_command("--replay game {other}")
    expect run.exit_code == 2 and run.stdout == ""
  })
}

test "--seed can't go with --resume, and --round needs it and a round" with scenarios {
  with_tool(() => {
    write_file("game", one_move_into_round_three)
    run = run_command(
      each(
        "--resume game --seed 3",
        "--round 1",
        "--resume game --round 0",
        "--resume game --round 9",
      )
    )
    expect run.exit_code == 2 and run.stdout == ""
  })
}

test "a seed for a resumed game is refused by name" with scenarios {
  with_tool(() => {
    write_file("g.txt", mid_round_two)
    expect run_command("--resume g.txt --seed 3") == CommandResult {
      exit_code: 2,
      stderr: "dolphins: --seed can't be used with --resume (see --help)\n",
    }
  })
}

test "only a terminal gets color" with scenarios {
  with_tool(() => {
    expect not run_command("--seed 1", input: "quit\n").stdout.contains("\u{1b}")
    process = start_command("--seed 1", has_terminal: true)
    process.type_text("quit\n")
    expect process.wait_for_exit(1m) == 0
    expect process.terminal_output().contains("\u{1b}[38;5;")
  })
}
