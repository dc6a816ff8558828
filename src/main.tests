// These tests run the real main on a simulated machine.
import server/scenarios { run_command, start_command }

fn with_tool(scene: fn()) { scenarios.run(main, autostart: false, scene) }

test "a game where nobody moves is a draw" with scenarios {
  with_tool(() => {
    run = run_command("--seed 1 human human", input: "done\n".repeat(14))
    expect run.exit_code == 0 and run.stderr == ""
    expect run.stdout.ends_with("Rose and Slate share the win.\n")
  })
}

test "the end of the input is the same as quit" with scenarios {
  with_tool(() => {
    run = run_command("--seed 1", input: "")
    expect run.exit_code == 0 and run.stdout.ends_with("The game is left unfinished.\n")
    expect run_command("--seed 1", input: "quit\ndone\n") == run
  })
}

test "a wrong option is refused" with scenarios {
  with_tool(() => {
    expect run_command(
      each(
        "--seed x",
        "--seed -1",
        "--size 3",
        "human",
        "human robot",
        "human human human human human",
      )
    ).exit_code == 2
  })
}

test "the computer beats a person who never moves" with scenarios {
  with_tool(() => {
    // A yes that follows no warning is harmless.
    run = run_command("--seed 1", input: "done\nyes\n".repeat(8))
    expect run.stdout.contains("Rose: human, Slate: computer.\n")
    expect run.exit_code == 0 and run.stdout.ends_with("Slate wins.\n")
  })
}

test "computers play a whole game with no input, and a seed repeats it" with scenarios {
  with_tool(() => {
    run = run_command("--seed 2 computer computer computer")
    expect run.exit_code == 0 and run.stdout.contains("=== Only the river is left. ===")
    expect run.stdout.count("=== Round") == 8
    expect run_command("--seed 2 computer computer computer") == run
  })
}

test "only a terminal gets color" with scenarios {
  with_tool(() => {
    expect not run_command("--seed 1", input: "quit\n").stdout.contains("\u{1b}")
    process = start_command("--seed 1", has_terminal: true)
    process.type_text("quit\n")
    expect process.wait_for_exit(1m) == 0
    expect process.terminal_output().contains("\u{1b}[38;5;")
  })
}

// Plays a game, and keeps each board's heading and what's said of dangers.
fn cautions(arguments: Str, typed: Str) -> Text {
  run = run_command(arguments, input: typed.replace(", ", "\n") + "\n")
  expect run.exit_code == 0 and run.stderr == ""
  marks = ["===", "Move now", "In danger", "Warning", "(yes or no)", "Canceled"]
  run.stdout.lines().filter(line => marks.any(mark => line.contains(mark))).join("\n")
}

test "a dolphin that has moved isn't told to move, until that's undone" with scenarios {
  with_tool(() => {
    expect cautions("--seed 3 human computer", "b6 a9, done, d7 d9, yes, map, undo, map") == """
      === Round 1 of 8. The water is at 8. ===
      === Round 2 of 8. The water is at 7. ===
      Move now or be stranded: a9.
      Warning: the next drop would strand a dolphin on d9.
      Swim there anyway? (yes or no)
      === Round 2 of 8. The water is at 7. ===
      Move now or be stranded: a9.
      In danger, with no safe move: d9.
      === Round 2 of 8. The water is at 7. ===
      Move now or be stranded: a9.
      """
  })
}

test "a dolphin whose safe squares are all filled isn't told to move" with scenarios {
  with_tool(() => {
    typed = "j7 g7, b6 b2, d6 a5, done, a5 d5, b2 b1, g6 h9, done"
    expect cautions("--seed 272 computer human computer computer", typed) == """
      === Round 1 of 8. The water is at 8. ===
      === Round 2 of 8. The water is at 7. ===
      Move now or be stranded: a5 b2.
      === Round 3 of 8. The water is at 6. ===
      In danger, with no safe move: b1.
      """
  })
}

test "someone who only watches is told which dolphins can be saved" with scenarios {
  with_tool(() => {
    expect cautions("--seed 5 computer computer computer", "").ends_with("""
      === Round 8 of 8. The water is at 1. ===
      Move now or be stranded: k9.
      In danger, with no safe move: k10 l11.
      === Only the river is left. ===
      """)
  })
}

test "the rules say that a way out can be blocked" with scenarios {
  with_tool(() => {
    expect run_command("--seed 3 human computer", input: "rules\n").stdout.contains("""
      a pool that's already cut off, is stranded when the water falls again.
      Other dolphins may fill the squares that you need. You aren't warned of that.

      Each fish scores 1
      """)
  })
}

test "five dolphins to get out are warned of, and two are then lost" with scenarios {
  with_tool(() => {
    typed = "n5 n9, c6 e8, f5 e7, done, k6 l9, h6 i9, n9 k10, done, yes, "
      + "l9 k6, i9 j6, e8 f5, map, done, yes"
    expect cautions("--seed 89 computer human", typed) == """
      === Round 1 of 8. The water is at 8. ===
      === Round 2 of 8. The water is at 7. ===
      Warning: 5 dolphins would have to move in your next turn, and only 3 can: e7 e8 i9 k10 l9.
      End your turn anyway? (yes or no)
      === Round 3 of 8. The water is at 6. ===
      Move now or be stranded: e7 e8 i9 k10 l9.
      === Round 3 of 8. The water is at 6. ===
      In danger, with no safe move: e7 k10.
      Warning: the next drop would strand a dolphin on e7.
      Warning: the next drop would strand a dolphin on k10.
      End your turn anyway? (yes or no)
      === Round 4 of 8. The water is at 5. ===
      """
  })
}

test "undo brings the dolphins to get out down to three, and the warning goes" with scenarios {
  with_tool(() => {
    typed = "n5 n9, c6 e8, f5 e7, done, k6 l9, h6 i9, done, no, undo, done, undo, done"
    expect cautions("--seed 89 computer human", typed) == """
      === Round 1 of 8. The water is at 8. ===
      === Round 2 of 8. The water is at 7. ===
      Warning: 5 dolphins would have to move in your next turn, and only 3 can: e7 e8 i9 l9 n9.
      End your turn anyway? (yes or no)
      Canceled.
      Warning: 4 dolphins would have to move in your next turn, and only 3 can: e7 e8 l9 n9.
      End your turn anyway? (yes or no)
      Canceled.
      === Round 3 of 8. The water is at 6. ===
      Move now or be stranded: e7 e8 n9.
      """
  })
}

test "a dolphin that's already in danger isn't one to get out" with scenarios {
  with_tool(() => {
    typed = "n5 n9, c6 e8, f5 e7, done, k6 l9, n9 m11, yes, done"
    expect cautions("--seed 89 computer human", typed) == """
      === Round 1 of 8. The water is at 8. ===
      === Round 2 of 8. The water is at 7. ===
      Warning: the next drop would leave a dolphin on m11 too far in to get out.
      Swim there anyway? (yes or no)
      === Round 3 of 8. The water is at 6. ===
      Move now or be stranded: e7 e8 l9.
      In danger, with no safe move: m11.
      """
  })
}

test "the warning of too many follows the others, under one question" with scenarios {
  with_tool(() => {
    typed = "b6 a9, d6 c7, done, done, done, g6 d7, j6 h4, l7 i6, done, yes"
    expect cautions("--seed 0 human human", typed) == """
      === Round 1 of 8. The water is at 8. ===
      === Round 1 of 8. The water is at 8. ===
      === Round 2 of 8. The water is at 7. ===
      === Round 2 of 8. The water is at 7. ===
      Move now or be stranded: a9.
      Warning: the next drop would strand a dolphin on a9.
      Warning: 4 dolphins would have to move in your next turn, and only 3 can: c7 d7 h4 i6.
      End your turn anyway? (yes or no)
      === Round 3 of 8. The water is at 6. ===
      Move now or be stranded: c7 d7 h4 i6.
      """
  })
}
