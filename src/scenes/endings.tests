// How a game ends, and the last chance to save it.
import server/scenarios {
  becomes_true, main_host, read_file, run_command, start_command, write_file,
}
import ../main { files, prompted, run_game, with_tool }
import ../positions { before_the_last_turn, finished, two_idle_rounds, unplayed }

const last_chance = "Type save NAME to keep this game, or quit:\n"

// Starts a game near its end, and returns the lines that finish it. That's by a person's turn, a
// yes, the computer's turn, or turns that are passed over.
fn any_ending() -> (Str, Str) {
  write_file("full", finished)
  write_file("idle", unplayed + two_idle_rounds.repeat(3))
  each(
    ("--resume full --round 8", "c3 e5, done\n"),
    ("--resume full --round 8", "done\nyes\n"),
    ("--resume full --round 8 computer human", "c2 d5, d3 c6, done\n"),
    ("--resume idle --round 7 human human", "done\ndone\n"),
  )
}

test "a game where nobody moves is a draw" with scenarios {
  with_tool(() => {
    run = run_command("--seed 1 human human", input: "done\n".repeat(14))
    expect run.exit_code == 0 and run.stderr == ""
    expect run.stdout.ends_with("Rose and Slate share the win.\n{last_chance}")
  })
}

test "the computer beats a person who never moves" with scenarios {
  with_tool(() => {
    // A yes that follows no warning is harmless.
    run = run_command("--seed 1", input: "done\nyes\n".repeat(8))
    expect run.stdout.contains("Rose: human, Slate: computer.\n")

    // The last yes comes after the game's end, and gets the prompt again.
    expect run.exit_code == 0 and run.stdout.ends_with("Slate wins.\n{last_chance.repeat(2)}")
  })
}

test "computers play a whole game with no input, and a seed repeats it" with scenarios {
  with_tool(() => {
    run = run_command("--seed 2 computer computer computer")
    expect run.exit_code == 0 and run.stdout.contains("=== Only the river is left. ===")
    expect run.stdout.count("=== Round") == 8
    expect run_command("--seed 2 computer computer computer") == run
  })
}

test "the end of the input is the same as quit" with scenarios {
  with_tool(() => {
    run = run_command("--seed 1", input: "")
    expect run.exit_code == 0 and run.stdout.ends_with("The game is left unfinished.\n")
    expect run_command("--seed 1", input: "quit\ndone\n") == run
  })
}

test "a game that ends with no file can still be saved" with scenarios {
  with_tool(() => {
    write_file("notes.txt", "mine\n")
    typed = List.filled(7, "done"[..])
      + ["map", "save notes.txt", "save ../up", "save lost.txt", "save other.txt"]
    expect run_game("--seed 3", typed).story().ends_with("""
      === Only the river is left. ===
      Rose    0  (0 fish, 0 stranded)
      Slate  56  (56 fish, 0 stranded)
      Slate wins.
      Type save NAME to keep this game, or quit:
      Type save NAME to keep this game, or quit:
      notes.txt already exists.
      Type save NAME to keep this game, or quit:
      Can't save to ../up.
      Type save NAME to keep this game, or quit:
      Saved to lost.txt.
      """)
    expect files() == ["lost.txt", "notes.txt"] and read_file("notes.txt") == "mine\n"
    expect run_game("--resume lost.txt --round 8").story().lines()[2..].join("\n") == """
      Rose: human, Slate: computer.

      Slate waits.

      Rose waits.

      The water falls to 0.

      === Only the river is left. ===
      Rose    0  (0 fish, 0 stranded)
      Slate  56  (56 fish, 0 stranded)
      Slate wins.
      Type save NAME to keep this game, or quit:
      """
  })
}

test "a draw can be given up unsaved" with scenarios {
  with_tool(() => {
    write_file("idle.txt", "map 1\nplayers human human\n" + two_idle_rounds.repeat(3))
    expect run_game("--resume idle.txt --round 7", [
      "done", "done", "undo", "quit", "save late.txt",
    ]).replies() == """

      === Round 7 of 8. The water is at 2. ===
      Slate to move, then the water falls. Dolphins: c5 f6 h7 k7 n6.
      Slate, 3 moves left. Type FROM TO, done or help:

      The water falls to 1.

      Slate waits.

      Rose waits.

      The water falls to 0.

      === Only the river is left. ===
      Rose    0  (0 fish, 0 stranded)
      Slate   0  (0 fish, 0 stranded)
      Rose and Slate share the win.
      Type save NAME to keep this game, or quit:
      Type save NAME to keep this game, or quit:
      """
    expect files() == ["idle.txt"]
  })
}

test "however a person's game ends, it's kept whole unless they give it up" with scenarios {
  set_time_limit(120s)
  with_tool(() => {
    (arguments, typed) = any_ending()
    kept = run_command("{arguments} --save kept", input: typed)
    expect kept.exit_code == 0 and not kept.stdout.contains("save")

    trouble = each("no file", "full disk", "changed file")
    game = start_command(if trouble == "no file" { arguments } else { "{arguments} --save game" })
    _ = prompted(game)
    if trouble == "full disk" { main_host().edit_disk(disk => disk.free_bytes = 0) }
    if trouble == "changed file" { write_file("game", "Buy bait.\n") }
    asked = if trouble == "no file" { last_chance } else { "Can't save to game.\n{last_chance}" }
    game.type_text(typed)
    result = kept.stdout.lines().last() else panic("nothing was printed")
    expect becomes_true(1m, () => game.stdout().ends_with("{result}\n{asked}"))

    for line in ["", "done", "undo", "yes", "help", "save", "save a b"] {
      expect prompted(game, line) == asked
    }

    expect prompted(game, "save full") == "full already exists.\n{asked}"
    if trouble == "full disk" {
      expect prompted(game, "save new") == "Can't save to new.\n{asked}"
      expect prompted(game, "save game") == asked
      main_host().edit_disk(disk => disk.free_bytes = 1_000_000)
    }

    before = game.stdout()
    last = each("save new\n", "QUIT\nsave new\n", "")
    game.type_text(last)
    if last == "" { game.close_input() }
    expect game.wait_for_exit(1m) == 0
    if last == "save new\n" {
      expect game.stdout() == "{before}Saved to new.\n" and read_file("new") == read_file("kept")
    } else {
      expect game.stdout() == before and read_file("new") is none
    }

    if trouble == "changed file" { expect read_file("game") == "Buy bait.\n" }
  })
}

test "a finished game is saved once its own file catches up" with scenarios {
  with_tool(() => {
    write_file("game", before_the_last_turn)
    game = start_command("--resume game")
    _ = prompted(game)
    main_host().edit_disk(disk => disk.free_bytes = 0)
    expect prompted(game, "c3 e5, done").ends_with("wins.\nCan't save to game.\n{last_chance}")
    main_host().edit_disk(disk => disk.free_bytes = 1_000_000)
    before = game.stdout()
    (line, reply) = each(("save game", "Saved to game.\n"), ("", ""), ("quit", ""))
    game.type_text("{line}\n")
    expect game.wait_for_exit(1m) == 0 and game.stdout() == before + reply
    expect read_file("game") == finished
  })
}

test "a game between computers ends with no prompt, even if a person began it" with scenarios {
  with_tool(() => {
    write_file("full", finished)
    expect run_game("--resume full --round 8 computer computer", ["save new"])
      .story()
      .ends_with("\nSlate wins.")
    expect files() == ["full"]
  })
}
