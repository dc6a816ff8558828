// The game's file: how it's given, kept up to date, and never harms another.
import file_details
import io
import tasks
import server/scenarios {
  becomes_true, main_host, read_file, run_command, start_command, write_file,
}
import ../main { files, prompted, run_game, with_tool }
import ../positions {
  mid_round_two, one_move_into_round_three, start_of_round_three, two_moves_into_turn_two, unplayed,
}

test "the file is up to date at each prompt, and nothing is said of it" with scenarios {
  with_tool(() => {
    expect io.list_names(".") == ["data"]
    game = start_command("--seed 3 --save game")
    _ = prompted(game)
    expect read_file("game") == unplayed
    _ = prompted(game, "b6 a9")
    expect read_file("game") == unplayed + "Rose: b6 a9\n"
    _ = prompted(game, "undo")
    expect read_file("game") == unplayed
    game.close_input()
    expect game.wait_for_exit(1m) == 0 and files() == ["game"]
    expect game.stdout() == run_command("--seed 3", input: "b6 a9\nundo\n").stdout
  })
}

test "a game that can't start prints and writes nothing" with scenarios {
  with_tool(() => {
    write_file("game", one_move_into_round_three.upper_ascii())
    write_file("bad", one_move_into_round_three + "splash")
    run = run_command(
      each(
        "--save game",
        "--save .",
        "--save nowhere/new",
        "--resume game --save game",
        "--resume game --save bad",
        "--resume bad --save new",
        "--resume missing --save new",
        "--resume game --round 4 --save new",
        "--resume game --save new human human human",
      )
    )
    expect run.exit_code == 1 and run.stdout == "" and run.stderr != ""
    expect files() == ["bad", "game"]
    expect read_file("game") == one_move_into_round_three.upper_ascii()
      and read_file("bad") == one_move_into_round_three + "splash"
  })
}

test "--round, --save and --replay leave the record that was read untouched" with scenarios {
  with_tool(() => {
    write_file("game", one_move_into_round_three.upper_ascii())
    _ = run_game(each("--resume game --round 3", "--replay game"), ["d7 d8"])
    expect files() == ["game"]
    _ = run_game("--resume game --save new human human", ["undo"])
    expect read_file("new") == start_of_round_three.replace("computer", "human")
    expect read_file("game") == one_move_into_round_three.upper_ascii()
  })
}

test "a write that fails is reported, and the file catches up when it can" with scenarios {
  with_tool(() => {
    game = start_command("--seed 3 --save game")
    _ = prompted(game)
    main_host().edit_disk(disk => disk.free_bytes = 0)
    expect prompted(game, "b6 a9")
      == "Rose swims b6 to a9.\nCan't save to game.\nRose, 2 moves left. Type FROM TO, done or help:\n"
    _ = prompted(game, "done")
    expect prompted(game, "d7 d9") == """
      Can't save to game.
      Warning: the next drop would strand a dolphin on d9.
      Swim there anyway? (yes or no)

      """
    expect prompted(game, "done") == """
      That line wasn't played. Answer yes or no first.
      Can't save to game.
      Warning: the next drop would strand a dolphin on d9.
      Swim there anyway? (yes or no)

      """
    expect read_file("game") == unplayed
    main_host().edit_disk(disk => disk.free_bytes = 1_000_000)
    expect not prompted(game, "no").contains("save")
    expect read_file("game") == mid_round_two
  })
}

test "a deleted file is made again, but one that's put in its place is left alone" with scenarios {
  with_tool(() => {
    game = start_command("--seed 3 --save game")
    _ = prompted(game)
    io.remove("game")
    expect not prompted(game, "").contains("save") and read_file("game") == unplayed
    write_file("game", "Buy bait.\n")
    expect prompted(game, "b6 a9").contains("Can't save to game.")
    game.close_input()
    expect game.wait_for_exit(1m) == 0 and read_file("game") == "Buy bait.\n"
    expect game.stdout().ends_with("The game is left unfinished.\nCan't save to game.\n")
  })
}

test "of two games that share a file, the second to move doesn't undo the first's save"
    with scenarios {
  with_tool(() => {
    write_file("game", unplayed)
    games = [start_command("--resume game"), start_command("--resume game")]
    expect becomes_true(1m, () => games.all(game => game.stdout().ends_with(":\n")))
    moves = ["b6 a9", "g7 g8"]
    replies = tasks.map_index(2, i => prompted(games[i], moves[i]))
    expect replies.count(reply => reply.contains("Can't save to game.")) == 1
    first = if replies[0].contains("Can't") { 1 } else { 0 }
    expect read_file("game") == "{unplayed}Rose: {moves[first]}\n"
  })
}

test "whatever fails, the file holds a whole record of the game" with scenarios {
  with_tool(() => {
    write_file("notes.txt", "Buy bait.\n")
    (arguments, typed) = each(
      ("--seed 3 --save game", ""),
      ("--seed 3", "save notes.txt\nsave game\n"),
      ("--resume game", ""),
    )
    is_new = arguments != "--resume game"
    if not is_new { write_file("game", unplayed) }
    simulate(() => { _ = run_command(arguments, input: "{typed}b6 a9\ng7 g8\n") })
    records = ["", "Rose: b6 a9\n", "Rose: b6 a9, g7 g8\n"].map(turn => unplayed + turn)
    expect if read_file("game") is some(text) { records.has(text) } else { is_new }
    expect read_file("notes.txt") == "Buy bait.\n"
  })
}

test "save takes a good name that's free, and the file is then kept up to date" with scenarios {
  with_tool(() => {
    write_file("notes.txt", "Buy bait.\n")
    typed = [
      "b6 a9", "done", "g7 g8", "undo", "a9 b7", "d7 d9", "save notes.txt", "save ../up",
      "save Monday.txt", "j6 i9",
    ]
    expect run_game("--seed 3", typed).story().ends_with("""
      Rose swims g7 to g8.
      Rose, 2 moves left. Type FROM TO, done or help:
      Your last move is taken back.
      Rose, 3 moves left. Type FROM TO, done or help:
      Rose swims a9 to b7.
      Rose, 2 moves left. Type FROM TO, done or help:
      Warning: the next drop would strand a dolphin on d9.
      Swim there anyway? (yes or no)
      Canceled.
      notes.txt already exists.
      Rose, 2 moves left. Type FROM TO, done or help:
      Can't save to ../up.
      Rose, 2 moves left. Type FROM TO, done or help:
      Saved to Monday.txt.
      Rose, 2 moves left. Type FROM TO, done or help:
      Rose swims j6 to i9.
      Rose, 1 move left. Type FROM TO, done or help:
      The game is left unfinished.
      """)
    expect read_file("Monday.txt") == two_moves_into_turn_two
    expect read_file("notes.txt") == "Buy bait.\n" and files() == ["Monday.txt", "notes.txt"]
  })
}

test "a bad name gets no file" with scenarios {
  with_tool(() => {
    name = each(
      ".",
      "..",
      ".game",
      "-game",
      "_game",
      "data/game",
      "/tmp/game",
      "a:b",
      "é",
      "x".repeat(300),
    )
    expect run_game("--seed 3", ["save {name}"]).about_saving() == "Can't save to {name}."
      and files().is_empty()
    expect run_game("--seed 3", ["save 9_Az-0."]).about_saving() == "Saved to 9_Az-0.."
  })
}

test "a new file takes the place of the earlier one, unless it's refused" with scenarios {
  with_tool(() => {
    expect run_game("--seed 3 --save one", [
      "b6 a9", "save two", "g7 g8", "save one", "save data", "save ?", "undo", "undo",
    ]).about_saving() == "Saved to two. one already exists. data already exists. Can't save to ?."
    expect read_file("one") == unplayed + "Rose: b6 a9\n" and read_file("two") == unplayed
  })
}

test "a game that's tried again can't be saved over its record" with scenarios {
  with_tool(() => {
    write_file("game", one_move_into_round_three)
    expect run_game("--resume game --round 1", ["save game", "save new"]).about_saving()
      == "game already exists. Saved to new."
    expect read_file("game") == one_move_into_round_three and read_file("new") == unplayed
  })
}

test "the game's own file is known by any of its names" with scenarios {
  with_tool(() => {
    write_file("game", unplayed)
    file_details.make_symlink("game", "soft")
    (given, name) = each(
      ("./game", "game"),
      ("soft", "soft"),
      ("soft", "game"),
      ("game", "soft"),
      ("game", "hard"),
    )
    if name == "hard" { file_details.make_hard_link("game", "hard") }
    expect run_game("--resume {given}", ["save {name}", "b6 a9"]).about_saving()
      == "Saved to {name}."
    expect io.read_text("./{name}") == unplayed + "Rose: b6 a9\n"
  })
}

test "a link to another file, or to none, is in the way too" with scenarios {
  with_tool(() => {
    write_file("notes.txt", "Buy bait.\n")
    target: Path = each("notes.txt", "missing")
    file_details.make_symlink(target, "link")
    expect run_game("--seed 3 --save game", ["save link", "b6 a9"]).about_saving()
      == "link already exists."
    expect run_command("--save link").exit_code == 1
    expect read_file("notes.txt") == "Buy bait.\n" and read_file("missing") is none
  })
}

test "a save that fails says so once, and the game keeps the file it had" with scenarios {
  with_tool(() => {
    game = start_command("--seed 3 --save game")
    _ = prompted(game)
    main_host().edit_disk(disk => disk.free_bytes = 0)
    expect prompted(game, "save new").starts_with("Can't save to new.\nRose, 3 moves")
    _ = prompted(game, "b6 a9")
    expect prompted(game, "save game").starts_with("Can't save to game.\nRose, 2 moves")
    main_host().edit_disk(disk => disk.free_bytes = 1_000_000)
    _ = prompted(game, "")
    expect read_file("game") == unplayed + "Rose: b6 a9\n" and files() == ["game"]
  })
}
