// Dolphins in danger, the warnings about them, and the question that waits for a yes.
import server/scenarios { read_file, start_command, write_file }
import ../main { prompted, run_game, with_tool }
import ../positions { mid_round_two }

test "a dolphin that has moved isn't told to move, until that's undone" with scenarios {
  with_tool(() => {
    expect run_game("--seed 3 human computer", [
      "b6 a9", "done", "d7 d9", "yes", "map", "undo", "map",
    ]).cautions() == """
      === Round 1 of 8. The water is at 8. ===
      === Round 2 of 8. The water is at 7. ===
      Move now or be stranded: a9.
      Warning: the next drop would strand a dolphin on d9.
      Swim there anyway? (yes or no)
      === Round 2 of 8. The water is at 7. ===
      Move now or be stranded: a9.
      In danger, with no safe move: d9.
      === Round 2 of 8. The water is at 7. ===
      Move now or be stranded: a9.
      """
  })
}

test "a dolphin whose safe squares are all filled isn't told to move" with scenarios {
  with_tool(() => {
    typed = ["j7 g7", "b6 b2", "d6 a5", "done", "a5 d5", "b2 b1", "g6 h9", "done"]
    expect run_game("--seed 272 computer human computer computer", typed).cautions() == """
      === Round 1 of 8. The water is at 8. ===
      === Round 2 of 8. The water is at 7. ===
      Move now or be stranded: a5 b2.
      === Round 3 of 8. The water is at 6. ===
      In danger, with no safe move: b1.
      """
  })
}

test "someone who only watches is told which dolphins can be saved" with scenarios {
  with_tool(() => {
    expect run_game("--seed 5 computer computer computer").cautions().ends_with("""
      === Round 8 of 8. The water is at 1. ===
      Move now or be stranded: k9.
      In danger, with no safe move: k10 l11.
      === Only the river is left. ===
      """)
  })
}

test "five dolphins to get out are warned of, and two are then lost" with scenarios {
  with_tool(() => {
    typed = [
      "n5 n9", "c6 e8", "f5 e7", "done", "k6 l9", "h6 i9", "n9 k10", "done", "yes", "l9 k6",
      "i9 j6", "e8 f5", "map", "done", "yes",
    ]
    expect run_game("--seed 89 computer human", typed).cautions() == """
      === Round 1 of 8. The water is at 8. ===
      === Round 2 of 8. The water is at 7. ===
      Warning: 5 dolphins would have to move in your next turn, and only 3 can: e7 e8 i9 k10 l9.
      End your turn anyway? (yes or no)
      === Round 3 of 8. The water is at 6. ===
      Move now or be stranded: e7 e8 i9 k10 l9.
      === Round 3 of 8. The water is at 6. ===
      In danger, with no safe move: e7 k10.
      Warning: the next drop would strand a dolphin on e7.
      Warning: the next drop would strand a dolphin on k10.
      End your turn anyway? (yes or no)
      === Round 4 of 8. The water is at 5. ===
      """
  })
}

test "undo brings the dolphins to get out down to three, and the warning goes" with scenarios {
  with_tool(() => {
    typed = [
      "n5 n9", "c6 e8", "f5 e7", "done", "k6 l9", "h6 i9", "done", "no", "undo", "done", "undo",
      "done",
    ]
    expect run_game("--seed 89 computer human", typed).cautions() == """
      === Round 1 of 8. The water is at 8. ===
      === Round 2 of 8. The water is at 7. ===
      Warning: 5 dolphins would have to move in your next turn, and only 3 can: e7 e8 i9 l9 n9.
      End your turn anyway? (yes or no)
      Canceled.
      Warning: 4 dolphins would have to move in your next turn, and only 3 can: e7 e8 l9 n9.
      End your turn anyway? (yes or no)
      Canceled.
      === Round 3 of 8. The water is at 6. ===
      Move now or be stranded: e7 e8 n9.
      """
  })
}

test "a dolphin that's already in danger isn't one to get out" with scenarios {
  with_tool(() => {
    typed = ["n5 n9", "c6 e8", "f5 e7", "done", "k6 l9", "n9 m11", "yes", "done"]
    expect run_game("--seed 89 computer human", typed).cautions() == """
      === Round 1 of 8. The water is at 8. ===
      === Round 2 of 8. The water is at 7. ===
      Warning: the next drop would leave a dolphin on m11 too far in to get out.
      Swim there anyway? (yes or no)
      === Round 3 of 8. The water is at 6. ===
      Move now or be stranded: e7 e8 l9.
      In danger, with no safe move: m11.
      """
  })
}

test "the warning of too many follows the others, under one question" with scenarios {
  with_tool(() => {
    typed = ["b6 a9", "d6 c7", "done", "done", "done", "g6 d7", "j6 h4", "l7 i6", "done", "yes"]
    expect run_game("--seed 0 human human", typed).cautions() == """
      === Round 1 of 8. The water is at 8. ===
      === Round 1 of 8. The water is at 8. ===
      === Round 2 of 8. The water is at 7. ===
      === Round 2 of 8. The water is at 7. ===
      Move now or be stranded: a9.
      Warning: the next drop would strand a dolphin on a9.
      Warning: 4 dolphins would have to move in your next turn, and only 3 can: c7 d7 h4 i6.
      End your turn anyway? (yes or no)
      === Round 3 of 8. The water is at 6. ===
      Move now or be stranded: c7 d7 h4 i6.
      """
  })
}

test "two dolphins with one way out between them are warned of" with scenarios {
  with_tool(() => {
    expect run_game("--seed 15 human human", [
      "done", "done", "done", "d6 d9, g6 e8, done", "no", "d6 d9", "g6 e8", "done", "undo", "done",
    ])
      .replies()
      .ends_with("""
        Rose, 3 moves left. Type FROM TO, done or help:
        Warning: your own dolphins would be in the way, so these couldn't all get out in your next turn: d9 e8.
        Play that line anyway? (yes or no)
        Canceled.
        Rose, 3 moves left. Type FROM TO, done or help:
        Rose swims d6 to d9.
        Rose, 2 moves left. Type FROM TO, done or help:
        Rose swims g6 to e8.
        Rose, 1 move left. Type FROM TO, done or help:
        Warning: your own dolphins would be in the way, so these couldn't all get out in your next turn: d9 e8.
        End your turn anyway? (yes or no)
        Canceled.
        Your last move is taken back.
        Rose, 2 moves left. Type FROM TO, done or help:

        The water falls to 6.
        Pool c8 is cut off (Rose 1). Rose takes 8 fish.

        === Round 3 of 8. The water is at 6. ===
        Rose to move, then Slate. Dolphins: b6 d9 g6 j5 l6.
        Move now or be stranded: d9.
        Rose, 3 moves left. Type FROM TO, done or help:
        """)
  })
}

test "moving a dolphin aside makes room, but takes one of the three moves" with scenarios {
  with_tool(() => {
    write_file(
      "g.txt",
      """
        map 892
        players human computer
        Rose: g6 f3, j5 j9, l7 k9, done
        Slate: f5 g4, n6 n2, k6 k8, done
        Slate: h6 e7, g4 f5, n2 n5, done
        Rose: d6 e8, f3 d5, j9 m10, done
        Rose: d5 b4, e8 d5, k9 i10, done
        Slate: e7 c5, k8 j11, n5 n9, done
        Slate: c5 a3, j11 k8, n9 l9, done
        """,
    )
    expect run_game("--resume g.txt", [
      "b4 a2, m10 k10, done",
      "no",
      "b4 b2, m10 k10, i10 j8",
      "undo",
      "undo",
      "undo",
      "b4 a2, m10 k10, i10 j8, done",
      "yes",
    ]).replies() == """
      Warning: the next drop would strand a dolphin on i10.
      Play that line anyway? (yes or no)
      Canceled.
      Rose, 3 moves left. Type FROM TO, done or help:
      Rose swims b4 to b2.
      Rose swims m10 to k10.
      Rose swims i10 to j8.
      Rose, 0 moves left. Type done or undo:
      Your last move is taken back.
      Rose, 1 move left. Type FROM TO, done or help:
      Your last move is taken back.
      Rose, 2 moves left. Type FROM TO, done or help:
      Your last move is taken back.
      Rose, 3 moves left. Type FROM TO, done or help:
      Warning: your own dolphins would be in the way, so these couldn't all get out in your next turn: a2 j8 k10.
      Play that line anyway? (yes or no)
      Rose swims b4 to a2.
      Rose swims m10 to k10.
      Rose swims i10 to j8.

      The water falls to 4.
      Pool a2 is cut off (Rose 1, Slate 1). Rose and Slate take 2 fish each, and 1 gets away.
      Pool k8 is cut off (Rose 2, Slate 2). Rose and Slate take 2 fish each.

      === Round 5 of 8. The water is at 4. ===
      Rose to move, then Slate. Dolphins: a2 b5 d5 j8 k10.
      Move now or be stranded: j8 k10.
      In danger, with no safe move: a2.
      Rose, 3 moves left. Type FROM TO, done or help:
      """
  })
}

test "a line is warned of before any of it is played or saved, and needs a yes" with scenarios {
  with_tool(() => {
    write_file("game", mid_round_two)
    game = start_command("--resume game")
    _ = prompted(game)
    line = "Rose: g7 g8, d7 d9, done"
    warning = """
      Warning: the next drop would strand a dolphin on d9.
      Warning: the next drop would strand a dolphin on a9.
      Play that line anyway? (yes or no)

      """
    expect prompted(game, line) == warning and read_file("game") == mid_round_two
    for other in ["", "Slate: done", "yes, done", "a9 b7"] {
      expect prompted(game, other) == "That line wasn't played. Answer yes or no first.\n{warning}"
      expect read_file("game") == mid_round_two
    }

    expect prompted(game, each("no", "undo")).starts_with("Canceled.")
    expect prompted(game, "yes").starts_with("There's no question to answer.\nRose, 3 moves left.")
    expect prompted(game, line) == warning and read_file("game") == mid_round_two
    expect prompted(game, "yes")
      .starts_with("Rose swims g7 to g8.\nRose swims d7 to d9.\n\nThe water falls to 6.\n")
    expect read_file("game") == "{mid_round_two}{line}\n"
  })
}

test "a pasted turn isn't played in place of the one that was warned of" with scenarios {
  with_tool(() => {
    expect run_game("--seed 3", [
      "Rose: done", "Rose: d7 d9, done", "Rose: j6 i3, done", "", "Rose: i3 j6, done", "no", "map",
    ])
      .replies()
      .ends_with("""
        Rose, 3 moves left. Type FROM TO, done or help:
        Warning: the next drop would strand a dolphin on d9.
        Play that line anyway? (yes or no)
        That line wasn't played. Answer yes or no first.
        Warning: the next drop would strand a dolphin on d9.
        Play that line anyway? (yes or no)
        That line wasn't played. Answer yes or no first.
        Warning: the next drop would strand a dolphin on d9.
        Play that line anyway? (yes or no)
        That line wasn't played. Answer yes or no first.
        Warning: the next drop would strand a dolphin on d9.
        Play that line anyway? (yes or no)
        Canceled.
        Rose, 3 moves left. Type FROM TO, done or help:

        === Round 2 of 8. The water is at 7. ===
        Rose to move, then the water falls. Dolphins: b6 d7 g7 j6 l7.
        Rose, 3 moves left. Type FROM TO, done or help:
        """)
  })
}

test "a question outlasts the lines that it refuses, but not a command" with scenarios {
  with_tool(() => {
    expect run_game("--seed 3", [
      "b6 a9", "done", "d7 d9", "done", "oops", "Slate: done", "yes", "undo", "done", "a9 b7",
      "undo", "yes", "a9 b7",
    ])
      .replies()
      .ends_with("""
        Rose, 3 moves left. Type FROM TO, done or help:
        Warning: the next drop would strand a dolphin on d9.
        Swim there anyway? (yes or no)
        That line wasn't played. Answer yes or no first.
        Warning: the next drop would strand a dolphin on d9.
        Swim there anyway? (yes or no)
        That line wasn't played. Answer yes or no first.
        Warning: the next drop would strand a dolphin on d9.
        Swim there anyway? (yes or no)
        That line wasn't played. Answer yes or no first.
        Warning: the next drop would strand a dolphin on d9.
        Swim there anyway? (yes or no)
        Rose swims d7 to d9.
        Rose, 2 moves left. Type FROM TO, done or help:
        Your last move is taken back.
        Rose, 3 moves left. Type FROM TO, done or help:
        Warning: the next drop would strand a dolphin on a9.
        End your turn anyway? (yes or no)
        That line wasn't played. Answer yes or no first.
        Warning: the next drop would strand a dolphin on a9.
        End your turn anyway? (yes or no)
        Canceled.
        You haven't moved in this turn.
        Rose, 3 moves left. Type FROM TO, done or help:
        There's no question to answer.
        Rose, 3 moves left. Type FROM TO, done or help:
        Rose swims a9 to b7.
        Rose, 2 moves left. Type FROM TO, done or help:
        """)
  })
}
