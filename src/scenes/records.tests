// Replaying a record, and resuming a game from one.
import server/scenarios { read_file, run_command, write_file }
import ../main { refused, run_game, with_tool }
import ../positions {
  before_the_last_turn, finished, mid_round_two, one_move_into_round_three, start_of_round_three,
  two_moves_into_turn_two, unplayed,
}

test "a replay has a board for each round, and moves with no reasons" with scenarios {
  with_tool(() => {
    write_file("Monday.txt", one_move_into_round_three)
    expect run_game("--replay Monday.txt").story() == """
      Dolphins in the Falling Flood, map 3
      New here? Type rules to learn the game, and help for the commands and the key.
      Rose: human, Slate: computer.

      === Round 1 of 8. The water is at 8. ===
      Rose to move, then Slate. Dolphins: b6 d7 g7 j6 l7.

      Rose swims b6 to a9.

      Slate swims c7 to a8.
      Slate swims h7 to f9.
      Slate swims n6 to k6.

      The water falls to 7.
      Pool a9 is cut off (Rose 1, Slate 1). Rose and Slate take 3 fish each, and 1 gets away.
      Pool d9 is cut off (Slate 1). Slate takes 8 fish.

      === Round 2 of 8. The water is at 7. ===
      Slate to move, then Rose. Dolphins: a8 f6 f9 k6 k7.
      Move now or be stranded: a8 f9.

      Slate swims a8 to a4.
      Slate swims f6 to e3.
      Slate swims f9 to g10.

      Rose swims a9 to b7.

      The water falls to 6.
      Pool g11 is cut off (Slate 1). Slate takes 3 fish.

      === Round 3 of 8. The water is at 6. ===
      Rose to move, then Slate. Dolphins: b7 d7 g7 j6 l7.

      Rose swims j6 to i9.

      The game is left unfinished.
      """
  })
}

test "a replay of a whole game reads no input, and shows the ending" with scenarios {
  with_tool(() => {
    write_file("full.txt", finished)
    told = run_game("--replay full.txt", ["quit"]).story()
    expect told.count("=== Round") == 8 and told.count("\n\nRose waits.\n") == 2
    expect told.contains("Slate takes 7 fish.\nA Rose dolphin is stranded on l4.\n")
    expect told.ends_with("""
      === Round 8 of 8. The water is at 1. ===
      Slate to move, then Rose. Dolphins: c2 d3 h7 j6 n6.
      Move now or be stranded: c2 d3.

      Slate swims c2 to d5.
      Slate swims d3 to c6.

      Rose swims c3 to e5.

      The water falls to 0.

      === Only the river is left. ===
      Rose    3  (6 fish, 1 stranded)
      Slate  47  (47 fish, 0 stranded)
      Slate wins.
      """)
  })
}

test "a round with no recorded turn has no board" with scenarios {
  with_tool(() => {
    write_file("game", start_of_round_three)
    expect run_game("--replay game")
      .story()
      .ends_with("takes 3 fish.\n\nThe game is left unfinished.")
    write_file("game", "map 3\nplayers human human")
    expect run_game("--replay game")
      .story()
      .ends_with("Slate: human.\n\nThe game is left unfinished.")
  })
}

test "a resumed game isn't retold, and undo reaches the start of its turn" with scenarios {
  with_tool(() => {
    write_file("Monday.txt", two_moves_into_turn_two)
    typed = ["undo", "undo", "undo", "a9 b7", "save Monday.txt", "done", "j6 i9"]
    expect run_game("--resume Monday.txt", typed).story() == """
      Dolphins in the Falling Flood, map 3
      New here? Type rules to learn the game, and help for the commands and the key.
      Rose: human, Slate: computer.

      === Round 2 of 8. The water is at 7. ===
      Rose to move, then the water falls. Dolphins: b7 d7 g7 i9 l7.
      Rose, 1 move left. Type FROM TO, done or help:
      Your last move is taken back.
      Rose, 2 moves left. Type FROM TO, done or help:
      Your last move is taken back.
      Rose, 3 moves left. Type FROM TO, done or help:
      You haven't moved in this turn.
      Rose, 3 moves left. Type FROM TO, done or help:
      Rose swims a9 to b7.
      Rose, 2 moves left. Type FROM TO, done or help:
      Saved to Monday.txt.
      Rose, 2 moves left. Type FROM TO, done or help:

      The water falls to 6.
      Pool g11 is cut off (Slate 1). Slate takes 3 fish.

      === Round 3 of 8. The water is at 6. ===
      Rose to move, then Slate. Dolphins: b7 d7 g7 j6 l7.
      Rose, 3 moves left. Type FROM TO, done or help:
      Rose swims j6 to i9.
      Rose, 2 moves left. Type FROM TO, done or help:
      The game is left unfinished.
      """
    expect read_file("Monday.txt") == one_move_into_round_three
  })
}

test "a last turn that has saved its dolphin is resumed, and not passed over" with scenarios {
  with_tool(() => {
    late = before_the_last_turn.replace(
      "map 12\nplayers human computer\nRose: l7 m10, done",
      "MAP 12\r\n  players human computer\r\n\r\nrose: l7 m10 ,  done",
    )
    write_file("late.txt", late + "ROSE: C3 E5")
    expect run_game("--resume late.txt", ["undo", "c3 e5", "done"]).story() == """
      Dolphins in the Falling Flood, map 12
      New here? Type rules to learn the game, and help for the commands and the key.
      Rose: human, Slate: computer.

      === Round 8 of 8. The water is at 1. ===
      Rose to move, then the water falls. Dolphins: b6 e5 g6 m7.
      Rose, 2 moves left. Type FROM TO, done or help:
      Your last move is taken back.
      Rose, 3 moves left. Type FROM TO, done or help:
      Rose swims c3 to e5.
      Rose, 2 moves left. Type FROM TO, done or help:

      The water falls to 0.

      === Only the river is left. ===
      Rose    3  (6 fish, 1 stranded)
      Slate  47  (47 fish, 0 stranded)
      Slate wins.
      """
    expect read_file("late.txt") == finished
  })
}

test "a finished game shows its ending" with scenarios {
  with_tool(() => {
    write_file("full.txt", finished)
    expect run_game("--resume full.txt").story().lines()[2..].join("\n") == """
      Rose: human, Slate: computer.

      === Only the river is left. ===
      Rose    3  (6 fish, 1 stranded)
      Slate  47  (47 fish, 0 stranded)
      Slate wins.
      """
  })
}

test "other players can try again from an earlier round" with scenarios {
  with_tool(() => {
    write_file("full.txt", finished)
    expect run_game("--resume full.txt --round 6 --save retry.txt computer computer").story() == """
      Dolphins in the Falling Flood, map 12
      New here? Type rules to learn the game, and help for the commands and the key.
      Rose: computer, Slate: computer.

      === Round 6 of 8. The water is at 3. ===
      Slate to move, then Rose. Dolphins: e7 e8 j6 k6 n6.
      Move now or be stranded: e7 e8.

      Slate swims e8 to d5, getting out in time.
      Slate swims e7 to c5, getting out in time.
      Slate swims k6 to h7, with an eye on pool c2.

      Rose swims b6 to c3, with an eye on pool c2.
      Rose swims d6 to d3, with an eye on pool c2.
      Rose swims g6 to e5, with an eye on pool c2.

      The water falls to 2.

      === Round 7 of 8. The water is at 2. ===
      Rose to move, then Slate. Dolphins: c3 d3 e5 m7.

      Rose waits.

      Slate swims c5 to f5.

      The water falls to 1.
      Pool c2 is cut off (Rose 2). Rose takes 9 fish.

      === Round 8 of 8. The water is at 1. ===
      Slate to move, then Rose. Dolphins: d5 f5 h7 j6 n6.

      Slate waits.

      Rose swims c3 to b6, getting out in time.
      Rose swims d3 to c6, getting out in time.

      The water falls to 0.

      === Only the river is left. ===
      Rose   12  (15 fish, 1 stranded)
      Slate  38  (38 fish, 0 stranded)
      Slate wins.
      """
    expect read_file("full.txt") == finished
    expect run_game("--resume retry.txt").story() == """
      Dolphins in the Falling Flood, map 12
      New here? Type rules to learn the game, and help for the commands and the key.
      Rose: computer, Slate: computer.

      === Only the river is left. ===
      Rose   12  (15 fish, 1 stranded)
      Slate  38  (38 fish, 0 stranded)
      Slate wins.
      """
  })
}

test "a record reaches a round once the one before it has ended" with scenarios {
  with_tool(() => {
    write_file("game", one_move_into_round_three)
    expect run_game("--resume game --round 1").story() == run_game("--seed 3").story()
    expect run_game("--resume game --round 3").story().contains("Rose, 3 moves left.")
    expect run_command("--resume game --round 4") == refused("the record doesn't reach round 4")
    write_file("game", start_of_round_three)
    expect run_game("--resume game --round 3").story().contains("=== Round 3 of 8.")
    write_file("game", two_moves_into_turn_two)
    expect run_command("--resume game --round 3") == refused("the record doesn't reach round 3")
  })
}

test "a person or the computer can take over in mid-turn" with scenarios {
  with_tool(() => {
    write_file("game", "map 3\nplayers human computer\nRose: b6 a9, done\nSlate: c7 a8\n")
    expect run_game("--resume game computer human", ["undo"]).story().ends_with("""
      Slate, 2 moves left. Type FROM TO, done or help:
      Your last move is taken back.
      Slate, 3 moves left. Type FROM TO, done or help:
      The game is left unfinished.
      """)
    write_file("game", "map 3\nplayers human human\nRose: b6 a9, done\nSlate: c7 a8\n")
    expect run_game("--resume game human computer").story().contains("""
      Rose: human, Slate: computer.

      Slate swims h7 to f9, for the fish in pool d9.
      Slate swims n6 to k6, with an eye on pool i9.

      The water falls to 7.
      """)
    expect read_file("game") == mid_round_two
  })
}

test "a turn that the computer took over and ended can't be undone" with scenarios {
  with_tool(() => {
    write_file("g.txt", "map 3\nplayers human human\nRose: b6 a9, done\nSlate: c7 a8\n")
    expect run_command("--resume g.txt human computer", input: "undo\n").stdout == """
      Dolphins in the Falling Flood, map 3
      New here? Type rules to learn the game, and help for the commands and the key.
      Rose: human, Slate: computer.

      Slate swims h7 to f9, for the fish in pool d9.
      Slate swims n6 to k6, with an eye on pool i9.

      The water falls to 7.
      Pool a9 is cut off (Rose 1, Slate 1). Rose and Slate take 3 fish each, and 1 gets away.
      Pool d9 is cut off (Slate 1). Slate takes 8 fish.

      Slate swims a8 to a4, getting out in time.
      Slate swims f6 to e3, with an eye on pool a1.
      Slate swims f9 to g10, for the fish in pool g11.

      === Round 2 of 8. The water is at 7. ===

          Now, with the height of the ground            With the water at 6
          a  b  c  d  e  f  g  h  i  j  k  l  m  n      a b c d e f g h i j k l m n
       1  1* 2  6  5  .  7  5  5  6  .  4* 4  5  #   1  ~ ~ ~ ~ # . ~ ~ ~ # 3 o o #
       2  2  5  6  1* 3  4  7  6  .  3* .  4  .  2   2  ~ ~ ~ ~ ~ ~ . ~ # ~ # o # ~
       3  6  6  2  1 S2  4  2  5  4  3  4  #  2  1*  3  ~ ~ ~ ~S~ ~ ~ ~ ~ ~ ~ # ~ ~
       4 S6  4  1* 2  4  1* 1  2  5  3  3  #  2  2   4 S~ ~ ~ ~ ~ ~ ~ ~ ~ ~ ~ # ~ ~
       5  7  4  2  4  4  3  2  4  4  6  3  .  4  3   5  . ~ ~ ~ ~ ~ ~ ~ ~ ~ ~ # ~ ~
       6  ~  ~  7  ~  ~  ~  3  ~  ~ R~ S7  ~  ~  ~   6  ~ ~ . ~ ~ ~ ~ ~ ~R~S. ~ ~ ~
       7  .  ~  ~ R~  #  ~ R~  ~  7  ~ S~ R~  4  ~   7  # ~ ~R~ # ~R~ ~ . ~S~R~ ~ ~
       8  5  .  7  .  7  #  7  7  4  6  6  6  1* 4   8  o # . # . # . . ~ ~ ~ ~ ~ ~
       9 R4  #  #  6  6  7  .  4  3* 4  6  .  3  2   9 Ro # # o o . # ~ ~ ~ ~ # ~ ~
      10  4  5  #  #  7  # S5  .  4  .  4  6  2  1* 10  o o # # . #So # ~ # ~ ~ ~ ~
      11  5  5  .  .  #  5  4* 4  7  4  3* 4  7  2  11  o o # # # o 3 o . ~ ~ ~ . ~

      Next drop:  g11 (3 fish, S), k1 (3 fish)
      Drop to 5:  a1 (3 fish), i9 (4 fish), k11 (3 fish)
      Drop to 4:  j2 (5 fish)
      Drop to 3:  d2 (9 fish, S), m8 (7 fish)
      Drop to 2:  n3 (9 fish), f4 (3 fish)

      Rose    3  (3 fish, 0 stranded)
      Slate  11  (11 fish, 0 stranded)
      Rose to move, then the water falls. Dolphins: a9 d7 g7 j6 l7.
      Move now or be stranded: a9.
      Rose, 3 moves left. Type FROM TO, done or help:
      You haven't moved in this turn.
      Rose, 3 moves left. Type FROM TO, done or help:
      The game is left unfinished.

      """
  })
}

test "a resumed game needs a player for each pod" with scenarios {
  with_tool(() => {
    write_file("game", one_move_into_round_three)
    expect run_command("--resume game {"human ".repeat(each(1, 3, 5))}")
      == refused("name 2 players for this game, or none")
  })
}

test "a record that's at fault, or missing, gets only its reason" with scenarios {
  with_tool(() => {
    command = each("--replay bad.txt", "--resume bad.txt", "--resume bad.txt --round 1")
    expect run_command(command) == refused("\"bad.txt\": no such file or folder")
    write_file(
      "bad.txt",
      "map 3\nplayers human computer\n\nRose: b6 a9, done\nSlate: c7 a8, a8 a5, done\n",
    )
    expect run_command(command) == refused(
      "\"bad.txt\": line 5: a8 a5 isn't allowed, since that dolphin has already moved in this turn"
    )
    write_file("bad.txt", concat(["map 3\nplayers ", [0xff]]))
    expect run_command(command).stderr.contains("line 2: ")
  })
}

test "a recorded turn with four moves is refused for the first that isn't allowed" with scenarios {
  with_tool(() => {
    (moves, why) = each(
      ("b6 a9, d7 d8, g7 g8, j6 j5", "j6 j5 isn't allowed, since the pod has made its 3 moves"),
      ("b6 a9, d7 e7, g7 g8, j6 j5", "d7 e7 isn't allowed, since that's dry land"),
    )
    write_file("g.txt", "{unplayed}Rose: {moves}, done\n")
    expect run_command("--resume g.txt") == refused("\"g.txt\": line 3: {why}")
  })
}
