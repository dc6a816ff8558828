// The commands that only show something, the words for what happens, and a first game.
import server/scenarios { run_command, write_file }
import ../main { run_game, with_tool }
import ../positions { mid_round_two }

test "a square lists where its dolphin can swim, and a refused move says why" with scenarios {
  with_tool(() => {
    write_file("g.txt", mid_round_two)
    expect run_game("--resume g.txt", [
      "d7", "a9", "a4", "d7 e7", "d7 n1", "d7 g7", "a4 a3", "a9 b7", "b7", "b7 b6", "d7 d6",
      "g7 g6", "j6", "j6 j5", "no",
    ]).replies() == """
      Safe: a6 b5 b6 b7 c4 c5 c6 c7 c8 d3 d4 d5 d6 e4 e5 e6 f5 f6 f7 g6.
      Dangerous: a7 a8 b8 d8 d9 e8 e9 e10 f9.
      Rose, 3 moves left. Type FROM TO, done or help:
      Safe: a5 a6 b6 b7 c7 c8.
      Dangerous: a7 a8 a10 a11 b8 b10 b11 c11 d8.
      Rose, 3 moves left. Type FROM TO, done or help:
      You have no dolphin on that square.
      Rose, 3 moves left. Type FROM TO, done or help:
      That's dry land.
      Rose, 3 moves left. Type FROM TO, done or help:
      That's dry land.
      Rose, 3 moves left. Type FROM TO, done or help:
      That isn't within 4 steps over water and mud.
      Rose, 3 moves left. Type FROM TO, done or help:
      You have no dolphin on that square.
      Rose, 3 moves left. Type FROM TO, done or help:
      Rose swims a9 to b7.
      Rose, 2 moves left. Type FROM TO, done or help:
      That dolphin has already moved in this turn.
      Rose, 2 moves left. Type FROM TO, done or help:
      That dolphin has already moved in this turn.
      Rose, 2 moves left. Type FROM TO, done or help:
      Rose swims d7 to d6.
      Rose, 1 move left. Type FROM TO, done or help:
      Rose swims g7 to g6.
      Rose, 0 moves left. Type done or undo:
      You've made your 3 moves. Type done or undo.
      Rose, 0 moves left. Type done or undo:
      You've made your 3 moves. Type done or undo.
      Rose, 0 moves left. Type done or undo:
      There's no question to answer.
      Rose, 0 moves left. Type done or undo:
      """
  })
}

test "map looks ahead but not back, and tree shows the splits to come" with scenarios {
  with_tool(() => {
    write_file("g.txt", mid_round_two)
    expect run_game("--resume g.txt", ["map 3", "map 8", "map 9", "tree"]).replies() == """
          Now, with the height of the ground            With the water at 3
          a  b  c  d  e  f  g  h  i  j  k  l  m  n      a b c d e f g h i j k l m n
       1  1* 2  6  5  .  7  5  5  6  .  4* 4  5  #   1  3 o # # # # # # # # . . # #
       2  2  5  6  1* 3  4  7  6  .  3* .  4  .  2   2  o # # 4 o . # # # 5 # . # ~
       3  6  6  2  1 S2  4  2  5  4  3  4  #  2  1*  3  # # o oSo . ~ # . o . # ~ ~
       4 S6  4  1* 2  4  1* 1  2  5  3  3  #  2  2   4 S# . 5 o . ~ ~ ~ # o o # ~ ~
       5  7  4  2  4  4  3  2  4  4  6  3  .  4  3   5  # . o . . ~ ~ . . # o # . ~
       6  ~  ~  7  ~  ~  ~  3  ~  ~ R~ S7  ~  ~  ~   6  ~ ~ # ~ ~ ~ ~ ~ ~R~S# ~ ~ ~
       7  .  ~  ~ R~  #  ~ R~  ~  7  ~ S~ R~  4  ~   7  # ~ ~R~ # ~R~ ~ # ~S~R~ . ~
       8  5  .  7  .  7  #  7  7  4  6  6  6  1* 4   8  # # # # # # # # . # # # 5 .
       9 R4  #  #  6  6  7  .  4  3* 4  6  .  3  2   9 R. # # # # # # . 4 . # # o o
      10  4  5  #  #  7  # S5  .  4  .  4  6  2  1* 10  . # # # # #S# # . # . # o 2
      11  5  5  .  .  #  5  4* 4  7  4  3* 4  7  2  11  # # # # # # . . # . 3 . # o
      Rose, 3 moves left. Type FROM TO, done or help:
      The water is already below 8.
      Rose, 3 moves left. Type FROM TO, done or help:
      I don't understand that. Type help for the commands.
      Rose, 3 moves left. Type FROM TO, done or help:
      The water at 7
      +- at 6: g11 (3 fish, S), 4 squares
      +- at 6: k1 (3 fish), 4 squares
      +- at 5: a1 (3 fish), 4 squares
      +- at 5: i9 (4 fish), 5 squares
      +- at 5: k11 (3 fish), 4 squares
      +- at 4: j2 (5 fish), 7 squares
      +- at 3: d2 (9 fish, S), 8 squares
      |  +- at 1: d2 (4 fish), 2 squares
      |  +- at 1: c4 (5 fish), 1 square
      +- at 3: m8 (7 fish), 6 squares
      |  +- at 2: m8 (5 fish), 1 square
      |  +- at 2: n10 (2 fish), 4 squares
      +- at 2: n3 (9 fish), 5 squares
      +- at 2: f4 (3 fish), 5 squares
      Rose, 3 moves left. Type FROM TO, done or help:
      """
  })
}

test "a hint cancels a question and plays nothing, and help lists the commands" with scenarios {
  with_tool(() => {
    write_file("g.txt", mid_round_two)
    expect run_game("--resume g.txt", [
      "hint",
      "d7 d9",
      "hint",
      "yes",
      "a9 b7, d7 d6, g7 g6",
      "hint",
      "help",
    ]).replies() == """
      Hint: Rose swims a9 to a6, getting out in time.
      Hint: Rose swims d7 to d3, with an eye on pool a1.
      Hint: Rose swims g7 to g11, for the fish in pool g11.
      Rose, 3 moves left. Type FROM TO, done or help:
      Warning: the next drop would strand a dolphin on d9.
      Swim there anyway? (yes or no)
      Canceled.
      Hint: Rose swims a9 to a6, getting out in time.
      Hint: Rose swims d7 to d3, with an eye on pool a1.
      Hint: Rose swims g7 to g11, for the fish in pool g11.
      Rose, 3 moves left. Type FROM TO, done or help:
      There's no question to answer.
      Rose, 3 moves left. Type FROM TO, done or help:
      Rose swims a9 to b7.
      Rose swims d7 to d6.
      Rose swims g7 to g6.
      Rose, 0 moves left. Type done or undo:
      Hint: end your turn.
      Rose, 0 moves left. Type done or undo:
      c6 e4    swim the dolphin on c6 to e4
      c6       list where that dolphin can swim
      done     end your turn
      undo     take back your last move of this turn
      map      show the map again; map 3 looks ahead to level 3
      tree     show the tree of future splits
      hint     ask what the computer would do
      save x   keep the game in a new file called x, from now on
      rules    explain the game
      quit     stop playing

      You can type a whole turn on one line, with or without your pod's name:
      b6 a9, d7 a8, done
      Rose: b6 a9, d7 a8
      Commas separate the moves. done can only come last, and without it your turn stays
      open. A line is all or nothing, and undo takes back one move at a time.

      Left map:   4 water over ground of height 4   ~ the river   * fish
      Right map:  ~ water that reaches the river    o a pool that's cut off   7 seven fish
      Both:       . mud   # dry land   R S P A a dolphin of Rose, Slate, Pearl or Amber

      A file's name starts with a letter or digit, and has only those, . - and _
      The file is a record that you may edit, with a line such as Rose: b6 a9, done for
      each turn. When you start the program, you can give:
      --save FILE     to keep the game in a new file from the start
      --resume FILE   to go on with it; name players too, and they take over the pods
      --round N       with --resume, to try again from round N, and leave FILE as it is
      --replay FILE   to watch it from the start
      Rose, 0 moves left. Type done or undo:
      """
  })
}

test "help explains a turn on one line" with scenarios {
  with_tool(() => {
    expect run_game("--seed 3", ["help"])
      .replies()
      .contains("\nb6 a9, d7 a8, done\nRose: b6 a9, d7 a8\n")
  })
}

test "both kinds of help explain saving, resuming and replaying" with scenarios {
  with_tool(() => {
    help = run_command(each("--seed 3", "--help"), input: "help\n").stdout
    for words in [
      "save ", "--save FILE", "--resume FILE", "--round N", "--replay FILE", "b6 a9, done",
    ] {
      expect help.contains(words)
    }
  })
}

test "the rules say that a way out can be blocked" with scenarios {
  with_tool(() => {
    expect run_command("--seed 3 human computer", input: "rules\n").stdout.contains("""
      a pool that's already cut off, is stranded when the water falls again.
      Rival dolphins may fill the squares that you need. You aren't warned of that.

      Each fish scores 1
      """)
  })
}

test "a raid takes the fish of two pools, and costs both dolphins" with scenarios {
  with_tool(() => {
    write_file("raid.txt", "map 3\nplayers human human\nRose: done\nSlate: done\nSlate: done\n")
    expect run_game("--resume raid.txt", ["b6 a9, d7 d9, done", "yes"]).replies() == """
      Warning: the next drop would strand a dolphin on a9.
      Warning: the next drop would strand a dolphin on d9.
      Play that line anyway? (yes or no)
      Rose swims b6 to a9.
      Rose swims d7 to d9.

      The water falls to 6.
      Pool a9 is cut off (Rose 1). Rose takes 7 fish.
      Pool d9 is cut off (Rose 1). Rose takes 8 fish.
      A Rose dolphin is stranded on a9.
      A Rose dolphin is stranded on d9.

      === Round 3 of 8. The water is at 6. ===
      Rose to move, then Slate. Dolphins: g7 j6 l7.
      Rose, 3 moves left. Type FROM TO, done or help:
      """
    expect run_command("--resume raid.txt").stdout
      .contains("Rose    9  (15 fish, 2 stranded)\nSlate   0  (0 fish, 0 stranded)\n")
  })
}

test "it's an Amber dolphin that's stranded" with scenarios {
  with_tool(() => {
    told = run_game("--seed 1 computer computer computer computer").story()
    expect told.contains("\nAn Amber dolphin is stranded on i9.\n")
    expect told.contains("\nA Slate dolphin is stranded on g1.\n")
  })
}

test "the first game in README.md runs as it's shown" with scenarios {
  with_tool(() => {
    run = run_command("--seed 3", input: "b6 a9\nd7 a8\ndone\na9 a6\na8 a4\ndone\n")
    expect run.stdout.starts_with("""
      Dolphins in the Falling Flood, map 3
      New here? Type rules to learn the game, and help for the commands and the key.
      Rose: human, Slate: computer.

      === Round 1 of 8. The water is at 8. ===

          Now, with the height of the ground            With the water at 7
          a  b  c  d  e  f  g  h  i  j  k  l  m  n      a b c d e f g h i j k l m n
       1  1* 2  6  5  8  7  5  5  6  8  4* 4  5  #   1  ~ ~ ~ ~ . ~ ~ ~ ~ . 3 o o #
       2  2  5  6  1* 3  4  7  6  8  3* 8  4  8  2   2  ~ ~ ~ ~ ~ ~ ~ ~ . ~ . o . ~
       3  6  6  2  1  2  4  2  5  4  3  4  #  2  1*  3  ~ ~ ~ ~ ~ ~ ~ ~ ~ ~ ~ # ~ ~
       4  6  4  1* 2  4  1* 1  2  5  3  3  #  2  2   4  ~ ~ ~ ~ ~ ~ ~ ~ ~ ~ ~ # ~ ~
       5  7  4  2  4  4  3  2  4  4  6  3  8  4  3   5  ~ ~ ~ ~ ~ ~ ~ ~ ~ ~ ~ . ~ ~
       6  ~ R~  7  ~  ~ S~  3  ~  ~ R~  7  ~  ~ S~   6  ~R~ ~ ~ ~S~ ~ ~ ~R~ ~ ~ ~S~
       7  8  ~ S~ R~  #  ~ R~ S~  7  ~ S~ R~  4  ~   7  . ~S~R~ # ~R~S~ ~ ~S~R~ ~ ~
       8  5  8  7  8  7  #  7  7  4  6  6  6  1* 4   8  o . ~ . o # ~ ~ ~ ~ ~ ~ ~ ~
       9  4* #  #  6* 6  7  8  4  3* 4  6  8  3  2   9  7 # # 8 o o . ~ ~ ~ ~ . ~ ~
      10  4  5  #  #  7  #  5  8  4  8  4  6  2  1* 10  o o # # o # ~ . ~ . ~ ~ ~ ~
      11  5  5  8  8  #  5  4* 4  7  4  3* 4  7  2  11  o o . . # ~ ~ ~ ~ ~ ~ ~ ~ ~

      Next drop:  k1 (3 fish), a9 (7 fish), d9 (8 fish)
      Drop to 6:  g11 (3 fish)
      Drop to 5:  a1 (3 fish), i9 (4 fish), k11 (3 fish)
      Drop to 4:  j2 (5 fish)
      Drop to 3:  d2 (9 fish), m8 (7 fish)
      Drop to 2:  n3 (9 fish), f4 (3 fish)

      Rose    0  (0 fish, 0 stranded)
      Slate   0  (0 fish, 0 stranded)
      Rose to move, then Slate. Dolphins: b6 d7 g7 j6 l7.
      Rose, 3 moves left. Type FROM TO, done or help:
      Rose swims b6 to a9.
      Rose, 2 moves left. Type FROM TO, done or help:
      Rose swims d7 to a8.
      Rose, 1 move left. Type FROM TO, done or help:

      Slate swims c7 to e9, for the fish in pool d9.
      Slate swims f6 to e3, with an eye on pool a1.
      Slate swims n6 to k6, with an eye on pool i9.

      The water falls to 7.
      Pool a9 is cut off (Rose 2). Rose takes 7 fish.
      Pool d9 is cut off (Slate 1). Slate takes 8 fish.
      """)
    expect run.stdout.contains("\nMove now or be stranded: a8 a9.\n")
    expect run.stdout.contains("=== Round 3") and not run.stdout.contains("Warning")
  })
}
