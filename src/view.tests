import ./drawings { finish_round, lagoon_game }

test "the maps show the ground now, and the pools after a drop" {
  expect maps(lagoon_game(["a1 e1", "f2"]), 7).first_items(6).join("\n") == """
        Now, with the height of the ground            With the water at 7
        a  b  c  d  e  f  g  h  i  j  k  l  m  n      a b c d e f g h i j k l m n
     1 R~  ~  1  8 R3* 3  6  3  3* #  #  #  #  #   1 R~ ~ ~ .R3 o o o 4 # # # # #
     2  ~  ~  1  8  3 S3  6  3  3  #  #  #  #  #   2  ~ ~ ~ . oSo o o o # # # # #
     3  ~  ~  2  #  #  #  #  #  #  #  #  #  #  #   3  ~ ~ ~ # # # # # # # # # # #
     4  ~  ~  5  1  1* #  #  #  #  #  #  #  #  #   4  ~ ~ ~ ~ ~ # # # # # # # # #
    """
}

test "the forecast and the tree follow the splits" {
  game = lagoon_game(["a1 e1", "f2 h1"])
  expect forecast(game) == ["Next drop:  e1 (7 fish, RSS)", "Drop to 4:  e4 (5 fish)"]
  expect tree(game) == [
    "The water at 8",
    "+- at 7: e1 (7 fish, RSS), 10 squares",
    "|  +- at 5: e1 (3 fish, RS), 4 squares",
    "|  +- at 5: i1 (4 fish, S), 4 squares",
    "+- at 4: e4 (5 fish), 2 squares",
  ]
}

test "fish that are taken leave the forecast, and join the score" {
  var game = lagoon_game(["a1 e1", "d1"])
  _ = finish_round(edit game)
  expect forecast(game) == ["Next drop:  no fish to win", "Drop to 4:  e4 (5 fish)"]
  _ = finish_round(edit game)
  expect scores(game) == ["Rose    4  (7 fish, 1 stranded)", "Slate  -3  (0 fish, 1 stranded)"]
}

test "the colored maps have the same characters as the plain ones" {
  game = Game.from_seed(1, 4)
  colored = maps(game, 5, :colored).join("\n")
  pieces = colored.split_text("\u{1b}[").list()
  expect pieces.size > grid.square_count
  expect pieces[0] + pieces[1..].map(piece => piece.cut('m').1 else "").join("")
    == maps(game, 5).join("\n")
}
