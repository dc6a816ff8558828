import ./drawings { at, drawn, finish_round, fish_on, game_on, lagoon_game, move }

fn first_drop(pods: [Str]) -> List<Text> {
  var game = lagoon_game(pods)
  copy drop(finish_round(edit game))[2..]
}

test "an award names the pods that were there, and what each took" {
  expect first_drop(["e1", "e2 f1"])
    == ["Pool e1 is cut off (Slate 2, Rose 1). Slate takes 7 fish."]
  expect first_drop(["e1", "a1", "e2"])
    == ["Pool e1 is cut off (Rose 1, Pearl 1). Rose and Pearl take 3 fish each, and 1 gets away."]
}

test "a and an suit the word that follows, whichever pod a drop feeds and strands" {
  pod = each(0..max_pods)
  var pods: List<Str> = ["", "", "", ""]
  pods[pod] = "e1"
  var game = lagoon_game(pods)
  told = drop(finish_round(edit game)) + drop(finish_round(edit game))
  expect told.any(line => line.contains("{pod_name(pod)} dolphin is stranded"))
  text = told.join(" ").lower_ascii()
  words = text.words().list()
  for i in 1..words.size {
    if words[i - 1] is "a" | "an" { expect (words[i - 1] == "an") == "aeiou".has(words[i][0]) }
  }
}

test "a turn begins by naming the dolphins that have to leave" {
  var game = lagoon_game(["a1", "e1 c1", "a2"])
  _ = finish_round(edit game)
  expect turn(game)
    == ["Slate to move, then Pearl and Rose. Dolphins: c1 e1.", "Move now or be stranded: e1."]
  expect destinations(game, at("e1"))
    == ["Safe: b1 b2 c2 c3.", "Dangerous: d1 d2 e2 f1 f2 g1 g2 h1 h2 i1."]
}

test "no dolphin is told to move once the turn's moves are used up" {
  var game = lagoon_game(["a1", "e1 a2 a3 a4"])
  _ = finish_round(edit game)
  for row in 2..=4 { game.swim(move("a{row}", "b{row}")) }
  expect turn(game)[1..] == ["In danger, with no safe move: e1."]
}

test "an escape into a pool that a rival will win isn't said to be for the fish" {
  var game = game_on(drawn(["0733383"]), ["d1 e1", "g1"], fish_on([("c1", 5)]))
  _ = finish_round(edit game)
  expect hint(game) == ["Hint: Slate swims g1 to c1, getting out in time."]
}

test "a draw is shared" {
  expect result(lagoon_game(["a1", "a2", "a3"])) == "Rose, Slate and Pearl share the win."
}
