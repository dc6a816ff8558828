import ./drawings { at, finish_round, lagoon_game }

fn Outlook.of(self, names: Str) -> F64 { @value(names.words().map(name => at(name))) }

test "the contests come from the tree of splits" {
  outlook = Outlook(lagoon_game(["a1", "e1 c1 a4"]))
  expect outlook.contests.map(contest => (contest.fish, contest.drops_away)) == [(7, 1), (5, 4)]
  expect outlook.contests[0].sizes == [0, 1, 0, 0]
  expect outlook.contests[0].reserves == [0, 1, 0, 0]
}

test "a rival that has had its turn can't reply" {
  var game = lagoon_game(["c1", "c2"])
  first = Outlook(game).of("e1")
  _ = game.end_turn()
  expect Outlook(game).of("e1") > first
}

test "winning a pool is worth more than watching, but not from inside a trap" {
  outlook = Outlook(lagoon_game(["c1", "a4"]))
  expect outlook.of("e1") > outlook.of("c1")
  expect outlook.of("e1") > outlook.of("i1") + F64(stranding_cost)
}

test "it's better to wait near a later contest" {
  var game = lagoon_game(["e1", "a1"])
  _ = finish_round(edit game)
  outlook = Outlook(game)
  expect outlook.of("d4") > outlook.of("b4") > outlook.of("a1") > outlook.of("e2")
}
