import ./drawings { at, finish_round, lagoon_game, move }

test "each pod starts with all its dolphins in the river, one to a square" {
  game = Game.from_seed(each(1, 2), each(2, 3, 4))
  for pod in 0..game.pod_count { expect game.squares_of(pod).size == pod_size }
  expect game.dolphins.all(dolphin => game.forest.ground[dolphin.square] == 0)
  expect Set.of(game.dolphins.map(dolphin => dolphin.square)).size == game.dolphins.size
}

test "a dolphin swims up to four steps, past other dolphins, to an empty square" {
  var game = lagoon_game(["a1", "b1 a2"])
  expect game.swim(move("a1", "f1")) fails :out_of_range
  expect game.swim(move("a1", "b1")) fails :occupied
  expect game.swim(move("a1", "a1")) fails :occupied
  expect game.swim(move("a1", "a5")) fails :dry_land
  expect game.swim(move("b1", "c1")) fails :not_your_dolphin
  expect game.swim(move("c1", "d1")) fails :not_your_dolphin
  game.swim(move("a1", "e1"))
  expect game.squares_of(0) == [at("e1")]
}

test "a dolphin can't jump over trees" {
  expect lagoon_game(["e2", "a1"]).refusal(move("e2", "e4")) == :out_of_range
}

test "a turn moves three different dolphins at most" {
  var game = lagoon_game(["a1 a2 a3 a4", "c1"])
  game.swim(move("a1", "b1"))
  expect game.swim(move("b1", "a1")) fails :already_moved
  game.swim(move("a2", "a1"))
  game.swim(move("a3", "b3"))
  expect game.swim(move("a4", "b4")) fails :no_moves_left
  expect game.destinations(at("a4")).is_empty()
}

test "the pods take turns to start, for eight rounds" {
  var game = lagoon_game(["a1", "a2", "a3"]), order = ""
  while not game.is_over() {
    order.add("{game.current_pod()}")
    _ = game.end_turn()
  }

  expect order == "012120201012120201012120"
  expect game.refusal(move("a1", "b1")) == :game_over
}

test "a dolphin has one turn to leave a pool that's cut off, over the mud" {
  var game = lagoon_game(["a1", "e1 e2"])
  expect finish_round(edit game).stranded.is_empty()
  game.swim(move("e1", "c1"))
  expect finish_round(edit game).stranded == [Dolphin { pod: 1, square: at("e2") }]
  expect game.squares_of(1) == [at("c1")]
}

test "a dolphin that stays on mud is stranded" {
  var game = lagoon_game(["d1", "a1"])
  expect game.is_safe(at("d1"))
  _ = finish_round(edit game)
  expect game.danger(at("d1")) == :stranded
  expect finish_round(edit game).stranded == [Dolphin { pod: 0, square: at("d1") }]
}

test "the far end of the lagoon is a trap" {
  game = lagoon_game(["a1", "a2"])
  expect game.is_safe(at("g1"))
  expect game.danger(at("h1")) == :trapped
}

test "a lone dolphin is safe exactly when it outlasts the drop, and can then get to safety again" {
  var game = Game.from_seed(each(1, 2, 404, 581, 752), 2)
  while game.level >= 2 {
    for square in grid.squares {
      if game.forest.terrain(game.level, square) is :dry_land { continue }
      var lone = Game { ..game, dolphins: [Dolphin { pod: 0, square }] }
      _ = finish_round(edit lone)
      if lone.current_pod() != 0 { _ = lone.end_turn() }
      survives = not lone.dolphins.is_empty()
        and (lone.destinations(square) + [square]).any(to => lone.is_safe(to))
      expect survives == (game.is_safe(square))
    }

    _ = finish_round(edit game)
  }
}

test "the largest pod takes a pool as it's cut off, and not again when it splits" {
  var game = lagoon_game(["e1 f1 d1", "e2 h1 i1"])
  expect finish_round(edit game).awards
    == [Award { square: at("e1"), fish: 7, sizes: [2, 3, 0, 0], shares: [0, 7, 0, 0] }]
  while not game.is_over() { expect finish_round(edit game).awards.is_empty() }
  expect game.score(0) == -9 and game.score(1) == -2
  expect game.leaders() == [1]
}

test "a pool that still reaches the river isn't awarded" {
  var game = lagoon_game(["e4", "a1"])
  for _ in 0..3 { expect finish_round(edit game).awards.is_empty() }
  expect finish_round(edit game).awards.map(award => award.shares) == [[5, 0, 0, 0]]
}

test "fish that nobody took can be raided, at the cost of a dolphin" {
  var game = lagoon_game(["a1", "c1"])
  expect finish_round(edit game).awards.is_empty()
  game.swim(move("c1", "f1"))
  drop = finish_round(edit game)
  expect drop.awards.map(award => award.shares) == [[0, 7, 0, 0]]
  expect drop.stranded.size == 1 and game.score(1) == 4
}

test "pods with the same score share the lead" {
  var game = lagoon_game(["e1", "a1", "e2"])
  _ = finish_round(edit game)
  expect game.leaders() == [0, 2]
}
