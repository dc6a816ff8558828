import ./drawings { at, lagoon, lagoon_fish }

test "a pool's fish are gathered from all its squares, and only once" {
  var fishery = Fishery(lagoon_fish())
  expect fishery.award(lagoon(), 7, at("f2"), [2, 1, 0, 0]).shares == [7, 0, 0, 0]
  expect fishery.award(lagoon(), 5, at("i1"), [0, 1, 0, 0]).shares == [0, 0, 0, 0]
  expect fishery.taken == [7, 0, 0, 0]
  expect fishery.fish_among(grid.squares) == 5
}

test "the odd fish of a tie gets away" {
  var fishery = Fishery(lagoon_fish())
  _ = fishery.award(lagoon(), 7, at("e1"), [1, 1, 0, 0])
  expect fishery.taken == [3, 3, 0, 0] and fishery.escaped == 1
}
