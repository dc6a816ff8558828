test "a seed always gives the same map, and the next seed another" {
  expect generate(7).forest.ground == generate(7).forest.ground
  expect generate(7).fish == generate(7).fish
  expect generate(7).forest.ground != generate(8).forest.ground
}

test "the flood starts as one lake, and ends as one river from side to side" (seed: u64) {
  var rng = random.new(seed)
  forest = random_forest(edit rng)
  expect splits.pools_at(forest, top_level).size == 1
  river = splits.pools_at(forest, 0)
  expect river.size == 1 and river[0].has_river
  expect river[0].squares.size >= 20  // Four pods of five have to fit in it.
  for column in 0..grid.width {
    expect river[0].squares.any(square => square % grid.width == column)
  }
}

test "every fish can be won, and most drops have a contest" {
  setup = generate(each(0..20))
  contests = splits.coming_cutoffs(setup.forest, top_level)
    .map(pool => (pool.level, pool.squares.sum(square => setup.fish[square])))
    .filter(((_, fish)) => fish > 0)
  expect contests.sum(((_, fish)) => fish) == setup.fish.sum(shoal => shoal)
  expect contests.size >= 8
  expect Set.of(contests.map(((level, _)) => level)).size >= 6
}
