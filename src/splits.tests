import ./drawings { at, lagoon }
import ./pools { Heights }

fn outline(pools: [Pool]) -> List<Text> {
  pools.map(pool => "{grid.name(pool.squares[0])}: {pool.squares.size} at level {pool.level}")
}

test "the lagoon is cut off, and later splits in two" {
  cutoffs = coming_cutoffs(lagoon(), 8)
  expect outline(cutoffs) == ["e1: 10 at level 7", "d4: 2 at level 4"]
  expect outline(cutoffs[0].next_split()) == ["e1: 4 at level 5", "h1: 4 at level 5"]
  expect cutoffs[1].next_split().is_empty()
}

test "a pool that's already cut off is listed as the next drop leaves it" {
  expect outline(coming_cutoffs(lagoon(), 6))
    == ["e1: 4 at level 5", "h1: 4 at level 5", "d4: 2 at level 4"]
  expect coming_cutoffs(lagoon(), 0).is_empty()
}

fn check_tree(forest: Forest, pool: Pool) {
  for square in grid.squares {
    expect pool.squares.has(square) == forest.share_pool(pool.level, pool.squares[0], square)
  }

  expect pool.has_river == pool.squares.has(forest.river)
  still_wet = pool.squares.filter(square => pool.level > 0 and forest.ground[square] < pool.level)
  expect pool.parts.flat_map(part => part.squares).sorted() == still_wet
  for part in pool.parts { check_tree(forest, part) }
}

test "every node is one whole pool, and its parts hold the water that's left" (
  ground: Heights,
  level: Level,
  river: Square,
) {
  forest = Forest(ground, river)
  for pool in pools_at(forest, level) { check_tree(forest, pool) }
}
