fn ground_with(low: [Square]) -> Heights {
  var ground: Heights = [9; square_count]
  for square in low { ground[square] = 1 }
  ground
}

test "water doesn't leak through a corner, or around the edge of the map" {
  last = grid.width - 1
  pools = find_pools(ground_with([0, grid.width + 1, last, last + grid.width + 1]), 1)
  expect pools[0] != pools[grid.width + 1]
  expect find_pools(ground_with([last, last + 1]), 1).count(pool => pool == last) == 1
}

test "a sill joins two pools until the water drops below it" {
  var ground = ground_with([0, 2])
  ground[1] = 4
  high = find_pools(ground, 4)
  low = find_pools(ground, 3)
  expect high[0] == high[2]
  expect low[0] != low[2] and low[1] is none
}

test "a pool is what a flood fill finds" (ground: Heights, level: Height, start: Square) {
  var filled = Set<Square>(), pending: List<Square> = [start]
  while pending.pop() is some(square) {
    if ground[square] > level or filled.has(square) { continue }
    filled.add(square)
    pending.extend(grid.neighbors(square))
  }

  pools = find_pools(ground, level)
  for square in 0..square_count {
    expect filled.has(square) == (pools[square] is not none and pools[square] == pools[start])
  }
}
