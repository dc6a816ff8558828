import ./drawings { at, drawn, lagoon }

test "a sill goes from water to mud to dry land" {
  expect [8, 7, 6].map(level => lagoon().terrain(level, at("d1")))
    == [Terrain.open_water, :mud, :dry_land]
  expect lagoon().terrain(8, at("e1")) == :open_water
  expect lagoon().terrain(7, at("e1")) == :cut_off_water
}

test "trees are never mud" { expect lagoon().terrain(top_level, at("d3")) == :dry_land }

test "distances go over mud, and around dry land" {
  expect lagoon().distances(7, [at("a1")])[at("f2")] == 6
  expect lagoon().distances(6, [at("a1")])[at("f2")] is none
  expect drawn(["090", "000"]).distances(8, [at("a1")])[at("c1")] == 4
  expect lagoon().distances(8, [at("a1"), at("i1")])[at("g1")] == 2
}

test "each square is a step further than its nearest neighbor" (
  ground: Heights,
  level: Level,
  start: Square,
) {
  distances = Forest(ground, 0).distances(level, [start])
  for square in 0..square_count {
    nearest = grid.neighbors(square).filter_map(other => distances[other]).min()
    if ground[square] > level + 1 or ground[square] == 9 {
      expect distances[square] is none
    } else if square == start {
      expect distances[square] == 0
    } else {
      expect distances[square] == nearest.map(steps => steps + 1)
    }
  }
}
