// A map of ground heights, and where its water lies at each level of the flood.
import ./grid { Square, square_count }
import ./pools { Heights, Pools, are_pools_of, find_pools, water_connects }

pub const top_level = 8

// At level 0, only the river is left.
pub type Level = Int where 0 <= it <= top_level

pub type Forest {
  pub readonly ground: Heights,
  pub readonly river: Square,  // any square of the river's bed
  pools: [Pools; top_level + 1],
}
  claim every level in 0..=top_level { are_pools_of(@pools[level], @ground, level) }

pub fn Forest.new(ground: Heights, river: Square) -> Forest {
  claim result.ground == ground and result.river == river

  var pools: [Pools; top_level + 1] = [[none; square_count]; top_level + 1]
  for level in 0..top_level + 1 {
    invariant every done in 0..level { are_pools_of(pools[done], ground, done) }

    pools[level] = find_pools(ground, level)
  }

  Forest { ground, river, pools }
}

// Returns the square that stands for this square's pool, or none if it isn't under water.
pub fn Forest.pool(self, level: Level, square: Square) -> Square? { @pools[level][square] }

pub fn Forest.share_pool(self, level: Level, a: Square, b: Square) -> Bool {
  claim result == water_connects(@ground, level, a, b)

  @pool(level, a) is not none and @pool(level, a) == @pool(level, b)
}

pub fn Forest.reaches_river(self, level: Level, square: Square) -> Bool {
  claim result == water_connects(@ground, level, square, @river)

  @share_pool(level, square, @river)
}

// Mud is the ground that the last drop uncovered, so the flood starts with none.
pub type Terrain = open_water | cut_off_water | mud | dry_land

pub fn Forest.terrain(self, level: Level, square: Square) -> Terrain {
  if @ground[square] <= level {
    if @reaches_river(level, square) { :open_water } else { :cut_off_water }
  } else if level < top_level and @ground[square] == level + 1 {
    :mud
  } else {
    :dry_land
  }
}

// For each square, how many steps away it is, or none if there's no way to it.
pub type Distances = [Int?; square_count]

// Counts the steps over water and mud from the nearest of the starts.
pub fn Forest.distances(self, level: Level, starts: [Square]) -> Distances {
  var distances: Distances = [none; square_count], pending = Deque<(Square, Int)>()
  for start in starts { pending.push_back((start, 0)) }
  while pending.pop_front() is some((square, steps)) {
    if distances[square] is not none or @terrain(level, square) is :dry_land { continue }
    distances[square] = steps
    for next in grid.neighbors(square) { pending.push_back((next, steps + 1)) }
  }

  distances
}
