// A map of ground heights, and where its water lies at each level of the flood.
part proofs/forest

import ./grid { Square, square_count, touches }
import ./pools { Heights, Pools, Route, are_pools_of, find_pools, is_under_water, water_connects }

pub const top_level = 8

// At level 0, only the river is left.
pub type Level = Int where 0 <= it <= top_level

pub type Forest {
  pub readonly ground: Heights,
  pub readonly river: Square,  // any square of the river's bed
  pools: [Pools; top_level + 1],
}
  claim every level in 0..=top_level { are_pools_of(@pools[level], @ground, level) }

pub fn Forest.new(ground: Heights, river: Square) -> Forest {
  claim result.ground == ground and result.river == river

  var pools: [Pools; top_level + 1] = [[none; square_count]; top_level + 1]
  for level in 0..top_level + 1 {
    invariant every done in 0..level { are_pools_of(pools[done], ground, done) }

    pools[level] = find_pools(ground, level)
  }

  Forest { ground, river, pools }
}

// Returns the square that stands for this square's pool, or none if it isn't under water.
pub fn Forest.pool(self, level: Level, square: Square) -> Square? { @pools[level][square] }

pub fn Forest.share_pool(self, level: Level, a: Square, b: Square) -> Bool {
  claim result == water_connects(@ground, level, a, b)

  @pool(level, a) is not none and @pool(level, a) == @pool(level, b)
}

pub fn Forest.reaches_river(self, level: Level, square: Square) -> Bool {
  claim result == water_connects(@ground, level, square, @river)

  @share_pool(level, square, @river)
}

// Mud is the ground that the last drop uncovered, so the flood starts with none.
pub type Terrain = open_water | cut_off_water | mud | dry_land

// Water and mud together cover what the water alone did before the last drop.
pub spec fn mud_line(level: Int) -> Int { min(level + 1, top_level) }

pub fn Forest.terrain(self, level: Level, square: Square) -> Terrain {
  claim (result == :dry_land) == (@ground[square] > mud_line(level))

  if @ground[square] <= level {
    if @reaches_river(level, square) { :open_water } else { :cut_off_water }
  } else if level < top_level and @ground[square] == level + 1 {
    :mud
  } else {
    :dry_land
  }
}

// For each square, how many steps away it is, or none if there's no way to it.
pub type Distances = [Int?; square_count]

// Some route over water and mud leads here from one of the starts, in no more than these steps.
pub spec fn can_swim(
  ground: Heights,
  level: Int,
  starts: [Square],
  to: Square,
  steps: Int,
) -> Bool {
  opaque
  any route: Route { is_swim(route, ground, level, starts, to, steps) }
}

spec fn is_swim(
  route: Route,
  ground: Heights,
  level: Int,
  starts: [Square],
  to: Square,
  steps: Int,
) -> Bool {
  0 < route.squares.size <= steps + 1
    and starts.has(route.squares[0])
    and route.squares[route.squares.size - 1] == to
    and is_under_water(route, ground, mud_line(level))
}

// Counts the steps over water and mud from the nearest of the starts.
pub fn Forest.distances(self, level: Level, starts: [Square]) -> Distances {
  claim every to in 0..square_count {
    every limit: Int {
      is_at_most(result[to], limit) == can_swim(@ground, level, starts, to, limit)
    }
  }

  var distances: Distances = [none; square_count], pending = Deque<(Square, Int)>()
  for at, start in starts {
    invariant pending.items() == starts[..at].map(each => (each, 0))

    pending.push_back((start, 0))
  }

  proof search_begins(distances, pending.items(), @ground, level, starts)
  spec var queue = pending.items()
  while pending.pop_front() is some((square, steps)) {
    invariant queue == pending.items()
    invariant is_searching(distances, queue, @ground, level, starts)

    if distances[square] is not none or @terrain(level, square) is :dry_land {
      proof search_skips(distances, queue, @ground, level, starts)
      spec queue = pending.items()
      continue
    }

    spec before = distances
    distances[square] = steps
    others = grid.neighbors(square)
    for at, next in others {
      invariant pending.items() == queue[1..] + others[..at].map(each => (each, steps + 1))

      pending.push_back((next, steps + 1))
    }

    proof search_visits(before, distances, queue, pending.items(), others, @ground, level, starts)
    spec queue = pending.items()
  }

  proof search_ends(distances, @ground, level, starts)
  distances
}

pub spec fn is_at_most(distance: Int?, limit: Int) -> Bool {
  distance is some(steps) and steps <= limit
}
