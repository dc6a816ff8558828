// Works out which squares share a pool.
part proofs/pools

import ./grid { Square, square_count, touches }

pub type Height = Int where 0 <= it <= 9
pub type Heights = [Height; square_count]

pub spec data Route { squares: List<Square> }

// Water covers the ground that's no higher than its level.
pub spec fn is_under_water(route: Route, ground: Heights, level: Int) -> Bool {
  (every i in 0..route.squares.size { ground[route.squares[i]] <= level })
    and (every i in 1..route.squares.size { touches(route.squares[i - 1], route.squares[i]) })
}

pub spec fn leads(route: Route, from: Square, to: Square) -> Bool {
  route.squares.size > 0
    and route.squares[0] == from
    and route.squares[route.squares.size - 1] == to
}

pub spec fn water_connects(ground: Heights, level: Int, a: Square, b: Square) -> Bool {
  opaque
  any route: Route { leads(route, a, b) and is_under_water(route, ground, level) }
}

// For each square, one square of its pool that stands for the whole pool, or none if it's dry.
pub type Pools = [Square?; square_count]

pub spec fn are_pools_of(pools: Pools, ground: Heights, level: Int) -> Bool {
  (every a in 0..square_count { (pools[a] is not none) == (ground[a] <= level) })
    and every a in 0..square_count {
      every b in 0..square_count {
        (pools[a] is not none and pools[a] == pools[b]) == water_connects(ground, level, a, b)
      }
    }
}

// Each wet square starts as a pool of its own, and pools that touch are joined.
pub fn find_pools(ground: Heights, level: Int) -> Pools {
  claim are_pools_of(result, ground, level)

  var pools: Pools = [none; square_count]
  for square in 0..square_count {
    if ground[square] <= level { pools[square] = square }
  }

  prove joins_only_connected(pools, ground, level) by { all_apart(pools, ground, level) }
  for square in 0..square_count {
    // No pool is ever too large.
    invariant joins_only_connected(pools, ground, level)

    // Once every square has had its turn, none is too small.
    invariant joins_neighbors_before(pools, square)

    others = grid.neighbors(square)
    for at, other in others {
      invariant joins_neighbors_before(pools, square)
      invariant every i in 0..at { is_joined_if_wet(pools, square, others[i]) }

      spec before = pools
      join(edit pools, square, other)
      proof join_is_sound(before, pools, ground, level, square, other)
    }
  }

  proof all_joined(pools, ground, level)
  pools
}

// Makes one pool of the two squares' pools, unless either square is dry.
fn join(edit pools: Pools, a: Square, b: Square) {
  claim is_join_of(pools, old pools, a, b)

  kept = pools[b] else return
  merged = pools[a] else return
  if kept == merged { return }
  for square in 0..square_count {
    if pools[square] == merged { pools[square] = kept }
  }
}
