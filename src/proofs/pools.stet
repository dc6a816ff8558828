// Why find_pools puts two squares together exactly when water connects them.
part of pools

spec fn joins_only_connected(pools: Pools, ground: Heights, level: Int) -> Bool {
  (every a in 0..square_count { (pools[a] is not none) == (ground[a] <= level) })
    and every a in 0..square_count {
      every b in 0..square_count {
        if pools[a] is not none and pools[a] == pools[b] { water_connects(ground, level, a, b) }
      }
    }
}

spec fn is_joined_if_wet(pools: Pools, a: Square, b: Square) -> Bool {
  pools[a] is none or pools[b] is none or pools[a] == pools[b]
}

spec fn joins_neighbors_before(pools: Pools, end: Int) -> Bool {
  every a in 0..square_count {
    every b in 0..square_count {
      if a < end and touches(a, b) { is_joined_if_wet(pools, a, b) }
    }
  }
}

spec fn is_join_of(after: Pools, before: Pools, a: Square, b: Square) -> Bool {
  every square in 0..square_count {
    after[square]
      == if before[a] is not none and before[b] is not none and before[square] == before[a] {
        before[b]
      } else {
        before[square]
      }
  }
}

proof fn route_connects(route: Route, ground: Heights, level: Int, a: Square, b: Square) {
  require leads(route, a, b), is_under_water(route, ground, level)
  claim water_connects(ground, level, a, b)
}

proof fn all_apart(pools: Pools, ground: Heights, level: Int) {
  require every a in 0..square_count {
    pools[a] == if ground[a] <= level { some(a) } else { none }
  }

  claim joins_only_connected(pools, ground, level)

  prove every a in 0..square_count {
    if ground[a] <= level { water_connects(ground, level, a, a) }
  } by {
    route_connects(Route { squares: [a] }, ground, level, a, a)
  }
}

// Two routes that end and start side by side make one route.
proof fn bridge(ground: Heights, level: Int, from: Square, a: Square, b: Square, to: Square) {
  require water_connects(ground, level, from, a),
    touches(a, b),
    water_connects(ground, level, b, to)
  claim water_connects(ground, level, from, to)

  prove every first: Route, second: Route {
    if leads(first, from, a)
        and is_under_water(first, ground, level)
        and leads(second, b, to)
        and is_under_water(second, ground, level) {
      water_connects(ground, level, from, to)
    }
  } by {
    route_connects(Route { squares: first.squares + second.squares }, ground, level, from, to)
  }
}

proof fn join_is_sound(
  before: Pools,
  after: Pools,
  ground: Heights,
  level: Int,
  a: Square,
  b: Square,
) {
  require joins_only_connected(before, ground, level),
    touches(a, b),
    is_join_of(after, before, a, b)
  claim joins_only_connected(after, ground, level)

  if before[a] is none or before[b] is none { return }
  prove every near in 0..square_count {
    every far in 0..square_count {
      if before[near] == before[a] and before[far] == before[b] {
        water_connects(ground, level, near, far) and water_connects(ground, level, far, near)
      }
    }
  } by {
    bridge(ground, level, near, a, b, far)
    bridge(ground, level, far, b, a, near)
  }
}

proof fn route_stays_in_pool(route: Route, at: Int, pools: Pools, ground: Heights, level: Int) {
  require every a in 0..square_count { (pools[a] is not none) == (ground[a] <= level) }
  require joins_neighbors_before(pools, square_count)
  require is_under_water(route, ground, level), 0 <= at < route.squares.size
  claim pools[route.squares[0]] is not none and pools[route.squares[0]] == pools[route.squares[at]]
  decreases at

  if at > 0 { route_stays_in_pool(route, at - 1, pools, ground, level) }
}

proof fn all_joined(pools: Pools, ground: Heights, level: Int) {
  require joins_only_connected(pools, ground, level), joins_neighbors_before(pools, square_count)
  claim are_pools_of(pools, ground, level)

  prove every route: Route, a: Square, b: Square {
    if leads(route, a, b) and is_under_water(route, ground, level) {
      pools[a] is not none and pools[a] == pools[b]
    }
  } by {
    route_stays_in_pool(route, route.squares.size - 1, pools, ground, level)
  }
}
