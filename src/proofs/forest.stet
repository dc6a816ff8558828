// Why the search in Forest.distances finds the shortest swims.
part of forest

// Each distance that's found or queued belongs to a real route.
spec fn finds_only_swims(
  distances: Distances,
  queue: [(Square, Int)],
  ground: Heights,
  level: Int,
  starts: [Square],
) -> Bool {
  (every a in 0..square_count {
    if distances[a] is some(steps) { can_swim(ground, level, starts, a, steps) }
  })
    and every entry in queue {
      if ground[entry.0] <= mud_line(level) { can_swim(ground, level, starts, entry.0, entry.1) }
    }
}

// The squares are taken nearest first.
spec fn is_in_order(distances: Distances, queue: [(Square, Int)]) -> Bool {
  (every j in 0..queue.size {
    every i in 0..j { queue[i].1 <= queue[j].1 <= queue[i].1 + 1 }
  })
    and every a in 0..square_count {
      if distances[a] is some(steps) {
        every entry in queue { steps <= entry.1 }
      }
    }
}

spec fn is_found_or_queued(
  distances: Distances,
  queue: [(Square, Int)],
  square: Square,
  limit: Int,
) -> Bool {
  opaque
  is_at_most(distances[square], limit)
    or any entry in queue { entry.0 == square and entry.1 <= limit }
}

// No start is forgotten, and nor is any step onward from a square that's been found.
spec fn misses_nothing(
  distances: Distances,
  queue: [(Square, Int)],
  ground: Heights,
  level: Int,
  starts: [Square],
) -> Bool {
  (every start in starts {
    if ground[start] <= mud_line(level) { is_found_or_queued(distances, queue, start, 0) }
  })
    and every a in 0..square_count {
      every b in 0..square_count {
        if distances[a] is some(steps) and touches(a, b) and ground[b] <= mud_line(level) {
          is_found_or_queued(distances, queue, b, steps + 1)
        }
      }
    }
}

spec fn is_searching(
  distances: Distances,
  queue: [(Square, Int)],
  ground: Heights,
  level: Int,
  starts: [Square],
) -> Bool {
  opaque
  finds_only_swims(distances, queue, ground, level, starts)
    and is_in_order(distances, queue)
    and misses_nothing(distances, queue, ground, level, starts)
}

proof fn route_is_swim(
  route: Route,
  ground: Heights,
  level: Int,
  starts: [Square],
  to: Square,
  steps: Int,
) {
  require is_swim(route, ground, level, starts, to, steps)
  claim can_swim(ground, level, starts, to, steps)
}

proof fn one_step_more(
  ground: Heights,
  level: Int,
  starts: [Square],
  a: Square,
  b: Square,
  steps: Int,
) {
  require can_swim(ground, level, starts, a, steps), touches(a, b), ground[b] <= mud_line(level)
  claim can_swim(ground, level, starts, b, steps + 1)

  prove every route: Route {
    if is_swim(route, ground, level, starts, a, steps) {
      can_swim(ground, level, starts, b, steps + 1)
    }
  } by {
    route_is_swim(Route { squares: route.squares + [b] }, ground, level, starts, b, steps + 1)
  }
}

proof fn search_begins(
  distances: Distances,
  queue: [(Square, Int)],
  ground: Heights,
  level: Int,
  starts: [Square],
) {
  require every a in 0..square_count { distances[a] is none }
  require queue.size == starts.size
  require every i in 0..starts.size { queue[i].0 == starts[i] and queue[i].1 == 0 }
  claim is_searching(distances, queue, ground, level, starts)

  prove every start in starts {
    if ground[start] <= mud_line(level) { can_swim(ground, level, starts, start, 0) }
  } by {
    route_is_swim(Route { squares: [start] }, ground, level, starts, start, 0)
  }
}

proof fn search_skips(
  distances: Distances,
  queue: [(Square, Int)],
  ground: Heights,
  level: Int,
  starts: [Square],
) {
  require is_searching(distances, queue, ground, level, starts), queue.size > 0
  require distances[queue[0].0] is not none or ground[queue[0].0] > mud_line(level)
  claim is_searching(distances, queue[1..], ground, level, starts)
}

proof fn search_visits(
  before: Distances,
  after: Distances,
  queue: [(Square, Int)],
  later: [(Square, Int)],
  others: [Square],
  ground: Heights,
  level: Int,
  starts: [Square],
) {
  require is_searching(before, queue, ground, level, starts), queue.size > 0
  require before[queue[0].0] is none, ground[queue[0].0] <= mud_line(level)
  require every a in 0..square_count {
    after[a] == if a == queue[0].0 { some(queue[0].1) } else { before[a] }
  }

  require every b in 0..square_count { others.has(b) == touches(queue[0].0, b) }
  require later.size == queue.size - 1 + others.size
  require every i in 1..queue.size { later[i - 1] == queue[i] }
  require every i in 0..others.size {
    later[queue.size - 1 + i].0 == others[i] and later[queue.size - 1 + i].1 == queue[0].1 + 1
  }

  claim is_searching(after, later, ground, level, starts)

  (square, steps) = queue[0]
  prove every b in others {
    if ground[b] <= mud_line(level) { can_swim(ground, level, starts, b, steps + 1) }
  } by {
    one_step_more(ground, level, starts, square, b, steps)
  }

  prove misses_nothing(after, later, ground, level, starts)
}

proof fn route_is_found(
  route: Route,
  at: Int,
  distances: Distances,
  ground: Heights,
  level: Int,
  starts: [Square],
) {
  require misses_nothing(distances, [], ground, level, starts)
  require is_under_water(route, ground, mud_line(level)), 0 <= at < route.squares.size
  require starts.has(route.squares[0])
  claim is_at_most(distances[route.squares[at]], at)
  decreases at

  if at > 0 {
    route_is_found(route, at - 1, distances, ground, level, starts)
  }
}

proof fn search_ends(distances: Distances, ground: Heights, level: Int, starts: [Square]) {
  require is_searching(distances, [], ground, level, starts)
  claim every to in 0..square_count {
    every limit: Int {
      is_at_most(distances[to], limit) == can_swim(ground, level, starts, to, limit)
    }
  }

  prove every route: Route, to: Square, limit: Int {
    if is_swim(route, ground, level, starts, to, limit) { is_at_most(distances[to], limit) }
  } by {
    route_is_found(route, route.squares.size - 1, distances, ground, level, starts)
  }
}

pub proof fn swims_no_further(ground: Heights, level: Int, from: Square, to: Square, steps: Int) {
  require can_swim(ground, level, [from], to, steps)
  claim grid.squares_apart(from, to) <= steps and ground[to] <= mud_line(level)
}

// A square can be reached from some start exactly when some start can be reached from it.
pub proof fn swims_both_ways(ground: Heights, level: Int, starts: [Square], steps: Int) {
  claim every square in 0..square_count {
    can_swim(ground, level, starts, square, steps)
      == any start in starts { can_swim(ground, level, [square], start, steps) }
  }

  prove every route: Route, square: Square {
    if is_swim(route, ground, level, starts, square, steps) {
      can_swim(ground, level, [square], route.squares[0], steps)
    }
  } by {
    swim_back(route, ground, level, starts, square, [square], steps)
  }

  prove every route: Route, square: Square, start: Square {
    if starts.has(start) and is_swim(route, ground, level, [square], start, steps) {
      can_swim(ground, level, starts, square, steps)
    }
  } by {
    swim_back(route, ground, level, [square], start, starts, steps)
  }
}

proof fn swim_back(
  route: Route,
  ground: Heights,
  level: Int,
  starts: [Square],
  to: Square,
  ends: [Square],
  steps: Int,
) {
  require is_swim(route, ground, level, starts, to, steps), ends.has(to)
  claim can_swim(ground, level, ends, route.squares[0], steps)

  route_is_swim(
    Route { squares: route.squares.reversed() },
    ground,
    level,
    ends,
    route.squares[0],
    steps,
  )
}

// A square that reaches the river at one level did at the level above, and a dolphin can stay on
// it.
pub proof fn can_stay(ground: Heights, level: Level, square: Square, river: Square) {
  claim if water_connects(ground, level, square, river) {
    water_connects(ground, level + 1, square, river)
      and can_swim(ground, level, [square], square, 4)
  }

  if ground[square] <= level {
    route_is_swim(Route { squares: [square] }, ground, level, [square], square, 4)
  }
}
