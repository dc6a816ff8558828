// The tree of future splits: what each pool becomes as the water falls.
import ./forest { Forest, Level }
import ./grid { Square }

pub data Pool {
  level: Level,
  squares: List<Square>,
  has_river: Bool,
  parts: List<Pool>,  // the pools that are left of it after one drop
}

// Returns the pools at this level, each with its whole future.
pub fn pools_at(forest: Forest, level: Level) -> List<Pool> {
  pools_among(forest, level, grid.squares)
}

fn pools_among(forest: Forest, level: Level, area: [Square]) -> List<Pool> {
  var groups = Map<Square, List<Square>>(), pools = List<Pool>()
  for square in area {
    if forest.pool(level, square) is some(pool) { groups.get_or_insert(pool, []).push(square) }
  }

  for pool, squares in groups {
    parts = if level > 0 { pools_among(forest, level - 1, squares) } else { List<Pool>() }
    pools.push(Pool { level, squares, has_river: forest.reaches_river(level, pool), parts })
  }

  pools
}

// Returns the pools that later drops will leave apart from the river, soonest first. Each is listed
// at the first level where that's so, without the parts that it goes on to split into.
pub fn coming_cutoffs(forest: Forest, level: Level) -> List<Pool> {
  pools_at(forest, level).flat_map(pool => pool.cutoffs()).sorted_by(pool => -pool.level)
}

fn Pool.cutoffs(self) -> List<Pool> {
  var found = List<Pool>()
  for part in @parts {
    if part.has_river { found.append(part.cutoffs()) } else { found.push(part) }
  }

  found
}

// Returns the pools that this one next divides into, or none of them if it only shrinks.
pub fn Pool.next_split(self) -> List<Pool> {
  if @parts is [only] { only.next_split() } else { @parts }
}
