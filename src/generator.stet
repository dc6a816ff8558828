// Makes a map from a seed: a winding river, with hollows on both sides that hold the fish.
import random { Rng }
import ./fishery { Fish }
import ./forest { Forest, top_level }
import ./grid { Square, square_count }
import ./pools { Height, Heights }
import ./splits { Pool }

const candidate_count = 60
const smallest_pool_with_fish = 3

pub data Setup { forest: Forest, fish: Fish }

// Makes several maps, and keeps the one that spreads the most contests over the whole game.
pub fn generate(seed: i128) -> Setup {
  var rng = random.new(seed)
  var best = random_forest(edit rng)
  var best_interest = interest(best)
  for _ in 1..candidate_count {
    candidate = random_forest(edit rng)
    candidate_interest = interest(candidate)
    if candidate_interest > best_interest {
      best = candidate
      best_interest = candidate_interest
    }
  }

  Setup { fish: stock(best, edit rng), forest: best }
}

fn random_forest(edit rng: Rng) -> Forest {
  river = river_course(edit rng)
  hollows = pick_hollows(river, edit rng)
  var ground: Heights = [0; square_count]
  for square in 0..square_count {
    if not river.has(square) { ground[square] = height_at(square, river, hollows, edit rng) }
  }

  // The flood starts as one lake, so trees grow on any hollow that it can't reach.
  flooded = pools.find_pools(ground, top_level)
  for square in 0..square_count {
    if flooded[square] != flooded[river[0]] { ground[square] = 9 }
  }

  Forest(ground, river[0])
}

// The river crosses the map from west to east near the middle, and bends at every other column.
fn river_course(edit rng: Rng) -> List<Square> {
  middle = grid.height / 2
  var course = List<Square>(), row = middle + rng.between(-1, 1)
  for column in 0..grid.width {
    course.push(row * grid.width + column)
    if column % 2 == 1 {
      row = if row != middle { middle } else if rng.below(2) == 0 { row - 1 } else { row + 1 }
      course.push(row * grid.width + column)
    }
  }

  course
}

// A hollow is a bowl, and the ground around it rises to about the height of its rim.
data Hollow { center: Square, floor: Int, rim: Int }

fn pick_hollows(river: [Square], edit rng: Rng) -> List<Hollow> {
  var squares = copy grid.squares
  rng.shuffle(edit squares)
  var hollows = List<Hollow>()
  for center in squares {
    from_river = steps_to_nearest(center, river)
    if from_river < 3 or hollows.any(other => steps_apart(center, other.center) < 4) { continue }
    rim = rng.between(2, top_level)
    hollows.push(Hollow { center, floor: max(rim - rng.between(2, 4), 1), rim })
  }

  hollows
}

fn height_at(square: Square, river: [Square], hollows: [Hollow], edit rng: Rng) -> Height {
  nearest = hollows.sorted_by(hollow => steps_apart(square, hollow.center))
  [hollow, second, ..] = nearest else panic("the map has room for several hollows")
  steps = steps_apart(square, hollow.center)
  is_bank = steps_to_nearest(square, river) == 1
  is_ridge = steps > 1 and steps_apart(square, second.center) - steps <= 1
  height = if is_ridge {
    max(hollow.rim, second.rim) + rng.below(3) - if is_bank { 1 } else { 0 }
  } else if is_bank {
    hollow.rim + rng.below(2)
  } else {
    hollow.floor + min(steps, rng.below(3))
  }

  min(height, 9)
}

fn steps_apart(a: Square, b: Square) -> Int {
  (a % grid.width - b % grid.width).abs() + (a / grid.width - b / grid.width).abs()
}

fn steps_to_nearest(square: Square, others: [Square]) -> Int {
  others.map(other => steps_apart(square, other)).min() else panic("the river has squares")
}

fn fishing_pools(forest: Forest) -> List<Pool> {
  splits.coming_cutoffs(forest, top_level)
    .filter(pool => pool.squares.size >= smallest_pool_with_fish)
}

// A drop's first contest counts most, and its second gives the pods a choice.
fn interest(forest: Forest) -> Int {
  contests = fishing_pools(forest)
  var total = 0
  for level in 1..top_level {
    count = contests.count(pool => pool.level == level)
    total += 2 * min(count, 1) + min(count, 2)
  }

  total
}

// A pool that will split again gets a shoal for each part, so it's worth more.
fn stock(forest: Forest, edit rng: Rng) -> Fish {
  var fish: Fish = [0; square_count]
  for pool in fishing_pools(forest) {
    parts = pool.next_split()
    if parts.is_empty() { fish[deepest(forest, pool)] = rng.between(3, 9) }
    for part in parts { fish[deepest(forest, part)] = rng.between(2, 6) }
  }

  fish
}

fn deepest(forest: Forest, pool: Pool) -> Square {
  pool.squares.min_by(square => forest.ground[square]) else panic("a pool has squares")
}
