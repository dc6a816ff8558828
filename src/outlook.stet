// How the computer judges a position: it reads the coming contests off the tree of splits, and
// estimates what its dolphins would win and lose there. All values are in fish.
import ./forest { Distances }
import ./game { Game, is_in_range, moves_per_turn, stranding_cost, swim_range }
import ./grid { Square }
import ./majority { PerPod, Pod, max_pods }
import ./splits { Pool }

// What a dolphin is likely to earn in each round that's left, and what a move spent on leaving
// costs.
const earnings_per_round = 0.6
const exit_cost = 0.4

// Each further drop before a contest makes the position count for this much less.
const discount = 0.5

// The chance that a rival spends this many of its moves on one pool.
const reply_chance = [1.0, 0.8, 0.5, 0.25]

pub data Contest {
  pool: Pool,
  fish: Size,
  drops_away: Int,
  distances: Distances,
  sizes: PerPod,     // the rivals' dolphins that are there
  reserves: PerPod,  // and those that could still join them before the next drop
  rival_presence: F64,
}

// A dolphin must leave if it's safe now, but would be stranded where it is by the drop after next.
// That's narrower than the warnings' `is_due_to_leave`, which also counts one that would only be
// trapped by then. Using that here would change the computer's moves.
type Safety = safe | must_leave | lost

pub type Outlook {
  pod: Pod,
  rival_count: Int,
  dolphin_value: F64,
  safety: List<Safety>,
  pub readonly contests: List<Contest>,
}

// Studies the game for the pod whose turn it is.
pub fn Outlook.new(game: Game) -> Outlook {
  contests = splits.coming_cutoffs(game.forest, game.level)
    .map(pool => study(game, pool))
    .filter(contest => contest.fish > 0)
  Outlook {
    pod: game.current_pod(),
    rival_count: game.pod_count - 1,
    dolphin_value: F64(stranding_cost) + earnings_per_round * F64(max(game.level - 2, 0)),
    safety: grid.squares.map(square => safety_of(game, square)),
    contests,
  }
}

fn safety_of(game: Game, square: Square) -> Safety {
  if not game.is_safe(square) { return :lost }
  if game.level > 1 and not game.forest.reaches_river(game.level - 1, square) {
    :must_leave
  } else {
    :safe
  }
}

fn study(game: Game, pool: Pool) -> Contest {
  distances = game.forest.distances(game.level, pool.squares)
  var sizes: PerPod = [0; max_pods], reserves: PerPod = [0; max_pods], rival_presence = 0.0
  for turn, rival in game.turn_order() {
    if turn == game.turns_taken { continue }
    squares = game.squares_of(rival)
    sizes[rival] = squares.count(square => distances[square] == 0)
    if turn > game.turns_taken {
      near = squares.count(square => distances[square] != 0 and is_in_range(distances[square]))
      reserves[rival] = min(near, moves_per_turn)
    }

    rival_presence = max(rival_presence, presence(distances, squares))
  }

  fish = game.fishery.fish_among(pool.squares)
  Contest {
    pool,
    fish,
    drops_away: game.level - pool.level,
    distances,
    sizes,
    reserves,
    rival_presence,
  }
}

// Counts dolphins toward a later contest: in full if they're there, and less if they have to swim.
fn presence(distances: Distances, squares: [Square]) -> F64 {
  var total = 0.0
  for square in squares {
    steps = distances[square] else continue
    if steps == 0 {
      total += 1.0
    } else if steps <= swim_range {
      total += 0.6
    } else if steps <= 2 * swim_range {
      total += 0.1
    }
  }

  total
}

// Judges ending the turn with the pod's dolphins on these squares.
pub fn Outlook.value(self, squares: [Square]) -> F64 {
  lost = squares.count(square => @safety[square] == :lost)
  leaving = squares.count(square => @safety[square] == :must_leave)
  left_behind = max(leaving - moves_per_turn, 0)
  var value = -@dolphin_value * F64(lost + left_behind) - exit_cost * F64(leaving)
  survivors = squares.filter(square => @safety[square] != :lost)
  for contest in @contests {
    value += if contest.drops_away == 1 {
      @value_now(contest, squares.count(square => contest.holds(square)))
    } else {
      contest.value_later(survivors)
    }
  }

  value
}

pub fn Contest.holds(self, square: Square) -> Bool { @distances[square] == 0 }

pub fn Contest.value_later(self, squares: [Square]) -> F64 {
  own = presence(@distances, squares)
  edge = (own - @rival_presence) / (own + @rival_presence + 1.0)
  F64(@fish) * edge * discount.powi(@drops_away - 1)
}

// Says whether the pod would get any of these fish from these squares, if no rival moved.
pub fn Outlook.would_feed(self, contest: Contest, squares: [Square]) -> Bool {
  var sizes = contest.sizes
  sizes[@pod] = squares.count(square => contest.holds(square))
  majority.shares(contest.fish, sizes)[@pod] > 0
}

// Expects the most harmful reply that a rival who moves later could make.
fn Outlook.value_now(self, contest: Contest, own: Size) -> F64 {
  var sizes = contest.sizes
  sizes[@pod] = own
  unopposed = @gain(contest.fish, sizes)
  room = contest.pool.squares.size - sizes.sum()
  var worst = unopposed
  for rival, reserve in contest.reserves {
    for extra in 1..=min(reserve, room) {
      var replied = copy sizes
      replied[rival] += extra
      worst =
        min(worst, unopposed + reply_chance[extra] * (@gain(contest.fish, replied) - unopposed))
    }
  }

  worst
}

// What the pod would take, less what an average rival would.
fn Outlook.gain(self, fish: Size, sizes: PerPod) -> F64 {
  shares = majority.shares(fish, sizes)
  F64(shares[@pod]) - F64(shares.sum() - shares[@pod]) / F64(@rival_count)
}
