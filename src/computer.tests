import ./drawings { at, finish_round, lagoon_game, move }

fn after_plan(take game: Game) -> Game {
  for each in plan(game) { game.swim(each) }
  game
}

fn count_in_lagoon(game: Game, pod: Int) -> Int {
  game.squares_of(pod).count(square => game.forest.share_pool(7, square, at("e1")))
}

test "moving last, it sends just enough dolphins to win the pool" {
  var game = lagoon_game(["f1", "c1 c2 b1"])
  _ = game.end_turn()
  expect count_in_lagoon(after_plan(game), 1) == 2
}

test "it stays out of a contest that it can't win or tie" {
  var game = lagoon_game(["f1 f2 g1", "c1 c2"])
  _ = game.end_turn()
  expect count_in_lagoon(after_plan(game), 1) == 0
}

test "it leaves once it has the fish" {
  var game = lagoon_game(["a1", "e1 f2 d1"])
  _ = finish_round(edit game)
  expect purpose(game, [move("e1", "c1")], move("e1", "c1")) == :escape
  game = after_plan(game)
  expect finish_round(edit game).stranded.is_empty()
}

test "it sets off early for a pool that's cut off later" {
  var game = lagoon_game(["e1", "a1"])
  _ = finish_round(edit game)
  moves = plan(game)
  expect moves.size == 1
  expect purpose(game, moves, moves[0]) is some(:approach(pool)) and pool.squares.has(at("e4"))
}

// A sensible rival that only sees the next drop. It rescues its dolphins, and sends them to the
// richest pool where they're not already ahead.
fn play_short_sighted(edit game: Game) {
  pod = game.current_pod()
  pools =
    splits.coming_cutoffs(game.forest, game.level).filter(pool => pool.level == game.level - 1)
  for from in game.squares_of(pod).sorted_by(square => game.is_safe(square)) {
    is_safe = game.is_safe(from)
    if is_safe and pools.any(pool => pool.squares.has(from)) { continue }
    targets = game.destinations(from).filter(to => game.is_safe(to))
    best = targets.max_by(to => (prize_at(game, pools, to), -game.forest.ground[to])) else continue
    if not is_safe or prize_at(game, pools, best) > 0 { game.swim(Move { from, to: best }) }
  }
}

fn prize_at(game: Game, pools: [Pool], square: Square) -> Int {
  pool = pools.first_where(each => each.squares.has(square)) else return 0
  pods = pool.squares.filter_map(each => game.pod_at(each))
  own = pods.count(pod => pod == game.current_pod())
  if 2 * own > pods.size { 0 } else { game.fishery.fish_among(pool.squares) }
}

test "it beats a rival that doesn't look ahead, from either seat" {
  set_time_limit(120s)
  var wins = 0
  for seed in 0..20 {
    var game = Game.from_seed(seed, 2)
    seat = seed % 2
    while not game.is_over() {
      if game.current_pod() == seat {
        game = after_plan(game)
      } else {
        play_short_sighted(edit game)
      }

      _ = game.end_turn()
    }

    if game.leaders() == [seat] { wins += 1 }
  }

  expect wins >= 18
}
