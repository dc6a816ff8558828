// Advice: which dolphins are in danger, whether they can get out, and what a player risks by a move
// or by ending the turn. No rule of the game depends on it. It's a part of game because it judges
// the next turn on an imagined Game, which only that module can build.
part of game

// A dolphin is either safe or in one of these dangers. A trapped one outlasts the next drop, but is
// then too far from open water to get out in time.
pub type Danger = stranded | trapped

// With one move between each drop and the next, a lone dolphin here could last to the game's end.
spec fn can_last(forest: Forest, level: Level, square: Square) -> Bool {
  if not has_way_to_river(forest, level - 1, square) { return false }
  if level <= 1 { return true }
  any to in 0..square_count {
    can_swim(forest.ground, level - 1, [square], to, 4) and can_last(forest, level - 1, to)
  }
}

spec fn danger_on(forest: Forest, level: Level, square: Square) -> Danger? {
  if not has_way_to_river(forest, level - 1, square) { return :stranded }
  if can_last(forest, level, square) { none } else { :trapped }
}

spec fn is_safe(game: Game, square: Square) -> Bool {
  danger_on(game.forest, game.level, square) is none
}

pub fn Game.danger(self, square: Square) -> Danger? {
  claim result == danger_on(@forest, @level, square)

  if @would_strand(square) { return :stranded }
  if safe_squares(@forest, @level).has(square) { none } else { :trapped }
}

pub fn Game.is_safe(self, square: Square) -> Bool {
  claim result == is_safe(self, square)

  @danger(square) is none
}

// Returns the squares from which a lone dolphin could last, by working back from the last round.
fn safe_squares(forest: Forest, level: Level) -> List<Square> {
  claim every square in 0..square_count { result.has(square) == can_last(forest, level, square) }

  proof grid.lists_each_square()
  open = grid.squares.filter(square => forest.reaches_river(level, square))
  if level <= 1 { return open }
  later = safe_squares(forest, level - 1)
  distances = forest.distances(level - 1, later)
  proof swims_both_ways(forest.ground, level - 1, later, swim_range)
  open.filter(square => is_in_range(distances[square]))
}

spec fn can_be_saved(game: Game, from: Square) -> Bool {
  any to in 0..square_count { is_legal(game, Move { from, to }) and is_safe(game, to) }
}

// A dolphin in danger of the pod to move is savable if a move would take it to a safe square now,
// and is otherwise stuck.
pub spec fn savable_squares(game: Game) -> [Square] {
  squares_in_danger(game).filter(square => can_be_saved(game, square))
}

pub spec fn stuck_squares(game: Game) -> [Square] {
  squares_in_danger(game).filter(square => not can_be_saved(game, square))
}

spec fn squares_in_danger(game: Game) -> [Square] {
  own_squares(game).filter(square => not is_safe(game, square))
}

pub data InDanger { savable: List<Square>, stuck: List<Square> }

pub fn Game.in_danger(self) -> InDanger {
  claim result.savable == savable_squares(self) and result.stuck == stuck_squares(self)

  own = @squares_of(@current_pod())
  prove own == own_squares(self)
  squares = own.filter(square => not @is_safe(square))
  InDanger {
    savable: squares.filter(square => @can_be_saved(square)),
    stuck: squares.filter(square => not @can_be_saved(square)),
  }
}

fn Game.can_be_saved(self, from: Square) -> Bool {
  claim result == can_be_saved(self, from)

  @destinations(from).any(to => @is_safe(to))
}

// A dolphin here is safe now, but will be in danger in the next round, if there is one. The
// computer goes by a narrower rule, which is `must_leave` in outlook.stet.
spec fn is_due_to_leave(game: Game, square: Square) -> Bool {
  game.level > 1
    and is_safe(game, square)
    and danger_on(game.forest, game.level - 1, square) is not none
}

spec fn squares_due_to_leave(game: Game) -> [Square] {
  own_squares(game).filter(square => is_due_to_leave(game, square))
}

// Returns the squares of the dolphins that the pod to move would have to get out in its next turn.
fn Game.squares_due_to_leave(self) -> List<Square> {
  claim result == squares_due_to_leave(self)

  if @level <= 1 { return [] }
  (now, next) = (safe_squares(@forest, @level), safe_squares(@forest, @level - 1))
  own = @squares_of(@current_pod())
  prove own == own_squares(self)
  prove every square in own {
    (now.has(square) and not next.has(square)) == is_due_to_leave(self, square)
  }

  own.filter(square => now.has(square) and not next.has(square))
}

spec fn safe_dolphins(game: Game) -> [Dolphin] {
  game.dolphins.filter(each => each.pod == pod_to_move(game) and is_safe(game, each.square))
}

// It's a round later, and the same pod is about to move.
spec fn is_next_turn(later: Game, game: Game) -> Bool {
  identical(later.forest, game.forest)
    and later.level == game.level - 1
    and pod_to_move(later) == pod_to_move(game)
    and later.moves.is_empty()
}

// Allowed moves could leave every dolphin on a safe square, but for the others, which stay put.
spec fn can_all_get_out(game: Game, others: [Square]) -> Bool {
  decreases 3 - game.moves.size

  (every each in game.dolphins { others.has(each.square) or is_safe(game, each.square) })
    or any move: Move {
      is_legal(game, move)
        and not others.has(move.from)
        and can_all_get_out(after_move(game, move), others)
    }
}

// The next turn of the pod to move, with only its safe dolphins on the map. Those in danger are
// left out, since they'd be stranded by then, or on squares that the rest have no use for.
// Each round is started by the next pod, so a pod's turn comes one place earlier than in the round
// before, or last if it was first. That's why turns_taken steps back by one.
spec fn next_turn_alone(game: Game) -> Game {
  Game {
    ..game,
    dolphins: safe_dolphins(game),
    level: max(game.level - 1, 0),
    turns_taken: (game.turns_taken + game.pod_count - 1) % game.pod_count,
    moves: [],
  }
}

// Says whether the pod to move could keep all its safe dolphins safe in its next turn, if it had no
// rivals. It imagines the game that next_turn_alone describes.
fn Game.can_all_get_out_next_turn(self) -> Bool {
  proved require @level > 1
  claim result == can_all_get_out(next_turn_alone(self), [])

  (now, next) = (safe_squares(@forest, @level), safe_squares(@forest, @level - 1))
  alone = Game {
    ..self,
    dolphins: @dolphins.filter(each => each.pod == @current_pod() and now.has(each.square)),
    level: @level - 1,
    turns_taken: (@turns_taken + @pod_count - 1) % @pod_count,
    moves: [],
  }

  alone.can_all_get_out(next)
}

// Searches the rest of the turn for moves that leave every dolphin on one of the safe squares.
fn Game.can_all_get_out(self, safe: [Square]) -> Bool {
  proved require every square in 0..square_count { safe.has(square) == is_safe(self, square) }
  claim result == can_all_get_out(self, [])

  proof each_needs_a_move(self)
  in_danger = @dolphins.count(each => not safe.has(each.square))
  if in_danger == 0 { return true }
  if in_danger > moves_per_turn - @moves.size { return false }
  proof only_safe_moves_help(self)
  var moves = @dolphins.flat_map(each => {
    @destinations(each.square).map(to => Move { from: each.square, to })
  })

  prove every move: Move { moves.has(move) == is_legal(self, move) }

  // Those in danger are tried first, since it's seldom that another has to move aside.
  moves.sort_by(move => safe.has(move.from))
  for at, move in moves {
    invariant every tried in moves[..at] { not can_all_get_out(after_move(self, tried), []) }

    if not safe.has(move.to) { continue }
    var next = copy self
    next.swim(move) catch _ { panic("the game listed this destination") }
    if next.can_all_get_out(safe) { return true }
  }

  false
}

// What a player is warned of.
pub type Risk =
  | in_danger(Square, Danger)
  | too_many(List<Square>)    // more dolphins to get out in the next turn than there are moves
  | in_the_way(List<Square>)  // few enough, but their own pod would leave them no room

pub spec fn would_be_stranded(game: Game, square: Square) -> Bool {
  not has_way_to_river(game.forest, game.level - 1, square)
}

pub spec fn would_leave_one_to_strand(game: Game) -> Bool {
  any dolphin in game.dolphins {
    dolphin.pod == pod_to_move(game)
      and would_be_stranded(game, dolphin.square)
      and every move in game.moves { move.to != dolphin.square }
  }
}

pub spec fn is_move_risk(game: Game, move: Move, risk: Risk) -> Bool {
  risk is :in_danger(square, danger)
    and square == move.to
    and danger_on(game.forest, game.level, square) == danger
}

pub spec fn is_ending_risk(game: Game, risk: Risk) -> Bool {
  match risk {
    :in_danger(square, danger) =>
      has_stayed(game, square) and danger_on(game.forest, game.level, square) == danger
    :too_many(squares) => squares == squares_due_to_leave(game) and squares.size > 3
    :in_the_way(squares) => squares == squares_due_to_leave(game)
      and 1 <= squares.size <= 3
      and not can_all_get_out(next_turn_alone(game), [])
  }
}

// The pod to move has a dolphin on this square that it could have moved.
spec fn has_stayed(game: Game, square: Square) -> Bool {
  (any each in game.dolphins { each.pod == pod_to_move(game) and each.square == square })
    and every move in game.moves { move.to != square }
}

pub fn Game.move_risks(self, move: Move) -> List<Risk> {
  claim every risk: Risk { result.has(risk) == is_move_risk(self, move, risk) }
  claim if would_be_stranded(self, move.to) { result.size > 0 }

  if @danger(move.to) is some(danger) { [:in_danger(move.to, danger)] } else { [] }
}

pub fn Game.ending_risks(self) -> List<Risk> {
  claim every risk: Risk { result.has(risk) == is_ending_risk(self, risk) }
  claim if would_leave_one_to_strand(self) { result.size > 0 }

  squares = @squares_of(@current_pod()).filter(square => not @has_moved(square))
  prove every square in 0..square_count { squares.has(square) == has_stayed(self, square) }
  var found =
    squares.filter_map(square => @danger(square).map(danger => Risk.in_danger(square, danger)))
  leaving = @squares_due_to_leave()
  if leaving.size > moves_per_turn {
    found.push(:too_many(leaving))
  } else if not leaving.is_empty() and not @can_all_get_out_next_turn() {
    found.push(:in_the_way(leaving))
  }

  found
}

// A dolphin that's left here outlasts the drop, and is then in danger, with a move to save it.
spec fn will_be_told_to_move(later: Game, square: Square) -> Bool {
  has_way_to_river(later.forest, later.level, square)
    and not is_safe(later, square)
    and can_be_saved(later, square)
}

// Whatever the rivals do, a pod that wasn't warned is never told to move more dolphins than it can.
pub proof fn too_many_is_no_surprise(game: Game, later: Game) {
  require identical(later.forest, game.forest) and later.level == game.level - 1
  require squares_due_to_leave(game).size <= 3
  claim game.dolphins.count(each => {
    each.pod == pod_to_move(game) and will_be_told_to_move(later, each.square)
  }) <= 3

  prove every square in 0..square_count {
    if will_be_told_to_move(later, square) { is_due_to_leave(game, square) }
  }
}

// If a turn ends with no warning about the next, and no rival gets in the way, then the next can
// leave every dolphin that's safe now on a safe square.
pub proof fn unwarned_dolphins_can_get_out(game: Game, later: Game) {
  require every risk: Risk {
    if is_ending_risk(game, risk) { risk is :in_danger(_, _) }
  }

  require game.level > 1 and is_next_turn(later, game)

  // The pod has the dolphins that outlasted the drop.
  require every each: Dolphin {
    if each.pod == pod_to_move(game) {
      later.dolphins.has(each)
        == (game.dolphins.has(each) and not would_be_stranded(game, each.square))
    }
  }

  // No rival is on a safe square that one of them could swim to.
  require every rival in later.dolphins {
    if rival.pod != pod_to_move(game) and is_safe(later, rival.square) {
      every own in safe_dolphins(game) {
        not can_swim(later.forest.ground, later.level, [own.square], rival.square, 4)
      }
    }
  }

  spec others = later.dolphins.filter(each => not safe_dolphins(game).has(each))
  claim can_all_get_out(later, others.map(each => each.square))

  spec alone = next_turn_alone(game)
  spec squares = others.map(each => each.square)
  safe_later_is_safe_now(game, later)
  prove is_next_turn(alone, game)
  prove not is_ending_risk(game, :too_many(squares_due_to_leave(game)))
  prove not is_ending_risk(game, :in_the_way(squares_due_to_leave(game)))
  prove can_all_get_out(alone, [])
  same_moves_get_out(alone, later, squares)
}
