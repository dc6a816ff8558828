// Why the search for a pod's way out is right.
part of game

// A move takes only one dolphin out of danger.
proof fn each_needs_a_move(game: Game) {
  claim if can_all_get_out(game, []) {
    game.dolphins.count(each => not is_safe(game, each.square)) <= 3 - game.moves.size
  }

  decreases 3 - game.moves.size

  prove every move: Move {
    if is_legal(game, move) and can_all_get_out(after_move(game, move), []) {
      game.dolphins.count(each => not is_safe(game, each.square)) <= 3 - game.moves.size
    }
  } by {
    each_needs_a_move(after_move(game, move))
  }
}

// A dolphin can't move twice in a turn, so each has to swim straight to a safe square.
proof fn moved_ones_are_safe(game: Game) {
  claim if can_all_get_out(game, []) {
    every made in game.moves { is_safe(game, made.to) }
  }

  decreases 3 - game.moves.size

  prove every move: Move {
    if is_legal(game, move) and can_all_get_out(after_move(game, move), []) {
      every made in game.moves { is_safe(game, made.to) }
    }
  } by {
    moved_ones_are_safe(after_move(game, move))
  }
}

proof fn only_safe_moves_help(game: Game) {
  claim every move: Move {
    if is_legal(game, move) and can_all_get_out(after_move(game, move), []) {
      is_safe(game, move.to)
    }
  } by {
    moved_ones_are_safe(after_move(game, move))
  }
}

// A square that will be safe in the next round is safe now, since a dolphin can wait there.
proof fn safe_later_is_safe_now(game: Game, later: Game) {
  require identical(later.forest, game.forest) and later.level == game.level - 1
  require later.level > 0
  claim every square in 0..square_count {
    if is_safe(later, square) { is_safe(game, square) }
  } by {
    forest.can_stay(game.forest.ground, later.level, square, game.forest.river)
  }
}

// The fuller game is the same turn, with more dolphins on the other squares.
spec fn is_same_but_for(fuller: Game, game: Game, others: [Square]) -> Bool {
  identical(fuller.forest, game.forest)
    and fuller.level == game.level
    and pod_to_move(fuller) == pod_to_move(game)
    and fuller.moves == game.moves
    and every each: Dolphin {
      game.dolphins.has(each) == (fuller.dolphins.has(each) and not others.has(each.square))
    }
}

// No dolphin that has yet to move could swim to one of these squares, and be safe there.
spec fn are_out_of_the_way(others: [Square], game: Game) -> Bool {
  every square in others {
    every each in game.dolphins {
      not is_safe(game, square)
        or (any made in game.moves { made.to == each.square })
        or not can_swim(game.forest.ground, game.level, [each.square], square, 4)
    }
  }
}

// The moves that get a pod out when it's alone do so among others that are out of its way.
proof fn same_moves_get_out(game: Game, fuller: Game, others: [Square]) {
  require is_same_but_for(fuller, game, others), are_out_of_the_way(others, game)
  claim if can_all_get_out(game, []) { can_all_get_out(fuller, others) }
  decreases 3 - game.moves.size

  only_safe_moves_help(game)
  prove every move: Move {
    if is_legal(game, move) and can_all_get_out(after_move(game, move), []) {
      can_all_get_out(fuller, others)
    }
  } by {
    prove not others.has(move.from) and not others.has(move.to)
    prove is_legal(fuller, move)
    moves_one_dolphin(game, move)
    moves_one_dolphin(fuller, move)
    same_moves_get_out(after_move(game, move), after_move(fuller, move), others)
  }
}

proof fn moves_one_dolphin(game: Game, move: Move) {
  require is_legal(game, move)
  claim every each: Dolphin {
    after_move(game, move).dolphins.has(each)
      == if each.square == move.to {
        each.pod == pod_to_move(game)
      } else {
        each.square != move.from and game.dolphins.has(each)
      }
  }
}
