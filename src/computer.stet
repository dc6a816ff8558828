// The computer's player. It searches the combinations of moves for the one with the best outlook.
import ./game { Game, Move }
import ./grid { Square }
import ./outlook { Outlook }
import ./splits { Pool }

// A move has to gain at least this much, or dolphins would wander for nothing.
const least_gain = 0.02

data Plan { moves: List<Move>, value: F64 }

// Returns the moves for the rest of the current turn.
pub fn plan(game: Game) -> List<Move> {
  copy best_plan(game, Outlook(game)).moves[game.moves.size..]
}

// A majority can take several dolphins, so a move is followed up even if it gains nothing by
// itself.
fn best_plan(game: Game, outlook: Outlook) -> Plan {
  own = game.squares_of(game.current_pod())
  var best = Plan {
    moves: game.moves,
    value: outlook.value(own) - least_gain * F64(game.moves.size),
  }

  for move in promising_moves(game, outlook, own) {
    var next = copy game
    next.swim(move) catch _ { panic("the game listed this destination") }
    candidate = best_plan(next, outlook)
    if candidate.value > best.value { best = candidate }
  }

  best
}

// For each dolphin: its best square in each pool that the next drop cuts off, and its best
// elsewhere.
fn promising_moves(game: Game, outlook: Outlook, own: [Square]) -> List<Move> {
  var moves = List<Move>(), trial = copy own
  for at, from in own {
    var best = Map<Int?, (F64, Square)>()
    for to in game.destinations(from) {
      trial[at] = to
      value = outlook.value(trial)
      region = outlook.contests.find_where(contest => contest.drops_away == 1 and contest.holds(to))
      if best.get(region) is not some((highest, _)) or value > highest {
        best[region] = (value, to)
      }
    }

    trial[at] = from
    for _, (_, to) in best { moves.push(Move { from, to }) }
  }

  moves
}

pub type Purpose = contest(Pool) | escape | approach(Pool)

// Says what one of the planned moves is for, if there's a short way to put it. Whether it wins any
// fish depends on them all.
pub fn purpose(game: Game, planned: [Move], move: Move) -> Purpose? {
  outlook = Outlook(game)
  contests = outlook.contests
  own = game.squares_of(game.current_pod())
    .map(square => planned.first_where(each => each.from == square)?.to else square)
  if contests.first_where(each => each.drops_away == 1 and each.holds(move.to)) is some(contest)
      and outlook.would_feed(contest, own) {
    return :contest(contest.pool)
  }

  if not game.is_safe(move.from) and game.is_safe(move.to) { return :escape }
  nearer = contests.filter(each => {
    each.drops_away > 1 and each.value_later([move.to]) > each.value_later([move.from])
  })

  target = try nearer.max_by(each => each.value_later([move.to]) - each.value_later([move.from]))
  :approach(target.pool)
}
