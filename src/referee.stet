// Stands between the players and the game. It holds back a dangerous action until the player agrees
// to it, lets a player take back the moves of the turn, and keeps the turns that have been played.
import ./game {
  Drop, Game, Move, Refusal, Risk, after_move, after_moves, are_legal, continues, has_ended_turn,
  has_swum, is_ending_risk, is_legal, is_move_risk, is_same_turn, legal_moves_stand, moves_per_turn,
  pod_to_move, would_be_stranded, would_leave_one_to_strand,
}
import ./majority { Pod }

// A line is one action, so it's refused, held back or carried out as a whole.
pub type Action = swim(Move) | end_turn | line(Turn)
pub type Request = act(Action) | agree | decline | undo

// A pod's turn, or a part of one, as it's typed on a line or kept in a record.
pub data Turn { pod: Pod, moves: List<Move>, is_ended: Bool }

// An action that's held back until the player says yes or no, and why.
pub data Question { action: Action, risks: List<Risk> }

// Why a turn can't be played. One with too many moves also has a first that isn't allowed. A player
// is told of the number, and a record's message names the move.
pub type Foul =
  | game_over
  | out_of_turn
  | too_many_moves(Move, Refusal)
  | refused_move(Move, Refusal)

pub type Reply =
  | refused(Refusal)
  | line_refused(Foul)
  | warned(Question)
  | swam(Move)
  | turn_ended(Drop?)
  | line_played(Turn, Drop?)  // with just the line's own moves
  | declined
  | nothing_asked
  | undone
  | nothing_to_undo

pub type Referee {
  pub readonly game: Game,
  pub readonly question: Question? = none,  // what the last reply asked
  earlier: List<Game> = [],                 // the game before each move of this turn
  pub readonly ended: List<Turn> = [],
}
  claim if @question is some(asked) {
    is_allowed(@game, asked.action)
      and is_risky(@game, asked.action)
      and are_risks_of(asked.risks, @game, asked.action)
  }

  // Each game that's kept for undo is from this turn, and is one move behind the next.
  claim @earlier.size == @game.moves.size
  claim every i in 1..@earlier.size { is_one_move_on(@earlier[i], @earlier[i - 1]) }
  claim if @earlier.last() is some(previous) { is_one_move_on(@game, previous) }

  // Not even undo can raise the water, or put a fish back in it.
  claim every method { continues(@game, old @game) }

pub fn Referee.new(take game: Game) -> Referee {
  proved require game.moves.is_empty()
  claim identical(result.game, game) and result.question is none

  Referee { game }
}

// Returns the turns that have ended, and then the one in progress if it has any moves.
pub fn Referee.turns(self) -> List<Turn> {
  if @game.moves.is_empty() { return @ended }
  @ended + [Turn { pod: @game.current_pod(), moves: @game.moves, is_ended: false }]
}

spec fn is_one_move_on(after: Game, before: Game) -> Bool {
  after.moves.last() is some(move) and has_swum(after, before, move)
}

pub spec fn is_allowed(game: Game, action: Action) -> Bool {
  match action {
    :swim(move) => is_legal(game, move)
    :end_turn => game.level > 0
    :line(turn) => game.level > 0 and turn.pod == pod_to_move(game) and are_legal(game, turn.moves)
  }
}

// This is the first of the turn's faults.
pub spec fn is_foul_of(foul: Foul, game: Game, turn: Turn) -> Bool {
  if game.level == 0 { return foul is :game_over }
  if turn.pod != pod_to_move(game) { return foul is :out_of_turn }
  if game.moves.size + turn.moves.size > 3 {
    foul is :too_many_moves(move, _) and is_first_illegal(move, game, turn.moves)
  } else {
    foul is :refused_move(move, _) and is_first_illegal(move, game, turn.moves)
  }
}

spec fn is_first_illegal(move: Move, game: Game, moves: [Move]) -> Bool {
  any at in 0..moves.size {
    moves[at] == move
      and are_legal(game, moves[..at])
      and not is_legal(after_moves(game, moves[..at]), move)
  }
}

pub spec fn is_risk(game: Game, action: Action, risk: Risk) -> Bool {
  match action {
    :swim(move) => is_move_risk(game, move, risk)
    :end_turn => is_ending_risk(game, risk)
    :line(turn) => (any move in turn.moves { is_move_risk(game, move, risk) })
      or (turn.is_ended and is_ending_risk(after_moves(game, turn.moves), risk))
  }
}

spec fn are_risks_of(found: [Risk], game: Game, action: Action) -> Bool {
  every risk: Risk { found.has(risk) == is_risk(game, action, risk) }
}

pub spec fn is_risky(game: Game, action: Action) -> Bool {
  any risk: Risk { is_risk(game, action, risk) }
}

spec fn says_done(reply: Reply, action: Action) -> Bool {
  match action {
    :swim(move) => reply == :swam(move)
    :end_turn => reply is :turn_ended(_)
    :line(turn) => reply is :line_played(played, _) and played == turn
  }
}

// The reply that each request gets.
spec fn is_reply_to(reply: Reply, request: Request, game: Game, waiting: Question?) -> Bool {
  match request {
    :act(action) => if not is_allowed(game, action) {
      if action is :line(turn) {
        reply is :line_refused(foul) and is_foul_of(foul, game, turn)
      } else {
        reply is :refused(_)
      }
    } else if is_risky(game, action) {
      reply is :warned(asked) and asked.action == action and are_risks_of(asked.risks, game, action)
    } else {
      says_done(reply, action)
    }
    :agree => if waiting is some(asked) {
      says_done(reply, asked.action)
    } else {
      reply is :nothing_asked
    }
    :decline => if waiting is none { reply is :nothing_asked } else { reply is :declined }
    :undo => if game.moves.is_empty() { reply is :nothing_to_undo } else { reply is :undone }
  }
}

// The game has changed just as the reply says.
spec fn is_as_reported(after: Game, before: Game, reply: Reply) -> Bool {
  match reply {
    :swam(move) => has_swum(after, before, move)
    :turn_ended(drop) => has_ended_turn(after, before, drop)
    :line_played(turn, drop) => has_played(after, before, turn, drop)
    :undone => is_one_move_on(before, after)
    :refused(_) | :line_refused(_) | :warned(_) | :declined | :nothing_asked | :nothing_to_undo =>
      identical(after, before)
  }
}

// The game is as the turn's actions would leave it, one at a time.
pub spec fn has_played(after: Game, before: Game, turn: Turn, drop: Drop?) -> Bool {
  turn.pod == pod_to_move(before)
    and are_legal(before, turn.moves)
    and if turn.is_ended {
      has_ended_turn(after, after_moves(before, turn.moves), drop)
    } else {
      identical(after, after_moves(before, turn.moves)) and drop is none
    }
}

// The turns that have ended gain one if the reply ends it, with the moves of the game and the line.
spec fn is_kept_as_reported(after: [Turn], before: [Turn], game: Game, reply: Reply) -> Bool {
  match reply {
    :turn_ended(_) => adds_turn(after, before, pod_to_move(game), game.moves)
    :line_played(turn, _) if turn.is_ended =>
      adds_turn(after, before, pod_to_move(game), game.moves + turn.moves)
    else => after == before
  }
}

spec fn adds_turn(after: [Turn], before: [Turn], pod: Int, moves: [Move]) -> Bool {
  after.last() is some(turn)
    and after == before + [turn]
    and turn.pod == pod
    and turn.moves == moves
    and turn.is_ended
}

// A dolphin that moved in this turn was covered by the warning for its move.
spec fn would_strand_a_dolphin(game: Game, action: Action) -> Bool {
  match action {
    :swim(move) => would_be_stranded(game, move.to)
    :end_turn => would_leave_one_to_strand(game)
    :line(turn) => (any move in turn.moves { would_be_stranded(game, move.to) })
      or (turn.is_ended and would_leave_one_to_strand(after_moves(game, turn.moves)))
  }
}

// If the reply says that an action was played, it's the one that the question was about.
spec fn plays_only(reply: Reply, asked: Question) -> Bool {
  match reply {
    :swam(move) => asked.action == :swim(move)
    :turn_ended(_) => asked.action == :end_turn
    :line_played(turn, _) => asked.action == :line(turn)
    else => true
  }
}

pub fn Referee.handle(edit self, request: Request) -> Reply {
  // Each request gets its reply, and the game and the ended turns change just as the reply says.
  claim is_reply_to(result, request, old @game, old @question)
  claim is_as_reported(@game, old @game, result)
  claim is_kept_as_reported(@ended, old @ended, old @game, result)

  // A question waits only straight after its warning.
  claim @question == if result is :warned(asked) { some(asked) } else { none }

  // A move by itself does just what it does in a line.
  claim if result is :swam(move) { identical(@game, after_move(old @game, move)) }

  // The rest are harms that must never happen, even if the rules above were wrong. Undo never
  // reaches back past a drop, or into another pod's turn.
  claim if request is :undo { is_same_turn(@game, old @game) }

  // Asking for something that would strand a dolphin never does it, but gets a warning or a
  // refusal.
  claim if request is :act(action) and would_strand_a_dolphin(old @game, action) {
    identical(@game, old @game) and (result is :warned(_) | :refused(_) | :line_refused(_))
  }

  // A yes plays only what was asked about. A no, or a yes to no question, plays nothing.
  claim if request is :agree and old @question is some(asked) {
    plays_only(result, asked)
  } else if request is :agree | :decline {
    identical(@game, old @game)
  }

  waiting = @question.take()
  match request {
    :act(action) => @consider(action)
    :agree => if waiting is some(asked) { @perform(asked.action) } else { :nothing_asked }
    :decline => if waiting is none { :nothing_asked } else { :declined }
    :undo => {
      @game = @earlier.pop() else return :nothing_to_undo
      :undone
    }
  }
}

fn Referee.consider(edit self, action: Action) -> Reply {
  proved require @question is none

  if action is :swim(move) and @game.refusal(move) is some(refusal) { return :refused(refusal) }
  if action is :end_turn and @game.is_over() { return :refused(:game_over) }
  found = match action {
    :swim(move) => @game.move_risks(move)
    :end_turn => @game.ending_risks()
    :line(turn) => try_out(@game, turn) catch foul { return :line_refused(foul) }
  }

  if found.is_empty() { return @perform(action) }
  prove is_risk(@game, action, found[0])
  asked = Question { action, risks: found }
  @question = asked
  :warned(asked)
}

// Makes the turn's moves on a copy of the game, and returns the risks of its actions, in order.
fn try_out(game: Game, turn: Turn) -> List<Risk> {
  claim succeeds == is_allowed(game, :line(turn))
  claim if fails Foul(foul) { is_foul_of(foul, game, turn) }
  claim if succeeds { are_risks_of(result, game, :line(turn)) }
  claim if succeeds and would_strand_a_dolphin(game, :line(turn)) { result.size > 0 }

  if game.is_over() { fail Foul.game_over }
  if turn.pod != game.current_pod() { fail Foul.out_of_turn }
  has_too_many = turn.moves.size > moves_per_turn - game.moves.size
  var trial = copy game, found = List<Risk>()
  for at, move in turn.moves {
    invariant identical(trial, after_moves(game, turn.moves[..at]))
    invariant are_legal(game, turn.moves[..at])

    // Without this, the claim about stranding takes a minute to prove.
    invariant found.size > 0
      or every made in turn.moves[..at] { not would_be_stranded(game, made.to) }
    invariant every risk: Risk {
      found.has(risk) == any made in turn.moves[..at] { is_move_risk(game, made, risk) }
    }

    trial.swim(move) catch reason {
      if has_too_many { fail Foul.too_many_moves(move, reason) }
      fail Foul.refused_move(move, reason)
    }

    found.append(game.move_risks(move))
  }

  if turn.is_ended { found.append(trial.ending_risks()) }
  found
}

fn Referee.perform(edit self, action: Action) -> Reply {
  proved require @question is none and is_allowed(@game, action)
  claim says_done(result, action) and is_as_reported(@game, old @game, result)
  claim is_kept_as_reported(@ended, old @ended, old @game, result)
  claim @question is none

  match action {
    :swim(move) => {
      @swim(move)
      :swam(move)
    }
    :end_turn => :turn_ended(@end_turn())
    :line(turn) => {
      for at, move in turn.moves {
        invariant identical(@game, after_moves(old @game, turn.moves[..at]))

        @swim(move)
      }

      :line_played(turn, if turn.is_ended { @end_turn() } else { none })
    }
  }
}

fn Referee.swim(edit self, move: Move) {
  proved require @question is none and is_legal(@game, move)

  before = @game
  @game.swim(move) catch _ { panic("the move is legal") }
  @earlier.push(before)
}

fn Referee.end_turn(edit self) -> Drop? {
  proved require @question is none and @game.level > 0

  @earlier.clear()
  @ended.push(Turn { pod: @game.current_pod(), moves: @game.moves, is_ended: true })
  @game.end_turn()
}
