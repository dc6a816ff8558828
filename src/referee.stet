// Stands between the players and the game. It holds back a dangerous action until the player agrees
// to it, and lets a player take back the moves of the turn.
import ./game { Danger, Drop, Game, Move, Refusal, danger_on, has_way_to_river, pod_to_move }
import ./grid { Square }

pub type Action = swim(Move) | end_turn
pub type Request = act(Action) | agree | decline | undo

pub data Risk { square: Square, danger: Danger }

pub type Reply =
  | refused(Refusal)
  | warned(Action, List<Risk>)
  | swam(Move)
  | turn_ended(Drop?)
  | declined
  | nothing_asked
  | undone
  | nothing_to_undo

pub type Referee {
  pub readonly game: Game,
  pub readonly held: Action? = none,  // what the last reply warned about
  earlier: List<Game> = [],           // the game before each move of this turn
}

pub fn Referee.new(take game: Game) -> Referee { Referee { game } }

spec fn would_be_stranded(game: Game, square: Square) -> Bool {
  not has_way_to_river(game.forest, game.level - 1, square)
}

// A dolphin that moved in this turn was covered by the warning for its move.
spec fn would_strand_a_dolphin(game: Game, action: Action) -> Bool {
  match action {
    :swim(move) => would_be_stranded(game, move.to)
    :end_turn => any dolphin in game.dolphins {
      dolphin.pod == pod_to_move(game)
        and would_be_stranded(game, dolphin.square)
        and every move in game.moves { move.to != dolphin.square }
    }
  }
}

pub fn Referee.handle(edit self, request: Request) -> Reply {
  // Asking for something that would strand a dolphin never does it, but gets a warning or a
  // refusal.
  claim if request is :act(action) and would_strand_a_dolphin(old @game, action) {
    identical(@game, old @game) and (result is :warned(_, _) | :refused(_))
  }

  // Agreeing does only what the reply just before it warned about.
  claim @held == if result is :warned(action, _) { some(action) } else { none }
  claim if request is :agree and old @held is none { identical(@game, old @game) }
  claim if request is :agree and result is :swam(move) { old @held == :swim(move) }
  claim if request is :agree and result is :turn_ended(_) { old @held == :end_turn }
  claim if result is not :swam(_) | :turn_ended(_) | :undone { identical(@game, old @game) }
  claim if request is :decline { identical(@game, old @game) }

  held = @held.take()
  match request {
    :act(action) => @consider(action)
    :agree => if held is some(action) { @perform(action) } else { :nothing_asked }
    :decline => if held is none { :nothing_asked } else { :declined }
    :undo => {
      @game = @earlier.pop() else return :nothing_to_undo
      :undone
    }
  }
}

fn Referee.consider(edit self, action: Action) -> Reply {
  if action is :swim(move) and @game.refusal(move) is some(refusal) { return :refused(refusal) }
  if @game.is_over() { return :refused(:game_over) }
  found = risks(@game, action)
  if found.is_empty() { return @perform(action) }
  @held = action
  :warned(action, found)
}

// The action puts a dolphin on this square, or leaves one there that it could have moved.
spec fn exposes(game: Game, action: Action, square: Square) -> Bool {
  match action {
    :swim(move) => square == move.to
    :end_turn => (any each in game.dolphins {
      each.pod == pod_to_move(game) and each.square == square
    }) and every move in game.moves { move.to != square }
  }
}

pub spec fn is_risk(game: Game, action: Action, risk: Risk) -> Bool {
  exposes(game, action, risk.square)
    and danger_on(game.forest, game.level, risk.square) == risk.danger
}

pub spec fn are_risks_of(found: [Risk], game: Game, action: Action) -> Bool {
  every risk: Risk { found.has(risk) == is_risk(game, action, risk) }
}

pub fn risks(game: Game, action: Action) -> List<Risk> {
  claim are_risks_of(result, game, action)
  claim if would_strand_a_dolphin(game, action) { result.size > 0 }

  squares: List<Square> = match action {
    :swim(move) => [move.to]
    :end_turn => game.squares_of(game.current_pod()).filter(square => not game.has_moved(square))
  }

  squares.filter_map(square => game.danger(square).map(danger => Risk { square, danger }))
}

fn Referee.perform(edit self, action: Action) -> Reply {
  match action {
    :swim(move) => {
      before = @game
      @game.swim(move) catch refusal { return :refused(refusal) }
      @earlier.push(before)
      :swam(move)
    }
    :end_turn => {
      @earlier.clear()
      :turn_ended(@game.end_turn())
    }
  }
}
