// Puts what happens in a game into words.
import ./computer { Purpose }
import ./fishery { Award }
import ./game {
  Drop, Game, InDanger, Move, Refusal, Risk, is_leader, moves_per_turn, savable_squares, score_of,
  stuck_squares, swim_range,
}
import ./grid { Square }
import ./majority { Pod, max_pods }
import ./referee { Action, Foul, Question }
import ./view { pod_name, pool_name }

pub fn refusal(reason: Refusal) -> Text {
  match reason {
    :game_over => "The game is over."
    :no_moves_left => "You've made your {moves_per_turn} moves. Type done or undo."
    :not_your_dolphin => "You have no dolphin on that square."
    :already_moved => "That dolphin has already moved in this turn."
    :occupied => "A dolphin is already there."
    :dry_land => "That's dry land."
    :out_of_range => "That isn't within {swim_range} steps over water and mud."
  }
}

pub fn line_refusal(pod: Pod, foul: Foul) -> List<Text> {
  why = match foul {
    :game_over => refusal(:game_over)
    :out_of_turn => "It's {pod_name(pod)}'s turn."
    :too_many_moves(_, _) => "That's more than {moves_per_turn} moves in a turn."
    :refused_move(move, cause) => "{move.text()}: {refusal(cause)}"
  }

  [why, "Nothing on that line was played."]
}

// Some line names this risk and its squares.
pub spec fn names_risk(lines: [Text], risk: Risk) -> Bool { lines.has(risk_line(risk)) }

pub spec fn ends_with_question(lines: [Text], action: Action) -> Bool {
  lines.last() is some(line) and match action {
    :swim(_) => line == "Swim there anyway? (yes or no)"
    :end_turn => line == "End your turn anyway? (yes or no)"
    :line(_) => line == "Play that line anyway? (yes or no)"
  }
}

pub fn warning(asked: Question) -> List<Text> {
  claim every risk in asked.risks { names_risk(result, risk) }
  claim ends_with_question(result, asked.action)

  question = match asked.action {
    :swim(_) => "Swim there anyway? (yes or no)"
    :end_turn => "End your turn anyway? (yes or no)"
    :line(_) => "Play that line anyway? (yes or no)"
  }

  asked.risks.map(risk => risk_line(risk)) + [question]
}

pub const not_understood: Text = "I don't understand that. Type help for the commands."
pub const answer_first: Text = "That line wasn't played. Answer yes or no first."

fn risk_line(risk: Risk) -> Text {
  claim if risk is :in_danger(square, :stranded) {
    result == "Warning: the next drop would strand a dolphin on {grid.name(square)}."
  }

  claim if risk is :too_many(squares) {
    result
      == "Warning: {squares.size} dolphins would have to move in your next turn, "
        + "and only 3 can: {square_list(squares)}."
  }

  claim if risk is :in_the_way(squares) {
    result
      == "Warning: your own dolphins would be in the way, "
        + "so these couldn't all get out in your next turn: {square_list(squares)}."
  }

  match risk {
    :in_danger(square, :stranded) =>
      "Warning: the next drop would strand a dolphin on {grid.name(square)}."
    :in_danger(square, :trapped) =>
      "Warning: the next drop would leave a dolphin on {grid.name(square)} too far in to get out."
    :too_many(squares) => "Warning: {squares.size} dolphins would have to move in your next turn, "
      + "and only {moves_per_turn} can: {square_list(squares)}."
    :in_the_way(squares) => "Warning: your own dolphins would be in the way, "
      + "so these couldn't all get out in your next turn: {square_list(squares)}."
  }
}

pub fn swim(pod: Pod, move: Move) -> Text {
  "{pod_name(pod)} swims {grid.name(move.from)} to {grid.name(move.to)}"
}

pub fn wait(pod: Pod) -> Text { "{pod_name(pod)} waits." }

// Words the moves that the computer has chosen and not yet made, each with its reason.
pub fn planned_swims(game: Game, moves: [Move]) -> List<Text> {
  moves.map(move => planned_swim(game, move, computer.purpose(game, moves, move)))
}

fn planned_swim(game: Game, move: Move, purpose: Purpose?) -> Text {
  reason = match purpose {
    some(:contest(pool)) => ", for the fish in pool {pool_name(game, pool)}"
    some(:escape) => ", getting out in time"
    some(:approach(pool)) => ", with an eye on pool {pool_name(game, pool)}"
    none => ""
  }

  cost = if game.is_safe(move.to) { "" } else { ", with no way back" }
  "{swim(game.current_pod(), move)}{reason}{cost}."
}

pub fn hint(game: Game) -> List<Text> {
  moves = computer.plan(game)
  if moves.is_empty() { return ["Hint: end your turn."] }
  planned_swims(game, moves).map(line => "Hint: {line}")
}

pub fn drop(event: Drop) -> List<Text> {
  var lines: List<Text> = ["", "The water falls to {event.level}."]
  for each in event.awards { lines.push(award(each)) }
  for dolphin in event.stranded {
    name = pod_name(dolphin.pod)
    article = if "AEIOU".has(name[0]) { "An" } else { "A" }
    lines.push("{article} {name} dolphin is stranded on {grid.name(dolphin.square)}.")
  }

  lines
}

fn award(event: Award) -> Text {
  pods: List<Pod> = List.filled_by(max_pods, pod => pod)
  present = pods.filter(pod => event.sizes[pod] > 0).sorted_by(pod => -event.sizes[pod])
  largest = present.filter(pod => event.sizes[pod] == event.sizes[present[0]])
  share = event.shares[largest[0]]
  rest = event.fish - event.shares.sum()
  contest = present.map(pod => "{pod_name(pod)} {event.sizes[pod]}").join(", ")
  outcome = if largest is [winner] {
    "{pod_name(winner)} takes {share} fish."
  } else if rest == 0 {
    "{pod_list(largest)} take {share} fish each."
  } else {
    "{pod_list(largest)} take {share} fish each, and {rest.with_noun("gets", "get")} away."
  }

  "Pool {grid.name(event.square)} is cut off ({contest}). {outcome}"
}

pub const unfinished: Text = "The game is left unfinished."

pub fn result(game: Game) -> Text {
  claim every pod in 0..game.pod_count {
    if every other in 0..game.pod_count {
      other == pod or score_of(game, other) < score_of(game, pod)
    } {
      result == "{pod_name(pod)} wins."
    }
  }

  claim every pod in 0..game.pod_count {
    if any other in 0..pod { is_leader(game, other) and is_leader(game, pod) } {
      result == "{pod_list(game.leaders())} share the win."
    }
  }

  leaders = game.leaders()
  if leaders is [winner] {
    "{pod_name(winner)} wins."
  } else {
    "{pod_list(leaders)} share the win."
  }
}

// Says who is to move, who follows before the drop, and which dolphins in danger can be saved.
pub fn turn(game: Game) -> List<Text> {
  claim result.size == 1 + min(savable_squares(game).size, 1) + min(stuck_squares(game).size, 1)
  claim if savable_squares(game).size > 0 {
    result[1] == "Move now or be stranded: {square_list(savable_squares(game))}."
  }

  claim if stuck_squares(game).size > 0 {
    result.last() == "In danger, with no safe move: {square_list(stuck_squares(game))}."
  }

  pod = game.current_pod()
  later = game.turn_order()[game.turns_taken + 1..]
  then = if later.is_empty() { "the water falls" } else { pod_list(later) }
  var lines: List<Text> = [
    "{pod_name(pod)} to move, then {then}. Dolphins: {square_list(game.squares_of(pod))}.",
  ]
  InDanger { savable, stuck } = game.in_danger()
  if not savable.is_empty() {
    lines.push("Move now or be stranded: {square_list(savable)}.")
  }

  if not stuck.is_empty() {
    lines.push("In danger, with no safe move: {square_list(stuck)}.")
  }

  lines
}

pub fn prompt(game: Game) -> Text {
  left = moves_per_turn - game.moves.size
  choices = if left == 0 { "done or undo" } else { "FROM TO, done or help" }
  "{pod_name(game.current_pod())}, {left.with_noun("move", "moves")} left. Type {choices}:"
}

// Lists where a dolphin may swim, with the dangerous squares apart.
pub fn destinations(game: Game, from: Square) -> List<Text> {
  squares = game.destinations(from)
  safe = squares.filter(square => game.is_safe(square))
  dangerous = squares.filter(square => not game.is_safe(square))
  ["Safe: {square_list(safe)}.", "Dangerous: {square_list(dangerous)}."]
}

fn square_list(squares: [Square]) -> Text {
  if squares.is_empty() { return "none" }
  squares
    .sorted_by(square => (square % grid.width, square))
    .map(square => grid.name(square))
    .join(" ")
}

fn pod_list(pods: [Pod]) -> Text {
  names = pods.map(pod => pod_name(pod))
  last = names.size - 1
  if last == 0 { names[0] } else { "{names[..last].join(", ")} and {names[last]}" }
}
