// Drives a session and the model side by side. Each step types something, and checks what's printed
// against the model. random_games.tests chooses the steps.
import random { Rng }
import ./drawings { at }
import ./game { Game, Move }
import ./grid
import ./model { Model }
import ./referee { Turn }
import ./session { Player, Session, enter }

pub fn model_of(game: Game) -> Model {
  Model {
    ground: grid.squares.map(square => Int(game.forest.ground[square])),
    fish: grid.squares.flat_map(square => List.filled(game.fishery.in_water[square], Int(square))),
    dolphins: Map.of(game.dolphins, dolphin => (Int(dolphin.square), Int(dolphin.pod))),
    scores: List.filled(game.pod_count, 0),
  }
}

pub const pod_names: List<Text> = ["Rose", "Slate", "Pearl", "Amber"]

pub data Table {
  session: Session,
  players: List<Player>,
  model: Model,
  rng: Rng,
  history: List<Model> = [],  // the model before each move of this turn
  seen: Set<Text> = Set(),    // the kinds of event that have come up
}

// Sets a session beside a model that stands at the same point.
pub fn Table.new(take session: Session, take model: Model, rng: Rng) -> Table {
  players = session.players
  Table { session, players, model, rng }
}

pub fn Table.start(seed: i128, players: [Player]) -> Table {
  game = Game.from_seed(seed, players.size)
  var both = Table(Session(game, players), model_of(game), random.new(seed))
  opening = both.session.start() + both.session.prompt()
  both.follow(events_in(opening), opening)
  both.expect_same_game()
  both
}

// Checks that the reply warns of just those of the squares that the model finds dangerous, and then
// of those to get out, and answers it. Returns the lines that follow once the action goes ahead,
// or none if it's canceled.
pub fn Table.ask(edit self, line: Str, squares: [Int], yes_in_three: Int) -> List<Text>? {
  var expected = List<Text>()
  for square in squares {
    place = grid.name(square)
    if @model.is_cut_off(square) {
      @seen.add(if line == "done" { "left to strand" } else { "swims to strand" })
      expected.push("Warning: the next drop would strand a dolphin on {place}.")
    } else if @model.is_trap(square) {
      @seen.add(if line == "done" { "left in a trap" } else { "swims into a trap" })
      expected.push(
        "Warning: the next drop would leave a dolphin on {place} too far in to get out."
      )
    }
  }

  reply = enter(edit @session, line)
  leaving = if line == "done" { @model.to_get_out() } else { List<Int>() }
  if leaving.size > 3 {
    @seen.add(if expected.is_empty() { "too many to get out" } else { "too many, and others" })
    warning = "Warning: {leaving.size} dolphins would have to move in your next turn, "
      + "and only 3 can: {names_of(leaving)}."
    expect reply[expected.size] == warning
    expected.push(warning)
  } else if leaving.size > 0 and not @model.has_room() {
    @seen.add(if expected.is_empty() { "in the way" } else { "in the way, and others" })
    warning = "Warning: your own dolphins would be in the way, "
      + "so these couldn't all get out in your next turn: {names_of(leaving)}."
    expect reply[expected.size] == warning
    expected.push(warning)
  }

  expect reply.filter(each => each.starts_with("Warning")).sorted() == expected.sorted()
  if expected.is_empty() { return reply }
  expect reply.size == expected.size + 1 and reply[expected.size].ends_with("anyway? (yes or no)")
  if @rng.below(2) == 0 {
    expect enter(edit @session, [line, "done", "", "yes no"][@rng.below(4)])
      == ["That line wasn't played. Answer yes or no first."] + reply
  }

  @expect_same_game()
  if @rng.below(3) < yes_in_three {
    return enter(edit @session, ["yes", "y", " YES "][@rng.below(3)])
  }

  expect enter(edit @session, ["no", "tree"][@rng.below(2)])[0] == "Canceled."
  expect enter(edit @session, "yes")[0] == "There's no question to answer."
  none
}

pub fn Table.type_move(edit self, from: Int, to: Int) {
  line = "{grid.name(from)} {grid.name(to)}"
  if not @model.allows(from, to) {
    reply = enter(edit @session, line).join("\n")
    expect not reply.contains("Warning") and not reply.contains(" swims ")
    return
  }

  lines = @ask(line, [to], 1) else return
  expect lines[0] == "{pod_names[@model.pod()]} swims {grid.name(from)} to {grid.name(to)}."
  @swim_in_model(from, to)
}

fn Table.swim_in_model(edit self, from: Int, to: Int) {
  @history.push(@model)
  @model.swim(from, to)
}

pub fn Table.undo(edit self) {
  reply = enter(edit @session, "undo")[0]
  if @history.pop() is some(earlier) {
    @seen.add(if @history.is_empty() { "undo" } else { "undo of a later move" })
    expect reply == "Your last move is taken back."
    @model = earlier
  } else {
    expect reply == "You haven't moved in this turn."
  }
}

pub fn Table.list_destinations(edit self) {
  from = @rng.choice(@model.unmoved()) else return
  if @model.arrivals.size == 3 { return }
  [safe, dangerous, _] = enter(edit @session, grid.name(from)) else panic("two lists and a prompt")
  for to in 0..grid.square_count {
    lists = [safe, dangerous].map(line => line.trim_suffix(".").words().has(grid.name(to)))
    if @model.allows(from, to) {
      is_dangerous = @model.is_dangerous(to)
      expect lists == [not is_dangerous, is_dangerous]
    } else {
      expect lists == [false, false]
    }
  }
}

pub fn names_of(squares: [Int]) -> Text { squares.map(square => grid.name(square)).join(" ") }

// Takes a board's lines off the events, and checks what they say of the dolphins in danger.
fn Table.expect_board(edit self, edit events: Deque<Text>) {
  expect events.pop_front() is some(line) and line.starts_with("{pod_names[@model.pod()]} to move")
  in_danger = @model.own().filter(square => @model.is_dangerous(square))
  savable = in_danger.filter(square => @model.can_save(square))
  stuck = in_danger.filter(square => not savable.has(square))
  if not savable.is_empty() {
    @seen.add("can be saved")
    expect events.pop_front() == "Move now or be stranded: {names_of(savable)}."
  }

  if not stuck.is_empty() {
    expect events.pop_front() == "In danger, with no safe move: {names_of(stuck)}."
  }

  for square in stuck {
    @seen.add(
      if @model.arrivals.has(square) {
        "moved into danger"
      } else if @model.arrivals.size == 3 {
        "no moves left to save it"
      } else {
        "nowhere safe to go"
      }
    )
  }
}

pub fn Table.ask_for_map(edit self) {
  var events = events_in(enter(edit @session, "map"))
  @expect_board(edit events)
  expect events.is_empty()
}

fn move_in(line: Str) -> (Int, Int) {
  [_, _, from, _, to, ..] = line.words().list() else panic("not a move")
  (at(from), at(to.trim_chars(ascii_set(",."))))
}

// Makes the moves that the computer has worded, and checks what it says of each.
fn follow_plan(edit model: Model, lines: [Text]) {
  for line in lines {
    (from, to) = move_in(line)
    expect model.allows(from, to)
    model.swim(from, to)
  }

  for line in lines {
    (from, to) = move_in(line)
    is_for_fish = model.would_feed(to)
    expect line.contains("for the fish") == is_for_fish
    expect line.contains("getting out in time")
      == (not is_for_fish and model.is_dangerous(from) and not model.is_dangerous(to))
    expect line.contains("with no way back") == model.is_dangerous(to)
  }
}

pub fn Table.ask_for_hint(edit self) {
  var trial = copy @model
  hints = enter(edit @session, "hint").filter(line => line.contains(" swims "))
  follow_plan(edit trial, hints.map(line => copy line.trim_prefix("Hint: ")))
}

pub fn Table.end_turn(edit self) {
  if @ask("done", @model.unmoved(), 2) is some(lines) { @expect_turn_to_end(lines) }
}

// Ends the model's turn too, and checks all that the session printed from there on.
fn Table.expect_turn_to_end(edit self, lines: [Text]) {
  @history.clear()
  var events = events_in(lines)
  @end_model_turn(edit events)
  @follow(events, lines)
}

// Picks out the lines that say what a pod or the water did, and those that end a board.
fn events_in(lines: [Text]) -> Deque<Text> {
  Deque.of(lines.filter(line => {
    [" swims ", " waits.", "The water falls", " is stranded "].any(words => line.contains(words))
      or [" to move, ", "Move now", "In danger"].any(words => line.contains(words))
  }))
}

fn Table.end_model_turn(edit self, edit events: Deque<Text>) {
  before = @model
  @model.end_turn()
  if @model.level == before.level { return }
  expect events.pop_front() == "The water falls to {@model.level}."
  var lost = List<Text>()
  for square, pod in before.dolphins {
    if not @model.dolphins.has(square) {
      whose = ["A Rose", "A Slate", "A Pearl", "An Amber"][pod]
      lost.push("{whose} dolphin is stranded on {grid.name(square)}.")
    }
  }

  expect lost.filter_map(_ => events.pop_front()).sorted() == lost.sorted()
}

// Replays on the model the turns that the session took by itself, from what it printed of them.
fn Table.follow(edit self, take events: Deque<Text>, lines: [Text]) {
  while @model.level > 0 {
    name = pod_names[@model.pod()]
    if @players[@model.pod()] is :computer {
      if not @players.has(:human) and @model.turn == 0 { @expect_board(edit events) }
      var plan = List<Text>()
      while events.first() is some(line) and line.starts_with("{name} swims ") {
        @seen.add("the computer swims")
        plan.push(line)
        events.pop_front()
      }

      follow_plan(edit @model, plan)
    } else if @model.is_passed_over() {
      @seen.add(if @model.unmoved().is_empty() { "no dolphins left" } else { "all safe" })
    } else {
      @expect_board(edit events)
      break
    }

    if @model.arrivals.is_empty() { expect events.pop_front() == "{name} waits." }
    @end_model_turn(edit events)
  }

  expect events.is_empty()
  @expect_standings(lines)
}

// Checks the last scores that were printed, and the winner or the prompt that follows them.
fn Table.expect_standings(edit self, lines: [Text]) {
  printed = lines.filter(line => line.ends_with(" stranded)")).last_items(@players.size)
  expect printed.map(line => line.words().list()[..2].join(" "))
    == List.filled_by(@players.size, pod => "{pod_names[pod]} {@model.scores[pod]}")
  last = lines[lines.size - 1]
  if @model.level > 0 {
    expect last.starts_with("{pod_names[@model.pod()]}, 3 moves left.")
    return
  }

  winners = pod_names.filter(name => last.contains(name))
  for pod, name in pod_names {
    expect winners.has(name) == (@model.scores.get(pod) == @model.scores.max())
  }

  expect last.ends_with(if winners.size == 1 { " wins." } else { " share the win." })
}

pub fn Table.expect_same_game(self) {
  game = @session.referee.game
  actual = model_of(game)
  expect game.level == @model.level and game.current_pod() == @model.pod()
  expect game.moves.map(move => Int(move.to)) == @model.arrivals
  expect actual.dolphins == @model.dolphins
  expect actual.fish == @model.fish
  expect List.filled_by(game.pod_count, pod => game.score(pod)) == @model.scores
}

// Returns how the model refuses a line, if it does. A move gets the words that it would by itself.
fn Table.refusal_of(edit self, pod: Int, moves: [Move]) -> Text? {
  if pod != @model.pod() {
    @seen.add("another pod")
    return "It's {pod_names[@model.pod()]}'s turn."
  }

  if @model.arrivals.size + moves.size > 3 {
    @seen.add("too many moves")
    return "That's more than 3 moves in a turn."
  }

  var trial = copy @model, session = copy @session
  for move in moves {
    line = names_of([move.from, move.to])
    reply = session.answer_and_agree(line).0
    if not trial.allows(move.from, move.to) {
      @seen.add(if trial == @model { "a bad first move" } else { "a bad later move" })
      return "{line}: {reply[0]}"
    }

    trial.swim(move.from, move.to)
  }

  none
}

// Says yes to any warning. Returns the reply, and the warnings that came before it.
fn Session.answer_and_agree(edit self, line: Str) -> (List<Text>, List<Text>) {
  reply = enter(edit self, line)
  if @referee.question is none { return (reply, []) }
  (enter(edit self, "yes"), copy reply[..reply.size - 1])
}

// Types the actions on one line, and compares that with a second session that gets one at a time.
fn Table.expect_same_as_one_at_a_time(edit self, line: Str, actions: [Text]) -> List<Text>? {
  before = @session
  var twin = copy @session, said = List<Text>(), warnings = List<Text>()
  for action in actions {
    (reply, warned) = twin.answer_and_agree(action)
    _ = said.pop()  // Only the last prompt is kept.
    said.append(reply)
    warnings.append(warned)
  }

  var reply = enter(edit @session, line)
  if not warnings.is_empty() {
    @seen.add(if warnings.size == 1 { "a warning" } else { "several warnings" })
    expect reply == warnings + ["Play that line anyway? (yes or no)"]
    expect @session.referee.game == before.referee.game
    if @rng.below(2) == 0 {
      expect enter(edit @session, "no")[0] == "Canceled." and @session == before
      return none
    }

    reply = enter(edit @session, "yes")
  }

  expect reply == said and @session == twin
  reply
}

// Types a turn on one line, and checks how it's refused or played.
pub fn Table.type_turn(edit self, turn: Turn, has_name: Bool) {
  var actions = turn.moves.map(move => names_of([move.from, move.to]))
  if turn.is_ended { actions.push("done") }
  line = (if has_name { "{pod_names[turn.pod]}: " } else { "" }) + actions.join(", ")
  if @refusal_of(turn.pod, turn.moves) is some(why) {
    before = @session
    expect enter(edit @session, line) == [why, "Nothing on that line was played."] + before.prompt()
    expect @session == before
    return
  }

  lines = @expect_same_as_one_at_a_time(line, actions) else return
  if not @history.is_empty() { @seen.add("after earlier moves") }
  for move in turn.moves { @swim_in_model(move.from, move.to) }
  if turn.is_ended { @expect_turn_to_end(lines[turn.moves.size..]) }
}
