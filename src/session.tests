import random { Rng }
import ./drawings { at, drawn, fish_on, game_on, lagoon_game }
import ./model { Model }
import ./record

// Types a line, and returns all that's printed before the next is read.
fn Session.enter(edit self, line: Str) -> List<Text> { @answer(line).lines + @prompt() }

fn Session.say(edit self, line: Str) -> Text { @enter(line).join("\n") }

// It's Slate's turn, and the lagoon has just been cut off with nobody in it.
fn after_first_drop() -> Session {
  var session = Session(lagoon_game(["a1", "c1"]), [:human, :human])
  for _ in 0..2 { _ = session.enter("done") }
  session
}

test "a raid is warned of, agreed to, paid and punished" {
  var session = after_first_drop()
  expect session.say("c1 e1")
    == "Warning: the next drop would strand a dolphin on e1.\nSwim there anyway? (yes or no)"
  expect session.say("yes")
    == "Slate swims c1 to e1.\nSlate, 2 moves left. Type FROM TO, done or help:"
  _ = session.enter("done")
  expect session.enter("done").first_items(4) == [
    "",
    "The water falls to 6.",
    "Pool e1 is cut off (Slate 1). Slate takes 7 fish.",
    "A Slate dolphin is stranded on e1.",
  ]
}

test "a square whose only ways out are traps isn't called safe" {
  var session = Session(Game.from_seed(581, 2), [:human, :human])
  for line in ["d7 c9", "done", "done", "done"] { _ = session.enter(line) }
  expect session.enter("c9")[1] == "Dangerous: b8 c5 d8 e9 e10."
  expect session.enter("c9 e10")[0]
    == "Warning: the next drop would leave a dolphin on e10 too far in to get out."
}

test "only a yes straight after a warning makes the move" {
  var session = after_first_drop()
  _ = session.enter("c1 e1")
  expect session.enter(each("no", "map", "undo", "c1", "hint", "help", "save x"))[0] == "Canceled."
  expect session.enter("yes")[0] == "There's no question to answer."
  expect session.referee.game.squares_of(1) == [at("c1")]
}

test "any action, blank line or mistake leaves a question waiting, and asks it again" {
  var session = after_first_drop()
  warning = session.enter(each("c1 e1", "c1 e1, done"))
  before = session
  line = each("c1 a1", "c1 d3", "c1 e1", "done", "c1 b1, done", "Rose: done", "", "yess", "map 9")
  expect session.enter(line) == ["That line wasn't played. Answer yes or no first."] + warning
  expect session == before
  expect session.enter("yes")[0] == "Slate swims c1 to e1."
}

test "questions and mistakes leave the game as it was" {
  var session = after_first_drop()
  (line, reply) = each(
    ("a1", "You have no dolphin on that square."),
    ("c1", "Safe: a2 a3 b1 b2 b3 b4 c2 c3 c4 d4."),
    ("c1 d3", "That's dry land."),
    ("map 8", "The water is already below 8."),
    ("hint", "Hint: Slate swims c1 to e1, for the fish in pool e1, with no way back."),
    ("tree", "The water at 7"),
    ("undo", "You haven't moved in this turn."),
    ("splash", "I don't understand that. Type help for the commands."),
  )
  before = session.say("map")
  expect session.enter(line)[0] == reply
  expect session.say("map") == before
}

test "only save names a file, even when it cancels a question" {
  var session = after_first_drop()
  expect session.answer(each("map", "save", "c1 b1")).save_as is none
  expect session.answer("save Game") == Answer { lines: [], save_as: "Game" }
  _ = session.answer("undo")
  _ = session.answer("c1 e1")
  expect session.answer("save Game") == Answer { lines: ["Canceled."], save_as: "Game" }
}

test "no line upsets the session" (lines: List<Text>) {
  var session = after_first_drop()
  for line in lines {
    if not session.is_finished() { expect not session.enter(line).is_empty() }
  }
}

test "the computer moves between a person's turns, and says why" {
  var session = Session(lagoon_game(["a1", "c1"]), [:human, :computer])
  expect session.enter("done").first_items(7) == [
    "",
    "Slate swims c1 to e1, for the fish in pool e1.",
    "",
    "The water falls to 7.",
    "Pool e1 is cut off (Slate 1). Slate takes 7 fish.",
    "",
    "Slate swims e1 to c1, getting out in time.",
  ]
  expect session.enter("undo")[0] == "You haven't moved in this turn."
}

test "the last round asks only while there's a dolphin to save" {
  var game = lagoon_game(["a1", "c3"])
  while game.level > 2 { _ = game.end_turn() }
  var session = Session(game, [:human, :human])
  _ = session.enter("done")
  reply = session.enter("done")
  expect reply.has("Move now or be stranded: c3.")
  _ = session.enter("c3 b3")
  expect session.enter("done").first_items(2) == ["", "Rose waits."]
  expect session.is_finished()
}

test "a pod that's safe still gets its last turn, and can win by blocking a rival's way out" {
  var game = game_on(drawn(["02111", "0"]), ["e1", "a2"], fish_on([("e1", 2)]))
  while game.level > 2 { _ = game.end_turn() }
  var session = Session(game, [:human, :human])
  _ = session.enter("done")
  expect session.enter("done").last() == "Slate, 3 moves left. Type FROM TO, done or help:"
  for line in ["a2 a1", "done", "done"] { _ = session.enter(line) }
  expect session.enter("yes").last() == "Slate wins."
}

test "a pod with no dolphins left is passed over" {
  var session = Session(lagoon_game(["", "a1"]), [:human, :human])
  lines = session.start() + session.prompt()
  expect lines.has("Rose waits.")
  expect lines.last() == "Slate, 3 moves left. Type FROM TO, done or help:"
}

fn model_of(game: Game) -> Model {
  Model {
    ground: grid.squares.map(square => Int(game.forest.ground[square])),
    fish: grid.squares.flat_map(square => List.filled(game.fishery.in_water[square], Int(square))),
    dolphins: Map.of(game.dolphins, dolphin => (Int(dolphin.square), Int(dolphin.pod))),
    scores: List.filled(game.pod_count, 0),
  }
}

const pod_names: List<Text> = ["Rose", "Slate", "Pearl", "Amber"]

// A session and the model, side by side.
type Table {
  session: Session,
  players: List<Player>,
  model: Model,
  rng: Rng,
  history: List<Model> = [],  // the model before each move of this turn
  seen: Set<Text> = Set(),    // the kinds of event that have come up
}

// Checks that the reply warns of just those of the squares that the model finds dangerous, and then
// of those to get out, and answers it. Returns the lines that follow once the action goes ahead,
// or none if it's canceled.
fn Table.ask(edit self, line: Str, squares: [Int], yes_in_three: Int) -> List<Text>? {
  var expected = List<Text>()
  for square in squares {
    place = grid.name(square)
    if @model.is_cut_off(square) {
      @seen.add(if line == "done" { "left to strand" } else { "swims to strand" })
      expected.push("Warning: the next drop would strand a dolphin on {place}.")
    } else if @model.is_trap(square) {
      @seen.add(if line == "done" { "left in a trap" } else { "swims into a trap" })
      expected.push(
        "Warning: the next drop would leave a dolphin on {place} too far in to get out."
      )
    }
  }

  reply = @session.enter(line)
  leaving = if line == "done" { @model.to_get_out() } else { List<Int>() }
  if leaving.size > 3 {
    @seen.add(if expected.is_empty() { "too many to get out" } else { "too many, and others" })
    warning = "Warning: {leaving.size} dolphins would have to move in your next turn, "
      + "and only 3 can: {names_of(leaving)}."
    expect reply[expected.size] == warning
    expected.push(warning)
  } else if leaving.size > 0 and not @model.has_room() {
    @seen.add(if expected.is_empty() { "in the way" } else { "in the way, and others" })
    warning = "Warning: your own dolphins would be in the way, "
      + "so these couldn't all get out in your next turn: {names_of(leaving)}."
    expect reply[expected.size] == warning
    expected.push(warning)
  }

  expect reply.filter(each => each.starts_with("Warning")).sorted() == expected.sorted()
  if expected.is_empty() { return reply }
  expect reply.size == expected.size + 1 and reply[expected.size].ends_with("anyway? (yes or no)")
  if @rng.below(2) == 0 {
    expect @session.enter([line, "done", "", "yes no"][@rng.below(4)])
      == ["That line wasn't played. Answer yes or no first."] + reply
  }

  @expect_same_game()
  if @rng.below(3) < yes_in_three { return @session.enter(["yes", "y", " YES "][@rng.below(3)]) }
  expect @session.enter(["no", "tree"][@rng.below(2)])[0] == "Canceled."
  expect @session.enter("yes")[0] == "There's no question to answer."
  none
}

// Types a move that may well be illegal, and checks the reply against the model.
fn Table.try_move(edit self) {
  from = @rng.choice(@model.dolphins.keys()) else return
  to = from + @rng.between(-3, 3) * grid.width + @rng.between(-3, 3)
  if 0 <= to < grid.square_count { @type_move(from, to) }
}

// Random typing seldom leaves four dolphins to get out at once. This aims at it, in every other
// round, by swimming to safe squares that will be dangerous when that round comes.
fn Table.dare(edit self) {
  later = Model { ..@model, level: max(@model.level - 1 - @model.level % 2, 0) }
  for from in @model.unmoved().sorted_by(square => not @model.is_dangerous(square)) {
    is_placed = later.is_dangerous(from) and not @model.is_dangerous(from)
    if is_placed or @rng.below(6) == 0 { continue }
    game = @session.referee.game
    var squares = game.destinations(from).filter(to => game.is_safe(to))
    @rng.shuffle(edit squares)
    if squares.first_where(to => later.is_dangerous(to)) is some(to) { @type_move(from, to) }
  }
}

fn Table.type_move(edit self, from: Int, to: Int) {
  line = "{grid.name(from)} {grid.name(to)}"
  if not @model.allows(from, to) {
    reply = @session.say(line)
    expect not reply.contains("Warning") and not reply.contains(" swims ")
    return
  }

  lines = @ask(line, [to], 1) else return
  expect lines[0] == "{pod_names[@model.pod()]} swims {grid.name(from)} to {grid.name(to)}."
  @swim_in_model(from, to)
}

fn Table.swim_in_model(edit self, from: Int, to: Int) {
  @history.push(@model)
  @model.swim(from, to)
}

fn Table.undo(edit self) {
  reply = @session.enter("undo")[0]
  if @history.pop() is some(earlier) {
    @seen.add(if @history.is_empty() { "undo" } else { "undo of a later move" })
    expect reply == "Your last move is taken back."
    @model = earlier
  } else {
    expect reply == "You haven't moved in this turn."
  }
}

fn Table.list_destinations(edit self) {
  from = @rng.choice(@model.unmoved()) else return
  if @model.arrivals.size == 3 { return }
  [safe, dangerous, _] = @session.enter(grid.name(from)) else panic("two lists and a prompt")
  for to in 0..grid.square_count {
    lists = [safe, dangerous].map(line => line.trim_suffix(".").words().has(grid.name(to)))
    if @model.allows(from, to) {
      is_dangerous = @model.is_dangerous(to)
      expect lists == [not is_dangerous, is_dangerous]
    } else {
      expect lists == [false, false]
    }
  }
}

fn names_of(squares: [Int]) -> Text { squares.map(square => grid.name(square)).join(" ") }

// Takes a board's lines off the events, and checks what they say of the dolphins in danger.
fn Table.expect_board(edit self, edit events: Deque<Text>) {
  expect events.pop_front() is some(line) and line.starts_with("{pod_names[@model.pod()]} to move")
  in_danger = @model.own().filter(square => @model.is_dangerous(square))
  savable = in_danger.filter(square => @model.can_save(square))
  stuck = in_danger.filter(square => not savable.has(square))
  if not savable.is_empty() {
    @seen.add("can be saved")
    expect events.pop_front() == "Move now or be stranded: {names_of(savable)}."
  }

  if not stuck.is_empty() {
    expect events.pop_front() == "In danger, with no safe move: {names_of(stuck)}."
  }

  for square in stuck {
    @seen.add(
      if @model.arrivals.has(square) {
        "moved into danger"
      } else if @model.arrivals.size == 3 {
        "no moves left to save it"
      } else {
        "nowhere safe to go"
      }
    )
  }
}

fn Table.ask_for_map(edit self) {
  var events = events_in(@session.enter("map"))
  @expect_board(edit events)
  expect events.is_empty()
}

fn move_in(line: Str) -> (Int, Int) {
  [_, _, from, _, to, ..] = line.words().list() else panic("not a move")
  (at(from), at(to.trim_chars(ascii_set(",."))))
}

// Makes the moves that the computer has worded, and checks what it says of each.
fn follow_plan(edit model: Model, lines: [Text]) {
  for line in lines {
    (from, to) = move_in(line)
    expect model.allows(from, to)
    model.swim(from, to)
  }

  for line in lines {
    (from, to) = move_in(line)
    is_for_fish = model.would_feed(to)
    expect line.contains("for the fish") == is_for_fish
    expect line.contains("getting out in time")
      == (not is_for_fish and model.is_dangerous(from) and not model.is_dangerous(to))
    expect line.contains("with no way back") == model.is_dangerous(to)
  }
}

fn Table.ask_for_hint(edit self) {
  var trial = copy @model
  hints = @session.enter("hint").filter(line => line.contains(" swims "))
  follow_plan(edit trial, hints.map(line => copy line.trim_prefix("Hint: ")))
}

fn Table.end_turn(edit self) {
  if @ask("done", @model.unmoved(), 2) is some(lines) { @expect_turn_to_end(lines) }
}

// Ends the model's turn too, and checks all that the session printed from there on.
fn Table.expect_turn_to_end(edit self, lines: [Text]) {
  @history.clear()
  var events = events_in(lines)
  @end_model_turn(edit events)
  @follow(events, lines)
}

// Picks out the lines that say what a pod or the water did, and those that end a board.
fn events_in(lines: [Text]) -> Deque<Text> {
  Deque.of(lines.filter(line => {
    [" swims ", " waits.", "The water falls", " is stranded "].any(words => line.contains(words))
      or [" to move, ", "Move now", "In danger"].any(words => line.contains(words))
  }))
}

fn Table.end_model_turn(edit self, edit events: Deque<Text>) {
  before = @model
  @model.end_turn()
  if @model.level == before.level { return }
  expect events.pop_front() == "The water falls to {@model.level}."
  var lost = List<Text>()
  for square, pod in before.dolphins {
    if not @model.dolphins.has(square) {
      whose = ["A Rose", "A Slate", "A Pearl", "An Amber"][pod]
      lost.push("{whose} dolphin is stranded on {grid.name(square)}.")
    }
  }

  expect lost.filter_map(_ => events.pop_front()).sorted() == lost.sorted()
}

// Replays on the model the turns that the session took by itself, from what it printed of them.
fn Table.follow(edit self, take events: Deque<Text>, lines: [Text]) {
  while @model.level > 0 {
    name = pod_names[@model.pod()]
    if @players[@model.pod()] is :computer {
      if not @players.has(:human) and @model.turn == 0 { @expect_board(edit events) }
      var plan = List<Text>()
      while events.first() is some(line) and line.starts_with("{name} swims ") {
        @seen.add("the computer swims")
        plan.push(line)
        events.pop_front()
      }

      follow_plan(edit @model, plan)
    } else if @model.is_passed_over() {
      @seen.add(if @model.unmoved().is_empty() { "no dolphins left" } else { "all safe" })
    } else {
      @expect_board(edit events)
      break
    }

    if @model.arrivals.is_empty() { expect events.pop_front() == "{name} waits." }
    @end_model_turn(edit events)
  }

  expect events.is_empty()
  @expect_standings(lines)
}

// Checks the last scores that were printed, and the winner or the prompt that follows them.
fn Table.expect_standings(edit self, lines: [Text]) {
  printed = lines.filter(line => line.ends_with(" stranded)")).last_items(@players.size)
  expect printed.map(line => line.words().list()[..2].join(" "))
    == List.filled_by(@players.size, pod => "{pod_names[pod]} {@model.scores[pod]}")
  last = lines[lines.size - 1]
  if @model.level > 0 {
    expect last.starts_with("{pod_names[@model.pod()]}, 3 moves left.")
    return
  }

  winners = pod_names.filter(name => last.contains(name))
  for pod, name in pod_names {
    expect winners.has(name) == (@model.scores.get(pod) == @model.scores.max())
  }

  expect last.ends_with(if winners.size == 1 { " wins." } else { " share the win." })
}

fn Table.expect_same_game(self) {
  game = @session.referee.game
  actual = model_of(game)
  expect game.level == @model.level and game.current_pod() == @model.pod()
  expect game.moves.map(move => Int(move.to)) == @model.arrivals
  expect actual.dolphins == @model.dolphins
  expect actual.fish == @model.fish
  expect List.filled_by(game.pod_count, pod => game.score(pod)) == @model.scores
}

fn Table.type_at_random(edit self) {
  for attempt in 0..40 {
    if attempt == 10 { @ask_for_hint() }  // By now, some turns have a move and some don't.
    if attempt % 20 == 19 { @ask_for_map() }
    if @rng.below(20) == 0 { @undo() } else { @try_move() }
    @expect_same_game()
  }
}

fn Table.start(seed: i128, players: [Player]) -> Table {
  game = Game.from_seed(seed, players.size)
  var both = Table {
    model: model_of(game),
    session: Session(game, players),
    players,
    rng: random.new(seed),
  }

  opening = both.session.start() + both.session.prompt()
  both.follow(events_in(opening), opening)
  both.expect_same_game()
  both
}

// Plays a whole game by random typing, and returns the kinds of event that came up.
fn play_against_model(seed: i128, players: [Player], is_daring: Bool = false) -> Set<Text> {
  var both = Table.start(seed, players)
  while not both.session.is_finished() {
    both.list_destinations()
    if is_daring { both.dare() } else { both.type_at_random() }
    both.end_turn()
    both.expect_same_game()
  }

  expect both.model.level == 0
  both.seen
}

test "whole games of random typing match the model" {
  set_time_limit(120s)
  var seen = Set<Text>()
  for seed in 0..24 {
    seen.add_all(play_against_model(seed, List.filled(2 + seed % 3, Player.human)))
  }

  // A kind of event that never came up would be untested.
  expect seen.keys().sorted() == [
    "all safe",
    "can be saved",
    "left in a trap",
    "left to strand",
    "moved into danger",
    "no dolphins left",
    "no moves left to save it",
    "nowhere safe to go",
    "swims into a trap",
    "swims to strand",
    "undo",
    "undo of a later move",
  ]
}

test "games that leave many dolphins to get out match the model" {
  set_time_limit(120s)
  var seen = Set<Text>()
  for seed in 0..24 {
    seen.add_all(play_against_model(seed, List.filled(2 + seed % 3, Player.human), is_daring: true))
  }

  expect seen.has("too many to get out") and seen.has("too many, and others")
}

// Five of Rose's dolphins in a narrow creek of random heights, where they often need the same
// squares.
fn crowded_creek(edit rng: Rng) -> Game {
  var rows: List<Text> = ["0", "9"]
  for _ in 0..9 {
    rows[0].add("{rng.between(5, 8)}")
    rows[1].add(if rng.below(4) == 0 { "{rng.between(5, 8)}" } else { "9" })
  }

  forest = drawn([rows[0], rows[1]])
  var squares = grid.squares.filter(square => forest.reaches_river(8, square))
  rng.shuffle(edit squares)
  game_on(forest, [names_of(squares[..5].map(square => Int(square))), grid.name(squares[5])])
}

test "dolphins in a crowded creek are warned of as the model says" {
  set_time_limit(120s)
  var rng = random.new(0), seen = Set<Text>()
  for _ in 0..200 {
    game = crowded_creek(edit rng)
    players: List<Player> = [:human, :human]
    var both = Table { model: model_of(game), session: Session(game, players), players, rng }
    _ = both.ask("done", both.model.unmoved(), 0)
    seen.add_all(both.seen)
  }

  expect seen.has("in the way") and seen.has("in the way, and others")
}

test "the computer keeps to the model's rules, in every seat of every table" {
  set_time_limit(120s)
  pod_count = each(2, 3, 4)
  computers = each(1..1 << pod_count)
  players = List.filled_by(pod_count, pod => {
    if (computers >> pod) % 2 == 1 { Player.computer } else { Player.human }
  })

  expect play_against_model(100 * pod_count + computers, players).has("the computer swims")
}

type Seats = List<Player> where 2 <= it.size <= 4

test "a game on any map matches the model" (seed: u64, players: Seats) {
  set_time_limit(120s)
  _ = play_against_model(seed, players)
}

// Makes up some moves, which are mostly allowed, and now and then too many.
fn Table.any_moves(edit self) -> List<Move> {
  var game = copy @session.referee.game, moves = List<Move>()
  for _ in 0..@rng.below(5) {
    from = @rng.choice(game.squares_of(game.current_pod())) else break
    squares = if @rng.below(8) == 0 { grid.squares } else { game.destinations(from) }
    move = Move { from, to: @rng.choice(squares) else from }
    moves.push(move)
    _ = game.swim(move) catch _ {}
  }

  moves
}

// Returns how the model refuses a line, if it does. A move gets the words that it would by itself.
fn Table.refusal_of(edit self, pod: Int, moves: [Move]) -> Text? {
  if pod != @model.pod() {
    @seen.add("another pod")
    return "It's {pod_names[@model.pod()]}'s turn."
  }

  if @model.arrivals.size + moves.size > 3 {
    @seen.add("too many moves")
    return "That's more than 3 moves in a turn."
  }

  var trial = copy @model, session = copy @session
  for move in moves {
    line = names_of([move.from, move.to])
    reply = session.answer_and_agree(line).0
    if not trial.allows(move.from, move.to) {
      @seen.add(if trial == @model { "a bad first move" } else { "a bad later move" })
      return "{line}: {reply[0]}"
    }

    trial.swim(move.from, move.to)
  }

  none
}

// Says yes to any warning. Returns the reply, and the warnings that came before it.
fn Session.answer_and_agree(edit self, line: Str) -> (List<Text>, List<Text>) {
  reply = @enter(line)
  if @referee.question is none { return (reply, []) }
  (@enter("yes"), copy reply[..reply.size - 1])
}

// Types the actions on one line, and compares that with a second session that gets one at a time.
fn Table.expect_same_as_one_at_a_time(edit self, line: Str, actions: [Text]) -> List<Text>? {
  before = @session
  var twin = copy @session, said = List<Text>(), warnings = List<Text>()
  for action in actions {
    (reply, warned) = twin.answer_and_agree(action)
    _ = said.pop()  // Only the last prompt is kept.
    said.append(reply)
    warnings.append(warned)
  }

  var reply = @session.enter(line)
  if not warnings.is_empty() {
    @seen.add(if warnings.size == 1 { "a warning" } else { "several warnings" })
    expect reply == warnings + ["Play that line anyway? (yes or no)"]
    expect @session.referee.game == before.referee.game
    if @rng.below(2) == 0 {
      expect @session.enter("no")[0] == "Canceled." and @session == before
      return none
    }

    reply = @session.enter("yes")
  }

  expect reply == said and @session == twin
  reply
}

fn Table.type_a_line(edit self) {
  moves = @any_moves()
  is_ended = moves.is_empty() or @rng.below(3) == 0
  var actions = moves.map(move => names_of([move.from, move.to]))
  if is_ended { actions.push("done") }
  pod = if @rng.below(8) == 0 { @rng.below(4) } else { @model.pod() }
  has_name = pod != @model.pod() or actions.size == 1 or @rng.below(2) == 0
  line = (if has_name { "{pod_names[pod]}: " } else { "" }) + actions.join(", ")
  if @refusal_of(pod, moves) is some(why) {
    before = @session
    expect @session.enter(line) == [why, "Nothing on that line was played."] + before.prompt()
    expect @session == before
    return
  }

  lines = @expect_same_as_one_at_a_time(line, actions) else return
  if not @history.is_empty() { @seen.add("after earlier moves") }
  for move in moves { @swim_in_model(move.from, move.to) }
  if is_ended { @expect_turn_to_end(lines[moves.size..]) }
}

test "games of whole lines match the model, and the same actions typed one at a time" {
  set_time_limit(120s)
  var seen = Set<Text>()
  for seed in 0..12 {
    players = List.filled_by(2 + seed % 3, pod => {
      if seed % 4 == 0 and pod == 1 { Player.computer } else { Player.human }
    })

    var both = Table.start(seed, players)
    while not both.session.is_finished() {
      if both.rng.below(5) == 0 { both.undo() } else { both.type_a_line() }
      both.expect_same_game()
    }

    seen.add_all(both.seen)
  }

  expect seen.has_all(Set.of([
    "another pod",
    "too many moves",
    "a bad first move",
    "a bad later move",
    "a warning",
    "several warnings",
    "after earlier moves",
    "undo of a later move",
    "the computer swims",
  ]))
}

// Writes random turns, and plays them on the model. Now and then it writes a move that the model
// doesn't allow, and stops there, returning false.
fn write_turns(edit text: Text, edit model: Model, edit rng: Rng) -> Bool {
  while model.level > 0 {
    var actions = List<Text>()
    text.add("\n{pod_names[model.pod()]}: ")
    for _ in 0..8 {
      from =
        rng.choice(if rng.below(4) == 0 { model.dolphins.keys() } else { model.own() }) else break
      to = (from + rng.between(-2, 2) * grid.width + rng.between(-3, 3)).floor_mod(
        grid.square_count
      )
      is_allowed = model.allows(from, to)
      if not is_allowed and rng.below(100) > 0 { continue }
      actions.push(names_of([from, to]))
      if is_allowed { model.swim(from, to) }
      if not is_allowed or rng.below(60) == 0 {
        text.add(actions.join(", "))
        return is_allowed
      }
    }

    text.add((actions + ["done"]).join(", "))
    model.end_turn()
  }

  true
}

test "a record that's written by hand is refused, or resumed, just as the model says" {
  set_time_limit(120s)
  var endings = Set<Text>()
  for seed in 0..30 {
    players = List.filled(2 + seed % 3, Player.human)
    var rng = random.new(seed), model = model_of(Game.from_seed(seed, players.size))
    var text = "map {seed}\nplayers{" human".repeat(players.size)}"
    if not write_turns(edit text, edit model, edit rng) {
      endings.add("refused")
      expect record.parse(text) fails record.Fault {
        problem: :foul(:refused_move(_, _) | :too_many_moves(_, _)),
        line_number,
      } and line_number == text.lines().size

      continue
    }

    endings.add(if model.level == 0 { "finished" } else { "in mid-turn" })
    var both = Table { session: record.parse(text).resume(), players, model, rng }
    _ = both.session.start()
    expect both.model.level == 0 or not both.model.is_passed_over()
    both.expect_same_game()
  }

  expect endings.keys().sorted() == ["finished", "in mid-turn", "refused"]
}
