// Games of random typing, which side_by_side.tests compares with the model.
import random { Rng }
import ./drawings { drawn, game_on }
import ./game { Game, Move }
import ./grid
import ./model { Model }
import ./referee { Turn }
import ./session { Player, Session }
import ./side_by_side { Table, model_of, names_of }

// Types a move that may well be illegal, and checks the reply against the model.
fn Table.try_move(edit self) {
  from = @rng.choice(@model.dolphins.keys()) else return
  to = from + @rng.between(-3, 3) * grid.width + @rng.between(-3, 3)
  if 0 <= to < grid.square_count { @type_move(from, to) }
}

// Random typing seldom leaves four dolphins to get out at once. This aims at it, in every other
// round, by swimming to safe squares that will be dangerous when that round comes.
fn Table.dare(edit self) {
  later = Model { ..@model, level: max(@model.level - 1 - @model.level % 2, 0) }
  for from in @model.unmoved().sorted_by(square => not @model.is_dangerous(square)) {
    is_placed = later.is_dangerous(from) and not @model.is_dangerous(from)
    if is_placed or @rng.below(6) == 0 { continue }
    game = @session.referee.game
    var squares = game.destinations(from).filter(to => game.is_safe(to))
    @rng.shuffle(edit squares)
    if squares.first_where(to => later.is_dangerous(to)) is some(to) { @type_move(from, to) }
  }
}

fn Table.type_at_random(edit self) {
  for attempt in 0..40 {
    if attempt == 10 { @ask_for_hint() }  // By now, some turns have a move and some don't.
    if attempt % 20 == 19 { @ask_for_map() }
    if @rng.below(20) == 0 { @undo() } else { @try_move() }
    @expect_same_game()
  }
}

// Plays a whole game by random typing, and returns the kinds of event that came up.
fn play_against_model(seed: i128, players: [Player], is_daring: Bool = false) -> Set<Text> {
  var both = Table.start(seed, players)
  while not both.session.is_finished() {
    both.list_destinations()
    if is_daring { both.dare() } else { both.type_at_random() }
    both.end_turn()
    both.expect_same_game()
  }

  expect both.model.level == 0
  both.seen
}

test "whole games of random typing match the model" {
  set_time_limit(120s)
  var seen = Set<Text>()
  for seed in 0..24 {
    seen.add_all(play_against_model(seed, List.filled(2 + seed % 3, Player.human)))
  }

  // A kind of event that never came up would be untested.
  expect seen.keys().sorted() == [
    "all safe",
    "can be saved",
    "left in a trap",
    "left to strand",
    "moved into danger",
    "no dolphins left",
    "no moves left to save it",
    "nowhere safe to go",
    "swims into a trap",
    "swims to strand",
    "undo",
    "undo of a later move",
  ]
}

test "games that leave many dolphins to get out match the model" {
  set_time_limit(120s)
  var seen = Set<Text>()
  for seed in 0..24 {
    seen.add_all(play_against_model(seed, List.filled(2 + seed % 3, Player.human), is_daring: true))
  }

  expect seen.has("too many to get out") and seen.has("too many, and others")
}

// Five of Rose's dolphins in a narrow creek of random heights, where they often need the same
// squares.
fn crowded_creek(edit rng: Rng) -> Game {
  var rows: List<Text> = ["0", "9"]
  for _ in 0..9 {
    rows[0].add("{rng.between(5, 8)}")
    rows[1].add(if rng.below(4) == 0 { "{rng.between(5, 8)}" } else { "9" })
  }

  forest = drawn([rows[0], rows[1]])
  var squares = grid.squares.filter(square => forest.reaches_river(8, square))
  rng.shuffle(edit squares)
  game_on(forest, [names_of(squares[..5].map(square => Int(square))), grid.name(squares[5])])
}

test "dolphins in a crowded creek are warned of as the model says" {
  set_time_limit(120s)
  var rng = random.new(0), seen = Set<Text>()
  for _ in 0..200 {
    game = crowded_creek(edit rng)
    var both = Table(Session(game, [:human, :human]), model_of(game), rng)
    _ = both.ask("done", both.model.unmoved(), 0)
    seen.add_all(both.seen)
  }

  expect seen.has("in the way") and seen.has("in the way, and others")
}

test "the computer keeps to the model's rules, in every seat of every table" {
  set_time_limit(120s)
  pod_count = each(2, 3, 4)
  computers = each(1..1 << pod_count)
  players = List.filled_by(pod_count, pod => {
    if (computers >> pod) % 2 == 1 { Player.computer } else { Player.human }
  })

  expect play_against_model(100 * pod_count + computers, players).has("the computer swims")
}

type Seats = List<Player> where 2 <= it.size <= 4

test "a game on any map matches the model" (seed: u64, players: Seats) {
  set_time_limit(120s)
  _ = play_against_model(seed, players)
}

// Makes up some moves, which are mostly allowed, and now and then too many.
fn Table.any_moves(edit self) -> List<Move> {
  var game = copy @session.referee.game, moves = List<Move>()
  for _ in 0..@rng.below(5) {
    from = @rng.choice(game.squares_of(game.current_pod())) else break
    squares = if @rng.below(8) == 0 { grid.squares } else { game.destinations(from) }
    move = Move { from, to: @rng.choice(squares) else from }
    moves.push(move)
    _ = game.swim(move) catch _ {}
  }

  moves
}

fn Table.type_a_line(edit self) {
  moves = @any_moves()
  is_ended = moves.is_empty() or @rng.below(3) == 0
  pod = if @rng.below(8) == 0 { @rng.below(4) } else { @model.pod() }
  is_one_action = moves.size == if is_ended { 0 } else { 1 }
  has_name = pod != @model.pod() or is_one_action or @rng.below(2) == 0
  @type_turn(Turn { pod, moves, is_ended }, has_name)
}

test "games of whole lines match the model, and the same actions typed one at a time" {
  set_time_limit(120s)
  var seen = Set<Text>()
  for seed in 0..12 {
    players = List.filled_by(2 + seed % 3, pod => {
      if seed % 4 == 0 and pod == 1 { Player.computer } else { Player.human }
    })

    var both = Table.start(seed, players)
    while not both.session.is_finished() {
      if both.rng.below(5) == 0 { both.undo() } else { both.type_a_line() }
      both.expect_same_game()
    }

    seen.add_all(both.seen)
  }

  expect seen.has_all(Set.of([
    "another pod",
    "too many moves",
    "a bad first move",
    "a bad later move",
    "a warning",
    "several warnings",
    "after earlier moves",
    "undo of a later move",
    "the computer swims",
  ]))
}
