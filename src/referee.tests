import ./command
import ./drawings { at, drawn, finish_round, game_on, lagoon_game, move }

// It's Slate's turn, and the lagoon has just been cut off.
fn after_first_drop(slate: Str) -> Referee {
  var game = lagoon_game(["a1", slate])
  _ = finish_round(edit game)
  Referee(game)
}

fn warned(take action: Action, take risks: List<Risk>) -> Reply {
  :warned(Question { action, risks })
}

test "a move that the next drop would strand waits for a yes" {
  var referee = after_first_drop("c1")
  risky = move("c1", "e1")
  warning = warned(:swim(risky), [:in_danger(at("e1"), :stranded)])
  expect referee.handle(:act(:swim(risky))) == warning
  expect referee.handle(:decline) == :declined
  expect referee.handle(:agree) == :nothing_asked
  expect referee.game.squares_of(1) == [at("c1")]

  expect referee.handle(:act(:swim(risky))) == warning
  expect referee.handle(:agree) == :swam(risky)
  expect referee.handle(:act(:end_turn)) == :turn_ended(none)
}

test "a safe move and a forbidden one get no warning" {
  var referee = after_first_drop("c1")
  expect referee.handle(:act(:swim(move("c1", "i1")))) == :refused(:out_of_range)
  expect referee.handle(:act(:swim(move("c1", "c2")))) == :swam(move("c1", "c2"))
}

test "a move into a trap gets a warning" {
  var referee = Referee(lagoon_game(["e1", "a1"]))
  expect referee.handle(:act(:swim(move("e1", "h1"))))
    == warned(:swim(move("e1", "h1")), [:in_danger(at("h1"), :trapped)])
}

test "ending a turn warns of each dolphin that's left behind" {
  var referee = after_first_drop("d1 e1 e2 c3")
  _ = referee.handle(:act(:swim(move("e2", "c2"))))
  left = ["d1", "e1"].map(name => Risk.in_danger(at(name), :stranded))
  expect referee.handle(:act(:end_turn)) == warned(:end_turn, left)
  expect referee.handle(:agree) == :turn_ended(none)
}

test "a fourth dolphin to get out holds back the turn, and not the move" {
  var referee = Referee(lagoon_game(["d1 e1 e2 c2", "a1"]))
  expect referee.handle(:act(:swim(move("c2", "d2")))) == :swam(move("c2", "d2"))
  leaving = ["d1", "e1", "e2", "d2"].map(name => at(name))
  expect referee.handle(:act(:end_turn)) == warned(:end_turn, [:too_many(leaving)])
  expect referee.handle(:undo) == :undone
  expect referee.handle(:act(:end_turn)) == :turn_ended(none)
}

test "neither a rival's dolphin nor a trapped one counts as one to get out" {
  var referee = Referee(lagoon_game(["d1 e1 e2 h1", "d2 f1"]))
  expect referee.handle(:act(:end_turn)) == warned(:end_turn, [:in_danger(at("h1"), :trapped)])
}

// Four of Rose's dolphins wait on ground of this height, until her turn with the water just over
// it.
fn in_the_shallows(height: Int) -> Referee {
  var game = game_on(drawn(["0" + "{height}".repeat(4)]), ["b1 c1 d1 e1", ""])
  while game.level > height or game.current_pod() != 0 { _ = game.end_turn() }
  Referee(game)
}

test "every round but the last warns of too many to get out" {
  height = each(1..=8)
  var referee = in_the_shallows(height)
  reply = referee.handle(:act(:end_turn))
  if height == 1 {
    expect reply is :turn_ended(some(last)) and last.stranded.is_empty()
  } else {
    expect reply is :warned(Question { action: :end_turn, risks: [:too_many(squares)] })
      and squares.size == 4
  }
}

// Rose is about to end the first round. Ground of height 8 will be mud in her next turn.
fn ending_in_creek(creek: Str, rose: Str, slate: Str = "") -> Reply {
  var referee = Referee(game_on(drawn([creek]), [rose, slate]))
  referee.handle(:act(:end_turn))
}

test "each dolphin that moves aside takes one of the three moves" {
  creek = "0000000008888"
  expect ending_in_creek(creek, "m1 i1 h1 g1 f1") is :turn_ended(_)
  expect ending_in_creek(creek, "m1 l1 i1") is :turn_ended(_)
  expect ending_in_creek(creek, "m1 l1 i1 h1")
    == warned(:end_turn, [:in_the_way([at("m1"), at("l1")])])
}

test "a rival on the only way out isn't warned of" {
  expect ending_in_creek("08888", "e1", slate: "a1") is :turn_ended(_)
  expect ending_in_creek("08888", "e1 a1") == warned(:end_turn, [:in_the_way([at("e1")])])
}

test "moves can be taken back until the turn ends" {
  var referee = after_first_drop("c1 c2")
  _ = referee.handle(:act(:swim(move("c1", "b1"))))
  _ = referee.handle(:act(:swim(move("c2", "b2"))))
  expect referee.handle(:undo) == :undone
  expect referee.game.moves == [move("c1", "b1")]
  expect referee.game.squares_of(1) == [at("b1"), at("c2")]
  _ = referee.handle(:act(:end_turn))
  expect referee.handle(:undo) == :nothing_to_undo
}

test "undo can't put back the fish that a drop has awarded" {
  var referee = Referee(lagoon_game(["a1", "c1"]))
  _ = referee.handle(:act(:end_turn))
  _ = referee.handle(:act(:swim(move("c1", "e1"))))
  expect referee.handle(:act(:end_turn)) is :turn_ended(some(_))

  // Slate ended the last round and starts this one, so only the drop lies between its turns.
  expect referee.game.current_pod() == 1
  expect referee.handle(:undo) == :nothing_to_undo
  expect referee.game.score(1) == 7 and referee.game.fishery.in_water[at("e1")] == 0
}

test "nothing is accepted once the game is over" {
  var referee = Referee(lagoon_game(["a1", "a2"]))
  while not referee.game.is_over() { _ = referee.handle(:act(:end_turn)) }
  action = each(Action.end_turn, Action.swim(move("a1", "b1")))
  expect referee.handle(:act(action)) == :refused(:game_over)
  expect referee.handle(:act(referee.line(each("done", "a1 b1")))) == :line_refused(:game_over)
  expect referee.handle(:undo) == :nothing_to_undo
}

// A line as it's typed in the turn of the pod to move.
fn Referee.line(self, typed: Str) -> Action {
  :line(command.parse_turn(typed, @game.current_pod()) else panic("not a turn"))
}

test "a line's moves are made in order, and taken back one at a time" {
  var referee = after_first_drop("c1 c2")
  moves: List<Move> = [move("c1", "b1"), move("c2", "c1")]
  expect referee.handle(:act(referee.line("Slate: c1 b1, c2 c1")))
    == :line_played(Turn { pod: 1, moves, is_ended: false }, none)
  expect referee.handle(:undo) == :undone
  expect referee.game.squares_of(1) == [at("b1"), at("c2")]
  expect referee.handle(:act(referee.line("c2 c1, done"))) is :line_played(_, none)
  expect referee.turns() == [Turn { pod: 1, moves, is_ended: true }]
}

test "a line is refused for its first fault, and none of it is played or warned of" {
  var referee = after_first_drop("c1 c2 c3")
  _ = referee.handle(:act(:swim(move("c3", "b3"))))
  before = referee
  (line, why) = each(
    ("Rose: c1 d3, c2 b2, b3 a3", Foul.out_of_turn),
    ("c1 d3, c2 b2, b3 a3", Foul.too_many_moves(move("c1", "d3"), :dry_land)),
    ("c1 d3, a1 a2", Foul.refused_move(move("c1", "d3"), :dry_land)),
    ("c1 e1, c2 e1, done", Foul.refused_move(move("c2", "e1"), :occupied)),
  )
  expect referee.handle(:act(referee.line(line))) == :line_refused(why)
  expect referee == before
}

test "a line waits whole for a yes, with the risks of its moves and then of its end" {
  var referee = after_first_drop("c1 c2 d1 e2")
  before = referee
  line = referee.line("d1 b1, c1 e1, done")
  warning = warned(line, ["e1", "e2"].map(name => Risk.in_danger(at(name), :stranded)))
  expect referee.handle(:act(line)) == warning
  expect referee.handle(:decline) == :declined
  expect referee == before

  expect referee.handle(:act(line)) == warning
  expect referee.handle(:agree) is :line_played(_, none)
  expect referee.game.squares_of(1) == ["e1", "c2", "b1", "e2"].map(name => at(name))
}

test "a line's end is judged where its moves leave the dolphins" {
  var referee = Referee(lagoon_game(["d1 e1 e2 c2", "a1"]))
  line = referee.line("c2 d2, done")
  leaving = ["d1", "e1", "e2", "d2"].map(name => at(name))
  expect referee.handle(:act(line)) == warned(line, [:too_many(leaving)])
  expect referee.handle(:act(referee.line("c2 d2"))) is :line_played(_, none)
  expect referee.handle(:act(referee.line("d1 c1, done"))) is :line_played(_, none)
}
