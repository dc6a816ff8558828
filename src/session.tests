import random { Rng }
import ./drawings { at, lagoon_game }
import ./model { Model }

fn Session.say(edit self, line: Str) -> Text { @answer(line).join("\n") }

// It's Slate's turn, and the lagoon has just been cut off with nobody in it.
fn after_first_drop() -> Session {
  var session = Session(lagoon_game(["a1", "c1"]), [:human, :human])
  for _ in 0..2 { _ = session.answer("done") }
  session
}

test "a raid is warned of, agreed to, paid and punished" {
  var session = after_first_drop()
  expect session.say("c1 e1")
    == "Warning: the next drop would strand a dolphin on e1.\nSwim there anyway? (yes or no)"
  expect session.say("yes")
    == "Slate swims c1 to e1.\nSlate, 2 moves left. Type FROM TO, done or help:"
  _ = session.answer("done")
  expect session.answer("done").first_items(4) == [
    "",
    "The water falls to 6.",
    "Pool e1 is cut off (Slate 1). Slate takes 7 fish.",
    "A Slate dolphin is stranded on e1.",
  ]
}

test "only a yes straight after a warning makes the move" {
  var session = after_first_drop()
  _ = session.answer("c1 e1")
  expect session.answer(each("no", "", "map", "yess", "undo", "c1 a1"))[0] == "Canceled."
  expect session.answer("yes")[0] == "There's no question to answer."
  expect session.referee.game.squares_of(1) == [at("c1")]
}

test "questions and mistakes leave the game as it was" {
  var session = after_first_drop()
  (line, reply) = each(
    ("a1", "You have no dolphin on that square."),
    ("c1", "Safe: a2 a3 b1 b2 b3 b4 c2 c3 c4 d4."),
    ("c1 d3", "That's dry land."),
    ("map 8", "The water is already below 8."),
    ("hint", "Hint: Slate swims c1 to e1, for the fish in pool e1, with no way back."),
    ("tree", "The water at 7"),
    ("undo", "You haven't moved in this turn."),
    ("splash", "I don't understand that. Type help for the commands."),
  )
  before = session.say("map")
  expect session.answer(line)[0] == reply
  expect session.say("map") == before
}

test "no line upsets the session" (lines: List<Text>) {
  var session = after_first_drop()
  for line in lines {
    if not session.is_finished() { expect not session.answer(line).is_empty() }
  }
}

test "the computer moves between a person's turns, and says why" {
  var session = Session(lagoon_game(["a1", "c1"]), [:human, :computer])
  expect session.answer("done").first_items(7) == [
    "",
    "Slate swims c1 to e1, for the fish in pool e1.",
    "",
    "The water falls to 7.",
    "Pool e1 is cut off (Slate 1). Slate takes 7 fish.",
    "",
    "Slate swims e1 to c1, getting out in time.",
  ]
  expect session.answer("undo")[0] == "You haven't moved in this turn."
}

test "the last round asks only those with a dolphin to save" {
  var game = lagoon_game(["a1", "c3"])
  while game.level > 2 { _ = game.end_turn() }
  var session = Session(game, [:human, :human])
  _ = session.answer("done")
  reply = session.answer("done")
  expect reply.has("Move now or be stranded: c3.")
  _ = session.answer("c3 b3")
  expect session.answer("done").first_items(2) == ["", "Rose waits."]
  expect session.is_finished()
}

test "a pod with no dolphins left is passed over" {
  var session = Session(lagoon_game(["", "a1"]), [:human, :human])
  lines = session.start()
  expect lines.has("Rose waits.")
  expect lines.last() == "Slate, 3 moves left. Type FROM TO, done or help:"
}

fn model_of(game: Game) -> Model {
  Model {
    ground: grid.squares.map(square => Int(game.forest.ground[square])),
    fish: grid.squares.flat_map(square => List.filled(game.fishery.in_water[square], Int(square))),
    dolphins: Map.of(game.dolphins, dolphin => (Int(dolphin.square), Int(dolphin.pod))),
    scores: List.filled(game.pod_count, 0),
  }
}

// Types a move that may well be illegal, and checks the reply against the model.
fn try_move(edit session: Session, edit model: Model, edit rng: Rng) {
  from = rng.choice(model.dolphins.keys()) else return
  to = from + rng.between(-3, 3) * grid.width + rng.between(-3, 3)
  if not (0 <= to < grid.square_count) { return }
  reply = session.say("{grid.name(from)} {grid.name(to)}")
  is_allowed = model.allows(from, to)
  expect reply.contains("would strand") == (is_allowed and model.is_cut_off(to))
  expect (reply.starts_with("Warning") or reply.contains(" swims ")) == is_allowed
  if not is_allowed { return }
  if reply.starts_with("Warning") {
    is_agreed = rng.below(3) == 0
    _ = session.answer(if is_agreed { "yes" } else { "no" })
    if not is_agreed { return }
  }

  model.swim(from, to)
}

test "whole games of random typing match the model" {
  set_time_limit(120s)
  seed = each(0..24)
  game = Game.from_seed(seed, 2 + seed % 3)
  var session = Session(game, List.filled(game.pod_count, Player.human))
  var model = model_of(game), rng = random.new(seed)
  while not session.is_finished() {
    for _ in 0..40 { try_move(edit session, edit model, edit rng) }
    leaves_one = model.dolphins.any((square, pod) => {
      pod == model.pod() and not model.arrivals.has(square) and model.is_cut_off(square)
    })

    reply = session.say("done")
    expect reply.contains("would strand") == leaves_one
    if reply.starts_with("Warning") { _ = session.answer("yes") }

    // The session passes over the turns in which there's nothing to decide.
    now = session.referee.game
    model.end_turn()
    while model.level != now.level or model.turn != now.turns_taken { model.end_turn() }
    expect model_of(now).dolphins == model.dolphins
    expect model_of(now).fish == model.fish
    expect List.filled_by(now.pod_count, pod => now.score(pod)) == model.scores
  }

  expect model.level == 0
}
