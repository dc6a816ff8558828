// Small examples of the conversation. random_games.tests compares whole games with the model.
import ./drawings { at, drawn, fish_on, game_on, lagoon_game }

// Types a line, and returns all that's printed before the next is read.
pub fn enter(edit session: Session, line: Str) -> List<Text> {
  session.answer(line).lines + session.prompt()
}

fn Session.say(edit self, line: Str) -> Text { enter(edit self, line).join("\n") }

// It's Slate's turn, and the lagoon has just been cut off with nobody in it.
fn after_first_drop() -> Session {
  var session = Session(lagoon_game(["a1", "c1"]), [:human, :human])
  for _ in 0..2 { _ = enter(edit session, "done") }
  session
}

test "a raid is warned of, agreed to, paid and punished" {
  var session = after_first_drop()
  expect session.say("c1 e1")
    == "Warning: the next drop would strand a dolphin on e1.\nSwim there anyway? (yes or no)"
  expect session.say("yes")
    == "Slate swims c1 to e1.\nSlate, 2 moves left. Type FROM TO, done or help:"
  _ = enter(edit session, "done")
  expect enter(edit session, "done").first_items(4) == [
    "",
    "The water falls to 6.",
    "Pool e1 is cut off (Slate 1). Slate takes 7 fish.",
    "A Slate dolphin is stranded on e1.",
  ]
}

test "a square whose only ways out are traps isn't called safe" {
  var session = Session(Game.from_seed(581, 2), [:human, :human])
  for line in ["d7 c9", "done", "done", "done"] { _ = enter(edit session, line) }
  expect enter(edit session, "c9")[1] == "Dangerous: b8 c5 d8 e9 e10."
  expect enter(edit session, "c9 e10")[0]
    == "Warning: the next drop would leave a dolphin on e10 too far in to get out."
}

test "only a yes straight after a warning makes the move" {
  var session = after_first_drop()
  _ = enter(edit session, "c1 e1")
  expect enter(edit session, each("no", "map", "undo", "c1", "hint", "help", "save x"))[0]
    == "Canceled."
  expect enter(edit session, "yes")[0] == "There's no question to answer."
  expect session.referee.game.squares_of(1) == [at("c1")]
}

test "any action, blank line or mistake leaves a question waiting, and asks it again" {
  var session = after_first_drop()
  warning = enter(edit session, each("c1 e1", "c1 e1, done"))
  before = session
  line = each("c1 a1", "c1 d3", "c1 e1", "done", "c1 b1, done", "Rose: done", "", "yess", "map 9")
  expect enter(edit session, line) == ["That line wasn't played. Answer yes or no first."] + warning
  expect session == before
  expect enter(edit session, "yes")[0] == "Slate swims c1 to e1."
}

test "questions and mistakes leave the game as it was" {
  var session = after_first_drop()
  (line, reply) = each(
    ("a1", "You have no dolphin on that square."),
    ("c1", "Safe: a2 a3 b1 b2 b3 b4 c2 c3 c4 d4."),
    ("c1 d3", "That's dry land."),
    ("map 8", "The water is already below 8."),
    ("hint", "Hint: Slate swims c1 to e1, for the fish in pool e1, with no way back."),
    ("tree", "The water at 7"),
    ("undo", "You haven't moved in this turn."),
    ("splash", "I don't understand that. Type help for the commands."),
  )
  before = session.say("map")
  expect enter(edit session, line)[0] == reply
  expect session.say("map") == before
}

test "only save names a file, even when it cancels a question" {
  var session = after_first_drop()
  expect session.answer(each("map", "save", "c1 b1")).save_as is none
  expect session.answer("save Game") == Answer { lines: [], save_as: "Game" }
  _ = session.answer("undo")
  _ = session.answer("c1 e1")
  expect session.answer("save Game") == Answer { lines: ["Canceled."], save_as: "Game" }
}

test "no line upsets the session" (lines: List<Text>) {
  var session = after_first_drop()
  for line in lines {
    if not session.is_finished() { expect not enter(edit session, line).is_empty() }
  }
}

test "the computer moves between a person's turns, and says why" {
  var session = Session(lagoon_game(["a1", "c1"]), [:human, :computer])
  expect enter(edit session, "done").first_items(7) == [
    "",
    "Slate swims c1 to e1, for the fish in pool e1.",
    "",
    "The water falls to 7.",
    "Pool e1 is cut off (Slate 1). Slate takes 7 fish.",
    "",
    "Slate swims e1 to c1, getting out in time.",
  ]
  expect enter(edit session, "undo")[0] == "You haven't moved in this turn."
}

test "the last round asks only while there's a dolphin to save" {
  var game = lagoon_game(["a1", "c3"])
  while game.level > 2 { _ = game.end_turn() }
  var session = Session(game, [:human, :human])
  _ = enter(edit session, "done")
  reply = enter(edit session, "done")
  expect reply.has("Move now or be stranded: c3.")
  _ = enter(edit session, "c3 b3")
  expect enter(edit session, "done").first_items(2) == ["", "Rose waits."]
  expect session.is_finished()
}

test "a pod that's safe still gets its last turn, and can win by blocking a rival's way out" {
  var game = game_on(drawn(["02111", "0"]), ["e1", "a2"], fish_on([("e1", 2)]))
  while game.level > 2 { _ = game.end_turn() }
  var session = Session(game, [:human, :human])
  _ = enter(edit session, "done")
  expect enter(edit session, "done").last() == "Slate, 3 moves left. Type FROM TO, done or help:"
  for line in ["a2 a1", "done", "done"] { _ = enter(edit session, line) }
  expect enter(edit session, "yes").last() == "Slate wins."
}

test "a pod with no dolphins left is passed over" {
  var session = Session(lagoon_game(["", "a1"]), [:human, :human])
  lines = session.start() + session.prompt()
  expect lines.has("Rose waits.")
  expect lines.last() == "Slate, 3 moves left. Type FROM TO, done or help:"
}
