import random { Rng }
import ./computer
import ./drawings { lagoon_game }
import ./game { Move }
import ./grid
import ./model { Model }
import ./positions { mid_round_two, one_move_into_turn_two, two_idle_rounds, unplayed }
import ./side_by_side { Table, model_of, names_of, pod_names }

// Types each of these lines on map 3, against the computer, and returns the record.
fn record_after(typed: [Str]) -> Text {
  var session = Session(Game.from_seed(3, 2), [:human, :computer])
  _ = session.start()
  for line in typed { _ = session.answer(line) }
  Record.of(3, session).text()
}

test "each ended turn has a line, and the turn in progress comes last if it has moves" {
  expect record_after([]) == unplayed
  expect record_after(["b6 a9", "done", "a9 b7"]) == one_move_into_turn_two
  expect record_after(["b6 a9", "done"]) == mid_round_two
}

test "undone moves, and actions that wait for a yes, are left out" {
  expect record_after(["b6 a9", "done", "g7 g8", "undo", "a9 b7", "d7 d9"])
    == one_move_into_turn_two
  expect record_after(["b6 a9", "done", "a9 b7", "d7 d9", "yes"])
    .ends_with("\nRose: a9 b7, d7 d9\n")
  expect record_after(["b6 a9", "done", "done"]) == record_after(["b6 a9", "done"])
}

test "a turn that's passed over has a line too" {
  var session = Session(lagoon_game(["", "a1"]), [:human, :human])
  _ = session.start()
  expect Record.of(0, session).text() == "map 0\nplayers human human\nRose: done\n"
}

test "a record reads back, whatever its letter case, blank lines and white space" {
  text = each(
    one_move_into_turn_two,
    one_move_into_turn_two.upper_ascii(),
    one_move_into_turn_two.trim(),
    one_move_into_turn_two.replace("\n", " \r\n\t\r\n  "),
    one_move_into_turn_two.replace(" ", " \t ").replace(",", " ,").replace(":", " :"),
    one_move_into_turn_two.replace(", ", ",").replace(": ", ":"),
    "\u{feff}\n" + one_move_into_turn_two,
  )
  expect parse(text).text() == one_move_into_turn_two
}

// Unicode's White_Space characters, but for the line feed, which ends a line.
const white_space = "\t\u{b}\u{c}\r \u{85}\u{a0}\u{1680}\u{2000}\u{2001}\u{2002}\u{2003}\u{2004}"
  + "\u{2005}\u{2006}\u{2007}\u{2008}\u{2009}\u{200a}\u{2028}\u{2029}\u{202f}\u{205f}\u{3000}"

// Puts this character wherever a space may go.
fn spaced(text: Str, space: Char) -> Text {
  wide = " {text} ".replace("\n", " \n \n ").replace(",", " ,").replace(":", " :")
  wide.replace(" ", "{space}")
}

test "every kind of white space is a space, in a record and in each command" {
  space = each(white_space.char_list())
  expect parse(spaced(one_move_into_turn_two, space)).text() == one_move_into_turn_two
  for line in [
    "b6 a9", "b6", "done", "undo", "yes", "y", "no", "map", "map 3", "tree", "hint", "save Monday",
    "help", "rules", "quit", "b6 a9, done", "Rose: b6 a9, d7 a8",
  ] {
    expect command.parse(line, 0) is some(plain) and command.parse(spaced(line, space), 0) == plain
  }

  expect command.parse("save my{space}game", 0) is none and command.parse("do{space}ne", 0) is none
}

test "any allowed move stands as written, however unwise" {
  text = mid_round_two + "Rose: d7 d9, done\nRose: done\nSlate: a4 a3\n"
  expect parse(text).text() == text
}

fn complaint(text: Str) -> Text {
  _ = parse(text) catch fault { return fault.message() }
  "none"
}

test "a record starts with its map and its players" {
  no_map = "expected the map, as in `map 3`"
  map = each("", "map", "map x", "map -1", "map 3 4", "map 18446744073709551616", "Rose: done")
  expect complaint(map) == "line 1: {no_map}"
  expect complaint("\n\nplayers human human\nmap 3") == "line 3: {no_map}"
  players = each(
    "",
    "players",
    "players human",
    "players human robot",
    "human human",
    "map 3",
    "players human human human human human",
  )
  expect complaint("map 3\n{players}")
    == "line 2: expected 2 to 4 players, as in `players human computer`"
}

// A blank line is counted too, so the first turn is on line 4.
const opening = unplayed + "\n"

test "a malformed turn is refused" {
  line = each(
    "Rose",
    "Rose:",
    "Rose done",
    "done",
    "b6 a9, done",
    "Ruby: done",
    ": done",
    "Rose: b6",
    "Rose: b6 a9 done",
    "Rose: b6 a9,",
    "Rose: b6 a9,, done",
    "Rose: done, b6 a9",
    "Rose: done, done",
    "Rose: b6 z9",
    "Rose: b6 a9, undo",
    "Rose: b6 a9, yes",
    "Rose: Rose: done",
    "map 3",
  )
  expect complaint(opening + line) == "line 4: expected a turn, as in `Rose: b6 a9, done`"
}

test "a turn that breaks a rule is refused, with the reason" {
  (line, why) = each(
    ("Slate: done", "it isn't that pod's turn"),
    ("Pearl: done", "it isn't that pod's turn"),
    ("Rose: c7 a8", "c7 a8 isn't allowed, since the pod has no dolphin there"),
    ("Rose: b6 c7", "b6 c7 isn't allowed, since a dolphin is already there"),
    ("Rose: d7 e7", "d7 e7 isn't allowed, since that's dry land"),
    ("Rose: b6 a10", "b6 a10 isn't allowed, since that isn't within 4 steps over water and mud"),
    (
      "Rose: b6 a9, a9 a8",
      "a9 a8 isn't allowed, since that dolphin has already moved in this turn",
    ),
    ("Rose: b6 a9, d7 d8, g7 g8, j6 j5", "j6 j5 isn't allowed, since the pod has made its 3 moves"),
    ("Rose: b6 a9\n\nRose: done", "this turn has no `done`, but isn't the last"),
  )
  expect complaint(opening + line) == "line 4: {why}"
}

test "the first line at fault is the one that's named" {
  first = each("Rose: b6 n1, done", "Rose: b6 a9", "Slate: done", "splash")
  second = each("Slate: c7 n1", "Rose: done", "splash")
  expect complaint("{opening}{first}\n{second}\n").starts_with("line 4: ")
}

test "no turn follows the game's end" {
  whole = opening + two_idle_rounds.repeat(4)
  expect parse(whole).turns.size == 16
  expect complaint(whole + each("Rose: done", "Slate: done", "Rose: b6 a6"))
    == "line 20: the game is already over"
}

// Returns a line that a person might type, with a leaning toward the computer's own moves, which
// take dolphins into pools and get them out again in the last round.
fn any_line(game: Game, edit rng: Rng) -> Text {
  match rng.below(10) {
    0..=2 => if computer.plan(game).first() is some(move) { move.text() } else { "done" }
    3 | 4 => {
      from = rng.choice(game.squares_of(game.current_pod())) else return "done"
      Move { from, to: rng.choice(game.destinations(from)) else return "done" }.text()
    }
    5 | 6 => "done"
    7 => "undo"
    else => "map"
  }
}

test "a game that's resumed before every line goes on as one that never stopped" {
  set_time_limit(120s)
  seed = u64(each(0..6))
  var rng = random.new(seed)
  players = List.filled_by(2 + Int(seed) % 3, pod => {
    if pod == Int(seed) % 2 or rng.below(2) == 0 { Player.human } else { Player.computer }
  })

  var steady = Record(seed, players).resume()
  _ = steady.start()
  var text = Record.of(seed, steady).text()
  while not steady.is_finished() {
    var resumed = parse(text).resume()
    expect resumed.start()[1..] == steady.answer("map").lines
    expect resumed.prompt() == steady.prompt()
    line = any_line(steady.referee.game, edit rng)
    expect resumed.answer(line) == steady.answer(line) and resumed.prompt() == steady.prompt()
    if steady.referee.question is not none {
      expect Record.of(seed, resumed).text() == text
      reply = if rng.below(2) == 0 { "yes" } else { "no" }
      expect resumed.answer(reply) == steady.answer(reply) and resumed.prompt() == steady.prompt()
    }

    text = Record.of(seed, resumed).text()
    expect text == Record.of(seed, steady).text()
  }
}

// Writes random turns, and plays them on the model. Now and then it writes a move that the model
// doesn't allow, and stops there, returning false.
fn write_turns(edit text: Text, edit model: Model, edit rng: Rng) -> Bool {
  while model.level > 0 {
    var actions = List<Text>()
    text.add("\n{pod_names[model.pod()]}: ")
    for _ in 0..8 {
      from =
        rng.choice(if rng.below(4) == 0 { model.dolphins.keys() } else { model.own() }) else break
      to = (from + rng.between(-2, 2) * grid.width + rng.between(-3, 3)).floor_mod(
        grid.square_count
      )
      is_allowed = model.allows(from, to)
      if not is_allowed and rng.below(100) > 0 { continue }
      actions.push(names_of([from, to]))
      if is_allowed { model.swim(from, to) }
      if not is_allowed or rng.below(60) == 0 {
        text.add(actions.join(", "))
        return is_allowed
      }
    }

    text.add((actions + ["done"]).join(", "))
    model.end_turn()
  }

  true
}

test "a record that's written by hand is refused, or resumed, just as the model says" {
  set_time_limit(120s)
  var endings = Set<Text>()
  for seed in 0..30 {
    players = List.filled(2 + seed % 3, Player.human)
    var rng = random.new(seed), model = model_of(Game.from_seed(seed, players.size))
    var text = "map {seed}\nplayers{" human".repeat(players.size)}"
    if not write_turns(edit text, edit model, edit rng) {
      endings.add("refused")
      expect parse(text) fails Fault {
        problem: :foul(:refused_move(_, _) | :too_many_moves(_, _)),
        line_number,
      } and line_number == text.lines().size

      continue
    }

    endings.add(if model.level == 0 { "finished" } else { "in mid-turn" })
    var both = Table(parse(text).resume(), model, rng)
    _ = both.session.start()
    expect both.model.level == 0 or not both.model.is_passed_over()
    both.expect_same_game()
  }

  expect endings.keys().sorted() == ["finished", "in mid-turn", "refused"]
}
