import ./drawings { lagoon_game }
import ./game { Game }

// Plays map 3 against the computer, and returns the record.
fn record_after(typed: Str) -> Text {
  var session = Session(Game.from_seed(3, 2), [:human, :computer])
  _ = session.start()
  for line in typed.split(',') { _ = session.answer(line) }
  Record.of(3, session).text()
}

const into_round_two = """
  map 3
  players human computer
  Rose: b6 a9, done
  Slate: c7 a8, h7 f9, n6 k6, done
  Slate: a8 a4, f6 e3, f9 g10, done
  Rose: a9 b7

  """

test "each ended turn has a line, and the turn in progress comes last if it has moves" {
  expect record_after("") == "map 3\nplayers human computer\n"
  expect record_after("b6 a9, done, a9 b7") == into_round_two
  expect record_after("b6 a9, done") == into_round_two.trim_suffix("Rose: a9 b7\n")
}

test "undone moves, and actions that wait for a yes, are left out" {
  expect record_after("b6 a9, done, g7 g8, undo, a9 b7, d7 d9") == into_round_two
  expect record_after("b6 a9, done, a9 b7, d7 d9, yes").ends_with("\nRose: a9 b7, d7 d9\n")
  expect record_after("b6 a9, done, done") == record_after("b6 a9, done")
}

test "a turn that's passed over has a line too" {
  var session = Session(lagoon_game(["", "a1"]), [:human, :human])
  _ = session.start()
  expect Record.of(0, session).text() == "map 0\nplayers human human\nRose: done\n"
}
