// A turn that's typed on one line, and the white space in any line.
import server/scenarios { read_file, write_file }
import ../main { run_game, with_tool }
import ../positions { unplayed }

test "a whole turn is typed on one line, with or without the pod's name" with scenarios {
  with_tool(() => {
    expect run_game("--seed 3 human computer", [
      "b6 a9, d7 a8, done",
      "Rose: a9 a6, a8 a4, j6 i3, done",
    ]).replies() == """
      Rose swims b6 to a9.
      Rose swims d7 to a8.

      Slate swims c7 to e9, for the fish in pool d9.
      Slate swims f6 to e3, with an eye on pool a1.
      Slate swims n6 to k6, with an eye on pool i9.

      The water falls to 7.
      Pool a9 is cut off (Rose 2). Rose takes 7 fish.
      Pool d9 is cut off (Slate 1). Slate takes 8 fish.

      Slate swims e9 to g10, for the fish in pool g11.
      Slate swims h7 to h11, for the fish in pool g11.
      Slate swims k6 to m8, with an eye on pool m8.

      === Round 2 of 8. The water is at 7. ===
      Rose to move, then the water falls. Dolphins: a8 a9 g7 j6 l7.
      Move now or be stranded: a8 a9.
      Rose, 3 moves left. Type FROM TO, done or help:
      Rose swims a9 to a6.
      Rose swims a8 to a4.
      Rose swims j6 to i3.

      The water falls to 6.
      Pool g11 is cut off (Slate 2). Slate takes 3 fish.

      === Round 3 of 8. The water is at 6. ===
      Rose to move, then Slate. Dolphins: a4 a6 g7 i3 l7.
      Rose, 3 moves left. Type FROM TO, done or help:
      """
  })
}

test "a line without done leaves the turn open, and undo takes back one move" with scenarios {
  with_tool(() => {
    expect run_game("--seed 3 human human", [
      "  ROSE :B6  a9 ,d7 B6",
      "undo",
      "d7 a8, g7 e9",
      "Rose: done",
      "slate: f6 e3",
      "map",
    ]).replies() == """
      Rose swims b6 to a9.
      Rose swims d7 to b6.
      Rose, 1 move left. Type FROM TO, done or help:
      Your last move is taken back.
      Rose, 2 moves left. Type FROM TO, done or help:
      Rose swims d7 to a8.
      Rose swims g7 to e9.
      Rose, 0 moves left. Type done or undo:

      === Round 1 of 8. The water is at 8. ===
      Slate to move, then the water falls. Dolphins: c7 f6 h7 k7 n6.
      Slate, 3 moves left. Type FROM TO, done or help:
      Slate swims f6 to e3.
      Slate, 2 moves left. Type FROM TO, done or help:

      === Round 1 of 8. The water is at 8. ===
      Slate to move, then the water falls. Dolphins: c7 e3 h7 k7 n6.
      Slate, 2 moves left. Type FROM TO, done or help:
      """
  })
}

test "a line's first move that isn't allowed is named, and none is played" with scenarios {
  with_tool(() => {
    expect run_game("--seed 3 human computer", [
      "b6 a9, G7 E7, c7 a8, done",
      "b6 a9, a9 b7",
      "b6 a8, d7 a8",
      "b6 a9, c7 a8",
      "Rose: b6 n6",
      "undo",
      "map",
    ]).replies() == """
      g7 e7: That's dry land.
      Nothing on that line was played.
      Rose, 3 moves left. Type FROM TO, done or help:
      a9 b7: That dolphin has already moved in this turn.
      Nothing on that line was played.
      Rose, 3 moves left. Type FROM TO, done or help:
      d7 a8: A dolphin is already there.
      Nothing on that line was played.
      Rose, 3 moves left. Type FROM TO, done or help:
      c7 a8: You have no dolphin on that square.
      Nothing on that line was played.
      Rose, 3 moves left. Type FROM TO, done or help:
      b6 n6: That isn't within 4 steps over water and mud.
      Nothing on that line was played.
      Rose, 3 moves left. Type FROM TO, done or help:
      You haven't moved in this turn.
      Rose, 3 moves left. Type FROM TO, done or help:

      === Round 1 of 8. The water is at 8. ===
      Rose to move, then Slate. Dolphins: b6 d7 g7 j6 l7.
      Rose, 3 moves left. Type FROM TO, done or help:
      """
  })
}

test "another pod's name is refused first, and then too many moves" with scenarios {
  with_tool(() => {
    expect run_game("--seed 3 human computer", [
      "Slate: c7 a8, done",
      "Pearl: done",
      "b6 a9, d7 a8, g7 e9, j6 i3",
      "j6 i3",
      "b6 a9, g7 e7, d7 a8, done",
      "b6 a9, d7 a8",
      "Rose: l7 m4",
      "map",
    ]).replies() == """
      It's Rose's turn.
      Nothing on that line was played.
      Rose, 3 moves left. Type FROM TO, done or help:
      It's Rose's turn.
      Nothing on that line was played.
      Rose, 3 moves left. Type FROM TO, done or help:
      That's more than 3 moves in a turn.
      Nothing on that line was played.
      Rose, 3 moves left. Type FROM TO, done or help:
      Rose swims j6 to i3.
      Rose, 2 moves left. Type FROM TO, done or help:
      That's more than 3 moves in a turn.
      Nothing on that line was played.
      Rose, 2 moves left. Type FROM TO, done or help:
      Rose swims b6 to a9.
      Rose swims d7 to a8.
      Rose, 0 moves left. Type done or undo:
      That's more than 3 moves in a turn.
      Nothing on that line was played.
      Rose, 0 moves left. Type done or undo:

      === Round 1 of 8. The water is at 8. ===
      Rose to move, then Slate. Dolphins: a8 a9 g7 i3 l7.
      Rose, 0 moves left. Type done or undo:
      """
  })
}

test "a line with any other action, or an empty one, isn't understood" with scenarios {
  with_tool(() => {
    expect run_game("--seed 3 human computer", [
      "b6 a9, undo", "b6 a9,", "done, b6 a9", "b6 a9 d7 a8", "Rose:", "Bob: b6 a9",
      "Slate: c7 a8, map", "save a,b", "undo",
    ]).replies() == """
      I don't understand that. Type help for the commands.
      Rose, 3 moves left. Type FROM TO, done or help:
      I don't understand that. Type help for the commands.
      Rose, 3 moves left. Type FROM TO, done or help:
      I don't understand that. Type help for the commands.
      Rose, 3 moves left. Type FROM TO, done or help:
      I don't understand that. Type help for the commands.
      Rose, 3 moves left. Type FROM TO, done or help:
      I don't understand that. Type help for the commands.
      Rose, 3 moves left. Type FROM TO, done or help:
      I don't understand that. Type help for the commands.
      Rose, 3 moves left. Type FROM TO, done or help:
      I don't understand that. Type help for the commands.
      Rose, 3 moves left. Type FROM TO, done or help:
      Can't save to a,b.
      Rose, 3 moves left. Type FROM TO, done or help:
      You haven't moved in this turn.
      Rose, 3 moves left. Type FROM TO, done or help:
      """
  })
}

test "a line is saved and resumed like any moves, unless it's refused" with scenarios {
  with_tool(() => {
    expect run_game("--seed 3 human computer", [
      "save one.txt", "b6 a9, d7 a8, done", "a9 a6, a8 a4", "j6 i3, l7 m4", "j6 j6, done",
    ]).replies() == """
      Saved to one.txt.
      Rose, 3 moves left. Type FROM TO, done or help:
      Rose swims b6 to a9.
      Rose swims d7 to a8.

      Slate swims c7 to e9, for the fish in pool d9.
      Slate swims f6 to e3, with an eye on pool a1.
      Slate swims n6 to k6, with an eye on pool i9.

      The water falls to 7.
      Pool a9 is cut off (Rose 2). Rose takes 7 fish.
      Pool d9 is cut off (Slate 1). Slate takes 8 fish.

      Slate swims e9 to g10, for the fish in pool g11.
      Slate swims h7 to h11, for the fish in pool g11.
      Slate swims k6 to m8, with an eye on pool m8.

      === Round 2 of 8. The water is at 7. ===
      Rose to move, then the water falls. Dolphins: a8 a9 g7 j6 l7.
      Move now or be stranded: a8 a9.
      Rose, 3 moves left. Type FROM TO, done or help:
      Rose swims a9 to a6.
      Rose swims a8 to a4.
      Rose, 1 move left. Type FROM TO, done or help:
      That's more than 3 moves in a turn.
      Nothing on that line was played.
      Rose, 1 move left. Type FROM TO, done or help:
      j6 j6: A dolphin is already there.
      Nothing on that line was played.
      Rose, 1 move left. Type FROM TO, done or help:
      """
    expect read_file("one.txt") == unplayed + """
      Rose: b6 a9, d7 a8, done
      Slate: c7 e9, f6 e3, n6 k6, done
      Slate: e9 g10, h7 h11, k6 m8, done
      Rose: a9 a6, a8 a4

      """
    expect run_game("--resume one.txt", ["undo", "a8 a4, j6 i3, done"]).replies() == """
      Your last move is taken back.
      Rose, 2 moves left. Type FROM TO, done or help:
      Rose swims a8 to a4.
      Rose swims j6 to i3.

      The water falls to 6.
      Pool g11 is cut off (Slate 2). Slate takes 3 fish.

      === Round 3 of 8. The water is at 6. ===
      Rose to move, then Slate. Dolphins: a4 a6 g7 i3 l7.
      Rose, 3 moves left. Type FROM TO, done or help:
      """
  })
}

test "a no-break space is a space, in a record and in a typed line" with scenarios {
  with_tool(() => {
    write_file(
      "mail.txt",
      "map\u{a0}3\nplayers human\u{a0}human\n\u{a0}\nRose:\u{a0}b6 a9, done\u{a0}\n",
    )
    expect run_game("--resume mail.txt", [
      "c7\u{a0}a8",
      "\u{a0}Slate\u{202f}:\u{a0}h7 f9,\u{a0}done\u{a0}",
    ]).replies() == """
      Slate swims c7 to a8.
      Slate, 2 moves left. Type FROM TO, done or help:
      Slate swims h7 to f9.

      The water falls to 7.
      Pool a9 is cut off (Rose 1, Slate 1). Rose and Slate take 3 fish each, and 1 gets away.
      Pool d9 is cut off (Slate 1). Slate takes 8 fish.

      === Round 2 of 8. The water is at 7. ===
      Slate to move, then Rose. Dolphins: a8 f6 f9 k7 n6.
      Move now or be stranded: a8 f9.
      Slate, 3 moves left. Type FROM TO, done or help:
      """
    expect read_file("mail.txt")
      == "map 3\nplayers human human\nRose: b6 a9, done\nSlate: c7 a8, h7 f9, done\n"
  })
}
