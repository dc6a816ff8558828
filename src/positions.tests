// Records for tests to resume and compare with, each named for where its game stands.

// A game on map 3 against the computer, at several points.
pub const unplayed = "map 3\nplayers human computer\n"

// Rose is to move, and her dolphin on a9 has to get out.
pub const mid_round_two = unplayed + """
  Rose: b6 a9, done
  Slate: c7 a8, h7 f9, n6 k6, done
  Slate: a8 a4, f6 e3, f9 g10, done

  """

pub const one_move_into_turn_two = mid_round_two + "Rose: a9 b7\n"
pub const two_moves_into_turn_two = mid_round_two + "Rose: a9 b7, j6 i9\n"
pub const start_of_round_three = mid_round_two + "Rose: a9 b7, done\n"
pub const one_move_into_round_three = start_of_round_three + "Rose: j6 i9\n"

// A game on map 12, which the computer wins. Rose's dolphin on c3 has yet to get out.
pub const before_the_last_turn = """
  map 12
  players human computer
  Rose: l7 m10, done
  Slate: c6 e8, f5 i5, n6 m9, done
  Slate: e8 h9, h7 i9, m9 m5, done
  Rose: m10 n7, done
  Rose: j6 l4, n7 n4, done
  Slate: h9 f11, i9 h6, m5 n2, done
  Slate: h6 e7, k6 i4, n2 n6, done
  Rose: n4 m7, done
  Rose: done
  Slate: f11 e8, i5 j6, i4 k6, done
  Slate: e8 d5, e7 c5, k6 h7, done
  Rose: done
  Rose: d6 c3, done
  Slate: d5 c2, c5 d3, done
  Slate: c2 d5, d3 c6, done

  """

pub const finished = before_the_last_turn + "Rose: c3 e5, done\n"

// The turns of two rounds in which neither of two pods moves.
pub const two_idle_rounds = "Rose: done\nSlate: done\nSlate: done\nRose: done\n"
