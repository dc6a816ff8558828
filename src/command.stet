// Reads what a player types.
import unicode
import ./forest { Level }
import ./game { Move, moves_per_turn, stranding_cost, swim_range }
import ./grid { Square }
import ./majority { Pod }
import ./referee { Request, Turn }
import ./view

pub type Command =
  | play(Request)
  | reach(Square)
  | map(Level?)
  | tree
  | hint
  | save(Text)
  | help
  | rules
  | quit

pub spec fn is_yes(line: Str) -> Bool {
  unicode.words(line.lower_ascii()) is [word] and (word == "yes" or word == "y")
}

// Reads a line that's typed in this pod's turn. A simple command comes first, so `b6 a9` is just a
// move, and `save a,b` names a file.
pub fn parse(line: Str, pod: Pod) -> Command? {
  claim (result is some(:play(:agree))) == is_yes(line)

  parse_simple(line) else :play(:act(:line(try parse_turn(line, pod))))
}

// Reads any command but a turn on one line.
pub fn parse_simple(line: Str) -> Command? {
  lower = line.lower_ascii()
  match unicode.words(lower) {
    ["done"] => :play(:act(:end_turn))
    ["undo"] => :play(:undo)
    ["yes"] | ["y"] => :play(:agree)
    ["no"] | ["n"] => :play(:decline)
    ["map"] => :map(none)
    ["map", level] => :map(try Level.of(try level.to_int()))
    ["tree"] => :tree
    ["hint"] => :hint
    ["save", _] => :save(unicode.words(line)[1])  // A file's name keeps its case.
    ["help"] | ["?"] => :help
    ["rules"] => :rules
    ["quit"] => :quit
    [square] => :reach(try grid.parse(square))
    [from, to] => :play(:act(:swim(Move { from: try grid.parse(from), to: try grid.parse(to) })))
    else => none
  }
}

// Reads a line such as `Rose: b6 a9, done`. The name may be left out only if there's a default.
pub fn parse_turn(line: Str, default_pod: Pod? = none) -> Turn? {
  (name, after_name) = line.cut(':')
  pod = if after_name is none { default_pod } else { view.pod_named(unicode.trim(name)) }
  var turn = Turn { pod: try pod, moves: [], is_ended: false }
  for action in (after_name else line).split(',') {
    if turn.is_ended { return none }
    match parse_simple(action) {
      some(:play(:act(:swim(move)))) => turn.moves.push(move)
      some(:play(:act(:end_turn))) => turn.is_ended = true
      else => return none
    }
  }

  turn
}

pub const help: Text = """
  c6 e4    swim the dolphin on c6 to e4
  c6       list where that dolphin can swim
  done     end your turn
  undo     take back your last move of this turn
  map      show the map again; map 3 looks ahead to level 3
  tree     show the tree of future splits
  hint     ask what the computer would do
  save x   keep the game in a new file called x, from now on
  rules    explain the game
  quit     stop playing

  You can type a whole turn on one line, with or without your pod's name:
  b6 a9, d7 a8, done
  Rose: b6 a9, d7 a8
  Commas separate the moves. done can only come last, and without it your turn stays
  open. A line is all or nothing, and undo takes back one move at a time.

  Left map:   4 water over ground of height 4   ~ the river   * fish
  Right map:  ~ water that reaches the river    o a pool that's cut off   7 seven fish
  Both:       . mud   # dry land   R S P A a dolphin of Rose, Slate, Pearl or Amber

  A file's name starts with a letter or digit, and has only those, . - and _
  The file is a record that you may edit, with a line such as Rose: b6 a9, done for
  each turn. When you start the program, you can give:
  --save FILE     to keep the game in a new file from the start
  --resume FILE   to go on with it; name players too, and they take over the pods
  --round N       with --resume, to try again from round N, and leave FILE as it is
  --replay FILE   to watch it from the start
  """

pub const rules: Text = """
  In a turn, move up to {moves_per_turn} of your dolphins, each up to {swim_range} steps along rows and
  columns, over water and mud. They can pass other dolphins, but not share a square.
  When every pod has had a turn, the water falls by one, and a new pod starts.

  Ground that a drop uncovers is mud for one round, and then dry land.
  After each drop, the largest pod in each pool that's cut off from the river takes
  all its fish. Tied pods get equal shares, rounded down, and the rest get away.

  Then you have one turn to slip out over the mud. A dolphin that's on mud, or in
  a pool that's already cut off, is stranded when the water falls again.
  Rival dolphins may fill the squares that you need. You aren't warned of that.

  Each fish scores 1, and each stranded dolphin costs {stranding_cost}. The highest score wins
  when the water reaches 0.
  """

expect parse("  A1   n11 ", 1) == :play(:act(:swim(Move { from: 0, to: grid.square_count - 1 })))
expect parse("b1", 1) == :reach(1)
expect parse("map 3", 1) == :map(3)
expect parse(" SAVE  Monday.txt ", 1) == :save("Monday.txt")
expect parse("save rose:done", 1) == :save("rose:done")
expect parse("rose:done", 1) == :play(:act(:line(Turn { pod: 0, moves: [], is_ended: true })))
expect parse("n", 1) == :play(:decline)

expect parse_turn(" SLATE :A1  b1 ,Done")
  == Turn { pod: 1, moves: [Move { from: 0, to: 1 }], is_ended: true }

expect parse_turn("a1 b1") is none
expect parse_turn("a1 b1", 2) == Turn { pod: 2, moves: [Move { from: 0, to: 1 }], is_ended: false }

test "anything else isn't a command" {
  expect parse(each("", "a1 z9", "a1 b1 c1", "map 9", "map -1", "map x", "yes please"), 1) is none
  expect parse(each("save", "save my game"), 1) is none
  expect parse(each(",", ":", ": done", "Rose done", "Rose: Rose: done", "Rose: yes"), 1) is none
  expect parse(each("a1 b1,, done", "done, done", "a1 b1, Rose: done", "a1, done"), 1) is none
}
