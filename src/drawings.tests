// Small maps and games for tests.
import ./fishery { Fish }
import ./forest { Forest }
import ./game { Drop, Game, Move }
import ./grid { Square, square_count }
import ./majority { Dolphin }
import ./pools { Heights }

pub fn at(name: Str) -> Square { grid.parse(name) else panic("not a square") }

// Each digit is a height. The rest of the map is trees, and the river is at a1.
pub fn drawn(rows: [Str]) -> Forest {
  var ground: Heights = [9; square_count]
  for row, line in rows {
    for column, digit in line.bytes { ground[row * grid.width + column] = Int(digit - '0') }
  }

  Forest(ground, 0)
}

// The first drop cuts off the pool from e1 to i2, and the third splits it along column g.
pub fn lagoon() -> Forest {
  drawn([
    "001833633",
    "001833633",
    "002999999",
    "005119999",
  ])
}

// Puts this many fish on each of these squares.
pub fn fish_on(shoals: [(Str, Int)]) -> Fish {
  var fish: Fish = [0; square_count]
  for (name, count) in shoals { fish[at(name)] = count }
  fish
}

pub fn lagoon_fish() -> Fish { fish_on([("e1", 3), ("i1", 4), ("e4", 5)]) }

pub fn move(from: Str, to: Str) -> Move { Move { from: at(from), to: at(to) } }

// Each text lists the squares of one pod's dolphins.
pub fn game_on(take forest: Forest, pods: [Str], fish: Fish = [0; square_count]) -> Game {
  var dolphins = List<Dolphin>()
  for pod, names in pods {
    for name in names.words() { dolphins.push(Dolphin { pod, square: at(name) }) }
  }

  Game(forest, fish, pods.size, dolphins)
}

pub fn lagoon_game(pods: [Str]) -> Game { game_on(lagoon(), pods, lagoon_fish()) }

// Every pod that has yet to move passes.
pub fn finish_round(edit game: Game) -> Drop {
  loop {
    if game.end_turn() is some(drop) { return drop }
  }
}
