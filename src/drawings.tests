// Small maps for tests.
import ./forest { Forest }
import ./grid { Square, square_count }
import ./pools { Heights }

pub fn at(name: Str) -> Square { grid.parse(name) else panic("not a square") }

// Each digit is a height. The rest of the map is trees, and the river is at a1.
pub fn drawn(rows: [Str]) -> Forest {
  var ground: Heights = [9; square_count]
  for row, line in rows {
    for column, digit in line.bytes { ground[row * grid.width + column] = Int(digit - '0') }
  }

  Forest(ground, 0)
}

// The first drop cuts off the pool from e1 to i2, and the third splits it along column g.
pub fn lagoon() -> Forest {
  drawn([
    "001833633",
    "001833633",
    "002999999",
    "005119999",
  ])
}
