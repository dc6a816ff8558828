// The squares of the map, and their names.

pub const width = 14
pub const height = 11
pub const square_count = width * height

// Squares are numbered row by row, from the top left.
pub type Square = Int where 0 <= it < square_count

pub const squares: List<Square> = List.filled_by(square_count, square => square)

pub proof fn lists_each_square() {
  claim squares.size == square_count and every at in 0..square_count { squares[at] == at }
}

// Counts the steps along rows and columns, whatever is in the way.
pub spec fn squares_apart(a: Square, b: Square) -> Int {
  (a % width - b % width).abs() + (a / width - b / width).abs()
}

// Squares touch along a side. A corner isn't enough.
pub spec fn touches(a: Square, b: Square) -> Bool { squares_apart(a, b) == 1 }

pub fn neighbors(square: Square) -> List<Square> {
  claim every other in 0..square_count { result.has(other) == touches(square, other) }

  var found = List<Square>()
  if square >= width { found.push(square - width) }
  if square % width > 0 { found.push(square - 1) }
  if square % width < width - 1 { found.push(square + 1) }
  if square + width < square_count { found.push(square + width) }
  found
}

pub fn column_letter(column: Int) -> Char {
  require 0 <= column < width

  Char(u8(column) + 'a')
}

// Returns a name such as "c4", for the third column and the fourth row.
pub fn name(square: Square) -> Text { "{column_letter(square % width)}{square / width + 1}" }

pub fn parse(word: Str) -> Square? {
  column = Int(try word.get(0)) - Int(u8('a'))
  if not (0 <= column < width) { return none }
  row = try word.bytes[1..].parse_digits(10)
  if not (1 <= row <= height) { return none }
  (Int(row) - 1) * width + column
}

expect name(0) == "a1"
expect name(square_count - 1) == "n11"
expect neighbors(width - 1).map(square => name(square)) == ["m1", "n2"]

test "every square's name reads back" {
  for square in 0..square_count { expect parse(name(square)) == square }
}

test "a name that's off the map is refused" {
  expect parse(each("", "a", "a0", "a12", "o1", "1a", "a-1", "é1", "a99999999999999999999")) is none
}
