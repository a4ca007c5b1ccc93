// The board's squares, and how they lie next to each other.

pub const side = 14
pub const area = side * side

const column_letters = "abcdefghijklmn"

// Squares are numbered in reading order, from a1 in the northwest corner.
pub type Square = Int where 0 <= it < area

// A height or a depth for each square.
pub type Heights = [Int; area]

pub fn column(square: Square) -> Int { square % side }

pub fn row(square: Square) -> Int { square / side }

// Returns none for a place that's off the board.
pub fn square_at(x: Int, y: Int) -> Square? {
  if 0 <= x < side and 0 <= y < side { y * side + x } else { none }
}

pub fn is_edge(square: Square) -> Bool {
  column(square) == 0 or column(square) == side - 1 or row(square) == 0 or row(square) == side - 1
}

// Two squares touch if they share a side. Water doesn't slip between corners.
pub spec fn touches(a: Square, b: Square) -> Bool {
  (column(a) - column(b)).abs() + (row(a) - row(b)).abs() == 1
}

// Counts the moves along rows and columns from one square to the other.
pub fn distance(a: Square, b: Square) -> Int {
  (column(a) - column(b)).abs() + (row(a) - row(b)).abs()
}

pub fn neighbors(square: Square) -> List<Square> {
  claim every other: Square { result.has(other) == touches(square, other) }

  var found = List<Square>()
  if row(square) > 0 { found.push(square - side) }
  if column(square) > 0 { found.push(square - 1) }
  if column(square) < side - 1 { found.push(square + 1) }
  if row(square) < side - 1 { found.push(square + side) }
  found
}

pub fn column_name(x: Int) -> Str { column_letters[x..x + 1] }

pub fn name(square: Square) -> Text { "{column_name(column(square))}{row(square) + 1}" }

// Reads a name such as "c12".
pub fn parse(text: Str) -> Square? {
  x = try column_letters.bytes.find(try text.get(0))
  number = try text.bytes[1..].parse_digits(10)
  if not 1 <= number <= side { return none }
  square_at(x, Int(number) - 1)
}

test "a square's name reads back" {
  square = each(0..area)
  expect parse(name(square)) == square
}

expect name(0) == "a1" and name(area - 1) == "n14"

test "other text isn't a square" {
  expect parse(each("", "a", "a0", "a15", "o1", "a-1", "1a", "é1", "a99999999999999999999")) is none
}
