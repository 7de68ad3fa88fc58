// The squares of the forest floor, and their names, which run from A1 to X16.

pub const columns = 24
pub const rows = 16
pub const cell_count = columns * rows

pub type Cell = Int where 0 <= it < cell_count

pub fn column_of(cell: Cell) -> Int { cell % columns }
pub fn row_of(cell: Cell) -> Int { cell / columns }

// Returns none beyond the edge of the map.
pub fn cell_at(column: Int, row: Int) -> Cell? {
  if 0 <= column < columns and 0 <= row < rows { row * columns + column } else { none }
}

// Ants never step diagonally, so a stream that runs diagonally still stops them.
pub fn steps_between(a: Cell, b: Cell) -> Int {
  // One step is to the next row, or along the same row, and never off one edge and onto the other.
  claim (result == 1) == ((a - b).abs() == 24 or ((a - b).abs() == 1 and a / 24 == b / 24))

  (column_of(a) - column_of(b)).abs() + (row_of(a) - row_of(b)).abs()
}

pub table Direction | across: Int | down: Int {
  north             | 0           | -1
  west              | -1          | 0
  east              | 1           | 0
  south             | 0           | 1
}

pub fn neighbor(cell: Cell, direction: Direction) -> Cell? {
  claim if result is some(next) { steps_between(cell, next) == 1 }

  cell_at(column_of(cell) + direction.across, row_of(cell) + direction.down)
}

pub proof fn steps_go_to_neighbors(cell: Cell, next: Cell) {
  require steps_between(cell, next) == 1
  claim neighbor(cell, :north) == next
    or neighbor(cell, :west) == next
    or neighbor(cell, :east) == next
    or neighbor(cell, :south) == next
}

// Returns the cells that pass a test, in reading order.
pub fn cells_where(is_wanted: fn(Cell) -> Bool) -> List<Cell> {
  claim every cell: Cell { result.has(cell) == is_wanted(cell) }
  claim every later in 0..result.size {
    every earlier in 0..later { result[earlier] < result[later] }
  }

  var cells = List<Cell>()
  for next in 0..cell_count {
    invariant every cell: Cell { cells.has(cell) == (cell < next and is_wanted(cell)) }

    if is_wanted(next) { cells.push(next) }
  }

  cells
}

pub fn cells_within(steps: Int, center: Cell) -> List<Cell> {
  cells_where(cell => steps_between(cell, center) <= steps)
}

// Picks the first `count` of these cells that are at least `steps` from each other.
pub fn spread_out(cells: [Cell], steps: Int, count: Size) -> List<Cell> {
  claim every cell in result { cells.has(cell) }

  var picked = List<Cell>()
  for cell in cells {
    if picked.size == count { break }
    if picked.all(other => steps_between(cell, other) >= steps) { picked.push(cell) }
  }

  picked
}

pub fn column_letter(column: Int) -> Char {
  require 0 <= column < columns

  Char(u8(Int('A') + column))
}

pub fn cell_name(cell: Cell) -> Text { "{column_letter(column_of(cell))}{row_of(cell) + 1}" }

// Reads a name such as "K7", in either case.
pub fn parse_cell(name: Str) -> Cell? {
  letter = (try name.bytes.first()).lower_ascii()
  number = try name.bytes[1..].parse_digits(10)
  if not 1 <= number <= rows { return none }
  cell_at(Int(letter) - Int('a'), Int(number) - 1)
}

test "every cell's name reads back" {
  for cell in 0..cell_count { expect parse_cell(cell_name(cell)) == cell }
}

test "a name that's off the map is refused" {
  expect parse_cell(each("", "k", "7", "y1", "a0", "a17", "a-1", "é1", "a99999999999999999999"))
    is none
}

expect parse_cell("x16") == cell_count - 1
expect neighbor(columns - 1, :east) is none
