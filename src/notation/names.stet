// The names of cells and players.
pub module

import geometry/grid { Cell, Coordinate, Player, cell_at, column_of, row_of }

pub fn column_letter(column: Coordinate) -> Char { Char(u8('a' + column)) }

pub fn cell_name(cell: Cell) -> Text { "{column_letter(column_of(cell))}{row_of(cell) + 1}" }

pub fn cell_names(cells: [Cell]) -> Text { cells.map(cell => cell_name(cell)).join(" ") }

// Reads a name from a1 to k11, in either case.
pub fn parse_cell(name: Str) -> Cell? {
  letter = try name.get(0)
  column = try Coordinate.of(Int(letter.lower_ascii()) - 'a')
  number = try name.bytes[1..].parse_digits(10)
  if number == 0 { return none }
  cell_at(try Coordinate.of(Int(try u8.of(number)) - 1), column)
}

pub table player_name(player: Player) -> Str {
  :black => "Black"
  :white => "White"
}

expect cell_names([0, 10, 11, 120]) == "a1 k1 a2 k11"
expect parse_cell("F6") == 60

test "every cell's name reads back" {
  cell: Cell = each(0..121)
  expect parse_cell(cell_name(cell)) == cell
}

test "a name that's off the board is refused" {
  name = each("", "a", "a0", "a12", "l1", "a-1", "a+1", "1a", "é1", "a257", "a18446744073709551615")
  expect parse_cell(name) == none
}
