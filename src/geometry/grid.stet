// The shape of the board, a cell at a time. The claims about bitboards are stated in these terms.
//
// Each row is drawn half a cell to the right of the one above, so b2 touches b1 and c1 above it,
// a2 and c2 beside it, and a3 and b3 below it.
pub module

pub const side = 11
pub const cell_count = 121

// A row or a column, counted from the top left corner.
pub type Coordinate = Int where 0 <= it < side

// The cells are numbered along each row in turn, so a1 is 0, k1 is 10 and a2 is 11.
pub type Cell = Int where 0 <= it < cell_count

pub fn cell_at(row: Coordinate, column: Coordinate) -> Cell { row * side + column }
pub fn row_of(cell: Cell) -> Coordinate { cell / side }
pub fn column_of(cell: Cell) -> Coordinate { cell % side }

pub table Direction | down: Int | across: Int | clockwise: Direction | opposite: Direction {
  east              | 0         | 1           | :south_east          | :west
  south_east        | 1         | 0           | :south_west          | :north_west
  south_west        | 1         | -1          | :west                | :north_east
  west              | 0         | -1          | :north_west          | :east
  north_west        | -1        | 0           | :north_east          | :south_east
  north_east        | -1        | 1           | :east                | :south_west
}

// Returns the next cell in a direction, or none if that's off the board.
pub fn next_to(cell: Cell, direction: Direction) -> Cell? {
  row = try Coordinate.of(row_of(cell) + direction.down)
  cell_at(row, try Coordinate.of(column_of(cell) + direction.across))
}

pub type Edge = top | bottom | left | right

pub table Player | opponent: Player | first_edge: Edge | last_edge: Edge {
  black          | :white           | :top             | :bottom
  white          | :black           | :left            | :right
}

pub spec fn is_on_edge(cell: Cell, edge: Edge) -> Bool {
  match edge {
    :top => row_of(cell) == 0
    :bottom => row_of(cell) == side - 1
    :left => column_of(cell) == 0
    :right => column_of(cell) == side - 1
  }
}

// This goes by rows and columns, so the last cell of a row doesn't touch the first of the next.
pub spec fn touches(a: Cell, b: Cell) -> Bool {
  down = row_of(b) - row_of(a)
  across = column_of(b) - column_of(a)
  (down == 0 and (across == -1 or across == 1))
    or (down == -1 and (across == 0 or across == 1))
    or (down == 1 and (across == -1 or across == 0))
}
