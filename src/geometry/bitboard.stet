// Sets of cells, with one bit for each cell of the board.
pub module

import u128 { U128 }
import ./grid { Cell, Direction, Edge, cell_count, is_on_edge, side, touches }

pub type Cells { bits: U128 }
  // No set has anything in it that's off the board.
  claim @bits.high >> (cell_count - 64) == 0

pub Cells is Equal

const board_mask = U128 { high: 0x01ff_ffff_ffff_ffff, low: 0xffff_ffff_ffff_ffff }
const first_row = U128 { high: 0, low: 0x7ff }
const first_column = U128 { high: 0x0000_4008_0100_2004, low: 0x0080_1002_0040_0801 }

pub fn Cells.empty() -> Cells {
  claim every cell: Cell { not result.has(cell) }

  Cells { bits: u128.zero }
}

pub fn Cells.all() -> Cells {
  claim every cell: Cell { result.has(cell) }

  Cells { bits: board_mask }
}

pub fn Cells.only(cell: Cell) -> Cells {
  claim every other: Cell { result.has(other) == (other == cell) }

  Cells { bits: U128 { low: 1 }.shl(cell) }
}

pub fn Cells.of(cells: [Cell]) -> Cells {
  claim every cell: Cell { result.has(cell) == cells.has(cell) }

  var set = Cells.empty()
  for at, listed in cells {
    invariant every cell: Cell { set.has(cell) == cells[..at].has(cell) }

    set = set.plus(listed)
  }

  set
}

pub fn Cells.along(edge: Edge) -> Cells {
  claim every cell: Cell { result.has(cell) == is_on_edge(cell, edge) }

  Cells {
    bits: match edge {
      :top => first_row
      :bottom => first_row.shl(cell_count - side)
      :left => first_column
      :right => first_column.shl(side - 1)
    },
  }
}

pub fn Cells.has(self, cell: Cell) -> Bool {
  word = if cell < 64 { @bits.low >> cell } else { @bits.high >> (cell - 64) }
  word & 1 == 1
}

pub fn Cells.is_empty(self) -> Bool {
  claim result == every cell: Cell { not @has(cell) }

  prove if @bits != u128.zero {
    @bits.trailing_zeros() < cell_count and @has(@bits.trailing_zeros())
  }

  @bits == u128.zero
}

pub fn Cells.size(self) -> Int { @bits.count_ones() }

pub spec fn is_only(cell: Cell, cells: Cells) -> Bool {
  every other: Cell { cells.has(other) == (other == cell) }
}

// Returns the cell that comes first in reading order.
pub fn Cells.first(self) -> Cell? {
  claim if result is some(cell) { @has(cell) } else { @is_empty() }
  claim if result is some(cell) {
    every other: Cell {
      if @has(other) { cell <= other }
    }
  }

  Cell.of(@bits.trailing_zeros())
}

// Returns the cell with the highest score. A tie goes to the first in reading order.
pub fn Cells.best_by(self, scores: [Int; cell_count]) -> Cell? {
  claim if result is none { @is_empty() }

  var best = try @first(), rest = self
  while rest.first() is some(cell) {
    if scores[cell] > scores[best] { best = cell }
    rest = rest.minus(cell)
  }

  best
}

pub fn Cells.union(self, other: Cells) -> Cells {
  claim every cell: Cell { result.has(cell) == (@has(cell) or other.has(cell)) }

  Cells { bits: @bits.bit_or(other.bits) }
}

pub fn Cells.intersection(self, other: Cells) -> Cells {
  claim every cell: Cell { result.has(cell) == (@has(cell) and other.has(cell)) }

  Cells { bits: @bits.bit_and(other.bits) }
}

pub fn Cells.difference(self, other: Cells) -> Cells {
  claim every cell: Cell { result.has(cell) == (@has(cell) and not other.has(cell)) }

  Cells { bits: @bits.bit_and(other.bits.bit_not()) }
}

pub fn Cells.plus(self, cell: Cell) -> Cells { @union(Cells.only(cell)) }
pub fn Cells.minus(self, cell: Cell) -> Cells { @difference(Cells.only(cell)) }
pub fn Cells.overlaps(self, other: Cells) -> Bool { not @intersection(other).is_empty() }

// No cell is repeated, either.
pub spec fn is_in_reading_order(cells: [Cell]) -> Bool {
  every later in 0..cells.size {
    every at in 0..later { cells[at] < cells[later] }
  }
}

// Returns the cells in reading order.
pub fn Cells.list(self) -> List<Cell> {
  claim every cell: Cell { result.has(cell) == @has(cell) }
  claim is_in_reading_order(result)
  claim result.size == @size()

  var cells = List<Cell>(), rest = self
  while rest.first() is some(cell) {
    invariant every other: Cell { @has(other) == (cells.has(other) or rest.has(other)) }
    invariant every listed in cells {
      every other: Cell {
        if rest.has(other) { listed < other }
      }
    }

    invariant is_in_reading_order(cells)
    invariant cells.size + rest.size() == @size()

    proof one_fewer(rest, cell)
    cells.push(cell)
    rest = rest.minus(cell)
  }

  cells
}

// Moves each cell one step, and drops those that would leave the board.
pub inline fn Cells.shifted(self, direction: Direction) -> Cells {
  // A cell in an outer column is dropped before it's shifted outward, or it would wrap.
  can_go_west = @bits.bit_and(first_column.bit_not())
  can_go_east = @bits.bit_and(first_column.shl(side - 1).bit_not())
  moved = match direction {
    :east => can_go_east.shl(1)
    :south_east => @bits.shl(side)
    :south_west => can_go_west.shl(side - 1)
    :west => can_go_west.shr(1)
    :north_west => @bits.shr(side)
    :north_east => can_go_east.shr(side - 1)
  }

  Cells { bits: moved.bit_and(board_mask) }
}

// Returns every cell that touches one of these.
pub fn Cells.neighbors(self) -> Cells {
  claim every cell: Cell {
    result.has(cell) == any other: Cell { @has(other) and touches(other, cell) }
  }

  beside = @shifted(:west).union(@shifted(:east))
  above = @shifted(:north_west).union(@shifted(:north_east))
  below = @shifted(:south_west).union(@shifted(:south_east))
  around = beside.union(above).union(below)
  prove every cell in 0..121 { around.has(cell) == has_one_around(self, cell) } by bits
  prove every cell: Cell {
    has_one_around(self, cell) == any other: Cell { @has(other) and touches(other, cell) }
  } by {
    six_cells_touch(self, cell)
  }

  around
}

spec fn has_one_around(cells: Cells, cell: Cell) -> Bool {
  (row, column) = (cell / side, cell % side)
  (column > 0 and cells.has(cell - 1))
    or (column < side - 1 and cells.has(cell + 1))
    or (row > 0 and cells.has(cell - side))
    or (row > 0 and column < side - 1 and cells.has(cell - side + 1))
    or (row < side - 1 and cells.has(cell + side))
    or (row < side - 1 and column > 0 and cells.has(cell + side - 1))
}

proof fn six_cells_touch(cells: Cells, cell: Cell) {
  claim has_one_around(cells, cell) == any other: Cell { cells.has(other) and touches(other, cell) }
}

pub proof fn size_is_one(cells: Cells, cell: Cell) {
  require cells.has(cell)
  claim (cells.size() == 1) == is_only(cell, cells)

  rest = cells.minus(cell)
  one_fewer(cells, cell)
  only_zero_has_no_bits(rest.bits.low)
  only_zero_has_no_bits(rest.bits.high)
  prove (rest.size() == 0) == rest.is_empty()
}

pub proof fn same_cells(a: Cells, b: Cells) {
  require every cell: Cell { a.has(cell) == b.has(cell) }
  claim a == b

  prove a.difference(b).is_empty() and b.difference(a).is_empty()
}

proof fn only_zero_has_no_bits(word: u64) { claim (word.count_ones() == 0) == (word == 0) by bits }

pub proof fn one_fewer(cells: Cells, cell: Cell) {
  require cells.has(cell)
  claim cells.minus(cell).size() == cells.size() - 1

  if cell < 64 {
    one_bit_fewer(cells.bits.low, cell)
  } else {
    one_bit_fewer(cells.bits.high, cell - 64)
  }
}

proof fn one_bit_fewer(word: u64, at: Int) {
  require 0 <= at < 64, (word >> at) & 1 == 1
  claim (word & ~(u64(1) << at)).count_ones() == word.count_ones() - 1 by bits
}
