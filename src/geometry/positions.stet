// The stones on the board, and whose turn it is.
pub module

import ./bitboard { Cells, is_only, size_is_one }
import ./chains { has_won, is_shortest_winning_chain, winning_chain }
import ./grid { Cell, Player, cell_at, column_of, row_of }

pub type Position { black: Cells, white: Cells, pub readonly to_move: Player }
  // No cell holds two stones, so a chain of one player's never passes through the other's.
  claim every cell: Cell { not (@black.has(cell) and @white.has(cell)) }

pub Position is Equal

pub data Victory { winner: Player, chain: List<Cell> }

pub fn Position.opening() -> Position {
  claim result.to_move == :black and every cell: Cell { result.empty_cells().has(cell) }

  Position { black: Cells.empty(), white: Cells.empty(), to_move: :black }
}

pub fn Position.new(black: Cells, white: Cells, to_move: Player) -> Position {
  require not black.overlaps(white)
  claim result.stones(:black) == black and result.stones(:white) == white
  claim result.to_move == to_move

  Position { black, white, to_move }
}

pub fn Position.stones(self, player: Player) -> Cells {
  match player {
    :black => @black
    :white => @white
  }
}

pub fn Position.empty_cells(self) -> Cells {
  claim every cell: Cell {
    result.has(cell) == not (@stones(:black).has(cell) or @stones(:white).has(cell))
  }

  Cells.all().difference(@black.union(@white))
}

// Returns the position after the side to move has put a stone on the cell.
pub fn Position.after(self, cell: Cell) -> Position {
  require @empty_cells().has(cell)
  claim result.to_move != @to_move
  claim result.stones(@to_move) == @stones(@to_move).plus(cell)
  claim result.stones(@to_move.opponent) == @stones(@to_move.opponent)

  match @to_move {
    :black => Position { black: @black.plus(cell), white: @white, to_move: :white }
    :white => Position { black: @black, white: @white.plus(cell), to_move: :black }
  }
}

// Black has one stone, and White has none and is to move.
pub spec fn Position.is_second_move(self) -> Bool {
  @to_move == :white
    and @stones(:white).is_empty()
    and any opening: Cell { is_only(opening, @stones(:black)) }
}

// Returns the position after White has taken over Black's opening stone, or none if this isn't the
// second move of a game. The stone is mirrored, so that it's as far from White's edges as it was
// from Black's.
pub fn Position.after_swap(self) -> Position? {
  claim (result is not none) == @is_second_move()
  claim if result is some(swapped) {
    swapped.to_move == :black and swapped.stones(:black).is_empty() and every cell: Cell {
      swapped.stones(:white).has(cell)
        == @stones(:black).has(cell_at(column_of(cell), row_of(cell)))
    }
  }

  prove every cell: Cell {
    if @black.has(cell) { (@black.size() == 1) == is_only(cell, @black) }
  } by {
    size_is_one(@black, cell)
  }

  if @to_move != :white or @black.size() != 1 or not @white.is_empty() { return none }
  opening = try @black.first()
  mirrored = cell_at(column_of(opening), row_of(opening))
  Position { black: Cells.empty(), white: Cells.only(mirrored), to_move: :black }
}

pub spec fn Position.is_over(self) -> Bool {
  has_won(@stones(:black), :black) or has_won(@stones(:white), :white)
}

pub fn Position.victory(self) -> Victory? {
  claim (result is not none) == @is_over()
  claim if result is some(found) {
    is_shortest_winning_chain(found.chain, @stones(found.winner), found.winner)
      and every cell in found.chain { not @stones(found.winner.opponent).has(cell) }
  }

  if winning_chain(@black, :black) is some(chain) { return Victory { winner: :black, chain } }
  Victory { winner: :white, chain: try winning_chain(@white, :white) }
}
