// A game as it was pasted, with the position that each move was played in.
pub module

import geometry/grid { Cell }
import geometry/positions { Position }

pub type Move = stone(Cell) | swap_pieces | swap_sides | resign

// A move, and the position just before it.
pub type Turn { pub readonly position: Position, pub readonly move: Move }
  claim has_room_for(@position, @move)

// A stone goes on an empty cell, in a game that nobody has won yet.
pub spec fn has_room_for(position: Position, move: Move) -> Bool {
  if move is :stone(cell) { not position.is_over() and position.empty_cells().has(cell) }
}

internal fn Turn.new(position: Position, move: Move) -> Turn {
  proved require has_room_for(position, move)

  Turn { position, move }
}

// A diagram's stones have no turns.
pub data Record { turns: List<Turn>, final_position: Position }

// Moves are counted from 1, whatever numbers they were written with.
pub fn Record.position_before(self, number: Int) -> Position? {
  claim (result is not none) == (1 <= number <= @turns.size)
  claim if result is some(position) { position == @turns[number - 1].position }

  if 1 <= number <= @turns.size { @turns[number - 1].position } else { none }
}
