// A game as it was pasted, with the position that each move was played in.
pub module

import geometry/grid { Cell }
import geometry/positions { Position }

pub type Move = stone(Cell) | swap_pieces | swap_sides | resign

// A move, and the position just before it.
pub data Turn { position: Position, move: Move }

// A diagram's stones have no turns.
pub data Record { turns: List<Turn>, final_position: Position }

// Moves are counted from 1, whatever numbers they were written with.
pub fn Record.position_before(self, number: Int) -> Position? {
  claim (result is not none) == (1 <= number <= @turns.size)
  claim if result is some(position) { position == @turns[number - 1].position }

  if 1 <= number <= @turns.size { @turns[number - 1].position } else { none }
}
