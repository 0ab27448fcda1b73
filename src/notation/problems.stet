// What can be wrong with a pasted position.
pub module

import geometry/grid { Cell, Player }
import ./names { cell_name, player_name }

pub type Problem =
  | not_a_move(Text)
  | occupied(Cell)
  | misplaced_swap
  | already_won(Player)
  | already_resigned

pub fn Problem.message(self) -> Text {
  match self {
    :not_a_move(word) => "\"{word}\" isn't a move: expected a cell from a1 to k11, or swap"
    :occupied(cell) => "{cell_name(cell)} already has a stone"
    :misplaced_swap => "a swap can only be the second move of a game"
    :already_won(winner) => "there's a move after {player_name(winner)} has won"
    :already_resigned => "there's a move after a resignation"
  }
}
