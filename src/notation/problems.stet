// What can be wrong with a pasted position.
pub module

import geometry/grid { Cell, Player }
import ./names { cell_name, player_name }

pub type Unreadable = no_position | at_line(Int, Problem)

pub fn Unreadable.message(self) -> Text {
  match self {
    :no_position => "there's no position in the input"
    :at_line(number, problem) => "line {number}: {problem.message()}"
  }
}

pub type Problem =
  | not_a_move(Text)
  | occupied(Cell)
  | wrong_move_number(Int)
  | misplaced_dots(number: Int)
  | misplaced_swap
  | already_won(Player)
  | already_resigned
  | unknown_mark(Char)
  | wrong_row_length(Int)
  | wrong_row_number(expected: Int)
  | too_few_rows(Int)
  | too_many_rows
  | wrong_lean
  | second_turn_line

pub fn Problem.message(self) -> Text {
  match self {
    :not_a_move(word) => "\"{word}\" isn't a move: expected a cell from a1 to k11, or swap"
    :occupied(cell) => "{cell_name(cell)} already has a stone"
    :wrong_move_number(number) =>
      "move number {number} is out of step, so moves are missing or in the wrong order"
    :misplaced_dots(number) =>
      "\"{number}...\" can only stand before the second move of pair {number}"
    :misplaced_swap => "a swap can only be the second move of a game"
    :already_won(winner) => "there's a move after {player_name(winner)} has won"
    :already_resigned => "there's a move after a resignation"
    :unknown_mark(mark) => "expected moves, or a row of X, O and dots, but found \"{mark}\""
    :wrong_row_length(cells) => "a row needs 11 cells, but this one has {cells}"
    :wrong_row_number(expected) => "this is row {expected}, but it has another number"
    :too_few_rows(rows) => "a diagram needs 11 rows, but this one has {rows}"
    :too_many_rows => "the diagram has more than 11 rows"
    :wrong_lean =>
      "the diagram leans the wrong way: b1 has to touch a2, so lower rows go to the right"
    :second_turn_line => "the diagram has already said who is to move"
  }
}
