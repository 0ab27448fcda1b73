// Grades a stone, and finds the cells that would have been better.
pub module

part proofs/grades

import geometry/bitboard { Cells }
import geometry/grid { Cell, Player }
import geometry/positions { Position }
import ./analysis {
  fewest_moves, fewest_moves_by, holds_out, longest_defences, more_time_spoils_no_win,
  winning_moves,
}
import ./attacks { Depth }
import ./combined_search { CombinedSearch }
import ./rules { game_at, more_moves_are_enough, only_one_side_wins }

// What a stone does for the side that plays it, best first. A win counts the stone itself, and a
// loss counts the opponent's moves after it.
pub type Grade = wins(moves: Int) | undecided | loses(moves: Int)

// The best grade that a position has to offer, and the cells that have it.
pub data Best { grade: Grade, cells: Cells }

// By the rules of the game, the side to move gets this grade for a stone on the cell.
pub spec fn has_grade(position: Position, cell: Cell, grade: Grade, depth: Int) -> Bool {
  game = game_at(position)
  position.empty_cells().has(cell) and match grade {
    :wins(moves) =>
      moves <= depth and game.wins_by(cell, moves) and not game.wins_by(cell, moves - 1)
    :undecided => not game.wins_by(cell, depth) and holds_out(position, cell, depth)
    :loses(moves) => moves <= depth
      and not holds_out(position, cell, moves)
      and holds_out(position, cell, moves - 1)
  }
}

pub spec fn Grade.is_better_than(self, other: Grade) -> Bool {
  match (self, other) {
    (:wins(moves), :wins(other_moves)) => moves < other_moves
    (:loses(moves), :loses(other_moves)) => moves > other_moves
    (:wins(_), _) | (_, :loses(_)) => true
    else => false
  }
}

pub spec fn can_be_bettered(played: Grade, position: Position, depth: Int) -> Bool {
  any cell: Cell {
    any grade: Grade {
      has_grade(position, cell, grade, depth) and grade.is_better_than(played)
    }
  }
}

// These are all the cells with their grade, and no cell has a better one.
pub spec fn is_best(best: Best, position: Position, depth: Int) -> Bool {
  not best.cells.is_empty()
    and (every cell: Cell {
      best.cells.has(cell) == has_grade(position, cell, best.grade, depth)
    })
    and not can_be_bettered(best.grade, position, depth)
}

pub fn Grade.favors(self, mover: Player) -> Player? {
  match self {
    :wins(_) => mover
    :undecided => none
    :loses(_) => mover.opponent
  }
}

pub fn grade_stone(
  edit search: CombinedSearch,
  position: Position,
  cell: Cell,
  depth: Depth,
) -> Grade {
  proved require not position.is_over() and position.empty_cells().has(cell)
  claim has_grade(position, cell, result, depth)

  if fewest_moves_by(edit search, position, cell, depth) is some(moves) { return :wins(moves) }
  loss = fewest_moves(edit search, position.after(cell), depth) else return :undecided
  :loses(loss)
}

// Returns the best cells, if they're better than a stone that was played with this grade.
pub fn better_than(
  edit search: CombinedSearch,
  position: Position,
  played: Grade,
  depth: Depth,
) -> Best? {
  proved require not position.is_over()
  proved require any cell: Cell { has_grade(position, cell, played, depth) }
  claim (result is not none) == can_be_bettered(played, position, depth)
  claim if result is some(best) { is_best(best, position, depth) }

  proof more_time_spoils_no_win(position)
  if fewest_moves(edit search, position, depth) is some(quickest) {
    if played == :wins(quickest) { return none }
    return quickest_wins(edit search, position, depth)
  }

  if played == :undecided { return none }
  best = best_defences(edit search, position, depth)
  if best.grade == played { none } else { best }
}

// Returns the best cells, if they win.
pub fn quickest_wins(edit search: CombinedSearch, position: Position, depth: Depth) -> Best? {
  proved require not position.is_over()
  claim (result is not none) == game_at(position).can_win(depth)
  claim if result is some(best) { is_best(best, position, depth) and best.grade is :wins(_) }

  proof more_time_spoils_no_win(position)
  quickest = try fewest_moves(edit search, position, depth)
  wins = winning_moves(edit search, position, quickest)
  Best { grade: :wins(quickest), cells: Cells.of(wins.map(win => win.move)) }
}

// Returns the best cells for a side that has no win.
fn best_defences(edit search: CombinedSearch, position: Position, depth: Depth) -> Best {
  proved require not position.is_over() and not position.empty_cells().is_empty()
  proved require not game_at(position).can_win(depth)
  claim is_best(result, position, depth)

  proof more_moves_are_enough(game_at(position), depth)
  (grade, cells) = match longest_defences(edit search, position, depth) {
    :escape(cells) => (Grade.undecided, cells)
    :delay(cells, moves) => (Grade.loses(moves), cells)
  }

  prove cells.size > 0 and Cells.of(cells).has(cells[0])
  prove every cell: Cell { cells.has(cell) == has_grade(position, cell, grade, depth) }
  proof no_defence_is_better(position, grade, depth)
  Best { grade, cells: Cells.of(cells) }
}
