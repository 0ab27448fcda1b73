// Grades a stone, and finds the cells that would have been better.
pub module

import geometry/bitboard { Cells }
import geometry/grid { Cell, Player }
import geometry/positions { Position }
import ./analysis { Analyst, Depth }

// What a stone does for the side that plays it, best first. A win counts the stone itself, and a
// loss counts the opponent's moves after it.
pub type Grade = wins(moves: Int) | undecided | loses(moves: Int)

// The best grade that a position has to offer, and the cells that have it.
pub data Best { grade: Grade, cells: Cells }

pub fn Grade.favors(self, mover: Player) -> Player? {
  match self {
    :wins(_) => mover
    :undecided => none
    :loses(_) => mover.opponent
  }
}

pub fn grade_stone(edit analyst: Analyst, position: Position, cell: Cell, depth: Depth) -> Grade {
  if analyst.win_by(position, cell, depth) is some(win) { return :wins(win.moves) }
  loss = analyst.forced_win(position.after(cell), depth) else return :undecided
  :loses(loss.moves)
}

// Returns the best cells, if they're better than a stone that was played with this grade.
pub fn better_than(
  edit analyst: Analyst,
  position: Position,
  played: Grade,
  depth: Depth,
) -> Best? {
  if analyst.forced_win(position, depth) is some(quickest) {
    if played == :wins(quickest.moves) { return none }
    return quickest_wins(edit analyst, position, depth)
  }

  if played == :undecided { return none }
  best = best_defences(edit analyst, position, depth)
  if best.grade == played { none } else { best }
}

// Returns the best cells, if they win.
pub fn quickest_wins(edit analyst: Analyst, position: Position, depth: Depth) -> Best? {
  quickest = try analyst.forced_win(position, depth)
  wins = analyst.winning_moves(position, quickest.moves)
  Best { grade: :wins(quickest.moves), cells: Cells.of(wins.map(win => win.plan.move)) }
}

// Returns the best cells for a side that has no win.
fn best_defences(edit analyst: Analyst, position: Position, depth: Depth) -> Best {
  match analyst.longest_defences(position, depth) {
    :escape(cells) => Best { grade: :undecided, cells: Cells.of(cells) }
    :delay(cells, moves) => Best { grade: :loses(moves), cells: Cells.of(cells) }
  }
}
