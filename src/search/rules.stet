// The rules of the game, which say what a forced win is. Every claim about one rests on them, so
// they know nothing of the searches, of plans or of bridges.
pub module

part proofs/rules

import geometry/bitboard { Cells }
import geometry/chains { has_won, more_stones_still_win }
import geometry/grid { Cell, Player }
import geometry/positions { Position }

// A board, and the player whose win is in question.
pub spec data Game { attacker: Player, own: Cells, theirs: Cells }

pub spec fn game_of(attacker: Player, position: Position) -> Game {
  Game { attacker, own: position.stones(attacker), theirs: position.stones(attacker.opponent) }
}

pub spec fn game_at(position: Position) -> Game { game_of(position.to_move, position) }

pub spec fn Game.is_empty(self, cell: Cell) -> Bool { not @own.has(cell) and not @theirs.has(cell) }
pub spec fn Game.after_move(self, cell: Cell) -> Game { Game { ..self, own: @own.plus(cell) } }

pub spec fn Game.after_defence(self, cell: Cell) -> Game {
  Game { ..self, theirs: @theirs.plus(cell) }
}

// Stones are never removed, so a defender who has no chain now didn't get there first.
pub spec fn Game.is_won(self) -> Bool {
  has_won(@own, @attacker) and not has_won(@theirs, @attacker.opponent)
}

// The attacker is to move, and can force a win in at most `moves`. Either side may play anywhere.
pub spec fn Game.can_win(self, moves: Int) -> Bool {
  decreases (max(moves, 0), 1)

  any move: Cell { @wins_by(move, moves) }
}

pub spec fn Game.wins_by(self, move: Cell, moves: Int) -> Bool {
  decreases (max(moves, 0), 0)

  moves > 0 and @is_empty(move) and @after_move(move).has_no_defence(moves - 1)
}

pub spec fn Game.is_only_solution(self, move: Cell, moves: Int) -> Bool {
  every first: Cell { @wins_by(first, moves) == (first == move) }
}

// The defender is to move, and has lost, or will within `moves` whatever they play.
pub spec fn Game.has_no_defence(self, moves: Int) -> Bool {
  decreases (max(moves, 0), 2)

  if @is_won() { return true }
  (any cell: Cell { @is_empty(cell) }) and every defence: Cell {
    if @is_empty(defence) { @after_defence(defence).can_win(moves) }
  }
}
