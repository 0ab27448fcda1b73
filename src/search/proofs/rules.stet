// What follows from the rules alone.
part of rules

internal proof fn more_moves_are_enough(game: Game, limit: Int) {
  claim every moves in 0..=limit {
    every move: Cell {
      if game.wins_by(move, moves) { game.wins_by(move, limit) }
    }
  } by {
    wins_with_time_to_spare(game, move, moves, limit)
  }

  claim every moves in 0..=limit {
    if game.can_win(moves) { game.can_win(limit) }
  }
}

proof fn wins_with_time_to_spare(game: Game, move: Cell, moves: Int, limit: Int) {
  require game.wins_by(move, moves), moves <= limit
  claim game.wins_by(move, limit)
  decreases moves

  next = game.after_move(move)
  prove every defence: Cell {
    every reply: Cell {
      if next.after_defence(defence).wins_by(reply, moves - 1) {
        next.after_defence(defence).wins_by(reply, limit - 1)
      }
    }
  } by {
    wins_with_time_to_spare(next.after_defence(defence), reply, moves - 1, limit - 1)
  }

  prove every defence: Cell {
    if next.after_defence(defence).can_win(moves - 1) {
      next.after_defence(defence).can_win(limit - 1)
    }
  }

  prove next.has_no_defence(moves - 1) and next.has_no_defence(limit - 1)
}

// `other` is the same board, with the defender as the attacker.
spec fn is_reverse(game: Game, other: Game) -> Bool {
  other.attacker == game.attacker.opponent and other.own == game.theirs and other.theirs == game.own
}

// A defender who has no defence has no win of their own, however long they may take.
internal proof fn only_one_side_wins(game: Game, moves: Int, other: Game, limit: Int) {
  require is_reverse(game, other), game.has_no_defence(moves)
  claim not other.can_win(limit)
  decreases max(limit, 0) + max(moves, 0)

  if game.is_won() {
    too_late_to_win(other, limit)
    return
  }

  prove every move: Cell {
    every reply: Cell {
      if other.wins_by(move, limit) { not game.after_defence(move).wins_by(reply, moves) }
    }
  } by {
    only_one_side_wins(other.after_move(move), limit - 1, game.after_defence(move), moves)
  }

  prove every move: Cell {
    if other.wins_by(move, limit) { game.after_defence(move).can_win(moves) }
  }
}

proof fn too_late_to_win(game: Game, moves: Int) {
  require has_won(game.theirs, game.attacker.opponent)
  claim not game.can_win(moves)
  decreases max(moves, 0)

  if moves <= 0 { return }
  prove every move: Cell {
    every defence: Cell {
      not game.after_move(move).after_defence(defence).can_win(moves - 1)
    }
  } by {
    more_stones_still_win(game.theirs, game.theirs.plus(defence), game.attacker.opponent)
    too_late_to_win(game.after_move(move).after_defence(defence), moves - 1)
  }

  prove every move: Cell { not game.after_move(move).has_no_defence(moves - 1) }
}
