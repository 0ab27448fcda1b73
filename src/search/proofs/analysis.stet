// Why the search's claims about an attack carry over to the game.
part of analysis

proof fn search_sees_every_win(position: Position) {
  spec game = game_at(position)
  spec attack = Attack(position, position.to_move)
  claim every moves in 0..=max_depth {
    every move: Cell {
      if game.wins_by(move, moves) { attack.connects_by(move, moves) }
    }
  } by {
    attack_wins_too(game, attack, move, moves)
  }

  claim every moves in 0..=max_depth {
    if game.can_win(moves) { attack.can_connect(moves) }
  }
}

proof fn attack_wins_too(game: Game, attack: Attack, move: Cell, moves: Int) {
  require attack.player == game.attacker, attack.stones == game.own
  require every cell: Cell {
    if game.is_empty(cell) { attack.empty.has(cell) }
  }

  require game.wins_by(move, moves)
  claim attack.connects_by(move, moves)
  decreases moves

  next = game.after_move(move)
  prove next.has_no_defence(moves - 1)
  if next.is_won() {
    prove every defence: Cell {
      attack.after_move(move).after_defence(defence).can_connect(moves - 1)
    }

    return
  }

  // A defence that isn't legal does no more harm than any that is.
  prove every defence: Cell {
    every legal: Cell {
      every reply: Cell {
        if next.is_empty(legal)
            and (legal == defence or not next.is_empty(defence))
            and next.after_defence(legal).wins_by(reply, moves - 1) {
          attack.after_move(move).after_defence(defence).connects_by(reply, moves - 1)
        }
      }
    }
  } by {
    attack_wins_too(
      next.after_defence(legal),
      attack.after_move(move).after_defence(defence),
      reply,
      moves - 1,
    )
  }

  prove every defence: Cell {
    every legal: Cell {
      if next.is_empty(legal) and (legal == defence or not next.is_empty(defence)) {
        next.after_defence(legal).can_win(moves - 1)
          and attack.after_move(move).after_defence(defence).can_connect(moves - 1)
      }
    }
  }
}

// Each empty cell is either undecided, or has a win that's as quick as it can be.
spec fn are_decided(wins: [WinningMove], undecided: Cells, position: Position, limit: Int) -> Bool {
  game = game_at(position)
  (every cell: Cell {
    if game.is_empty(cell) {
      undecided.has(cell) or any win in wins { win.move == cell }
    }
  })
    and every win in wins {
      win.moves <= limit
        and not undecided.has(win.move)
        and game.wins_by(win.move, win.moves)
        and not game.wins_by(win.move, win.moves - 1)
    }
}

proof fn no_threat_needs_no_defence(position: Position, depth: Depth) {
  spec attack = Attack(position, position.to_move.opponent)

  require not attack.can_connect(depth)

  claim every cell: Cell {
    holds_out(position, cell, depth) == position.empty_cells().has(cell)
  } by {
    if position.empty_cells().has(cell) {
      next = position.after(cell)
      defended = Attack(next, next.to_move)
      search_sees_every_win(next)
      prove every path: List<Cell> {
        if defended.is_route(path, depth) { keeps_route(defended, attack, path) }
      } by {
        prove every step in path { defended.stones.union(defended.empty).has(step) }
      }

      win_carries_over(defended, depth, attack, depth)
    }
  }
}

proof fn beaten_stays_beaten(position: Position) {
  claim every cell: Cell {
    every limit in 0..=max_depth {
      every moves in 0..=limit {
        if holds_out(position, cell, limit) { holds_out(position, cell, moves) }
      }
    }
  } by {
    more_moves_are_enough(game_at(position.after(cell)), limit)
  }
}

spec fn hold_out_among(found: [Cell], tried: [Cell], position: Position, moves: Int) -> Bool {
  is_in_reading_order(found) and every cell: Cell {
    found.has(cell) == (tried.has(cell) and holds_out(position, cell, moves))
  }
}

proof fn one_more_defence(found: [Cell], cells: [Cell], at: Int, position: Position, moves: Int) {
  require is_in_reading_order(cells), 0 <= at < cells.size

  spec more = if holds_out(position, cells[at], moves) { found + [cells[at]] } else { found }
  claim if hold_out_among(found, cells[..at], position, moves) {
    hold_out_among(more, cells[..at + 1], position, moves)
  }

  if hold_out_among(found, cells[..at], position, moves) {
    prove every cell in found { cells[..at].has(cell) and cell < cells[at] }
  }
}
