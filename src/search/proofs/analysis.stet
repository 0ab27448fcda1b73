// Why the search's claims about an attack carry over to the game.
part of analysis

proof fn search_is_exact(position: Position) {
  spec game = game_at(position)
  spec attack = Attack(position, position.to_move)

  require not attack.has_connected()

  claim every moves in 0..=max_depth {
    every move: Cell { game.wins_by(move, moves) == attack.connects_by(move, moves) }
  } by {
    if game.wins_by(move, moves) { attack_wins_too(game, attack, move, moves) }
    if attack.connects_by(move, moves) { game_is_won_too(game, attack, move, moves) }
  }

  claim every moves in 0..=max_depth { game.can_win(moves) == attack.can_connect(moves) }
}

// The attacker's chain shuts out the defender, who can't have connected first.
proof fn game_is_won_too(game: Game, attack: Attack, move: Cell, moves: Int) {
  require attack.player == game.attacker, attack.stones == game.own
  require every cell: Cell {
    (if attack.empty.has(cell) { game.is_empty(cell) })
      and not (game.own.has(cell) and game.theirs.has(cell))
  }

  require attack.connects_by(move, moves)
  claim game.wins_by(move, moves)
  decreases moves

  next = game.after_move(move)
  moved = attack.after_move(move)
  if moved.has_connected() {
    only_one_player_connects(next.own, next.theirs, next.attacker)
    prove next.has_no_defence(moves - 1)
    return
  }

  prove moved.is_unstoppable(moves - 1)
  prove moved.after_defence(move).can_connect(moves - 1)
  prove any cell: Cell { next.is_empty(cell) }
  prove every defence: Cell {
    if next.is_empty(defence) { next.after_defence(defence).can_win(moves - 1) }
  } by {
    prove moved.after_defence(defence).can_connect(moves - 1)
    prove every reply: Cell {
      if moved.after_defence(defence).connects_by(reply, moves - 1) {
        next.after_defence(defence).wins_by(reply, moves - 1)
      }
    } by {
      game_is_won_too(next.after_defence(defence), moved.after_defence(defence), reply, moves - 1)
    }
  }

  prove next.has_no_defence(moves - 1)
}

proof fn attack_wins_too(game: Game, attack: Attack, move: Cell, moves: Int) {
  require attack.player == game.attacker, attack.stones == game.own
  require every cell: Cell {
    if game.is_empty(cell) { attack.empty.has(cell) }
  }

  require game.wins_by(move, moves)
  claim attack.connects_by(move, moves)
  decreases moves

  next = game.after_move(move)
  prove next.has_no_defence(moves - 1)
  if next.is_won() {
    prove every defence: Cell {
      attack.after_move(move).after_defence(defence).can_connect(moves - 1)
    }

    return
  }

  // A defence that isn't legal does no more harm than any that is.
  prove every defence: Cell {
    every legal: Cell {
      every reply: Cell {
        if next.is_empty(legal)
            and (legal == defence or not next.is_empty(defence))
            and next.after_defence(legal).wins_by(reply, moves - 1) {
          attack.after_move(move).after_defence(defence).connects_by(reply, moves - 1)
        }
      }
    }
  } by {
    attack_wins_too(
      next.after_defence(legal),
      attack.after_move(move).after_defence(defence),
      reply,
      moves - 1,
    )
  }

  prove every defence: Cell {
    every legal: Cell {
      if next.is_empty(legal) and (legal == defence or not next.is_empty(defence)) {
        next.after_defence(legal).can_win(moves - 1)
          and attack.after_move(move).after_defence(defence).can_connect(moves - 1)
      }
    }
  }
}

// Each empty cell is either undecided, or has a win that's as quick as it can be.
spec fn are_decided(wins: [WinningMove], undecided: Cells, position: Position, limit: Int) -> Bool {
  game = game_at(position)
  (every cell: Cell {
    if game.is_empty(cell) {
      undecided.has(cell) or any win in wins { win.move == cell }
    }
  })
    and every win in wins {
      win.moves <= limit
        and not undecided.has(win.move)
        and game.wins_by(win.move, win.moves)
        and not game.wins_by(win.move, win.moves - 1)
    }
}

proof fn defences_are_exact(position: Position) {
  spec attack = Attack(position, position.to_move.opponent)

  require not attack.has_connected()

  claim every cell: Cell {
    every moves in 0..=max_depth {
      holds_out(position, cell, moves)
        == (attack.empty.has(cell) and not attack.after_defence(cell).can_connect(moves))
    }
  } by {
    if attack.empty.has(cell) {
      next = position.after(cell)
      prove Attack(next, next.to_move) == attack.after_defence(cell)
      search_is_exact(next)
    }
  }

  claim every cell: Cell {
    every moves in 0..=max_depth {
      if attack.after_defence(cell).can_connect(moves) { attack.can_connect(moves) }
    }
  } by {
    more_room_still_wins(attack.after_defence(cell), attack, moves)
  }
}

// Given more moves, a first move that wins still wins, and a defence that's beaten stays beaten.
internal proof fn more_time_spoils_no_win(position: Position) {
  spec game = game_at(position)
  claim every cell: Cell {
    every limit in 0..=max_depth {
      every moves in 0..=limit {
        (if game.wins_by(cell, moves) { game.wins_by(cell, limit) })
          and (if holds_out(position, cell, limit) { holds_out(position, cell, moves) })
      }
    }
  } by {
    more_moves_are_enough(game, limit)
    if position.empty_cells().has(cell) {
      more_moves_are_enough(game_at(position.after(cell)), limit)
    }
  }
}
