// Why the cells that the search leaves out can't begin a win.
part of board_search

proof fn confining_loses_nothing(attack: Attack, summary: RouteSummary, limit: Int) {
  require every path: List<Cell> {
    if attack.is_route(path, limit) { summary.includes(path, attack) }
  }

  require 1 <= summary.shortest <= limit

  spec confined = attack.confined_to(summary.cells)
  claim every moves in 0..=limit {
    if attack.can_connect(moves) { confined.can_connect(moves) }
  } by {
    prove every path: List<Cell> {
      if attack.is_route(path, moves) { keeps_route(attack, confined, path) }
    } by {
      prove summary.includes(path, attack)
      prove every cell in path { attack.stones.union(attack.empty).has(cell) }
    }

    win_carries_over(attack, moves, confined, moves)
  }

  claim not confined.can_connect(summary.shortest - 1)

  prove every path: List<Cell> {
    if confined.is_route(path, summary.shortest - 1) {
      attack.is_route(path, limit) and confined.gap_count(path) == attack.gap_count(path)
    }
  }

  win_needs_a_route(confined, summary.shortest - 1)
}

proof fn is_on_a_route_despite(attack: Attack, move: Cell, defence: Cell, moves: Int) {
  require attack.connects_by(move, moves), not attack.can_connect(moves - 1)

  spec defended = attack.after_defence(defence)
  claim move == defence or any path: List<Cell> {
    defended.is_route(path, moves) and path.has(move) and not attack.stones.has(move)
  }

  if move == defence { return }
  next = attack.after_move(move).after_defence(defence)
  prove next.can_connect(moves - 1)
  prove every path: List<Cell> {
    if next.is_route(path, moves - 1) { defended.is_route(path, moves) }
  } by {
    was_a_route(defended, next, move, path, moves)
  }

  prove every path: List<Cell> {
    if next.is_route(path, moves - 1) and (not path.has(move) or attack.stones.has(move)) {
      keeps_route(next, attack, path)
    }
  } by {
    prove every cell in path { next.stones.union(next.empty).has(cell) }
  }

  // Otherwise the attacker could do without the move, and would win sooner.
  if keeps_routes(next, attack, moves - 1) { win_carries_over(next, moves - 1, attack, moves - 1) }
}
