// Why only the cells on a route matter. All of the pruning comes down to `win_carries_over`.
part of attacks

// Along each route of `attack`, `other` has the same stones or more, and the gaps are still open.
internal spec fn keeps_routes(attack: Attack, other: Attack, moves: Int) -> Bool {
  other.player == attack.player and every path: List<Cell> {
    if attack.is_route(path, moves) { keeps_route(attack, other, path) }
  }
}

internal spec fn keeps_route(attack: Attack, other: Attack, path: [Cell]) -> Bool {
  every cell in path {
    other.stones.has(cell) or (other.empty.has(cell) and not attack.stones.has(cell))
  }
}

// The attacker plays the same moves in `other`, and skips any that isn't open there.
internal proof fn win_carries_over(attack: Attack, moves: Int, other: Attack, limit: Int) {
  require keeps_routes(attack, other, moves), 0 <= moves <= limit
  claim if attack.can_connect(moves) { other.can_connect(limit) }
  decreases moves

  prove every path: List<Cell> {
    if is_winning_chain(path, attack.stones, attack.player) { other.has_connected() }
  } by {
    chain_carries_over(attack, moves, other, path)
  }

  prove every move: Cell {
    if attack.connects_by(move, moves) { other.can_connect(limit) }
  } by {
    next = attack.after_move(move)
    if other.empty.has(move) {
      prove every defence: Cell {
        other.after_move(move).after_defence(defence).can_connect(limit - 1)
      } by {
        routes_are_kept(attack, other, moves, move, defence)
        win_carries_over(
          next.after_defence(defence),
          moves - 1,
          other.after_move(move).after_defence(defence),
          limit - 1,
        )
      }

      prove other.connects_by(move, limit)
    } else {
      routes_are_kept(attack, other, moves, move, move)
      win_carries_over(next.after_defence(move), moves - 1, other, limit)
    }
  }
}

proof fn routes_are_kept(attack: Attack, other: Attack, moves: Int, move: Cell, defence: Cell) {
  require keeps_routes(attack, other, moves), attack.empty.has(move)

  spec next = attack.after_move(move).after_defence(defence)
  spec other_next = if other.empty.has(move) {
    other.after_move(move).after_defence(defence)
  } else {
    other
  }

  claim keeps_routes(next, other_next, moves - 1)

  prove every path: List<Cell> {
    if next.is_route(path, moves - 1) { keeps_route(next, other_next, path) }
  } by {
    was_a_route(attack, next, move, path, moves)
    prove keeps_route(attack, other, path)
  }
}

// A move fills at most one gap of a route, since the route doesn't repeat a cell.
internal proof fn was_a_route(attack: Attack, next: Attack, move: Cell, path: [Cell], moves: Int) {
  require next.player == attack.player,
    next.stones == attack.stones.plus(move),
    attack.empty.has(move)
  require every cell: Cell {
    if next.empty.has(cell) { attack.empty.has(cell) }
  }

  require next.is_route(path, moves - 1)
  claim attack.is_route(path, moves)

  if path.find(move) is some(at) {
    count_differs_at(
      path,
      at,
      cell => not attack.stones.has(cell),
      cell => not next.stones.has(cell),
    )
  } else {
    count_same(path, cell => not attack.stones.has(cell), cell => not next.stones.has(cell))
  }
}

// A chain is a route once its loops are cut out.
proof fn chain_carries_over(attack: Attack, moves: Int, other: Attack, path: List<Cell>) {
  require keeps_routes(attack, other, moves), moves >= 0
  require is_winning_chain(path, attack.stones, attack.player)
  claim other.has_connected()
  decreases path.size

  if has_no_repeats(path) {
    prove attack.gap_count(path) == 0
    prove attack.is_route(path, moves)
    prove keeps_route(attack, other, path)
    prove every at in 0..path.size { attack.stones.has(path[at]) and other.stones.has(path[at]) }
    prove is_winning_chain(path, other.stones, other.player)
  } else {
    prove every later in 0..path.size {
      every at in 0..later {
        if path[at] == path[later] { other.has_connected() }
      }
    } by {
      chain_carries_over(attack, moves, other, path[..at] + path[later..])
    }
  }
}

// It never hurts to be the one to move.
internal proof fn moving_first_still_wins(attack: Attack, moves: Int) {
  require moves >= 0
  claim if attack.is_unstoppable(moves) { attack.can_connect(moves) }

  defended = attack.after_defence(0)
  prove every path: List<Cell> {
    if defended.is_route(path, moves) { keeps_route(defended, attack, path) }
  } by {
    prove every cell in path { defended.stones.union(defended.empty).has(cell) }
  }

  win_carries_over(defended, moves, attack, moves)
}

internal proof fn win_needs_a_route(attack: Attack, moves: Int) {
  require moves >= 0, every path: List<Cell> { not attack.is_route(path, moves) }
  claim not attack.can_connect(moves)

  nothing = Attack { ..attack, stones: Cells.empty(), empty: Cells.empty() }
  prove every path: List<Cell> { not is_winning_chain(path, nothing.stones, nothing.player) } by {
    prove path.size == 0 or not nothing.stones.has(path[0])
  }

  prove every move: Cell { not nothing.connects_by(move, moves) }
  prove not nothing.can_connect(moves)
  win_carries_over(attack, moves, nothing, moves)
}

internal proof fn more_room_still_wins(attack: Attack, other: Attack, moves: Int) {
  require other.player == attack.player, other.stones == attack.stones, moves >= 0
  require every cell: Cell {
    if attack.empty.has(cell) { other.empty.has(cell) }
  }

  claim if attack.can_connect(moves) { other.can_connect(moves) }

  prove every path: List<Cell> {
    if attack.is_route(path, moves) { keeps_route(attack, other, path) }
  } by {
    prove every cell in path { attack.stones.union(attack.empty).has(cell) }
  }

  win_carries_over(attack, moves, other, moves)
}
