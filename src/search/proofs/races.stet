// Why the race's answers are right. All of its shortcuts come down to `fill_carries_over`.
part of races

// The second route is open in `other`, and has no gap there that the first hasn't in `attack`.
spec fn is_as_good(route: Cells, attack: Attack, second: Cells, other: Attack) -> Bool {
  every cell: Cell {
    if second.has(cell) and not other.stones.has(cell) {
      other.empty.has(cell) and route.has(cell) and not attack.stones.has(cell)
    }
  }
}

spec fn has_as_good(
  attack: Attack,
  routes: [Cells],
  moves: Int,
  other: Attack,
  seconds: [Cells],
) -> Bool {
  every route in routes {
    if can_reach(route, attack, moves) {
      any second in seconds { is_as_good(route, attack, second, other) }
    }
  }
}

spec fn can_reach(route: Cells, attack: Attack, moves: Int) -> Bool {
  route.difference(attack.stones).size() <= moves and every cell: Cell {
    if route.has(cell) { attack.stones.has(cell) or attack.empty.has(cell) }
  }
}

// The attacker plays the same moves in `other`, and skips any that isn't open there.
proof fn fill_carries_over(
  attack: Attack,
  routes: [Cells],
  moves: Int,
  other: Attack,
  seconds: [Cells],
  limit: Int,
) {
  require has_as_good(attack, routes, moves, other, seconds), 0 <= moves <= limit
  claim if can_fill(attack, routes, moves) { can_fill(other, seconds, limit) }
  decreases moves

  prove every route in routes {
    if route.difference(attack.stones).is_empty() { has_filled(other, seconds) }
  } by {
    prove can_reach(route, attack, moves)
    prove every second in seconds {
      if is_as_good(route, attack, second, other) { second.difference(other.stones).is_empty() }
    }
  }

  prove every move: Cell {
    if fills_by(attack, routes, move, moves) { can_fill(other, seconds, limit) }
  } by {
    next = attack.after_move(move)
    if other.empty.has(move) {
      prove every defence: Cell {
        can_fill(other.after_move(move).after_defence(defence), seconds, limit - 1)
      } by {
        stays_as_good(attack, routes, moves, other, seconds, move, defence)
        fill_carries_over(
          next.after_defence(defence),
          routes,
          moves - 1,
          other.after_move(move).after_defence(defence),
          seconds,
          limit - 1,
        )
      }

      prove fills_by(other, seconds, move, limit)
    } else {
      stays_as_good(attack, routes, moves, other, seconds, move, move)
      fill_carries_over(next.after_defence(move), routes, moves - 1, other, seconds, limit)
    }
  }
}

proof fn stays_as_good(
  attack: Attack,
  routes: [Cells],
  moves: Int,
  other: Attack,
  seconds: [Cells],
  move: Cell,
  defence: Cell,
) {
  require has_as_good(attack, routes, moves, other, seconds), attack.empty.has(move)
  require other.empty.has(move) or defence == move

  spec next = attack.after_move(move).after_defence(defence)
  spec other_next = if other.empty.has(move) {
    other.after_move(move).after_defence(defence)
  } else {
    other
  }

  claim every route in routes {
    if can_reach(route, next, moves - 1) {
      any second in seconds { is_as_good(route, next, second, other_next) }
    }
  } by {
    gaps = route.difference(attack.stones)
    if gaps.has(move) {
      same_cells(route.difference(next.stones), gaps.minus(move))
      one_fewer(gaps, move)
    } else {
      same_cells(route.difference(next.stones), gaps)
    }

    if can_reach(route, next, moves - 1) {
      prove can_reach(route, attack, moves)
      prove every second in seconds {
        if is_as_good(route, attack, second, other) { is_as_good(route, next, second, other_next) }
      }
    }
  }
}

proof fn more_room_still_fills(
  attack: Attack,
  routes: [Cells],
  moves: Int,
  other: Attack,
  limit: Int,
) {
  require other.stones == attack.stones, 0 <= moves <= limit
  require every cell: Cell {
    if attack.empty.has(cell) { other.empty.has(cell) }
  }

  claim if can_fill(attack, routes, moves) { can_fill(other, routes, limit) }

  prove every route in routes {
    if can_reach(route, attack, moves) { is_as_good(route, attack, route, other) }
  }

  fill_carries_over(attack, routes, moves, other, routes, limit)
}

proof fn more_time_still_fills(routes: [Cells], limit: Int) {
  require limit > 0
  claim every zone: Cells {
    if can_fill(start.confined_to(zone), routes, limit - 1) {
      can_fill(start.confined_to(zone), routes, limit)
    }
  } by {
    more_room_still_fills(
      start.confined_to(zone),
      routes,
      limit - 1,
      start.confined_to(zone),
      limit,
    )
  }
}

// These are the gaps of the routes that are in reach.
spec fn are_left(left: [Cells], attack: Attack, routes: [Cells], limit: Int) -> Bool {
  (every route in routes {
    if can_reach(route, attack, limit) { left.has(route.difference(attack.stones)) }
  })
    and every gaps in left {
      any route in routes {
        can_reach(route, attack, limit) and gaps == route.difference(attack.stones)
      }
    }
}

proof fn only_the_gaps_matter(attack: Attack, routes: [Cells], left: [Cells], limit: Int) {
  require are_left(left, attack, routes, limit), limit >= 0
  claim if can_fill(attack, routes, limit) { can_fill(start, left, limit) }
  claim every zone: Cells {
    if can_fill(start.confined_to(zone), left, limit) {
      can_fill(attack.confined_to(zone), routes, limit)
    }
  } by {
    prove every route in routes {
      gaps = route.difference(attack.stones)
      if can_reach(route, attack, limit) and can_reach(gaps, start.confined_to(zone), limit) {
        is_as_good(gaps, start.confined_to(zone), route, attack.confined_to(zone))
      }
    }

    fill_carries_over(start.confined_to(zone), left, limit, attack.confined_to(zone), routes, limit)
  }

  prove every route in routes {
    is_as_good(route, attack, route.difference(attack.stones), start)
  }

  fill_carries_over(attack, routes, limit, start, left, limit)
}

proof fn race_needs_a_route(attack: Attack, routes: [Cells], moves: Int) {
  require routes.size == 0
  claim not can_fill(attack, routes, moves)
  decreases max(moves, 0)

  if moves <= 0 { return }
  prove every move: Cell { not fills_by(attack, routes, move, moves) } by {
    race_needs_a_route(attack.after_move(move).after_defence(move), routes, moves - 1)
  }
}

proof fn last_gap_wins(attack: Attack, routes: [Cells], route: Cells, limit: Int) {
  spec gaps = route.difference(attack.stones)

  require routes.has(route), can_reach(route, attack, limit), gaps.size() <= 1

  claim can_fill(attack.confined_to(gaps), routes, limit)

  confined = attack.confined_to(gaps)
  if gaps.first() is some(move) {
    one_fewer(gaps, move)
    size_is_one(gaps, move)
    prove route.difference(confined.after_move(move).stones).is_empty()
    prove every defence: Cell {
      has_filled(confined.after_move(move).after_defence(defence), routes)
    }

    prove fills_by(confined, routes, move, limit)
  } else {
    prove has_filled(confined, routes)
  }
}

// A win answers its own defence and all those outside its zone, and a larger zone spoils no answer.
proof fn one_more_answer(
  attack: Attack,
  routes: [Cells],
  zone: Cells,
  defence: Cell,
  needed: Cells,
  limit: Int,
) {
  require can_fill(attack.after_defence(defence).confined_to(needed), routes, limit), limit >= 0

  spec wider = attack.confined_to(zone.union(needed))
  claim every cell: Cell {
    if cell == defence
        or not needed.has(cell)
        or can_fill(attack.confined_to(zone).after_defence(cell), routes, limit) {
      can_fill(wider.after_defence(cell), routes, limit)
    }
  } by {
    known = if cell == defence or not needed.has(cell) {
      attack.after_defence(defence).confined_to(needed)
    } else {
      attack.confined_to(zone).after_defence(cell)
    }

    more_room_still_fills(known, routes, limit, wider.after_defence(cell), limit)
  }
}

proof fn zone_is_enough(attack: Attack, routes: [Cells], zone: Cells, limit: Int) {
  require will_fill(attack.confined_to(zone), routes, limit), limit >= 0
  claim every defence: Cell { can_fill(attack.after_defence(defence), routes, limit) } by {
    confined = attack.confined_to(zone).after_defence(defence)
    more_room_still_fills(confined, routes, limit, attack.after_defence(defence), limit)
  }
}

// Any other move would be wasted after that defence, and what was left would be a quicker win.
proof fn winning_moves_are_needed(routes: [Cells], defence: Cell, moves: Int) {
  require moves > 0, not can_fill(start, routes, moves - 1)
  claim every move: Cell {
    if fills_by(start, routes, move, moves) and move != defence {
      any route in routes { route.has(move) and not route.has(defence) }
    }
  } by {
    next = start.after_move(move).after_defence(defence)
    prove can_fill(next, routes, moves - 1)
    prove every route in routes {
      if can_reach(route, next, moves - 1) {
        not route.has(defence) and (route.has(move) or is_as_good(route, next, route, start))
      }
    }

    if has_as_good(next, routes, moves - 1, start, routes) {
      fill_carries_over(next, routes, moves - 1, start, routes, moves - 1)
    }
  }
}
