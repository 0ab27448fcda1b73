// Why the race's answers are right. All of its shortcuts come down to `fill_carries_over`.
part of race_search

// The second gap set is open in `other`, and has no gap there that the first hasn't in `attack`.
spec fn is_as_good(gap_set: Cells, attack: Attack, second: Cells, other: Attack) -> Bool {
  every cell: Cell {
    if second.has(cell) and not other.stones.has(cell) {
      other.empty.has(cell) and gap_set.has(cell) and not attack.stones.has(cell)
    }
  }
}

spec fn has_as_good(
  attack: Attack,
  gap_sets: [Cells],
  moves: Int,
  other: Attack,
  seconds: [Cells],
) -> Bool {
  every gap_set in gap_sets {
    if can_reach(gap_set, attack, moves) {
      any second in seconds { is_as_good(gap_set, attack, second, other) }
    }
  }
}

spec fn can_reach(gap_set: Cells, attack: Attack, moves: Int) -> Bool {
  gap_set.difference(attack.stones).size() <= moves and every cell: Cell {
    if gap_set.has(cell) { attack.stones.has(cell) or attack.empty.has(cell) }
  }
}

// The attacker plays the same moves in `other`, and skips any that isn't open there.
proof fn fill_carries_over(
  attack: Attack,
  gap_sets: [Cells],
  moves: Int,
  other: Attack,
  seconds: [Cells],
  limit: Int,
) {
  require has_as_good(attack, gap_sets, moves, other, seconds), 0 <= moves <= limit
  claim if can_fill(attack, gap_sets, moves) { can_fill(other, seconds, limit) }
  decreases moves

  prove every gap_set in gap_sets {
    if gap_set.difference(attack.stones).is_empty() { has_filled(other, seconds) }
  } by {
    prove can_reach(gap_set, attack, moves)
    prove every second in seconds {
      if is_as_good(gap_set, attack, second, other) { second.difference(other.stones).is_empty() }
    }
  }

  prove every move: Cell {
    if fills_by(attack, gap_sets, move, moves) { can_fill(other, seconds, limit) }
  } by {
    next = attack.after_move(move)
    if other.empty.has(move) {
      prove every defence: Cell {
        can_fill(other.after_move(move).after_defence(defence), seconds, limit - 1)
      } by {
        stays_as_good(attack, gap_sets, moves, other, seconds, move, defence)
        fill_carries_over(
          next.after_defence(defence),
          gap_sets,
          moves - 1,
          other.after_move(move).after_defence(defence),
          seconds,
          limit - 1,
        )
      }

      prove fills_by(other, seconds, move, limit)
    } else {
      stays_as_good(attack, gap_sets, moves, other, seconds, move, move)
      fill_carries_over(next.after_defence(move), gap_sets, moves - 1, other, seconds, limit)
    }
  }
}

proof fn stays_as_good(
  attack: Attack,
  gap_sets: [Cells],
  moves: Int,
  other: Attack,
  seconds: [Cells],
  move: Cell,
  defence: Cell,
) {
  require has_as_good(attack, gap_sets, moves, other, seconds), attack.empty.has(move)
  require other.empty.has(move) or defence == move

  spec next = attack.after_move(move).after_defence(defence)
  spec other_next = if other.empty.has(move) {
    other.after_move(move).after_defence(defence)
  } else {
    other
  }

  claim every gap_set in gap_sets {
    if can_reach(gap_set, next, moves - 1) {
      any second in seconds { is_as_good(gap_set, next, second, other_next) }
    }
  } by {
    gaps = gap_set.difference(attack.stones)
    if gaps.has(move) {
      same_cells(gap_set.difference(next.stones), gaps.minus(move))
      one_fewer(gaps, move)
    } else {
      same_cells(gap_set.difference(next.stones), gaps)
    }

    if can_reach(gap_set, next, moves - 1) {
      prove can_reach(gap_set, attack, moves)
      prove every second in seconds {
        if is_as_good(gap_set, attack, second, other) {
          is_as_good(gap_set, next, second, other_next)
        }
      }
    }
  }
}

proof fn more_room_still_fills(
  attack: Attack,
  gap_sets: [Cells],
  moves: Int,
  other: Attack,
  limit: Int,
) {
  require other.stones == attack.stones, 0 <= moves <= limit
  require every cell: Cell {
    if attack.empty.has(cell) { other.empty.has(cell) }
  }

  claim if can_fill(attack, gap_sets, moves) { can_fill(other, gap_sets, limit) }

  prove every gap_set in gap_sets {
    if can_reach(gap_set, attack, moves) { is_as_good(gap_set, attack, gap_set, other) }
  }

  fill_carries_over(attack, gap_sets, moves, other, gap_sets, limit)
}

proof fn more_time_still_fills(gap_sets: [Cells], limit: Int) {
  require limit > 0
  claim every zone: Cells {
    if can_fill(start.confined_to(zone), gap_sets, limit - 1) {
      can_fill(start.confined_to(zone), gap_sets, limit)
    }
  } by {
    more_room_still_fills(
      start.confined_to(zone),
      gap_sets,
      limit - 1,
      start.confined_to(zone),
      limit,
    )
  }
}

// These are what's left to fill of each gap set that's in reach.
spec fn are_left(left: [Cells], attack: Attack, gap_sets: [Cells], limit: Int) -> Bool {
  (every gap_set in gap_sets {
    if can_reach(gap_set, attack, limit) { left.has(gap_set.difference(attack.stones)) }
  })
    and every gaps in left {
      any gap_set in gap_sets {
        can_reach(gap_set, attack, limit) and gaps == gap_set.difference(attack.stones)
      }
    }
}

proof fn only_the_gaps_matter(attack: Attack, gap_sets: [Cells], left: [Cells], limit: Int) {
  require are_left(left, attack, gap_sets, limit), limit >= 0
  claim if can_fill(attack, gap_sets, limit) { can_fill(start, left, limit) }
  claim every zone: Cells {
    if can_fill(start.confined_to(zone), left, limit) {
      can_fill(attack.confined_to(zone), gap_sets, limit)
    }
  } by {
    prove every gap_set in gap_sets {
      gaps = gap_set.difference(attack.stones)
      if can_reach(gap_set, attack, limit) and can_reach(gaps, start.confined_to(zone), limit) {
        is_as_good(gaps, start.confined_to(zone), gap_set, attack.confined_to(zone))
      }
    }

    fill_carries_over(
      start.confined_to(zone),
      left,
      limit,
      attack.confined_to(zone),
      gap_sets,
      limit,
    )
  }

  prove every gap_set in gap_sets {
    is_as_good(gap_set, attack, gap_set.difference(attack.stones), start)
  }

  fill_carries_over(attack, gap_sets, limit, start, left, limit)
}

proof fn race_needs_a_gap_set(attack: Attack, gap_sets: [Cells], moves: Int) {
  require gap_sets.size == 0
  claim not can_fill(attack, gap_sets, moves)
  decreases max(moves, 0)

  if moves <= 0 { return }
  prove every move: Cell { not fills_by(attack, gap_sets, move, moves) } by {
    race_needs_a_gap_set(attack.after_move(move).after_defence(move), gap_sets, moves - 1)
  }
}

proof fn last_gap_wins(attack: Attack, gap_sets: [Cells], gap_set: Cells, limit: Int) {
  spec gaps = gap_set.difference(attack.stones)

  require gap_sets.has(gap_set), can_reach(gap_set, attack, limit), gaps.size() <= 1

  claim can_fill(attack.confined_to(gaps), gap_sets, limit)

  confined = attack.confined_to(gaps)
  if gaps.first() is some(move) {
    one_fewer(gaps, move)
    size_is_one(gaps, move)
    prove gap_set.difference(confined.after_move(move).stones).is_empty()
    prove every defence: Cell {
      has_filled(confined.after_move(move).after_defence(defence), gap_sets)
    }

    prove fills_by(confined, gap_sets, move, limit)
  } else {
    prove has_filled(confined, gap_sets)
  }
}

// A win answers its own defence and all those outside its zone, and a larger zone spoils no answer.
proof fn one_more_answer(
  attack: Attack,
  gap_sets: [Cells],
  zone: Cells,
  defence: Cell,
  needed: Cells,
  limit: Int,
) {
  require can_fill(attack.after_defence(defence).confined_to(needed), gap_sets, limit), limit >= 0

  spec wider = attack.confined_to(zone.union(needed))
  claim every cell: Cell {
    if cell == defence
        or not needed.has(cell)
        or can_fill(attack.confined_to(zone).after_defence(cell), gap_sets, limit) {
      can_fill(wider.after_defence(cell), gap_sets, limit)
    }
  } by {
    known = if cell == defence or not needed.has(cell) {
      attack.after_defence(defence).confined_to(needed)
    } else {
      attack.confined_to(zone).after_defence(cell)
    }

    more_room_still_fills(known, gap_sets, limit, wider.after_defence(cell), limit)
  }
}

proof fn zone_is_enough(attack: Attack, gap_sets: [Cells], zone: Cells, limit: Int) {
  require will_fill(attack.confined_to(zone), gap_sets, limit), limit >= 0
  claim every defence: Cell { can_fill(attack.after_defence(defence), gap_sets, limit) } by {
    confined = attack.confined_to(zone).after_defence(defence)
    more_room_still_fills(confined, gap_sets, limit, attack.after_defence(defence), limit)
  }
}

// Any other move would be wasted after that defence, and what was left would be a quicker win.
proof fn winning_moves_are_needed(gap_sets: [Cells], defence: Cell, moves: Int) {
  require moves > 0, not can_fill(start, gap_sets, moves - 1)
  claim every move: Cell {
    if fills_by(start, gap_sets, move, moves) and move != defence {
      any gap_set in gap_sets { gap_set.has(move) and not gap_set.has(defence) }
    }
  } by {
    next = start.after_move(move).after_defence(defence)
    prove can_fill(next, gap_sets, moves - 1)
    prove every gap_set in gap_sets {
      if can_reach(gap_set, next, moves - 1) {
        not gap_set.has(defence)
          and (gap_set.has(move) or is_as_good(gap_set, next, gap_set, start))
      }
    }

    if has_as_good(next, gap_sets, moves - 1, start, gap_sets) {
      fill_carries_over(next, gap_sets, moves - 1, start, gap_sets, moves - 1)
    }
  }
}
