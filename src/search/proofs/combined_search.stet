// Why the race for an attack's gap sets has the same result as the attack itself.
part of combined_search

proof fn race_is_the_game(attack: Attack, gap_sets: [Cells], moves: Int) {
  require are_the_gap_sets(gap_sets, attack, moves), moves >= 0
  claim if attack.can_connect(moves) { can_fill(attack, gap_sets, moves) }
  claim every zone: Cells {
    if can_fill(attack.confined_to(zone), gap_sets, moves) {
      attack.confined_to(zone).can_connect(moves) and attack.can_connect(moves)
    }
  }

  connecting_fills(attack, gap_sets, moves)
  filling_connects_anywhere(attack, gap_sets, moves)
}

proof fn filling_connects_anywhere(attack: Attack, gap_sets: [Cells], moves: Int) {
  require are_all_winning(gap_sets, attack), moves >= 0
  claim every zone: Cells {
    if can_fill(attack.confined_to(zone), gap_sets, moves) {
      attack.confined_to(zone).can_connect(moves) and attack.can_connect(moves)
    }
  } by {
    filling_connects(attack.confined_to(zone), gap_sets, moves)
    more_room_still_wins(attack.confined_to(zone), attack, moves)
  }
}

proof fn first_move_races_alike(attack: Attack, gap_sets: [Cells], move: Cell, moves: Int) {
  require are_all_winning(gap_sets, attack), attack.empty.has(move), moves > 0

  spec next = attack.after_move(move)
  claim if will_fill(next, gap_sets, moves - 1) { attack.connects_by(move, moves) }
  claim if are_the_gap_sets(gap_sets, attack, moves) and attack.connects_by(move, moves) {
    will_fill(next, gap_sets, moves - 1)
  }

  prove every defence: Cell {
    if can_fill(next.after_defence(defence), gap_sets, moves - 1) {
      next.after_defence(defence).can_connect(moves - 1)
    }
  } by {
    gap_sets_still_win(attack, next.after_defence(defence), gap_sets)
    filling_connects(next.after_defence(defence), gap_sets, moves - 1)
  }

  prove every defence: Cell {
    if are_the_gap_sets(gap_sets, attack, moves)
        and next.after_defence(defence).can_connect(moves - 1) {
      can_fill(next.after_defence(defence), gap_sets, moves - 1)
    }
  } by {
    gap_sets_outlast_a_turn(attack, gap_sets, moves, move, defence)
    connecting_fills(next.after_defence(defence), gap_sets, moves - 1)
  }
}

proof fn filling_connects(attack: Attack, gap_sets: [Cells], moves: Int) {
  require are_all_winning(gap_sets, attack)
  claim if can_fill(attack, gap_sets, moves) { attack.can_connect(moves) }
  decreases max(moves, 0)

  prove every gap_set in gap_sets {
    if gap_set.difference(attack.stones).is_empty() { attack.has_connected() }
  } by {
    more_stones_still_win(attack.stones.union(gap_set), attack.stones, attack.player)
  }

  prove every move: Cell {
    if fills_by(attack, gap_sets, move, moves) { attack.connects_by(move, moves) }
  } by {
    next = attack.after_move(move)
    prove every defence: Cell { next.after_defence(defence).can_connect(moves - 1) } by {
      gap_sets_still_win(attack, next.after_defence(defence), gap_sets)
      filling_connects(next.after_defence(defence), gap_sets, moves - 1)
    }
  }
}

proof fn gap_sets_still_win(attack: Attack, later: Attack, gap_sets: [Cells]) {
  require are_all_winning(gap_sets, attack), later.player == attack.player
  require every cell: Cell {
    if attack.stones.has(cell) { later.stones.has(cell) }
  }

  claim every gap_set in gap_sets { has_won(later.stones.union(gap_set), later.player) } by {
    more_stones_still_win(attack.stones.union(gap_set), later.stones.union(gap_set), attack.player)
  }
}

proof fn connecting_fills(attack: Attack, gap_sets: [Cells], moves: Int) {
  require stand_for_every_route(gap_sets, attack, moves), moves >= 0
  claim if attack.can_connect(moves) { can_fill(attack, gap_sets, moves) }
  decreases moves

  if attack.has_connected() {
    prove every path: List<Cell> {
      if attack.is_route(path, 0) { has_filled(attack, gap_sets) }
    } by {
      prove attack.is_route(path, moves)
      prove every cell in path { attack.stones.has(cell) }
      prove has_one_along(gap_sets, path, Cells.empty())
    }

    if not has_filled(attack, gap_sets) { win_needs_a_route(attack, 0) }
    return
  }

  prove every move: Cell {
    if attack.connects_by(move, moves) { fills_by(attack, gap_sets, move, moves) }
  } by {
    next = attack.after_move(move)
    prove every defence: Cell { can_fill(next.after_defence(defence), gap_sets, moves - 1) } by {
      gap_sets_outlast_a_turn(attack, gap_sets, moves, move, defence)
      connecting_fills(next.after_defence(defence), gap_sets, moves - 1)
    }
  }
}

proof fn gap_sets_outlast_a_turn(
  attack: Attack,
  gap_sets: [Cells],
  moves: Int,
  move: Cell,
  defence: Cell,
) {
  require stand_for_every_route(gap_sets, attack, moves), attack.empty.has(move)

  spec next = attack.after_move(move).after_defence(defence)
  claim every path: List<Cell> {
    if next.is_route(path, moves - 1) { has_one_along(gap_sets, path, Cells.empty()) }
  } by {
    was_a_route(attack, next, move, path, moves)
  }
}

proof fn gap_sets_outlast_a_defence(attack: Attack, gap_sets: [Cells], moves: Int, defence: Cell) {
  require are_the_gap_sets(gap_sets, attack, moves)

  spec next = attack.after_defence(defence)
  claim are_the_gap_sets(gap_sets, next, moves)

  prove every path: List<Cell> {
    if next.is_route(path, moves) { attack.is_route(path, moves) }
  } by {
    prove next.gap_count(path) == attack.gap_count(path)
  }
}

proof fn zone_beats_other_defences(attack: Attack, defence: Cell, zone: Cells, moves: Int) {
  require attack.after_defence(defence).confined_to(zone).can_connect(moves), moves >= 0
  claim every other: Cell {
    if not zone.has(other) { attack.after_defence(other).can_connect(moves) }
  } by {
    more_room_still_wins(
      attack.after_defence(defence).confined_to(zone),
      attack.after_defence(other),
      moves,
    )
  }
}
