// Why the listed gap sets stand for every route.
part of gap_sets

// The path leads from the first edge to a cell that's been reached, and has gaps, which are open.
spec fn is_rest_of_route(
  path: [Cell],
  attack: Attack,
  reached: Cells,
  open: Cells,
  limit: Int,
) -> Bool {
  leads_from(attack.player.first_edge, path, attack)
    and reached.has(path[path.size - 1])
    and 1 <= attack.gap_count(path) <= limit
    and every at in 0..path.size { attack.stones.has(path[at]) or open.has(path[at]) }
}

spec fn keeps_all(before: [Cells], after: [Cells]) -> Bool {
  before.size <= after.size and every at in 0..before.size { after[at] == before[at] }
}

// The list stands for each route that has this gap next.
spec fn has_all_through(
  gap: Cell,
  gap_sets: [Cells],
  lister: Lister,
  gaps: Cells,
  beyond: Cells,
  limit: Int,
) -> Bool {
  if lister.from_first[0].has(gap) { return gap_sets.has(gaps.plus(gap)) }
  every path: List<Cell> {
    if is_rest_of_route(path, lister.attack, Cells.only(gap).neighbors(), beyond, limit - 1) {
      has_one_along(gap_sets, path, gaps.plus(gap))
    }
  }
}

proof fn adding_loses_none(
  before: [Cells],
  after: [Cells],
  lister: Lister,
  gaps: Cells,
  beyond: Cells,
  limit: Int,
) {
  require keeps_all(before, after)
  claim every gap: Cell {
    if has_all_through(gap, before, lister, gaps, beyond, limit) {
      has_all_through(gap, after, lister, gaps, beyond, limit)
    }
  } by {
    prove every gap_set in before { after.has(gap_set) }
    prove every path: List<Cell> {
      if has_one_along(before, path, gaps.plus(gap)) { has_one_along(after, path, gaps.plus(gap)) }
    }
  }
}

// Take the path's first gap in the front. All of the gaps before it are beyond the front.
proof fn crosses_the_front(
  path: List<Cell>,
  gap_sets: [Cells],
  lister: Lister,
  gaps: Cells,
  reached: Cells,
  front: Cells,
  open: Cells,
  limit: Int,
) {
  spec attack = lister.attack

  require limit > 0, are_frontiers(lister.from_first, attack, attack.player.first_edge, limit)
  require is_rest_of_route(path, attack, reached, open, limit), is_front(front, reached, attack)
  require every gap: Cell {
    if front.has(gap) and open.has(gap) and lister.from_first[limit - 1].has(gap) {
      has_all_through(gap, gap_sets, lister, gaps, open.difference(front), limit)
    }
  }

  claim has_one_along(gap_sets, path, gaps)

  if path.find_where(cell => front.has(cell) and not attack.stones.has(cell)) is some(at) {
    gap = path[at]
    rest = path[..at]
    prove attack.gap_count(path) == attack.gap_count(rest) + 1 + attack.gap_count(path[at + 1..])
    prove lister.from_first[limit - 1].union(attack.stones).has(path[at])
    prove has_all_through(gap, gap_sets, lister, gaps, open.difference(front), limit)
    if lister.from_first[0].has(gap) {
      prove is_along(gaps.plus(gap), path, gaps)
    } else {
      prove not lister.from_first[0].union(attack.stones).has(path[at])
      prove attack.gap_count(rest) >= 1
      prove leads_from(attack.player.first_edge, rest, attack)
      prove Cells.only(gap).neighbors().has(path[at - 1])
      prove is_rest_of_route(
        rest,
        attack,
        Cells.only(gap).neighbors(),
        open.difference(front),
        limit - 1,
      )
      prove has_one_along(gap_sets, rest, gaps.plus(gap))
      prove every gap_set in gap_sets {
        if is_along(gap_set, rest, gaps.plus(gap)) { is_along(gap_set, path, gaps) }
      }
    }
  } else {
    prove every at in 0..path.size { attack.stones.has(path[at]) } by {
      stays_in_the_front(path, attack, reached, front, at)
    }

    prove attack.gap_count(path) == 0
  }
}

// It has the cells that were reached, and each cell that touches one of its stones.
spec fn is_front(front: Cells, reached: Cells, attack: Attack) -> Bool {
  every cell: Cell {
    if reached.has(cell) or front.intersection(attack.stones).neighbors().has(cell) {
      front.has(cell)
    }
  }
}

proof fn stays_in_the_front(path: [Cell], attack: Attack, reached: Cells, front: Cells, at: Int) {
  require leads_from(attack.player.first_edge, path, attack), reached.has(path[path.size - 1])
  require is_front(front, reached, attack), 0 <= at < path.size
  require every i in 0..path.size {
    if front.has(path[i]) { attack.stones.has(path[i]) }
  }

  claim front.has(path[at])
  decreases path.size - at

  if at == path.size - 1 { return }
  stays_in_the_front(path, attack, reached, front, at + 1)
  prove front.intersection(attack.stones).has(path[at + 1])
  prove touches(path[at + 1], path[at])
}

proof fn routes_are_unfinished(attack: Attack, limit: Int) {
  require not attack.has_connected()
  claim every path: List<Cell> {
    if attack.is_route(path, limit) {
      is_rest_of_route(path, attack, Cells.along(attack.player.last_edge), attack.empty, limit)
    }
  } by {
    prove not is_winning_chain(path, attack.stones, attack.player)
    prove attack.gap_count(path) >= 1
  }
}
