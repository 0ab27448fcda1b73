// Why the frontiers from the two edges meet at every gap of every route.
part of routes

// The path starts on the edge, and keeps to the attacker's stones and empty cells.
internal spec fn leads_from(edge: Edge, path: [Cell], attack: Attack) -> Bool {
  is_chain(path, attack.stones.union(attack.empty)) and is_on_edge(path[0], edge)
}

// These have every cell that a path from the edge can get to by crossing at most `gaps`.
spec fn has_all_within(cells: Cells, attack: Attack, edge: Edge, gaps: Int) -> Bool {
  every path: List<Cell> {
    every at in 0..path.size {
      if leads_from(edge, path, attack) and attack.gap_count(path[..at]) <= gaps {
        cells.has(path[at])
      }
    }
  }
}

// Each of the first `count` has every such cell that's a gap itself.
internal spec fn are_frontiers(found: Frontiers, attack: Attack, edge: Edge, count: Int) -> Bool {
  count <= max_depth and every i in 0..count {
    has_all_within(found[i].union(attack.stones), attack, edge, i)
  }
}

spec fn is_a_step_beyond(outer: Cells, inner: Cells, attack: Attack, edge: Edge) -> Bool {
  every cell: Cell {
    if is_on_edge(cell, edge) or inner.intersection(attack.empty).neighbors().has(cell) {
      outer.has(cell)
    }
  }
}

proof fn one_gap_further(outer: Cells, inner: Cells, attack: Attack, edge: Edge, gaps: Int) {
  require has_all_within(inner, attack, edge, gaps - 1),
    is_a_step_beyond(outer, inner, attack, edge)
  require every cell: Cell {
    if outer.intersection(attack.stones).neighbors().has(cell) { outer.has(cell) }
  }

  claim has_all_within(outer, attack, edge, gaps)

  prove every path: List<Cell> {
    every at in 0..path.size {
      if leads_from(edge, path, attack) and attack.gap_count(path[..at]) <= gaps {
        outer.has(path[at])
      }
    }
  } by {
    follows_the_path(outer, inner, attack, edge, gaps, path, at)
  }
}

proof fn follows_the_path(
  outer: Cells,
  inner: Cells,
  attack: Attack,
  edge: Edge,
  gaps: Int,
  path: List<Cell>,
  at: Int,
) {
  require has_all_within(inner, attack, edge, gaps - 1),
    is_a_step_beyond(outer, inner, attack, edge)
  require every cell: Cell {
    if outer.intersection(attack.stones).neighbors().has(cell) { outer.has(cell) }
  }

  require leads_from(edge, path, attack), 0 <= at < path.size, attack.gap_count(path[..at]) <= gaps
  claim outer.has(path[at])

  if at == 0 { return }
  previous = path[at - 1]
  prove attack.gap_count(path[..at])
    == attack.gap_count(path[..at - 1]) + Int(not attack.stones.has(previous))
  if attack.stones.has(previous) {
    follows_the_path(outer, inner, attack, edge, gaps, path, at - 1)
    prove outer.intersection(attack.stones).has(previous)
  } else {
    prove inner.intersection(attack.empty).has(previous)
  }
}

// Take a route of at most `moves`. A gap with i others before it has at most `moves - 1 - i` after
// it.
proof fn frontiers_meet(
  attack: Attack,
  path: List<Cell>,
  at: Int,
  from_first: Frontiers,
  from_last: Frontiers,
  moves: Int,
  limit: Int,
) {
  require are_frontiers(from_first, attack, attack.player.first_edge, limit)
  require are_frontiers(from_last, attack, attack.player.last_edge, limit)
  require attack.is_route(path, moves),
    moves <= limit,
    0 <= at < path.size,
    not attack.stones.has(path[at])

  spec before = attack.gap_count(path[..at])
  claim 0 <= before < moves
    and from_first[before].has(path[at])
    and from_last[moves - 1 - before].has(path[at])

  back = path.reversed()
  back_at = path.size - 1 - at
  prove attack.gap_count(path) == before + 1 + attack.gap_count(path[at + 1..])
  prove back[..back_at] == path[at + 1..].reversed()
  prove attack.gap_count(back[..back_at]) == attack.gap_count(path[at + 1..])
  prove leads_from(attack.player.first_edge, path, attack)
  prove leads_from(attack.player.last_edge, back, attack)
  prove back[back_at] == path[at]
  prove from_last[moves - 1 - before].union(attack.stones).has(back[back_at])
}

proof fn frontiers_meet_at_first_gap(
  attack: Attack,
  path: List<Cell>,
  from_first: Frontiers,
  from_last: Frontiers,
  limit: Int,
) {
  require are_frontiers(from_first, attack, attack.player.first_edge, limit)
  require are_frontiers(from_last, attack, attack.player.last_edge, limit)
  require attack.is_route(path, limit), not attack.has_connected()
  claim attack.gap_count(path) >= 1
    and from_first[0].overlaps(from_last[attack.gap_count(path) - 1])

  prove not is_winning_chain(path, attack.stones, attack.player)

  if path.find_where(cell => not attack.stones.has(cell)) is some(at) {
    prove attack.gap_count(path[..at]) == 0
    frontiers_meet(attack, path, at, from_first, from_last, attack.gap_count(path), limit)
  }
}
