// Sums up an attacker's routes, which are the ways to cross the board in time if nobody defended.
// It floods from both edges, so it never has to list them.

part proofs/routes

import geometry/bitboard { Cells }
import geometry/chains { flood, is_chain, is_winning_chain }
import geometry/grid { Cell, Edge, is_on_edge }
import ./attacks { Attack, Moves, max_depth }

internal data RouteSummary {
  // The empty cells that are on some route. No other cell can matter to a win within the limit.
  cells: Cells,
  // The number of stones that the shortest route needs.
  shortest: Moves,
  // Where the shortest routes have the least room, which is the first place to try a defence.
  bottleneck: Cells,
}

// The route has no gap outside `cells`, and no fewer gaps than `shortest`.
internal spec fn RouteSummary.includes(self, path: [Cell], attack: Attack) -> Bool {
  @shortest <= attack.gap_count(path)
    and every cell in path { attack.stones.has(cell) or @cells.has(cell) }
}

// Item i has the empty cells where a stone would be joined to an edge, given i other new stones.
internal type Frontiers = [Cells; max_depth]

// Sums up the routes that need at most `limit` stones, for an attacker who hasn't yet connected.
internal fn summarize_routes(attack: Attack, limit: Moves) -> RouteSummary? {
  claim if result is some(summary) { 1 <= summary.shortest <= limit }
  claim every path: List<Cell> {
    if attack.is_route(path, limit) and not attack.has_connected() {
      result is some(summary) and summary.includes(path, attack)
    }
  }

  from_first = frontiers(attack, attack.player.first_edge, limit)
  from_last = frontiers(attack, attack.player.last_edge, limit)
  prove every path: List<Cell> {
    if attack.is_route(path, limit) and not attack.has_connected() {
      1 <= attack.gap_count(path) <= limit
        and from_first[0].overlaps(from_last[attack.gap_count(path) - 1])
    }
  } by {
    frontiers_meet_at_first_gap(attack, path, from_first, from_last, limit)
  }

  for shortest in 1..=limit {
    invariant every path: List<Cell> {
      if attack.is_route(path, limit) and not attack.has_connected() {
        shortest <= attack.gap_count(path)
      }
    }

    if not from_first[0].overlaps(from_last[shortest - 1]) { continue }

    var cells = Cells.empty()
    for i in 0..limit {
      invariant every done in 0..i {
        every cell: Cell {
          if from_first[done].has(cell) and from_last[limit - 1 - done].has(cell) {
            cells.has(cell)
          }
        }
      }

      cells = cells.union(from_first[i].intersection(from_last[limit - 1 - i]))
    }

    prove every path: List<Cell> {
      every at in 0..path.size {
        if attack.is_route(path, limit) and not attack.stones.has(path[at]) { cells.has(path[at]) }
      }
    } by {
      frontiers_meet(attack, path, at, from_first, from_last, limit, limit)
    }

    return RouteSummary {
      cells,
      shortest,
      bottleneck: bottleneck(from_first, from_last, shortest, limit),
    }
  }

  none
}

internal fn frontiers(attack: Attack, edge: Edge, count: Moves) -> Frontiers {
  claim are_frontiers(result, attack, edge, count)

  on_edge = Cells.along(edge)
  var found = [Cells.empty(); max_depth], joined = Cells.empty()
  var around = on_edge
  spec var inner = Cells.empty()
  for i in 0..count {
    invariant are_frontiers(found, attack, edge, i)
    invariant has_all_within(inner, attack, edge, i - 1)
    invariant is_a_step_beyond(around, inner, attack, edge)
    invariant every cell: Cell {
      if joined.neighbors().has(cell) { around.has(cell) }
    }

    touched = around.intersection(attack.stones).difference(joined)
    if not touched.is_empty() {
      groups = flood(touched, attack.stones)
      joined = joined.union(groups)
      around = around.union(groups.neighbors())
    }

    prove every cell: Cell {
      if around.has(cell) and attack.stones.has(cell) { joined.has(cell) }
    }

    proof one_gap_further(around, inner, attack, edge, i)
    spec inner = around
    frontier = around.intersection(attack.empty)
    found[i] = frontier
    around = around.union(frontier.neighbors())
  }

  found
}

// Picks the step of the shortest routes that has the fewest cells to choose from. Cells on a
// detour count too, but for much less.
fn bottleneck(from_first: Frontiers, from_last: Frontiers, shortest: Moves, limit: Moves) -> Cells {
  var narrowest = Cells.empty(), least_room = Int.max_value()
  for i in 0..shortest {
    direct = from_first[i].intersection(from_last[shortest - 1 - i])
    with_detours = from_first[i].intersection(from_last[min(shortest - i, limit - 1)])
    room = 4 * direct.size() + with_detours.size()
    if room < least_room { (narrowest, least_room) = (direct, room) }
  }

  narrowest
}
