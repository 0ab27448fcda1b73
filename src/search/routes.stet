// The ways that an attacker could cross the board in time if nobody defended.

import geometry/bitboard { Cells }
import geometry/chains { flood }
import geometry/grid { Edge }
import ./attacks { Attack, Moves, max_depth }

internal data Routes {
  // The empty cells that are on some route. No other cell can matter to a win within the limit.
  cells: Cells,
  // The number of stones that the shortest route needs.
  shortest: Moves,
  // Where the shortest routes have the least room, which is the first place to try a defence.
  bottleneck: Cells,
}

// Item i has the empty cells where a stone would be joined to an edge, given i other new stones.
type Frontiers = [Cells; max_depth]

// Returns the routes that need at most `limit` stones, for an attacker who hasn't yet connected.
internal fn routes_within(attack: Attack, limit: Moves) -> Routes? {
  from_first = frontiers(attack, attack.player.first_edge, limit)
  from_last = frontiers(attack, attack.player.last_edge, limit)
  for shortest in 1..=limit {
    if not from_first[0].overlaps(from_last[shortest - 1]) { continue }

    var cells = Cells.empty()
    for i in 0..limit {
      cells = cells.union(from_first[i].intersection(from_last[limit - 1 - i]))
    }

    return Routes {
      cells,
      shortest,
      bottleneck: bottleneck(from_first, from_last, shortest, limit),
    }
  }

  none
}

fn frontiers(attack: Attack, edge: Edge, count: Moves) -> Frontiers {
  on_edge = Cells.along(edge)
  var found = [Cells.empty(); max_depth], joined = Cells.empty()
  var around = on_edge
  for i in 0..count {
    touched = around.intersection(attack.stones).difference(joined)
    if not touched.is_empty() {
      groups = flood(touched, attack.stones)
      joined = joined.union(groups)
      around = around.union(groups.neighbors())
    }

    frontier = around.intersection(attack.empty)
    found[i] = frontier
    around = around.union(frontier.neighbors())
  }

  found
}

// Picks the step of the shortest routes that has the fewest cells to choose from. Cells on a
// detour count too, but for much less.
fn bottleneck(from_first: Frontiers, from_last: Frontiers, shortest: Moves, limit: Moves) -> Cells {
  var narrowest = Cells.empty(), least_room = Int.max_value()
  for i in 0..shortest {
    direct = from_first[i].intersection(from_last[shortest - 1 - i])
    with_detours = from_first[i].intersection(from_last[min(shortest - i, limit - 1)])
    room = 4 * direct.size() + with_detours.size()
    if room < least_room { (narrowest, least_room) = (direct, room) }
  }

  narrowest
}
