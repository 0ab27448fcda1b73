// Lists an attacker's routes one by one, each as the set of its gaps. A route that has all the gaps
// of another is no more use than that one, and is mostly left out. That often leaves a few hundred.

part proofs/route_lists

import geometry/bitboard { Cells }
import geometry/chains { connects, flood, has_won, is_winning_chain }
import geometry/grid { Cell, touches }
import ./attacks { Attack, Moves }
import ./routes { Frontiers, are_frontiers, frontiers, leads_from }

internal spec fn are_the_routes(routes: [Cells], attack: Attack, limit: Int) -> Bool {
  are_all_winning(routes, attack) and stand_for_every_route(routes, attack, limit)
}

// The attacker would connect by filling any one of these.
internal spec fn are_all_winning(routes: [Cells], attack: Attack) -> Bool {
  every route in routes { has_won(attack.stones.union(route), attack.player) }
}

// Each route of at most `limit` gaps runs through the whole of one of these.
internal spec fn stand_for_every_route(routes: [Cells], attack: Attack, limit: Int) -> Bool {
  every path: List<Cell> {
    if attack.is_route(path, limit) { has_one_along(routes, path, Cells.empty()) }
  }
}

// One of the routes has no cells but the path's and the `extra` ones.
internal spec fn has_one_along(routes: [Cells], path: [Cell], extra: Cells) -> Bool {
  any route in routes { is_along(route, path, extra) }
}

spec fn is_along(route: Cells, path: [Cell], extra: Cells) -> Bool {
  every cell: Cell {
    if route.has(cell) { path.has(cell) or extra.has(cell) }
  }
}

// Returns the routes that need at most `limit` stones, or none if there are more than `most`.
internal fn list_routes(attack: Attack, limit: Moves, most: Int) -> List<Cells>? {
  proved require not attack.has_connected()
  claim if result is some(routes) { are_the_routes(routes, attack, limit) }

  lister = Lister { attack, from_first: frontiers(attack, attack.player.first_edge, limit), most }
  last_edge = Cells.along(attack.player.last_edge)
  var routes = List<Cells>()
  lister.add_routes(edit routes, Cells.empty(), last_edge, attack.empty, limit)
  if routes.size > most { return none }
  proof routes_are_unfinished(attack, limit)

  for at, route in routes {
    invariant are_all_winning(routes[..at], attack)

    if not connects(attack.stones.union(route), attack.player) {
      panic("the search found a route that doesn't hold")
    }
  }

  routes
}

data Lister { attack: Attack, from_first: Frontiers, most: Int }

// Works back from the last edge. The `gaps` so far have `reached` some cells, and may be followed
// by up to `limit` more that are `open`.
fn Lister.add_routes(
  self,
  edit routes: List<Cells>,
  gaps: Cells,
  reached: Cells,
  open: Cells,
  limit: Moves,
) {
  proved require are_frontiers(@from_first, @attack, @attack.player.first_edge, limit)
  claim keeps_all(old routes, routes)
  claim routes.size > @most or every path: List<Cell> {
    if is_rest_of_route(path, @attack, reached, open, limit) { has_one_along(routes, path, gaps) }
  }

  if limit == 0 or routes.size > @most { return }
  front = reached.union(flood(reached, @attack.stones).neighbors())

  // A route that came back to the front could have left out its earlier gap there.
  beyond = open.difference(front)
  next_gaps = front.intersection(open).intersection(@from_first[limit - 1])
  var untried = next_gaps
  while untried.first() is some(gap) {
    invariant keeps_all(old routes, routes)
    invariant routes.size > @most or every done: Cell {
      if next_gaps.has(done) and not untried.has(done) {
        has_all_through(done, routes, self, gaps, beyond, limit)
      }
    }

    spec before = routes
    if @from_first[0].has(gap) {
      routes.push(gaps.plus(gap))
    } else {
      @add_routes(edit routes, gaps.plus(gap), Cells.only(gap).neighbors(), beyond, limit - 1)
    }

    proof adding_loses_none(before, routes, self, gaps, beyond, limit)
    untried = untried.minus(gap)
  }

  prove every path: List<Cell> {
    if routes.size <= @most and is_rest_of_route(path, @attack, reached, open, limit) {
      has_one_along(routes, path, gaps)
    }
  } by {
    crosses_the_front(path, routes, self, gaps, reached, front, open, limit)
  }
}
