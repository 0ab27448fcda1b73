// Lists an attacker's gap sets. A gap set is the empty cells of one route, so filling it connects.
//
// One that has all the cells of another is no more use than that one, and is mostly left out. That
// often leaves a few hundred.

part proofs/gap_sets

import geometry/bitboard { Cells }
import geometry/chains { connects, flood, has_won, is_winning_chain }
import geometry/grid { Cell, touches }
import ./attacks { Attack, Moves }
import ./routes { Frontiers, are_frontiers, frontiers, leads_from }

internal spec fn are_the_gap_sets(gap_sets: [Cells], attack: Attack, limit: Int) -> Bool {
  are_all_winning(gap_sets, attack) and stand_for_every_route(gap_sets, attack, limit)
}

// The attacker would connect by filling any one of these.
internal spec fn are_all_winning(gap_sets: [Cells], attack: Attack) -> Bool {
  every gap_set in gap_sets { has_won(attack.stones.union(gap_set), attack.player) }
}

// Each route of at most `limit` gaps runs through the whole of one of these.
internal spec fn stand_for_every_route(gap_sets: [Cells], attack: Attack, limit: Int) -> Bool {
  every path: List<Cell> {
    if attack.is_route(path, limit) { has_one_along(gap_sets, path, Cells.empty()) }
  }
}

// One of the gap sets has no cells but the path's and the `extra` ones.
internal spec fn has_one_along(gap_sets: [Cells], path: [Cell], extra: Cells) -> Bool {
  any gap_set in gap_sets { is_along(gap_set, path, extra) }
}

spec fn is_along(gap_set: Cells, path: [Cell], extra: Cells) -> Bool {
  every cell: Cell {
    if gap_set.has(cell) { path.has(cell) or extra.has(cell) }
  }
}

// Returns the gap sets of at most `limit` cells, or none if there are more than `most`.
internal fn list_gap_sets(attack: Attack, limit: Moves, most: Int) -> List<Cells>? {
  proved require not attack.has_connected()
  claim if result is some(gap_sets) { are_the_gap_sets(gap_sets, attack, limit) }

  lister = Lister { attack, from_first: frontiers(attack, attack.player.first_edge, limit), most }
  last_edge = Cells.along(attack.player.last_edge)
  var gap_sets = List<Cells>()
  lister.add_gap_sets(edit gap_sets, Cells.empty(), last_edge, attack.empty, limit)
  if gap_sets.size > most { return none }
  proof routes_are_unfinished(attack, limit)

  for at, gap_set in gap_sets {
    invariant are_all_winning(gap_sets[..at], attack)

    if not connects(attack.stones.union(gap_set), attack.player) {
      panic("the search found a gap set that doesn't hold")
    }
  }

  gap_sets
}

data Lister { attack: Attack, from_first: Frontiers, most: Int }

// Works back from the last edge. The `gaps` so far have `reached` some cells, and may be followed
// by up to `limit` more that are `open`.
fn Lister.add_gap_sets(
  self,
  edit gap_sets: List<Cells>,
  gaps: Cells,
  reached: Cells,
  open: Cells,
  limit: Moves,
) {
  proved require are_frontiers(@from_first, @attack, @attack.player.first_edge, limit)
  claim keeps_all(old gap_sets, gap_sets)
  claim gap_sets.size > @most or every path: List<Cell> {
    if is_rest_of_route(path, @attack, reached, open, limit) { has_one_along(gap_sets, path, gaps) }
  }

  if limit == 0 or gap_sets.size > @most { return }
  front = reached.union(flood(reached, @attack.stones).neighbors())

  // A route that came back to the front could have left out its earlier gap there.
  beyond = open.difference(front)
  next_gaps = front.intersection(open).intersection(@from_first[limit - 1])
  var untried = next_gaps
  while untried.first() is some(gap) {
    invariant keeps_all(old gap_sets, gap_sets)
    invariant gap_sets.size > @most or every done: Cell {
      if next_gaps.has(done) and not untried.has(done) {
        has_all_through(done, gap_sets, self, gaps, beyond, limit)
      }
    }

    spec before = gap_sets
    if @from_first[0].has(gap) {
      gap_sets.push(gaps.plus(gap))
    } else {
      @add_gap_sets(edit gap_sets, gaps.plus(gap), Cells.only(gap).neighbors(), beyond, limit - 1)
    }

    proof adding_loses_none(before, gap_sets, self, gaps, beyond, limit)
    untried = untried.minus(gap)
  }

  prove every path: List<Cell> {
    if gap_sets.size <= @most and is_rest_of_route(path, @attack, reached, open, limit) {
      has_one_along(gap_sets, path, gaps)
    }
  } by {
    crosses_the_front(path, gap_sets, self, gaps, reached, front, open, limit)
  }
}
