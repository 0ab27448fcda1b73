// Chains of stones, grown by flood fill.
pub module

part proofs/chains

import ./bitboard { Cells }
import ./grid { Cell, Player, cell_count, is_on_edge, touches }

// Each cell of the path holds one of the stones, and touches the cell before it.
pub spec fn is_chain(path: [Cell], stones: Cells) -> Bool {
  path.size > 0
    and (every i in 0..path.size { stones.has(path[i]) })
    and (every i in 1..path.size { touches(path[i - 1], path[i]) })
}

pub spec fn has_no_repeats(path: [Cell]) -> Bool {
  every later in 0..path.size {
    every at in 0..later { path[at] != path[later] }
  }
}

pub spec fn is_winning_chain(path: [Cell], stones: Cells, player: Player) -> Bool {
  is_chain(path, stones)
    and is_on_edge(path[0], player.first_edge)
    and is_on_edge(path[path.size - 1], player.last_edge)
}

pub spec fn is_shortest_winning_chain(path: [Cell], stones: Cells, player: Player) -> Bool {
  is_winning_chain(path, stones, player) and every other: List<Cell> {
    if is_winning_chain(other, stones, player) { path.size <= other.size }
  }
}

pub spec fn has_won(stones: Cells, player: Player) -> Bool {
  any path: List<Cell> { is_winning_chain(path, stones, player) }
}

// The flood has each stone among the seeds, and each stone that touches one that it has.
pub spec fn is_full_flood(flooded: Cells, seeds: Cells, stones: Cells) -> Bool {
  every cell: Cell {
    if stones.has(cell) and (seeds.has(cell) or flooded.neighbors().has(cell)) { flooded.has(cell) }
  }
}

// Every full flood has all of these cells, so none of them was reached without a chain.
spec fn has_no_extras(reached: Cells, seeds: Cells, stones: Cells) -> Bool {
  every flooded: Cells {
    if is_full_flood(flooded, seeds, stones) {
      every cell: Cell {
        if reached.has(cell) { flooded.has(cell) }
      }
    }
  }
}

// Returns the stones among `seeds`, and every stone that a chain joins to one of them.
pub fn flood(seeds: Cells, stones: Cells) -> Cells {
  claim every cell: Cell {
    if result.has(cell) { stones.has(cell) }
  }

  claim is_full_flood(result, seeds, stones) and has_no_extras(result, seeds, stones)

  var reached = seeds.intersection(stones)
  loop {
    invariant every cell: Cell {
      if reached.has(cell) { stones.has(cell) }
    }

    invariant every cell: Cell {
      if seeds.has(cell) and stones.has(cell) { reached.has(cell) }
    }

    invariant has_no_extras(reached, seeds, stones)

    grown = grow(reached, stones)
    if grown == reached { return reached }
    reached = grown
  }
}

// Returns a shortest chain from the player's first edge to their last, if there is one.
pub fn winning_chain(stones: Cells, player: Player) -> List<Cell>? {
  claim (result is not none) == has_won(stones, player)
  claim if result is some(path) { is_shortest_winning_chain(path, stones, player) }

  start = stones.intersection(Cells.along(player.first_edge))
  chain_between(start, Cells.along(player.last_edge), stones)
}

// Returns true if the stones join the player's edges. This is quicker than finding the chain.
pub fn connects(stones: Cells, player: Player) -> Bool {
  claim if result { has_won(stones, player) }

  var reached = stones.intersection(Cells.along(player.first_edge))
  prove every cell: Cell {
    if reached.has(cell) { is_rooted(cell, stones, player) }
  } by {
    takes_root(cell, stones, player)
  }

  while not reached.overlaps(Cells.along(player.last_edge)) {
    invariant every cell: Cell {
      if reached.has(cell) { is_rooted(cell, stones, player) }
    }

    grown = grow(reached, stones)
    if grown == reached { return false }
    proof neighbors_take_root(reached, stones, player)
    reached = grown
  }

  true
}

fn grow(reached: Cells, stones: Cells) -> Cells {
  reached.union(reached.neighbors().intersection(stones))
}

pub spec fn leads_between(path: [Cell], start: Cells, goal: Cells, stones: Cells) -> Bool {
  is_chain(path, stones) and start.has(path[0]) and goal.has(path[path.size - 1])
}

// Floods outward a step at a time, and traces the chain back as the calls return.
pub fn chain_between(start: Cells, goal: Cells, stones: Cells) -> List<Cell>? {
  proved require every cell: Cell {
    if start.has(cell) { stones.has(cell) }
  }

  claim if result is some(path) { leads_between(path, start, goal, stones) }
  claim every other: List<Cell> {
    if leads_between(other, start, goal, stones) {
      result is some(path) and path.size <= other.size
    }
  }

  if start.intersection(goal).first() is some(cell) { return [cell] }
  grown = grow(start, stones)
  if grown == start {
    prove every path: List<Cell> {
      if is_chain(path, stones) and start.has(path[0]) { start.has(path[path.size - 1]) }
    } by {
      no_chain_leaves(start, stones, path, path.size - 1)
    }

    return none
  }

  prove every other: List<Cell> {
    if leads_between(other, start, goal, stones) { leads_between(other[1..], grown, goal, stones) }
  }

  // The rest begins outside `start`, or a shorter chain would have reached the goal.
  var path = try chain_between(grown, goal, stones)
  previous = Cells.only(path[0]).neighbors().intersection(start).first()
    else panic("a stone that the flood reached touches one that it had before")
  path.insert(0, previous)
  path
}
