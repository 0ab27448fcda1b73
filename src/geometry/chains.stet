// Chains of stones, grown by flood fill.
pub module

import ./bitboard { Cells }
import ./grid { Cell, Player, is_on_edge, touches }

// Each cell of the path holds one of the stones, and touches the cell before it.
pub spec fn is_chain(path: [Cell], stones: Cells) -> Bool {
  path.size > 0
    and (every i in 0..path.size { stones.has(path[i]) })
    and (every i in 1..path.size { touches(path[i - 1], path[i]) })
}

pub spec fn is_winning_chain(path: [Cell], stones: Cells, player: Player) -> Bool {
  is_chain(path, stones)
    and is_on_edge(path[0], player.first_edge)
    and is_on_edge(path[path.size - 1], player.last_edge)
}

pub spec fn is_shortest_winning_chain(path: [Cell], stones: Cells, player: Player) -> Bool {
  is_winning_chain(path, stones, player) and every other: List<Cell> {
    if is_winning_chain(other, stones, player) { path.size <= other.size }
  }
}

pub spec fn has_won(stones: Cells, player: Player) -> Bool {
  any path: List<Cell> { is_winning_chain(path, stones, player) }
}

// The flood has each stone among the seeds, and each stone that touches one that it has.
pub spec fn is_full_flood(flooded: Cells, seeds: Cells, stones: Cells) -> Bool {
  every cell: Cell {
    if stones.has(cell) and (seeds.has(cell) or flooded.neighbors().has(cell)) { flooded.has(cell) }
  }
}

// Every full flood has all of these cells, so none of them was reached without a chain.
spec fn has_no_extras(reached: Cells, seeds: Cells, stones: Cells) -> Bool {
  every flooded: Cells {
    if is_full_flood(flooded, seeds, stones) {
      every cell: Cell {
        if reached.has(cell) { flooded.has(cell) }
      }
    }
  }
}

// Returns the stones among `seeds`, and every stone that a chain joins to one of them.
pub fn flood(seeds: Cells, stones: Cells) -> Cells {
  claim every cell: Cell {
    if result.has(cell) { stones.has(cell) }
  }

  claim is_full_flood(result, seeds, stones) and has_no_extras(result, seeds, stones)

  var reached = seeds.intersection(stones)
  loop {
    invariant every cell: Cell {
      if reached.has(cell) { stones.has(cell) }
    }

    invariant every cell: Cell {
      if seeds.has(cell) and stones.has(cell) { reached.has(cell) }
    }

    invariant has_no_extras(reached, seeds, stones)

    grown = grow(reached, stones)
    if grown == reached { return reached }
    reached = grown
  }
}

// Returns a shortest chain from the player's first edge to their last, if there is one.
pub fn winning_chain(stones: Cells, player: Player) -> List<Cell>? {
  claim (result is not none) == has_won(stones, player)
  claim if result is some(path) { is_shortest_winning_chain(path, stones, player) }

  start = stones.intersection(Cells.along(player.first_edge))
  chain_between(start, Cells.along(player.last_edge), stones)
}

fn grow(reached: Cells, stones: Cells) -> Cells {
  reached.union(reached.neighbors().intersection(stones))
}

pub spec fn leads_between(path: [Cell], start: Cells, goal: Cells, stones: Cells) -> Bool {
  is_chain(path, stones) and start.has(path[0]) and goal.has(path[path.size - 1])
}

// Floods outward a step at a time, and traces the chain back as the calls return.
pub fn chain_between(start: Cells, goal: Cells, stones: Cells) -> List<Cell>? {
  proved require every cell: Cell {
    if start.has(cell) { stones.has(cell) }
  }

  claim if result is some(path) { leads_between(path, start, goal, stones) }
  claim every other: List<Cell> {
    if leads_between(other, start, goal, stones) {
      result is some(path) and path.size <= other.size
    }
  }

  if start.intersection(goal).first() is some(cell) { return [cell] }
  grown = grow(start, stones)
  if grown == start {
    prove every path: List<Cell> {
      if is_chain(path, stones) and start.has(path[0]) { start.has(path[path.size - 1]) }
    } by {
      no_chain_leaves(start, stones, path, path.size - 1)
    }

    return none
  }

  prove every other: List<Cell> {
    if leads_between(other, start, goal, stones) { leads_between(other[1..], grown, goal, stones) }
  }

  // The rest begins outside `start`, or a shorter chain would have reached the goal.
  var path = try chain_between(grown, goal, stones)
  previous = Cells.only(path[0]).neighbors().intersection(start).first()
    else panic("a stone that the flood reached touches one that it had before")
  path.insert(0, previous)
  path
}

// Once a flood has stopped growing, every chain that starts in it stays in it.
proof fn no_chain_leaves(reached: Cells, stones: Cells, path: [Cell], at: Int) {
  require is_full_flood(reached, Cells.empty(), stones)
  require is_chain(path, stones), reached.has(path[0]), 0 <= at < path.size
  claim reached.has(path[at])

  if at > 0 { no_chain_leaves(reached, stones, path, at - 1) }
}

// If the player has won, a flood from their first edge gets to their last.
pub proof fn flood_finds_a_win(flooded: Cells, stones: Cells, player: Player) {
  require is_full_flood(flooded, Cells.along(player.first_edge), stones)
  claim if has_won(stones, player) { flooded.overlaps(Cells.along(player.last_edge)) }

  prove every path: List<Cell> {
    if is_winning_chain(path, stones, player) { flooded.has(path[path.size - 1]) }
  } by {
    no_chain_leaves(flooded, stones, path, path.size - 1)
  }
}

pub proof fn more_stones_still_win(fewer: Cells, more: Cells, player: Player) {
  require every cell: Cell {
    if fewer.has(cell) { more.has(cell) }
  }

  claim if has_won(fewer, player) { has_won(more, player) }

  prove every path: List<Cell> {
    if is_winning_chain(path, fewer, player) { is_winning_chain(path, more, player) }
  }
}
