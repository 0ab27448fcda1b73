// Why a flood reaches every stone that a chain leads to, and no others.
part of chains

// Once a flood has stopped growing, every chain that starts in it stays in it.
proof fn no_chain_leaves(reached: Cells, stones: Cells, path: [Cell], at: Int) {
  require is_full_flood(reached, Cells.empty(), stones)
  require is_chain(path, stones), reached.has(path[0]), 0 <= at < path.size
  claim reached.has(path[at])

  if at > 0 { no_chain_leaves(reached, stones, path, at - 1) }
}

// If the player has won, a flood from their first edge gets to their last.
pub proof fn flood_finds_a_win(flooded: Cells, stones: Cells, player: Player) {
  require is_full_flood(flooded, Cells.along(player.first_edge), stones)
  claim if has_won(stones, player) { flooded.overlaps(Cells.along(player.last_edge)) }

  prove every path: List<Cell> {
    if is_winning_chain(path, stones, player) { flooded.has(path[path.size - 1]) }
  } by {
    no_chain_leaves(flooded, stones, path, path.size - 1)
  }
}

pub proof fn more_stones_still_win(fewer: Cells, more: Cells, player: Player) {
  require every cell: Cell {
    if fewer.has(cell) { more.has(cell) }
  }

  claim if has_won(fewer, player) { has_won(more, player) }

  prove every path: List<Cell> {
    if is_winning_chain(path, fewer, player) { is_winning_chain(path, more, player) }
  }
}

// A chain of the player's stones leads to the cell from their first edge.
pub spec fn is_rooted(cell: Cell, own: Cells, player: Player) -> Bool {
  any path: List<Cell> { is_root(path, own, player) and path[path.size - 1] == cell }
}

// Having no repeats keeps the path short enough to be a List as it grows.
spec fn is_root(path: [Cell], own: Cells, player: Player) -> Bool {
  is_chain(path, own) and is_on_edge(path[0], player.first_edge) and has_no_repeats(path)
}

pub spec fn is_within(fewer: Cells, more: Cells) -> Bool {
  every cell: Cell {
    if fewer.has(cell) { more.has(cell) }
  }
}

pub proof fn takes_root(cell: Cell, own: Cells, player: Player) {
  require own.has(cell), is_on_edge(cell, player.first_edge)
  claim is_rooted(cell, own, player)

  chain_is_rooted([cell], own, player)
}

pub proof fn root_grows(cell: Cell, next: Cell, own: Cells, more: Cells, player: Player) {
  require is_rooted(cell, own, player), touches(cell, next), is_within(own, more), more.has(next)
  claim is_rooted(next, more, player)

  prove every path: List<Cell> {
    if is_root(path, own, player) and path[path.size - 1] == cell { is_rooted(next, more, player) }
  } by {
    if path.find(next) is some(at) {
      chain_is_rooted(path[..at + 1], more, player)
    } else {
      pigeonhole_in_range(path, each => each, 0, cell_count)
      chain_is_rooted(path + [next], more, player)
    }
  }
}

proof fn chain_is_rooted(path: List<Cell>, own: Cells, player: Player) {
  require is_root(path, own, player)
  claim is_rooted(path[path.size - 1], own, player)
}

pub proof fn roots_spread(path: [Cell], own: Cells, player: Player, at: Int) {
  require is_chain(path, own), is_rooted(path[0], own, player), 0 <= at < path.size
  claim is_rooted(path[at], own, player)

  if at == 0 { return }
  roots_spread(path, own, player, at - 1)
  root_grows(path[at - 1], path[at], own, own, player)
}

proof fn neighbors_take_root(reached: Cells, stones: Cells, player: Player) {
  require every cell: Cell {
    if reached.has(cell) { is_rooted(cell, stones, player) }
  }

  claim every next: Cell {
    if reached.neighbors().has(next) and stones.has(next) { is_rooted(next, stones, player) }
  } by {
    prove every cell: Cell {
      if reached.has(cell) and touches(cell, next) { is_rooted(next, stones, player) }
    } by {
      root_grows(cell, next, stones, stones, player)
    }
  }
}
