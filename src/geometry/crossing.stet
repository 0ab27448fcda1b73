// Why the two players can't both have a winning chain.
//
// Look left from a cell, along a line just above its row, and count how often Black's chain crosses
// that line. The count is 0 on the left edge and odd on the right, and no step beside the chain
// changes whether it's odd. So White can't get across without stepping on the chain.
pub module

import ./bitboard { Cells }
import ./chains { has_won, is_chain, is_winning_chain }
import ./grid { Cell, Player, is_on_edge, row_of, touches }

pub proof fn only_one_player_connects(own: Cells, theirs: Cells, player: Player) {
  require every cell: Cell { not (own.has(cell) and theirs.has(cell)) }
  claim not (has_won(own, player) and has_won(theirs, player.opponent))

  (black, white) = if player == :black { (own, theirs) } else { (theirs, own) }
  prove every down: List<Cell> {
    every across: List<Cell> {
      if is_winning_chain(down, black, :black) and is_winning_chain(across, white, :white) { false }
    }
  } by {
    stays_on_the_left(down, black, across, white, across.size - 1)
    right_edge_counts_all(down, black, across[across.size - 1], down.size - 1)
  }
}

spec fn is_left_of(cell: Cell, other: Cell) -> Bool {
  row_of(cell) == row_of(other) and cell < other
}

// The count is odd for the path as far as `at`. The path comes in from above the board.
spec fn has_odd_count(cell: Cell, path: [Cell], at: Int) -> Bool {
  decreases max(at, 0)

  if not (0 <= at < path.size) { return false }
  if at == 0 { return is_left_of(path[0], cell) }
  (from, to) = (path[at - 1], path[at])
  crosses = row_of(from) != row_of(to) and is_left_of(if from < to { to } else { from }, cell)
  has_odd_count(cell, path, at - 1) != crosses
}

proof fn stays_on_the_left(down: [Cell], black: Cells, across: [Cell], white: Cells, at: Int) {
  require is_winning_chain(down, black, :black), is_winning_chain(across, white, :white)
  require every cell: Cell { not (black.has(cell) and white.has(cell)) }
  require 0 <= at < across.size
  claim not has_odd_count(across[at], down, down.size - 1)

  if at == 0 {
    left_edge_counts_none(down, across[0], down.size - 1)
    return
  }

  stays_on_the_left(down, black, across, white, at - 1)
  (from, to) = (across[at - 1], across[at])
  if from < to {
    neighbors_agree(down, black, from, to, down.size - 1)
  } else {
    neighbors_agree(down, black, to, from, down.size - 1)
  }
}

proof fn left_edge_counts_none(path: [Cell], cell: Cell, at: Int) {
  require is_on_edge(cell, :left), 0 <= at < path.size
  claim not has_odd_count(cell, path, at)

  if at > 0 { left_edge_counts_none(path, cell, at - 1) }
}

proof fn right_edge_counts_all(path: [Cell], stones: Cells, cell: Cell, at: Int) {
  require is_chain(path, stones), is_on_edge(path[0], :top), 0 <= at < path.size
  require is_on_edge(cell, :right), not stones.has(cell)
  claim has_odd_count(cell, path, at) == (row_of(path[at]) >= row_of(cell))

  if at > 0 { right_edge_counts_all(path, stones, cell, at - 1) }
}

// The counts of two cells that touch differ only while the path is between their two lines.
proof fn neighbors_agree(path: [Cell], stones: Cells, first: Cell, second: Cell, at: Int) {
  require is_chain(path, stones), is_on_edge(path[0], :top), 0 <= at < path.size
  require first < second, touches(first, second), not stones.has(first), not stones.has(second)
  claim (has_odd_count(first, path, at) != has_odd_count(second, path, at))
    == (row_of(first) != row_of(second) and is_left_of(path[at], first))

  if at > 0 { neighbors_agree(path, stones, first, second, at - 1) }
}
