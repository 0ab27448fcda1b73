// A position as the player who is trying to connect sees it.
//
// The defender's stones only matter as cells that the attacker can't have. There's no need to watch
// for the defender connecting first, because the attacker then never could.
pub module

import geometry/bitboard { Cells }
import geometry/bridges { Bridge, bridges_across }
import geometry/chains { has_won, is_winning_chain }
import geometry/grid { Cell, Player }
import geometry/positions { Position }

// From a board with one stone, a chain takes 10 more. So below that, the swap is never a defence.
pub const max_depth = 9

// A number of the attacker's own moves, counting the one that completes the chain.
pub type Moves = Int where 0 <= it <= max_depth

internal data Attack { player: Player, stones: Cells, empty: Cells }

internal fn Attack.new(position: Position, player: Player) -> Attack {
  Attack { player, stones: position.stones(player), empty: position.empty_cells() }
}

internal fn Attack.after_move(self, cell: Cell) -> Attack {
  Attack { ..self, stones: @stones.plus(cell), empty: @empty.minus(cell) }
}

internal fn Attack.after_defence(self, cell: Cell) -> Attack {
  Attack { ..self, empty: @empty.minus(cell) }
}

// Returns the attack with only these cells left to play in.
internal fn Attack.confined_to(self, cells: Cells) -> Attack {
  Attack { ..self, empty: @empty.intersection(cells) }
}

internal fn Attack.bridges(self, limit: Moves) -> List<Bridge>? {
  bridges_across(@stones, @empty, @player, limit)
}

internal spec fn Attack.has_connected(self) -> Bool { has_won(@stones, @player) }

// The path would be a winning chain if the attacker filled its gaps, and `moves` are enough for
// that.
internal spec fn Attack.is_route(self, path: [Cell], moves: Int) -> Bool {
  is_winning_chain(path, @stones.union(@empty), @player)
    and has_no_repeats(path)
    and @gap_count(path) <= moves
}

internal spec fn Attack.gap_count(self, path: [Cell]) -> Int {
  path.count(cell => not @stones.has(cell))
}

internal spec fn has_no_repeats(path: [Cell]) -> Bool {
  every later in 0..path.size {
    every at in 0..later { path[at] != path[later] }
  }
}
