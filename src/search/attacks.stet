// A position as the player who is trying to connect sees it.
//
// The defender's stones only matter as cells that the attacker can't have. There's no need to watch
// for the defender connecting first, because the attacker then never could.
pub module

import geometry/bitboard { Cells }
import geometry/bridges { Bridge, bridges_across }
import geometry/grid { Cell, Player }
import geometry/positions { Position }

// From a board with one stone, a chain takes 10 more. So below that, the swap is never a defence.
pub const max_depth = 9

// A number of the attacker's own moves, counting the one that completes the chain.
pub type Moves = Int where 0 <= it <= max_depth

internal data Attack { player: Player, stones: Cells, empty: Cells }

internal fn Attack.new(position: Position, player: Player) -> Attack {
  Attack { player, stones: position.stones(player), empty: position.empty_cells() }
}

internal fn Attack.after_move(self, cell: Cell) -> Attack {
  Attack { ..self, stones: @stones.plus(cell), empty: @empty.minus(cell) }
}

internal fn Attack.after_defence(self, cell: Cell) -> Attack {
  Attack { ..self, empty: @empty.minus(cell) }
}

// Returns the attack with only these cells left to play in.
internal fn Attack.confined_to(self, cells: Cells) -> Attack {
  Attack { ..self, empty: @empty.intersection(cells) }
}

internal fn Attack.bridges(self, limit: Moves) -> List<Bridge>? {
  bridges_across(@stones, @empty, @player, limit)
}
