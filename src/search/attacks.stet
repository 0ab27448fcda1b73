// A position as the player who is trying to connect sees it.
//
// The defender's stones only matter as cells that the attacker can't have. There's no need to watch
// for the defender connecting first, because the attacker then never could.
pub module

part proofs/attacks

import geometry/bitboard { Cells }
import geometry/bridges { Bridge, bridges_across }
import geometry/chains { has_no_repeats, has_won, is_winning_chain }
import geometry/grid { Cell, Player }
import geometry/positions { Position }

// From a board with one stone, a chain takes 10 more. So below that, the swap is never a defence.
pub const max_depth = 9

// A number of the attacker's own moves, counting the one that completes the chain.
pub type Moves = Int where 0 <= it <= max_depth

// The most moves that the winner may take.
pub type Depth = Int where 1 <= it <= max_depth, "has to be from 1 to 9"

internal data Attack { player: Player, stones: Cells, empty: Cells }

// How a search ends that starts with the defender to move.
internal type Outcome =
  // The attacker wins against every defence, and needs no empty cell outside the zone.
  | forced(zone: Cells)
  | refuted(by: Cell)
  | too_far  // There would be no win even with no defence.

internal fn Attack.new(position: Position, player: Player) -> Attack {
  Attack { player, stones: position.stones(player), empty: position.empty_cells() }
}

internal fn Attack.after_move(self, cell: Cell) -> Attack {
  Attack { ..self, stones: @stones.plus(cell), empty: @empty.minus(cell) }
}

internal fn Attack.after_defence(self, cell: Cell) -> Attack {
  Attack { ..self, empty: @empty.minus(cell) }
}

// Returns the attack with only these cells left to play in.
internal fn Attack.confined_to(self, cells: Cells) -> Attack {
  Attack { ..self, empty: @empty.intersection(cells) }
}

internal fn Attack.bridges(self, limit: Moves) -> List<Bridge>? {
  claim if result is none { not @has_connected() }

  bridges_across(@stones, @empty, @player, limit)
}

internal spec fn Attack.has_connected(self) -> Bool { has_won(@stones, @player) }

// The attacker is to move, and connects within `moves` whatever the defender does. This is the
// question that the search answers.
internal spec fn Attack.can_connect(self, moves: Int) -> Bool {
  decreases (max(moves, 0), 1)

  @has_connected() or any move: Cell { @connects_by(move, moves) }
}

internal spec fn Attack.connects_by(self, move: Cell, moves: Int) -> Bool {
  decreases (max(moves, 0), 0)

  moves > 0 and @empty.has(move) and @after_move(move).is_unstoppable(moves - 1)
}

// The same, with the defender to move. A defence on a cell that isn't empty changes nothing.
internal spec fn Attack.is_unstoppable(self, moves: Int) -> Bool {
  decreases (max(moves, 0), 2)

  every defence: Cell { @after_defence(defence).can_connect(moves) }
}

// A route is a path that would be a winning chain if the attacker filled its gaps, which are its
// empty cells. This one has at most `moves` of them.
internal spec fn Attack.is_route(self, path: [Cell], moves: Int) -> Bool {
  is_winning_chain(path, @stones.union(@empty), @player)
    and has_no_repeats(path)
    and @gap_count(path) <= moves
}

internal spec fn Attack.gap_count(self, path: [Cell]) -> Int {
  path.count(cell => not @stones.has(cell))
}
