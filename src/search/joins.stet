// Says whether a player is joined from edge to edge by bridges, which wins whoever is to move.
//
// A plan's check tries every way to fill its bridges. A chain can have over 20, so this check
// follows it from one bridge to the next instead.
pub module

part proofs/joins

import geometry/bitboard { Cells }
import geometry/bridges { Bridge, End, fewest_bridges_across }
import geometry/chains {
  chain_between, has_won, is_rooted, is_winning_chain, is_within, leads_between,
  more_stones_still_win, root_grows, roots_spread, takes_root,
}
import geometry/crossing { only_one_player_connects }
import geometry/grid { Cell, Player }
import geometry/positions { Position }
import ./plans {
  are_apart, are_safe_together, bridges_leave_no_defence, carries, fillings_win, is_safe_in,
  pairing_wins, sequel_wins,
}
import ./rules { Game, game_of, only_one_side_wins }

// The player wins in as many moves as there are bridges.
pub type Join {
  pub readonly position: Position,
  pub readonly player: Player,
  pub readonly bridges: List<Bridge>,
}
  claim @bridges.size > 0 and is_chain_of_bridges(@bridges, game_of(@player, @position))

  // The rule for bridges answers every defence, and it doesn't matter whose turn it is.
  claim sequel_wins(game_of(@player, @position), :fill(@bridges), @bridges.size)
  claim game_of(@player, @position).has_no_defence(@bridges.size)
  claim game_of(@player, @position).can_win(@bridges.size)

  // The other player is never also shown a win, at any depth.
  claim every moves: Int { not game_of(@player.opponent, @position).can_win(moves) }

// The bridges are safe, share no carrier, and lead in this order from the first edge to the last.
spec fn is_chain_of_bridges(bridges: [Bridge], game: Game) -> Bool {
  are_apart(bridges)
    and (every bridge in bridges {
      is_safe_in(game, bridge) and bridge.joins_its_ends(game.own, game.attacker)
    })
    and leads_across(:edge(game.attacker.first_edge), bridges, game.own, game.attacker)
}

// Stones lead from `start` to the first bridge, from each bridge to the next, and then to the
// player's last edge.
spec fn leads_across(start: End, bridges: [Bridge], own: Cells, player: Player) -> Bool {
  decreases bridges.size

  if bridges.size == 0 { return is_walk(start, :edge(player.last_edge), own) }
  (near, far) = ends_in_order(bridges[0], player)
  is_walk(start, near, own) and leads_across(far, bridges[1..], own, player)
}

spec fn is_walk(start: End, goal: End, own: Cells) -> Bool {
  start == goal
    or any path: List<Cell> { leads_between(path, cells_of(start), cells_of(goal), own) }
}

// Returns a chain with the fewest bridges, for whichever player has one.
pub fn find_join(position: Position) -> Join? {
  proved require not position.is_over()
  claim if result is some(join) { join.position == position }

  for player in Player.all {
    bridges =
      fewest_bridges_across(position.stones(player), position.empty_cells(), player) else continue
    return Join.checked(position, player, bridges)
      else panic("the search found a chain of bridges that doesn't hold")
  }

  none
}

// Returns none if the bridges don't pass the check.
fn Join.checked(position: Position, player: Player, take bridges: List<Bridge>) -> Join? {
  proved require not position.is_over()
  claim if result is some(join) { join.position == position }

  own = position.stones(player)
  if not are_safe_together(bridges, position.empty_cells()) { return none }
  if not bridges.all(bridge => bridge.has_right_ends(own, player)) { return none }
  if not can_follow(:edge(player.first_edge), bridges, own, player) { return none }
  proof chain_wins(position, player, bridges)
  Join { position, player, bridges }
}

fn can_follow(start: End, bridges: [Bridge], own: Cells, player: Player) -> Bool {
  claim result == leads_across(start, bridges, own, player)

  bridge = bridges.first() else return can_walk(start, :edge(player.last_edge), own)
  (near, far) = ends_in_order(bridge, player)
  can_walk(start, near, own) and can_follow(far, bridges[1..], own, player)
}

fn can_walk(start: End, goal: End, own: Cells) -> Bool {
  claim result == is_walk(start, goal, own)

  start == goal or chain_between(cells_of(start).intersection(own), cells_of(goal), own) is not none
}

// A bridge is crossed from its stone to its far end, unless that's the edge where the chain begins.
fn ends_in_order(bridge: Bridge, player: Player) -> (End, End) {
  stone = End.stone(bridge.stone)
  if bridge.far_end == :edge(player.first_edge) {
    (bridge.far_end, stone)
  } else {
    (stone, bridge.far_end)
  }
}

fn cells_of(end: End) -> Cells {
  match end {
    :stone(cell) => Cells.only(cell)
    :edge(edge) => Cells.along(edge)
  }
}
