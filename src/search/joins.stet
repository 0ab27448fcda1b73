// Says whether a player is joined from edge to edge by bridges, which wins whoever is to move.
//
// A plan's check tries every way to fill its bridges. A chain can have over 20, so this check
// follows it from one bridge to the next instead.
pub module

import geometry/bitboard { Cells }
import geometry/bridges { Bridge, End, fewest_bridges_across }
import geometry/chains { chain_between }
import geometry/grid { Player }
import geometry/positions { Position }
import ./plans { are_safe_together }

// The player wins in as many moves as there are bridges.
pub type Join {
  pub readonly position: Position,
  pub readonly player: Player,
  pub readonly bridges: List<Bridge>,
}

// Returns a chain with the fewest bridges, for whichever player has one.
pub fn find_join(position: Position) -> Join? {
  for player in Player.all {
    bridges =
      fewest_bridges_across(position.stones(player), position.empty_cells(), player) else continue
    return Join.checked(position, player, bridges)
      else panic("the search found a chain of bridges that doesn't hold")
  }

  none
}

// Returns none if the bridges don't pass the check.
fn Join.checked(position: Position, player: Player, take bridges: List<Bridge>) -> Join? {
  own = position.stones(player)
  if not are_safe_together(bridges, position.empty_cells()) { return none }
  if not bridges.all(bridge => bridge.has_right_ends(own, player)) { return none }
  if not can_follow(:edge(player.first_edge), bridges, own, player) { return none }
  Join { position, player, bridges }
}

// Returns true if stones lead from `start` to the first bridge, from each bridge to the next, and
// then to the player's last edge.
fn can_follow(start: End, bridges: [Bridge], own: Cells, player: Player) -> Bool {
  bridge = bridges.first() else return can_walk(start, :edge(player.last_edge), own)
  (near, far) = ends_in_order(bridge, player)
  can_walk(start, near, own) and can_follow(far, bridges[1..], own, player)
}

fn can_walk(start: End, goal: End, own: Cells) -> Bool {
  start == goal or chain_between(cells_of(start).intersection(own), cells_of(goal), own) is not none
}

// A bridge is crossed from its stone to its far end, unless that's the edge where the chain begins.
fn ends_in_order(bridge: Bridge, player: Player) -> (End, End) {
  stone = End.stone(bridge.stone)
  if bridge.far_end == :edge(player.first_edge) {
    (bridge.far_end, stone)
  } else {
    (stone, bridge.far_end)
  }
}

fn cells_of(end: End) -> Cells {
  match end {
    :stone(cell) => Cells.only(cell)
    :edge(edge) => Cells.along(edge)
  }
}
