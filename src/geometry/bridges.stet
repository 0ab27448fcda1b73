// Bridges. Two stones that share two empty neighbors, the carriers, are as good as joined: if the
// opponent takes one carrier, the owner takes the other. A stone on the second line from its edge
// is bridged to that edge in the same way.
pub module

import ./bitboard { Cells }
import ./chains { flood, flood_finds_a_win, has_won }
import ./grid { Cell, Direction, Edge, Player, is_on_edge, next_to, touches }

pub type End = stone(Cell) | edge(Edge)

pub data Bridge { stone: Cell, far_end: End, carriers: (Cell, Cell) }

pub fn Bridge.is_safe(self, empty: Cells) -> Bool {
  @carriers.0 != @carriers.1 and empty.has(@carriers.0) and empty.has(@carriers.1)
}

// The bridge leads from one of the player's stones to another, or to one of their edges, and a
// stone in either carrier would join the two.
pub spec fn Bridge.joins_its_ends(self, stones: Cells, player: Player) -> Bool {
  (first, second) = @carriers
  stones.has(@stone) and touches(@stone, first) and touches(@stone, second) and match @far_end {
    :stone(far) =>
      far != @stone and stones.has(far) and touches(far, first) and touches(far, second)
    :edge(edge) => (edge == player.first_edge or edge == player.last_edge)
      and is_on_edge(first, edge)
      and is_on_edge(second, edge)
  }
}

pub fn Bridge.has_right_ends(self, stones: Cells, player: Player) -> Bool {
  claim result == @joins_its_ends(stones, player)

  if not stones.has(@stone) { return false }
  beside_far_end = match @far_end {
    :stone(far) if far != @stone and stones.has(far) => Cells.only(far).neighbors()
    :edge(edge) if edge == player.first_edge or edge == player.last_edge => Cells.along(edge)
    else => return false
  }

  between = Cells.only(@stone).neighbors().intersection(beside_far_end)
  between.has(@carriers.0) and between.has(@carriers.1)
}

pub fn Bridge.carrier_cells(self) -> Cells { Cells.only(@carriers.0).plus(@carriers.1) }

// Returns the fewest bridges that link the player's stones from one edge to the other, if `limit`
// are enough. No two of them share a carrier, since one stone there would threaten both.
pub fn bridges_across(stones: Cells, empty: Cells, player: Player, limit: Int) -> List<Bridge>? {
  claim if limit >= 0 and has_won(stones, player) { result is not none }

  rooted = flood(Cells.along(player.first_edge), stones)
  to_first_edge = bridged_to_edge(stones, empty, player.first_edge)
  proof flood_finds_a_win(rooted, stones, player)

  // Most positions are ruled out here, before any list is made.
  if not may_reach(
    player.last_edge,
    flood(rooted.union(to_first_edge), stones),
    stones,
    empty,
    limit,
  ) {
    return none
  }

  for count in 0..=limit {
    invariant count == 0 or not has_won(stones, player)

    found = set_out(rooted, to_first_edge, stones, empty, player, count)
    if found is not none { return found }
  }

  none
}

// The same, however many bridges it takes. They're in order, from the player's first edge.
pub fn fewest_bridges_across(stones: Cells, empty: Cells, player: Player) -> List<Bridge>? {
  rooted = flood(Cells.along(player.first_edge), stones)
  to_first_edge = bridged_to_edge(stones, empty, player.first_edge)

  // If every way across is spoiled by a shared carrier, the search has to try them all. Looking for
  // any chain first does that once, and not once for each count. Each bridge takes two empty cells.
  enough = try set_out(rooted, to_first_edge, stones, empty, player, empty.size() / 2)
  bridges_across(stones, empty, player, enough.size)
}

// Finds at most `limit` bridges that cross the board. They begin at the stones that are `rooted` in
// the first edge, or with a bridge from that edge to one of `to_first_edge`.
fn set_out(
  rooted: Cells,
  to_first_edge: Cells,
  stones: Cells,
  empty: Cells,
  player: Player,
  limit: Int,
) -> List<Bridge>? {
  claim if rooted.overlaps(Cells.along(player.last_edge)) { result is not none }

  if continue_from(rooted, stones, empty, player.last_edge, limit) is some(found) { return found }
  if limit == 0 { return none }
  for stone in to_first_edge.difference(rooted).list() {
    bridge = edge_bridge(stone, player.first_edge)
    found = cross(bridge, stone, stones.difference(rooted), empty, player.last_edge, limit)
    if found is not none { return found }
  }

  none
}

// Finds at most `limit` bridges that lead from a group of stones to the goal.
fn continue_from(
  group: Cells,
  stones: Cells,
  empty: Cells,
  goal: Edge,
  limit: Int,
) -> List<Bridge>? {
  claim if group.overlaps(Cells.along(goal)) { result is not none }

  if group.overlaps(Cells.along(goal)) { return [] }
  if not may_reach(goal, group, stones, empty, limit) { return none }
  if bridged_to_edge(group, empty, goal).first() is some(stone) {
    return [edge_bridge(stone, goal)]
  }

  others = stones.difference(group)
  for direction in Direction.all {
    for landing in landings(group, empty, direction).intersection(others).list() {
      found = cross(bridge_to(landing, direction), landing, others, empty, goal, limit)
      if found is not none { return found }
    }
  }

  none
}

// Uses one bridge, and carries on from the group that it lands in.
fn cross(
  bridge: Bridge,
  landing: Cell,
  stones: Cells,
  empty: Cells,
  goal: Edge,
  limit: Int,
) -> List<Bridge>? {
  group = flood(Cells.only(landing), stones)
  rest = try continue_from(group, stones, empty.difference(bridge.carrier_cells()), goal, limit - 1)
  [bridge] + rest
}

// Returns true if `limit` bridges would lead from a group to the goal, if they could share
// carriers.
fn may_reach(goal: Edge, group: Cells, stones: Cells, empty: Cells, limit: Int) -> Bool {
  claim if group.intersection(stones).overlaps(Cells.along(goal)) { result }

  one_bridge_short = bridged_to_edge(stones, empty, goal)
  var reached = group
  for _ in 0..limit {
    invariant every cell: Cell {
      if group.has(cell) and stones.has(cell) { reached.has(cell) }
    }

    if reached.overlaps(one_bridge_short) { return true }
    var seeds = reached
    for direction in Direction.all { seeds = seeds.union(landings(reached, empty, direction)) }
    grown = flood(seeds, stones)
    if grown == reached { break }
    reached = grown
  }

  reached.overlaps(Cells.along(goal))
}

// A bridge in some direction has one carrier that way, and the other in the next direction
// clockwise. This returns the cells that have both of those among `carriers`.
inline fn supported(carriers: Cells, direction: Direction) -> Cells {
  carriers.shifted(direction.opposite).intersection(carriers.shifted(direction.clockwise.opposite))
}

// Returns the far ends of the safe bridges that could lead from these stones in one direction.
inline fn landings(stones: Cells, empty: Cells, direction: Direction) -> Cells {
  stones.intersection(supported(empty, direction)).shifted(direction).shifted(direction.clockwise)
}

fn bridged_to_edge(stones: Cells, empty: Cells, edge: Edge) -> Cells {
  stones.intersection(supported(empty.intersection(Cells.along(edge)), toward(edge)))
}

table toward(edge: Edge) -> Direction {
  :top    => :north_west
  :bottom => :south_east
  :left   => :south_west
  :right  => :north_east
}

fn bridge_to(landing: Cell, direction: Direction) -> Bridge {
  stone = step(step(landing, direction.opposite), direction.clockwise.opposite)
  Bridge { stone, far_end: :stone(landing), carriers: carriers_from(stone, direction) }
}

fn edge_bridge(stone: Cell, edge: Edge) -> Bridge {
  Bridge { stone, far_end: :edge(edge), carriers: carriers_from(stone, toward(edge)) }
}

fn carriers_from(stone: Cell, direction: Direction) -> (Cell, Cell) {
  (a, b) = (step(stone, direction), step(stone, direction.clockwise))
  (min(a, b), max(a, b))
}

fn step(cell: Cell, direction: Direction) -> Cell {
  next_to(cell, direction) else panic("the shifts only find bridges that are on the board")
}
