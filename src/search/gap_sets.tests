import geometry/chains { winning_chain }
import ./model { small_position }

fn is_within(fewer: Cells, more: Cells) -> Bool { fewer.difference(more).is_empty() }

test "some stones would connect exactly when they fill a listed gap set" (seed: u32, limit: Moves) {
  position = small_position(seed)
  attack = Attack(position, position.to_move)
  gap_sets = list_gap_sets(attack, limit, 1000) else panic("nine cells can't make that many")
  cells = attack.empty.list()
  for choice in 0..(1 << cells.size) {
    var added = Cells.empty()
    for at, cell in cells {
      if (choice >> at) & 1 == 1 { added = added.plus(cell) }
    }

    if added.size() > limit { continue }
    expect gap_sets.any(gap_set => is_within(gap_set, added))
      == (winning_chain(attack.stones.union(added), attack.player) is not none)
  }

  for gap_set in gap_sets {
    expect gap_sets.count(other => is_within(other, gap_set)) == 1
  }
}

test "the gap sets aren't listed if there are too many" {
  // Black has all but the top and bottom rows, and so has 11 ways to reach each edge.
  empty = Cells.along(:top).union(Cells.along(:bottom))
  attack = Attack { player: :black, stones: Cells.all().difference(empty), empty }
  expect list_gap_sets(attack, 9, 121)?.size == 121
  expect list_gap_sets(attack, 9, 120) is none
}
