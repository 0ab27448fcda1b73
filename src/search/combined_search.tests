import geometry/grid { row_of }
import ./model { Model, small_position }

test "the answers are the model's, whether or not the gap sets are listed" (
  seed: u32,
  depth: Depth,
) {
  position = small_position(seed)
  (attacker, cells) = (position.to_move, position.empty_cells())
  attack = Attack(position, attacker)
  var model = Model(position, attacker), search = CombinedSearch(each(0, most_gap_sets_to_list))
  needed = model.moves_to_win(attacker)
  expect search.fewest_moves(attack, depth) == (if needed <= depth { needed } else { none })

  winning = search.winning_moves(attack, cells, depth)
  holding = search.defences(attack, cells, depth)
  for cell in cells.list() {
    expect winning.has(cell) == (model.moves_to_win_after(cell, attacker) <= depth)
    expect holding.has(cell) == (model.moves_to_win_after(cell, attacker.opponent) > depth)
  }
}

test "a position with over a million gap sets is answered without listing them" {
  // Black has every other row, and needs any one cell in each of the six others.
  stones = Cells.of(Cells.all().list().filter(cell => row_of(cell) % 2 == 1))
  attack = Attack { player: :black, stones, empty: Cells.all().difference(stones) }
  var search = CombinedSearch(most_gap_sets_to_list)
  expect search.fewest_moves(attack, 9) == 6
  expect search.winning_moves(attack, attack.empty, 6) == attack.empty
  expect search.defences(attack, attack.empty, 6).is_empty()
}
