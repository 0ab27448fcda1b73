import ./attacks { max_depth }
import ./gap_sets { list_gap_sets }
import ./model { Model, small_position }

test "the race is won exactly when the model wins in time" (seed: u32) {
  position = small_position(seed)
  attack = Attack(position, position.to_move)
  gap_sets = list_gap_sets(attack, max_depth, 1000) else panic("nine cells can't make that many")
  var model = Model(position, position.to_move), search = RaceSearch()
  moving_first = model.moves_to_win(position.to_move)
  moving_second = model.moves_to_win(position.to_move.opponent)
  for limit in 0..=max_depth {
    expect (search.win(attack, gap_sets, limit) is not none) == (moving_first <= limit)
    expect (search.defend(attack, gap_sets, limit) is :forced(_)) == (moving_second <= limit)
  }
}

test "two gap sets that share a cell are won there, and need no other cells" {
  gap_sets = [Cells.of([0, 1]), Cells.of([1, 2]), Cells.of([3, 4])]
  var search = RaceSearch()
  expect search.win(start, gap_sets, 2) == Cells.of([0, 1, 2])
  expect search.win(start, gap_sets, 1) is none
  expect search.defend(start, gap_sets, 9) == :refuted(1)
}
