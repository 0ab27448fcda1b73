import geometry/positions { Position }
import ./attacks { max_depth }
import ./model { Model, small_position }

test "the quickest win is the model's, at every limit" (seed: u32) {
  position = small_position(seed)
  var model = Model(position, position.to_move), search = BoardSearch()
  needed = model.moves_to_win(position.to_move)
  for limit in 0..=max_depth {
    win = search.quickest_win(Attack(position, position.to_move), limit)
    expect win?.moves == (if needed <= limit { needed } else { none })
    if win is some(found) {
      expect model.moves_to_win_after(found.first_move, position.to_move) == needed
    }
  }
}

test "a win still works if the defender holds every cell outside its zone" (seed: u32) {
  position = small_position(seed)
  var search = BoardSearch()
  win = search.quickest_win(Attack(position, position.to_move), max_depth) else return
  own = position.stones(position.to_move)
  other = Cells.all().difference(own).difference(win.zone)
  confined = match position.to_move {
    :black => Position(own, other, :black)
    :white => Position(other, own, :white)
  }

  var model = Model(confined, position.to_move)
  expect model.moves_to_win(position.to_move) == win.moves
}

test "no win is in reach while the swap is still open" {
  position = Position.opening().after(each(0..cell_count))
  expect summarize_routes(Attack(position, :black), max_depth) is none
}
