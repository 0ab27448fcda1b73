import ./model { Model, no_win, small_position }

test "a win is reported exactly when the model has one, and is as quick" (seed: u32, depth: Depth) {
  position = small_position(seed)
  var model = Model(position, position.to_move), analyst = Analyst()
  needed = model.moves_to_win(position.to_move)
  expect analyst.forced_win(position, depth)?.moves == (if needed <= depth { needed } else { none })
}

test "the winning moves are the model's, each with its own length" (seed: u32, depth: Depth) {
  position = small_position(seed)
  var model = Model(position, position.to_move), analyst = Analyst(), expected = List<(Int, Int)>()
  for move in position.empty_cells().list() {
    needed = model.moves_to_win_after(move, position.to_move)
    if needed <= depth { expected.push((needed, move)) }
  }

  wins = analyst.winning_moves(position, depth)
  expect wins.map(win => (win.moves, Int(win.plan.move))) == expected.sorted()
}

test "the longest defences are the model's" (seed: u32, depth: Depth) {
  position = small_position(seed)
  var model = Model(position, position.to_move.opponent), analyst = Analyst()
  cells = position.empty_cells().list()
  var lengths = Map<Cell, Int>()
  for cell in cells {
    needed = model.moves_to_win_after(cell, position.to_move)
    lengths[cell] = if needed <= depth { needed } else { no_win }
  }

  most = lengths.values().max() else panic("an unfinished game has an empty cell")
  longest = cells.filter(cell => lengths.get(cell) == most)
  expected: Defences = if most == no_win { :escape(longest) } else { :delay(longest, most) }
  expect analyst.longest_defences(position, depth) == expected
}
