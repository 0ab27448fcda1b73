import ./model { Model, small_position }

test "a win is reported exactly when the model has one, and is as quick" (seed: u32, depth: Depth) {
  position = small_position(seed)
  var model = Model(position, position.to_move), analyst = Analyst()
  needed = model.moves_to_win(position.to_move)
  expect analyst.forced_win(position, depth)?.moves == (if needed <= depth { needed } else { none })
}
