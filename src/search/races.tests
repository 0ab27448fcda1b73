import ./attacks { max_depth }
import ./model { Model, small_position }
import ./route_lists { list_routes }

test "the race is won exactly when the model wins in time" (seed: u32) {
  position = small_position(seed)
  attack = Attack(position, position.to_move)
  routes = list_routes(attack, max_depth, 1000) else panic("nine cells can't make that many")
  var model = Model(position, position.to_move), racer = Racer()
  moving_first = model.moves_to_win(position.to_move)
  moving_second = model.moves_to_win(position.to_move.opponent)
  for limit in 0..=max_depth {
    expect (racer.win(attack, routes, limit) is not none) == (moving_first <= limit)
    expect (racer.defend(attack, routes, limit) is :forced(_)) == (moving_second <= limit)
  }
}

test "two routes that share a gap are won there, and need no other cells" {
  routes = [Cells.of([0, 1]), Cells.of([1, 2]), Cells.of([3, 4])]
  var racer = Racer()
  expect racer.win(start, routes, 2) == Cells.of([0, 1, 2])
  expect racer.win(start, routes, 1) is none
  expect racer.defend(start, routes, 9) == :refuted(1)
}
