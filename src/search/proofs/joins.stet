// Why a chain of bridges that passes the check wins the game.
part of joins

spec fn is_reached(end: End, own: Cells, player: Player) -> Bool {
  has_won(own, player) or match end {
    :stone(cell) => is_rooted(cell, own, player)
    :edge(edge) => edge == player.first_edge
  }
}

proof fn chain_wins(position: Position, player: Player, bridges: List<Bridge>) {
  spec game = game_of(player, position)

  require is_chain_of_bridges(bridges, game), not position.is_over()

  claim bridges.size > 0
  claim sequel_wins(game, :fill(bridges), bridges.size)
  claim game.has_no_defence(bridges.size) and game.can_win(bridges.size)
  claim every moves: Int { not game_of(player.opponent, position).can_win(moves) }

  prove every path: List<Cell> { not is_winning_chain(path, game.own, player) }
  prove bridges.size > 0
  every_filling_wins(:edge(player.first_edge), bridges, game.own, game.own, player)
  pairing_wins(game, bridges)
  bridges_leave_no_defence(game, bridges, bridges.size)
  prove every moves: Int { not game_of(player.opponent, position).can_win(moves) } by {
    only_one_side_wins(game, bridges.size, game_of(player.opponent, position), moves)
  }

  // On their own turn, the player begins by filling the first bridge.
  move = bridges[0].carriers.0
  pairing_wins(game.after_move(move), bridges[1..])
  bridges_leave_no_defence(game.after_move(move), bridges[1..], bridges.size - 1)
  prove game.wins_by(move, bridges.size)
}

// `filled` also has a carrier of each bridge before `start`.
proof fn every_filling_wins(
  start: End,
  bridges: [Bridge],
  own: Cells,
  filled: Cells,
  player: Player,
) {
  require leads_across(start, bridges, own, player)
  require every bridge in bridges { bridge.joins_its_ends(own, player) }
  require is_within(own, filled), is_reached(start, filled, player)
  claim fillings_win(bridges, player, filled)
  decreases bridges.size

  if bridges.size == 0 {
    walking_reaches(start, :edge(player.last_edge), own, filled, player)
    only_one_player_connects(filled, Cells.all().difference(filled), player)
    return
  }

  (near, far) = ends_in_order(bridges[0], player)
  (first, second) = bridges[0].carriers
  walking_reaches(start, near, own, filled, player)
  crossing_reaches(bridges[0], first, own, filled, player)
  crossing_reaches(bridges[0], second, own, filled, player)
  every_filling_wins(far, bridges[1..], own, filled.plus(first), player)
  every_filling_wins(far, bridges[1..], own, filled.plus(second), player)
}

proof fn walking_reaches(start: End, goal: End, own: Cells, filled: Cells, player: Player) {
  require is_walk(start, goal, own), is_within(own, filled), is_reached(start, filled, player)
  require if goal is :edge(edge) { edge == player.first_edge or edge == player.last_edge }
  claim is_reached(goal, filled, player)

  if has_won(filled, player) { return }
  prove every path: List<Cell> {
    if leads_between(path, cells_of(start), cells_of(goal), own) {
      is_reached(goal, filled, player)
    }
  } by {
    if start is :edge(_) { takes_root(path[0], filled, player) }
    roots_spread(path, filled, player, path.size - 1)
  }
}

proof fn crossing_reaches(
  bridge: Bridge,
  carrier: Cell,
  own: Cells,
  filled: Cells,
  player: Player,
) {
  require bridge.joins_its_ends(own, player), carries(bridge, carrier), is_within(own, filled)
  require is_reached(ends_in_order(bridge, player).0, filled, player)
  claim is_reached(ends_in_order(bridge, player).1, filled.plus(carrier), player)

  more = filled.plus(carrier)
  more_stones_still_win(filled, more, player)
  if has_won(filled, player) { return }
  (near, far) = ends_in_order(bridge, player)
  match near {
    :stone(cell) => root_grows(cell, carrier, filled, more, player)
    :edge(_) => takes_root(carrier, more, player)
  }

  if far is :stone(cell) { root_grows(carrier, cell, more, more, player) }
}
