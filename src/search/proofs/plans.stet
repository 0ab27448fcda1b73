// Why a plan that passes the check wins the game.
part of plans

// A defence leaves alone the empty cells that its own reply was checked with.
proof fn replies_win(
  game: Game,
  empty: Cells,
  replies: List<Reply>,
  listed: Cells,
  otherwise: Plan,
  moves: Int,
) {
  require could_be(game.theirs, game.own, empty), empty.has(otherwise.move)
  require every cell: Cell {
    listed.has(cell) == any reply in replies { reply.defences.has(cell) }
  }

  require every reply in replies {
    always_wins(reply.plan, game.attacker, game.own, empty.difference(reply.defences), moves)
  }

  require always_wins(otherwise, game.attacker, game.own, empty.intersection(listed), moves)
  claim game.sequel_wins(:answer(replies, otherwise), moves)

  prove every defence: Cell {
    if game.is_empty(defence) { game.is_answered(defence, replies, otherwise, moves) }
  } by {
    if not listed.has(defence) {
      survives(game, empty, empty.intersection(listed), defence, otherwise, moves)
    }

    prove every reply in replies {
      if reply.defences.has(defence) { game.after_defence(defence).plan_wins(reply.plan, moves) }
    } by {
      survives(game, empty, empty.difference(reply.defences), defence, reply.plan, moves)
    }
  }
}

proof fn survives(game: Game, empty: Cells, needed: Cells, defence: Cell, plan: Plan, moves: Int) {
  require could_be(game.theirs, game.own, empty), game.is_empty(defence), not needed.has(defence)
  require every cell: Cell {
    if needed.has(cell) { empty.has(cell) }
  }

  require always_wins(plan, game.attacker, game.own, needed, moves)
  claim game.after_defence(defence).plan_wins(plan, moves)

  prove could_be(game.theirs.plus(defence), game.own, needed)
}

internal spec fn fillings_win(bridges: [Bridge], attacker: Player, own: Cells) -> Bool {
  if bridges.size == 0 {
    return has_won(own, attacker) and not has_won(Cells.all().difference(own), attacker.opponent)
  }

  fillings_win(bridges[1..], attacker, own.plus(bridges[0].carriers.0))
    and fillings_win(bridges[1..], attacker, own.plus(bridges[0].carriers.1))
}

// The attacker gets one carrier of every bridge, whatever order the defender attacks them in.
internal proof fn pairing_wins(game: Game, bridges: [Bridge]) {
  require every cell: Cell { not (game.own.has(cell) and game.theirs.has(cell)) }
  require are_apart(bridges), every bridge in bridges { game.is_safe(bridge) }
  require fillings_win(bridges, game.attacker, game.own)
  claim game.bridges_win(bridges)
  decreases bridges.size

  if bridges.size == 0 {
    more_stones_still_win(game.theirs, Cells.all().difference(game.own), game.attacker.opponent)
  } else {
    prove every defence: Cell {
      every at in 0..bridges.size {
        every reply: Cell {
          if game.is_empty(defence) and is_bridge_reply(bridges, at, defence, reply) {
            game.after_defence(defence).after_move(reply).bridges_win(bridges.without(at))
          }
        }
      }
    } by {
      any_bridge_can_be_first(bridges, game.attacker, game.own, at, reply)
      other_bridges_stay_safe(game, bridges, at, defence, reply)
      pairing_wins(game.after_defence(defence).after_move(reply), bridges.without(at))
    }
  }
}

proof fn other_bridges_stay_safe(
  game: Game,
  bridges: [Bridge],
  at: Int,
  defence: Cell,
  reply: Cell,
) {
  require are_apart(bridges), every bridge in bridges { game.is_safe(bridge) }
  require is_bridge_reply(bridges, at, defence, reply)
  claim are_apart(bridges.without(at))
  claim every bridge in bridges.without(at) {
    game.after_defence(defence).after_move(reply).is_safe(bridge)
  }
}

proof fn any_bridge_can_be_first(
  bridges: [Bridge],
  attacker: Player,
  own: Cells,
  at: Int,
  cell: Cell,
) {
  require fillings_win(bridges, attacker, own), 0 <= at < bridges.size, carries(bridges[at], cell)
  claim fillings_win(bridges.without(at), attacker, own.plus(cell))

  if at == 0 {
    prove bridges.without(at) == bridges[1..]
  } else {
    (first, second) = bridges[0].carriers
    any_bridge_can_be_first(bridges[1..], attacker, own.plus(first), at - 1, cell)
    any_bridge_can_be_first(bridges[1..], attacker, own.plus(second), at - 1, cell)
    prove bridges.without(at)[1..] == bridges[1..].without(at - 1)
    prove own.plus(first).plus(cell) == own.plus(cell).plus(first)
    prove own.plus(second).plus(cell) == own.plus(cell).plus(second)
  }
}

internal proof fn more_stones_still_win(fewer: Cells, more: Cells, player: Player) {
  require every cell: Cell {
    if fewer.has(cell) { more.has(cell) }
  }

  claim if has_won(fewer, player) { has_won(more, player) }

  prove every path: List<Cell> {
    if is_winning_chain(path, fewer, player) { is_winning_chain(path, more, player) }
  }
}

spec fn Game.reply_wins(self, reply: Reply, moves: Int) -> Bool {
  every defence: Cell {
    if reply.defences.has(defence) { @after_defence(defence).plan_wins(reply.plan, moves) }
  }
}

spec fn is_filling(plan: Plan, bridges: [Bridge], at: Int, carrier: Cell) -> Bool {
  0 <= at < bridges.size
    and plan.move == carrier
    and plan.then is :fill(others)
    and others == bridges.without(at)
}

// Each reply that the rule for bridges allows begins a plan that wins in time.
proof fn filling_wins(
  game: Game,
  bridges: List<Bridge>,
  at: Int,
  defence: Cell,
  reply: Cell,
  moves: Int,
) {
  require game.sequel_wins(:fill(bridges), moves), game.is_empty(defence)
  require is_bridge_reply(bridges, at, defence, reply)
  claim every plan: Plan {
    if is_filling(plan, bridges, at, reply) { game.after_defence(defence).plan_wins(plan, moves) }
  }

  next = game.after_defence(defence).after_move(reply)
  prove next.bridges_win(bridges.without(at))
  prove every bridge in bridges.without(at) { bridge.joins_its_ends(next.own, next.attacker) }
}

// To have a plan that wins is one way to have a forced win.
proof fn plan_is_a_win(game: Game, plan: Plan, moves: Int) {
  require game.plan_wins(plan, moves)
  claim game.wins_by(plan.move, moves) and game.can_win(moves)
  decreases max(moves, 0)

  next = game.after_move(plan.move)
  prove next.sequel_wins(plan.then, moves - 1)
  match plan.then {
    :fill(bridges) => bridges_leave_no_defence(next, bridges, moves - 1)
    :answer(replies, otherwise) => {
      prove every defence: Cell {
        if next.is_empty(defence) { next.after_defence(defence).can_win(moves - 1) }
      } by {
        prove next.is_answered(defence, replies, otherwise, moves - 1)
        if replies.first_where(reply => reply.defences.has(defence)) is some(reply) {
          plan_is_a_win(next.after_defence(defence), reply.plan, moves - 1)
        } else {
          plan_is_a_win(next.after_defence(defence), otherwise, moves - 1)
        }
      }
    }
  }

  prove game.wins_by(plan.move, moves)
}

internal proof fn bridges_leave_no_defence(game: Game, bridges: [Bridge], moves: Int) {
  require game.bridges_win(bridges), bridges.size <= moves
  claim game.has_no_defence(moves)
  decreases bridges.size

  if bridges.size == 0 { return }
  prove game.is_empty(bridges[0].carriers.0)
  prove every defence: Cell {
    if game.is_empty(defence) { game.after_defence(defence).can_win(moves) }
  } by {
    at = bridges.find_where(bridge => carries(bridge, defence)) else 0
    (first, second) = bridges[at].carriers
    reply = if defence == first { second } else { first }
    prove is_bridge_reply(bridges, at, defence, reply)
    bridges_leave_no_defence(
      game.after_defence(defence).after_move(reply),
      bridges.without(at),
      moves - 1,
    )
    prove game.after_defence(defence).wins_by(reply, moves)
  }
}

internal proof fn more_moves_are_enough(game: Game, limit: Int) {
  claim every moves in 0..=limit {
    every move: Cell {
      if game.wins_by(move, moves) { game.wins_by(move, limit) }
    }
  } by {
    wins_with_time_to_spare(game, move, moves, limit)
  }

  claim every moves in 0..=limit {
    if game.can_win(moves) { game.can_win(limit) }
  }
}

proof fn wins_with_time_to_spare(game: Game, move: Cell, moves: Int, limit: Int) {
  require game.wins_by(move, moves), moves <= limit
  claim game.wins_by(move, limit)
  decreases moves

  next = game.after_move(move)
  prove every defence: Cell {
    every reply: Cell {
      if next.after_defence(defence).wins_by(reply, moves - 1) {
        next.after_defence(defence).wins_by(reply, limit - 1)
      }
    }
  } by {
    wins_with_time_to_spare(next.after_defence(defence), reply, moves - 1, limit - 1)
  }

  prove every defence: Cell {
    if next.after_defence(defence).can_win(moves - 1) {
      next.after_defence(defence).can_win(limit - 1)
    }
  }

  prove next.has_no_defence(moves - 1) and next.has_no_defence(limit - 1)
}

// `other` is the same board, with the defender as the attacker.
spec fn is_reverse(game: Game, other: Game) -> Bool {
  other.attacker == game.attacker.opponent and other.own == game.theirs and other.theirs == game.own
}

// A defender who has no defence has no win of their own, however long they may take.
internal proof fn only_one_side_wins(game: Game, moves: Int, other: Game, limit: Int) {
  require is_reverse(game, other), game.has_no_defence(moves)
  claim not other.can_win(limit)
  decreases max(limit, 0) + max(moves, 0)

  if game.is_won() {
    too_late_to_win(other, limit)
    return
  }

  prove every move: Cell {
    every reply: Cell {
      if other.wins_by(move, limit) { not game.after_defence(move).wins_by(reply, moves) }
    }
  } by {
    only_one_side_wins(other.after_move(move), limit - 1, game.after_defence(move), moves)
  }

  prove every move: Cell {
    if other.wins_by(move, limit) { game.after_defence(move).can_win(moves) }
  }
}

proof fn too_late_to_win(game: Game, moves: Int) {
  require has_won(game.theirs, game.attacker.opponent)
  claim not game.can_win(moves)
  decreases max(moves, 0)

  if moves <= 0 { return }
  prove every move: Cell {
    every defence: Cell {
      not game.after_move(move).after_defence(defence).can_win(moves - 1)
    }
  } by {
    more_stones_still_win(game.theirs, game.theirs.plus(defence), game.attacker.opponent)
    too_late_to_win(game.after_move(move).after_defence(defence), moves - 1)
  }

  prove every move: Cell { not game.after_move(move).has_no_defence(moves - 1) }
}
