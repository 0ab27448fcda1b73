// Why a plan that passes the check wins the game.
part of plans

// A defence leaves alone the empty cells that its own reply was checked with.
proof fn replies_win(
  game: Game,
  empty: Cells,
  replies: List<Reply>,
  listed: Cells,
  otherwise: Plan,
  moves: Int,
) {
  require could_be(game.theirs, game.own, empty), empty.has(otherwise.move)
  require every cell: Cell {
    listed.has(cell) == any reply in replies { reply.defences.has(cell) }
  }

  require every reply in replies {
    always_wins(reply.plan, game.attacker, game.own, empty.difference(reply.defences), moves)
  }

  require always_wins(otherwise, game.attacker, game.own, empty.intersection(listed), moves)
  claim sequel_wins(game, :answer(replies, otherwise), moves)

  prove every defence: Cell {
    if game.is_empty(defence) { is_answered(game, defence, replies, otherwise, moves) }
  } by {
    if not listed.has(defence) {
      survives(game, empty, empty.intersection(listed), defence, otherwise, moves)
    }

    prove every reply in replies {
      if reply.defences.has(defence) { plan_wins(game.after_defence(defence), reply.plan, moves) }
    } by {
      survives(game, empty, empty.difference(reply.defences), defence, reply.plan, moves)
    }
  }
}

proof fn survives(game: Game, empty: Cells, needed: Cells, defence: Cell, plan: Plan, moves: Int) {
  require could_be(game.theirs, game.own, empty), game.is_empty(defence), not needed.has(defence)
  require every cell: Cell {
    if needed.has(cell) { empty.has(cell) }
  }

  require always_wins(plan, game.attacker, game.own, needed, moves)
  claim plan_wins(game.after_defence(defence), plan, moves)

  prove could_be(game.theirs.plus(defence), game.own, needed)
}

internal spec fn fillings_win(bridges: [Bridge], attacker: Player, own: Cells) -> Bool {
  if bridges.size == 0 {
    return has_won(own, attacker) and not has_won(Cells.all().difference(own), attacker.opponent)
  }

  fillings_win(bridges[1..], attacker, own.plus(bridges[0].carriers.0))
    and fillings_win(bridges[1..], attacker, own.plus(bridges[0].carriers.1))
}

// The attacker gets one carrier of every bridge, whatever order the defender attacks them in.
internal proof fn pairing_wins(game: Game, bridges: [Bridge]) {
  require every cell: Cell { not (game.own.has(cell) and game.theirs.has(cell)) }
  require are_apart(bridges), every bridge in bridges { is_safe_in(game, bridge) }
  require fillings_win(bridges, game.attacker, game.own)
  claim bridges_win(game, bridges)
  decreases bridges.size

  if bridges.size == 0 {
    more_stones_still_win(game.theirs, Cells.all().difference(game.own), game.attacker.opponent)
  } else {
    prove every defence: Cell {
      every at in 0..bridges.size {
        every reply: Cell {
          if game.is_empty(defence) and is_bridge_reply(bridges, at, defence, reply) {
            bridges_win(game.after_defence(defence).after_move(reply), bridges.without(at))
          }
        }
      }
    } by {
      any_bridge_can_be_first(bridges, game.attacker, game.own, at, reply)
      other_bridges_stay_safe(game, bridges, at, defence, reply)
      pairing_wins(game.after_defence(defence).after_move(reply), bridges.without(at))
    }
  }
}

proof fn other_bridges_stay_safe(
  game: Game,
  bridges: [Bridge],
  at: Int,
  defence: Cell,
  reply: Cell,
) {
  require are_apart(bridges), every bridge in bridges { is_safe_in(game, bridge) }
  require is_bridge_reply(bridges, at, defence, reply)
  claim are_apart(bridges.without(at))
  claim every bridge in bridges.without(at) {
    is_safe_in(game.after_defence(defence).after_move(reply), bridge)
  }
}

proof fn any_bridge_can_be_first(
  bridges: [Bridge],
  attacker: Player,
  own: Cells,
  at: Int,
  cell: Cell,
) {
  require fillings_win(bridges, attacker, own), 0 <= at < bridges.size, carries(bridges[at], cell)
  claim fillings_win(bridges.without(at), attacker, own.plus(cell))

  if at == 0 {
    prove bridges.without(at) == bridges[1..]
  } else {
    (first, second) = bridges[0].carriers
    any_bridge_can_be_first(bridges[1..], attacker, own.plus(first), at - 1, cell)
    any_bridge_can_be_first(bridges[1..], attacker, own.plus(second), at - 1, cell)
    prove bridges.without(at)[1..] == bridges[1..].without(at - 1)
    prove own.plus(first).plus(cell) == own.plus(cell).plus(first)
    prove own.plus(second).plus(cell) == own.plus(cell).plus(second)
  }
}

spec fn reply_wins(game: Game, reply: Reply, moves: Int) -> Bool {
  every defence: Cell {
    if reply.defences.has(defence) { plan_wins(game.after_defence(defence), reply.plan, moves) }
  }
}

spec fn is_filling(plan: Plan, bridges: [Bridge], at: Int, carrier: Cell) -> Bool {
  0 <= at < bridges.size
    and plan.move == carrier
    and plan.then is :fill(others)
    and others == bridges.without(at)
}

// Each reply that the rule for bridges allows begins a plan that wins in time.
proof fn filling_wins(
  game: Game,
  bridges: List<Bridge>,
  at: Int,
  defence: Cell,
  reply: Cell,
  moves: Int,
) {
  require sequel_wins(game, :fill(bridges), moves), game.is_empty(defence)
  require is_bridge_reply(bridges, at, defence, reply)
  claim every plan: Plan {
    if is_filling(plan, bridges, at, reply) { plan_wins(game.after_defence(defence), plan, moves) }
  }

  next = game.after_defence(defence).after_move(reply)
  prove bridges_win(next, bridges.without(at))
  prove every bridge in bridges.without(at) { bridge.joins_its_ends(next.own, next.attacker) }
}

// To have a plan that wins is one way to have a forced win.
proof fn plan_is_a_win(game: Game, plan: Plan, moves: Int) {
  require plan_wins(game, plan, moves)
  claim game.wins_by(plan.move, moves) and game.can_win(moves)
  decreases max(moves, 0)

  next = game.after_move(plan.move)
  prove sequel_wins(next, plan.then, moves - 1)
  match plan.then {
    :fill(bridges) => bridges_leave_no_defence(next, bridges, moves - 1)
    :answer(replies, otherwise) => {
      prove every defence: Cell {
        if next.is_empty(defence) { next.after_defence(defence).can_win(moves - 1) }
      } by {
        prove is_answered(next, defence, replies, otherwise, moves - 1)
        if replies.first_where(reply => reply.defences.has(defence)) is some(reply) {
          plan_is_a_win(next.after_defence(defence), reply.plan, moves - 1)
        } else {
          plan_is_a_win(next.after_defence(defence), otherwise, moves - 1)
        }
      }
    }
  }

  prove game.wins_by(plan.move, moves)
}

internal proof fn bridges_leave_no_defence(game: Game, bridges: [Bridge], moves: Int) {
  require bridges_win(game, bridges), bridges.size <= moves
  claim game.has_no_defence(moves)
  decreases bridges.size

  if bridges.size == 0 { return }
  prove game.is_empty(bridges[0].carriers.0)
  prove every defence: Cell {
    if game.is_empty(defence) { game.after_defence(defence).can_win(moves) }
  } by {
    at = bridges.find_where(bridge => carries(bridge, defence)) else 0
    (first, second) = bridges[at].carriers
    reply = if defence == first { second } else { first }
    prove is_bridge_reply(bridges, at, defence, reply)
    bridges_leave_no_defence(
      game.after_defence(defence).after_move(reply),
      bridges.without(at),
      moves - 1,
    )
    prove game.after_defence(defence).wins_by(reply, moves)
  }
}
