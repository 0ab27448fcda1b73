// A plan says how to win against every defence. The search only proposes plans: one is reported
// only after `is_sound` has accepted it, and it's proved that such a plan wins.
pub module

part proofs/plans

import geometry/bitboard { Cells }
import geometry/bridges { Bridge }
import geometry/chains { has_won, more_stones_still_win, winning_chain }
import geometry/grid { Cell, Player }
import geometry/positions { Position }
import ./rules { Game, game_at }

pub data Plan { move: Cell, then: Sequel }

// What the attacker does after a move.
pub type Sequel =
  // Answer a stone in one of these bridges with its other carrier, and any other stone by filling
  // one of them. With no bridges left, the chain is complete.
  | fill(bridges: List<Bridge>)
  | answer(replies: List<Reply>, otherwise: Plan)

// One plan that answers a stone on any of these cells.
pub data Reply { defences: Cells, plan: Plan }

// A win for the side to move, in at most `moves` of their own.
pub type ForcedWin {
  pub readonly position: Position,
  pub readonly plan: Plan,
  pub readonly moves: Int,
}
  claim plan_wins(game_at(@position), @plan, @moves)
  claim game_at(@position).wins_by(@plan.move, @moves)

// Returns none if the plan doesn't pass the check.
internal fn ForcedWin.checked(position: Position, take plan: Plan, moves: Int) -> ForcedWin? {
  attacker = position.to_move
  (own, empty) = (position.stones(attacker), position.empty_cells())
  if not plan.is_sound(attacker, own, empty, moves) { return none }
  prove could_be(position.stones(attacker.opponent), own, empty)
  proof plan_is_a_win(game_at(position), plan, moves)
  ForcedWin { position, plan, moves }
}

// Returns the plan's sequel with a reply to each defence, even if they all follow from the rule for
// bridges.
pub fn ForcedWin.first_replies(self) -> Sequel {
  claim sequel_wins(game_at(@position).after_move(@plan.move), result, @moves - 1)

  :fill(bridges) = @plan.then else return @plan.then
  if bridges.is_empty() { return @plan.then }

  spec game = game_at(@position).after_move(@plan.move)
  var replies = List<Reply>()
  for at, bridge in bridges {
    invariant every reply in replies { reply_wins(game, reply, @moves - 1) }
    invariant every i in 0..at {
      every cell: Cell {
        if carries(bridges[i], cell) {
          any reply in replies { reply.defences.has(cell) }
        }
      }
    }

    (first, second) = bridge.carriers
    proof filling_wins(game, bridges, at, first, second, @moves - 1)
    proof filling_wins(game, bridges, at, second, first, @moves - 1)
    replies.push(Reply { defences: Cells.only(first), plan: filling(bridges, at, second) })
    replies.push(Reply { defences: Cells.only(second), plan: filling(bridges, at, first) })
  }

  otherwise = filling(bridges, 0, bridges[0].carriers.0)
  prove every defence: Cell {
    if game.is_empty(defence) { is_answered(game, defence, replies, otherwise, @moves - 1) }
  } by {
    if replies.all(reply => not reply.defences.has(defence)) {
      filling_wins(game, bridges, 0, defence, bridges[0].carriers.0, @moves - 1)
    }
  }

  :answer(replies, otherwise)
}

// Takes a carrier of the bridge at `at`, and then fills the others.
fn filling(bridges: [Bridge], at: Size, carrier: Cell) -> Plan {
  require at < bridges.size
  claim is_filling(result, bridges, at, carrier)

  var others = copy bridges
  others.remove(at)
  Plan { move: carrier, then: :fill(others) }
}

// The attacker is to move, and wins in at most `moves` by following the plan.
pub spec fn plan_wins(game: Game, plan: Plan, moves: Int) -> Bool {
  decreases (max(moves, 0), 0)

  moves > 0
    and game.is_empty(plan.move)
    and sequel_wins(game.after_move(plan.move), plan.then, moves - 1)
}

// The defender is to move, and loses to the sequel whatever they play.
pub spec fn sequel_wins(game: Game, sequel: Sequel, moves: Int) -> Bool {
  decreases (max(moves, 0), 2)

  match sequel {
    :fill(bridges) => bridges.size <= moves
      and (every bridge in bridges { bridge.joins_its_ends(game.own, game.attacker) })
      and bridges_win(game, bridges)
    :answer(replies, otherwise) => {
      game.is_empty(otherwise.move) and every defence: Cell {
        if game.is_empty(defence) { is_answered(game, defence, replies, otherwise, moves) }
      }
    }
  }
}

pub spec fn is_answered(
  game: Game,
  defence: Cell,
  replies: [Reply],
  otherwise: Plan,
  moves: Int,
) -> Bool {
  decreases (max(moves, 0), 1)

  next = game.after_defence(defence)
  if replies.all(reply => not reply.defences.has(defence)) {
    return plan_wins(next, otherwise, moves)
  }

  every reply in replies {
    if reply.defences.has(defence) { plan_wins(next, reply.plan, moves) }
  }
}

// The defender is to move. Every bridge is safe, and no two share a carrier, so the rule for
// bridges has a reply to each defence. Whichever way the attacker follows it, that's so again with
// one bridge fewer, until the game is won.
pub spec fn bridges_win(game: Game, bridges: [Bridge]) -> Bool {
  decreases bridges.size

  if bridges.size == 0 { return game.is_won() }
  are_apart(bridges)
    and (every bridge in bridges { is_safe_in(game, bridge) })
    and every defence: Cell {
      every at in 0..bridges.size {
        every reply: Cell {
          if game.is_empty(defence) and is_bridge_reply(bridges, at, defence, reply) {
            bridges_win(game.after_defence(defence).after_move(reply), bridges.without(at))
          }
        }
      }
    }
}

pub spec fn is_safe_in(game: Game, bridge: Bridge) -> Bool {
  (first, second) = bridge.carriers
  first != second and game.is_empty(first) and game.is_empty(second)
}

// The reply fills the bridge at `at`, which has to be the one under attack if any is.
pub spec fn is_bridge_reply(bridges: [Bridge], at: Int, defence: Cell, reply: Cell) -> Bool {
  0 <= at < bridges.size
    and carries(bridges[at], reply)
    and reply != defence
    and every other in 0..bridges.size {
      if carries(bridges[other], defence) { other == at }
    }
}

pub spec fn are_apart(bridges: [Bridge]) -> Bool {
  every i in 0..bridges.size {
    every j in 0..bridges.size {
      if i != j {
        not carries(bridges[i], bridges[j].carriers.0)
          and not carries(bridges[i], bridges[j].carriers.1)
      }
    }
  }
}

pub spec fn carries(bridge: Bridge, cell: Cell) -> Bool {
  bridge.carriers.0 == cell or bridge.carriers.1 == cell
}

// These could be the defender's stones, given the attacker's and some cells that are empty.
spec fn could_be(theirs: Cells, own: Cells, empty: Cells) -> Bool {
  every cell: Cell {
    (if theirs.has(cell) { not own.has(cell) and not empty.has(cell) })
      and not (own.has(cell) and empty.has(cell))
  }
}

spec fn always_wins(plan: Plan, attacker: Player, own: Cells, empty: Cells, moves: Int) -> Bool {
  every theirs: Cells {
    if could_be(theirs, own, empty) { plan_wins(Game { attacker, own, theirs }, plan, moves) }
  }
}

// Checks a plan as if the defender held every cell that isn't in `own` or `empty`. That way, one
// check covers all the defences that share a reply.
fn Plan.is_sound(self, attacker: Player, own: Cells, empty: Cells, moves: Int) -> Bool {
  claim if result { empty.has(@move) }
  claim if result { always_wins(self, attacker, own, empty, moves) }

  moves > 0
    and empty.has(@move)
    and @then.is_sound(attacker, own.plus(@move), empty.minus(@move), moves - 1)
}

fn Sequel.is_sound(self, attacker: Player, own: Cells, empty: Cells, moves: Int) -> Bool {
  claim every theirs: Cells {
    if result and could_be(theirs, own, empty) {
      sequel_wins(Game { attacker, own, theirs }, self, moves)
    }
  }

  match self {
    :fill(bridges) => {
      if bridges.size > moves or not are_safe_together(bridges, empty) { return false }
      if not bridges.all(bridge => bridge.has_right_ends(own, attacker)) { return false }
      if not all_fillings_win(bridges, attacker, own) { return false }
      prove every theirs: Cells {
        if could_be(theirs, own, empty) { bridges_win(Game { attacker, own, theirs }, bridges) }
      } by {
        pairing_wins(Game { attacker, own, theirs }, bridges)
      }

      true
    }
    :answer(replies, otherwise) => {
      var listed = Cells.empty()
      for at, reply in replies {
        invariant every cell: Cell {
          listed.has(cell) == any i in 0..at { replies[i].defences.has(cell) }
        }

        invariant every i in 0..at {
          always_wins(replies[i].plan, attacker, own, empty.difference(replies[i].defences), moves)
        }

        if not reply.plan.is_sound(attacker, own, empty.difference(reply.defences), moves) {
          return false
        }

        listed = listed.union(reply.defences)
      }

      if not otherwise.is_sound(attacker, own, empty.intersection(listed), moves) { return false }
      prove every theirs: Cells {
        if could_be(theirs, own, empty) { sequel_wins(Game { attacker, own, theirs }, self, moves) }
      } by {
        replies_win(Game { attacker, own, theirs }, empty, replies, listed, otherwise, moves)
      }

      true
    }
  }
}

// Returns true if each bridge is safe, and no two share a carrier.
internal fn are_safe_together(bridges: [Bridge], empty: Cells) -> Bool {
  claim if result {
    are_apart(bridges) and every bridge in bridges { bridge.is_safe(empty) }
  }

  var unused = empty
  for at, bridge in bridges {
    invariant are_apart(bridges[..at]) and every i in 0..at { bridges[i].is_safe(empty) }
    invariant every cell: Cell {
      if unused.has(cell) {
        empty.has(cell) and every i in 0..at { not carries(bridges[i], cell) }
      }
    }

    if not bridge.is_safe(unused) { return false }
    unused = unused.difference(bridge.carrier_cells())
  }

  true
}

// Tries each way to take one carrier from every bridge.
fn all_fillings_win(bridges: [Bridge], attacker: Player, own: Cells) -> Bool {
  claim result == fillings_win(bridges, attacker, own)

  bridge = bridges.first()
    else return winning_chain(own, attacker) is not none
      and winning_chain(Cells.all().difference(own), attacker.opponent) is none

  all_fillings_win(bridges[1..], attacker, own.plus(bridge.carriers.0))
    and all_fillings_win(bridges[1..], attacker, own.plus(bridge.carriers.1))
}
