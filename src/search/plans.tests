import geometry/grid { cell_at }

const a1: Cell = 0
const b1: Cell = 1
const e6: Cell = 59
const f6: Cell = 60
const f9: Cell = 93
const f10: Cell = 104
const e11: Cell = 114
const f11: Cell = 115

// Black has column f down to f9, and White has these stones. Then f10 is bridged to the bottom.
fn position_with(white: Cells) -> Position {
  var black = Cells.empty()
  for row in 0..9 { black = black.plus(cell_at(row, 5)) }
  Position(black, white, :black)
}

fn is_accepted(plan: Plan, moves: Int, white: Cells = Cells.empty()) -> Bool {
  ForcedWin.checked(position_with(white), plan, moves) is not none
}

fn last_move(move: Cell) -> Plan { Plan { move, then: :fill([]) } }

fn bridge_by(carriers: (Cell, Cell)) -> Bridge {
  Bridge { stone: f10, far_end: :edge(:bottom), carriers }
}

fn by_bridge(carriers: (Cell, Cell)) -> Plan {
  Plan { move: f10, then: :fill([bridge_by(carriers)]) }
}

fn by_reply(defence: Cell, reply: Cell) -> Plan {
  replies: List<Reply> = [Reply { defences: Cells.only(defence), plan: last_move(reply) }]
  Plan { move: f10, then: :answer(replies, last_move(e11)) }
}

test "a plan is accepted only if it has enough moves" {
  plan = each(by_bridge((e11, f11)), by_reply(e11, f11))
  expect is_accepted(plan, 2) and is_accepted(plan, 3)
  expect not is_accepted(plan, 1)
}

test "a plan is refused if the defender has a cell that it needs" {
  plan = each(by_bridge((e11, f11)), by_reply(e11, f11))
  expect not is_accepted(plan, 2, white: Cells.only(each(f10, e11, f11)))
  expect is_accepted(plan, 2, white: Cells.only(e6))
}

test "a plan is refused if it leaves a defence unanswered" {
  expect not is_accepted(Plan { move: f10, then: :answer([], last_move(e11)) }, 2)
  expect not is_accepted(by_reply(a1, f11), 2)
  expect not is_accepted(by_reply(e11, e11), 2)
  expect not is_accepted(by_reply(e11, b1), 2)
}

test "a plan is refused if its bridges don't make a chain" {
  expect not is_accepted(last_move(f10), 9)
  expect not is_accepted(by_bridge(each((e11, e11), (e11, a1), (e11, f6))), 2)
  twice: List<Bridge> = [bridge_by((e11, f11)), bridge_by((e11, f11))]
  expect not is_accepted(Plan { move: f10, then: :fill(twice) }, 3)
}

test "a plan is refused if it names the wrong ends for a bridge" {
  right = bridge_by((e11, f11))
  wrong = each(
    Bridge { ..right, stone: f9 },
    Bridge { ..right, stone: a1 },
    Bridge { ..right, far_end: :edge(:top) },
    Bridge { ..right, far_end: :edge(:right) },
    Bridge { ..right, far_end: :stone(f9) },
    Bridge { ..right, far_end: :stone(f10) },
  )
  expect not is_accepted(Plan { move: f10, then: :fill([wrong]) }, 2)
}
