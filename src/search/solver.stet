// The search for forced wins. It's exact: it only leaves out moves that can't change the answer.
//
// Each win comes with its zone, which is the empty cells that it needs. It would work just the same
// if the defender held every other cell, so only the defences inside a zone have to be tried.

import geometry/bitboard { Cells }
import geometry/grid { Cell, cell_count }
import ./attacks { Attack, Moves }
import ./routes { routes_within }

internal data Win { first_move: Cell, moves: Moves, zone: Cells }

// How a search ends that starts with the defender to move.
internal type Outcome =
  | forced(zone: Cells)  // The attacker wins against every defence.
  | refuted(by: Cell)
  | too_far  // There would be no win even with no defence.

// Forgetting what's known only costs time, and keeps a long search to about 130 MB.
const max_remembered = 1_000_000

internal type Solver {
  known: Map<(Attack, Moves), Win?> = Map(),
  // How much each cell has done for either side so far. The best are tried first.
  merit: [Int; cell_count] = [0; cell_count],
}

internal fn Solver.new() -> Solver { Solver {} }

// Returns a quickest win for an attacker who is to move, and hasn't yet connected.
internal fn Solver.quickest_win(edit self, attack: Attack, limit: Moves) -> Win? {
  routes = try routes_within(attack, limit)
  if routes.shortest == 1 and routes.bottleneck.first() is some(last_move) {
    return Win { first_move: last_move, moves: 1, zone: Cells.only(last_move) }
  }

  confined = attack.confined_to(routes.cells)
  if @known.get((confined, limit)) is some(answer) { return answer }
  quicker = if routes.shortest < limit { @quickest_win(confined, limit - 1) } else { none }
  answer = quicker else @win_in_exactly(confined, limit)
  if @known.size == max_remembered { @known.clear() }
  @known[(confined, limit)] = answer
  answer
}

// Says whether the attacker wins within `limit` moves when it's the defender's turn.
internal fn Solver.defend(edit self, attack: Attack, limit: Moves) -> Outcome {
  var zone = Cells.empty()
  if attack.bridges(limit) is some(bridges) {
    for bridge in bridges { zone = zone.union(bridge.carrier_cells()) }
    return :forced(zone)
  }

  routes = routes_within(attack, limit) else return :too_far
  var untried = routes.cells
  while (@best_of(untried.intersection(routes.bottleneck)) else @best_of(untried))
      is some(defence) {
    win = @quickest_win(attack.after_defence(defence), limit) else {
      @merit[defence] += limit * limit
      return :refuted(defence)
    }

    zone = zone.union(win.zone)
    untried = untried.intersection(win.zone)
  }

  :forced(zone)
}

// The caller has already ruled out any quicker win.
fn Solver.win_in_exactly(edit self, attack: Attack, moves: Moves) -> Win? {
  var candidates = attack.empty
  while @best_of(candidates) is some(move) {
    candidates = candidates.minus(move)
    match @defend(attack.after_move(move), moves - 1) {
      :forced(zone) => {
        @merit[move] += moves * moves
        return Win { first_move: move, moves, zone: zone.plus(move) }
      }
      :refuted(defence) =>
        candidates = candidates.intersection(moves_despite(attack, defence, moves))
      :too_far => {}
    }
  }

  none
}

// A winning move has to take this defence's cell, or be on a route that avoids it. Any other would
// be wasted after that defence, and what was left would be a quicker win.
fn moves_despite(attack: Attack, defence: Cell, moves: Moves) -> Cells {
  routes = routes_within(attack.after_defence(defence), moves) else return Cells.only(defence)
  routes.cells.plus(defence)
}

fn Solver.best_of(self, cells: Cells) -> Cell? {
  var best = try cells.first(), rest = cells
  while rest.first() is some(cell) {
    if @merit[cell] > @merit[best] { best = cell }
    rest = rest.minus(cell)
  }

  best
}
