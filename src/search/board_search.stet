// Searches for a forced win by playing stones on the board. Unlike the race search it sees bridges,
// so its wins can be written out as plans. It only leaves out moves that can't change the answer.
//
// Each win comes with its zone, which is the empty cells that it needs. It would work just the same
// if the defender held every other cell, so only the defences inside a zone have to be tried.
//
// The claims here say that no win is missed. They assume nothing about zones, since skipping a
// defence can only lead to a false win, and each win is checked by its plan or by a race.

part proofs/board_search

import geometry/bitboard { Cells }
import geometry/grid { Cell, cell_count }
import ./attacks {
  Attack, Moves, Outcome, keeps_route, keeps_routes, moving_first_still_wins, was_a_route,
  win_carries_over, win_needs_a_route,
}
import ./routes { RouteSummary, summarize_routes }

internal data Win { first_move: Cell, moves: Moves, zone: Cells }

// Forgetting what's known only costs time, and keeps a long search to about 130 MB.
const max_remembered = 1_000_000

internal type BoardSearch {
  pub readonly known: Map<(Attack, Moves), Win?> = Map(),
  // How much each cell has done for either side so far. The best are tried first.
  merit: [Int; cell_count] = [0; cell_count],
}
  claim every question, answer in @known { misses_nothing(answer, question.0, question.1) }

// There's no quicker win than this one, or if it's none, no win within the limit.
internal spec fn misses_nothing(answer: Win?, attack: Attack, limit: Int) -> Bool {
  win = answer else return not attack.can_connect(limit)
  1 <= win.moves <= limit and not attack.can_connect(win.moves - 1)
}

internal fn BoardSearch.new() -> BoardSearch { BoardSearch {} }

// Returns a quickest win for an attacker who is to move, and hasn't yet connected.
internal fn BoardSearch.quickest_win(edit self, attack: Attack, limit: Moves) -> Win? {
  proved require not attack.has_connected()
  claim misses_nothing(result, attack, limit)

  summary = summarize_routes(attack, limit) else {
    proof win_needs_a_route(attack, limit)
    return none
  }

  if summary.shortest == 1 and summary.bottleneck.first() is some(last_move) {
    return Win { first_move: last_move, moves: 1, zone: Cells.only(last_move) }
  }

  confined = attack.confined_to(summary.cells)
  proof confining_loses_nothing(attack, summary, limit)
  if @known.get((confined, limit)) is some(answer) { return answer }
  quicker = if summary.shortest < limit { @quickest_win(confined, limit - 1) } else { none }
  answer = quicker else @win_in_exactly(confined, limit)
  if @known.size == max_remembered { @known.clear() }
  @known[(confined, limit)] = answer
  answer
}

// Says whether the attacker wins within `limit` moves when it's the defender's turn.
internal fn BoardSearch.defend(edit self, attack: Attack, limit: Moves) -> Outcome {
  claim if attack.is_unstoppable(limit) { result is :forced(_) }

  var zone = Cells.empty()
  if attack.bridges(limit) is some(bridges) {
    for bridge in bridges { zone = zone.union(bridge.carrier_cells()) }
    return :forced(zone)
  }

  summary = summarize_routes(attack, limit) else {
    proof win_needs_a_route(attack, limit)
    proof moving_first_still_wins(attack, limit)
    return :too_far
  }

  var untried = summary.cells
  while (untried.intersection(summary.bottleneck).best_by(@merit) else untried.best_by(@merit))
      is some(defence) {
    win = @quickest_win(attack.after_defence(defence), limit) else {
      @merit[defence] += limit * limit
      return :refuted(defence)
    }

    zone = zone.union(win.zone)
    untried = untried.intersection(win.zone)
  }

  :forced(zone)
}

fn BoardSearch.win_in_exactly(edit self, attack: Attack, moves: Moves) -> Win? {
  proved require moves > 0 and not attack.can_connect(moves - 1)
  claim misses_nothing(result, attack, moves)

  var candidates = attack.empty
  while candidates.best_by(@merit) is some(move) {
    invariant every cell: Cell {
      if attack.connects_by(cell, moves) { candidates.has(cell) }
    }

    candidates = candidates.minus(move)
    match @defend(attack.after_move(move), moves - 1) {
      :forced(zone) => {
        @merit[move] += moves * moves
        return Win { first_move: move, moves, zone: zone.plus(move) }
      }
      :refuted(defence) =>
        candidates = candidates.intersection(moves_despite(attack, defence, moves))
      :too_far => {}
    }
  }

  none
}

// A winning move has to take this defence's cell, or be on a route that avoids it. Any other would
// be wasted after that defence, and what was left would be a quicker win.
fn moves_despite(attack: Attack, defence: Cell, moves: Moves) -> Cells {
  proved require moves > 0 and not attack.can_connect(moves - 1)
  claim every move: Cell {
    if attack.connects_by(move, moves) { result.has(move) }
  } by {
    is_on_a_route_despite(attack, move, defence, moves)
  }

  summary = summarize_routes(attack.after_defence(defence), moves) else return Cells.only(defence)
  summary.cells.plus(defence)
}
