// Searches for a forced win by treating the game as a race to fill one of a list of gap sets. On a
// hard position that's far quicker than the board search, but it doesn't lead to a plan.
//
// Each win comes with its zone, which is the empty cells that it needs. The claims here say both
// that no win is missed and that none is false.

part proofs/race_search

import geometry/bitboard { Cells, one_fewer, same_cells, size_is_one }
import geometry/grid { Cell, cell_count }
import ./attacks { Attack, Moves, Outcome }

// The attacker is to move, and fills one of the gap sets within `moves` whatever the defender does.
internal spec fn can_fill(attack: Attack, gap_sets: [Cells], moves: Int) -> Bool {
  decreases (max(moves, 0), 1)

  has_filled(attack, gap_sets) or any move: Cell { fills_by(attack, gap_sets, move, moves) }
}

internal spec fn fills_by(attack: Attack, gap_sets: [Cells], move: Cell, moves: Int) -> Bool {
  decreases (max(moves, 0), 0)

  moves > 0 and attack.empty.has(move) and will_fill(attack.after_move(move), gap_sets, moves - 1)
}

// The same, with the defender to move.
internal spec fn will_fill(attack: Attack, gap_sets: [Cells], moves: Int) -> Bool {
  decreases (max(moves, 0), 2)

  every defence: Cell { can_fill(attack.after_defence(defence), gap_sets, moves) }
}

internal spec fn has_filled(attack: Attack, gap_sets: [Cells]) -> Bool {
  any gap_set in gap_sets { gap_set.difference(attack.stones).is_empty() }
}

// A race depends only on the gaps that are left, so each is searched as if from an empty board.
// That way, one answer serves all the positions that leave the same gaps.
const start = Attack { player: :black, stones: Cells.empty(), empty: Cells.all() }

data Race { gap_sets: List<Cells>, limit: Moves }

// Forgetting what's known only costs time, and keeps it to about 200 MB.
const max_remembered = 10_000_000

// An answer takes about as much room as this many gap sets, besides those of its race.
const answer_size = 8

internal type RaceSearch {
  known: Map<Race, Cells?> = Map(),
  pub readonly remembered: Int = 0,  // The size of all that's known, counted in gap sets.
}
  claim every race, answer in @known { is_right(answer, start, race.gap_sets, race.limit) }

// The attacker wins with only the zone to play in, or if there's none, can't win.
internal spec fn is_right(answer: Cells?, attack: Attack, gap_sets: [Cells], limit: Int) -> Bool {
  zone = answer else return not can_fill(attack, gap_sets, limit)
  can_fill(attack.confined_to(zone), gap_sets, limit)
}

internal fn RaceSearch.new() -> RaceSearch { RaceSearch {} }

// Returns the zone of a win for an attacker who is to move.
internal fn RaceSearch.win(edit self, attack: Attack, gap_sets: [Cells], limit: Moves) -> Cells? {
  claim is_right(result, attack, gap_sets, limit)

  var left = List<Cells>()
  for at, gap_set in gap_sets {
    invariant are_left(left, attack, gap_sets[..at], limit)
    invariant left.is_empty() or limit > 0

    if not is_in_reach(gap_set, attack, limit) { continue }
    gaps = gap_set.difference(attack.stones)
    if gaps.size() <= 1 {
      proof last_gap_wins(attack, gap_sets, gap_set, limit)
      return gaps
    }

    left.push(gaps)
  }

  proof only_the_gaps_matter(attack, gap_sets, left, limit)
  if left.is_empty() {
    proof race_needs_a_gap_set(start, left, limit)
    return none
  }

  @win_from_start(Race { gap_sets: left, limit })
}

fn RaceSearch.win_from_start(edit self, take race: Race) -> Cells? {
  proved require race.limit > 0
  claim is_right(result, start, race.gap_sets, race.limit)

  if @known.get(race) is some(answer) { return answer }
  proof more_time_still_fills(race.gap_sets, race.limit)
  answer =
    @win(start, race.gap_sets, race.limit - 1) else @win_in_exactly(race.gap_sets, race.limit)
  if @remembered > max_remembered { (@known, @remembered) = (Map(), 0) }
  @remembered += race.gap_sets.size + answer_size
  @known[race] = answer
  answer
}

// Says whether the attacker wins within `limit` moves when it's the defender's turn.
internal fn RaceSearch.defend(
  edit self,
  attack: Attack,
  gap_sets: [Cells],
  limit: Moves,
) -> Outcome {
  claim match result {
    :forced(zone) =>
      will_fill(attack, gap_sets, limit) and will_fill(attack.confined_to(zone), gap_sets, limit)
    :refuted(_) | :too_far => not will_fill(attack, gap_sets, limit)
  }

  ranking = Ranking(attack, gap_sets, limit)
  var zone = Cells.empty(), untried = Cells.all()
  while ranking.best_among(untried) is some(defence) {
    invariant every cell: Cell {
      untried.has(cell) or can_fill(attack.confined_to(zone).after_defence(cell), gap_sets, limit)
    }

    needed = @win(attack.after_defence(defence), gap_sets, limit) else return :refuted(defence)
    proof one_more_answer(attack, gap_sets, zone, defence, needed, limit)
    zone = zone.union(needed)
    untried = untried.intersection(needed).minus(defence)
  }

  proof zone_is_enough(attack, gap_sets, zone, limit)
  :forced(zone)
}

fn RaceSearch.win_in_exactly(edit self, gap_sets: [Cells], moves: Moves) -> Cells? {
  proved require moves > 0 and not can_fill(start, gap_sets, moves - 1)
  claim is_right(result, start, gap_sets, moves)

  ranking = Ranking(start, gap_sets, moves)
  var candidates = Cells.all()
  while ranking.best_among(candidates) is some(move) {
    invariant every cell: Cell {
      if fills_by(start, gap_sets, cell, moves) { candidates.has(cell) }
    }

    outcome: Outcome = if spoiler_of(move, gap_sets) is some(defence) {
      :refuted(defence)
    } else {
      @defend(start.after_move(move), gap_sets, moves - 1)
    }

    candidates = candidates.minus(move)
    match outcome {
      :forced(zone) => {
        prove start.confined_to(zone.plus(move)).after_move(move)
          == start.after_move(move).confined_to(zone)
        prove fills_by(start.confined_to(zone.plus(move)), gap_sets, move, moves)
        return zone.plus(move)
      }
      :refuted(defence) => {
        proof winning_moves_are_needed(gap_sets, defence, moves)
        candidates = candidates.intersection(moves_despite(gap_sets, defence))
      }
      :too_far => {}
    }
  }

  none
}

// Returns a defence that would block every gap set through the move, and so waste it.
fn spoiler_of(move: Cell, gap_sets: [Cells]) -> Cell? {
  claim if result is some(defence) {
    defence != move and every gap_set in gap_sets {
      if gap_set.has(move) { gap_set.has(defence) }
    }
  }

  var shared = Cells.all().minus(move)
  for at, gap_set in gap_sets {
    invariant every cell: Cell {
      if shared.has(cell) {
        cell != move and every i in 0..at {
          if gap_sets[i].has(move) { gap_sets[i].has(cell) }
        }
      }
    }

    if gap_set.has(move) { shared = shared.intersection(gap_set) }
  }

  shared.first()
}

// A winning move has to take this defence's cell, or be in a gap set that avoids it.
fn moves_despite(gap_sets: [Cells], defence: Cell) -> Cells {
  claim result.has(defence)
  claim every gap_set in gap_sets {
    every cell: Cell {
      if gap_set.has(cell) and not gap_set.has(defence) { result.has(cell) }
    }
  }

  var cells = Cells.only(defence)
  for gap_set in gap_sets {
    if not gap_set.has(defence) { cells = cells.union(gap_set) }
  }

  cells
}

// The attacker could fill the gap set within `limit` moves, if nobody defended.
fn is_in_reach(gap_set: Cells, attack: Attack, limit: Int) -> Bool {
  gaps = gap_set.difference(attack.stones)
  gaps.size() <= limit and gaps.difference(attack.empty).is_empty()
}

// Both sides try the cells that are worth most first, which is what makes the race quick. A cell is
// worth the gap sets that need it, and a gap set is worth twice as much for each gap fewer.
type Ranking { worth: [Int; cell_count] = [0; cell_count], needed: Cells = Cells.empty() }

fn Ranking.new(attack: Attack, gap_sets: [Cells], limit: Moves) -> Ranking {
  var ranking = Ranking {}
  for gap_set in gap_sets {
    if not is_in_reach(gap_set, attack, limit) { continue }
    var gaps = gap_set.difference(attack.stones)
    ranking.needed = ranking.needed.union(gaps)
    set_worth = 1 << (limit - gaps.size())
    while gaps.first() is some(cell) {
      ranking.worth[cell] += set_worth
      gaps = gaps.minus(cell)
    }
  }

  ranking
}

fn Ranking.best_among(self, cells: Cells) -> Cell? {
  claim if result is none { cells.is_empty() }

  cells.intersection(@needed).best_by(@worth) else cells.first()
}
