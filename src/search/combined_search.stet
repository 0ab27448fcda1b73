// Chooses between the two searches, for lists, verdicts and reviews, which need no plan.
//
// It lists the gap sets, and gives them to the race search. If there are too many to list, it asks
// the board search, and confirms a win by a race for just the gap sets in its zone.
pub module

part proofs/combined_search

import geometry/bitboard { Cells }
import geometry/chains { has_won, more_stones_still_win }
import geometry/grid { Cell }
import ./attacks { Attack, Depth, more_room_still_wins, was_a_route, win_needs_a_route }
import ./board_search { BoardSearch }
import ./gap_sets {
  are_all_winning, are_the_gap_sets, has_one_along, list_gap_sets, stand_for_every_route,
}
import ./race_search { RaceSearch, can_fill, fills_by, has_filled, will_fill }

// A game seldom has more than a few thousand. A diagram with long rows of stones can have millions,
// and then the board search is usually quicker.
const most_gap_sets_to_list = 10_000

// Keeps what it learns from one question for the next.
pub type CombinedSearch {
  internal readonly race: RaceSearch,
  internal readonly board: BoardSearch,
  most_gap_sets: Int,
}

pub fn CombinedSearch.new(most_gap_sets: Int = most_gap_sets_to_list) -> CombinedSearch {
  CombinedSearch { race: RaceSearch(), board: BoardSearch(), most_gap_sets }
}

// Returns the fewest moves that an attacker who is to move needs.
internal fn CombinedSearch.fewest_moves(edit self, attack: Attack, depth: Depth) -> Depth? {
  proved require not attack.has_connected()
  claim if result is some(moves) {
    moves <= depth and attack.can_connect(moves) and not attack.can_connect(moves - 1)
  } else {
    not attack.can_connect(depth)
  }

  for moves in 1..depth + 1 {
    invariant not attack.can_connect(moves - 1)

    listed = list_gap_sets(attack, moves, @most_gap_sets)
    if @winning_zone(attack, moves, listed) is not none { return moves }
  }

  none
}

// Returns the candidates that begin a win within `moves`.
internal fn CombinedSearch.winning_moves(
  edit self,
  attack: Attack,
  candidates: Cells,
  moves: Depth,
) -> Cells {
  proved require not attack.has_connected()
  claim every cell: Cell {
    result.has(cell) == (candidates.has(cell) and attack.connects_by(cell, moves))
  }

  listed = list_gap_sets(attack, moves, @most_gap_sets)
  var winning = Cells.empty(), untried = candidates.intersection(attack.empty)
  while untried.first() is some(move) {
    invariant every cell: Cell {
      if untried.has(cell) {
        candidates.has(cell) and attack.empty.has(cell) and not winning.has(cell)
      } else {
        winning.has(cell) == (candidates.has(cell) and attack.connects_by(cell, moves))
      }
    }

    if @wins_by(attack, move, moves, listed) { winning = winning.plus(move) }
    untried = untried.minus(move)
  }

  winning
}

// Returns the candidates where a defence leaves no win within `moves`.
internal fn CombinedSearch.defences(
  edit self,
  attack: Attack,
  candidates: Cells,
  moves: Depth,
) -> Cells {
  proved require not attack.has_connected()
  claim every cell: Cell {
    result.has(cell) == (candidates.has(cell) and not attack.after_defence(cell).can_connect(moves))
  }

  listed = list_gap_sets(attack, moves, @most_gap_sets)
  var holding = Cells.empty(), untried = candidates
  while untried.first() is some(defence) {
    invariant every cell: Cell {
      if untried.has(cell) {
        candidates.has(cell) and not holding.has(cell)
      } else {
        holding.has(cell)
          == (candidates.has(cell) and not attack.after_defence(cell).can_connect(moves))
      }
    }

    untried = untried.minus(defence)
    proof if listed is some(gap_sets) {
      gap_sets_outlast_a_defence(attack, gap_sets, moves, defence)
    }

    if @winning_zone(attack.after_defence(defence), moves, listed) is some(zone) {
      // The same win beats every defence outside its zone.
      proof zone_beats_other_defences(attack, defence, zone, moves)
      untried = untried.intersection(zone)
    } else {
      holding = holding.plus(defence)
    }
  }

  holding
}

fn CombinedSearch.winning_zone(
  edit self,
  attack: Attack,
  moves: Depth,
  listed: List<Cells>?,
) -> Cells? {
  proved require not attack.has_connected()
  proved require if listed is some(gap_sets) { are_the_gap_sets(gap_sets, attack, moves) }
  claim if result is some(zone) {
    attack.confined_to(zone).can_connect(moves) and attack.can_connect(moves)
  } else {
    not attack.can_connect(moves)
  }

  if listed is some(gap_sets) {
    proof race_is_the_game(attack, gap_sets, moves)
    return @race.win(attack, gap_sets, moves)
  }

  win = try @board.quickest_win(attack, moves)
  gap_sets = gap_sets_in_zone(attack, win.zone, moves)
  proof filling_connects_anywhere(attack, gap_sets, moves)
  @race.win(attack, gap_sets, moves) else panic("the search found a win that doesn't hold")
}

fn CombinedSearch.wins_by(
  edit self,
  attack: Attack,
  move: Cell,
  moves: Depth,
  listed: List<Cells>?,
) -> Bool {
  proved require not attack.has_connected() and attack.empty.has(move)
  proved require if listed is some(gap_sets) { are_the_gap_sets(gap_sets, attack, moves) }
  claim result == attack.connects_by(move, moves)

  next = attack.after_move(move)
  if listed is some(gap_sets) {
    proof first_move_races_alike(attack, gap_sets, move, moves)
    return @race.defend(next, gap_sets, moves - 1) is :forced(_)
  }

  :forced(zone) = @board.defend(next, moves - 1) else return false
  gap_sets = gap_sets_in_zone(attack, zone.plus(move), moves)
  proof first_move_races_alike(attack, gap_sets, move, moves)
  :forced(_) =
    @race.defend(next, gap_sets, moves - 1) else panic("the search found a win that doesn't hold")
  true
}

fn gap_sets_in_zone(attack: Attack, zone: Cells, moves: Depth) -> List<Cells> {
  proved require not attack.has_connected()
  claim are_all_winning(result, attack)

  list_gap_sets(attack.confined_to(zone), moves, Int.max_value()) else panic("no list is that long")
}
