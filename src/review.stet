// Gives a verdict on each move of a game, on the position that it was played in.
import geometry/grid { Cell, Player }
import notation/record { Turn }
import search/attacks { Depth }
import search/combined_search { CombinedSearch }
import search/grades {
  Best, Grade, better_than, can_be_bettered, grade_stone, has_grade, is_best, quickest_wins,
}
import search/rules { game_at }

// A move is a mistake if it has `better` cells.
pub type Verdict =
  | stone(cell: Cell, grade: Grade, better: Best?)
  | swap
  | resignation(better: Best?)

// Every stone's grade favors this player, from the move with this number on.
pub data LastingWin { player: Player, since: Int }

// There's a verdict for each turn.
pub data Review { verdicts: List<Verdict>, lasting_win: LastingWin? }

pub spec fn is_right_review(found: Review, turns: [Turn], depth: Int) -> Bool {
  found.verdicts.size == turns.size
    and (every at in 0..turns.size { is_right_verdict(found.verdicts[at], turns[at], depth) })
    and is_lasting_win(found.lasting_win, turns, found.verdicts)
}

spec fn is_right_verdict(verdict: Verdict, turn: Turn, depth: Int) -> Bool {
  position = turn.position
  match verdict {
    :stone(cell, grade, better) => turn.move == :stone(cell)
      and has_grade(position, cell, grade, depth)
      and (better is not none) == can_be_bettered(grade, position, depth)
      and (if better is some(best) { is_best(best, position, depth) })
    :swap => turn.move is :swap_pieces | :swap_sides
    :resignation(better) => turn.move == :resign
      and (better is not none) == (not position.is_over() and game_at(position).can_win(depth))
      and (if better is some(best) { is_best(best, position, depth) })
  }
}

// The verdict at `start` is on a stone, and every stone's grade from there on favors the player.
spec fn lasts_from(start: Int, player: Player, turns: [Turn], verdicts: [Verdict]) -> Bool {
  0 <= start < verdicts.size <= turns.size
    and verdicts[start] is :stone(_, _, _)
    and every at in start..verdicts.size {
      if verdicts[at] is :stone(_, grade, _) {
        if turns[at].position.to_move == player { grade is :wins(_) } else { grade is :loses(_) }
      }
    }
}

// There's a lasting win if either player has one, and none starts earlier.
spec fn is_lasting_win(found: LastingWin?, turns: [Turn], verdicts: [Verdict]) -> Bool {
  (if found is some(win) { lasts_from(win.since - 1, win.player, turns, verdicts) })
    and every start in 0..verdicts.size {
      every player: Player {
        if lasts_from(start, player, turns, verdicts) {
          found is some(win) and win.player == player and win.since - 1 <= start
        }
      }
    }
}

pub fn review_game(turns: [Turn], depth: Depth) -> Review {
  claim is_right_review(result, turns, depth)

  var search = CombinedSearch(), verdicts = List<Verdict>()
  for at, turn in turns {
    invariant verdicts.size == at

    verdicts.push(verdict_on(edit search, turn, depth))
  }

  Review { lasting_win: lasting_win(turns, verdicts), verdicts }
}

fn verdict_on(edit search: CombinedSearch, turn: Turn, depth: Depth) -> Verdict {
  claim is_right_verdict(result, turn, depth)

  position = turn.position
  match turn.move {
    :stone(cell) => {
      grade = grade_stone(edit search, position, cell, depth)
      :stone(cell, grade, better_than(edit search, position, grade, depth))
    }
    :swap_pieces | :swap_sides => :swap
    :resign if position.victory() is not none => :resignation(none)
    :resign => :resignation(quickest_wins(edit search, position, depth))
  }
}

// Returns none if the last stone is undecided.
fn lasting_win(turns: [Turn], verdicts: [Verdict]) -> LastingWin? {
  proved require verdicts.size == turns.size
  claim is_lasting_win(result, turns, verdicts)

  var found: LastingWin? = none
  for at, verdict in verdicts {
    invariant is_lasting_win(found, turns, verdicts[..at])

    :stone(_, grade, _) = verdict else continue
    favored = grade.favors(turns[at].position.to_move)
    if favored != found?.player {
      found = favored.map(player => LastingWin { player, since: at + 1 })
    }
  }

  found
}
