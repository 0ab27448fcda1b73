// Judges each move of a game, on the position that it was played in.
import geometry/grid { Cell, Player }
import notation/record { Turn }
import search/analysis { Analyst, Depth }
import search/grades { Best, Grade, better_than, grade_stone, quickest_wins }

// A move is a mistake if it has `better` cells.
pub type Verdict =
  | stone(cell: Cell, grade: Grade, better: Best?)
  | swap
  | resignation(better: Best?)

// Every stone's grade favors this player, from the move with this number on.
pub data LastingWin { player: Player, since: Int }

// There's a verdict for each turn.
pub data Review { verdicts: List<Verdict>, lasting_win: LastingWin? }

pub fn review_game(turns: [Turn], depth: Depth) -> Review {
  var analyst = Analyst(), verdicts = List<Verdict>()
  for turn in turns { verdicts.push(judge(edit analyst, turn, depth)) }
  Review { lasting_win: lasting_win(turns, verdicts), verdicts }
}

fn judge(edit analyst: Analyst, turn: Turn, depth: Depth) -> Verdict {
  position = turn.position
  match turn.move {
    :stone(cell) => {
      grade = grade_stone(edit analyst, position, cell, depth)
      :stone(cell, grade, better_than(edit analyst, position, grade, depth))
    }
    :swap_pieces | :swap_sides => :swap
    :resign if position.victory() is not none => :resignation(none)
    :resign => :resignation(quickest_wins(edit analyst, position, depth))
  }
}

// Returns none if the last stone is undecided.
fn lasting_win(turns: [Turn], verdicts: [Verdict]) -> LastingWin? {
  var found: LastingWin? = none
  for at, verdict in verdicts {
    :stone(_, grade, _) = verdict else continue
    favored = grade.favors(turns[at].position.to_move)
    if favored != found?.player {
      found = favored.map(player => LastingWin { player, since: at + 1 })
    }
  }

  found
}
