// The questions that can be asked about a game that nobody has won yet.
pub module

import geometry/grid { Cell }
import geometry/positions { Position }
import ./attacks { Attack, Moves, max_depth }
import ./planner { write_plan }
import ./plans { ForcedWin }
import ./solver { Solver }

// The most moves that the winner may take.
pub type Depth = Int where 1 <= it <= max_depth, "has to be from 1 to 9"

pub type Defences =
  | escape(cells: List<Cell>)  // After these, the opponent has no win within the depth.
  // Every move loses, and these take the most moves to beat.
  | delay(cells: List<Cell>, moves: Int)

// Keeps what it learns from one question for the next.
pub type Analyst { solver: Solver }

pub fn Analyst.new() -> Analyst { Analyst { solver: Solver() } }

// Returns a quickest win for the side to move.
pub fn Analyst.forced_win(edit self, position: Position, depth: Depth) -> ForcedWin? {
  claim if result is some(win) { win.position == position }

  win = try @solver.quickest_win(Attack(position, position.to_move), depth)
  @confirm(position, win.first_move, win.moves)
}

// Returns a win for each first move that has one, as quick as that move allows. The quickest come
// first.
pub fn Analyst.winning_moves(edit self, position: Position, depth: Depth) -> List<ForcedWin> {
  claim every win in result { win.position == position and win.moves <= depth }

  attack = Attack(position, position.to_move)
  quickest = @solver.quickest_win(attack, depth) else return []
  var wins = List<ForcedWin>(), undecided = position.empty_cells()
  for moves in quickest.moves..=depth {
    for move in undecided.list() {
      if @solver.defend(attack.after_move(move), moves - 1) is :forced(_) {
        wins.push(@confirm(position, move, moves))
        undecided = undecided.minus(move)
      }
    }
  }

  wins
}

// Returns the moves for the side to move that put off the opponent's win the longest.
pub fn Analyst.longest_defences(edit self, position: Position, depth: Depth) -> Defences {
  var escapes = List<Cell>(), longest = List<Cell>(), most_moves = 0
  for cell in position.empty_cells().list() {
    win = @forced_win(position.after(cell), depth) else {
      escapes.push(cell)
      continue
    }

    if win.moves > most_moves { (longest, most_moves) = ([], win.moves) }
    if win.moves == most_moves { longest.push(cell) }
  }

  if escapes.is_empty() { :delay(longest, most_moves) } else { :escape(escapes) }
}

// Every win that's reported goes through here.
fn Analyst.confirm(edit self, position: Position, move: Cell, moves: Moves) -> ForcedWin {
  plan = write_plan(edit @solver, Attack(position, position.to_move), move, moves)
  ForcedWin.checked(position, plan, moves) else panic("the search found a win that doesn't hold")
}
