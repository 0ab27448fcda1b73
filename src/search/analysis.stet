// The questions that can be asked about a game that nobody has won yet.
pub module

part proofs/analysis

import geometry/bitboard { Cells, is_in_reading_order }
import geometry/chains { has_won }
import geometry/grid { Cell }
import geometry/positions { Position }
import ./attacks { Attack, Moves, max_depth, keeps_route, win_carries_over }
import ./planner { write_plan }
import ./plans { ForcedWin, Game, game_at, more_moves_are_enough }
import ./solver { Solver }

// The most moves that the winner may take.
pub type Depth = Int where 1 <= it <= max_depth, "has to be from 1 to 9"

// A first move that wins, and the fewest moves that it needs. Its plan isn't kept, since a plan can
// take over 100 MB, and a list can have over 100 moves.
pub data WinningMove { move: Cell, moves: Int }

pub type Defences =
  | escape(cells: List<Cell>)  // After these, the opponent has no win within the depth.
  // Every move loses, and these take the most moves to beat.
  | delay(cells: List<Cell>, moves: Int)

// There's a win exactly when the rules allow one within the depth, and none is quicker.
pub spec fn is_quickest_win(found: ForcedWin?, position: Position, depth: Int) -> Bool {
  game = game_at(position)
  win = found else return not game.can_win(depth)
  win.position == position and win.moves <= depth and not game.can_win(win.moves - 1)
}

// Each first move that wins within the depth is listed once, with the fewest moves that it needs.
// The quickest come first.
pub spec fn are_winning_moves(wins: [WinningMove], position: Position, depth: Int) -> Bool {
  game = game_at(position)
  (every move: Cell {
    game.wins_by(move, depth) == any win in wins { win.move == move }
  })
    and (every win in wins {
      win.moves <= depth
        and game.wins_by(win.move, win.moves)
        and not game.wins_by(win.move, win.moves - 1)
    })
    and are_ranked(wins)
}

pub spec fn are_ranked(wins: [WinningMove]) -> Bool {
  every later in 0..wins.size {
    every at in 0..later {
      wins[at].moves <= wins[later].moves and wins[at].move != wins[later].move
    }
  }
}

// The side to move can play on the cell, and then the opponent has no win within `moves`.
pub spec fn holds_out(position: Position, cell: Cell, moves: Int) -> Bool {
  position.empty_cells().has(cell) and not game_at(position.after(cell)).can_win(moves)
}

pub spec fn are_all_that_hold_out(cells: [Cell], position: Position, moves: Int) -> Bool {
  is_in_reading_order(cells)
    and every cell: Cell { cells.has(cell) == holds_out(position, cell, moves) }
}

pub spec fn are_longest_defences(found: Defences, position: Position, depth: Int) -> Bool {
  match found {
    :escape(cells) => cells.size > 0 and are_all_that_hold_out(cells, position, depth)
    :delay(cells, moves) => moves <= depth
      and (every cell: Cell { not holds_out(position, cell, moves) })
      and (cells.size > 0 or position.empty_cells().is_empty())
      and are_all_that_hold_out(cells, position, moves - 1)
  }
}

// Keeps what it learns from one question for the next.
pub type Analyst { solver: Solver }

pub fn Analyst.new() -> Analyst { Analyst { solver: Solver() } }

// Returns a quickest win for the side to move.
pub fn Analyst.forced_win(edit self, position: Position, depth: Depth) -> ForcedWin? {
  proved require not has_won(position.stones(position.to_move), position.to_move)
  claim is_quickest_win(result, position, depth)
  claim (result is not none) == game_at(position).can_win(depth)

  proof search_sees_every_win(position)
  proof more_moves_are_enough(game_at(position), depth)
  win = try @solver.quickest_win(Attack(position, position.to_move), depth)
  @confirm(position, win.first_move, win.moves)
}

// Returns a quickest win that begins with this move.
pub fn Analyst.win_by(edit self, position: Position, move: Cell, depth: Depth) -> ForcedWin? {
  proved require not has_won(position.stones(position.to_move), position.to_move)

  spec game = game_at(position)
  claim if result is some(win) {
    win.position == position
      and win.plan.move == move
      and win.moves <= depth
      and not game.wins_by(move, win.moves - 1)
  } else {
    not game.wins_by(move, depth)
  }

  proof search_sees_every_win(position)
  proof more_moves_are_enough(game, depth)
  attack = Attack(position, position.to_move)
  quickest = try @solver.quickest_win(attack, depth)
  for moves in quickest.moves..depth + 1 {
    invariant not game.wins_by(move, moves - 1)

    if @solver.defend(attack.after_move(move), moves - 1) is :forced(_) {
      return @confirm(position, move, moves)
    }
  }

  none
}

// Returns each first move that wins.
pub fn Analyst.winning_moves(edit self, position: Position, depth: Depth) -> List<WinningMove> {
  proved require not has_won(position.stones(position.to_move), position.to_move)
  claim are_winning_moves(result, position, depth)

  spec game = game_at(position)
  proof search_sees_every_win(position)
  proof more_moves_are_enough(game, depth)
  attack = Attack(position, position.to_move)
  quickest = @solver.quickest_win(attack, depth) else return []
  var wins = List<WinningMove>(), undecided = position.empty_cells()
  for moves in quickest.moves..depth + 1 {
    invariant are_ranked(wins) and are_decided(wins, undecided, position, moves - 1)
    invariant every cell: Cell {
      if undecided.has(cell) { not game.wins_by(cell, moves - 1) }
    }

    candidates = undecided.list()
    for at, move in candidates {
      invariant are_ranked(wins) and are_decided(wins, undecided, position, moves)
      invariant every cell: Cell {
        if undecided.has(cell) { not game.wins_by(cell, moves - 1) }
      }

      invariant every i in at..candidates.size { undecided.has(candidates[i]) }
      invariant every cell: Cell {
        if undecided.has(cell) and game.wins_by(cell, moves) {
          any i in at..candidates.size { candidates[i] == cell }
        }
      }

      if @solver.defend(attack.after_move(move), moves - 1) is :forced(_) {
        _ = @confirm(position, move, moves)
        wins.push(WinningMove { move, moves })
        undecided = undecided.minus(move)
      }
    }
  }

  wins
}

// Returns the moves for the side to move that put off the opponent's win the longest.
pub fn Analyst.longest_defences(edit self, position: Position, depth: Depth) -> Defences {
  proved require not has_won(position.stones(position.to_move.opponent), position.to_move.opponent)
  claim are_longest_defences(result, position, depth)

  cells = position.empty_cells().list()

  // A stone never hurts its owner, so if a pass would hold out, every move does.
  threat = @solver.quickest_win(Attack(position, position.to_move.opponent), depth)
  if threat is none and not cells.is_empty() {
    proof no_threat_needs_no_defence(position, depth)
    return :escape(cells)
  }

  var escapes = List<Cell>(), longest = List<Cell>(), most_moves = 0
  for at, cell in cells {
    invariant 0 <= most_moves <= depth
    invariant hold_out_among(escapes, cells[..at], position, depth)
    invariant if escapes.is_empty() { hold_out_among([], cells[..at], position, most_moves) }
    invariant hold_out_among(longest, cells[..at], position, most_moves - 1)
      or not escapes.is_empty()
    invariant at == 0 or longest.size > 0 or not escapes.is_empty()
    invariant at == 0 or most_moves > 0 or not escapes.is_empty()

    win = @forced_win(position.after(cell), depth) else {
      escapes.push(cell)
      continue
    }

    prove win.moves > 0  // Without this, the last invariant takes a long search.
    proof beaten_stays_beaten(position)
    prove holds_out(position, cell, win.moves - 1) and not holds_out(position, cell, win.moves)
    proof one_more_defence([], cells, at, position, win.moves - 1)
    if win.moves > most_moves { (longest, most_moves) = ([], win.moves) }
    if win.moves == most_moves { longest.push(cell) }
  }

  if escapes.is_empty() { :delay(longest, most_moves) } else { :escape(escapes) }
}

// Every win that's reported goes through here.
fn Analyst.confirm(edit self, position: Position, move: Cell, moves: Moves) -> ForcedWin {
  claim result.position == position and result.plan.move == move and result.moves == moves

  plan = write_plan(edit @solver, Attack(position, position.to_move), move, moves)
  ForcedWin.checked(position, plan, moves) else panic("the search found a win that doesn't hold")
}
