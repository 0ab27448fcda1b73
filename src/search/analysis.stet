// The questions that can be asked about a game that nobody has won yet.
pub module

part proofs/analysis

import geometry/bitboard { Cells, is_in_reading_order }
import geometry/chains { has_won }
import geometry/crossing { only_one_player_connects }
import geometry/grid { Cell }
import geometry/positions { Position }
import ./attacks { Attack, Depth, max_depth, more_room_still_wins }
import ./board_search { BoardSearch }
import ./combined_search { CombinedSearch }
import ./planner { write_plan }
import ./plans { ForcedWin }
import ./rules { Game, game_at, more_moves_are_enough }

// A first move that wins, and the fewest moves that it needs. It has no plan, since a plan can take
// over 100 MB, and a list can have over 100 moves.
pub data WinningMove { move: Cell, moves: Int }

pub type Defences =
  | escape(cells: List<Cell>)  // After these, the opponent has no win within the depth.
  // Every move loses, and these take the most moves to beat.
  | delay(cells: List<Cell>, moves: Int)

// There's a win exactly when the rules allow one within the depth, and none is quicker.
pub spec fn is_quickest_win(found: ForcedWin?, position: Position, depth: Int) -> Bool {
  game = game_at(position)
  win = found else return not game.can_win(depth)
  win.position == position and win.moves <= depth and not game.can_win(win.moves - 1)
}

// Each first move that wins within the depth is listed once, with the fewest moves that it needs.
// The quickest come first.
pub spec fn are_winning_moves(wins: [WinningMove], position: Position, depth: Int) -> Bool {
  game = game_at(position)
  (every move: Cell {
    game.wins_by(move, depth) == any win in wins { win.move == move }
  })
    and (every win in wins {
      win.moves <= depth
        and game.wins_by(win.move, win.moves)
        and not game.wins_by(win.move, win.moves - 1)
    })
    and are_ranked(wins)
}

pub spec fn are_ranked(wins: [WinningMove]) -> Bool {
  every later in 0..wins.size {
    every at in 0..later {
      wins[at].moves <= wins[later].moves and wins[at].move != wins[later].move
    }
  }
}

// The side to move can play on the cell, and then the opponent has no win within `moves`.
pub spec fn holds_out(position: Position, cell: Cell, moves: Int) -> Bool {
  position.empty_cells().has(cell) and not game_at(position.after(cell)).can_win(moves)
}

pub spec fn are_all_that_hold_out(cells: [Cell], position: Position, moves: Int) -> Bool {
  is_in_reading_order(cells)
    and every cell: Cell { cells.has(cell) == holds_out(position, cell, moves) }
}

pub spec fn are_longest_defences(found: Defences, position: Position, depth: Int) -> Bool {
  match found {
    :escape(cells) => cells.size > 0 and are_all_that_hold_out(cells, position, depth)
    :delay(cells, moves) => moves <= depth
      and (every cell: Cell { not holds_out(position, cell, moves) })
      and (cells.size > 0 or position.empty_cells().is_empty())
      and are_all_that_hold_out(cells, position, moves - 1)
  }
}

// Returns a quickest win for the side to move, with its plan.
pub fn forced_win(position: Position, depth: Depth) -> ForcedWin? {
  proved require not has_won(position.stones(position.to_move), position.to_move)
  claim is_quickest_win(result, position, depth)
  claim (result is not none) == game_at(position).can_win(depth)

  proof search_is_exact(position)
  proof more_moves_are_enough(game_at(position), depth)
  attack = Attack(position, position.to_move)

  // The replies that a search picks depend on what it has seen before, so a plan gets a new one.
  var search = BoardSearch()
  win = try search.quickest_win(attack, depth)
  plan = write_plan(edit search, attack, win.first_move, win.moves)
  ForcedWin.checked(position, plan, win.moves)
    else panic("the search found a win that doesn't hold")
}

// Returns the fewest moves that the side to move needs to force a win.
pub fn fewest_moves(edit search: CombinedSearch, position: Position, depth: Depth) -> Depth? {
  proved require not has_won(position.stones(position.to_move), position.to_move)

  spec game = game_at(position)
  claim if result is some(moves) {
    moves <= depth and game.can_win(moves) and not game.can_win(moves - 1)
  }

  claim (result is not none) == game.can_win(depth)

  proof search_is_exact(position)
  proof more_moves_are_enough(game, depth)
  search.fewest_moves(Attack(position, position.to_move), depth)
}

// The same, for a win that begins with this move.
pub fn fewest_moves_by(
  edit search: CombinedSearch,
  position: Position,
  move: Cell,
  depth: Depth,
) -> Depth? {
  proved require not has_won(position.stones(position.to_move), position.to_move)

  spec game = game_at(position)
  claim if result is some(moves) {
    moves <= depth and game.wins_by(move, moves) and not game.wins_by(move, moves - 1)
  } else {
    not game.wins_by(move, depth)
  }

  proof search_is_exact(position)
  attack = Attack(position, position.to_move)
  quickest = try fewest_moves(edit search, position, depth)
  for moves in quickest..depth + 1 {
    invariant not game.wins_by(move, moves - 1)

    if search.winning_moves(attack, Cells.only(move), moves).has(move) { return moves }
  }

  none
}

// Returns each first move that wins.
pub fn winning_moves(
  edit search: CombinedSearch,
  position: Position,
  depth: Depth,
) -> List<WinningMove> {
  proved require not has_won(position.stones(position.to_move), position.to_move)
  claim are_winning_moves(result, position, depth)

  spec game = game_at(position)
  proof search_is_exact(position)
  proof more_moves_are_enough(game, depth)
  attack = Attack(position, position.to_move)
  quickest = fewest_moves(edit search, position, depth) else return []
  var wins = List<WinningMove>(), undecided = position.empty_cells()
  for moves in quickest..depth + 1 {
    invariant are_ranked(wins) and are_decided(wins, undecided, position, moves - 1)
    invariant every cell: Cell {
      if undecided.has(cell) { not game.wins_by(cell, moves - 1) }
    }

    var winning = search.winning_moves(attack, undecided, moves)
    while winning.first() is some(move) {
      invariant are_ranked(wins) and are_decided(wins, undecided, position, moves)
      invariant every cell: Cell {
        if undecided.has(cell) { not game.wins_by(cell, moves - 1) }
      }

      invariant every cell: Cell {
        winning.has(cell) == (undecided.has(cell) and game.wins_by(cell, moves))
      }

      wins.push(WinningMove { move, moves })
      (winning, undecided) = (winning.minus(move), undecided.minus(move))
    }
  }

  wins
}

// Returns the moves for the side to move that put off the opponent's win the longest.
pub fn longest_defences(edit search: CombinedSearch, position: Position, depth: Depth) -> Defences {
  proved require not has_won(position.stones(position.to_move.opponent), position.to_move.opponent)
  claim are_longest_defences(result, position, depth)

  proof defences_are_exact(position)
  attack = Attack(position, position.to_move.opponent)
  var holding = position.empty_cells()
  if holding.is_empty() { return :delay([], 0) }

  // A stone never hurts its owner, so every move holds out for as long as a pass would.
  threat = search.fewest_moves(attack, depth) else return :escape(holding.list())
  for moves in threat..depth + 1 {
    invariant not holding.is_empty()
    invariant every cell: Cell { holding.has(cell) == holds_out(position, cell, moves - 1) }

    proof more_time_spoils_no_win(position)
    still_holding = search.defences(attack, holding, moves)
    if still_holding.is_empty() { return :delay(holding.list(), moves) }
    holding = still_holding
  }

  :escape(holding.list())
}
