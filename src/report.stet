// Puts the answers into words. Callers have to prove that each answer is the right one for the
// position and the depth that it's printed with.
import geometry/chains { is_shortest_winning_chain }
import geometry/positions { Position, Victory }
import notation/diagram { draw, draw_board }
import notation/names { cell_name, cell_names, player_name }
import notation/record { Turn }
import search/analysis {
  Defences, WinningMove, are_longest_defences, are_ranked, are_winning_moves, is_quickest_win,
}
import search/attacks { Depth }
import search/grades { Grade }
import search/joins { Join, find_join }
import search/plans { ForcedWin }
import search/rules { game_at }
import ./review { Review, Verdict, is_right_review }
import ./solution

pub fn open_game(position: Position) -> Text {
  proved require not position.is_over()

  board = "{draw(position)}\nNobody has won yet.\n"
  if find_join(position) is some(join) { board + joined(join) } else { board }
}

fn joined(join: Join) -> Text {
  "{player_name(join.player)} is joined by bridges, and wins within "
    + "{move_count(join.bridges.size)}: {solution.bridge_names(join.bridges)}\n"
}

pub fn victory(position: Position, found: Victory) -> Text {
  proved require is_shortest_winning_chain(found.chain, position.stones(found.winner), found.winner)

  board = draw_board(position, cell => found.chain.has(cell))
  "{board}\n{player_name(found.winner)} has won.\nChain: {cell_names(found.chain)}\n"
}

pub fn forced_win(position: Position, depth: Depth, found: ForcedWin?) -> Text {
  proved require is_quickest_win(found, position, depth)

  win = found else return no_win(position, depth)
  first = WinningMove { move: win.plan.move, moves: win.moves }
  "{headline(position, first)}\n{solution.describe(win)}"
}

pub fn winning_moves(position: Position, depth: Depth, wins: [WinningMove]) -> Text {
  proved require are_winning_moves(wins, position, depth)

  if wins.is_empty() { return no_win(position, depth) }

  count = wins.size.with_noun("winning move", "winning moves")
  "{player_name(position.to_move)} has {count} within {move_count(depth)}:\n{by_length(wins)}"
}

pub fn puzzle(position: Position, depth: Depth, wins: [WinningMove]) -> Text {
  proved require are_winning_moves(wins, position, depth)

  match wins {
    [] => "The puzzle has no solution. {no_win(position, depth)}"
    [win] => sound_puzzle(position, win, depth)
    else => "The puzzle has more than one solution. {winning_moves(position, depth, wins)}"
  }
}

fn sound_puzzle(position: Position, win: WinningMove, depth: Depth) -> Text {
  proved require game_at(position).is_only_solution(win.move, depth)

  verdict = "The puzzle is sound: {cell_name(win.move)} is the only first move "
    + "that wins within {move_count(depth)}.\n"
  if win.moves < depth { "{verdict}It needs only {move_count(win.moves)}.\n" } else { verdict }
}

// `position` has the defender to move.
pub fn defences(position: Position, depth: Depth, found: Defences) -> Text {
  proved require are_longest_defences(found, position, depth)

  defender = player_name(position.to_move)
  attacker = player_name(position.to_move.opponent)
  match found {
    :escape(cells) if cells.size == position.empty_cells().size() =>
      "Whatever {defender} plays, {attacker} has no forced win within {move_count(depth)}.\n"
    :escape(cells) => "{defender} stops {attacker} from winning within {move_count(depth)} "
      + "by: {cell_names(cells)}\n"
    :delay(cells, moves) if cells.size == position.empty_cells().size() =>
      "Whatever {defender} plays, {attacker} then needs {move_count(moves)}.\n"
    :delay(cells, moves) => "{defender} holds out longest by: {cell_names(cells)}\n"
      + "{attacker} then needs {move_count(moves)}.\n"
  }
}

pub fn game_review(turns: [Turn], depth: Depth, found: Review) -> Text {
  proved require is_right_review(found, turns, depth)

  var lines = ""
  for at, verdict in found.verdicts {
    line = mistake(verdict) else continue
    lines.add("  {at + 1}. {player_name(turns[at].position.to_move)} {line}\n")
  }

  looking = "looking {move_count(depth)} ahead"
  mistakes = if lines.is_empty() {
    "No mistakes, {looking}.\n"
  } else {
    "Mistakes, {looking}:\n{lines}"
  }

  win = found.lasting_win else return "{mistakes}The game is undecided at that depth.\n"
  "{mistakes}{player_name(win.player)} has a forced win from move {win.since} on.\n"
}

// Says what was played and what was best, if the move was a mistake.
fn mistake(verdict: Verdict) -> Text? {
  (played, best) = match verdict {
    :stone(cell, grade, better) => ("{cell_name(cell)} ({grade_name(grade)})", try better)
    :swap => return none
    :resignation(better) => ("resigns", try better)
  }

  "{played}, best: {cell_names(best.cells.list())} ({grade_name(best.grade)})"
}

fn grade_name(grade: Grade) -> Text {
  match grade {
    :wins(moves) => "wins in {moves}"
    :undecided => "undecided"
    :loses(moves) => "loses in {moves}"
  }
}

pub fn headline(position: Position, win: WinningMove) -> Text {
  proved require game_at(position).wins_by(win.move, win.moves)

  winner = player_name(position.to_move)
  "{winner} wins in {move_count(win.moves)}, starting with {cell_name(win.move)}.\n"
}

fn by_length(wins: [WinningMove]) -> Text {
  proved require are_ranked(wins)

  var text = ""
  for group in wins.chunks_by(win => win.moves) {
    text.add("  in {move_count(group[0].moves)}: {cell_names(group.map(win => win.move))}\n")
  }

  text
}

fn move_count(moves: Int) -> Text { moves.with_noun("move", "moves") }

fn no_win(position: Position, depth: Depth) -> Text {
  proved require not game_at(position).can_win(depth)

  "{player_name(position.to_move)} has no forced win within {move_count(depth)}.\n"
}
