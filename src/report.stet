// Puts the answers into words.
import geometry/positions { Position, Victory }
import notation/diagram { draw, draw_board }
import notation/names { cell_name, cell_names, player_name }
import search/analysis { Depth }
import search/plans { ForcedWin }
import ./solution

pub fn open_game(position: Position) -> Text { "{draw(position)}\nNobody has won yet.\n" }

pub fn victory(position: Position, found: Victory) -> Text {
  board = draw_board(position, cell => found.chain.has(cell))
  "{board}\n{player_name(found.winner)} has won.\nChain: {cell_names(found.chain)}\n"
}

pub fn forced_win(position: Position, depth: Depth, found: ForcedWin?) -> Text {
  win = found else return no_win(position, depth)
  headline = "{player_name(position.to_move)} wins in {win.moves.with_noun("move", "moves")}"
  "{headline}, starting with {cell_name(win.plan.move)}.\n\n{solution.describe(win)}"
}

fn no_win(position: Position, depth: Depth) -> Text {
  "{player_name(position.to_move)} has no forced win within {depth.with_noun("move", "moves")}.\n"
}
