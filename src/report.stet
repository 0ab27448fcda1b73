// Puts the answers into words.
import geometry/positions { Position, Victory }
import notation/diagram { draw, draw_board }
import notation/names { cell_names, player_name }

pub fn open_game(position: Position) -> Text { "{draw(position)}\nNobody has won yet.\n" }

pub fn victory(position: Position, found: Victory) -> Text {
  board = draw_board(position, cell => found.chain.has(cell))
  "{board}\n{player_name(found.winner)} has won.\nChain: {cell_names(found.chain)}\n"
}
