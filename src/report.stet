// Puts the answers into words.
import geometry/positions { Victory }
import notation/names { cell_names, player_name }

pub fn victory(found: Victory) -> Text {
  "{player_name(found.winner)} has won.\nChain: {cell_names(found.chain)}\n"
}
