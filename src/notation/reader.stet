// Reads a pasted position, which is a diagram, a move list, or a diagram and then a move list.
pub module

import ./diagram { Diagram }
import ./layout { diagram_size }
import ./lines { Line, meaningful_lines, with_plain_spacing }
import ./move_list { Replay }
import ./problems { Unreadable }
import ./record { Record }

pub fn read_record(text: Str) -> Record fails Unreadable {
  plain = with_plain_spacing(text)
  lines = meaningful_lines(plain)
  if lines.is_empty() { fail Unreadable.no_position }

  moves_start = diagram_size(lines)
  var replay = start_replay(lines[..moves_start])
  replay.play_lines(lines[moves_start..])
  Record { turns: replay.turns, final_position: replay.position }
}

fn start_replay(diagram_lines: [Line]) -> Replay {
  last = diagram_lines.last() else return Replay.from_opening()
  var diagram = Diagram()
  for line in diagram_lines {
    diagram.add_line(line) catch problem { fail Unreadable.at_line(line.number, problem) }
  }

  position = diagram.position() catch problem { fail Unreadable.at_line(last.number, problem) }
  if diagram.start_of_wrong_lean() is some(number) { fail Unreadable.at_line(number, :wrong_lean) }
  Replay.from_diagram(position)
}
