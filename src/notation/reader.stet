// Reads a pasted position, which is a diagram, a move list, or a diagram and then a move list.
pub module

import geometry/grid { side }
import ./diagram { Diagram, could_be_row, is_surely_a_row }
import ./lines { Line, meaningful_lines, with_plain_spacing }
import ./move_list { Replay, begins_with_a_move, is_only_numbering, looks_like_moves }
import ./problems { Unreadable }
import ./record { Record }

pub fn read_record(text: Str) -> Record fails Unreadable {
  plain = with_plain_spacing(text)
  lines = meaningful_lines(plain)
  if lines.is_empty() { fail Unreadable.no_position }

  moves_start = diagram_size(lines)
  var replay = start_replay(lines[..moves_start])
  replay.play_lines(lines[moves_start..])
  Record { turns: replay.turns, final_position: replay.position }
}

// Returns how many lines come before the move list.
fn diagram_size(lines: [Line]) -> Int {
  var size = 0, row_count = 0
  for at, line in lines {
    // A row that ends in a stone and its number, as in "..B3", looks like a move too. So where a
    // row is due, a doubtful line is taken for one.
    is_row_due = if row_count == 0 {
      lines.get(at + 1) is some(next) and is_surely_a_row(next.text)
    } else {
      row_count < side
    }

    is_moves = if is_row_due { begins_with_a_move(line) } else { looks_like_moves(line) }
    if is_surely_a_row(line.text) or (is_row_due and could_be_row(line.text, row_count + 1)) {
      row_count += 1
    } else if is_only_numbering(line) {
      continue  // The first move's number may be on a line above it.
    } else if is_moves {
      return size
    }

    size = at + 1
  }

  lines.size
}

fn start_replay(diagram_lines: [Line]) -> Replay {
  last = diagram_lines.last() else return Replay.from_opening()
  var diagram = Diagram()
  for line in diagram_lines {
    diagram.add_line(line) catch problem { fail Unreadable.at_line(line.number, problem) }
  }

  position = diagram.position() catch problem { fail Unreadable.at_line(last.number, problem) }
  if diagram.start_of_wrong_lean() is some(number) { fail Unreadable.at_line(number, :wrong_lean) }
  Replay.from_diagram(position)
}
