// Reads a pasted position, which is a diagram, a move list, or a diagram and then a move list.
pub module

import ./diagram { Diagram, is_whole_row }
import ./move_list { Game, is_only_numbering, looks_like_moves }
import ./problems { Problem }
import ./record { Record }

pub type Unreadable = no_position | at_line(Int, Problem)

pub fn Unreadable.message(self) -> Text {
  match self {
    :no_position => "there's no position in the input"
    :at_line(number, problem) => "line {number}: {problem.message()}"
  }
}

data Line { number: Int, text: Str }

pub fn read_record(text: Str) -> Record fails Unreadable {
  plain = with_plain_spacing(text)
  lines = meaningful_lines(plain)
  if lines.is_empty() { fail Unreadable.no_position }

  moves_start = diagram_size(lines)
  var game = starting_game(lines[..moves_start])
  for line in lines[moves_start..] {
    game.play_line(line.text) catch problem { fail Unreadable.at_line(line.number, problem) }
  }

  Record { turns: game.turns, final_position: game.position }
}

// Returns how many lines come before the move list.
fn diagram_size(lines: [Line]) -> Int {
  // A row that ends in a stone and its number, as in "..B3", looks like a move too.
  var size = lines.find_where(line => looks_like_moves(line.text) and not is_whole_row(line.text))
    else return lines.size

  // The first move's number may be on a line above it.
  while size > 0 and is_only_numbering(lines[size - 1].text) { size -= 1 }
  size
}

fn starting_game(diagram_lines: [Line]) -> Game {
  last = diagram_lines.last() else return Game.from_opening()
  var diagram = Diagram()
  for line in diagram_lines {
    diagram.add_line(line.text) catch problem { fail Unreadable.at_line(line.number, problem) }
  }

  position = diagram.position() catch problem { fail Unreadable.at_line(last.number, problem) }
  Game.from_diagram(position)
}

// CR LF comes first, so that it stays one break.
const line_breaks: List<Text> = ["\r\n", "\r", "\u{b}", "\u{c}", "\u{85}", "\u{2028}", "\u{2029}"]

// Text that's copied from a web page or a document often has no-break spaces, and line breaks other
// than LF. A comment that ran past one of those would swallow moves.
fn with_plain_spacing(text: Str) -> Text {
  var plain = text.replace("\u{a0}", " ")
  for line_break in line_breaks { plain = plain.replace(line_break, "\n") }
  plain
}

// Leaves out comments, blank lines and a byte-order mark.
fn meaningful_lines(text: Str) -> List<Line> {
  var lines = List<Line>()
  for index, line in text.trim_prefix("\u{feff}").lines() {
    (content, _) = line.cut('#')
    if not content.is_blank() { lines.push(Line { number: index + 1, text: content.trim() }) }
  }

  lines
}
