// Reads a pasted position.
pub module

import geometry/positions { Position }
import ./move_list { Game }
import ./problems { Problem }

pub type Unreadable = no_position | at_line(Int, Problem)

pub fn Unreadable.message(self) -> Text {
  match self {
    :no_position => "there's no position in the input"
    :at_line(number, problem) => "line {number}: {problem.message()}"
  }
}

data Line { number: Int, text: Str }

pub fn read_position(text: Str) -> Position fails Unreadable {
  lines = meaningful_lines(text)
  if lines.is_empty() { fail Unreadable.no_position }

  var game = Game(Position.opening())
  for line in lines {
    game.play_line(line.text) catch problem { fail Unreadable.at_line(line.number, problem) }
  }

  game.position
}

// Leaves out comments, blank lines and a byte-order mark.
fn meaningful_lines(text: Str) -> List<Line> {
  var lines = List<Line>()
  for index, line in text.trim_prefix("\u{feff}").lines() {
    (content, _) = line.cut('#')
    if not content.is_blank() { lines.push(Line { number: index + 1, text: content.trim() }) }
  }

  lines
}
