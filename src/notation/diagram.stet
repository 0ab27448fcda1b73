// Diagrams, which have a line for each row of the board:
//
//       a b c d e f g h i j k
//      1 . . . . . . . . . . .
//       2 . . . X O . . . . . .
//        ...
//     Black to move
pub module

import geometry/bitboard { Cells }
import geometry/grid { Cell, Coordinate, Player, cell_at, side }
import geometry/positions { Position }
import ./lines { Line }
import ./names { player_name }
import ./problems { Problem }

const column_header = "a b c d e f g h i j k"

// A diagram whose rows zigzag has this many that step to the left.
const most_left_steps = 5

// The lines of a diagram that have been read so far.
internal type Diagram {
  black: Cells = Cells.empty(),
  white: Cells = Cells.empty(),
  row_count: Int = 0,
  to_move: Player? = none,
  // How many characters come before the latest row's first cell.
  margin: Int = 0,
  // The line numbers of the rows whose first cell is further left than the row above's.
  left_steps: List<Int> = [],
}

internal fn Diagram.new() -> Diagram { Diagram {} }

internal fn Diagram.add_line(edit self, line: Line) {
  squeezed = squeeze(line.text)
  if squeezed == squeeze(column_header) { return }
  player = parse_turn(squeezed) else return @add_row(line)
  if @to_move is not none { fail Problem.second_turn_line }
  @to_move = player
}

internal fn Diagram.position(self) -> Position {
  if @row_count != side { fail Problem.too_few_rows(@row_count) }

  has_black_more = @black.size() > @white.size()
  Position(@black, @white, @to_move else (if has_black_more { :white } else { :black }))
}

// If most rows step to the left, the diagram shows other cells touching than the ones that do. Then
// this returns the line number of the first such row.
internal fn Diagram.start_of_wrong_lean(self) -> Int? {
  if @left_steps.size > most_left_steps { @left_steps.first() } else { none }
}

fn Diagram.add_row(edit self, line: Line) {
  (marks, labels) = split_labels(line.text)
  if marks.chars.first_where(mark => not is_mark(mark)) is some(mark) {
    fail Problem.unknown_mark(mark)
  }

  row = Coordinate.of(@row_count) else fail Problem.too_many_rows
  if marks.size != side { fail Problem.wrong_row_length(marks.size) }
  if labels.any(label => label.to_int() != row + 1) { fail Problem.wrong_row_number(row + 1) }

  for column in 0..side {
    match marks[column].lower_ascii() {
      'x' | 'b' => @black = @black.plus(cell_at(row, column))
      'o' | 'w' => @white = @white.plus(cell_at(row, column))
      else => {}
    }
  }

  from_first_cell = line.text[line.text.skip(0, digits)..].trim_start()
  margin = line.indent + line.text.size - from_first_cell.size
  if margin < @margin { @left_steps.push(line.number) }
  @margin = margin
  @row_count += 1
}

// A move and its number can pass for a few marks, even if it's mistyped as "1....b2".
const most_marks_in_a_move = 5

// Returns true if the line has only marks and row numbers, and too many marks to be a move.
internal fn is_surely_a_row(line: Str) -> Bool {
  (marks, _) = split_labels(line)
  marks.size > most_marks_in_a_move and marks.chars.all(mark => is_mark(mark))
}

// Returns true if the line has only marks, however few, and no number but this one.
internal fn could_be_row(line: Str, number: Int) -> Bool {
  (marks, labels) = split_labels(line)
  marks.chars.all(mark => is_mark(mark)) and labels.all(label => label.to_int() == number)
}

fn is_mark(mark: Char) -> Bool { "xbow.".contains("{mark.lower_ascii()}") }

// Returns a row's marks with no space between them, and any row numbers at its two ends.
fn split_labels(line: Str) -> (Text, List<Str>) {
  marks = line.trim_chars(digits)
  start = line.skip(0, digits)
  labels = [line[..start], line[start + marks.size..]].filter(label => not label.is_empty())
  (marks.words().list().join(""), labels)
}

const digits = ascii_set("0123456789")

fn squeeze(line: Str) -> Text { line.lower_ascii().words().list().join("") }

fn parse_turn(squeezed: Str) -> Player? {
  sentence = squeezed.trim_suffix(".")
  Player.from_name(try (sentence.strip_suffix("tomove") else sentence.strip_suffix("toplay")))
}

// Draws the board. Stones are in capitals if `stands_out` says so, and otherwise in lower case.
pub fn draw_board(position: Position, stands_out: fn(Cell) -> Bool) -> Text {
  var drawing = "  {column_header}\n"
  for row in 0..side {
    drawing.add("{row + 1}".pad_start(row + 2))
    for column in 0..side {
      cell = cell_at(row, column)
      mark = mark_at(position, cell)
      drawing.add(" {if stands_out(cell) { mark.upper_ascii() } else { copy mark }}")
    }

    drawing.add("\n")
  }

  drawing
}

// Draws a position in a form that can be pasted back in.
pub fn draw(position: Position) -> Text {
  "{draw_board(position, _ => true)}{player_name(position.to_move)} to move\n"
}

fn mark_at(position: Position, cell: Cell) -> Str {
  if position.stones(:black).has(cell) { return "x" }
  if position.stones(:white).has(cell) { "o" } else { "." }
}
