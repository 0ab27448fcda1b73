// Diagrams, which have a line for each row of the board:
//
//       a b c d e f g h i j k
//      1 . . . . . . . . . . .
//       2 . . . X O . . . . . .
//        ...
//     Black to move
pub module

import geometry/bitboard { Cells }
import geometry/grid { Cell, Coordinate, Player, cell_at, side }
import geometry/positions { Position }
import ./lines { Line }
import ./names { player_name }
import ./problems { Problem }

const column_header = "a b c d e f g h i j k"

// A diagram whose rows zigzag has this many that step to the left.
const most_left_steps = 5

// The lines of a diagram that have been read so far.
internal type Diagram {
  black: Cells = Cells.empty(),
  white: Cells = Cells.empty(),
  row_count: Int = 0,
  to_move: Player? = none,
  // How many characters come before the latest row's first cell.
  margin: Int = 0,
  // The line numbers of the rows whose first cell is further left than the row above's.
  left_steps: List<Int> = [],
}

internal fn Diagram.new() -> Diagram { Diagram {} }

internal fn Diagram.add_line(edit self, line: Line) {
  squeezed = squeeze(line.text)
  if squeezed == squeeze(column_header) { return }
  player = parse_turn(squeezed) else return @add_row(line)
  if @to_move is not none { fail Problem.second_turn_line }
  @to_move = player
}

internal fn Diagram.position(self) -> Position {
  if @row_count != side { fail Problem.too_few_rows(@row_count) }

  has_black_more = @black.size() > @white.size()
  Position(@black, @white, @to_move else (if has_black_more { :white } else { :black }))
}

// If most rows step to the left, the diagram shows other cells touching than the ones that do. Then
// this returns the line number of the first such row.
internal fn Diagram.start_of_wrong_lean(self) -> Int? {
  if @left_steps.size > most_left_steps { @left_steps.first() } else { none }
}

fn Diagram.add_row(edit self, line: Line) {
  written = RowText(line.text)
  marks = written.marks
  if written.unknown_mark() is some(mark) { fail Problem.unknown_mark(mark) }

  row = Coordinate.of(@row_count) else fail Problem.too_many_rows
  if marks.size != side { fail Problem.wrong_row_length(marks.size) }
  if not written.fits_number(row + 1) { fail Problem.wrong_row_number(row + 1) }

  for column in 0..side {
    match marks[column].lower_ascii() {
      'x' | 'b' => @black = @black.plus(cell_at(row, column))
      'o' | 'w' => @white = @white.plus(cell_at(row, column))
      else => {}
    }
  }

  from_first_cell = line.text[line.text.skip(0, digits)..].trim_start()
  margin = line.indent + line.text.size - from_first_cell.size
  if margin < @margin { @left_steps.push(line.number) }
  @margin = margin
  @row_count += 1
}

// A line taken as a row, whether or not it's a good one.
internal type RowText {
  pub readonly marks: Text,  // with no space between them
  labels: [Str; 2],          // the digits at each end, if any
}

internal fn RowText.new(line: Str) -> RowText {
  start = line.skip(0, digits)
  spaced = line.trim_chars(digits)
  RowText { marks: without_spaces(spaced), labels: [line[..start], line[start + spaced.size..]] }
}

internal fn RowText.unknown_mark(self) -> Char? {
  @marks.chars.first_where(mark => mark.lower_ascii() is not 'x' | 'b' | 'o' | 'w' | '.')
}

internal fn RowText.fits_number(self, number: Int) -> Bool {
  @labels.all(label => label.is_empty() or label.to_int() == number)
}

const digits = ascii_set("0123456789")

fn squeeze(line: Str) -> Text { without_spaces(line).lower_ascii() }

fn without_spaces(text: Str) -> Text {
  var joined = ""
  for word in text.words() { joined.add(word) }
  joined
}

fn parse_turn(squeezed: Str) -> Player? {
  sentence = squeezed.trim_suffix(".")
  Player.from_name(try (sentence.strip_suffix("tomove") else sentence.strip_suffix("toplay")))
}

// Draws the board. Stones are in capitals if `stands_out` says so, and otherwise in lower case.
pub fn draw_board(position: Position, stands_out: fn(Cell) -> Bool) -> Text {
  var drawing = "  {column_header}\n"
  for row in 0..side {
    drawing.add("{row + 1}".pad_start(row + 2))
    for column in 0..side {
      cell = cell_at(row, column)
      mark = mark_at(position, cell)
      drawing.add(" {if stands_out(cell) { mark.upper_ascii() } else { copy mark }}")
    }

    drawing.add("\n")
  }

  drawing
}

// Draws a position in a form that can be pasted back in.
pub fn draw(position: Position) -> Text {
  "{draw_board(position, _ => true)}{player_name(position.to_move)} to move\n"
}

fn mark_at(position: Position, cell: Cell) -> Str {
  if position.stones(:black).has(cell) { return "x" }
  if position.stones(:white).has(cell) { "o" } else { "." }
}
