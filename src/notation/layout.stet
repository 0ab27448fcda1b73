// Finds where the diagram ends and the move list begins. Either may be mistyped, and a faulty line
// has to go to the part that it was meant for, or the refusal would blame another line.

import geometry/grid { side }
import ./diagram { RowText }
import ./lines { Line }
import ./tokens { Tokens }

type LineKind =
  | row
  | move_numbers  // These go with the next line that has anything else.
  | moves
  | other  // Column letters, whose turn it is, or something for the diagram to refuse.

// A move and its number can pass for a few marks, even if it's mistyped as "1....b2".
const most_marks_in_a_move = 5

// Returns how many lines come before the move list.
internal fn diagram_size(lines: [Line]) -> Int {
  var size = 0, row_count = 0
  for at, line in lines {
    match kind_of(line, due_row(row_count, lines.get(at + 1))) {
      :row => row_count += 1
      :move_numbers => continue
      :moves => return size
      :other => {}
    }

    size = at + 1
  }

  lines.size
}

// Returns the number of the row that a line ought to be. The first is due just above a sure row,
// and then each of the others in turn.
fn due_row(rows_above: Int, line_below: Line?) -> Int? {
  has_begun = rows_above > 0 or (line_below is some(below) and is_sure_row(RowText(below.text)))
  if has_begun and rows_above < side { rows_above + 1 } else { none }
}

// A line such as "3..B3" could be a row or moves. Where a row is due, the doubt goes to the
// diagram, and elsewhere to the move list.
fn kind_of(line: Line, due: Int?) -> LineKind {
  row = RowText(line.text)
  if is_sure_row(row) { return :row }
  if due is some(number) and row.unknown_mark() is none and row.fits_number(number) { return :row }

  lines = [line]
  var kind = LineKind.move_numbers
  for token in Tokens(lines) {
    match token.kind {
      :number(_, _) | :bad_dots(_) => {}
      :move(_) => return :moves
      :bad_move(_) if due is not none => return :other
      :bad_move(word) if has_letter_before_digit(word) => return :moves
      :bad_move(_) => kind = :other
    }
  }

  kind
}

fn is_sure_row(row: RowText) -> Bool {
  row.unknown_mark() is none and row.marks.size > most_marks_in_a_move
}

fn has_letter_before_digit(word: Str) -> Bool {
  for at in 1..word.size {
    if word[at - 1].is_letter() and word[at].is_digit() { return true }
  }

  false
}
