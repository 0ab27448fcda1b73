import random
import ./problems { Unreadable }
import ./reading { blamed_line, marks_of, read_position }
import ./writing { diagram_with, one_of, random_marks, write_mark, write_row, write_rows }

fn random_cells(count: Size, edit rng: random.Rng) -> List<Text> {
  List.filled_by(count, _ => write_mark(Player.all.get(rng.below(3)), edit rng))
}

// Returns a diagram that has this row at `at`, and on line `at + 2`. Moves may follow it.
fn diagram_around(row: Str, at: Size, edit rng: random.Rng) -> Text {
  var rows = write_rows(random_marks(edit rng), edit rng)
  rows[at] = row
  above = one_of(edit rng, ["", "a b c d e f g h i j k", "White to move"])
  below = one_of(edit rng, ["", "f6", "b2", "1. b2", "1.\nb2"])
  "{above}\n{rows.join("\n")}\n{below}"
}

// Returns a row whose first cell has this many characters before it, which may include its number.
fn indented_row(number: Int, indent: Int, cells: [Text], edit rng: random.Rng) -> Text {
  var margin = List.filled_by(indent - 2, _ => one_of(edit rng, [" ", "\t", "\u{a0}"]))
  margin.insert(rng.below(margin.size + 1), one_of(edit rng, ["", "{number}"]).pad_start(2))
  margin.join("") + cells.join(one_of(edit rng, ["", " "]))
}

// Diagrams that are read.

test "a diagram may have either set of marks, with or without spaces and labels" {
  rows = each(
    ["XO.........", "..........X"],
    ["X\u{a0}O.........", "\u{a0}..........X"],
    ["1XO.........1", "2..........B2"],
    ["b w . . . . . . . . .", " . . . . . . . . . . B"],
    ["A B C D E F G H I J K\n1 x o . . . . . . . . . 1", "\t2 . . . . . . . . . . x 2"],
  )
  expect read_position(diagram_with(rows)) == read_position("a1 b1 k2")
}

test "a diagram in any style has each stone where it was drawn" (seed: u32, to_move: Player) {
  var rng = random.new(seed)
  marks = random_marks(edit rng)
  position = read_position("{write_rows(marks, edit rng).join("\n")}\n{to_move.name} to move")
  expect (marks_of(position), position.to_move) == (marks, to_move)
}

test "a drawn position reads back the same" (
  black: List<Cell>,
  white: List<Cell>,
  to_move: Player,
) {
  position = Position(Cells.of(black), Cells.of(white).difference(Cells.of(black)), to_move)
  expect read_position(draw(position)) == position
}

test "the side with fewer stones is to move, unless the diagram says otherwise" {
  expect read_position(diagram_with(["XO........."])).to_move == :black
  expect read_position(diagram_with(["XXXO......."])).to_move == :white
  expect read_position(diagram_with(["O.........."])).to_move == :black
  expect read_position(diagram_with(["XO........."]) + "White to move.").to_move == :white
  expect read_position("black to play\n" + diagram_with(["XXXO......."])).to_move == :black
}

// Faulty rows.

test "a diagram that doesn't fit the board is refused" {
  empty = diagram_with([])
  expect read_position(diagram_with([".........."])) fails :at_line(1, :wrong_row_length(10))
  expect read_position(diagram_with(["............"])) fails :at_line(1, :wrong_row_length(12))
  expect read_position(diagram_with(["....●......"])) fails :at_line(1, :unknown_mark('●'))
  expect read_position(diagram_with(["11 ..........."])) fails :at_line(1, :wrong_row_number(1))
  expect read_position("...........\n...........") fails :at_line(2, :too_few_rows(2))
  expect read_position(empty + "...........") fails :at_line(12, :too_many_rows)
  expect read_position(empty + "Black to move\nWhite to move") fails :at_line(13, :second_turn_line)
}

test "a diagram is refused if a row is lost, repeated or the wrong length" (seed: u32) {
  var rng = random.new(seed)
  var rows = write_rows(random_marks(edit rng), edit rng)
  at = rng.below(11)
  match each(0..4) {
    0 => _ = rows.remove(at)
    1 => rows.insert(at, rows[at])
    2 => rows[at] = "x.o.x.o.x."
    else => rows[at] = "x.o.x.o.x.o."
  }

  expect read_position(rows.join("\n")) fails :at_line(_, _)
}

test "a row of any wrong length is refused for that, on its own line" (seed: u32) {
  var rng = random.new(seed)
  for at in 0..11 {
    for size in 1..=14 {
      if size == 11 { continue }
      row = write_row(at + 1, random_cells(size, edit rng), edit rng)
      expect read_position(diagram_around(row, at, edit rng)) fails Unreadable.at_line(
        at + 2,
        :wrong_row_length(size),
      )
    }
  }
}

test "a row with a wrong mark is refused on its own line" (seed: u32) {
  var rng = random.new(seed)
  for at in 0..11 {
    var cells = random_cells(11, edit rng)
    cells[1 + rng.below(9)] = one_of(edit rng, ["0", "?", "c", "●"])
    row = write_row(at + 1, cells, edit rng)
    expect blamed_line(diagram_around(row, at, edit rng)) == at + 2
  }
}

// Which way a diagram leans.

test "a diagram is refused exactly if six or more rows begin left of the row above" (seed: u32) {
  var rng = random.new(seed), steps = List<Int>()
  left_steps = each(0..=10)
  for at in 0..10 {
    steps.push(if at < left_steps { -1 - rng.below(2) } else { rng.below(4) })
  }

  rng.shuffle(edit steps)

  marks = random_marks(edit rng)
  var lines: List<Text> = ["{" ".repeat(rng.below(40))}a b c d e f g h i j k"]
  for row in 0..11 {
    cells = marks[11 * row..11 * row + 11].map(mark => write_mark(mark, edit rng))
    lines.push(indented_row(row + 1, 22 + steps[..row].sum(), cells, edit rng))
  }

  text = "{lines.join("\n")}\nBlack to move"
  if steps.find_where(step => step < 0) is some(first) and left_steps >= 6 {
    expect blamed_line(text) == first + 3
  } else {
    expect marks_of(read_position(text)) == marks
  }
}

test "a fault in a row is reported ahead of a wrong lean" {
  var rows = List.filled_by(11, row => " ".repeat(10 - row) + ". . . . . . . . . . .")
  rows[8] = "  . . . . . . . . . ."
  expect read_position(rows.join("\n")) fails :at_line(9, :wrong_row_length(10))
}
