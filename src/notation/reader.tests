import geometry/bitboard { Cells }
import geometry/grid { Cell, Player }
import ./diagram { draw }

test "a move list may have several lines, and comments" {
  expect read_position("\u{feff}# Round 1\r\nf6 # the center\r\n\r\ne7") == read_position("f6 e7")
}

expect read_position(" \n# nothing\n") fails :no_position
expect read_position("f6\n\nf6") fails :at_line(3, :occupied(60))

// Returns a diagram that begins with these rows, and is empty below them.
fn diagram_with(rows: [Str]) -> Text {
  rows.join("\n") + "\n...........".repeat(11 - rows.size) + "\n"
}

test "a diagram may have either set of marks, with or without spaces and labels" {
  rows = each(
    ["XO.........", "..........X"],
    ["X\u{a0}O.........", "\u{a0}..........X"],
    ["b w . . . . . . . . .", " . . . . . . . . . . B"],
    ["A B C D E F G H I J K\n1 x o . . . . . . . . . 1", "\t2 . . . . . . . . . . x 2"],
  )
  expect read_position(diagram_with(rows)) == read_position("a1 b1 k2")
}

test "the side with fewer stones is to move, unless the diagram says otherwise" {
  expect read_position(diagram_with(["XO........."])).to_move == :black
  expect read_position(diagram_with(["XXXO......."])).to_move == :white
  expect read_position(diagram_with(["O.........."])).to_move == :black
  expect read_position(diagram_with(["XO........."]) + "White to move.").to_move == :white
  expect read_position("black to play\n" + diagram_with(["XXXO......."])).to_move == :black
}

test "moves may follow a diagram, even the swap" {
  expect read_position(diagram_with(["..X........"]) + "b3") == read_position("c1 b3")
  expect read_position(diagram_with(["..X........"]) + "swap") == read_position("c1 swap")
}

test "a diagram that doesn't fit the board is refused" {
  empty = diagram_with(["..........."])
  expect read_position(diagram_with([".........."])) fails :at_line(1, :wrong_row_length(10))
  expect read_position(diagram_with(["............"])) fails :at_line(1, :wrong_row_length(12))
  expect read_position(diagram_with(["....●......"])) fails :at_line(1, :unknown_mark('●'))
  expect read_position(diagram_with(["11 ..........."])) fails :at_line(1, :wrong_row_number(1))
  expect read_position("...........\n...........") fails :at_line(2, :too_few_rows(2))
  expect read_position(empty + "...........") fails :at_line(12, :too_many_rows)
  expect read_position(empty + "Black to move\nWhite to move") fails :at_line(13, :second_turn_line)
}

test "a drawn position reads back the same" (
  black: List<Cell>,
  white: List<Cell>,
  to_move: Player,
) {
  var black_stones = Cells.empty(), white_stones = Cells.empty()
  for cell in black { black_stones = black_stones.plus(cell) }
  for cell in white { white_stones = white_stones.plus(cell) }
  position = Position(black_stones, white_stones.difference(black_stones), to_move)
  expect read_position(draw(position)) == position
}

test "damaged input is read or refused, without a panic" (at: u16, new_byte: u8?) {
  var input = "{draw(read_position("f6"))}2. swap 3. k11".into_bytes()
  index = Int(at) % input.size
  if new_byte is some(byte) { input[index] = byte } else { input.truncate(index) }
  _ = read_position(input.utf8_lossy()) catch e {
    expect not e.message().is_empty()
    return
  }
}

expect read_position("12") fails :at_line(1, :wrong_row_length(0))
