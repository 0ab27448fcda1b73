import random
import geometry/bitboard { Cells }
import geometry/grid { Cell, Player }
import geometry/positions { Position }
import ./diagram { draw }
import ./reading { blamed_line, marks_of, read_position }
import ./writing {
  Marks, diagram_with, one_of, random_game, random_marks, random_moves, write_game, write_mark,
  write_move, write_row, write_rows,
}

test "a move list may have several lines, and comments" {
  expect read_position("\u{feff}# Round 1\r\nf6 # the center\r\n\r\ne7") == read_position("f6 e7")
}

expect read_position(" \n# nothing\n") fails :no_position
expect read_position("f6\n\nf6") fails :at_line(3, :occupied(60))

test "a diagram may have either set of marks, with or without spaces and labels" {
  rows = each(
    ["XO.........", "..........X"],
    ["X\u{a0}O.........", "\u{a0}..........X"],
    ["1XO.........1", "2..........B2"],
    ["b w . . . . . . . . .", " . . . . . . . . . . B"],
    ["A B C D E F G H I J K\n1 x o . . . . . . . . . 1", "\t2 . . . . . . . . . . x 2"],
  )
  expect read_position(diagram_with(rows)) == read_position("a1 b1 k2")
}

test "the side with fewer stones is to move, unless the diagram says otherwise" {
  expect read_position(diagram_with(["XO........."])).to_move == :black
  expect read_position(diagram_with(["XXXO......."])).to_move == :white
  expect read_position(diagram_with(["O.........."])).to_move == :black
  expect read_position(diagram_with(["XO........."]) + "White to move.").to_move == :white
  expect read_position("black to play\n" + diagram_with(["XXXO......."])).to_move == :black
}

test "moves may follow a diagram, even the swap" {
  expect read_position(diagram_with(["..X........"]) + "b3") == read_position("c1 b3")
  expect read_position(diagram_with(["..X........"]) + "swap") == read_position("c1 swap")
}

test "numbered moves after a diagram may begin with the swap, and end with a spare number" {
  diagram = diagram_with(["...........", "..X........"])
  expect read_position(diagram + "2. SWAP; 3. F6; 4.") == read_position("c2 swap f6")
}

test "a diagram that doesn't fit the board is refused" {
  empty = diagram_with([])
  expect read_position(diagram_with([".........."])) fails :at_line(1, :wrong_row_length(10))
  expect read_position(diagram_with(["............"])) fails :at_line(1, :wrong_row_length(12))
  expect read_position(diagram_with(["....●......"])) fails :at_line(1, :unknown_mark('●'))
  expect read_position(diagram_with(["11 ..........."])) fails :at_line(1, :wrong_row_number(1))
  expect read_position("...........\n...........") fails :at_line(2, :too_few_rows(2))
  expect read_position(empty + "...........") fails :at_line(12, :too_many_rows)
  expect read_position(empty + "Black to move\nWhite to move") fails :at_line(13, :second_turn_line)
}

test "a drawn position reads back the same" (
  black: List<Cell>,
  white: List<Cell>,
  to_move: Player,
) {
  position = Position(Cells.of(black), Cells.of(white).difference(Cells.of(black)), to_move)
  expect read_position(draw(position)) == position
}

test "damaged input is read or refused, without a panic" (at: u16, new_byte: u8?) {
  var input = "{draw(read_position("f6"))}2. swap 3. k11".into_bytes()
  index = Int(at) % input.size
  if new_byte is some(byte) { input[index] = byte } else { input.truncate(index) }
  _ = read_position(input.utf8_lossy()) catch e {
    expect not e.message().is_empty()
    return
  }
}

test "numbers and commas alone aren't a position" {
  expect read_position(each("1.", ",", "1.\n,")) fails :at_line(1, _)
}

expect read_position("12") fails :at_line(1, :wrong_row_length(0))

test "a diagram in any style has each stone where it was drawn" (seed: u32, to_move: Player) {
  var rng = random.new(seed)
  marks = random_marks(edit rng)
  position = read_position("{write_rows(marks, edit rng).join("\n")}\n{to_move.name} to move")
  expect (marks_of(position), position.to_move) == (marks, to_move)
}

test "a diagram is refused if a row is lost, repeated or the wrong length" (seed: u32) {
  var rng = random.new(seed)
  var rows = write_rows(random_marks(edit rng), edit rng)
  at = rng.below(11)
  match each(0..4) {
    0 => _ = rows.remove(at)
    1 => rows.insert(at, rows[at])
    2 => rows[at] = "x.o.x.o.x."
    else => rows[at] = "x.o.x.o.x.o."
  }

  expect read_position(rows.join("\n")) fails :at_line(_, _)
}

// Returns a row whose first cell has this many characters before it, which may include its number.
fn indented_row(number: Int, indent: Int, cells: [Text], edit rng: random.Rng) -> Text {
  var margin = List.filled_by(indent - 2, _ => one_of(edit rng, [" ", "\t", "\u{a0}"]))
  margin.insert(rng.below(margin.size + 1), one_of(edit rng, ["", "{number}"]).pad_start(2))
  margin.join("") + cells.join(one_of(edit rng, ["", " "]))
}

test "a diagram is refused exactly if six or more rows begin left of the row above" (seed: u32) {
  var rng = random.new(seed), steps = List<Int>()
  left_steps = each(0..=10)
  for at in 0..10 {
    steps.push(if at < left_steps { -1 - rng.below(2) } else { rng.below(4) })
  }

  rng.shuffle(edit steps)

  marks = random_marks(edit rng)
  var lines: List<Text> = ["{" ".repeat(rng.below(40))}a b c d e f g h i j k"]
  for row in 0..11 {
    cells = marks[11 * row..11 * row + 11].map(mark => write_mark(mark, edit rng))
    lines.push(indented_row(row + 1, 22 + steps[..row].sum(), cells, edit rng))
  }

  text = "{lines.join("\n")}\nBlack to move"
  if steps.find_where(step => step < 0) is some(first) and left_steps >= 6 {
    expect blamed_line(text) == first + 3
  } else {
    expect marks_of(read_position(text)) == marks
  }
}

test "a fault in a row is reported ahead of a wrong lean" {
  var rows = List.filled_by(11, row => " ".repeat(10 - row) + ". . . . . . . . . . .")
  rows[8] = "  . . . . . . . . . ."
  expect read_position(rows.join("\n")) fails :at_line(9, :wrong_row_length(10))
}

fn random_cells(count: Size, edit rng: random.Rng) -> List<Text> {
  List.filled_by(count, _ => write_mark(Player.all.get(rng.below(3)), edit rng))
}

// Returns a diagram that has this row at `at`, and on line `at + 2`. Moves may follow it.
fn diagram_around(row: Str, at: Size, edit rng: random.Rng) -> Text {
  var rows = write_rows(random_marks(edit rng), edit rng)
  rows[at] = row
  above = one_of(edit rng, ["", "a b c d e f g h i j k", "White to move"])
  below = one_of(edit rng, ["", "f6", "b2", "1. b2", "1.\nb2"])
  "{above}\n{rows.join("\n")}\n{below}"
}

test "a row of any wrong length is refused for that, on its own line" (seed: u32) {
  var rng = random.new(seed)
  for at in 0..11 {
    for size in 1..=14 {
      if size == 11 { continue }
      row = write_row(at + 1, random_cells(size, edit rng), edit rng)
      expect read_position(diagram_around(row, at, edit rng)) fails Unreadable.at_line(
        at + 2,
        :wrong_row_length(size),
      )
    }
  }
}

test "a row with a wrong mark is refused on its own line" (seed: u32) {
  var rng = random.new(seed)
  for at in 0..11 {
    var cells = random_cells(11, edit rng)
    cells[1 + rng.below(9)] = one_of(edit rng, ["0", "?", "c", "●"])
    row = write_row(at + 1, cells, edit rng)
    expect blamed_line(diagram_around(row, at, edit rng)) == at + 2
  }
}

test "moves that could be a very short row are still read as moves" {
  moves = each("b1\nb2", "1. b1\n2. b2", "1.\nb1\n2.\nb2", "1.B1\n2.B2")
  expect read_position(each("", diagram_with([])) + moves) == read_position("b1 b2")
  expect read_position("...........\n".repeat(10) + moves) fails :at_line(10, :too_few_rows(10))
}

test "a line that could be a move or the row that's due is taken for the row" {
  expect read_position("1...........1\n2.B2\n") fails :at_line(2, :wrong_row_length(2))
}

test "a mistyped move isn't taken for a row" {
  word = each("x1", "b12", "1..b2")
  expect read_position(word) fails Unreadable.at_line(1, :not_a_move(word))
  expect read_position(diagram_with([]) + word) fails Unreadable.at_line(12, :not_a_move(word))
}

test "a move list in any style has each stone where it was played" (seed: u32, has_swap: Bool) {
  var rng = random.new(seed), moves = List<Text>(), marks: Marks = [none; 121]
  cells = random_game(edit rng)
  for at, cell in cells {
    if at == 1 and has_swap {
      // The first stone is played on the mirrored cell, so that the swap moves it to this one.
      moves = [write_move(cell % 11 * 11 + cell / 11, edit rng), "swap"]
      marks[cells[0]] = none
    } else {
      moves.push(write_move(cell, edit rng))
    }

    marks[cell] = Player.all[at % 2]
  }

  diagram = each("", diagram_with([]))
  position = read_position(diagram + write_game(moves, edit rng))
  expect (marks_of(position), position.to_move) == (marks, Player.all[moves.size % 2])
}

test "a move list is refused if any word of it isn't a move" (seed: u32) {
  var rng = random.new(seed)
  var moves = random_moves(edit rng)
  at = rng.below(moves.size)
  moves[at] = each("l1", "a12", "a0", "f", "6", "f6!", "f6e7", "f 6", "pass", "...")
  expect read_position(write_game(moves, edit rng)) fails :at_line(_, _)
}

test "a move list is refused if its numbers show that moves are missing or out of order" {
  record = each(
    "1. f6 2. e7 4. g5 5. h4",
    "1. f6  4. g5\n2. e7  5. h4\n3. c3  6. d4",
    "1. f6 2. e7 3. a1\n\n1. c3 2. d4",
    "24. f6 25. e7",
  )
  expect read_position(record) fails :at_line(_, _)
}

// Returns a game's entries, such as "2. g5 h4", each with a number and that many of the moves.
fn numbered_entries(moves: [Text], moves_each: Int, first_number: Int) -> List<Text> {
  var entries = List<Text>()
  for group in moves.chunks(moves_each) {
    entries.push("{first_number + entries.size}. {group.join(" ")}")
  }

  entries
}

test "numbers may count moves or pairs, and start anywhere after a diagram" (seed: u32, first: u8) {
  var rng = random.new(seed)
  moves = random_moves(edit rng)
  (diagram, first_number) = if each(false, true) {
    (draw(Position.opening()), Int(first))
  } else {
    ("", 1)
  }

  entries = numbered_entries(moves, each(1, 2), first_number)
  expect read_position(diagram + entries.join("\n")) == read_position(moves.join(" "))
}

// Returns the number that each way of counting gives the first four moves, written out in full.
// `after` is the side to move in the diagram, if there is one.
fn right_numberings(after: Player?) -> List<List<Text>> {
  var numberings = List<List<Text>>()
  for n in -3..=3 {
    if after is none and n != 1 { continue }
    numberings.push(["{n}.", "{n + 1}.", "{n + 2}.", "{n + 3}."])
    numberings.push(["{n}.", "{n}...", "{n + 1}.", "{n + 1}..."])

    // A first pair that has only one move can be numbered if that move is White's.
    rest: List<Text> = ["{n + 1}.", "{n + 1}...", "{n + 2}."]
    if after == :black { numberings.push([""] + rest) }
    if after == :white { numberings += [["{n}."] + rest, ["{n}..."] + rest] }
  }

  numberings
}

fn write_number(number: Str, edit rng: random.Rng) -> Text {
  digits = number.strip_suffix("...") else return number + one_of(edit rng, ["", " ", "\n"])
  digits + one_of(edit rng, ["...", ". ...", ".\n..."]) + one_of(edit rng, ["", " ", "\n"])
}

test "a record is read exactly when its numbers all come from one way of counting" {
  after = each(none, Player.black, Player.white)
  diagram = after.map(player => "{diagram_with(["..X........"])}{player.name} to move\n") else ""
  moves = ["b2", "e7", "g5", "h4"]
  position = read_position(diagram + moves.join(" "))
  numberings = right_numberings(after)
  choices = ["", "1.", "1...", "2.", "2...", "3.", "3..."]
  var rng = random.new(1)
  for choice in 0..choices.size.pow(moves.size) {
    var text = copy diagram, fitting = copy numberings
    for at, move in moves {
      number = choices[choice / choices.size.pow(at) % choices.size]
      text.add("{write_number(number, edit rng)}{move} ")
      fitting.retain(numbering => number.is_empty() or numbering[at] == number)
    }

    if fitting.is_empty() {
      expect blamed_line(text) is some(line) and line > diagram.count("\n")
    } else {
      expect read_position(text) == position
    }
  }
}

test "with Black to move, pairs may start with White's move only if Black's has no number" {
  diagram = draw(read_position("c2 f6"))
  expect read_position(diagram + "e7 9. g5 h4 10. i3") == read_position("c2 f6 e7 g5 h4 i3")
  expect read_position(diagram + "8. e7\n9. g5 h4\n10. i3") fails :at_line(
    16,
    :wrong_move_number(10),
  )
}

test "dots that end a record are blamed on their number's line" {
  expect read_position("1. f6\n1.\n...\n") fails :at_line(2, :misplaced_dots(1))
}

test "a wrong number is blamed on its own line" {
  expect blamed_line(each("f6\n3.\ne7", "f6\n2...\ne7", "f6\n2.\n...\ne7", "f6\n1...\n\n#")) == 2
  expect blamed_line("f6\n1.\n...l1") == 3
}

test "dots are refused unless they follow a number, and come before a move" {
  dots = each("...", "1..", "1....", "1 ...", "1. ..", "1... ...", "1. ... ...")
  expect read_position("f6 {dots} e7") fails :at_line(1, _)
  expect read_position(each("f6 1...", "f6 1. ...")) fails :at_line(1, _)
}

test "a numbered game is refused if any of its entries are lost or moved" (seed: u32) {
  var rng = random.new(seed)
  moves = random_moves(edit rng)
  moves_each = each(1, 2)
  entries = numbered_entries(moves, moves_each, 1)
  var pasted = copy entries
  (a, b) = (rng.below(entries.size), rng.below(entries.size))
  match each(0..4) {
    0 => pasted.remove_range(min(a, b), max(a, b))
    1 => pasted.swap(a, b)
    2 => rng.shuffle(edit pasted)
    else => pasted = pasted[a..] + pasted[..a]
  }

  // "1. f6 e7 3. g5" may have lost its second pair, but it's also a whole game, numbered by moves.
  is_another_whole_game =
    moves_each == 2 and entries.size == 3 and pasted == [entries[0], entries[2]]
  if pasted == entries or is_another_whole_game { return }
  expect read_position(pasted.join("\n")) fails :at_line(_, _)
}

test "a comment ends at a carriage return" {
  expect read_position("f6 # the center\re7\rg5\r") == read_position("f6 e7 g5")
}

test "every kind of line break reads the same, and counts as one line" (seed: u32) {
  var rng = random.new(seed), lines: List<Text> = ["# Round 1"]
  if each(false, true) {
    lines += write_rows(random_marks(edit rng), edit rng)
  } else {
    lines += random_moves(edit rng)
  }

  for edit line in lines { line.add(one_of(edit rng, ["", " # k11"])) }

  // These are all the breaks that Unicode has.
  ending = each("\n", "\r\n", "\r", "\u{b}", "\u{c}", "\u{85}", "\u{2028}", "\u{2029}")
  text = lines.join(ending)
  expect read_position(text) == read_position(lines.join("\n"))
  expect read_position("{text}{ending}l1") fails Unreadable.at_line(
    lines.size + 1,
    :not_a_move("l1"),
  )
}

test "the first move's number may be on a line of its own" {
  expect read_position("1.\nf6\n2.\ne7") == read_position("f6 e7")
}

test "the position before a move is that of the record cut short there" (seed: u32) {
  var rng = random.new(seed)
  var moves = random_moves(edit rng)

  // The long diagonal is its own mirror, so no later stone can be where the swap puts this one.
  moves.retain(move => move.lower_ascii() != "f6")
  moves.insert(0, each("f6", "f6 swap", "f6 swap-sides"))
  words = "{moves.join(" ")} resign".words().map(word => "{word}")
  empty_board = draw(Position.opening())
  record = read_record(each("", empty_board) + write_game(words, edit rng))
  for played in 0..words.size {
    expect record.position_before(played + 1)
      == read_position(empty_board + words[..played].join(" "))
  }

  for number in [Int.min_value(), -1, 0, words.size + 1, Int.max_value()] {
    expect record.position_before(number) is none
  }
}
