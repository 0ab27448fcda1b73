import ./reading { read_position }
import ./writing { diagram_with }
import ./problems { Unreadable }

test "moves may follow a diagram, even the swap" {
  expect read_position(diagram_with(["..X........"]) + "b3") == read_position("c1 b3")
  expect read_position(diagram_with(["..X........"]) + "swap") == read_position("c1 swap")
}

test "numbered moves after a diagram may begin with the swap, and end with a spare number" {
  diagram = diagram_with(["...........", "..X........"])
  expect read_position(diagram + "2. SWAP; 3. F6; 4.") == read_position("c2 swap f6")
}

test "the first move's number may be on a line of its own" {
  expect read_position("1.\nf6\n2.\ne7") == read_position("f6 e7")
}

test "moves that could be a very short row are still read as moves" {
  moves = each("b1\nb2", "1. b1\n2. b2", "1.\nb1\n2.\nb2", "1.B1\n2.B2")
  expect read_position(each("", diagram_with([])) + moves) == read_position("b1 b2")
  expect read_position("...........\n".repeat(10) + moves) fails :at_line(10, :too_few_rows(10))
}

test "a line that could be a move or the row that's due is taken for the row" {
  expect read_position("1...........1\n2.B2\n") fails :at_line(2, :wrong_row_length(2))
}

test "a mistyped move isn't taken for a row" {
  word = each("x1", "b12", "1..b2")
  expect read_position(word) fails Unreadable.at_line(1, :not_a_move(word))
  expect read_position(diagram_with([]) + word) fails Unreadable.at_line(12, :not_a_move(word))
}

test "numbers and commas alone aren't a position" {
  expect read_position(each("1.", ",", "1.\n,")) fails :at_line(1, _)
}

expect read_position("12") fails :at_line(1, :wrong_row_length(0))
