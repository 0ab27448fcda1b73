import ./names { cell_names }

// Returns Black's stones, White's stones and the side to move.
fn replay(line: Str) -> Text {
  var game = Replay.from_opening()
  game.play_lines([Line { number: 1, indent: 0, text: line }]) catch :at_line(_, problem) {
    fail problem
  }

  black = cell_names(game.position.stones(:black).list())
  white = cell_names(game.position.stones(:white).list())
  "{black} / {white} / {game.position.to_move.name}"
}

const black_wins = "a1 k1 a2 k2 a3 k3 a4 k4 a5 k5 a6 k6 a7 k7 a8 k8 a9 k9 a10 k10 a11"

test "the players take turns, and Black begins" {
  expect replay("f6 e7 a1") == "a1 f6 / e7 / white"
  expect replay("1. F6, 2.e7;\t3. a1 resign") == "a1 f6 / e7 / white"
}

test "a swap takes over the opening stone, and mirrors it" {
  expect replay("c2 swap") == " / b3 / black"
  expect replay("c2 Swap-Pieces c2") == "c2 / b3 / white"
  expect replay("c2 swap b3") fails :occupied(23)
}

test "swapping sides leaves the board alone" {
  expect replay("c2 swap-sides f6") == "c2 / f6 / black"
}

test "a swap is only allowed as the second move" {
  line = each("swap", "a1 b1 swap", "a1 b1 c1 swap", "a1 swap swap", "a1 swap-sides swap")
  expect replay(line) fails :misplaced_swap
}

test "the numbers have to keep to one way of counting, in which the swap is a move" {
  expect replay("1. c2 swap 2. f6 e7 3.") == replay("1. c2 2. swap f6 4. e7")
  expect replay("1. f6 e7 2. g5 3. h4") fails :wrong_move_number(3)
  expect replay("1. f6 2. 3. e7") fails :wrong_move_number(3)
  expect replay("f6 {Int.max_value()}. e7") fails :wrong_move_number(_)
}

test "a move that can't be played is refused" {
  expect replay("f6 f6") fails :occupied(60)
  expect replay("f6 l1") fails :not_a_move("l1")
  expect replay("f1 0") fails :not_a_move("0")
  expect replay("f6.e7") fails :not_a_move("f6.e7")
  expect replay("f6 resign e7") fails :already_resigned
  expect replay("{black_wins} k11") fails :already_won(:black)
  expect replay("{black_wins} resign") == replay(black_wins)
}
