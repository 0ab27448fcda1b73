import random
import geometry/grid { Player }
import ./names { cell_names }
import ./reading { marks_of, read_position }
import ./writing { Marks, diagram_with, random_game, random_moves, write_game, write_move }

// Returns Black's stones, White's stones and the side to move.
fn replay(line: Str) -> Text {
  var game = Replay.from_opening()
  game.play_lines([Line { number: 1, indent: 0, text: line }]) catch :at_line(_, problem) {
    fail problem
  }

  black = cell_names(game.position.stones(:black).list())
  white = cell_names(game.position.stones(:white).list())
  "{black} / {white} / {game.position.to_move.name}"
}

const black_wins = "a1 k1 a2 k2 a3 k3 a4 k4 a5 k5 a6 k6 a7 k7 a8 k8 a9 k9 a10 k10 a11"

test "the players take turns, and Black begins" {
  expect replay("f6 e7 a1") == "a1 f6 / e7 / white"
  expect replay("1. F6, 2.e7;\t3. a1 resign") == "a1 f6 / e7 / white"
}

test "a swap takes over the opening stone, and mirrors it" {
  expect replay("c2 swap") == " / b3 / black"
  expect replay("c2 Swap-Pieces c2") == "c2 / b3 / white"
  expect replay("c2 swap b3") fails :occupied(23)
}

test "swapping sides leaves the board alone" {
  expect replay("c2 swap-sides f6") == "c2 / f6 / black"
}

test "a swap is only allowed as the second move" {
  line = each("swap", "a1 b1 swap", "a1 b1 c1 swap", "a1 swap swap", "a1 swap-sides swap")
  expect replay(line) fails :misplaced_swap
}

test "the numbers have to keep to one way of counting, in which the swap is a move" {
  expect replay("1. c2 swap 2. f6 e7 3.") == replay("1. c2 2. swap f6 4. e7")
  expect replay("1. f6 e7 2. g5 3. h4") fails :wrong_move_number(3)
  expect replay("1. f6 2. 3. e7") fails :wrong_move_number(3)
  expect replay("f6 {Int.max_value()}. e7") fails :wrong_move_number(_)
}

test "a move that can't be played is refused" {
  expect replay("f6 f6") fails :occupied(60)
  expect replay("f6 l1") fails :not_a_move("l1")
  expect replay("f1 0") fails :not_a_move("0")
  expect replay("f6.e7") fails :not_a_move("f6.e7")
  expect replay("f6 resign e7") fails :already_resigned
  expect replay("{black_wins} k11") fails :already_won(:black)
  expect replay("{black_wins} resign") == replay(black_wins)
}

test "a move list in any style has each stone where it was played" (seed: u32, has_swap: Bool) {
  var rng = random.new(seed), moves = List<Text>(), marks: Marks = [none; 121]
  cells = random_game(edit rng)
  for at, cell in cells {
    if at == 1 and has_swap {
      // The first stone is played on the mirrored cell, so that the swap moves it to this one.
      moves = [write_move(cell % 11 * 11 + cell / 11, edit rng), "swap"]
      marks[cells[0]] = none
    } else {
      moves.push(write_move(cell, edit rng))
    }

    marks[cell] = Player.all[at % 2]
  }

  diagram = each("", diagram_with([]))
  position = read_position(diagram + write_game(moves, edit rng))
  expect (marks_of(position), position.to_move) == (marks, Player.all[moves.size % 2])
}

test "a move list is refused if any word of it isn't a move" (seed: u32) {
  var rng = random.new(seed)
  var moves = random_moves(edit rng)
  at = rng.below(moves.size)
  moves[at] = each("l1", "a12", "a0", "f", "6", "f6!", "f6e7", "f 6", "pass", "...")
  expect read_position(write_game(moves, edit rng)) fails :at_line(_, _)
}
