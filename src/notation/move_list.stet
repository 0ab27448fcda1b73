// Move lists, such as "1. f6 2. swap 3. e7".

import geometry/positions { Position }
import ./names { parse_cell }
import ./numbering { Numbering }
import ./problems { Problem }
import ./record { Move, Turn }

// A game that's being replayed from its record.
internal type Game {
  pub readonly position: Position,
  pub readonly turns: List<Turn> = [],
  numbering: Numbering,
  has_swapped: Bool = false,
  has_resigned: Bool = false,
}

const separators = ascii_set(" \t,;")

// Tells a line of moves, even a mistyped one, from a line of a diagram.
internal fn looks_like_moves(line: Str) -> Bool {
  for at in 1..line.size {
    if line[at - 1].is_letter() and line[at].is_digit() { return true }
  }

  line.split_in(separators).any(word => parse_move(split_move_number(word).1) is not none)
}

// Returns true if the line's first word, apart from any numbers, is a move.
internal fn begins_with_a_move(line: Str) -> Bool {
  for word in line.split_in(separators) {
    (_, name) = split_move_number(word)
    if not name.is_empty() { return parse_move(name) is not none }
  }

  false
}

// Returns true if the line has nothing but move numbers and separators.
internal fn is_only_numbering(line: Str) -> Bool {
  line.split_in(separators).all(word => split_move_number(word).1.is_empty())
}

internal fn Game.from_opening() -> Game {
  Game { position: Position.opening(), numbering: Numbering(1) }
}

// A diagram may be from any point in a game, so the numbers after it may start anywhere.
internal fn Game.from_diagram(position: Position) -> Game {
  Game { position, numbering: Numbering(none) }
}

// Plays each move on a line of a move list.
internal fn Game.play_line(edit self, line: Str) {
  for word in line.split_in(separators) {
    (number, name) = split_move_number(word)
    if number is some(stated) { @numbering.add_number(stated) }
    if name.is_empty() { continue }
    @play(parse_move(name) else fail Problem.not_a_move(word))
    @numbering.add_move()
  }
}

// Nothing may follow a resignation, and only a resignation may follow a win.
spec fn Game.allows(self, move: Move) -> Bool {
  is_open = not @position.is_over()
  not @has_resigned and match move {
    :stone(cell) => is_open and @position.empty_cells().has(cell)
    :swap_pieces | :swap_sides => is_open and @position.is_second_move() and not @has_swapped
    :resign => true
  }
}

fn Game.play(edit self, move: Move) {
  claim succeeds == (old self).allows(move)
  claim if succeeds { @turns == old @turns + [Turn(old @position, move)] }

  claim if succeeds {
    match move {
      :stone(cell) => self
        == Game { ..old self, turns: @turns, position: (old @position).after(cell) }
      :swap_pieces =>
        @position == (old @position).after_swap() and @has_swapped and not @has_resigned
      :swap_sides => self == Game { ..old self, turns: @turns, has_swapped: true }
      :resign => self == Game { ..old self, turns: @turns, has_resigned: true }
    }
  }

  if @has_resigned { fail Problem.already_resigned }
  if move != :resign and @position.victory() is some(victory) {
    fail Problem.already_won(victory.winner)
  }

  before = @position
  match move {
    :stone(cell) => {
      if not @position.empty_cells().has(cell) { fail Problem.occupied(cell) }
      @position = @position.after(cell)
    }
    :swap_pieces | :swap_sides => {
      swapped = @position.after_swap() else fail Problem.misplaced_swap
      if @has_swapped { fail Problem.misplaced_swap }
      @has_swapped = true

      // If it's the players who change sides, the board stays as it is, with White to move.
      if move == :swap_pieces { @position = swapped }
    }
    :resign => @has_resigned = true
  }

  @turns.push(Turn(before, move))
}

// Splits the 12 from "12.f6", or from "12." alone.
fn split_move_number(word: Str) -> (Int?, Str) {
  (digits, some(rest)) = word.cut('.') else return (none, word)
  number = digits.parse_digits(10) else return (none, word)
  (number, rest)
}

fn parse_move(word: Str) -> Move? {
  match word.lower_ascii()[..] {
    "swap" | "swap-pieces" => :swap_pieces
    "swap-sides" => :swap_sides
    "resign" => :resign
    else => :stone(try parse_cell(word))
  }
}
