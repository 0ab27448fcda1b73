// Move lists, such as "1. f6 2. swap 3. e7".

import geometry/positions { Position }
import ./lines { Line }
import ./names { parse_cell }
import ./numbering { Numbering }
import ./problems { Problem, Unreadable }
import ./record { Move, Turn }

// A game that's being replayed from its record.
internal type Replay {
  pub readonly position: Position,
  pub readonly turns: List<Turn> = [],
  numbering: Numbering,
  has_swapped: Bool = false,
  has_resigned: Bool = false,
}

// A word such as "12.f6", "12...f6", "12." or "f6", in its parts. The name may be empty.
internal data Word { line: Int, text: Str, number: Int?, has_dots: Bool, name: Str }

const separators = ascii_set(" \t,;")

// Tells a line of moves, even a mistyped one, from a line of a diagram.
internal fn looks_like_moves(line: Line) -> Bool {
  for at in 1..line.text.size {
    if line.text[at - 1].is_letter() and line.text[at].is_digit() { return true }
  }

  split_words([line]).any(word => parse_move(word.name) is not none)
}

// Returns true if the line's first word, apart from any numbers, is a move.
internal fn begins_with_a_move(line: Line) -> Bool {
  words = split_words([line])
  first = words.first_where(word => not word.name.is_empty()) else return false
  parse_move(first.name) is not none
}

// Returns true if the line has nothing but move numbers and separators.
internal fn is_only_numbering(line: Line) -> Bool {
  split_words([line]).all(word => word.name.is_empty())
}

internal fn Replay.from_opening() -> Replay {
  Replay { position: Position.opening(), numbering: Numbering.from_opening() }
}

internal fn Replay.from_diagram(position: Position) -> Replay {
  Replay { position, numbering: Numbering.from_diagram(position.to_move) }
}

// Plays each move of a move list.
internal fn Replay.play_lines(edit self, lines: [Line]) {
  words = split_words(lines)
  for word in words {
    @play_word(word) catch problem { fail Unreadable.at_line(word.line, problem) }
  }

  last = words.last_where(word => word.number is not none or not word.name.is_empty()) else return
  if last.has_dots and last.name.is_empty() and last.number is some(number) {
    fail Unreadable.at_line(last.line, :misplaced_dots(number))
  }
}

fn Replay.play_word(edit self, word: Word) {
  if word.number is some(number) {
    @numbering.add_number(number, word.has_dots)
  } else if word.has_dots {
    fail Problem.not_a_move(word.text)
  }

  if word.name.is_empty() { return }
  @play(parse_move(word.name) else fail Problem.not_a_move(word.text))
  @numbering.add_move()
}

// Nothing may follow a resignation, and only a resignation may follow a win.
spec fn Replay.allows(self, move: Move) -> Bool {
  is_open = not @position.is_over()
  not @has_resigned and match move {
    :stone(cell) => is_open and @position.empty_cells().has(cell)
    :swap_pieces | :swap_sides => is_open and @position.is_second_move() and not @has_swapped
    :resign => true
  }
}

fn Replay.play(edit self, move: Move) {
  claim succeeds == (old self).allows(move)
  claim if succeeds { @turns == old @turns + [Turn(old @position, move)] }

  claim if succeeds {
    match move {
      :stone(cell) => self
        == Replay { ..old self, turns: @turns, position: (old @position).after(cell) }
      :swap_pieces =>
        @position == (old @position).after_swap() and @has_swapped and not @has_resigned
      :swap_sides => self == Replay { ..old self, turns: @turns, has_swapped: true }
      :resign => self == Replay { ..old self, turns: @turns, has_resigned: true }
    }
  }

  if @has_resigned { fail Problem.already_resigned }
  if move != :resign and @position.victory() is some(victory) {
    fail Problem.already_won(victory.winner)
  }

  before = @position
  match move {
    :stone(cell) => {
      if not @position.empty_cells().has(cell) { fail Problem.occupied(cell) }
      @position = @position.after(cell)
    }
    :swap_pieces | :swap_sides => {
      swapped = @position.after_swap() else fail Problem.misplaced_swap
      if @has_swapped { fail Problem.misplaced_swap }
      @has_swapped = true

      // If it's the players who change sides, the board stays as it is, with White to move.
      if move == :swap_pieces { @position = swapped }
    }
    :resign => @has_resigned = true
  }

  @turns.push(Turn(before, move))
}

fn split_words(lines: [Line]) -> List<Word> {
  var words = List<Word>()
  for line in lines {
    for text in line.text.split_in(separators) {
      if text.is_empty() { continue }
      var word = parse_word(text, line.number)

      // The dots of "12. ..." belong to the number, even across a line break.
      if word.has_dots and word.number is none and edit words.last() is some(previous) {
        if previous.number is not none and not previous.has_dots and previous.name.is_empty() {
          (previous.has_dots, word.has_dots) = (true, false)
        }
      }

      words.push(word)
    }
  }

  words
}

fn parse_word(text: Str, line: Int) -> Word {
  (digits, after_dot) = text.cut('.')
  number: Int? = digits.parse_digits(10)
  if after_dot is some(rest) and (number is not none or digits.is_empty()) {
    if rest.strip_prefix("..") is some(name) {
      return Word { line, text, number, has_dots: true, name }
    }

    if number is not none {
      return Word { line, text, number, has_dots: false, name: rest }
    }
  }

  Word { line, text, number: none, has_dots: false, name: text }
}

fn parse_move(word: Str) -> Move? {
  match word.lower_ascii()[..] {
    "swap" | "swap-pieces" => :swap_pieces
    "swap-sides" => :swap_sides
    "resign" => :resign
    else => :stone(try parse_cell(word))
  }
}
