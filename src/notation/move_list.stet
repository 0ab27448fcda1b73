// Move lists, such as "1. f6 2. swap 3. e7".

import geometry/positions { Position }
import ./lines { Line }
import ./numbering { Numbering }
import ./problems { Problem, Unreadable }
import ./record { Move, Turn }
import ./tokens { TokenKind, Tokens }

// A game that's being replayed from its record.
internal type Replay {
  pub readonly position: Position,
  pub readonly turns: List<Turn> = [],
  numbering: Numbering,
  has_swapped: Bool = false,
  has_resigned: Bool = false,
}

internal fn Replay.from_opening() -> Replay {
  Replay { position: Position.opening(), numbering: Numbering.from_opening() }
}

internal fn Replay.from_diagram(position: Position) -> Replay {
  Replay { position, numbering: Numbering.from_diagram(position.to_move) }
}

// Plays each move of a move list.
internal fn Replay.play_lines(edit self, lines: [Line]) {
  for token in Tokens(lines) {
    @play_token(token.kind) catch problem { fail Unreadable.at_line(token.line, problem) }
  }
}

fn Replay.play_token(edit self, kind: TokenKind) {
  match kind {
    :number(number, has_dots) => @numbering.add_number(number, has_dots)
    :bad_dots(problem) => fail problem
    :move(move) => {
      @play(move)
      @numbering.add_move()
    }
    :bad_move(word) => fail Problem.not_a_move(word)
  }
}

// Nothing may follow a resignation, and only a resignation may follow a win.
spec fn Replay.allows(self, move: Move) -> Bool {
  is_open = not @position.is_over()
  not @has_resigned and match move {
    :stone(cell) => is_open and @position.empty_cells().has(cell)
    :swap_pieces | :swap_sides => is_open and @position.is_second_move() and not @has_swapped
    :resign => true
  }
}

fn Replay.play(edit self, move: Move) {
  claim succeeds == (old self).allows(move)
  claim if succeeds { @turns == old @turns + [Turn(old @position, move)] }

  claim if succeeds {
    match move {
      :stone(cell) => self
        == Replay { ..old self, turns: @turns, position: (old @position).after(cell) }
      :swap_pieces =>
        @position == (old @position).after_swap() and @has_swapped and not @has_resigned
      :swap_sides => self == Replay { ..old self, turns: @turns, has_swapped: true }
      :resign => self == Replay { ..old self, turns: @turns, has_resigned: true }
    }
  }

  if @has_resigned { fail Problem.already_resigned }
  if move != :resign and @position.victory() is some(victory) {
    fail Problem.already_won(victory.winner)
  }

  before = @position
  match move {
    :stone(cell) => {
      if not @position.empty_cells().has(cell) { fail Problem.occupied(cell) }
      @position = @position.after(cell)
    }
    :swap_pieces | :swap_sides => {
      swapped = @position.after_swap() else fail Problem.misplaced_swap
      if @has_swapped { fail Problem.misplaced_swap }
      @has_swapped = true

      // If it's the players who change sides, the board stays as it is, with White to move.
      if move == :swap_pieces { @position = swapped }
    }
    :resign => @has_resigned = true
  }

  @turns.push(Turn(before, move))
}
