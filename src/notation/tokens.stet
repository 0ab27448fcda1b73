// Splits a move list into numbers and moves, one at a time. A word such as "12.f6" has one of each.

import ./lines { Line }
import ./names { parse_cell }
import ./problems { Problem }
import ./record { Move }

internal data Token { line: Int, kind: TokenKind }

internal type TokenKind =
  | number(Int, has_dots: Bool)  // "12.", or with dots "12..."
  | bad_dots(Problem)
  | move(Move)
  | bad_move(word: Str)

internal type Tokens {
  // The word that's being read, its line number, and the part of it that's in no token yet.
  word: Str = "",
  line: Int = 0,
  unread: Str = "",
  // The next word begins at `next_start` in the first of these lines. At the end there are none.
  lines: [Line],
  next_start: Size = 0,
}

const separators = ascii_set(" \t,;")

internal fn Tokens.new(lines: [Line]) -> Tokens {
  var tokens = Tokens { lines }
  tokens.skip_separators()
  tokens
}

pub Tokens is Iterator {
  fn next(edit self) -> Token? {
    if @unread.is_empty() {
      if @lines.is_empty() { return none }
      @start_next_word()
      line = @line
      if @read_number() is some(kind) { return Token { line, kind } }
    }

    name = replace(edit @unread, "")
    move = parse_move(name) else return Token { line: @line, kind: :bad_move(@word) }
    Token { line: @line, kind: :move(move) }
  }
}

// Reads any number or dots that begin the word. Dots need a number before them, and can't end the
// move list.
fn Tokens.read_number(edit self) -> TokenKind? {
  if @word.strip_prefix("...") is some(rest) {
    @unread = rest
    return :bad_dots(:not_a_move(@word))
  }

  (digits, some(after_number)) = @word.cut('.') else return none
  number = try digits.parse_digits(10)
  @unread = after_number
  if after_number.starts_with("..") {
    @unread = after_number.trim_prefix("..")
  } else if after_number.is_empty() and @upcoming().starts_with("...") {
    // The dots of "12. ..." belong to the number, even across a line break.
    @start_next_word()
    @unread = @word.trim_prefix("...")
  } else {
    return :number(number, false)
  }

  is_last = @unread.is_empty() and @lines.is_empty()
  if is_last { :bad_dots(:misplaced_dots(number)) } else { :number(number, true) }
}

// Returns the text from the next word to the end of its line.
fn Tokens.upcoming(self) -> Str {
  if @lines.is_empty() { "" } else { @lines[0].text[@next_start..] }
}

fn Tokens.start_next_word(edit self) {
  text = @upcoming()
  @word = text[..text.bytes.find_in(separators) else text.size]
  (@line, @unread) = (@lines[0].number, @word)
  @next_start += @word.size
  @skip_separators()
}

fn Tokens.skip_separators(edit self) {
  while @lines.first() is some(line) {
    @next_start = line.text.skip(@next_start, separators)
    if @next_start < line.text.size { return }
    (@lines, @next_start) = (@lines[1..], 0)
  }
}

fn parse_move(word: Str) -> Move? {
  match word.lower_ascii()[..] {
    "swap" | "swap-pieces" => :swap_pieces
    "swap-sides" => :swap_sides
    "resign" => :resign
    else => :stone(try parse_cell(word))
  }
}
