import random
import ./reading { read_position }
import ./writing { one_of, random_marks, random_moves, write_rows }
import ./problems { Unreadable }

test "a move list may have several lines, and comments" {
  expect read_position("\u{feff}# Round 1\r\nf6 # the center\r\n\r\ne7") == read_position("f6 e7")
}

test "a comment ends at a carriage return" {
  expect read_position("f6 # the center\re7\rg5\r") == read_position("f6 e7 g5")
}

test "every kind of line break reads the same, and counts as one line" (seed: u32) {
  var rng = random.new(seed), lines: List<Text> = ["# Round 1"]
  if each(false, true) {
    lines += write_rows(random_marks(edit rng), edit rng)
  } else {
    lines += random_moves(edit rng)
  }

  for edit line in lines { line.add(one_of(edit rng, ["", " # k11"])) }

  // These are all the breaks that Unicode has.
  ending = each("\n", "\r\n", "\r", "\u{b}", "\u{c}", "\u{85}", "\u{2028}", "\u{2029}")
  text = lines.join(ending)
  expect read_position(text) == read_position(lines.join("\n"))
  expect read_position("{text}{ending}l1") fails Unreadable.at_line(
    lines.size + 1,
    :not_a_move("l1"),
  )
}
