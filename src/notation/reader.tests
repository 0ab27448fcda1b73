test "a move list may have several lines, and comments" {
  expect read_position("\u{feff}# Round 1\r\nf6 # the center\r\n\r\ne7") == read_position("f6 e7")
}

expect read_position(" \n# nothing\n") fails :no_position
expect read_position("f6\n\nf6") fails :at_line(3, :occupied(60))
