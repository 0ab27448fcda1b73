import ./reading { read_position }

test "dots are refused unless they follow a number, and come before a move" {
  dots = each("...", "1..", "1....", "1 ...", "1. ..", "1... ...", "1. ... ...")
  expect read_position("f6 {dots} e7") fails :at_line(1, _)
  expect read_position(each("f6 1...", "f6 1. ...")) fails :at_line(1, _)
}

test "dots that end a record are blamed on their number's line" {
  expect read_position("1. f6\n1.\n...\n") fails :at_line(2, :misplaced_dots(1))
}
