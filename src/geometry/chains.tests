import random
import ./grid { cell_at, cell_count }

test "a column wins for Black alone, and a row for White alone" {
  line: Int = each(0..11)
  column = List.filled_by(11, i => cell_at(i, line))
  row = List.filled_by(11, i => cell_at(line, i))
  expect winning_chain(Cells.of(column), :black) == column
  expect winning_chain(Cells.of(column), :white) == none
  expect winning_chain(Cells.of(row), :white) == row
  expect winning_chain(Cells.of(row), :black) == none
}

test "the short diagonal is a chain, and the long one isn't" {
  player = each(Player.all)
  expect winning_chain(Cells.of(List.filled_by(11, i => cell_at(i, 10 - i))), player) is not none
  expect winning_chain(Cells.of(List.filled_by(11, i => cell_at(i, i))), player) is none
}

test "the two side columns aren't joined around the back of the board" {
  expect winning_chain(Cells.along(:left).union(Cells.along(:right)), :white) == none
}

test "a chain may wind over the whole board" {
  var stones = Cells.empty()
  for cell in 0..cell_count {
    (row, column) = (cell / 11, cell % 11)
    if row % 2 == 0 or column == (if row % 4 == 1 { 10 } else { 0 }) { stones = stones.plus(cell) }
  }

  expect flood(Cells.only(0), stones) == stones
  expect winning_chain(stones, :black)?.size == 47
}

// Hex has no draws, and no board on which both players have won.
test "exactly one player has won a full board, and the flood agrees" (seed: u32) {
  var rng = random.new(seed), black = Cells.empty()
  for cell in 0..cell_count {
    if rng.below(2) == 0 { black = black.plus(cell) }
  }

  has_black_won = winning_chain(black, :black) is not none
  expect has_black_won == (winning_chain(Cells.all().difference(black), :white) is none)
  expect has_black_won == flood(Cells.along(:top), black).overlaps(Cells.along(:bottom))
  expect has_black_won == connects(black, :black)
  expect has_black_won != connects(Cells.all().difference(black), :white)
}
