import ./grid { cell_at, column_of, next_to, row_of }

test "a cell's neighbors are the six around it that are on the board" {
  cell: Cell = each(0..cell_count)
  var expected = List<Cell>()
  for (down, across) in [(-1, 0), (-1, 1), (0, -1), (0, 1), (1, -1), (1, 0)] {
    (row, column) = (row_of(cell) + down, column_of(cell) + across)
    if 0 <= row < 11 and 0 <= column < 11 { expected.push(cell_at(row, column)) }
  }

  expect Cells.only(cell).neighbors().list() == expected
}

test "a shift moves a cell to the next one in its direction, or drops it" {
  cell: Cell = each(0..cell_count)
  for direction in Direction.all {
    expect Cells.only(cell).shifted(direction).first() == next_to(cell, direction)
  }
}

test "the side edges don't touch each other" {
  expect not Cells.along(:right).neighbors().overlaps(Cells.along(:left))
  expect not Cells.along(:left).neighbors().overlaps(Cells.along(:right))
}

test "a set lists each of its cells once, in reading order" (cells: List<Cell>) {
  var set = Cells.empty(), expected = cells.sorted()
  for cell in cells { set = set.plus(cell) }
  expected.dedup()
  expect set.list() == expected
  expect set.size() == expected.size
}

test "the best cell has the highest score, and is the first of any that tie" {
  var scores = [0; cell_count]
  (scores[5], scores[70], scores[120]) = (9, 4, 4)
  expect Cells.of([0, 70, 120]).best_by(scores) == 70
  expect Cells.empty().best_by(scores) is none
}

expect Cells.all().size() == 121
expect Cells.all().neighbors() == Cells.all()
expect Cells.along(:bottom).list() == [110, 111, 112, 113, 114, 115, 116, 117, 118, 119, 120]
expect Cells.along(:right).list() == [10, 21, 32, 43, 54, 65, 76, 87, 98, 109, 120]
