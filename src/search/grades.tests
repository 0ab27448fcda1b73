import ./model { Model, small_position }

// Grades every empty cell by playing the game out.
fn model_grades(position: Position, depth: Depth) -> Map<Cell, Grade> {
  mover = position.to_move
  var winning = Model(position, mover), losing = Model(position, mover.opponent)
  var grades = Map<Cell, Grade>()
  for cell in position.empty_cells().list() {
    to_win = winning.moves_to_win_after(cell, mover)
    to_lose = losing.moves_to_win_after(cell, mover)
    grades[cell] = if to_win <= depth {
      :wins(to_win)
    } else if to_lose <= depth {
      :loses(to_lose)
    } else {
      :undecided
    }
  }

  grades
}

fn model_best(grades: Map<Cell, Grade>) -> Best {
  best_first: List<Grade> = List.filled_by(9, i => Grade.wins(1 + i))
    + [Grade.undecided]
    + List.filled_by(9, i => Grade.loses(9 - i))
  grade = best_first.first_where(each_grade => grades.values().has(each_grade))
    else panic("an unfinished game has an empty cell")
  var cells = Cells.empty()
  for cell, found in grades {
    if found == grade { cells = cells.plus(cell) }
  }

  Best { grade, cells }
}

test "each stone has the model's grade, and is bettered unless it's one of the best" (
  seed: u32,
  depth: Depth,
) {
  position = small_position(seed)
  grades = model_grades(position, depth)
  best = model_best(grades)
  var search = CombinedSearch()
  for cell, grade in grades {
    expect grade_stone(edit search, position, cell, depth) == grade
    expect better_than(edit search, position, grade, depth)
      == (if best.cells.has(cell) { none } else { best })
  }

  expect quickest_wins(edit search, position, depth)
    == (if best.grade is :wins(_) { best } else { none })
}
