// Why the grades don't overlap.
part of grades

// No stone is both a win and a loss, or has two lengths.
pub proof fn has_only_one_grade(position: Position, cell: Cell, a: Grade, b: Grade, depth: Depth) {
  require has_grade(position, cell, a, depth), has_grade(position, cell, b, depth)
  claim a == b

  more_time_spoils_no_win(position)
  prove every moves in 0..=depth {
    every other in 0..=depth {
      if game_at(position).wins_by(cell, moves) { holds_out(position, cell, other) }
    }
  } by {
    only_one_side_wins(
      game_at(position).after_move(cell),
      moves - 1,
      game_at(position.after(cell)),
      other,
    )
  }
}

// With no win, only a cell that holds out for longer could be better.
proof fn no_defence_is_better(position: Position, best: Grade, depth: Depth) {
  require not game_at(position).can_win(depth)
  require best == :undecided
    or (best is :loses(moves)
      and 0 <= moves <= depth
      and every cell: Cell { not holds_out(position, cell, moves) })
  claim not can_be_bettered(best, position, depth)

  more_moves_are_enough(game_at(position), depth)
  prove every cell: Cell {
    every grade: Grade {
      if has_grade(position, cell, grade, depth) { not grade.is_better_than(best) }
    }
  } by {
    match grade {
      :wins(_) => {}
      :undecided => more_moves_are_enough(game_at(position.after(cell)), depth)
      :loses(moves) => more_moves_are_enough(game_at(position.after(cell)), moves - 1)
    }
  }
}
