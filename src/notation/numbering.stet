// The numbers in a move list, which show whether any moves are missing or out of order. They may
// count moves, as in "1. f6 2. e7", or pairs of them, as in "1. f6 e7 2. g5" or "1. f6 1... e7".

import geometry/grid { Player }
import ./problems { Problem }

type Counting = moves | pairs | pairs_after_one  // In the last, the first pair has only one move.

internal type Numbering {
  first_mover: Player,
  move_count: Int = 0,
  // The ways of counting that fit every number so far, each with the number that it starts from, if
  // that's known yet.
  fitting: Map<Counting, Int?>,
}

internal fn Numbering.from_opening() -> Numbering {
  Numbering { first_mover: :black, fitting: Map.of_pairs([(:moves, 1), (:pairs, 1)]) }
}

// A diagram may be from any point in a game, so the numbers after it may start anywhere.
internal fn Numbering.from_diagram(to_move: Player) -> Numbering {
  Numbering { first_mover: to_move, fitting: Map.of(Counting.all, counting => (counting, none)) }
}

internal fn Numbering.add_move(edit self) { @move_count += 1 }

// Fails unless the next move can have this number. Dots mark it as the second move of a pair.
internal fn Numbering.add_number(edit self, number: Int, has_dots: Bool) {
  var still_fitting = Map<Counting, Int?>()
  for counting, known_start in @fitting {
    start = number - (@steps_from_start(counting, has_dots) else continue)
    if known_start is none or known_start == start { still_fitting[counting] = start }
  }

  if still_fitting.is_empty() {
    fail if has_dots { Problem.misplaced_dots(number) } else { Problem.wrong_move_number(number) }
  }

  @fitting = still_fitting
}

// Returns how far the next move's number is from the first, or none if it can't be written so.
fn Numbering.steps_from_start(self, counting: Counting, has_dots: Bool) -> Int? {
  match counting {
    :moves => if has_dots { none } else { @move_count }
    :pairs => pairs_before(@move_count, has_dots)

    // Only White's move can be numbered as a pair by itself, and the dots are then optional.
    :pairs_after_one if @move_count == 0 => if @first_mover == :white { 0 } else { none }
    :pairs_after_one => pairs_before(@move_count + 1, has_dots)
  }
}

fn pairs_before(move_count: Int, has_dots: Bool) -> Int? {
  if has_dots == (move_count % 2 == 1) { move_count / 2 } else { none }
}
