// The numbers in a move list, which show whether any moves are missing or out of order. They may
// count moves, as in "1. f6 2. e7", or pairs of them, as in "1. f6 e7 2. g5".

import ./problems { Problem }

internal type Numbering {
  // The number that the others are counted from.
  first: Int?,
  moves_since_first: Int = 0,
  // The ways of counting that fit every number so far.
  may_count_moves: Bool = true,
  may_count_pairs: Bool = true,
}

// If `first` is none, the numbers may start anywhere.
internal fn Numbering.new(first: Int?) -> Numbering { Numbering { first } }

internal fn Numbering.add_move(edit self) {
  if @first is not none { @moves_since_first += 1 }
}

// Fails unless the next move can have this number.
internal fn Numbering.add_number(edit self, number: Int) {
  first = @first else number
  @first = first
  steps = i128(number) - i128(first)
  if i128(@moves_since_first) != steps { @may_count_moves = false }
  if i128(@moves_since_first) != 2 * steps { @may_count_pairs = false }
  if not (@may_count_moves or @may_count_pairs) { fail Problem.wrong_move_number(number) }
}
