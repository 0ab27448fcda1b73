import random
import ./diagram { draw }
import ./reader { read_record }
import ./reading { read_position }
import ./writing { random_moves, write_game }

test "the position before a move is that of the record cut short there" (seed: u32) {
  var rng = random.new(seed)
  var moves = random_moves(edit rng)

  // The long diagonal is its own mirror, so no later stone can be where the swap puts this one.
  moves.retain(move => move.lower_ascii() != "f6")
  moves.insert(0, each("f6", "f6 swap", "f6 swap-sides"))
  words = "{moves.join(" ")} resign".words().map(word => "{word}")
  empty_board = draw(Position.opening())
  record = read_record(each("", empty_board) + write_game(words, edit rng))
  for played in 0..words.size {
    expect record.position_before(played + 1)
      == read_position(empty_board + words[..played].join(" "))
  }

  for number in [Int.min_value(), -1, 0, words.size + 1, Int.max_value()] {
    expect record.position_before(number) is none
  }
}
